// Holds thousands of requests at the built relay, and checks that it stays prompt, and that each
// gets its own answer once payment is back. A scene with so many would be too slow.
import tasks
import ./client { Caller, Relay, confirm, start_relay }

const crowd_size = 5000

fn confirm_within(limit: Duration, since: MonotonicTime, what: Str) {
  took = Clock.monotonic() - since
  Console.print("{what} took {took}")
  confirm(took < limit, "{what} takes less than {limit}")
}

fn ask(edit shopper: Caller, service: Str, payload: Str, word: Str = "answer") {
  reply = shopper.exchange("ask {service} {payload}")
  confirm(reply == "{word} {payload}", "a shopper gets its own answer, and not `{reply}`")
}

fn get_under_way(relay: Relay, name: Str, journey: Str) -> Caller {
  var shopper = relay.sign_in("shopper", name)
  shopper.begin(journey)
  ask(edit shopper, "cart", name)
  shopper
}

// Payment has a worker only until this returns. Shoppers come one at a time, or the lowest ranks
// could wait in the cart's queue until its cutoff rose.
fn gather_crowd(relay: Relay) -> List<Caller> {
  _payment = relay.sign_in("worker", "payment")
  tasks.map_index(crowd_size, max_tasks: 1, n => get_under_way(relay, "shopper-{n}", "buy"))
}

fn confirm_prompt(relay: Relay) {
  var since = Clock.monotonic()
  confirm(relay.report().contains(" blocking={crowd_size}\n"), "payment blocks the crowd")
  confirm_within(1s, since, "the report")

  since = Clock.monotonic()
  var eve = get_under_way(relay, "eve", "look")
  ask(edit eve, "stock", "eve", "finished")
  confirm_within(1s, since, "another journey's visit")
}

fn hold_crowd(relay: Relay) {
  var shoppers = gather_crowd(relay)
  relay.wait_for_report("service payment cutoff=0 workers=0 ")

  // Payment's new worker stays connected until this returns.
  (_, (_payment, since)) = tasks.all(
    () => tasks.each(edit shoppers, (n, shopper) => {
      ask(edit shopper, "stock", "item-{n}")
      confirm(shopper.exchange("begin buy") == "error visit_in_progress", "it comes once")
    }),
    () => {
      relay.wait_for_report(" held={crowd_size} ")
      confirm_prompt(relay)
      (relay.sign_in("worker", "payment"), Clock.monotonic())
    },
  )

  confirm_within(10s, since, "serving the crowd")
  report = relay.report()
  confirm(report.count(" cutoff=0 ") == 3 and report.count(" held=0 ") == 2, "no cutoff has risen")
}

fn main() {
  // With this --job-timeout, payment's worker needn't say anything.
  relay = start_relay("--max-hold 1m --job-timeout 1m buy:9:cart,stock,payment look:1:cart,stock")
  relay.with_workers(["cart", "stock"], () => hold_crowd(relay))
  relay.stop()
}
