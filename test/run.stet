// Holds a small sale against the built relay, on real sockets, and compares the relay's report with
// what the shoppers saw.
import tasks
import ./client { Relay, confirm, max_line_size, start_relay }

const services: List<Text> = ["catalog", "cart", "stock", "pricing", "payment", "shipping"]
const workers_per_service = 4
const shopper_count = 600

// Returns true if the purchase finished. Each request is as long as a line may be.
fn shop(relay: Relay, name: Str) -> Bool {
  var shopper = relay.sign_in("shopper", name)
  if shopper.exchange("begin checkout").starts_with("refused overloaded ") { return false }
  for service in services {
    payload = name.pad_end(max_line_size - "ask {service} ".size, '.')
    reply = shopper.exchange("ask {service} {payload}")
    if reply.starts_with("refused overloaded ") { return false }
    word = if service == "shipping" { "finished" } else { "answer" }
    confirm(reply == "{word} {payload}", "a shopper gets its own answer")
  }

  true
}

fn hold_sale(relay: Relay) {
  while relay.report().count(" idle={workers_per_service} ") < services.size {
    confirm(tasks.sleep(10ms) is :woke, "the workers dial in")
  }

  endings = tasks.map_index(shopper_count, n => shop(relay, "shopper-{n}"))
  finished = endings.count(has_finished => has_finished)
  confirm(0 < finished < shopper_count, "some shoppers finish, and some are refused")

  report = relay.report()
  Console.print(report)
  confirm(
    report.contains(" visits={shopper_count} open=0 finished={finished} "),
    "the report counts the purchases",
  )
  confirm(report.contains(" useful_jobs={finished * services.size} "), "it counts their work")
}

fn main() {
  relay = start_relay("checkout:9:{services.join(",")}")

  // Payment is too slow for the crowd.
  relay.with_workers(services, workers_per_service, slow_service: "payment", () => hold_sale(relay))
  relay.stop()
}
