// Queues thousands of requests at the built relay, and checks that whatever their worker does next,
// each gets the right reply. A scene with so many would be too slow.
import tasks
import ./client { Caller, Relay, confirm, max_line_size, start_relay }

const crowd_size = 7000

// What the only worker does before it leaves, and how many requests that finishes or loses.
table Turn       | finished: Int | lost: Int {
  nothing        | 0             | 0
  take_a_job     | 0             | 1
  send_bad_line  | 0             | 0
  send_long_line | 0             | 0
  serve_everyone | crowd_size    | 0
}

fn take_turn(edit worker: Caller, turn: Turn) {
  match turn {
    :nothing => {}
    :take_a_job => _ = worker.exchange("ready")
    :send_bad_line => _ = worker.exchange("dance")
    :send_long_line => _ = worker.exchange("x".repeat(max_line_size + 1))
    :serve_everyone => for _ in 0..crowd_size {
      _ = worker.exchange("ready")
      worker.send("done\n")
    }
  }
}

// This takes a fraction of a second, unless the listener makes newcomers wait in line.
fn sign_in_crowd(relay: Relay) -> List<Caller> {
  began_at = Clock.monotonic()
  shoppers =
    tasks.map_index(crowd_size, max_tasks: 500, n => relay.sign_in("shopper", "shopper-{n}"))
  took = Clock.monotonic() - began_at
  Console.print("signing in took {took}")
  confirm(took < 4s, "a rush is let in promptly")
  shoppers
}

// Has every shopper ask at once, when the cart has its worker. Returns their replies.
fn ask_for_cart(relay: Relay, edit shoppers: List<Caller>) -> List<Text> {
  relay.wait_for_report(" workers=1 ")
  tasks.each(edit shoppers, (_, shopper) => {
    shopper.begin("browse")
    shopper.send("ask cart\n")
  })

  var replies = List<Text>()
  for edit shopper in shoppers { replies.push(shopper.read_line()) }
  replies
}

fn play(relay: Relay, edit shoppers: List<Caller>, turn: Turn) {
  (replies, _) = tasks.all(
    () => ask_for_cart(relay, edit shoppers),
    () => {
      var worker = relay.sign_in("worker", "cart")
      relay.wait_for_report(" waiting={crowd_size} ")
      take_turn(edit worker, turn)
    },
  )

  counts = ["finished", "refused worker_lost cart", "refused no_workers cart"].map(
    expected => replies.count(reply => reply == expected)
  )
  confirm(
    counts == [turn.finished, turn.lost, crowd_size - turn.finished - turn.lost],
    "every reply is right after {turn.name}",
  )
  relay.wait_for_report(" workers=0 idle=0 waiting=0 ")
}

fn main() {
  relay = start_relay("--max-delay 30s browse:1:cart")
  var shoppers = sign_in_crowd(relay)
  for turn in Turn.all { play(relay, edit shoppers, turn) }
  relay.stop()
}
