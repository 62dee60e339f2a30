// Queues thousands of requests at the built relay, and checks that whatever their worker does next,
// each gets the right reply. A scene with so many would be too slow.
import exec
import net
import tasks
import server/listener { Connection }
import ./client { confirm, exchange, max_line_size, sign_in, start_relay, wait_for_report }

const crowd_size = 7000

// What the only worker does before it leaves, and how many requests that finishes or loses.
table Turn       | finished: Int | lost: Int {
  nothing        | 0             | 0
  take_a_job     | 0             | 1
  send_bad_line  | 0             | 0
  send_long_line | 0             | 0
  serve_everyone | crowd_size    | 0
}

fn take_turn(edit worker: Connection, turn: Turn) {
  match turn {
    :nothing => {}
    :take_a_job => _ = exchange(edit worker, "ready")
    :send_bad_line => _ = exchange(edit worker, "dance")
    :send_long_line => _ = exchange(edit worker, "x".repeat(max_line_size + 1))
    :serve_everyone => for _ in 0..crowd_size {
      _ = exchange(edit worker, "ready")
      worker.send("done\n")
    }
  }
}

// This takes a fraction of a second, unless the listener makes newcomers wait in line.
fn sign_in_crowd(port: net.Port) -> List<net.Conn> {
  began_at = Clock.monotonic()
  sockets = tasks.map_index(crowd_size, max_tasks: 500, n => {
    socket = net.connect("127.0.0.1", port)
    _ = sign_in(socket, "shopper", "shopper-{n}")
    socket
  })

  took = Clock.monotonic() - began_at
  Console.print("signing in took {took}")
  confirm(took < 4s, "a rush is let in promptly")
  sockets
}

fn ask_for_cart(socket: net.Conn) -> Text {
  var connection = listener.wrap_outgoing(socket.id(), 60s)
  confirm(exchange(edit connection, "begin browse").starts_with("begun "), "a visit begins")
  exchange(edit connection, "ask cart")
}

fn play(port: net.Port, shoppers: [net.Conn], turn: Turn) {
  (_, replies) = tasks.all(
    () => {
      socket = net.connect("127.0.0.1", port)
      var worker = sign_in(socket, "worker", "cart")
      wait_for_report(port, " waiting={crowd_size} ")
      take_turn(edit worker, turn)
    },
    () => {
      wait_for_report(port, " workers=1 ")
      tasks.map(shoppers, socket => ask_for_cart(socket))
    },
  )

  counts = ["finished", "refused worker_lost cart", "refused no_workers cart"].map(
    expected => replies.count(reply => reply == expected)
  )
  confirm(
    counts == [turn.finished, turn.lost, crowd_size - turn.finished - turn.lost],
    "every reply is right after {turn.name}",
  )
  wait_for_report(port, " workers=0 idle=0 waiting=0 ")
}

fn main() {
  (server, port) = start_relay(["--max-delay", "30s", "browse:1:cart"])
  shoppers = sign_in_crowd(port)
  for turn in Turn.all { play(port, shoppers, turn) }
  confirm(exec.stop(server, :term, 10s) is :exited(0), "the relay stops cleanly")
}
