// Holds thousands of requests at the built relay, and checks that it stays prompt, and that each
// gets its own answer once payment is back. A scene with so many would be too slow.
import exec
import net
import tasks
import server/listener { Connection }
import ./client {
  confirm, exchange, read_report, read_to_end, sign_in, start_relay, wait_for_report,
}

const crowd_size = 5000

// Answers each job with its payload, until it's canceled.
fn work(port: net.Port, service: Str) {
  socket = net.connect("127.0.0.1", port)
  var connection = sign_in(socket, "worker", service)
  loop {
    job = exchange(edit connection, "ready")
    ["job", _, _, payload] = job.words().list() else panic("expected a job")
    connection.send("done {payload}\n")
  }
}

fn confirm_within(limit: Duration, since: MonotonicTime, what: Str) {
  took = Clock.monotonic() - since
  Console.print("{what} took {took}")
  confirm(took < limit, "{what} takes less than {limit}")
}

fn ask(edit connection: Connection, service: Str, payload: Str, word: Str = "answer") {
  reply = exchange(edit connection, "ask {service} {payload}")
  confirm(reply == "{word} {payload}", "a shopper gets its own answer, and not `{reply}`")
}

fn get_under_way(port: net.Port, name: Str, journey: Str) -> net.Conn {
  socket = net.connect("127.0.0.1", port)
  var connection = sign_in(socket, "shopper", name)
  confirm(exchange(edit connection, "begin {journey}").starts_with("begun "), "a visit begins")
  ask(edit connection, "cart", name)
  socket
}

// Payment has a worker only until this returns. Shoppers come one at a time, or the lowest ranks
// could wait in the cart's queue until its cutoff rose.
fn gather_crowd(port: net.Port) -> List<net.Conn> {
  payment = net.connect("127.0.0.1", port)
  _ = sign_in(payment, "worker", "payment")
  tasks.map_index(crowd_size + 1, max_tasks: 1, n => get_under_way(port, "shopper-{n}", "buy"))
}

// A scene can't close just one side of a connection, so this is tried here.
fn give_up(port: net.Port, socket: net.Conn) {
  socket.add("ask stock socks\n".bytes)
  wait_for_report(port, " held=1 ")
  Net.shutdown(socket)
  confirm(read_to_end(socket) == "refused left stock\n", "a half close gets one refusal")
  confirm(read_report(port).contains(" abandoned=1 "), "giving up abandons a held visit")
}

fn confirm_prompt(port: net.Port) {
  var since = Clock.monotonic()
  confirm(read_report(port).contains(" blocking={crowd_size}\n"), "payment blocks the crowd")
  confirm_within(1s, since, "the report")

  since = Clock.monotonic()
  socket = get_under_way(port, "eve", "look")
  var connection = listener.wrap_outgoing(socket.id(), 60s)
  ask(edit connection, "stock", "eve", "finished")
  confirm_within(1s, since, "another journey's visit")
}

fn hold_crowd(port: net.Port) {
  wait_for_report(port, "service cart cutoff=0 workers=1 ")
  wait_for_report(port, "service stock cutoff=0 workers=1 ")
  shoppers = gather_crowd(port)
  wait_for_report(port, "service payment cutoff=0 workers=0 ")
  give_up(port, shoppers[crowd_size])

  (_, (payment, since)) = tasks.all(
    () => tasks.each_index(crowd_size, n => {
      var connection = listener.wrap_outgoing(shoppers[n].id(), 60s)
      ask(edit connection, "stock", "item-{n}")
      confirm(exchange(edit connection, "begin buy") == "error visit_in_progress", "it comes once")
    }),
    () => {
      wait_for_report(port, " held={crowd_size} ")
      confirm_prompt(port)
      socket = net.connect("127.0.0.1", port)
      _ = sign_in(socket, "worker", "payment")
      (socket, Clock.monotonic())
    },
  )

  confirm_within(10s, since, "serving the crowd")
  report = read_report(port)
  confirm(report.count(" cutoff=0 ") == 3 and report.count(" held=0 ") == 2, "no cutoff has risen")
  _ = payment  // Its connection stays open until here.
}

fn main() {
  // With this --job-timeout, payment's worker needn't say anything.
  options: List<Text> = ["--max-hold", "1m", "--job-timeout", "1m"]
  (server, port) = start_relay(options + ["buy:9:cart,stock,payment", "look:1:cart,stock"])
  tasks.cancel_when(
    () => hold_crowd(port),
    () => tasks.each_index(2, n => {
      work(port, ["cart", "stock"][n]) catch _ {
        confirm(tasks.is_canceled(), "a worker stays connected")
      }
    }),
  )
  confirm(exec.stop(server, :term, 10s) is :exited(0), "the relay stops cleanly")
}
