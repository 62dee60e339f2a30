// Holds a small sale against the built relay, on real sockets, and compares the relay's report with
// what the shoppers saw.
import exec
import net
import tasks
import ./client { confirm, exchange, max_line_size, read_report, read_to_end, sign_in, start_relay }

const services: List<Text> = ["catalog", "cart", "stock", "pricing", "payment", "shipping"]
const workers_per_service = 4
const shopper_count = 600

// Answers each job with its payload, until it's canceled. Payment is too slow for the crowd.
fn work(port: net.Port, service: Str) {
  socket = net.connect("127.0.0.1", port)
  var connection = sign_in(socket, "worker", service)
  loop {
    job = exchange(edit connection, "ready")
    ["job", _, _, payload] = job.words().list() else panic("expected a job")
    if service == "payment" { _ = tasks.sleep(100ms) }
    connection.send("done {payload}\n")
  }
}

// Returns true if the purchase finished. Each request is as long as a line may be.
fn shop(port: net.Port, name: Str) -> Bool {
  socket = net.connect("127.0.0.1", port)
  var connection = sign_in(socket, "shopper", name)
  if exchange(edit connection, "begin checkout").starts_with("refused overloaded ") { return false }
  for service in services {
    payload = name.pad_end(max_line_size - "ask {service} ".size, '.')
    reply = exchange(edit connection, "ask {service} {payload}")
    if reply.starts_with("refused overloaded ") { return false }
    word = if service == "shipping" { "finished" } else { "answer" }
    confirm(reply == "{word} {payload}", "a shopper gets its own answer")
  }

  true
}

fn hold_sale(port: net.Port) {
  while read_report(port).count(" idle={workers_per_service} ") < services.size {
    confirm(tasks.sleep(10ms) is :woke, "the workers dial in")
  }

  endings = tasks.map_index(shopper_count, n => shop(port, "shopper-{n}"))
  finished = endings.count(has_finished => has_finished)
  confirm(0 < finished < shopper_count, "some shoppers finish, and some are refused")

  report = read_report(port)
  Console.print(report)
  confirm(
    report.contains(" visits={shopper_count} open=0 finished={finished} "),
    "the report counts the purchases",
  )
  confirm(report.contains(" useful_jobs={finished * services.size} "), "it counts their work")
}

// A scene can't close just one side of a connection, so this is tried here.
fn give_up(port: net.Port, is_started: Bool) {
  worker_socket = net.connect("127.0.0.1", port)
  var worker = sign_in(worker_socket, "worker", "returns")
  socket = net.connect("127.0.0.1", port)
  var shopper = sign_in(socket, "shopper", "ann")
  confirm(exchange(edit shopper, "begin refund").starts_with("begun "), "the refund begins")
  socket.add("ask returns socks\n".bytes)
  if is_started {
    confirm(exchange(edit worker, "ready").starts_with("job ann "), "work starts")
  }

  Net.shutdown(socket)
  confirm(read_to_end(socket) == "refused left returns\n", "a half close gets one refusal")
}

fn main() {
  (server, port) = start_relay(["checkout:9:{services.join(",")}", "refund:1:returns"])
  tasks.cancel_when(
    () => hold_sale(port),
    () => tasks.each_index(services.size * workers_per_service, n => {
      work(port, services[n % services.size]) catch _ {
        confirm(tasks.is_canceled(), "a worker stays connected")
      }
    }),
  )

  for is_started in [false, true] { give_up(port, is_started) }
  confirm(
    read_report(port).contains(" abandoned=2 useful_jobs=0 useful_ms=0 wasted_jobs=1 "),
    "giving up abandons a visit",
  )

  confirm(exec.stop(server, :term, 10s) is :exited(0), "the relay stops cleanly")
}
