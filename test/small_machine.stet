// Fills the built relay when it has little memory, and checks that everyone who got in is served.
// A scene has no memory limit.
import exec
import net
import tasks
import server/listener { Connection }
import ./client {
  confirm, exchange, max_line_size, read_report, sign_in, start_relay, token, wait_for_report,
}

const services: List<Text> = ["a", "b", "c", "d", "e", "f"]
const longest_text = max_line_size - "ask a ".size

fn start_shop(options: Str, memory: Str) -> (exec.Child, net.Port) {
  Console.print("{memory} {options}")
  start_relay("{options} buy:9:{services.join(",")}".words().map(word => "{word}"), memory)
}

// Answers each job with its text, until it's canceled.
fn work(port: net.Port, service: Str) {
  socket = net.connect("127.0.0.1", port)
  var connection = sign_in(socket, "worker", service)
  loop {
    job = exchange(edit connection, "ready")
    connection.send("done {job.split(' ').get(3) else ""}\n")
  }
}

fn with_workers<E>(port: net.Port, names: [Text], scene: fn() fails E) {
  tasks.cancel_when(
    () => {
      for name in names { wait_for_report(port, "service {name} cutoff=0 workers=1 ") }
      scene()
    },
    () => tasks.each_index(names.size, n => {
      work(port, names[n]) catch _ { confirm(tasks.is_canceled(), "a worker stays connected") }
    }),
  )
}

// The worker isn't ready, and is there for as long as the socket is kept.
fn dial_worker(port: net.Port, service: Str) -> net.Conn {
  socket = net.connect("127.0.0.1", port)
  _ = sign_in(socket, "worker", service)
  socket
}

// Signs shoppers in until one gets no place. Each begins to buy, and may take its first step.
fn fill_relay(port: net.Port, is_under_way: Bool) -> List<net.Conn> {
  var shoppers = List<net.Conn>()
  loop {
    socket = net.connect("127.0.0.1", port)
    var connection = listener.wrap_outgoing(socket.id(), 60s)
    reply = exchange(edit connection, "shopper {token("shopper")} {shoppers.size}")
    if reply == "bye full" { return shoppers }
    confirm(exchange(edit connection, "begin buy").starts_with("begun "), "a visit begins")
    if is_under_way {
      confirm(exchange(edit connection, "ask a") == "answer", "a step is done")
    }

    shoppers.push(socket)
  }
}

fn asks(route: [Text], text: Str) -> Text { route.map(name => "ask {name} {text}\n").join("") }

fn hear(edit connection: Connection, expected: Str) {
  line = connection.read_line(2 * max_line_size) catch reason {
    panic("expected `{expected.first_bytes(30)}`, but the connection ended: {reason}")
  }

  confirm(line.starts_with(expected), "a shopper hears `{expected.first_bytes(30)}`")
}

fn hear_answers(edit connection: Connection, count: Size, text: Str) {
  for _ in 1..count { hear(edit connection, "answer {text}") }
  hear(edit connection, "finished {text}")
}

// Has a full relay hold every shopper for two seconds, with the rest of its purchase sent ahead.
fn hold_everyone(options: Str, text_size: Size) {
  (server, port) = start_shop("--max-hold 10s {options}", "512M")
  text = "x".repeat(text_size)
  with_workers(port, services[..5], () => {
    last_worker = dial_worker(port, "f")
    shoppers = fill_relay(port, is_under_way: true)
    confirm(shoppers.size >= 1000, "at least 1,000 shoppers get in")
    Net.shutdown(last_worker)
    wait_for_report(port, "service f cutoff=0 workers=0 ")

    lines = asks(services[1..], text)
    _ = tasks.all(
      () => tasks.each_index(shoppers.size, n => {
        var connection = listener.wrap_outgoing(shoppers[n].id(), 60s)
        connection.send(lines)
        hear_answers(edit connection, 5, text)
      }),
      () => {
        _ = tasks.sleep(2s)
        with_workers(port, ["f"], () => wait_for_report(port, " open=0 "))
      },
    )

    counts = " finished={shoppers.size} turned_away=0 cut_short=0 failed=0 abandoned=0 "
    confirm(read_report(port).contains(counts), "the report has every purchase as finished")
  })

  confirm(exec.stop(server, :term, 10s) is :exited(0), "the relay stops cleanly")
}

fn report_on_a_full_queue() {
  (server, port) = start_shop("--max-delay 1m --job-timeout 1m", "1G")
  with_workers(port, services[1..], () => {
    first_worker = dial_worker(port, "a")
    shoppers = fill_relay(port, is_under_way: false)
    lines = asks(services, "x".repeat(longest_text))
    for socket in shoppers { socket.add(lines.bytes) }
    _ = tasks.sleep(3s)

    report = read_report(port)
    confirm(report.ends_with("\nend\n"), "the report comes whole")
    confirm(report.contains(" visits={shoppers.size} open={shoppers.size} "), "every visit is open")
    _ = first_worker  // Its connection stays open until here.
  })

  confirm(exec.stop(server, :term, 10s) is :exited(0), "the relay stops cleanly")
}

fn main() {
  hold_everyone("--keep-places 50", 16_000)
  hold_everyone("", longest_text)
  report_on_a_full_queue()
}
