// Fills the built relay when it has little memory, and checks that everyone who got in is served.
// A scene has no memory limit.
import exec
import net
import tasks
import server/listener { Connection }
import ./client {
  confirm, exchange, max_line_size, read_report, sign_in, start_relay, token, wait_for_report,
}

const services: List<Text> = ["a", "b", "c", "d", "e", "f"]
const longest_name = max_line_size - "shopper {token("shopper")} ".size
const longest_text = max_line_size - "ask a ".size

// What every shopper does in one run. Each field adds to what the relay has to keep for it.
data Habits {
  name_size: Size = 0,
  text_size: Size = longest_text,
  extra_purchases: Size = 0,  // sent behind the one that's under way
  mistakes: Size = 0,         // sent behind its first request, so that replies pile up
  is_slow: Bool = false,      // It stops partway through a line, and reads its replies late.
}

fn start_shop(options: Str, memory: Str) -> (exec.Child, net.Port) {
  Console.print("{memory} {options}")
  start_relay("{options} buy:9:{services.join(",")}".words().map(word => "{word}"), memory)
}

// Answers each job with its text, until it's canceled.
fn work(port: net.Port, service: Str) {
  socket = net.connect("127.0.0.1", port)
  var connection = sign_in(socket, "worker", service)
  loop {
    job = exchange(edit connection, "ready")
    connection.send("done {job.split(' ').get(3) else ""}\n")
  }
}

fn with_workers<T, E>(port: net.Port, names: [Text], scene: fn() -> T fails E) -> T {
  tasks.cancel_when(
    () => {
      for name in names { wait_for_report(port, "service {name} cutoff=0 workers=1 ") }
      scene()
    },
    () => tasks.each_index(names.size, n => {
      work(port, names[n]) catch _ { confirm(tasks.is_canceled(), "a worker stays connected") }
    }),
  )
}

// The worker isn't ready, and is there for as long as the socket is kept.
fn dial_worker(port: net.Port, service: Str) -> net.Conn {
  socket = net.connect("127.0.0.1", port)
  _ = sign_in(socket, "worker", service)
  socket
}

// Signs shoppers in until one gets no place. Each begins to buy, and may take its first step.
fn fill_relay(port: net.Port, is_under_way: Bool, name_size: Size = 0) -> List<net.Conn> {
  var shoppers = List<net.Conn>()
  loop {
    socket = net.connect("127.0.0.1", port)
    var connection = listener.wrap_outgoing(socket.id(), 60s)
    name = "{shoppers.size}".pad_end(name_size, 'n')
    if exchange(edit connection, "shopper {token("shopper")} {name}") == "bye full" {
      return shoppers
    }

    confirm(exchange(edit connection, "begin buy").starts_with("begun "), "a visit begins")
    if is_under_way {
      confirm(exchange(edit connection, "ask a") == "answer", "a step is done")
    }

    shoppers.push(socket)
  }
}

fn asks(route: [Text], text: Str) -> Text { route.map(name => "ask {name} {text}\n").join("") }

fn hear(edit connection: Connection, expected: Str) {
  line = connection.read_line(2 * max_line_size) catch reason {
    panic("expected `{expected.first_bytes(30)}`, but the connection ended: {reason}")
  }

  confirm(line.starts_with(expected), "a shopper hears `{expected.first_bytes(30)}`")
}

fn hear_answers(edit connection: Connection, count: Size, text: Str) {
  for _ in 1..count { hear(edit connection, "answer {text}") }
  hear(edit connection, "finished {text}")
}

// All that a shopper says after its first step.
fn Habits.lines(self) -> Text {
  text = "x".repeat(@text_size)
  asks(["b"], text)
    + "retry\n".repeat(@mistakes)
    + asks(services[2..], text)
    + "begin buy\n{asks(services, text)}".repeat(@extra_purchases)
}

fn Habits.speak(self, socket: net.Conn, lines: [u8]) {
  pause_at = if @is_slow { lines.size - 2 } else { lines.size }
  socket.add(lines[..pause_at])
  if @is_slow { _ = tasks.sleep(1s) }
  socket.add(lines[pause_at..])
}

fn Habits.listen(self, socket: net.Conn) {
  if @is_slow { _ = tasks.sleep(700ms) }
  text = "x".repeat(@text_size)
  var connection = listener.wrap_outgoing(socket.id(), 60s)
  hear(edit connection, "answer {text}")
  for _ in 0..@mistakes { hear(edit connection, "error visit_in_progress") }
  hear_answers(edit connection, 4, text)
  for _ in 0..@extra_purchases {
    hear(edit connection, "begun ")
    hear_answers(edit connection, 6, text)
  }
}

// Has a full relay hold every shopper for `stall`, and then serve them. Returns how many got in.
fn hold_everyone(options: Str, memory: Str, stall: Duration, habits: Habits) -> Size {
  (server, port) = start_shop(options, memory)
  count = with_workers(port, services[..5], () => {
    last_worker = dial_worker(port, "f")
    shoppers = fill_relay(port, is_under_way: true, habits.name_size)
    Net.shutdown(last_worker)
    wait_for_report(port, "service f cutoff=0 workers=0 ")

    lines = habits.lines()
    finished = shoppers.size * (1 + habits.extra_purchases)
    _ = tasks.all(
      () => tasks.each_index(shoppers.size, n => habits.speak(shoppers[n], lines)),
      () => tasks.each_index(shoppers.size, n => habits.listen(shoppers[n])),
      () => {
        wait_for_report(port, " held={shoppers.size} ")
        _ = tasks.sleep(stall)
        with_workers(port, ["f"], () => wait_for_report(port, " visits={finished} open=0 "))
      },
    )

    counts = " finished={finished} turned_away=0 cut_short=0 failed=0 abandoned=0 "
    confirm(read_report(port).contains(counts), "the report has every purchase as finished")
    shoppers.size
  })

  confirm(exec.stop(server, :term, 10s) is :exited(0), "the relay stops cleanly")
  count
}

fn report_on_a_full_queue() {
  (server, port) = start_shop("--max-delay 1m --job-timeout 1m", "1G")
  with_workers(port, services[1..], () => {
    first_worker = dial_worker(port, "a")
    shoppers = fill_relay(port, is_under_way: false)
    lines = asks(services, "x".repeat(longest_text))
    for socket in shoppers { socket.add(lines.bytes) }
    _ = tasks.sleep(3s)

    report = read_report(port)
    confirm(report.ends_with("\nend\n"), "the report comes whole")
    confirm(report.contains(" visits={shoppers.size} open={shoppers.size} "), "every visit is open")
    _ = first_worker  // Its connection stays open until here.
  })

  confirm(exec.stop(server, :term, 10s) is :exited(0), "the relay stops cleanly")
}

fn try_every_mix_of_habits() {
  for name_size in [0, longest_name] {
    for mistakes in [0, 3000] {
      for is_slow in [false, true] {
        habits = Habits { name_size, extra_purchases: 1, mistakes, is_slow }
        Console.print("{habits}")
        _ = hold_everyone("--max-hold 1m --max-delay 1m --keep-places 8", "32M", 200ms, habits)
      }
    }
  }
}

fn main() {
  try_every_mix_of_habits()
  for (option, text_size) in [("--keep-places 50", 16_000), ("", longest_text)] {
    count = hold_everyone("--max-hold 10s {option}", "512M", 2s, Habits { text_size })
    confirm(count >= 1000, "at least 1,000 shoppers get in")
  }

  report_on_a_full_queue()
}
