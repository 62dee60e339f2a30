// Fills the built relay when it has little memory, and checks that everyone who got in is served.
// A scene has no memory limit.
import net
import tasks
import server/listener { Connection }
import ./client { Caller, Relay, confirm, max_line_size, start_relay, token }

const services: List<Text> = ["a", "b", "c", "d", "e", "f"]
const longest_name = max_line_size - "shopper {token("shopper")} ".size
const longest_text = max_line_size - "ask a ".size

// What every shopper does in one run. Each field adds to what the relay has to keep for it.
data Habits {
  name_size: Size = 0,
  text_size: Size = longest_text,
  extra_purchases: Size = 0,  // sent behind the one that's under way
  mistakes: Size = 0,         // sent behind its first request, so that replies pile up
  is_slow: Bool = false,      // It stops partway through a line, and reads its replies late.
}

fn start_shop(options: Str, memory: Str) -> Relay {
  Console.print("{memory} {options}")
  start_relay("{options} buy:9:{services.join(",")}", memory)
}

// Signs shoppers in until one gets no place. Each begins to buy, and may take its first step.
fn fill_relay(relay: Relay, is_under_way: Bool, name_size: Size = 0) -> List<Caller> {
  var shoppers = List<Caller>()
  loop {
    var (shopper, reply) = relay.dial("shopper", "{shoppers.size}".pad_end(name_size, 'n'))
    if reply == "bye full" { return shoppers }
    shopper.begin("buy")
    if is_under_way {
      confirm(shopper.exchange("ask a") == "answer", "a step is done")
    }

    shoppers.push(shopper)
  }
}

fn asks(route: [Text], text: Str) -> Text { route.map(name => "ask {name} {text}\n").join("") }

fn hear(edit connection: Connection, expected: Str) {
  line = connection.read_line(2 * max_line_size) catch reason {
    panic("expected `{expected.first_bytes(30)}`, but the connection ended: {reason}")
  }

  confirm(line.starts_with(expected), "a shopper hears `{expected.first_bytes(30)}`")
}

fn hear_answers(edit connection: Connection, count: Size, text: Str) {
  for _ in 1..count { hear(edit connection, "answer {text}") }
  hear(edit connection, "finished {text}")
}

// All that a shopper says after its first step.
fn Habits.lines(self) -> Text {
  text = "x".repeat(@text_size)
  asks(["b"], text)
    + "retry\n".repeat(@mistakes)
    + asks(services[2..], text)
    + "begin buy\n{asks(services, text)}".repeat(@extra_purchases)
}

fn Habits.speak(self, socket: net.Conn, lines: [u8]) {
  pause_at = if @is_slow { lines.size - 2 } else { lines.size }
  socket.add(lines[..pause_at])
  if @is_slow { _ = tasks.sleep(1s) }
  socket.add(lines[pause_at..])
}

fn Habits.listen(self, edit connection: Connection) {
  if @is_slow { _ = tasks.sleep(700ms) }
  text = "x".repeat(@text_size)
  hear(edit connection, "answer {text}")
  for _ in 0..@mistakes { hear(edit connection, "error visit_in_progress") }
  hear_answers(edit connection, 4, text)
  for _ in 0..@extra_purchases {
    hear(edit connection, "begun ")
    hear_answers(edit connection, 6, text)
  }
}

// Has a full relay hold every shopper for `stall`, and then serve them. Returns how many got in.
fn hold_everyone(options: Str, memory: Str, stall: Duration, habits: Habits) -> Size {
  relay = start_shop(options, memory)
  count = relay.with_workers(services[..5], () => {
    last_worker = relay.sign_in("worker", "f")
    var shoppers = fill_relay(relay, is_under_way: true, habits.name_size)
    last_worker.close_sending_side()
    relay.wait_for_report("service f cutoff=0 workers=0 ")

    lines = habits.lines()
    crowd_size = shoppers.size
    finished = crowd_size * (1 + habits.extra_purchases)
    _ = tasks.all(
      () => tasks.each(edit shoppers, (_, shopper) => {
        _ = tasks.all(
          () => habits.listen(edit shopper.reader),
          () => habits.speak(shopper.socket, lines),
        )
      }),
      () => {
        relay.wait_for_report(" held={crowd_size} ")
        _ = tasks.sleep(stall)
        relay.with_workers(["f"], () => relay.wait_for_report(" visits={finished} open=0 "))
      },
    )

    counts = " finished={finished} turned_away=0 cut_short=0 failed=0 abandoned=0 "
    confirm(relay.report().contains(counts), "the report has every purchase as finished")
    crowd_size
  })

  relay.stop()
  count
}

fn report_on_a_full_queue() {
  relay = start_shop("--max-delay 1m --job-timeout 1m", "1G")
  relay.with_workers(services[1..], () => {
    _first_worker = relay.sign_in("worker", "a")  // It's never ready.
    shoppers = fill_relay(relay, is_under_way: false)
    lines = asks(services, "x".repeat(longest_text))
    for shopper in shoppers { shopper.send(lines) }
    _ = tasks.sleep(3s)

    report = relay.report()
    confirm(report.ends_with("\nend\n"), "the report comes whole")
    confirm(report.contains(" visits={shoppers.size} open={shoppers.size} "), "every visit is open")
  })

  relay.stop()
}

fn try_every_mix_of_habits() {
  for name_size in [0, longest_name] {
    for mistakes in [0, 3000] {
      for is_slow in [false, true] {
        habits = Habits { name_size, extra_purchases: 1, mistakes, is_slow }
        Console.print("{habits}")
        _ = hold_everyone("--max-hold 1m --max-delay 1m --keep-places 8", "32M", 200ms, habits)
      }
    }
  }
}

fn main() {
  try_every_mix_of_habits()
  for (option, text_size) in [("--keep-places 50", 16_000), ("", longest_text)] {
    count = hold_everyone("--max-hold 10s {option}", "512M", 2s, Habits { text_size })
    confirm(count >= 1000, "at least 1,000 shoppers get in")
  }

  report_on_a_full_queue()
}
