// These tests have refused shoppers come straight back to the real main, on a simulated network and
// clock.
import net
import tasks
import server/listener
import server/scenarios { checkpoint, close, send_sigterm, wait, write_bytes }
import ./scenes {
  begin, connect_shopper, connect_worker, dial_shopper, expect_report, hang_up, receive, send,
  shopper_token, wait_until, with_arguments, worker_token,
}

const no_pay = "refused no_workers pay\n"

// The cart has a ready worker, and pay has none.
fn without_pay(options: Str = "", scene: fn()) {
  with_arguments("{options} buy:9:pay look:1:cart", () => {
    connect_worker("cart")
    scene()
  })
}

// Has Ann be refused, and say `begin buy` again 0.2 s later. Returns when she was first refused.
fn come_straight_back() -> MonotonicTime {
  connect_shopper("ann")
  refused_at = Clock.monotonic()
  expect send("ann", "begin buy\n") == no_pay
  wait(100ms)
  expect send("ann", "begin buy\n") == ""
  refused_at
}

// The shopper has to hear nothing until within 50 ms of `time`.
fn expect_at(time: MonotonicTime, name: Str, reply: Str) {
  expect write_bytes(name, "", time - 50ms - Clock.monotonic()).bytes() == ""
  expect receive(name) == reply
}

test "a refusal is counted at once, and heard a second after the last" with scenarios {
  without_pay(() => {
    connect_shopper("bo")
    refused_at = come_straight_back()
    expect_report(["buy visits=2 turned_away=2"])
    expect send("bo", "begin buy\n") == no_pay
    expect_at(refused_at + 1s, "ann", no_pay)

    expect send("ann", "begin nope\n") == "error unknown_journey\n"
    expect send("ann", "begin look\n").starts_with("begun ")
  })
}

test "refusals of visits that were sent together come a second apart" with scenarios {
  without_pay(() => {
    connect_shopper("cy")
    sent_at = Clock.monotonic()
    expect send("cy", "begin buy\n".repeat(3)) == no_pay
    for delay in [1s, 2s] { expect_at(sent_at + delay, "cy", no_pay) }
  })
}

test "a refusal that waits stands, even if its service is back" with scenarios {
  without_pay(() => {
    refused_at = come_straight_back()
    connect_worker("pay")
    expect_at(refused_at + 1s, "ann", no_pay)
    expect send("ann", "begin buy\n").starts_with("begun ")
  })
}

test "a refusal that waits comes before a shutdown's bye" with scenarios {
  without_pay(() => {
    _ = come_straight_back()
    since = checkpoint()
    send_sigterm()
    expect since.exit_codes() == [0]
    expect receive("ann") == "{no_pay}bye shutting_down\n"
  })
}

test "a shopper who leaves while its refusal waits has abandoned nothing" with scenarios {
  without_pay(() => {
    _ = come_straight_back()
    close("ann")
    for _ in 0..2 {
      expect_report(["buy visits=2 turned_away=2 abandoned=0"])
      wait(1s)
    }
  })
}

test "a visit that was sent behind a refusal isn't worked on once its shopper has left"
    with scenarios {
  without_pay(() => {
    _ = come_straight_back()
    _ = send("ann", "begin look\nask cart socks\n")
    close("ann")
    wait(2s)
    expect receive("cart") == ""
  })
}

test "a shopper isn't silent while its refusals wait" with scenarios {
  limit = each(3, 2)  // With 2, the whole relay is full.
  half_a_line = each("", "begin b")
  without_pay("--max-connections {limit} --keep-places {limit - 1}", () => {
    connect_shopper("ann")
    sent_at = Clock.monotonic()
    _ = send("ann", "begin buy\n".repeat(8) + half_a_line)
    for delay in [6500ms, 11800ms] {
      wait_until(sent_at + delay)
      expect dial_shopper("bo") == "bye full\n"
    }

    expect receive("ann") == no_pay.repeat(7)
    wait(200ms)
    connect_shopper("bo")
    expect receive("ann").starts_with("bye ")
  })
}

test "the refusal of an ask doesn't wait, and doesn't hold up a begin's" with scenarios {
  without_pay(() => {
    connect_shopper("ann")
    is_ask_first = each(true, false)
    if not is_ask_first { expect send("ann", "begin buy\n") == no_pay }
    expect send("ann", "begin look\n").starts_with("begun ")
    hang_up("cart")
    expect send("ann", "ask cart\n") == "refused no_workers cart\n"
    if is_ask_first { expect send("ann", "begin buy\n") == no_pay }
  })
}

// What a shopper may say between two visits. Only its replies' timing depends on what went before.
table Move        | lines: Str                  | replies: Str {
  meet_no_workers | "begin buy\n"               | "refused no_workers pay"
  meet_overload   | "begin wrap\n"              | "refused overloaded gift"
  finish_visit    | "begin look\nask cart\n"    | "begun,finished"
  be_declined     | "begin look\nask cart no\n" | "begun,failed"
  blunder         | "begin nope\nask cart\n"    | "error unknown_journey,error no_visit"
}

type Tenths = Int where 0 <= it <= 12
type Turn { pause: Tenths, move: Move }
type Turns = List<Turn> where it.size <= 12

// Returns the replies that the turns should get, each with its time from the start.
fn timetable(turns: [Turn]) -> List<(Text, Duration)> {
  var replies = List<(Text, Duration)>(), sent_at = 0s, heard_at = 0s, refused_at = -1s
  for turn in turns {
    sent_at += 100ms * turn.pause
    heard_at = max(heard_at, sent_at)
    if turn.move is :meet_no_workers | :meet_overload {
      heard_at = max(heard_at, refused_at + 1s)
      refused_at = heard_at
    }

    for reply in turn.move.replies.split(',') { replies.push(("{reply}", heard_at)) }
  }

  replies
}

// Unlike `send`, a socket of the test's own shows just when each line arrives.
fn sign_in(greeting: Str) -> net.Conn {
  socket = net.connect("127.0.0.1", scenarios.port)
  socket.add("{greeting}\n".bytes)
  expect socket.next() == "welcome\n"
  socket
}

// Answers each job at once, until it's canceled.
fn work(socket: net.Conn) {
  socket.add("ready\n".bytes)
  while socket.next() is some(job) {
    outcome = if job.ends_with(" no\n") { "failed" } else { "done" }
    socket.add("{outcome}\nready\n".bytes)
  }
}

fn play(turns: [Turn]) {
  socket = sign_in("shopper {shopper_token} ann")
  started_at = Clock.monotonic()
  _ = tasks.all(
    () => for turn in turns {
      _ = tasks.sleep(100ms * turn.pause)
      socket.add(turn.move.lines.bytes)
    },
    () => {
      var connection = listener.wrap_outgoing(socket.id(), 1m)
      for (reply, time) in timetable(turns) {
        expect connection.read_line(100).starts_with(reply)
        expect time <= Clock.monotonic() - started_at < time + 50ms
      }
    },
  )
}

test "whatever two shoppers send, only a repeated refusal waits" (first: Turns, second: Turns)
    with scenarios {
  without_pay("--window 1h --job-timeout 1h wrap:5:gift", () => {
    // The cutoff for gifts rises past the name Ann, which both connections use, and stays there.
    connect_worker("gift", is_ready: false)
    _ = begin("ann", "wrap")
    expect write_bytes("ann", "ask gift\n", 2s).bytes() == "refused overloaded gift\n"

    cart = sign_in("worker {worker_token} cart")
    hang_up("cart")
    tasks.cancel_when(
      () => _ = tasks.all(() => play(first), () => play(second)),
      () => work(cart) catch _ { expect tasks.is_canceled() },
    )
  })
}
