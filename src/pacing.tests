// These tests have refused shoppers come straight back to the real main, on a simulated network and
// clock.
import server/scenarios { checkpoint, close, send_sigterm, wait, write_bytes }
import ./holding { dial_worker, expect_report }
import ./main { connect_shopper, receive, send, shopper_token, with_arguments }

const no_pay = "refused no_workers pay\n"

// The cart has a ready worker, and pay has none.
fn without_pay(options: [Text] = [], scene: fn()) {
  journeys: List<Text> = ["buy:9:pay", "look:1:cart"]
  with_arguments(journeys + options, () => {
    dial_worker("cart")
    scene()
  })
}

// Has Ann be refused, and say `begin buy` again 0.2 s later. Returns when she was first refused.
fn come_straight_back() -> MonotonicTime {
  connect_shopper("ann")
  refused_at = Clock.monotonic()
  expect send("ann", "begin buy\n") == no_pay
  wait(100ms)
  expect send("ann", "begin buy\n") == ""
  refused_at
}

// The shopper has to hear nothing until within 50 ms of `time`.
fn expect_at(time: MonotonicTime, name: Str, reply: Str) {
  expect write_bytes(name, "", time - 50ms - Clock.monotonic()).bytes() == ""
  expect receive(name) == reply
}

test "a refusal is counted at once, and heard a second after the last" with scenarios {
  without_pay(() => {
    connect_shopper("bo")
    refused_at = come_straight_back()
    expect_report(["buy visits=2 turned_away=2"])
    expect send("bo", "begin buy\n") == no_pay
    expect_at(refused_at + 1s, "ann", no_pay)

    expect send("ann", "begin nope\n") == "error unknown_journey\n"
    expect send("ann", "begin look\n").starts_with("begun ")
  })
}

test "refusals of visits that were sent together come a second apart" with scenarios {
  without_pay(() => {
    connect_shopper("cy")
    sent_at = Clock.monotonic()
    expect send("cy", "begin buy\n".repeat(3)) == no_pay
    for delay in [1s, 2s] { expect_at(sent_at + delay, "cy", no_pay) }
  })
}

test "a refusal that waits stands, even if its service is back" with scenarios {
  without_pay(() => {
    refused_at = come_straight_back()
    dial_worker("pay")
    expect_at(refused_at + 1s, "ann", no_pay)
    expect send("ann", "begin buy\n").starts_with("begun ")
  })
}

test "a refusal that waits comes before a shutdown's bye" with scenarios {
  without_pay(() => {
    _ = come_straight_back()
    since = checkpoint()
    send_sigterm()
    expect since.exit_codes() == [0]
    expect receive("ann") == "{no_pay}bye shutting_down\n"
  })
}

test "a shopper who leaves while its refusal waits has abandoned nothing" with scenarios {
  without_pay(() => {
    _ = come_straight_back()
    close("ann")
    for _ in 0..2 {
      expect_report(["buy visits=2 turned_away=2 abandoned=0"])
      wait(1s)
    }
  })
}

test "a visit that was sent behind a refusal isn't worked on once its shopper has left"
    with scenarios {
  without_pay(() => {
    _ = come_straight_back()
    _ = send("ann", "begin look\nask cart socks\n")
    close("ann")
    wait(2s)
    expect receive("cart") == ""
  })
}

test "a shopper isn't silent while its refusals wait" with scenarios {
  limit = each(3, 2)  // With 2, the whole relay is full.
  half_a_line = each("", "begin b")
  without_pay(["--max-connections", "{limit}", "--keep-places", "{limit - 1}"], () => {
    connect_shopper("ann")
    sent_at = Clock.monotonic()
    _ = send("ann", "begin buy\n".repeat(8) + half_a_line)
    for delay in [6500ms, 11800ms] {
      wait(sent_at + delay - Clock.monotonic())
      expect send("bo", "shopper {shopper_token} bo\n") == "bye full\n"
    }

    expect receive("ann") == no_pay.repeat(7)
    wait(200ms)
    connect_shopper("bo")
    expect receive("ann").starts_with("bye ")
  })
}
