// These tests have shoppers say `retry` to the real main, on a simulated network and clock.
import tasks
import server/scenarios { close, move_clock, wait, write_bytes }
import ./scenes {
  begin, connect_shopper, connect_worker, expect_after, expect_report, fail_step, get_under_way,
  hang_up, receive, report, send, shopper_token, take_step, with_shop,
}

// Connects a shopper whose purchase fails at payment, and returns its rank.
fn get_declined(name: Str) -> Int {
  rank = get_under_way(name)
  expect take_step(name, "stock") == "answer\n"
  _ = fail_step(name, "payment")
  rank
}

fn expect_no_jobs() {
  for service in ["cart", "stock", "payment"] { expect receive(service) == "" }
}

test "a declined shopper pays with another card, and repeats no step" with scenarios {
  with_shop("", () => {
    rank = get_declined("ann")
    expect send("ann", "retry\n") == "begun {rank}\n"
    expect_no_jobs()
    expect_report(["buy visits=1 open=1 failed=0 useful_jobs=0 wasted_jobs=0 wasted_ms=0"])

    expect send("ann", "ask payment card two\n") == ""
    expect receive("payment") == "job ann {rank} card two\n"
    _ = send("payment", "done paid\nready\n")
    expect receive("ann") == "finished paid\n"
    expect_no_jobs()
    expect send("ann", "retry\n") == "error no_visit\n"
    expect_report([
      "buy visits=1 open=0 finished=1 failed=0 useful_jobs=4 wasted_jobs=0 wasted_ms=0 saved=0",
    ])
  })
}

test "the first step may be retried, as often as it fails" with scenarios {
  with_shop("", () => {
    rank = begin("bo", "look")
    _ = fail_step("bo", "cart")
    expect send("bo", "retry\n") == "begun {rank}\n"
    expect send("bo", "ask stock\n") == "error wrong_service\n"
    expect send("bo", "retry\n") == "error visit_in_progress\n"
    _ = fail_step("bo", "cart")
    expect_report(["look visits=1 open=0 failed=1 wasted_jobs=2"])

    expect send("bo", "retry\n") == "begun {rank}\n"
    expect take_step("bo", "cart") == "answer\n"
    expect take_step("bo", "stock") == "finished\n"
    expect_report(["look visits=1 finished=1 failed=0 useful_jobs=4 wasted_jobs=0"])
  })
}

test "mistakes don't end the chance to retry" with scenarios {
  with_shop("", () => {
    rank = get_declined("ann")
    expect send("ann", "ask payment\n") == "error no_visit\n"
    expect send("ann", "begin nope\n") == "error unknown_journey\n"
    expect send("ann", "retry\n") == "begun {rank}\n"
    expect take_step("ann", "payment") == "finished\n"
  })
}

test "a new connection has nothing to retry, even with a declined shopper's name" with scenarios {
  with_shop("", () => {
    connect_shopper("bo")
    expect send("bo", "retry\n") == "error no_visit\n"
    rank = get_declined("ann")
    expect send("twin", "shopper {shopper_token} ann\nretry\n") == "welcome\nerror no_visit\n"
    expect send("ann", "retry\n") == "begun {rank}\n"
  })
}

test "a step that a worker may have done can't be retried, even if it once failed" with scenarios {
  (reason, has_failed) = (each("worker_lost", "timed_out"), each(true, false))
  with_shop("", () => {
    rank = get_under_way("ann")
    expect take_step("ann", "stock") == "answer\n"
    if has_failed {
      _ = fail_step("ann", "payment")
      expect send("ann", "retry\n") == "begun {rank}\n"
    }

    _ = send("ann", "ask payment\n")
    if reason == "worker_lost" {
      close("payment")
    } else {
      wait(11s)
      _ = send("payment", "failed too late\nready\n")
    }

    expect receive("ann") == "refused {reason} payment\n"
    expect send("ann", "retry\n") == "error no_visit\n"
  })
}

test "another visit ends the chance to retry, whether it's admitted or refused" with scenarios {
  is_admitted = each(true, false)
  with_shop("", () => {
    _ = get_declined("ann")
    if is_admitted {
      expect send("ann", "begin look\n").starts_with("begun ")
      expect take_step("ann", "cart") == "answer\n"
      expect take_step("ann", "stock") == "finished\n"
    } else {
      hang_up("cart")
      expect send("ann", "begin look\n") == "refused no_workers cart\n"
    }

    expect send("ann", "retry\n") == "error no_visit\n"
    expect_report(["buy visits=1 failed=1 wasted_jobs=3"])
  })
}

test "retry with anything after it is a bad line" with scenarios {
  line = each("retry now\n", "retry \n")
  with_shop("", () => {
    _ = get_declined("ann")
    expect send("ann", line) == "bye bad_line\n"
  })
}

test "a retry isn't refused when payment is down, but its request is" with scenarios {
  with_shop("", () => {
    rank = get_declined("ann")
    hang_up("payment")
    expect send("ann", "retry\n") == "begun {rank}\n"
    expect send("ann", "ask payment\n") == "refused no_workers payment\n"
    expect send("ann", "retry\n") == "error no_visit\n"
    expect_report(["buy visits=1 turned_away=0 cut_short=1 failed=0 wasted_jobs=3"])
  })
}

test "a retried request is held until payment is back, even at the first step" with scenarios {
  is_first = each(true, false)
  with_shop("--max-hold 5s", () => {
    rank = if is_first { begin("ann", "buy") } else { get_declined("ann") }
    if is_first { _ = fail_step("ann", "cart") }
    route: List<Text> = if is_first { ["cart", "stock", "payment"] } else { ["payment"] }
    hang_up("payment")
    expect send("ann", "retry\n") == "begun {rank}\n"
    expect write_bytes("ann", "ask {route[0]} again\n", 1s).bytes() == ""
    expect_report(["buy open=1 held=1"])

    connect_worker("payment", is_ready: false)
    jobs = send("payment", "ready\n") + receive("cart")
    expect jobs == "job ann {rank} again\n"
    _ = send(route[0], "done\n")
    var reply = receive("ann")
    for service in route[1..] { reply = take_step("ann", service) }
    expect reply == "finished\n"
    expect_report(["buy visits=1 finished=1 saved=1"])
  })
}

test "a declined shopper who says no more counts as failed, even once it leaves" with scenarios {
  with_shop("", () => {
    _ = get_declined("ann")
    expect_report(["buy visits=1 open=0 failed=1 useful_jobs=0 wasted_jobs=3"])
    before = report()
    hang_up("ann")
    expect report() == before
  })
}

test "a shopper who leaves after a retry has abandoned its visit" with scenarios {
  with_shop("", () => {
    _ = get_declined("ann")
    _ = send("ann", "retry\n")
    hang_up("ann")
    expect_report(["buy visits=1 open=0 failed=0 abandoned=1 wasted_jobs=3"])
  })
}

test "shoppers who retry at once each go on from their own step" with scenarios {
  services = ["cart", "stock", "payment"]
  with_shop("", () => {
    ranks = List.filled_by(3, n => begin("shopper-{n}", "buy"))
    for n, service in services {
      for done in services[..n] { expect take_step("shopper-{n}", done) == "answer\n" }
      _ = fail_step("shopper-{n}", service)
    }

    simulate(only: [], () => {
      replies = tasks.map_index(3, n => send("shopper-{n}", "retry\nask {services[n]}\n"))
      expect replies == ranks.map(rank => "begun {rank}\n")
    })

    for n, service in services { expect receive(service) == "job shopper-{n} {ranks[n]}\n" }
    expect_report(["buy visits=3 open=3 failed=0 wasted_jobs=0 wasted_ms=0"])
  })
}

test "a retried visit keeps its rank through a rotation" with scenarios {
  with_shop("", () => {
    rank = get_declined("ann")
    move_clock(1h)
    expect send("ann", "retry\nask payment\n") == "begun {rank}\n"
    expect receive("payment") == "job ann {rank}\n"
    _ = send("payment", "done\n")
    expect send("ann", "begin buy\n") == "finished\nbegun {9 * 128 + (rank + 79) % 128}\n"
  })
}

test "a retry gives a visit no more time to be held" with scenarios {
  with_shop("--max-hold 5s", () => {
    rank = get_under_way("ann")
    hang_up("payment")
    expect write_bytes("ann", "ask stock\n", 2s).bytes() == ""
    connect_worker("payment")
    _ = send("stock", "failed\nready\n")
    expect receive("ann") == "failed\n"

    hang_up("payment")
    wait(1m)
    expect send("ann", "retry\n") == "begun {rank}\n"
    expect_after(3s, "ann", "ask stock\n", "refused no_workers payment\n")
  })
}
