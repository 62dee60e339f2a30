// These tests run the real main with --max-hold, on a simulated network and clock.
import server/scenarios { checkpoint, close, send_sigterm, wait, write_bytes }
import ./helpers { counts_in }
import ./scenes {
  begin, connect_shopper, connect_worker, dial_shopper, dial_worker, expect_after, expect_report,
  get_under_way, hang_up, receive, report, send, take_step, with_relay, with_shop,
}

test "a visit that's under way is held for --max-hold, and then refused" with scenarios {
  max_hold = each(500ms, 5s, 20m)
  with_shop("--max-hold {max_hold}", () => {
    _ = get_under_way("ann")
    hang_up("payment")
    expect_after(max_hold, "ann", "ask stock socks\n", "refused no_workers payment\n")
    expect receive("stock") == ""
    expect_report(["buy cut_short=1 wasted_jobs=1"])
  })
}

test "a held request counts for the first service that would refuse it" with scenarios {
  with_shop(() => {
    _ = get_under_way("ann")
    _ = get_under_way("eve", "look")
    hang_up("payment")
    _ = send("ann", "ask stock\n")
    expect_report(["buy held=1", "look held=0", "stock blocking=0", "payment blocking=1"])

    hang_up("stock")
    _ = send("eve", "ask stock\n")
    expect_report(["buy held=1", "look held=1", "stock blocking=2", "payment blocking=0"])
  })
}

test "a visit that was held and finishes counts as saved" with scenarios {
  (outcome, counts) = each(("done", "finished=1 saved=1"), ("failed", "failed=1 saved=0"))
  with_shop("--max-hold 1s", () => {
    _ = get_under_way("eve", "look")
    hang_up("stock")
    _ = send("eve", "ask stock\n")
    connect_worker("stock", is_ready: false)
    wait(1s)
    expect send("stock", "ready\n").starts_with("job eve ")
    _ = send("stock", "{outcome}\n")
    expect_report(["look held=0 {counts}"])
  })
}

test "nothing is held by default, or with --max-hold 0s" with scenarios {
  with_shop(each("", "--max-hold 0s"), () => {
    _ = get_under_way("ann")
    hang_up("payment")
    expect send("ann", "ask stock\n") == "refused no_workers payment\n"
  })
}

test "--max-hold has to be a duration of 0s or more" with scenarios {
  value = each("-1s", "-1ms", "x", "5", "''")
  with_relay(() => {
    ended = scenarios.run_command("--listen 127.0.0.1:8091 --max-hold {value} buy:9:cart")
    expect ended.exit_code == 2 and ended.stderr.lines()[0].contains("--max-hold")
  })
}

test "a held purchase goes on once a restarted worker is back" with scenarios {
  with_shop(() => {
    rank = get_under_way("ann")
    _ = begin("cy", "buy")
    connect_shopper("di")
    hang_up("payment")
    expect send("ann", "ask stock socks\n") == "" and receive("stock") == ""
    expect send("cy", "ask cart\n") == "refused no_workers payment\n"
    expect send("di", "begin buy\n") == "refused no_workers payment\n"
    expect_report([
      "buy open=1 turned_away=2 held=1",
      "stock waiting=0 blocking=0",
      "payment blocking=1",
    ])

    wait(2s)
    connect_worker("payment")
    expect receive("stock") == "job ann {rank} socks\n"
    _ = send("stock", "done\n")
    expect receive("ann") == "answer\n"
    expect take_step("ann", "payment") == "finished\n"
    expect_report(["buy finished=1 cut_short=0 useful_jobs=3 wasted_jobs=0 held=0 saved=1"])
  })
}

test "a visit's holds add up, and the next visit has the whole time" with scenarios {
  with_shop(() => {
    _ = get_under_way("ann")
    hang_up("payment")
    expect write_bytes("ann", "ask stock\n", 2s).bytes() == ""
    connect_worker("payment")
    _ = send("stock", "done\nready\n")
    expect receive("ann") == "answer\n"
    hang_up("payment")
    expect_after(3s, "ann", "ask payment\n", "refused no_workers payment\n")
    expect_report(["buy cut_short=1 wasted_jobs=2 saved=0"])

    connect_worker("payment")
    _ = receive("stock")
    expect send("ann", "begin buy\n").starts_with("begun ")
    expect take_step("ann", "cart") == "answer\n"
    hang_up("payment")
    expect_after(5s, "ann", "ask stock\n", "refused no_workers payment\n")
  })
}

test "a queued request waits out a stall, and doesn't keep the cutoff up" with scenarios {
  with_shop(unready: "payment", () => {
    rank = get_under_way("ann")
    expect take_step("ann", "stock") == "answer\n"
    expect write_bytes("ann", "ask payment card\n", 1300ms).bytes() == ""
    expect_report(["payment cutoff={rank + 1} waiting=0 blocking=1"])

    wait(200ms)
    expect_after(500ms, "payment", "ready\n", "job ann {rank} card\n")
    expect_report(["payment cutoff=0"])
    _ = send("payment", "done\n")
    expect receive("ann") == "finished\n"
  })
}

test "a queued request is held if a service loses its workers before its turn" with scenarios {
  lost = each("stock", "payment")
  with_shop(unready: "stock", () => {
    _ = get_under_way("ann")
    _ = send("ann", "ask stock\n")
    hang_up(lost)
    if lost == "payment" { expect send("stock", "ready\n") == "" }
    expect_report(["buy held=1", "stock waiting=0", "{lost} blocking=1"])

    _ = dial_worker(lost, connection: "spare")
    expect_report(["buy held=0", "stock waiting=0"])
    _ = send(if lost == "stock" { "spare" } else { "stock" }, "done socks\n")
    expect receive("ann") == "answer socks\n"
  })
}

test "held requests go by rank, after a queued one unless it's less important" with scenarios {
  with_shop(unready: "stock", () => {
    ranked = ["one", "two", "three"].map(name => (-get_under_way(name), name)).sorted()
    (ann, bo, fay) = (ranked[0].1, ranked[1].1, ranked[2].1)
    expect ranked[0].0 < ranked[1].0 < ranked[2].0
    _ = get_under_way("eve", "look")
    hang_up("payment")
    for name in [bo, ann] { expect send(name, "ask stock\n") == "" }
    connect_worker("payment")
    for name in ["eve", fay] { expect send(name, "ask stock\n") == "" }
    expect_report(["buy held=2", "stock waiting=2"])

    expect send("stock", "ready\n").starts_with("job {fay} ")
    for name in [ann, bo, "eve"] {
      expect send("stock", "done\nready\n").starts_with("job {name} ")
    }
  })
}

test "a hung worker's next line clears requests that are held at another service" with scenarios {
  has_job = each(true, false)
  with_shop(unready: "payment", () => {
    rank = get_under_way("ann")
    if has_job {
      _ = get_under_way("bo")
      expect take_step("bo", "stock") == "answer\n"
      _ = send("bo", "ask payment\n")
      expect send("payment", "ready\n").starts_with("job bo ")
    }

    wait(11s)
    expect send("ann", "ask stock\n") == "" and receive("stock") == ""
    _ = send("payment", if has_job { "done\n" } else { "ready\n" })
    expect receive("stock") == "job ann {rank}\n"
  })
}

test "a request whose time runs out while it's clear is queued, and not held again" with scenarios {
  with_shop("--max-hold 5s --max-delay 1m", unready: "stock", () => {
    _ = get_under_way("ann")
    hang_up("payment")
    expect send("ann", "ask stock\n") == ""
    wait(900ms)
    connect_worker("payment")
    expect_report(["buy held=1"])
    for service in ["cart", "stock", "payment"] {
      expect_report(["{service} waiting=0 blocking=0"])
    }

    wait(4900ms)
    expect_report(["buy held=0"])
    counts = counts_in(report())
    expect counts["stock waiting"] == 1 and 950 <= counts["stock delay_ms"] <= 1050
    hang_up("payment")
    expect send("stock", "ready\n") == ""
    expect receive("ann") == "refused no_workers payment\n"
  })
}

// A scene can't close just one side of a connection, so test/leaving.stet tries that.
test "a hold ends when its shopper leaves, or the relay shuts down" with scenarios {
  with_shop(() => {
    for name in ["ann", "cy", "di"] { _ = get_under_way(name) }
    expect take_step("di", "stock") == "answer\n"
    _ = send("di", "ask payment\n")
    close("payment")
    expect receive("di") == "refused worker_lost payment\n"

    for name in ["ann", "cy"] { expect send(name, "ask stock\n") == "" }
    hang_up("ann")
    expect_report(["buy open=1 abandoned=1 cut_short=1 held=1"])
    since = checkpoint()
    send_sigterm()
    expect since.exit_codes() == [0] and checkpoint().at - since.at < 1000
    expect receive("cy") == "refused shutting_down stock\nbye shutting_down\n"
  })
}

test "a held shopper makes room for nobody" with scenarios {
  with_shop("--max-hold 1m --max-connections 4 --keep-places 3", () => {
    _ = get_under_way("ann")
    hang_up("payment")
    _ = send("ann", "ask stock\n")
    wait(10s)
    expect dial_shopper("bo") == "bye full\n"
    connect_worker("cart", connection: "spare", is_ready: false)
    expect dial_worker("payment", connection: "late", is_ready: false) == "bye full\n"
    expect receive("ann") == ""
  })
}
