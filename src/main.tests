// These tests run the real main on a simulated network and clock.
import tasks
import server/scenarios { checkpoint, close, move_clock, send_sigterm, wait, write_bytes }
import ./rank { group_at }
import ./scenes {
  begin, connect_shopper, connect_worker, dial_shopper, dial_worker, expect_after, expect_report,
  get_under_way, hang_up, receive, report, report_token, send, shopper_token, take_step,
  with_arguments, with_relay, with_workers, worker_token,
}

// Has a test run with the option left out, and then with each of the other values.
fn each_setting(option: Str, usual: Duration, others: [Duration]) -> (Text, Duration) {
  value = each([usual] + others)
  (if value == usual { "" } else { "{option} {value}" }, value)
}

test "a purchase goes through its services in order" with scenarios {
  with_workers(() => {
    rank = begin("ann", "buy")
    expect send("ann", "ask pay card 42\n") == "error wrong_service\n"
    expect send("ann", "ask cart two socks\nask pay card 42\n") == ""
    expect send("pay", "ready\n") == ""
    expect send("cart", "ready\n") == "job ann {rank} two socks\n"
    expect send("cart", "done\n") == ""
    expect receive("ann") == "answer\n"
    expect receive("pay") == "job ann {rank} card 42\n"
    expect send("pay", "done receipt 7\n") == ""
    expect receive("ann") == "finished receipt 7\n"
    expect send("ann", "ask pay again\n") == "error no_visit\n"
  })
}

// Takes a shopper who has begun to buy through the cart, whose worker is ready for just that job.
fn fill_cart(name: Str) {
  _ = send("cart", "ready\n")
  expect take_step(name, "cart", is_ready_after: false) == "answer\n"
}

test "an overloaded later step turns away lower ranks early, until it recovers" with scenarios {
  with_workers(() => {
    ranked = ["ann", "bo", "cy"].map(name => (begin(name, "buy"), name)).sorted()
    (low, middle, high) = (ranked[0].1, ranked[1].1, ranked[2].1)

    // The worker for pay isn't ready, so this request waits too long.
    fill_cart(middle)
    expect write_bytes(middle, "ask pay\n", 2s).bytes() == "refused overloaded pay\n"

    expect send(low, "ask cart hat\nbegin buy\n") == "refused overloaded pay\n".repeat(2)
    expect send(low, "begin browse\n").starts_with("begun ")
    fill_cart(high)

    wait(3s)
    expect send(middle, "begin buy\n") == "begun {ranked[1].0}\n"
  })
}

test "a queued request isn't started once a later step would be refused" with scenarios {
  with_workers(() => {
    ranked = ["ann", "bo"].map(name => (begin(name, "buy"), name)).sorted()
    (low, high) = (ranked[0].1, ranked[1].1)
    browser_rank = begin("cy", "browse")
    fill_cart(high)
    _ = write_bytes(high, "ask pay\n", 700ms)
    for name in [low, "cy"] { expect send(name, "ask cart\n") == "" }

    reason = each("overloaded", "no_workers")
    if reason == "overloaded" { wait(200ms) } else { close("pay") }
    expect receive(high) == "refused {reason} pay\n"
    expect send("cart", "ready\n") == "job cy {browser_rank}\n"
    expect receive(low) == "refused {reason} pay\n"
  })
}

test "a cutoff rises once a request has queued for --max-delay" with scenarios {
  (options, max_delay) = each_setting("--max-delay", 1s, [500ms, 4s])
  with_workers(options, () => {
    _ = begin("ann", "browse")
    expect_after(max_delay, "ann", "ask cart\n", "refused overloaded cart\n")
  })
}

test "a cutoff falls after a calm --window" with scenarios {
  (options, window) = each_setting("--window", 1s, [500ms, 4s])
  (pause, cutoff_has_fallen) = each((window - 200ms, false), (window, true))
  with_workers(options, () => {
    rank = begin("ann", "browse")
    expect write_bytes("ann", "ask cart\n", 2s).bytes() == "refused overloaded cart\n"
    wait(pause)
    expected = if cutoff_has_fallen { "begun {rank}\n" } else { "refused overloaded cart\n" }
    expect send("ann", "begin browse\n") == expected
  })
}

test "a worker has --job-timeout to answer" with scenarios {
  (options, job_timeout) = each_setting("--job-timeout", 10s, [500ms, 30s])
  with_workers(options, () => {
    _ = begin("ann", "browse")
    _ = send("cart", "ready\n")
    expect_after(job_timeout, "ann", "ask cart\n", "refused timed_out cart\n")
  })
}

test "a rotation changes a shopper's next visit, and not the one in progress" with scenarios {
  (options, period) = each_setting("--rotate-every", 1h, [10s, 5m, 3h])
  with_workers(options, () => {
    rank = begin("ann", "browse")
    move_clock(period)
    _ = send("ann", "ask cart\n")
    expect send("cart", "ready\n") == "job ann {rank}\n"
    _ = send("cart", "done\n")
    expect send("ann", "begin browse\n") == "finished\nbegun {128 + (rank + 79) % 128}\n"
  })
}

test "a service with no workers refuses its queue, and every visit that needs it" with scenarios {
  with_workers(() => {
    for name in ["ann", "bo"] { _ = begin(name, "buy") }

    fill_cart("ann")
    _ = send("ann", "ask pay\n")
    close("pay")
    expect receive("ann") == "refused no_workers pay\n"
    expect send("bo", "ask cart\nbegin buy\n") == "refused no_workers pay\n".repeat(2)
  })
}

test "a step that fails ends the visit" with scenarios {
  with_workers(() => {
    _ = begin("ann", "buy")
    _ = send("ann", "ask cart hat\nask pay card\n")
    _ = send("cart", "ready\n")
    _ = send("cart", "failed sold out\n")
    expect receive("ann") == "failed sold out\nerror no_visit\n"
  })
}

test "a lost worker's job is refused, and not given to another" with scenarios {
  with_workers(() => {
    _ = begin("ann", "buy")
    _ = send("ann", "ask cart hat\n")
    _ = send("cart", "ready\n")
    connect_worker("cart", connection: "spare")
    if each(true, false) {
      close("cart")
    } else {
      expect send("cart", "done a\rfinished b\n") == "bye bad_line\n"
    }

    expect receive("ann") == "refused worker_lost cart\n"
    expect receive("spare") == ""
  })
}

test "the request of a shopper who leaves is taken out of the queue" with scenarios {
  with_workers(() => {
    _ = begin("ann", "buy")
    _ = send("ann", "ask cart hat\n")
    close("ann")
    expect receive("cart") == ""
    expect send("cart", "ready\n") == ""
  })
}

test "a visit that a shopper sent ahead isn't worked on once it has left" with scenarios {
  with_workers(() => {
    _ = begin("ann", "browse")
    _ = send("ann", "ask cart hat\nbegin buy\nask cart socks\n")
    close("ann")
    expect receive("cart") == ""
    expect send("cart", "ready\n") == ""
  })
}

test "shoppers and workers that act at once each get their own line" with scenarios {
  with_relay(() => {
    for i in 0..3 {
      connect_worker("cart", connection: "worker-{i}", is_ready: false)
    }

    for i in 0..3 { _ = begin("shopper-{i}", "browse") }

    simulate(only: [], () => {
      (_, jobs) = tasks.all(
        () => tasks.map_index(3, i => send("shopper-{i}", "ask cart {i}\n")),
        () => tasks.map_index(3, i => send("worker-{i}", "ready\n")),
      )
      _ = tasks.map_index(3, i => send("worker-{i}", "done {jobs[i].last_bytes(2)}"))
    })

    for i in 0..3 { expect receive("shopper-{i}") == "finished {i}\n" }
  })
}

test "a worker needs a worker's token and a known service" with scenarios {
  with_relay(() => {
    expect send("eve", "worker {shopper_token} pay\n") == "bye denied\n"
    expect dial_worker("pya", connection: "typo", is_ready: false) == "bye unknown_service\n"
  })
}

test "the report counts finished purchases and wasted work" with scenarios {
  with_workers(() => {
    for name in ["ann", "bo", "cy"] {
      _ = begin(name, "buy")
      fill_cart(name)
    }

    _ = send("pay", "ready\n")
    _ = send("ann", "ask pay\n")
    _ = send("pay", "done\n")
    close("pay")
    close("bo")
    _ = send("cy", "ask pay\nbegin buy\nbegin browse\n")

    // The times depend on the network's latency, so relay.tests checks those.
    lines =
      report().lines().map(line => line.words().filter(word => not word.contains("_ms=")).join(" "))
    expect lines == [
      "journey browse visits=1 open=1 finished=0 turned_away=0 cut_short=0 failed=0 abandoned=0"
        + " useful_jobs=0 wasted_jobs=0 held=0 saved=0",
      "journey buy visits=4 open=0 finished=1 turned_away=1 cut_short=1 failed=0 abandoned=1"
        + " useful_jobs=2 wasted_jobs=2 held=0 saved=0",
      "service cart cutoff=0 workers=1 idle=0 waiting=0 blocking=0",
      "service pay cutoff=0 workers=0 idle=0 waiting=0 blocking=0",
      "end",
    ]
    expect send("eve", "report {shopper_token}\n") == "bye denied\n"
  })
}

test "a visit is ranked by its journey's importance and its shopper's group" with scenarios {
  with_workers(() => {
    connect_shopper("ann")
    expect send("ann", "begin steal\n") == "error unknown_journey\n"
    expect send("ann", "begin buy\n") == "begun {9 * 128 + group_at("ann", Clock.now(), 1h)}\n"
    expect send("ann", "begin browse\n") == "error visit_in_progress\n"
  })
}

test "when it's full, a shopper with no visit makes room for a worker" with scenarios {
  with_relay("--max-connections 3", () => {
    connect_worker("cart", is_ready: false)
    _ = begin("ann", "browse")
    connect_shopper("bo")
    wait(10s)

    connect_worker("pay", is_ready: false)
    expect receive("bo") == "bye idle\n"
    expect dial_shopper("cy") == "bye full\n"
    expect receive("ann") == ""
  })
}

test "a shopper may pause for 15 minutes between steps, and no longer" with scenarios {
  with_workers(() => {
    _ = begin("ann", "buy")
    fill_cart("ann")
    wait(15m - 10s)
    expect receive("ann") == ""
    wait(20s)
    expect receive("ann") == "bye idle\n"
    expect_report(["buy open=0 finished=0 turned_away=0 cut_short=0 failed=0 abandoned=1"])
  })
}

test "a pause of 60 s partway through a line abandons a visit" with scenarios {
  with_workers(() => {
    _ = begin("ann", "buy")
    expect_after(60s, "ann", "ask ca", "bye idle\n")
    expect_report(["buy open=0 finished=0 turned_away=0 cut_short=0 failed=0 abandoned=1"])
  })
}

test "an idle worker stays connected, whether or not it has asked for a job" with scenarios {
  (before, after) = each(("ready\n", ""), ("", "ready\n"))
  with_workers(() => {
    _ = send("cart", before)
    wait(24h)
    expect send("cart", after) == ""

    rank = begin("ann", "browse")
    _ = send("ann", "ask cart\n")
    expect receive("cart") == "job ann {rank}\n"
  })
}

// Has the cart's worker start on ann's only step. Either of them may have waited for the other.
fn start_browsing(is_worker_first: Bool) {
  _ = begin("ann", "browse")
  if is_worker_first { _ = send("cart", "ready\n") }
  _ = send("ann", "ask cart\n")
  expect send("cart", if is_worker_first { "" } else { "ready\n" }).starts_with("job ann ")
}

test "a worker may use all of a long --job-timeout" with scenarios {
  is_worker_first = each(true, false)
  with_workers("--job-timeout 20m", () => {
    start_browsing(is_worker_first)
    wait(19m)
    expect send("cart", "done at last\n") == ""
    expect receive("ann") == "finished at last\n"
  })
}

test "a worker that times out stays connected, however late it is" with scenarios {
  is_worker_first = each(true, false)
  with_workers(() => {
    start_browsing(is_worker_first)
    wait(1h)
    expect send("cart", "done at last\nready\n") == ""
    expect_report(["cart cutoff=0 workers=1 idle=1"])
  })
}

test "a purchase is refused at once while payment's only worker hangs" with scenarios {
  with_workers(() => {
    rank = begin("ann", "buy")
    fill_cart("ann")
    for name in ["cart", "pay"] { _ = send(name, "ready\n") }
    expect_after(10s, "ann", "ask pay\n", "refused timed_out pay\n")

    wait(1m)
    expect send("ann", "begin buy\n") == "refused no_workers pay\n"
    _ = send("pay", "done at last\nready\n")
    expect send("ann", "begin buy\n") == "begun {rank}\n"
  })
}

test "a silent worker counts for the longer of --job-timeout and --max-delay" with scenarios {
  with_workers("{each("--job-timeout", "--max-delay")} 30s", () => {
    wait(29s)
    expect_report(["cart cutoff=0 workers=1"])
    wait(1s)
    expect_report(["cart cutoff=0 workers=0"])
  })
}

test "a token is good for its own role, and no other" with scenarios {
  (owner, token) =
    each(("shopper", shopper_token), ("worker", worker_token), ("report", report_token))
  (role, rest) = each(("shopper", " ann"), ("worker", " cart"), ("report", ""))
  with_relay(() => {
    expect (send("caller", "{role} {token}{rest}\n") == "bye denied\n") == (role != owner)
  })
}

test "a worker that speaks out of turn is dropped" with scenarios {
  lines = each("done\n", "ready\ndone\n", "ready\nready\n")
  with_workers(() => {
    expect send("cart", lines) == "bye bad_line\n"
    expect_report(["cart cutoff=0 workers=0 idle=0"])
  })
}

test "an outcome that was sent before its job isn't a shopper's answer" with scenarios {
  with_workers(() => {
    _ = begin("ann", "browse")
    _ = send("ann", "ask cart\n")
    _ = send("cart", "ready\ndone bo's receipt\n")
    expect receive("ann") == "refused no_workers cart\n"
  })
}

test "nothing that a worker sends between `ready` and its job costs a shopper" with scenarios {
  early = each("done stale\n", "failed\n", "ready\n", "done sta", "\n")
  is_worker_first = each(true, false)
  with_workers(() => {
    connect_worker("cart", connection: "spare", is_ready: false)
    rank = begin("ann", "browse")
    if not is_worker_first { _ = send("ann", "ask cart\n") }
    expect send("cart", "ready\n{early}") == "bye bad_line\n"
    if is_worker_first { _ = send("ann", "ask cart\n") }

    expect send("spare", "ready\n") == "job ann {rank}\n"
    _ = send("spare", "done fresh\n")
    expect receive("ann") == "finished fresh\n"
  })
}

test "the first outcome to arrive after a job is sent is that job's" with scenarios {
  with_workers(() => {
    start_browsing(is_worker_first: true)
    rank = begin("bo", "browse")
    _ = send("bo", "ask cart\n")
    expect send("cart", "done receipt-ann\nready\n") == "job bo {rank}\n"
    expect send("cart", "done receipt-ann\ndone receipt-bo\n") == "bye bad_line\n"
    for name in ["ann", "bo"] { expect receive(name) == "finished receipt-ann\n" }
  })
}

test "the relay doesn't start with two journeys of one name, or with none" with scenarios {
  journeys = each("buy:9:cart buy:1:pay", "")
  with_relay(() => {
    expect scenarios.run_command("--listen 127.0.0.1:8091 {journeys}").exit_code == 2
  })
}

test "a wrong token closes the connection" with scenarios {
  with_relay(() => {
    reply = write_bytes("eve", "shopper guess eve\nbegin buy\n", 1s)
    expect reply.bytes() == "bye denied\n"
    expect reply.is_closed()
  })
}

test "a bad line closes the connection" with scenarios {
  with_relay(() => {
    connect_shopper("ann")
    reply = write_bytes("ann", "dance\nbegin buy\n", 1s)
    expect reply.bytes() == "bye bad_line\n"
    expect reply.is_closed()

    connect_shopper("bo")
    expect send("bo", "begin {"x".repeat(16 << 10)}\n") == "bye too_long\n"
  })
}

test "a shopper with no visit may pause in the longest line for a minute" with scenarios {
  (pause, reply) = each((59s, "error unknown_journey\n"), (61s, "bye idle\n"))
  with_relay(() => {
    connect_shopper("ann")
    _ = send("ann", "{"begin ".pad_end(16 << 10, 'x')}\r")
    wait(pause)
    expect send("ann", if pause < 1m { "\n" } else { "" }) == reply
  })
}

test "the longest name and the longest request make a job of at most 32 KiB" with scenarios {
  with_workers(() => {
    greeting = "shopper {shopper_token} ".pad_end(16 << 10, 'n')
    _ = send("ann", "{greeting}\nbegin browse\n{"ask cart ".pad_end(16 << 10, 'x')}\n")
    job = send("cart", "ready\n")
    expect job.starts_with("job n") and job.ends_with("x\n") and job.size <= 32 << 10
  })
}

test "a shutdown doesn't wait for an idle shopper" with scenarios {
  with_relay(() => {
    connect_shopper("ann")
    since = checkpoint()
    send_sigterm()
    expect since.exit_codes() == [0]
    expect checkpoint().at - since.at < 1000
  })
}

test "a slow job is refused once, and its late answer goes to nobody" with scenarios {
  with_workers(() => {
    rank = begin("ann", "browse")
    _ = send("cart", "ready\n")
    _ = send("ann", "ask cart first\n")
    wait(9s)

    // The cart would otherwise have no worker once the first has hung.
    connect_worker("cart", connection: "spare", is_ready: false)
    expect receive("ann") == ""
    wait(1s)
    expect send("ann", "begin browse\n") == "refused timed_out cart\nbegun {rank}\n"

    _ = send("ann", "ask cart second\n")
    _ = send("cart", "done first\nready\n")
    _ = send("cart", "done second\n")
    expect receive("ann") == "finished second\n"
  })
}

test "a shutdown answers or refuses every request in progress" with scenarios {
  with_workers(() => {
    for name in ["ann", "bo", "cy"] { _ = begin(name, "browse") }

    _ = send("cart", "ready\n")
    connect_worker("cart", connection: "stuck")
    for name in ["ann", "bo", "cy"] { _ = send(name, "ask cart\n") }

    since = checkpoint()
    _ = tasks.all(send_sigterm, () => {
      _ = tasks.sleep(1s)
      send("cart", "done in time\n")
    })

    expect since.exit_codes() == [0]
    expect receive("ann") == "finished in time\nbye shutting_down\n"
    expect receive("bo") == "refused timed_out cart\nbye shutting_down\n"
    expect receive("cy") == "refused shutting_down cart\nbye shutting_down\n"
  })
}

test "a job in progress has 2 s to finish after SIGTERM" with scenarios {
  is_worker_first = each(true, false)
  (delay, reply) = each((1900ms, "finished\n"), (2100ms, "refused timed_out cart\n"))
  with_workers(() => {
    start_browsing(is_worker_first)
    _ = tasks.all(send_sigterm, () => {
      _ = tasks.sleep(delay)
      send("cart", "done\n")
    })

    expect receive("ann") == "{reply}bye shutting_down\n"
  })
}

test "lines may end with CR LF, and the relay's never do" with scenarios {
  with_arguments("buy:9:pay", () => {
    rank = 9 * 128 + group_at("ann", Clock.now(), 1h)
    expect send("pay", "worker {worker_token} pay\r\nready\r\n") == "welcome\n"
    expect send("ann", "shopper {shopper_token} ann\r\n") == "welcome\n"
    expect send("ann", "begin buy\r\nask pay card\r\n") == "begun {rank}\n"
    expect receive("pay") == "job ann {rank} card\n"
    expect send("pay", "done paid\r\n") == ""
    expect receive("ann") == "finished paid\n"
  })
}

test "a line that a close cuts short isn't acted on" with scenarios {
  with_arguments("buy:9:pay", () => {
    connect_worker("pay")
    _ = begin("ann", "buy")
    _ = send("ann", "ask pay card 4")
    close("ann")
    expect receive("pay") == ""
    expect_report(["buy abandoned=1 wasted_jobs=0"])

    rank = begin("bo", "buy")
    _ = send("bo", "ask pay\n")
    expect receive("pay") == "job bo {rank}\n"
    _ = send("pay", "done rec")
    close("pay")
    expect receive("bo") == "refused worker_lost pay\n"
    expect_report(["buy finished=0 cut_short=1 wasted_jobs=1"])
  })
}

test "a journey may need a service twice, and stops needing one that it's past" with scenarios {
  with_arguments("buy:9:cart,pay,cart", () => {
    for service in ["cart", "pay"] { connect_worker(service) }
    _ = get_under_way("ann")
    expect send("ann", "ask cart\n") == "error wrong_service\n"
    expect take_step("ann", "pay") == "answer\n"
    hang_up("pay")
    expect take_step("ann", "cart") == "finished\n"
    expect_report(["buy finished=1 useful_jobs=3"])
  })
}

test "two connections with one name have the same rank, and their own visits" with scenarios {
  with_arguments("buy:9:pay", () => {
    connect_worker("pay", is_ready: false)
    rank = begin("ann", "buy")
    expect send("twin", "shopper {shopper_token} ann\nbegin buy\n") == "welcome\nbegun {rank}\n"
    _ = send("twin", "ask pay two\n")
    _ = send("ann", "ask pay one\n")
    expect send("pay", "ready\n") == "job ann {rank} two\n"
    expect send("pay", "failed declined\nready\n") == "job ann {rank} one\n"
    _ = send("pay", "done ok\n")

    expect receive("ann") == "finished ok\n"
    expect send("ann", "retry\n") == "error no_visit\n"
    expect receive("twin") == "failed declined\n"
    expect send("twin", "retry\n") == "begun {rank}\n"
  })
}
