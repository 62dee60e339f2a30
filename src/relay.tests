// These tests call the relay directly, and tell it the time.
import ./helpers { at }

fn new_relay() -> Relay {
  Relay(
    [
      Journey { name: "buy", importance: 1, steps: ["cart", "pay"] },
      Journey { name: "browse", importance: 0, steps: ["cart"] },
    ],
    Tuning { max_delay: 100ms, window: 300ms },
    1s,
    max_shoppers: 3,
  )
}

fn Relay.dial(edit self, edit tx: Tx, service: Str, now: MonotonicTime) -> WorkerId {
  @add_worker(edit tx, service, now) else panic("the service is known")
}

fn Relay.dial_ready(edit self, edit tx: Tx, service: Str, now: MonotonicTime) -> WorkerId {
  worker = @dial(edit tx, service, now)
  @mark_ready(edit tx, worker, now)
  worker
}

fn Relay.sign_in(edit self, edit tx: Tx) -> ShopperId {
  @add_shopper(edit tx, "ann") else panic("there's a place")
}

// Has a new shopper of group 0 begin a visit, and ask for its first step.
fn Relay.ask_for_cart(edit self, edit tx: Tx, journey: Str, now: MonotonicTime) -> ShopperId {
  shopper = @sign_in(edit tx)
  @submit(edit tx, shopper, :begin(journey), 0, now)
  expect @take_reply(shopper) == :begun(if journey == "browse" { 0 } else { 128 })
  @submit(edit tx, shopper, :ask("cart", ""), 0, now)
  shopper
}

// Takes a new shopper of rank 128 through the cart, at time 0.
fn Relay.fill_cart(edit self, edit tx: Tx, journey: Str) -> ShopperId {
  cart = @dial_ready(edit tx, "cart", at(0s))
  shopper = @ask_for_cart(edit tx, journey, at(0s))
  @finish_job(edit tx, cart, :done(""), at(0s))
  expect @take_reply(shopper) == :answer("")
  shopper
}

// Has a new worker start on a new shopper's only step, at time 0.
fn Relay.start_browsing(edit self, edit tx: Tx) -> (ShopperId, WorkerId) {
  worker = @dial_ready(edit tx, "cart", at(0s))
  (@ask_for_cart(edit tx, "browse", at(0s)), worker)
}

test "a job's time is wasted if its shopper or its worker has left" {
  var relay = new_relay(), tx = Tx.for_test()
  (_, served) = relay.start_browsing(edit tx)
  (leaver, orphaned) = relay.start_browsing(edit tx)
  (_, lost) = relay.start_browsing(edit tx)

  relay.finish_job(edit tx, served, :done(""), at(7ms))
  relay.remove_shopper(edit tx, leaver)
  relay.finish_job(edit tx, orphaned, :done(""), at(20ms))
  relay.remove_worker(edit tx, lost, at(300ms))
  expect relay.report(at(1s)).lines()[0]
    == "journey browse visits=3 open=0 finished=1 turned_away=0 cut_short=1 failed=0 abandoned=1"
      + " useful_jobs=1 useful_ms=7 wasted_jobs=2 wasted_ms=320 held=0 saved=0"
}

test "a shopper who gives up gets one reply, whichever comes first" {
  var relay = new_relay(), tx = Tx.for_test()
  (shopper, worker) = relay.start_browsing(edit tx)
  gives_up_first = each(true, false)
  if gives_up_first { relay.give_up(edit tx, shopper) }
  relay.finish_job(edit tx, worker, :done("hats"), at(7ms))
  relay.give_up(edit tx, shopper)

  expected = if gives_up_first { "refused left cart\n" } else { "finished hats\n" }
  expect relay.take_reply(shopper)?.line() == expected
  expect relay.take_reply(shopper) is none
}

test "no visit begins during a shutdown" {
  var relay = new_relay(), tx = Tx.for_test()
  _ = relay.dial(edit tx, "cart", at(0s))
  shopper = relay.sign_in(edit tx)
  relay.shut_down(edit tx, at(0s))
  relay.submit(edit tx, shopper, :begin("browse"), 0, at(0s))
  expect relay.take_reply(shopper)?.line() == "refused shutting_down cart\n"
}

test "a visit that a shutdown refuses didn't finish, and its work was wasted" {
  var relay = new_relay(), tx = Tx.for_test()
  worker = relay.dial_ready(edit tx, "cart", at(0s))
  _ = relay.dial(edit tx, "pay", at(0s))
  partway = relay.ask_for_cart(edit tx, "buy", at(0s))
  relay.finish_job(edit tx, worker, :done(""), at(7ms))
  expect relay.take_reply(partway) == :answer("")
  queued = relay.ask_for_cart(edit tx, "buy", at(7ms))

  // The request for the second step comes after the shutdown, or is queued before it.
  if each(true, false) { relay.shut_down(edit tx, at(8ms)) }
  relay.submit(edit tx, partway, :ask("pay", ""), 0, at(8ms))
  relay.shut_down(edit tx, at(9ms))

  expect relay.take_reply(partway)?.line() == "refused shutting_down pay\n"
  expect relay.take_reply(queued)?.line() == "refused shutting_down cart\n"
  expect relay.report(at(1s)).lines()[1]
    == "journey buy visits=2 open=0 finished=0 turned_away=1 cut_short=1 failed=0 abandoned=0"
      + " useful_jobs=0 useful_ms=0 wasted_jobs=1 wasted_ms=7 held=0 saved=0"
}

test "a service's line has its queue, and the longest delay in milliseconds" {
  var relay = new_relay(), tx = Tx.for_test()
  for service in ["cart", "pay"] { _ = relay.dial(edit tx, service, at(0s)) }
  _ = relay.dial_ready(edit tx, "pay", at(0s))
  _ = relay.ask_for_cart(edit tx, "browse", at(0s))
  _ = relay.ask_for_cart(edit tx, "buy", at(30ms))
  _ = relay.ask_for_cart(edit tx, "buy", at(50ms))
  expect relay.report(at(80ms)).lines()[2..] == [
    "service cart cutoff=0 workers=1 idle=0 waiting=3 delay_ms=80 blocking=0",
    "service pay cutoff=0 workers=2 idle=1 waiting=0 delay_ms=0 blocking=0",
    "end",
  ]

  relay.tick(edit tx, at(101ms))
  expect relay.report(at(101ms)).lines()[2]
    == "service cart cutoff=1 workers=1 idle=0 waiting=2 delay_ms=71 blocking=0"
}

test "a new shopper takes a free place, or else the one that has been on offer for longest" {
  var relay = new_relay(), tx = Tx.for_test()
  ids = List.filled_by(2, _ => relay.sign_in(edit tx))
  for id in reverse ids { relay.offer_place(id, at(0s)) }
  for expected in [[true, true], [true, false], [false, false]] {
    _ = relay.sign_in(edit tx)
    expect ids.map(id => relay.has_shopper(id)) == expected
  }

  expect relay.add_shopper(edit tx, "bo") is none
}

// A busy service's window lasts as long as visits take to reach it. So the next two tests measure a
// purchase's way to pay by when pay's cutoff falls, after a tip has raised it.
fn tipping_relay(max_hold: Duration) -> Relay {
  journeys = [
    Journey { name: "buy", importance: 1, steps: ["cart", "pay"] },
    Journey { name: "tip", importance: 0, steps: ["pay"] },
  ]
  Relay(journeys, Tuning { max_delay: 100ms, window: 300ms }, 1h, 2, max_hold)
}

// A tip waits too long, which raises the cutoff and opens a window at `time`.
fn Relay.open_window(edit self, edit tx: Tx, time: Duration) {
  tipper = @sign_in(edit tx)
  @submit(edit tx, tipper, :begin("tip"), 0, at(time - 1s))
  _ = @take_reply(tipper)
  @submit(edit tx, tipper, :ask("pay", ""), 0, at(time - 1s))
  @tick(edit tx, at(time))
}

fn Relay.expect_cutoff_to_fall(edit self, edit tx: Tx, time: Duration) {
  for (now, cutoff) in [(time - 1ms, 1), (time, 0)] {
    @tick(edit tx, at(now))
    expect @services.at("pay").gate.cutoff == cutoff
  }
}

test "a visit's way to a service counts once, and without the time for which it was held" {
  (was_queued, window) = each((false, 2s), (true, 300ms))
  var relay = tipping_relay(max_hold: 1m), tx = Tx.for_test()
  lost = relay.dial(edit tx, "pay", at(0s))
  buyer = relay.fill_cart(edit tx, "buy")

  if not was_queued { relay.remove_worker(edit tx, lost, at(2s)) }
  relay.submit(edit tx, buyer, :ask("pay", ""), 0, at(2s))
  relay.remove_worker(edit tx, lost, at(2s))

  pay = relay.dial(edit tx, "pay", at(9s))
  relay.open_window(edit tx, 10s)
  relay.mark_ready(edit tx, pay, at(10s))
  expect relay.has_order(pay)
  relay.expect_cutoff_to_fall(edit tx, 10s + window)
}

test "a visit's way to a service doesn't count the time from a failure to its retry" {
  var relay = tipping_relay(max_hold: 0s), tx = Tx.for_test()
  (cart, pay) = (relay.dial_ready(edit tx, "cart", at(0s)), relay.dial(edit tx, "pay", at(0s)))
  buyer = relay.ask_for_cart(edit tx, "buy", at(0s))

  // The cart takes 1 s over each of three tries, which begin a minute apart.
  for time in [1m, 2m] {
    relay.finish_job(edit tx, cart, :failed(""), at(time - 59s))
    expect relay.take_reply(buyer) == :failed("")
    relay.mark_ready(edit tx, cart, at(time))
    relay.submit(edit tx, buyer, :retry, 0, at(time))
    expect relay.take_reply(buyer) == :begun(128)
    relay.submit(edit tx, buyer, :ask("cart", ""), 0, at(time))
  }

  relay.finish_job(edit tx, cart, :done(""), at(121s))
  expect relay.take_reply(buyer) == :answer("")

  relay.open_window(edit tx, 122s)
  relay.mark_ready(edit tx, pay, at(122s))
  relay.submit(edit tx, buyer, :ask("pay", ""), 0, at(122s))
  relay.expect_cutoff_to_fall(edit tx, 122s + 4s)
}

// Both journeys start with the cart and then pay, and are equally important.
fn holding_relay() -> Relay {
  journeys = [
    Journey { name: "buy", importance: 1, steps: ["cart", "pay"] },
    Journey { name: "gift", importance: 1, steps: ["cart", "pay", "wrap"] },
  ]
  Relay(journeys, Tuning { max_delay: 1s, window: 1s }, 10s, 4, max_hold: 5s)
}

test "equal ranks that are held in one instant keep their order, however their holds end" {
  (were_queued, has_run_out) = (each(true, false), each(true, false))
  var relay = holding_relay(), tx = Tx.for_test()
  lost = relay.dial(edit tx, "pay", at(0s))
  _ = relay.dial(edit tx, "wrap", at(0s))
  shoppers = ["buy", "gift", "gift", "buy"].map(journey => relay.fill_cart(edit tx, journey))

  order = [2, 0, 3, 1]
  if not were_queued { relay.remove_worker(edit tx, lost, at(0s)) }
  for n in order {
    relay.submit(edit tx, shoppers[n], :ask("pay", "{n}"), 0, at(0s))
  }

  relay.remove_worker(edit tx, lost, at(0s))

  pay = relay.dial(edit tx, "pay", at(1s))
  if has_run_out { relay.tick(edit tx, at(5s)) }
  expect relay.held_shoppers().size == if has_run_out { 0 } else { 4 }
  for n in order {
    relay.mark_ready(edit tx, pay, at(5s))
    expect relay.take_order(pay)?.payload == "{n}"
    relay.finish_job(edit tx, pay, :done(""), at(5s))
  }
}

test "a hung worker's next line starts the requests that it clears, without waiting for a tick" {
  has_job = each(true, false)
  var relay = holding_relay(), tx = Tx.for_test()
  (pay, wrap) = (relay.dial(edit tx, "pay", at(0s)), relay.dial(edit tx, "wrap", at(0s)))
  shoppers = List.filled_by(3, _ => relay.fill_cart(edit tx, "gift"))
  relay.mark_ready(edit tx, pay, at(0s))
  if has_job {
    relay.submit(edit tx, shoppers[0], :ask("pay", ""), 0, at(0s))
    _ = relay.take_order(pay)
    relay.finish_job(edit tx, pay, :done(""), at(0s))
    _ = relay.take_reply(shoppers[0])
    relay.submit(edit tx, shoppers[0], :ask("wrap", ""), 0, at(0s))
    for worker in [pay, wrap] { relay.mark_ready(edit tx, worker, at(0s)) }
  }

  relay.tick(edit tx, at(10s))
  spare = relay.dial_ready(edit tx, "pay", at(10s))
  for id in shoppers[1..] { relay.submit(edit tx, id, :ask("pay", ""), 0, at(10s)) }
  expect not relay.has_order(pay) and not relay.has_order(spare)

  if has_job {
    relay.finish_job(edit tx, wrap, :done(""), at(11s))
  } else {
    relay.mark_ready(edit tx, wrap, at(11s))
  }

  expect relay.has_order(pay) and relay.has_order(spare)
}
