// These tests call the relay directly, and tell it the time.
fn at(time: Duration) -> MonotonicTime { MonotonicTime.distant_past() + 1h + time }

fn new_relay() -> Relay {
  Relay(
    [
      Journey { name: "buy", importance: 1, steps: ["cart", "pay"] },
      Journey { name: "browse", importance: 0, steps: ["cart"] },
    ],
    Tuning { max_delay: 100ms, window: 300ms },
    1s,
  )
}

// Has a new worker start on a new shopper's only step, at time 0.
fn Relay.start_browsing(edit self, edit tx: Tx) -> (ShopperId, WorkerId) {
  worker = @add_worker("cart") else panic("cart is a service")
  @mark_ready(edit tx, worker, at(0s))
  shopper = @add_shopper("ann")
  @submit(edit tx, shopper, :begin("browse"), 0, at(0s))
  expect @take_reply(shopper) == :begun(0)
  @submit(edit tx, shopper, :ask("cart", ""), 0, at(0s))
  (shopper, worker)
}

test "a job's time is wasted if its shopper or its worker has left" {
  var relay = new_relay(), tx = Tx.for_test()
  (_, served) = relay.start_browsing(edit tx)
  (leaver, orphaned) = relay.start_browsing(edit tx)
  (_, lost) = relay.start_browsing(edit tx)

  relay.finish_job(edit tx, served, :done(""), at(7ms))
  relay.remove_shopper(edit tx, leaver)
  relay.finish_job(edit tx, orphaned, :done(""), at(20ms))
  relay.remove_worker(edit tx, lost, at(300ms))
  expect relay.report(at(1s)).lines()[0]
    == "journey browse visits=3 open=0 finished=1 turned_away=0 cut_short=1 failed=0 abandoned=1"
      + " useful_jobs=1 useful_ms=7 wasted_jobs=2 wasted_ms=320"
}

test "a shopper who gives up gets one reply, whichever comes first" {
  var relay = new_relay(), tx = Tx.for_test()
  (shopper, worker) = relay.start_browsing(edit tx)
  gives_up_first = each(true, false)
  if gives_up_first { relay.give_up(edit tx, shopper) }
  relay.finish_job(edit tx, worker, :done("hats"), at(7ms))
  relay.give_up(edit tx, shopper)

  expected = if gives_up_first { "refused left cart\n" } else { "finished hats\n" }
  expect relay.take_reply(shopper)?.line() == expected
  expect relay.take_reply(shopper) is none
}

test "no visit begins during a shutdown" {
  var relay = new_relay(), tx = Tx.for_test()
  _ = relay.add_worker("cart")
  shopper = relay.add_shopper("ann")
  relay.shut_down(edit tx, at(0s))
  relay.submit(edit tx, shopper, :begin("browse"), 0, at(0s))
  expect relay.take_reply(shopper)?.line() == "refused shutting_down cart\n"
}
