import ./journey { Journey }

test "each step is ordered at the visit's rank, and its reply is taken once" {
  var shopper = Shopper(ShopperId(1), "ann")
  shopper.begin(
    Visit(
      Frozen.of(Journey { name: "buy", importance: 1, steps: ["cart", "pay"] }),
      5,
      Clock.monotonic(),
      max_hold: 0s,
    )
  )

  expect shopper.queue("socks", Clock.monotonic()).rank == 133
  expect shopper.start(WorkerId(2)) == Order { shopper: "ann", rank: 133, payload: "socks" }
  expect shopper.take_reply() is none
  shopper.advance(:answer("added"))
  expect shopper.take_reply() == :answer("added")
  expect shopper.take_reply() is none

  expect shopper.current_visit().next_service() == "pay"
  expect shopper.queue("card", Clock.monotonic()).rank == 133
  expect shopper.end_visit(:finished("paid")).is_at_last_step()
  expect shopper.take_reply() == :finished("paid")
  expect shopper.visit is none
}
