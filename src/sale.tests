// Plays a sale against the relay, a millisecond at a time, to see whether admitted shoppers finish.
// A purchase needs six services, whose workers take 20 ms a job on average, unless a test says
// otherwise.
import random
import shared_state { Tx }
import ./gate { Tuning }
import ./helpers { at, counts_in }
import ./ids { ShopperId, WorkerId }
import ./journey { Journey }
import ./relay { Relay, tick_interval }

const checkout: List<Text> = ["catalog", "cart", "stock", "pricing", "payment", "shipping"]

// How many visits of each kind begin in a second.
type Crowd { buyers: Size, browsers: Size = 0 }
type Guest { id: ShopperId, step: Size = 0 }
type Event = ask(Guest) | finish(WorkerId) | dial_payment

// Payment's workers answer nothing for a while, or finish their jobs and are gone for a while.
table Trouble | ms: Int {
  stall       | 1500
  restart     | 2000
}

type Sale {
  relay: Relay,
  tx: Tx,
  rng: random.Rng,
  think_ms: Int,  // a shopper's average pause between steps
  job_ms: Int,
  ms: Int = 0,
  events: Map<Int, List<Event>> = Map(),
  waiting: List<Guest> = [],
  idle: List<WorkerId> = [],
  payment_workers: Set<WorkerId> = Set(),
  trouble: (Trouble, Int)? = none,  // with the time at which it ends
}

// `workers` has a count for each service of a checkout.
fn Sale.new(
  workers: [Int],
  think_ms: Int = 100,
  seed: u32 = 1,
  max_hold: Duration = 0s,
  job_ms: Int = 20,
) -> Sale {
  journeys = [
    Journey { name: "checkout", importance: 9, steps: checkout },
    Journey { name: "browse", importance: 1, steps: ["catalog"] },
  ]
  relay = Relay(journeys, Tuning { max_delay: 1s, window: 1s }, 10s, 100_000, max_hold)
  var sale = Sale { relay, tx: Tx.for_test(), rng: random.new(seed), think_ms, job_ms }
  for step, count in workers {
    for _ in 0..count { sale.dial(checkout[step]) }
  }

  sale
}

fn Sale.now(self) -> MonotonicTime { at(Duration.from_ms(@ms)) }

fn Sale.dial(edit self, service: Str) {
  worker = @relay.add_worker(edit @tx, service, @now()) else panic("the service is known")
  if service == "payment" { @payment_workers.add(worker) }
  @mark_ready(worker)
}

fn Sale.restart(edit self, worker: WorkerId) {
  @relay.remove_worker(edit @tx, worker, @now())
  @events.get_or_insert(@ms + Trouble.restart.ms, []).push(:dial_payment)
}

fn Sale.start_trouble(edit self, trouble: Trouble) {
  @trouble = (trouble, @ms + trouble.ms)
  if trouble is :stall { return }
  for worker in replace(edit @idle, []) {
    if @payment_workers.has(worker) { @restart(worker) } else { @idle.push(worker) }
  }
}

fn Sale.mark_ready(edit self, worker: WorkerId) {
  @relay.mark_ready(edit @tx, worker, @now())
  @idle.push(worker)
}

fn Sale.schedule(edit self, event: Event, average_ms: Int) {
  due = @ms + 1 + @rng.below(2 * average_ms - 1)
  @events.get_or_insert(due, []).push(event)
}

fn Sale.arrive(edit self, journey: Str, per_second: Size) {
  for _ in 0..(per_second + @rng.below(1000)) / 1000 {
    id = @relay.add_shopper(edit @tx, "guest") else panic("there's a place")
    @relay.submit(edit @tx, id, :begin(journey), @rng.below(128), @now())
    @waiting.push(Guest { id })
  }
}

fn Sale.handle(edit self, event: Event) {
  match event {
    :ask(guest) => {
      @relay.submit(edit @tx, guest.id, :ask(checkout[guest.step], ""), 0, @now())
      @waiting.push(Guest { ..guest, step: guest.step + 1 })
    }
    :finish(worker) => @finish(worker)
    :dial_payment => @dial("payment")
  }
}

fn Sale.finish(edit self, worker: WorkerId) {
  is_troubled = @payment_workers.has(worker) and @trouble is some((_, end)) and @ms < end
  if is_troubled and @trouble is some((:stall, end)) {
    return @events.get_or_insert(end, []).push(:finish(worker))
  }

  @relay.finish_job(edit @tx, worker, :done(""), @now())
  if is_troubled { @restart(worker) } else { @mark_ready(worker) }
}

fn Sale.deliver(edit self) {
  for worker in replace(edit @idle, []) {
    if @relay.has_order(worker) {
      _ = @relay.take_order(worker)
      @schedule(:finish(worker), @job_ms)
    } else {
      @idle.push(worker)
    }
  }

  for guest in replace(edit @waiting, []) {
    reply = if @relay.has_reply(guest.id) { @relay.take_reply(guest.id) } else { none }
    match reply {
      none => @waiting.push(guest)
      some(:begun(_) | :answer(_)) => @schedule(:ask(guest), @think_ms)
      some(_) => @relay.remove_shopper(edit @tx, guest.id)
    }
  }
}

fn Sale.counts(self) -> Map<Text, Int> { counts_in(@relay.report(@now())) }

// Returns how much each field of the report grew, by names such as "checkout finished".
fn Sale.run(edit self, time: Duration, crowd: Crowd) -> Map<Text, Int> {
  before = @counts()
  for _ in 0..time.ms() {
    @ms += 1
    @arrive("checkout", crowd.buyers)
    @arrive("browse", crowd.browsers)
    for event in (@events.swap_remove(@ms) else []) { @handle(event) }
    if @ms % tick_interval.ms() == 0 { @relay.tick(edit @tx, @now()) }
    @deliver()
  }

  Map.of_pairs(@counts().map((name, count) => (name, count - before[name])))
}

// Four workers can do 200 jobs a second. Dropping a tenth of each service's requests at random
// would ruin 47% of the purchases.
test "under overload, admitted shoppers finish and the workers stay busy, with holds or without" {
  set_time_limit(120s)
  workers = each([4, 4, 4, 4, 4, 4], [12, 12, 12, 12, 4, 12])
  crowd = Crowd { buyers: each(222, 400) }
  think_ms = each(100, 1000)
  var finished = 0, finished_with_holds = 0
  for seed in 1..=3 {
    var sale = Sale(workers, think_ms, u32(seed))
    _ = sale.run(10s, crowd)
    counts = sale.run(30s, crowd)

    expect counts["checkout finished"] > 30 * 160
    expect counts["checkout cut_short"] * 100 <= counts["checkout finished"] * 6
    expect counts["checkout wasted_jobs"] * 100 <= counts["checkout useful_jobs"] * 3
    finished += counts["checkout finished"]

    var holding = Sale(workers, think_ms, u32(seed), max_hold: 10s)
    _ = holding.run(10s, crowd)
    finished_with_holds += holding.run(30s, crowd)["checkout finished"]
  }

  // One sale's count varies by a few percent with the luck of the draw.
  expect finished >= 3 * 30 * 165
  expect finished_with_holds * 100 >= finished * 95
}

// Returns how many visits are cut short in five sales at half capacity, with slow shoppers.
fn cut_short_by(trouble: Trouble, max_hold: Duration) -> Int {
  var total = 0
  for seed in 1..=5 {
    var sale = Sale([5, 5, 5, 5, 5, 5], 3000, u32(seed), max_hold, job_ms: 50)
    total += sale.run(30s, Crowd { buyers: 50 })["checkout cut_short"]
    sale.start_trouble(trouble)
    total += sale.run(40s, Crowd { buyers: 50 })["checkout cut_short"]
  }

  total
}

test "holding saves nine in ten of the visits that trouble at payment cuts short" {
  set_time_limit(120s)
  trouble = each(Trouble.all)
  without_holds = cut_short_by(trouble, 0s)
  expect without_holds >= 5 * 100
  expect cut_short_by(trouble, 10s) * 10 <= without_holds
}

test "nobody is refused while the workers keep up" {
  var sale = Sale([4, 4, 4, 4, 4, 4])
  counts = sale.run(20s, Crowd { buyers: 150 })
  expect counts["checkout turned_away"] == 0 and counts["checkout cut_short"] == 0
}

test "browsers are turned away before any buyer is, and get the room that's left" {
  var sale = Sale([4, 4, 4, 4, 4, 4])
  counts = sale.run(20s, Crowd { buyers: 100, browsers: 400 })
  expect counts["checkout turned_away"] == 0 and counts["checkout cut_short"] == 0
  expect counts["browse turned_away"] > 0 and counts["browse finished"] >= 20 * 80
}

test "a tenfold rush doesn't stop purchases, and everyone is let in again soon after it" {
  var sale = Sale([4, 4, 4, 4, 4, 4])
  expect sale.run(10s, Crowd { buyers: 2000, browsers: 500 })["checkout finished"] >= 10 * 150

  calm = Crowd { buyers: 50, browsers: 20 }
  _ = sale.run(20s, calm)
  counts = sale.run(10s, calm)
  expect counts["checkout turned_away"] == 0 and counts["browse turned_away"] == 0
}
