// Lets shoppers and workers come, go and act in any order, and checks the rules in NOTES.md by what
// they and the report are told.
import random
import shared_state { Tx }
import ./gate { Tuning }
import ./ids { ShopperId, WorkerId }
import ./journey { Journey }
import ./protocol { Order, Reason, Reply }
import ./rank { Group }
import ./relay { Relay }

const route: List<Text> = ["cart", "pay", "cart"]
const worker_services: List<Text> = ["cart", "pay", "cart"]

type Seat = Int where 0 <= it < 6
type Desk = Int where 0 <= it < 3

type Action =
  | shop(Seat, Group)  // Begins a visit, or asks for its next step.
  | leave(Seat)
  | work(Desk, is_done: Bool)  // Dials in, or finishes a job.
  | quit(Desk)
  | pass(ms: u8)

// A request's payload is a number of its own, and a worker answers with the same.
type SeenShopper {
  id: ShopperId,
  rank: Int? = none,
  step: Size = 0,
  jobs: Int = 0,
  request: Text? = none,
}

type SeenWorker { id: WorkerId? = none, job: Text? = none }

type World {
  relay: Relay,
  tx: Tx,
  now: MonotonicTime,
  shoppers: List<SeenShopper> = [],
  workers: List<SeenWorker> = List.filled(3, SeenWorker {}),
  request_count: Int = 0,
  started: Set<Text> = Set(),
  counts: Map<Text, Int> = Map(),
  reasons: Set<Reason> = Set(),
}

fn World.new() -> World {
  relay = Relay(
    [Journey { name: "buy", importance: 1, steps: route }],
    Tuning { max_delay: 100ms, window: 300ms },
    500ms,
  )
  var world = World { relay, tx: Tx.for_test(), now: Clock.monotonic() }
  for _ in 0..6 {
    world.shoppers.push(SeenShopper { id: world.relay.add_shopper("ann") })
  }

  for desk in 0..3 { world.work(desk, true) }

  world
}

fn World.reported(self, subject: Str, field: Str) -> Int {
  report = @relay.report(@now)
  line =
    report.lines().first_where(each => each.words().get(1) == subject) else panic("no such line")
  line.words().filter_map(word => (try word.strip_prefix("{field}=")).to_int())[0]
}

fn World.act(edit self, action: Action) {
  match action {
    :shop(seat, group) => @shop(seat, group)
    :leave(seat) => @leave(seat)
    :work(desk, is_done) => @work(desk, is_done)
    :quit(desk) => {
      if @workers[desk].id is some(id) { @relay.remove_worker(edit @tx, id, @now) }
      @workers[desk] = SeenWorker {}
    }
    :pass(ms) => {
      @now += Duration.from_ms(ms)
      @relay.tick(edit @tx, @now)
    }
  }

  @deliver()
  @check_queues()
  @check_report()
}

fn World.shop(edit self, seat: Seat, group: Group) {
  seen = copy @shoppers[seat]
  if seen.request is not none { return }
  rank = seen.rank else (128 + group)
  is_clear = route[seen.step..].all(
    name => @reported(name, "workers") > 0 and rank >= @reported(name, "cutoff")
  )

  @request_count += 1
  @shoppers[seat].request = "{@request_count}"
  @shoppers[seat].rank = rank
  if seen.rank is none {
    @counts.increment("visits")
    @relay.submit(edit @tx, seen.id, :begin("buy"), group, @now)
  } else {
    @relay.submit(edit @tx, seen.id, :ask(route[seen.step], "{@request_count}"), group, @now)
  }

  // Rules 2 and 4: it's refused at once exactly if a service that it still needs would refuse it.
  reply = @relay.take_reply(seen.id)
  expect (reply is some(:refused(_))) != is_clear
  if reply is some(given) { @receive_reply(seat, given) }
}

fn World.leave(edit self, seat: Seat) {
  @relay.remove_shopper(edit @tx, @shoppers[seat].id)
  if @shoppers[seat].rank is not none { @end_visit(seat, "abandoned") }
  @shoppers[seat] = SeenShopper { id: @relay.add_shopper("ann") }
}

fn World.work(edit self, desk: Desk, is_done: Bool) {
  if @workers[desk].id is some(known) {
    job = @workers[desk].job.take() else return
    @relay.finish_job(edit @tx, known, if is_done { :done(job) } else { :failed(job) }, @now)
  } else {
    @workers[desk].id = @relay.add_worker(worker_services[desk])
  }

  @relay.mark_ready(edit @tx, @workers[desk].id else panic("the service is known"), @now)
}

fn World.deliver(edit self) {
  for desk in 0..3 {
    id = @workers[desk].id else continue
    if @relay.take_order(id) is some(order) { @receive_order(desk, order) }
  }

  for seat in 0..6 {
    if @relay.take_reply(@shoppers[seat].id) is some(reply) { @receive_reply(seat, reply) }
  }
}

fn World.receive_order(edit self, desk: Desk, order: Order) {
  seat = @shoppers.find_where(seen => seen.request == order.payload)
    else panic("nobody is waiting for this job")
  edit asker = @shoppers[seat]
  asker.jobs += 1
  expect asker.rank == Int(order.rank)  // Rule 1
  expect @started.add(order.payload)    // Rule 5
  expect worker_services[desk] == route[asker.step] and @workers[desk].job is none
  @workers[desk].job = order.payload
}

fn World.receive_reply(edit self, seat: Seat, reply: Reply) {
  request = @shoppers[seat].request.take() else panic("a second reply, against rule 3")
  rank = @shoppers[seat].rank else panic("a request has a visit")
  if reply is :answer(payload) | :finished(payload) | :failed(payload) { expect payload == request }
  match reply {
    :begun(given) => expect given == rank
    :answer(_) => @shoppers[seat].step += 1
    :finished(_) => {
      expect @shoppers[seat].jobs == route.size
      @end_visit(seat, "finished")
    }
    :failed(_) => @end_visit(seat, "failed")
    :refused(refusal) => {
      @reasons.add(refusal.reason)
      if refusal.reason is :overloaded { expect rank < @reported(refusal.service, "cutoff") }
      expect @started.has(request) == (refusal.reason is :timed_out | :worker_lost)
      @end_visit(seat, if @shoppers[seat].jobs == 0 { "turned_away" } else { "cut_short" })
    }
    :mistake(_) => panic("every command was in order")
  }
}

fn World.end_visit(edit self, seat: Seat, ending: Str) {
  @counts.increment(ending)
  kind = if ending == "finished" { "useful_jobs" } else { "wasted_jobs" }
  @counts.get_or_insert(kind, 0) += @shoppers[seat].jobs
  @shoppers[seat] = SeenShopper { id: @shoppers[seat].id }
}

// Rule 2: nobody below a cutoff stays in its queue.
fn World.check_queues(self) {
  for seen in @shoppers {
    if seen.request is some(request) and not @started.has(request) {
      expect seen.rank is some(rank) and rank >= @reported(route[seen.step], "cutoff")
    }
  }
}

// Rule 7
fn World.check_report(self) {
  for word in @relay.report(@now).lines()[0].words() {
    (field, value) = word.cut('=')
    if value is none or field.ends_with("_ms") { continue }
    expected = if field == "open" {
      @shoppers.count(seen => seen.rank is not none)
    } else {
      @counts.get(field) else 0
    }

    expect word == "{field}={expected}"
  }
}

fn play(actions: [Action]) -> World {
  var world = World()
  for action in actions { world.act(action) }

  // Rule 3: even if every worker now hangs, every request gets its reply.
  for _ in 0..2 { world.act(:pass(250)) }
  expect world.shoppers.all(seen => seen.request is none)
  world
}

test "the rules hold after any actions" (actions: List<Action>) { _ = play(actions) }

test "the rules hold in a long run, which reaches every ending" {
  var rng = random.new(1)
  world = play(List.filled_by(10_000, _ => match rng.below(40) {
    0 => Action.leave(rng.below(6))
    1 => Action.quit(rng.below(3))
    2..=5 => Action.pass(u8(rng.below(200)))
    6..=19 => Action.work(rng.below(3), rng.below(10) > 0)
    else => Action.shop(rng.below(6), rng.below(128))
  }))

  for ending in ["finished", "turned_away", "cut_short", "failed", "abandoned"] {
    expect world.counts.has(ending)
  }

  expect world.reasons == Set.of([Reason.overloaded, :no_workers, :timed_out, :worker_lost])
}
