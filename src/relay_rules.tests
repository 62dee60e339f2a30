// Lets shoppers and workers come, go and act in any order, and checks the rules in NOTES.md by what
// they and the report are told.
import random
import shared_state { Tx }
import ./gate { Tuning }
import ./helpers { counts_in }
import ./ids { ShopperId, WorkerId }
import ./journey { Journey }
import ./protocol { Mistake, Order, Outcome, Reason, Refusal, Reply, ShopperCommand }
import ./rank { Group }
import ./relay { Relay }

// Two are equally important, two share no service, and one needs a service twice.
const journeys: List<Journey> = [
  Journey { name: "buy", importance: 1, steps: ["cart", "pay", "cart"] },
  Journey { name: "refund", importance: 1, steps: ["stock", "pay"] },
  Journey { name: "browse", importance: 0, steps: ["cart"] },
  Journey { name: "reserve", importance: 9, steps: ["cart", "stock"] },
]

const services: List<Text> = ["cart", "pay", "stock"]
const worker_services: List<Text> = ["cart", "pay", "cart", "stock"]
const seat_count = 8
const max_delay = 100ms
const job_timeout = 500ms
const max_holds = [0s, 500ms]

type Kind = Int where 0 <= it < 4
type Seat = Int where 0 <= it < seat_count
type Desk = Int where 0 <= it < 4

type Action =
  | shop(Seat, Kind, Group)  // Begins a visit, or asks for its next step.
  | retry(Seat, Group)       // The group may have changed since the visit began.
  | blunder(Seat, Kind, is_begin: Bool)
  | give_up(Seat)  // Closes the sending side.
  | leave(Seat)
  | work(Desk, is_done: Bool)  // Dials in, asks for a job, or finishes one.
  | quit(Desk)
  | pass(ms: u8)
  | shut_down

type SeenVisit {
  journey: Journey,
  rank: Int,
  step: Size = 0,
  retries: Int = 0,
  jobs: Int = 0,
  ms: Int = 0,
  holds: List<Duration> = [],  // those that have ended
}

type Place = queue | hold | worker

// A request's payload is its number, and a worker answers with the same.
// `turn` counts up as requests come to their places.
type Request { number: Int, place: Place = :queue, since: MonotonicTime, turn: Int }

type SeenShopper {
  id: ShopperId,
  visit: SeenVisit? = none,
  failed: SeenVisit? = none,  // This joins the counts once it can't be retried.
  request: Request? = none,
  has_left: Bool = false,
}

type SeenJob { number: Int, journey: Text, started_at: MonotonicTime }

type SeenWorker {
  id: WorkerId? = none,
  is_ready: Bool = false,
  job: SeenJob? = none,
  silence: Duration = 0s,
}

// Counts have names such as "buy finished".
type World {
  relay: Relay,
  tx: Tx,
  now: MonotonicTime,
  max_hold: Duration,
  shut_down_at: MonotonicTime? = none,
  shoppers: List<SeenShopper> = [],
  workers: List<SeenWorker> = List.filled(worker_services.size, SeenWorker {}),
  request_count: Int = 0,
  turn_count: Int = 0,
  counts: Map<Text, Int> = Map(),
  reported: Map<Text, Int> = Map(),
  reasons: Set<Reason> = Set(),
  retried_endings: Set<Text> = Set(),
  moves: Set<(Place, Place)> = Set(),
}

fn World.new(max_hold: Duration) -> World {
  relay = Relay(journeys, Tuning { max_delay, window: 300ms }, job_timeout, seat_count, max_hold)
  var world = World { relay, tx: Tx.for_test(), now: Clock.monotonic(), max_hold }
  for seat in 0..seat_count {
    seen = world.sign_in(seat)
    world.shoppers.push(seen)
  }

  for desk in [0, 0, 1, 1, 2, 2, 3, 3] { world.act(:work(desk, true)) }

  world
}

fn SeenVisit.route(self) -> [Text] { @journey.steps[@step..] }

fn World.visit_at(self, seat: Int) -> SeenVisit {
  @shoppers[seat].visit else panic("a request has a visit")
}

fn World.request_at(self, seat: Int) -> Request {
  @shoppers[seat].request else panic("a second reply, against rule 3")
}

fn World.asker_of(self, number: Int) -> Int? {
  @shoppers.find_where(seen => seen.request?.number == number)
}

// Cutoffs are all that's taken on the report's word. gate.tests checks how they move.
fn World.cutoff(self, service: Str) -> Int { @reported["{service} cutoff"] }

// The workers that are waiting for a job, or can be expected to ask for one.
fn World.workers_of(self, service: Str) -> List<SeenWorker> {
  var found = List<SeenWorker>()
  for desk, seen in @workers {
    is_hung = not seen.is_ready and seen.silence >= job_timeout
    if seen.id is not none and worker_services[desk] == service and not is_hung { found.push(seen) }
  }

  found
}

fn World.would_refuse(self, service: Str, visit: SeenVisit) -> Bool {
  @workers_of(service).is_empty() or visit.rank < @cutoff(service)
}

fn World.blocker_of(self, visit: SeenVisit) -> Text? {
  visit.route().first_where(name => @would_refuse(name, visit))
}

fn World.is_clear(self, visit: SeenVisit) -> Bool {
  @shut_down_at is none and @blocker_of(visit) is none
}

// This includes a hold that's going on.
fn World.time_held(self, seat: Int) -> Duration {
  request = @request_at(seat)
  var total = if request.place is :hold { @now - request.since } else { 0s }
  for time in @visit_at(seat).holds { total += time }
  total
}

fn World.may_be_held(self, seat: Int) -> Bool {
  @visit_at(seat).jobs > 0
    and @time_held(seat) < @max_hold
    and @shut_down_at is none
    and not @shoppers[seat].has_left
}

// The seats whose requests are in such a place, in the order in which they came there.
fn World.seats_in(self, place: Place) -> List<Int> {
  List
    .filled_by(seat_count, seat => seat)
    .filter(seat => @shoppers[seat].request?.place == place)
    .sorted_by(seat => @request_at(seat).turn)
}

// The seats whose requests wait for this service, in the order in which they're due to be served.
fn World.line_of(self, service: Str, place: Place) -> List<Int> {
  @seats_in(place)
    .filter(seat => @visit_at(seat).route()[0] == service)
    .sorted_by(seat => -@visit_at(seat).rank)
}

fn World.queue_of(self, service: Str) -> List<Int> { @line_of(service, :queue) }

// The request that the service's next ready worker comes to.
fn World.next_at(self, service: Str) -> Int? {
  queue = @queue_of(service)
  held = @line_of(service, :hold).first_where(seat => @is_clear(@visit_at(seat)))
    else return queue.first()
  importance = @visit_at(held).journey.importance
  if queue.any(seat => @visit_at(seat).journey.importance >= importance) { queue[0] } else { held }
}

fn World.move(edit self, seat: Int, place: Place) {
  request = @request_at(seat)
  if request.place is :hold and edit @shoppers[seat].visit is some(visit) {
    visit.holds.push(@now - request.since)
  }

  if place is :hold { expect @may_be_held(seat) }
  @moves.add((request.place, place))
  @turn_count += 1
  @shoppers[seat].request = Request { ..request, place, since: @now, turn: @turn_count }
}

fn World.act(edit self, action: Action) {
  match action {
    :shop(seat, kind, group) => @shop(seat, journeys[kind], group)
    :retry(seat, group) => @retry(seat, group)
    :blunder(seat, kind, is_begin) => @blunder(seat, journeys[kind], is_begin)
    :give_up(seat) => {
      @shoppers[seat].has_left = true
      for _ in 0..2 { @relay.give_up(edit @tx, @shoppers[seat].id) }  // The second finds a reply.
    }
    :leave(seat) => @leave(seat)
    :work(desk, is_done) => @work(desk, is_done)
    :quit(desk) => @quit(desk)
    :pass(ms) => {
      @now += Duration.from_ms(ms)
      for edit seen in @workers { seen.silence += Duration.from_ms(ms) }
      if @shut_down_at is not none { @relay.shut_down(edit @tx, @now) }  // as main does
      @relay.tick(edit @tx, @now)
    }
    :shut_down => {
      @shut_down_at = @shut_down_at else @now
      @relay.shut_down(edit @tx, @now)
    }
  }

  @reported = counts_in(@relay.report(@now))
  @deliver()
  @check_queues()
  @check_holds()
  @check_jobs()
  @check_report()
}

fn World.shop(edit self, seat: Seat, journey: Journey, group: Group) {
  seen = copy @shoppers[seat]
  if seen.request is not none { return }
  visit = seen.visit else SeenVisit { journey, rank: 128 * journey.importance + group }
  is_clear = not seen.has_left and @is_clear(visit)

  @request_count += 1
  @turn_count += 1
  @shoppers[seat].request = Request { number: @request_count, since: @now, turn: @turn_count }
  @shoppers[seat].visit = visit
  is_held = not is_clear and @may_be_held(seat)
  if is_held { @move(seat, :hold) }
  if seen.visit is none {
    @end_chance(seat)
    @counts.increment("{journey.name} visits")
    @relay.submit(edit @tx, seen.id, :begin(journey.name), group, @now)
  } else {
    @relay.submit(edit @tx, seen.id, :ask(visit.route()[0], "{@request_count}"), group, @now)
  }

  // Rules 2 and 4: it's held or refused at once exactly if a service that it still needs would
  // refuse it.
  reply = @relay.take_reply(seen.id)
  expect (reply is some(:refused(_))) == (not is_clear and not is_held)
  expect (reply is some(:begun(_))) == (is_clear and seen.visit is none)
  if reply is some(given) { @receive_reply(seat, given) }

  // A shopper who has closed its side runs out of commands, after any number of them.
  if seen.has_left and group % 2 == 0 { @leave(seat) }
}

// Rules 1, 12 and 13: only a visit that failed goes on, as it was, whatever state the shop is in.
fn World.retry(edit self, seat: Seat, group: Group) {
  seen = copy @shoppers[seat]
  if seen.request is not none { return }
  @relay.submit(edit @tx, seen.id, :retry, group, @now)
  reply = @relay.take_reply(seen.id)
  match (seen.visit, seen.failed) {
    (some(_), _) => expect reply == :mistake(:visit_in_progress)
    (none, none) => expect reply == :mistake(:no_visit)
    (none, some(visit)) => {
      expect reply == :begun(visit.rank)
      @shoppers[seat].visit = SeenVisit { ..visit, retries: visit.retries + 1 }
      @shoppers[seat].failed = none
    }
  }
}

fn World.end_chance(edit self, seat: Seat) {
  if @shoppers[seat].failed.take() is some(visit) { count_ending(edit @counts, visit, "failed") }
}

// Sends a command that's out of place. It gets one reply, and nothing here changes.
fn World.blunder(edit self, seat: Seat, journey: Journey, is_begin: Bool) {
  seen = copy @shoppers[seat]
  if seen.request is not none { return }
  next = seen.visit.map(visit => copy visit.route()[0])
  service = journey.steps.last_where(name => name != next) else "nowhere"
  (command, mistake): (ShopperCommand, Mistake) = match (seen.visit, is_begin) {
    (none, true) => (:begin("steal"), :unknown_journey)
    (none, false) => (:ask(service, ""), :no_visit)
    (some(_), true) => (:begin(journey.name), :visit_in_progress)
    (some(_), false) => (:ask(service, ""), :wrong_service)
  }

  @relay.submit(edit @tx, seen.id, command, 127, @now)
  expect @relay.take_reply(seen.id) == :mistake(mistake)
}

fn World.leave(edit self, seat: Seat) {
  for _ in 0..2 { @relay.remove_shopper(edit @tx, @shoppers[seat].id) }  // as a cleanup may

  if @shoppers[seat].visit is not none { @end_visit(seat, "abandoned") }
  @end_chance(seat)
  @shoppers[seat] = @sign_in(seat)
}

fn World.sign_in(edit self, seat: Seat) -> SeenShopper {
  SeenShopper {
    id: @relay.add_shopper(edit @tx, "seat-{seat}") else panic("a place is lost, against rule 9"),
  }
}

fn World.work(edit self, desk: Desk, is_done: Bool) {
  id = copy @workers[desk].id else {
    @workers[desk].id =
      @relay.add_worker(edit @tx, worker_services[desk], @now) else panic("the service is known")
    @workers[desk].silence = 0s
    return
  }

  if @end_job(desk) is some(number) {
    outcome: Outcome = if is_done { :done("{number}") } else { :failed("{number}") }
    @relay.finish_job(edit @tx, id, outcome, @now)
    seat = @asker_of(number) else return
    expected: Reply = match outcome {
      :done(text) if @visit_at(seat).route().size == 1 => :finished(text)
      :done(text) => :answer(text)
      :failed(text) => :failed(text)
    }

    expect @relay.take_reply(@shoppers[seat].id) == expected
    @receive_reply(seat, expected)
  } else if not @workers[desk].is_ready {
    @workers[desk].is_ready = true
    @relay.mark_ready(edit @tx, id, @now)
  }
}

fn World.quit(edit self, desk: Desk) {
  id = copy @workers[desk].id else return
  for _ in 0..2 { @relay.remove_worker(edit @tx, id, @now) }  // as a cleanup may

  _ = @end_job(desk)
  @workers[desk] = SeenWorker {}
}

// Counts the time that this worker's job took, and returns its request's number.
fn World.end_job(edit self, desk: Desk) -> Int? {
  job = try @workers[desk].job.take()
  @workers[desk].silence = 0s
  ms = (@now - job.started_at).ms()
  match @asker_of(job.number) {
    some(seat) => if edit @shoppers[seat].visit is some(visit) { visit.ms += ms }
    none => @counts.get_or_insert("{job.journey} wasted_ms", 0) += ms
  }

  job.number
}

// Any other reply is taken by the action that's due to cause it.
fn World.deliver(edit self) {
  for seat in 0..seat_count {
    reply = @relay.take_reply(@shoppers[seat].id) else continue
    expect reply is :refused(_)
    @receive_reply(seat, reply)
  }

  // Whoever is still waiting, when it can't stay where it is, has been held.
  for seat in @seats_in(:queue) {
    visit = @visit_at(seat)
    if @would_refuse(visit.route()[0], visit) { @move(seat, :hold) }
  }

  var orders = List<Order?>()
  for seen in copy @workers {
    orders.push(if seen.id is some(id) { @relay.take_order(id) } else { none })
  }

  for service in services { @serve(service, edit orders) }
  expect orders.all(order => order is none)  // Nobody is waiting for any other job (rule 5).

  for seat in @seats_in(:hold) {
    if @time_held(seat) >= @max_hold {
      expect @is_clear(@visit_at(seat))
      @move(seat, :queue)
    }
  }
}

// No worker stays ready while a request waits for it. `orders` has what each desk has been told.
fn World.serve(edit self, service: Str, edit orders: List<Order?>) {
  while @workers_of(service).any(seen => seen.is_ready) and @next_at(service) is some(seat) {
    if not @is_clear(@visit_at(seat)) {
      @move(seat, :hold)
      continue
    }

    payload = "{@request_at(seat).number}"
    expected = Order { shopper: "seat-{seat}", rank: @visit_at(seat).rank, payload }
    desk = orders.find_where(order => order == expected) else panic("{expected} is due to start")
    expect worker_services[desk] == service and @workers[desk].is_ready
    orders[desk] = none
    @start_job(desk, seat)
  }
}

fn World.start_job(edit self, desk: Desk, seat: Int) {
  @move(seat, :worker)
  request = @request_at(seat)
  visit = @visit_at(seat)
  @shoppers[seat].visit = SeenVisit { ..visit, jobs: visit.jobs + 1 }
  @workers[desk].is_ready = false
  @workers[desk].silence = 0s
  @workers[desk].job = SeenJob {
    number: request.number,
    journey: visit.journey.name,
    started_at: @now,
  }
}

fn World.receive_reply(edit self, seat: Seat, reply: Reply) {
  request = @request_at(seat)
  visit = @visit_at(seat)
  if reply is :refused(refusal) { @check_refusal(seat, request, refusal) }
  @shoppers[seat].request = none
  match reply {
    :begun(rank) => expect rank == visit.rank
    :answer(_) => @shoppers[seat].visit = SeenVisit { ..visit, step: visit.step + 1 }
    :finished(_) => {
      expect visit.jobs == visit.journey.steps.size + visit.retries
      if not visit.holds.is_empty() { @counts.increment("{visit.journey.name} saved") }
      @end_visit(seat, "finished")
    }
    :failed(_) => @shoppers[seat].failed = @shoppers[seat].visit.take()
    :refused(refusal) => {
      @reasons.add(refusal.reason)
      @end_visit(seat, match refusal.reason {
        :left => "abandoned"
        _ if visit.jobs == 0 => "turned_away"
        else => "cut_short"
      })
    }
    :mistake(_) => panic("the command was in order")
  }
}

fn count_ending(edit counts: Map<Text, Int>, visit: SeenVisit, ending: Str) {
  name = visit.journey.name
  kind = if ending == "finished" { "useful" } else { "wasted" }
  counts.increment("{name} {ending}")
  counts.get_or_insert("{name} {kind}_jobs", 0) += visit.jobs
  counts.get_or_insert("{name} {kind}_ms", 0) += visit.ms
}

fn World.end_visit(edit self, seat: Seat, ending: Str) {
  visit = @visit_at(seat)
  count_ending(edit @counts, visit, ending)
  if visit.retries > 0 { @retried_endings.add(ending) }
  @shoppers[seat] = SeenShopper { ..@shoppers[seat], visit: none, request: none }
}

fn World.jobs_for(self, request: Request) -> List<SeenJob> {
  @workers.filter_map(seen => seen.job).filter(job => job.number == request.number)
}

fn World.is_late(self, job: SeenJob) -> Bool { @now - job.started_at >= job_timeout }

// A refusal's reason is true, and says whether a worker saw the request (rule 5).
fn World.check_refusal(self, seat: Seat, request: Request, refusal: Refusal) {
  visit = @visit_at(seat)
  if refusal.reason is :overloaded | :no_workers {
    expect visit.route().has(refusal.service) and not @may_be_held(seat)
    if request.place is :hold { expect refusal.service == @blocker_of(visit) }
  } else {
    expect refusal.service == visit.route()[0]
  }

  jobs = @jobs_for(request)
  is_started = request.place is :worker
  match refusal.reason {
    :overloaded => expect not is_started and visit.rank < @cutoff(refusal.service)
    :no_workers => expect not is_started and @workers_of(refusal.service).is_empty()
    :timed_out => expect jobs is [job] and @is_late(job)
    :worker_lost => expect is_started and jobs.is_empty()
    :shutting_down => expect not is_started and @shut_down_at is not none
    :left => expect @shoppers[seat].has_left
  }
}

// Rules 2 and 3: nobody stays in a queue below its cutoff, for too long, or for no reason.
fn World.check_queues(self) {
  for service in services {
    workers = @workers_of(service)
    for seat in @queue_of(service) {
      expect @visit_at(seat).rank >= @cutoff(service)
      expect @now - @request_at(seat).since <= max_delay
      expect @shut_down_at is none and not @shoppers[seat].has_left
      expect workers.size > 0 and not workers.any(seen => seen.is_ready)
    }
  }
}

// Rule 11: nobody stays held for too long, after leaving or through a shutdown.
fn World.check_holds(self) {
  for seat in @seats_in(:hold) { expect @may_be_held(seat) }
}

// Rule 3: any other request that has no reply is with one worker, who still has time.
fn World.check_jobs(self) {
  for seen in @shoppers {
    if seen.request is some(request) and request.place is :worker {
      expect @jobs_for(request) is [job] and not @is_late(job) and not seen.has_left
    }
  }
}

// Rule 7, and the services' lines.
fn World.check_report(self) {
  var expected = copy @counts
  for seen in @shoppers {
    if seen.visit is some(visit) { expected.increment("{visit.journey.name} open") }
    if seen.failed is some(visit) { count_ending(edit expected, visit, "failed") }
  }

  for seat in @seats_in(:hold) {
    visit = @visit_at(seat)
    expected.increment("{visit.journey.name} held")
    if @blocker_of(visit) is some(service) { expected.increment("{service} blocking") }
  }

  for service in services {
    workers = @workers_of(service)
    delays = @queue_of(service).map(seat => (@now - @request_at(seat).since).ms())
    expected["{service} cutoff"] = @cutoff(service)
    expected["{service} workers"] = workers.size
    expected["{service} idle"] = workers.count(seen => seen.is_ready)
    expected["{service} waiting"] = delays.size
    expected["{service} delay_ms"] = delays.max() else 0
  }

  for name, count in @reported { expect (name, count) == (name, expected.get(name) else 0) }

  expect expected.all((name, _) => @reported.has(name))
}

fn play(actions: [Action], max_hold: Duration) -> World {
  var world = World(max_hold)
  for action in actions { world.act(action) }

  // Rule 3: even if every worker now hangs, every request gets its reply. A hold can come after
  // a turn in a queue, and before a job.
  for _ in 0..if max_hold == 0s { 2 } else { 5 } { world.act(:pass(250)) }
  expect world.shoppers.all(seen => seen.request is none)
  world
}

// Generated lists are too even a mix for many visits to finish, so this one favors progress.
fn busy_actions(edit rng: random.Rng, count: Size) -> List<Action> {
  List.filled_by(count, _ => match rng.below(115) {
    0..=1 => Action.leave(rng.below(seat_count))
    2..=3 => Action.quit(rng.below(4))
    4..=5 => Action.pass(250)
    6..=9 => Action.pass(u8(rng.below(120)))
    10..=59 => Action.work(rng.below(4), rng.below(10) > 0)
    60..=61 => Action.give_up(rng.below(seat_count))
    62..=65 => Action.blunder(rng.below(seat_count), rng.below(4), rng.below(2) == 0)
    66..=82 => Action.shop(rng.below(seat_count), rng.below(4), rng.below(2))  // so that ranks tie
    83..=97 => Action.retry(rng.below(seat_count), rng.below(128))
    else => Action.shop(rng.below(seat_count), rng.below(4), rng.below(128))
  })
}

test "the rules hold after any actions" (actions: List<Action>) {
  for max_hold in max_holds { _ = play(actions, max_hold) }
}

test "the rules hold through a shutdown of a busy relay" (seed: u32) {
  var rng = random.new(seed)
  actions = busy_actions(edit rng, 115) + [Action.shut_down] + busy_actions(edit rng, 46)
  for max_hold in max_holds { _ = play(actions, max_hold) }
}

test "the rules hold in a long run, which reaches every ending" {
  var rng = random.new(1)
  actions = busy_actions(edit rng, 11_500) + [Action.shut_down] + busy_actions(edit rng, 115)
  world = play(actions, each(max_holds))
  for journey in journeys {
    for ending in ["finished", "turned_away", "cut_short", "failed", "abandoned"] {
      expect world.counts.has("{journey.name} {ending}")
    }
  }

  expect world.reasons == Set.of(Reason.all)
  expect world.retried_endings.keys().sorted() == ["abandoned", "cut_short", "finished"]
  if world.max_hold > 0s {
    expect world.counts.has("buy saved")
    expect world.moves.has((:hold, :worker)) and world.moves.has((:hold, :queue))
  }
}
