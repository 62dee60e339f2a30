// These tests fill the real main with callers, on a simulated network and clock.
import tasks
import server/scenarios { checkpoint, close, send_sigterm, wait, write_bytes }
import ./scenes {
  begin, connect_shopper, connect_worker, dial_shopper, dial_worker, expect_report, fail_step,
  hang_up, receive, report, send, shopper_token, start_step, wait_until, with_arguments, with_relay,
  with_workers,
}

test "a restarted worker and the report get in while shoppers keep retrying" with scenarios {
  with_workers("--max-connections 20", () => {
    for n in 0..18 { connect_shopper("shopper-{n}") }
    hang_up("pay")
    _ = dial_shopper("nineteenth")
    for n in 0..18 {
      expect send("shopper-{n}", "begin buy\n") == "refused no_workers pay\n"
    }

    expect_report(["pay cutoff=0 workers=0"])
    connect_worker("pay")
  })
}

// Shoppers have 16 of the 20 places, and each service has a ready worker.
fn with_four_kept(scene: fn()) {
  with_workers("--max-connections 20 --keep-places 4", () => {
    for name in ["cart", "pay"] { _ = send(name, "ready\n") }
    scene()
  })
}

fn numbered(prefix: Str, count: Size) -> List<Text> { List.filled_by(count, n => "{prefix}-{n}") }

// Signs in this many shoppers, who have to be the last that fit, and returns their names.
fn fill_places(prefix: Str, count: Size) -> List<Text> {
  names = numbered(prefix, count)
  for name in names { connect_shopper(name) }
  reply = write_bytes("extra", "shopper {shopper_token} extra\nbegin buy\n", 100ms)
  expect reply.bytes() == "bye full\n" and reply.is_closed()
  names
}

test "a shopper who gets no place counts as no visit" with scenarios {
  with_four_kept(() => {
    _ = fill_places("shopper", 16)
    expect send("eve", "shopper guess eve\n") == "bye denied\n"
    expect_report(["buy visits=0"])
  })
}

test "purchases go on once a restarted worker is back" with scenarios {
  with_four_kept(() => {
    names = fill_places("shopper", 16)
    hang_up("pay")
    for _ in 0..12 {
      expect dial_shopper("late") == "bye full\n"
      replies = tasks.map(names, name => send(name, "begin buy\n"))
      expect replies.all(reply => reply == "refused no_workers pay\n")
      expect_report(["pay cutoff=0 workers=0"])
      wait(900ms)
    }

    connect_worker("pay")
    expect send(names[0], "begin buy\nask cart\nask pay\n").starts_with("begun ")
    for worker in ["cart", "pay"] { _ = send(worker, "done\n") }
    expect receive(names[0]) == "answer\nfinished\n"
  })
}

test "a shopper's place is free again however its connection ends" with scenarios {
  with_four_kept(() => {
    names = fill_places("first", 16)
    close(names[0])
    _ = send(names[1], "begin buy\nask cart\n")
    expect receive("cart").starts_with("job ")
    close(names[1])
    expect send(names[2], "hello\n") == "bye bad_line\n"
    _ = fill_places("second", 3)

    wait(16m)
    expect receive(names[3]) == "bye idle\n"
    _ = fill_places("third", 16)
  })
}

test "workers may use any free place" with scenarios {
  with_four_kept(() => {
    for name in numbered("worker", 8) { connect_worker("pay", connection: name) }
    _ = fill_places("shopper", 10)
  })
}

test "shoppers have the limit less --keep-places, or less a tenth" with scenarios {
  (option, places) = each(("", 23), ("--keep-places 0", 25), ("--keep-places 24", 1))
  with_relay("--max-connections 25 {option}", () => { _ = fill_places("shopper", places) })
}

test "--keep-places has to be a whole number that leaves a shopper a place" with scenarios {
  value = each("25", "26", "{Int.max_value()}", "-1", "x", "1.5", "''")
  with_relay(() => {
    ended = scenarios.run_command(
      "--listen 127.0.0.1:8091 --max-connections 25 --keep-places {value} buy:9:cart"
    )
    expect ended.exit_code == 2 and ended.stderr.lines()[0].contains("--keep-places")
  })
}

test "the limit is as many as fit, if --max-connections is more or isn't given" with scenarios {
  option = each("", "--max-connections 2000000000")
  with_relay(() => {
    ended =
      scenarios.run_command("--listen 127.0.0.1:8091 {option} --keep-places 1000000000 buy:9:cart")
    expect ended.exit_code == 2 and ended.stderr.contains("--keep-places must be below the limit")
  })
}

test "a restarted worker gets in while 100 shoppers a second are turned away" with scenarios {
  with_four_kept(() => {
    for name in numbered("shopper", 16) { _ = begin(name, "buy") }
    (replies, _) = tasks.all(
      () => tasks.map_index(1000, n => {
        _ = tasks.sleep(10ms * n)
        dial_shopper("late-{n}")
      }),
      () => {
        _ = tasks.sleep(2s)
        close("pay")
        _ = tasks.sleep(1s)
        connect_worker("pay")
      },
    )

    expect replies.all(reply => reply == "bye full\n")
    expect_report(["buy visits=16 open=16"])
  })
}

// Fills the 16 places with bo, who has no visit, and 15 who have. Returns the names of those.
fn fill_around_bo() -> List<Text> {
  buyers = numbered("buyer", 15)
  for name in buyers { _ = begin(name, "buy") }
  connect_shopper("bo")
  buyers
}

test "a silent shopper makes room for a new one, unless it has a visit" with scenarios {
  last_words = each("", "begin steal\n", "begin b", "begin steal\nbegin b")
  with_four_kept(() => {
    buyers = fill_around_bo()
    _ = send("bo", last_words)
    wait(10s)
    expect send("eve", "shopper guess eve\n") == "bye denied\n"
    expect receive("bo") == ""

    expect dial_shopper("cy") == "welcome\n"
    expect receive("bo") == "bye idle\n"
    expect dial_shopper("di") == "bye full\n"
    for name in buyers { expect receive(name) == "" }
    expect_report(["buy visits=15 open=15"])
  })
}

test "a silence lasts 5 s from the last byte, even partway through a line" with scenarios {
  (first, second) = each(("", "ask cart\n"), ("", "b"), ("begin", " "), ("ask", " cart\nb"))
  with_four_kept(() => {
    _ = fill_around_bo()
    _ = send("bo", first)
    wait(10s)
    _ = send("bo", second)
    wait(4700ms)
    expect dial_shopper("cy") == "bye full\n"
    wait(200ms)
    expect dial_shopper("cy") == "welcome\n"
    expect receive("bo") == "bye idle\n"
  })
}

test "a full relay makes room for a worker after the same 5 s" with scenarios {
  with_workers("--max-connections 3", () => {
    connect_shopper("bo")
    wait(4700ms)
    expect dial_worker("pay", connection: "spare") == "bye full\n"
    wait(200ms)
    connect_worker("pay", connection: "spare")
    expect receive("bo") == "bye idle\n"
  })
}

// Ann, who has no visit, sends `begin b` at a byte a second. The scene runs meanwhile, and is given
// the time of her first byte.
fn with_ann_dripping(options: Str, scene: fn(MonotonicTime)) {
  with_arguments("{options} buy:9:pay", () => {
    connect_worker("pay")
    connect_shopper("ann")
    began_at = Clock.monotonic()
    _ = tasks.all(
      () => for n, letter in "begin b".char_list() {
        _ = tasks.sleep(began_at + 1s * n - Clock.monotonic())
        expect send("ann", "{letter}") == ""
      },
      () => scene(began_at),
    )
  })
}

test "a shopper who spends 5 s on one line makes room when the whole relay is full" with scenarios {
  with_ann_dripping("--max-connections 2 --keep-places 0", began_at => {
    wait_until(began_at + 3500ms)
    expect dial_worker("pay", connection: "spare") == "bye full\n"
    wait_until(began_at + 6500ms)
    connect_worker("pay", connection: "spare")
    expect receive("ann") == "bye full\n"
  })
}

test "she keeps her place if only the shoppers' places are full" with scenarios {
  with_ann_dripping("--max-connections 10 --keep-places 9", began_at => {
    wait_until(began_at + 7s)
    expect dial_shopper("bo") == "bye full\n"
    expect send("ann", "uy\n").starts_with("begun ")
  })
}

test "a shopper isn't silent while it waits for its last answer" with scenarios {
  with_four_kept(() => {
    _ = fill_around_bo()
    _ = send("bo", "begin browse\nask cart\n")
    wait(8s)
    _ = send("cart", "done\n")
    expect dial_shopper("cy") == "bye full\n"
    wait(5s)
    expect dial_shopper("cy") == "welcome\n"
    expect receive("bo") == "finished\nbye idle\n"
  })
}

// Ann has been declined, and has the only shopper's place. With a limit of 2, she and pay's worker
// also fill the whole relay. The scene is given her rank, and when she heard `failed`.
fn with_ann_declined(limit: Int, scene: fn(Int, MonotonicTime)) {
  with_arguments("--max-connections {limit} --keep-places {limit - 1} buy:9:pay", () => {
    connect_worker("pay")
    rank = begin("ann", "buy")
    scene(rank, fail_step("ann", "pay"))
  })
}

// Bo gets no place until `time`, and then takes Ann's.
fn expect_ann_to_make_room_at(time: MonotonicTime, farewell: Str = "bye idle\n") {
  wait_until(time - 200ms)
  expect dial_shopper("bo") == "bye full\n"
  wait_until(time + 200ms)
  expect dial_shopper("bo") == "welcome\n"
  expect receive("ann") == farewell
}

test "a declined shopper keeps her place while she looks for a card" with scenarios {
  with_ann_declined(each(10, 2), (rank, failed_at) => {
    for delay in [6s, 119s] {
      wait_until(failed_at + delay)
      expect dial_shopper("bo") == "bye full\n"
    }

    expect send("ann", "retry\n") == "begun {rank}\n"
    wait(5m)
    expect dial_shopper("bo") == "bye full\n"
    expect receive("ann") == ""
  })
}

test "a declined shopper counts as failed while she keeps her place" with scenarios {
  with_ann_declined(10, (_, _) => {
    wait(1m)
    expect_report(["buy open=0 finished=0 turned_away=0 cut_short=0 failed=1 abandoned=0"])
  })
}

test "a declined shopper doesn't make room for a worker either" with scenarios {
  with_arguments("--max-connections 2 --keep-places 0 buy:9:pay", () => {
    connect_worker("pay")
    rank = begin("ann", "buy")
    wait_until(fail_step("ann", "pay") + 6s)
    expect dial_worker("pay", connection: "spare") == "bye full\n"
    expect send("ann", "retry\n") == "begun {rank}\n"
  })
}

test "a declined shopper's silence counts from the end of her 2 minutes, at the earliest"
    with scenarios {
  (spoke_at, words, room_at) = each(
    (1s, "", 125s),
    (1s, "begin nope\n", 125s),
    (118s, "ask pay\n", 125s),
    (123s, "ask pay\n", 128s),
    (10m, "ask pay\n", 605s),
  )
  with_ann_declined(each(10, 2), (_, failed_at) => {
    wait_until(failed_at + spoke_at)
    _ = send("ann", words)
    expect_ann_to_make_room_at(failed_at + room_at)
  })
}

test "so does the time that a declined shopper spends on one line" with scenarios {
  (spoke_at, room_at) = each((100s, 125s), (118s, 125s), (123s, 128s))
  (limit, farewell) = each((10, "bye idle\n"), (2, "bye full\n"))
  with_ann_declined(limit, (_, failed_at) => {
    wait_until(failed_at + spoke_at)
    _ = send("ann", "ret")
    expect_ann_to_make_room_at(failed_at + room_at, farewell)
  })
}

test "each failure gives another 2 minutes" with scenarios {
  pause = each(100s, 10m)
  with_ann_declined(each(10, 2), (rank, _) => {
    wait(pause)
    expect send("ann", "retry\n") == "begun {rank}\n"
    expect_ann_to_make_room_at(fail_step("ann", "pay") + 125s)
  })
}

test "a declined shopper makes room as usual once she can't retry" with scenarios {
  with_ann_declined(each(10, 2), (_, _) => {
    close("pay")
    wait(10s)
    refused_at = Clock.monotonic()
    expect send("ann", "begin buy\n") == "refused no_workers pay\n"
    connect_worker("pay")
    expect_ann_to_make_room_at(refused_at + 5s)
  })
}

test "a declined shopper has the usual 15 minutes, or 60 s partway through a line" with scenarios {
  (delay, words) = each((0s, ""), (1m, "ask pay\n"), (1s, "ret"), (100s, "ret"), (3m, "ret"))
  with_ann_declined(each(10, 2), (_, failed_at) => {
    wait(delay)
    spoke_at = if words == "" { failed_at } else { Clock.monotonic() }
    _ = send("ann", words)
    patience = if words == "ret" { 60s } else { 15m }
    wait_until(spoke_at + patience - 300ms)
    expect receive("ann") == ""
    wait(400ms)
    expect receive("ann") == "bye idle\n"
  })
}

test "a declined shopper's 60 s start again with each byte" with scenarios {
  with_ann_declined(each(10, 2), (rank, _) => {
    for (words, reply) in [("as", ""), ("k pay\nr", "error no_visit\n"), ("e", ""), ("t", "")] {
      expect send("ann", words) == reply
      wait(59s)
    }

    expect send("ann", "ry\n") == "begun {rank}\n"
  })
}

test "one who fell silent during a declined shopper's 2 minutes makes room first" with scenarios {
  with_arguments("--max-connections 10 --keep-places 8 buy:9:pay", () => {
    connect_worker("pay")
    _ = begin("ann", "buy")
    wait_until(fail_step("ann", "pay") + 119s)
    connect_shopper("bo")
    wait(10s)
    for (newcomer, silent) in [("cy", "bo"), ("di", "ann")] {
      connect_shopper(newcomer)
      expect receive(silent) == "bye idle\n"
    }
  })
}

test "a shutdown doesn't wait for a declined shopper" with scenarios {
  with_ann_declined(each(10, 2), (_, _) => {
    since = checkpoint()
    send_sigterm()
    expect since.exit_codes() == [0] and checkpoint().at - since.at < 1000
    expect receive("ann") == "bye shutting_down\n"
  })
}

test "only one goes for a newcomer, whichever places are full" with scenarios {
  (kept, places) = each((0, 18), (2, 18), (3, 17), (4, 16))
  with_workers("--max-connections 20 --keep-places {kept}", () => {
    names = fill_places("shopper", places)
    wait(10s)
    for name in ["cy", "di"] { connect_shopper(name) }
    expect names.map(name => receive(name)).join("") == "bye idle\n".repeat(2)
  })
}

test "a visit that begins as a newcomer signs in is never lost" with scenarios {
  with_four_kept(() => {
    _ = fill_around_bo()
    wait(10s)
    _ = send("cy", "shopper {shopper_token} cy")
    simulate(only: [], () => {
      (bo, cy) = tasks.all(
        () => write_bytes("bo", "begin buy\n", 2s).bytes(),
        () => write_bytes("cy", "\n", 2s).bytes(),
      )
      if cy == "welcome\n" {
        expect bo == "bye idle\n"
      } else {
        expect cy == "bye full\n" and bo.starts_with("begun ")
      }
    })
  })
}

// With a limit of 20, and the usual tenth kept.
const shopper_places = 18

type Seat = Int where 0 <= it < shopper_places
type RushSize = Int where 1 <= it <= 5

// What a signed-in shopper does. Only the first three leave it connected.
type Move = begin_visit | be_refused | blunder | hang_up | ask_and_hang_up | bad_line | long_line
type Event = rush(RushSize) | shopper(Seat, Move) | pause
type Events = List<Event> where it.size <= 24

type Guest {
  name: Text,
  spoke_at: MonotonicTime,
  refused_at: MonotonicTime = MonotonicTime.distant_past(),
  has_visit: Bool = false,
}

// The shoppers who have heard `welcome`, and are still connected.
type Crowd { guests: List<Guest> = [], dialed: Int = 0 }

fn Crowd.rush(edit self, count: Size) {
  names = List.filled_by(count, n => "guest-{@dialed + n}")
  @dialed += count
  expected_size = min(@guests.size + count, shopper_places)
  dialed_at = Clock.monotonic()
  replies = tasks.map(names, name => dial_shopper(name))
  @drop_idle()
  for n, reply in replies {
    if reply == "welcome\n" {
      @guests.push(Guest { name: names[n], spoke_at: dialed_at })
    } else {
      // Nobody is left who should have made room, allowing for the network's delay.
      expect reply == "bye full\n"
      expect @guests.all(guest => guest.has_visit or dialed_at - guest.spoke_at < 5100ms)
    }
  }

  // No kept place is taken, no place is lost, and nobody goes but to make room.
  expect @guests.size == expected_size
}

fn Crowd.drop_idle(edit self) {
  now = Clock.monotonic()
  guests = replace(edit @guests, [])
  for n, heard in tasks.map(guests, guest => receive(guest.name)) {
    guest = guests[n]
    if heard == "" {
      @guests.push(guest)
    } else {
      expect heard == "bye idle\n" and not guest.has_visit and now - guest.spoke_at >= 5s
    }
  }
}

fn Crowd.make_move(edit self, seat: Seat, move: Move) {
  guest = copy @guests.get(seat) else return
  name = guest.name
  @guests[seat].spoke_at = Clock.monotonic()
  match move {
    :begin_visit | :be_refused if guest.has_visit =>
      expect send(name, "begin browse\n") == "error visit_in_progress\n"
    :begin_visit => {
      expect send(name, "begin browse\n").starts_with("begun ")
      @guests[seat].has_visit = true
    }
    :be_refused => {
      due_at = max(Clock.monotonic(), guest.refused_at + 1s)
      reply = write_bytes(name, "begin buy\n", due_at + 100ms - Clock.monotonic())
      expect reply.bytes() == "refused no_workers pay\n"
      @guests[seat].spoke_at = due_at
      @guests[seat].refused_at = due_at
    }
    :blunder => expect send(name, "ask nobody\n").starts_with("error ")
    :hang_up => close(name)
    :ask_and_hang_up => {
      _ = send(name, "begin browse\nask cart\n")
      close(name)
    }
    :bad_line => expect send(name, "hello\n") == "bye bad_line\n"
    :long_line => expect send(name, "x".repeat(17 << 10)) == "bye too_long\n"
  }

  if move is not :begin_visit | :be_refused | :blunder { _ = @guests.remove(seat) }
}

test "whatever shoppers do, they have their places and no others" (events: Events) with scenarios {
  with_workers("--max-connections 20 --job-timeout 1h", () => {
    var crowd = Crowd {}
    crowd.rush(shopper_places)
    for event in events {
      hang_up("pay")
      match event {
        :rush(count) => crowd.rush(count)
        :shopper(seat, move) => crowd.make_move(seat, move)
        :pause => wait(3s)
      }

      expect report().ends_with("end\n")
      connect_worker("pay")
    }

    guests = replace(edit crowd.guests, [])
    tasks.each_index(guests.size, n => hang_up(guests[n].name))
    crowd.rush(shopper_places)
  })
}

type Deed = begin_visit | be_refused | be_declined | pay | retry | blunder
type Seconds = Int where 0 <= it <= 130
type Deeds = List<(Deed, Seconds)> where it.size <= 12

// The shopper who has the only place, and what the rules say of it.
type Holder {
  name: Text,
  spoke_at: MonotonicTime,
  has_visit: Bool = false,
  declined_at: MonotonicTime? = none,  // for as long as it may retry
}

fn Holder.makes_room_at(self) -> MonotonicTime {
  if @has_visit { return MonotonicTime.distant_future() }
  if @declined_at is some(time) { max(@spoke_at, time + 2m) + 5s } else { @spoke_at + 5s }
}

fn Holder.act(edit self, deed: Deed) {
  if deed is :begin_visit | :be_declined | :pay and not @has_visit {
    expect send(@name, "begin buy\n").starts_with("begun ")
    @has_visit = true
    @declined_at = none
  }

  @spoke_at = Clock.monotonic()
  match deed {
    :be_declined => {
      @spoke_at = fail_step(@name, "pay")
      @has_visit = false
      @declined_at = @spoke_at
    }
    :pay => {
      start_step(@name, "pay")
      @spoke_at = Clock.monotonic()
      _ = send("pay", "done\nready\n")
      expect receive(@name) == "finished\n"
      @has_visit = false
    }
    :be_refused if not @has_visit => {
      expect write_bytes(@name, "begin wrap\n", 2s).bytes() == "refused no_workers gift\n"
      @spoke_at = Clock.monotonic() - 100ms
      @declined_at = none
    }
    :retry if @declined_at is not none => {
      expect send(@name, "retry\n").starts_with("begun ")
      @has_visit = true
      @declined_at = none
    }
    :retry => expect send(@name, "retry\n").starts_with("error ")
    :begin_visit | :be_refused | :blunder =>
      expect send(@name, "begin nope\n").starts_with("error ")
  }
}

test "whatever a shopper does, it makes room just when it should" (deeds: Deeds, is_full: Bool)
    with scenarios {
  limit = if is_full { 2 } else { 10 }
  options = "--max-connections {limit} --keep-places {limit - 1} buy:9:pay wrap:9:gift"
  with_arguments(options, () => {
    connect_worker("pay")
    var holder = Holder { name: "first", spoke_at: Clock.monotonic() }
    connect_shopper(holder.name)
    for n, (deed, seconds) in deeds {
      holder.act(deed)
      wait(1s * seconds)

      // The network's delay decides a near thing, so wait until it's past.
      if -200ms < Clock.monotonic() - holder.makes_room_at() < 200ms { wait(400ms) }
      newcomer = Holder { name: "guest-{n}", spoke_at: Clock.monotonic() }
      is_due = newcomer.spoke_at > holder.makes_room_at()
      expect dial_shopper(newcomer.name) == if is_due { "welcome\n" } else { "bye full\n" }
      expect receive(holder.name) == if is_due { "bye idle\n" } else { "" }
      if is_due { holder = newcomer }
    }
  })
}
