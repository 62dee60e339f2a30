// A shopper's connection, on which each command gets one reply before the next is read.
part of talk

// A shopper may take a while between two steps.
const shopper_idle_timeout = 15m

// After this, one who has no visit makes room. The listener's `:any_idle` allows the same time.
const max_silence_when_full = 5s

// Without this, shoppers who came straight back would keep the relay too busy for the admitted.
const min_time_between_refusals = 1s

// However a connection ends, its session is dropped, and that removes it from the relay.
unique type ShopperSession {
  id: ShopperId,
  next_refusal_at: MonotonicTime = MonotonicTime.distant_past(),
} cleanup remove_shopper(id)

fn remove_shopper(id: ShopperId) {
  shared_state.change(Shared, (state, tx) => state.remove_shopper(edit tx, id))
}

fn serve_shopper(edit connection: Connection, name: Str, rotate_every: Period) {
  id = shared_state.change(Shared, (state, tx) => state.add_shopper(edit tx, name))
    else return hang_up_as_full(edit connection)
  var session = ShopperSession { id }
  set_timeouts(edit connection, silent_for: 0s)
  connection.send(welcome)
  loop {
    connection.evict_when_full = :never
    connection.mark_idle()
    has_visit = shared_state.read(Shared, state => state.has_visit(session.id))
    if not has_visit { linger(edit connection, session.id) }
    line = connection.read_line(max_line_size)
    command = protocol.parse_shopper_command(line) else return connection.send(bad_line)
    serve_command(edit connection, edit session, command, group_at(name, Clock.now(), rotate_every))
  }
}

// This fails with `:closed`, because after a return or `:full` the listener would wait for the
// shopper to fall quiet, and leave it in a kept place meanwhile.
fn hang_up_as_full(edit connection: Connection) {
  connection.send("bye full\n")
  connection.flush()
  connection.mark_idle()
  fail listener.EndReason.closed
}

// Waits for the next line of a shopper who has no visit, and leaves it unread. Fails with `:idle`
// if a new shopper takes its place.
//
// Any byte breaks a silence, which `read_line_or` wouldn't show. And the wait has to be a read, or
// the listener couldn't end it to make room for a worker.
fn linger(edit connection: Connection, id: ShopperId) {
  kept_until = shared_state.read(Shared, state => state.keeps_place_until(id))
  while protocol.is_partial_line(connection.buffered()) {
    connection.flush()  // A shopper isn't silent until it has had its replies.
    tasks.cancel_when(
      () => read_more(edit connection, id, kept_until),
      () => offer_place_once_silent(id, kept_until),
    ) catch reason {
      if not has_lost_place(id) { fail reason }
    }

    if shared_state.read(Shared, state => state.is_on_offer(id)) {
      shared_state.change(Shared, (state, _) => state.withdraw_offer(id))
    }

    if has_lost_place(id) { fail listener.EndReason.idle }
  }
}

// Waits for more input. From 5 s after `kept_until`, a full listener may end the wait.
fn read_more(edit connection: Connection, id: ShopperId, kept_until: MonotonicTime) {
  // The listener counts those 5 s from the start of the read, or of a line that has begun.
  is_in_line = connection.buffered_size() > 0
  spared_until = if is_in_line { kept_until + max_silence_when_full } else { kept_until }
  spared_for = max(spared_until - Clock.monotonic(), 0s)
  if spared_for > 0s {
    connection.evict_when_full = :never
    key = relay.place_taken.derive(Int(id))
    if connection.wait_for_more_input_or(key, spared_for, () => false) is :input { return }
  }

  // Shoppers who linger after being turned away mustn't keep workers from dialing in.
  connection.evict_when_full = :any_idle
  set_timeouts(edit connection, silent_for: spared_for)
  connection.fill_buffer()
  set_timeouts(edit connection, silent_for: 0s)
}

// A read starts its timeout afresh, so take off any silence that came before it.
fn set_timeouts(edit connection: Connection, silent_for: Duration) {
  connection.idle_timeout = shopper_idle_timeout - silent_for
  connection.read_timeout = max_pause_in_line - silent_for
}

// Returns when the place is taken, unless it's canceled first.
fn offer_place_once_silent(id: ShopperId, kept_until: MonotonicTime) {
  silent_from = max(Clock.monotonic(), kept_until)
  if tasks.sleep(silent_from + max_silence_when_full - Clock.monotonic()) is not :woke { return }
  shared_state.change(Shared, (state, _) => state.offer_place(id, Clock.monotonic()))
  _ = relay.place_taken.derive(Int(id)).wait_until(forever, () => has_lost_place(id))
}

fn has_lost_place(id: ShopperId) -> Bool {
  shared_state.read(Shared, state => not state.has_shopper(id))
}

fn serve_command(
  edit connection: Connection,
  edit session: ShopperSession,
  command: ShopperCommand,
  group: Group,
) {
  // A command never gets two replies, and isn't over until it has had one.
  claim Connection.send.calls.size <= 1
  claim if succeeds { Connection.send returned _ }

  shared_state.change(
    Shared,
    (state, tx) => state.submit(edit tx, session.id, command, group, Clock.monotonic()),
  )
  reply = wait_for_reply(edit connection, session.id)
  if command is :begin(_)
      and reply is :refused(refusal)
      and refusal.reason is :overloaded | :no_workers {
    pace_refusal(edit connection, edit session)
  }

  connection.send(reply.line())
}

// Returns when the refusal may be sent. A plain sleep would miss a close, and the visits that were
// sent ahead would then be worked on.
fn pace_refusal(edit connection: Connection, edit session: ShopperSession) {
  loop {
    time_left = session.next_refusal_at - Clock.monotonic()
    if time_left <= 0s { break }
    wait_watching_for_close(edit connection, session.id, time_left)
  }

  session.next_refusal_at = Clock.monotonic() + min_time_between_refusals
}

fn wait_for_reply(edit connection: Connection, id: ShopperId) -> Reply {
  loop {
    if shared_state.change(Shared, (state, _) => state.take_reply(id)) is some(reply) {
      return reply
    }

    wait_watching_for_close(edit connection, id, forever)
  }
}

// Waits for at most `timeout`, until the relay has a new reply, or the shopper gives up by closing.
fn wait_watching_for_close(edit connection: Connection, id: ShopperId, timeout: Duration) {
  connection.flush()
  wait_end = connection.wait_for(
    relay.reply_added.derive(Int(id)),
    timeout,
    () => shared_state.read(Shared, state => state.has_reply(id)),
  )
  if wait_end is :peer_closed {
    shared_state.change(Shared, (state, tx) => state.give_up(edit tx, id))
  }
}
