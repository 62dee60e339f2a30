// How a shopper who has no visit makes room, which happens in two ways. When the shoppers' places
// are full, a new shopper takes one that's on offer. When the whole relay is full, the listener
// ends a silent shopper's read, for any newcomer.
part of talk

// After this, one who has no visit makes room. The listener's `:any_idle` allows the same time.
const max_silence_when_full = 5s

// This fails with `:closed`, because after a return or `:full` the listener would wait for the
// shopper to fall quiet, and leave it in a kept place meanwhile.
fn hang_up_as_full(edit connection: Connection) {
  connection.send("bye full\n")
  connection.flush()
  connection.mark_idle()
  fail listener.EndReason.closed
}

// Waits for the next line of a shopper who has no visit, and leaves it unread. Fails if the shopper
// makes room first.
//
// It takes the line piece by piece, since any byte breaks a silence, which `read_line_or` wouldn't
// show.
fn linger(edit connection: Connection, id: ShopperId) {
  // In either way, a silence counts only once the shopper has stopped keeping its place.
  kept_until = shared_state.read(Shared, state => state.keeps_place_until(id))
  may_go_from = kept_until + max_silence_when_full

  while protocol.is_partial_line(connection.buffered()) {
    connection.flush()  // A shopper isn't silent until it has had its replies.
    tasks.cancel_when(
      () => read_more(edit connection, may_go_from),
      () => offer_place_once_silent(id, may_go_from),
    ) catch reason {
      if not has_lost_place(id) { fail reason }
    }

    if shared_state.read(Shared, state => state.is_on_offer(id)) {
      shared_state.change(Shared, (state, _) => state.withdraw_offer(id))
    }

    if has_lost_place(id) { fail listener.EndReason.idle }
  }
}

// Returns when the place is taken, unless it's canceled first.
fn offer_place_once_silent(id: ShopperId, may_go_from: MonotonicTime) {
  if tasks.sleep(max(max_silence_when_full, time_until(may_go_from))) is not :woke { return }
  shared_state.change(Shared, (state, _) => state.offer_place(id, Clock.monotonic()))
  _ = relay.place_taken.derive(Int(id)).wait_until(forever, () => has_lost_place(id))
}

fn has_lost_place(id: ShopperId) -> Bool {
  shared_state.read(Shared, state => not state.has_shopper(id))
}

// Waits for more input. A full listener may end the wait, but not before `may_go_from`.
fn read_more(edit connection: Connection, may_go_from: MonotonicTime) {
  // Between lines, the listener counts its 5 s from the start of the read. Otherwise it counts them
  // from the start of the line, so they may be over already.
  least_notice = if connection.buffered_size() == 0 { max_silence_when_full } else { 0s }
  spared_for = time_until(may_go_from - least_notice)
  if spared_for > 0s and input_arrives_within(edit connection, spared_for) { return }
  read_or_make_room(edit connection, silent_for: spared_for)
}

// The listener doesn't end this wait to make room. Its only timed wait for more input also takes a
// key and a condition, so it gets a key that nothing wakes, and a condition that's never met.
fn input_arrives_within(edit connection: Connection, timeout: Duration) -> Bool {
  connection.wait_for_more_input_or(tasks.Notify.new(), timeout, () => false) is :input
}

// This is the only read that a full listener may end, so that shoppers who linger after being
// turned away don't keep workers from dialing in.
fn read_or_make_room(edit connection: Connection, silent_for: Duration) {
  connection.evict_when_full = :any_idle

  // A read starts its timeout afresh, so take off the silence that came before it.
  connection.idle_timeout = shopper_idle_timeout - silent_for
  connection.read_timeout = max_pause_in_line - silent_for
  connection.fill_buffer()
  set_usual_limits(edit connection)
}

fn time_until(time: MonotonicTime) -> Duration { max(time - Clock.monotonic(), 0s) }
