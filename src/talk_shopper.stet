// A shopper's connection, on which each command gets one reply before the next is read.
part of talk

// A shopper may take a while between two steps.
const shopper_idle_timeout = 15m

// Without this, shoppers who came straight back would keep the relay too busy for the admitted.
const min_time_between_refusals = 1s

// However a connection ends, its session is dropped, and that removes it from the relay.
unique type ShopperSession {
  id: ShopperId,
  next_refusal_at: MonotonicTime = MonotonicTime.distant_past(),
} cleanup remove_shopper(id)

fn remove_shopper(id: ShopperId) {
  shared_state.change(Shared, (state, tx) => state.remove_shopper(edit tx, id))
}

fn serve_shopper(edit connection: Connection, name: Str, rotate_every: Period) {
  id = shared_state.change(Shared, (state, tx) => state.add_shopper(edit tx, name))
    else return hang_up_as_full(edit connection)
  var session = ShopperSession { id }
  set_usual_limits(edit connection)
  connection.send(welcome)
  loop {
    connection.mark_idle()
    has_visit = shared_state.read(Shared, state => state.has_visit(session.id))
    if not has_visit { linger(edit connection, session.id) }
    line = connection.read_line(max_line_size)
    command = protocol.parse_shopper_command(line) else return connection.send(bad_line)
    serve_command(edit connection, edit session, command, group_at(name, Clock.now(), rotate_every))
  }
}

// Sets the limits that hold for every read but the one in `read_or_make_room`.
fn set_usual_limits(edit connection: Connection) {
  connection.evict_when_full = :never
  connection.idle_timeout = shopper_idle_timeout
  connection.read_timeout = max_pause_in_line
}

fn serve_command(
  edit connection: Connection,
  edit session: ShopperSession,
  command: ShopperCommand,
  group: Group,
) {
  // A command never gets two replies, and isn't over until it has had one.
  claim Connection.send.calls.size <= 1
  claim if succeeds { Connection.send returned _ }

  shared_state.change(
    Shared,
    (state, tx) => state.submit(edit tx, session.id, command, group, Clock.monotonic()),
  )
  reply = wait_for_reply(edit connection, session.id)
  if command is :begin(_)
      and reply is :refused(refusal)
      and refusal.reason is :overloaded | :no_workers {
    pace_refusal(edit connection, edit session)
  }

  connection.send(reply.line())
}

// Returns when the refusal may be sent. A plain sleep would miss a close, and the visits that were
// sent ahead would then be worked on.
fn pace_refusal(edit connection: Connection, edit session: ShopperSession) {
  loop {
    time_left = session.next_refusal_at - Clock.monotonic()
    if time_left <= 0s { break }
    wait_watching_for_close(edit connection, session.id, time_left)
  }

  session.next_refusal_at = Clock.monotonic() + min_time_between_refusals
}

fn wait_for_reply(edit connection: Connection, id: ShopperId) -> Reply {
  loop {
    if shared_state.change(Shared, (state, _) => state.take_reply(id)) is some(reply) {
      return reply
    }

    wait_watching_for_close(edit connection, id, forever)
  }
}

// Waits for at most `timeout`, until the relay has a new reply, or the shopper gives up by closing.
fn wait_watching_for_close(edit connection: Connection, id: ShopperId, timeout: Duration) {
  connection.flush()
  wait_end = connection.wait_for(
    relay.reply_added.derive(Int(id)),
    timeout,
    () => shared_state.read(Shared, state => state.has_reply(id)),
  )
  if wait_end is :peer_closed {
    shared_state.change(Shared, (state, tx) => state.give_up(edit tx, id))
  }
}
