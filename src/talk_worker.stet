// A worker's connection, which goes round three lines: `ready`, a job, and its outcome.
part of talk

unique type WorkerSession { id: WorkerId } cleanup remove_worker(id)

fn remove_worker(id: WorkerId) {
  shared_state.change(Shared, (state, tx) => state.remove_worker(edit tx, id, Clock.monotonic()))
}

fn serve_worker(edit connection: Connection, service: Str) {
  id = shared_state.change(
    Shared,
    (state, tx) => state.add_worker(edit tx, service, Clock.monotonic()),
  ) else return connection.send("bye unknown_service\n")
  session = WorkerSession { id }
  connection.idle_timeout = forever  // There may be no jobs. TCP keepalive drops a dead worker.

  // The listener takes the time from `ready` to the outcome for a pause in the middle of a request.
  // Only --job-timeout limits that, and it doesn't drop the worker.
  connection.read_timeout = forever
  connection.send(welcome)
  while serve_job(edit connection, session.id) {}
  connection.send(bad_line)
}

// Returns false if the worker sent a line that doesn't belong.
fn serve_job(edit connection: Connection, id: WorkerId) -> Bool {
  connection.mark_idle()
  if connection.read_line(max_line_size) != "ready" { return false }

  // Whatever a worker sends before it hears a job can't be that job's outcome.
  if connection.buffered_size() > 0 { return false }
  shared_state.change(Shared, (state, tx) => state.mark_ready(edit tx, id, Clock.monotonic()))

  order = wait_for_order(edit connection, id) else return false
  connection.send(order.line())

  outcome = protocol.parse_outcome(connection.read_line(max_line_size)) else return false
  shared_state.change(
    Shared,
    (state, tx) => state.finish_job(edit tx, id, outcome, Clock.monotonic()),
  )
  true
}

// Returns none if the worker speaks first.
fn wait_for_order(edit connection: Connection, id: WorkerId) -> Order? {
  loop {
    if shared_state.change(Shared, (state, _) => state.take_order(id)) is some(order) {
      return order
    }

    connection.mark_idle()
    wait_end = connection.wait_for_input_or(
      relay.order_added.derive(Int(id)),
      forever,
      () => shared_state.read(Shared, state => state.has_order(id)),
    )
    if wait_end is :input { return none }
  }
}
