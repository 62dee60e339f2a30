// What the relay does as time passes.
part of relay

pub const tick_interval = 25ms

// Call this every `tick_interval`.
pub fn Relay.tick(edit self, edit tx: Tx, now: MonotonicTime) {
  for name in @services.keys() {
    shut_out = @services.at_to_edit(name).adjust_cutoff(now, @tuning)
    for ticket in shut_out { @refuse(edit tx, ticket.shopper, :overloaded) }
  }
}
