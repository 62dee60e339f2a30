import ./helpers { at }
import ./ids { ShopperId }

const tuning = Tuning { max_delay: 200ms, window: 1s }

// Shows the gate ten workers, and a ticket for each rank and delay.
fn Gate.see(edit self, time: Duration, delays: [(Rank, Duration)] = [], idle_workers: Size = 0) {
  waiting = delays.map(((rank, delay)) => Ticket {
    shopper: ShopperId(0),
    rank,
    waiting_since: at(time - delay),
  })

  @adjust(Sample { waiting, workers: 10, idle_workers }, at(time), tuning)
}

fn gate_at_700() -> Gate {
  var gate = Gate()
  gate.see(0s, [(5, 900ms), (699, 201ms), (800, 200ms)])
  gate
}

expect gate_at_700().cutoff == 700
expect gate_at_700().admits(700) and not gate_at_700().admits(699)

test "a stalled service shuts out even the highest rank" {
  var gate = Gate()
  gate.see(0s, [(max_rank, 1s)])
  expect not gate.admits(max_rank)
}

test "after a calm window, the cutoff falls further the idler the workers were" {
  (idle_workers, cutoff) = each((0, 699), (3, 696), (6, 684), (10, 572))
  var gate = gate_at_700()
  gate.note_refusal(699)
  gate.see(999ms, idle_workers: idle_workers)
  expect gate.cutoff == 700
  gate.see(1s, idle_workers: idle_workers)
  expect gate.cutoff == cutoff
}

test "the step grows when a quarter, a half and nine tenths of the workers are idle" {
  (idle_workers, step) = each((24, 1), (25, 4), (49, 4), (50, 16), (89, 16), (90, 128))
  var gate = gate_at_700()
  gate.note_refusal(699)
  gate.adjust(Sample { waiting: [], workers: 100, idle_workers }, at(1s), tuning)
  expect gate.cutoff == 700 - step
}

test "a delay of just half the limit is still calm" {
  var gate = gate_at_700()
  gate.see(500ms, [(750, 100ms)])
  gate.see(1s)
  expect gate.cutoff == 0
}

test "the cutoff holds while delays are over half of the limit" {
  var gate = gate_at_700()
  gate.see(500ms, [(750, 101ms)])
  gate.see(1s)
  expect gate.cutoff == 700
}

test "the cutoff skips unused ranks, and opens once nobody is being refused" {
  var gate = gate_at_700()
  gate.note_refusal(255)
  gate.note_refusal(130)
  gate.see(1s)
  expect gate.cutoff == 255
  gate.see(2s)
  expect gate.cutoff == 0
}

test "a busy service's window lasts until the shoppers who were let in can have reached it" {
  (idle_workers, length) = each((1, 5s), (5, 1s))
  var gate = gate_at_700()
  gate.note_refusal(699)
  gate.note_arrival(4s)
  gate.note_arrival(6s)
  gate.see(length - 1ms, idle_workers: idle_workers)
  expect gate.cutoff == 700
  gate.see(length, idle_workers: idle_workers)
  expect gate.cutoff < 700
}
