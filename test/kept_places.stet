// Has the built relay turn away shoppers who leave their sockets open, and checks that they don't
// hold the kept places. How long a closing connection lasts depends on real TCP.
import ./client { Caller, Relay, confirm, max_line_size, start_relay }

const shopper_places = 16

fn begin_visit(relay: Relay) -> Caller {
  var shopper = relay.sign_in("shopper", "ann")
  shopper.begin("browse")
  shopper
}

fn be_turned_away(relay: Relay, sent_ahead: Str) -> Caller {
  (shopper, reply) = relay.dial("shopper", "bo{sent_ahead}")
  confirm(reply == "bye full", "a shopper hears that there's no place")
  shopper
}

fn main() {
  relay = start_relay("--max-connections 20 --keep-places 4 browse:1:cart")
  var open = List<Caller>()
  open.push(relay.sign_in("worker", "cart"))
  for _ in 0..shopper_places { open.push(begin_visit(relay)) }

  whole_visit = "\nbegin browse\n{"ask cart ".pad_end(max_line_size, 'x')}"
  for round in 0..50 {
    for _ in 0..10 {
      open.push(be_turned_away(relay, if round % 2 == 0 { "" } else { whole_visit }))
    }

    _ = relay.sign_in("worker", "cart")
  }

  relay.stop()
}
