// Has the built relay turn away shoppers who leave their sockets open, and checks that they don't
// hold the kept places. How long a closing connection lasts depends on real TCP.
import exec
import net
import server/listener
import ./client { confirm, exchange, max_line_size, sign_in, start_relay, token }

const shopper_places = 16

fn begin_visit(port: net.Port) -> net.Conn {
  socket = net.connect("127.0.0.1", port)
  var connection = sign_in(socket, "shopper", "ann")
  confirm(exchange(edit connection, "begin browse").starts_with("begun "), "a visit begins")
  socket
}

fn be_turned_away(port: net.Port, sent_ahead: Str) -> net.Conn {
  socket = net.connect("127.0.0.1", port)
  var connection = listener.wrap_outgoing(socket.id(), 60s)
  reply = exchange(edit connection, "shopper {token("shopper")} bo{sent_ahead}")
  confirm(reply == "bye full", "a shopper hears that there's no place")
  socket
}

fn start_worker(port: net.Port) -> net.Conn {
  socket = net.connect("127.0.0.1", port)
  _ = sign_in(socket, "worker", "cart")
  socket
}

fn main() {
  (server, port) = start_relay(["--max-connections", "20", "--keep-places", "4", "browse:1:cart"])
  var open = List<net.Conn>()
  open.push(start_worker(port))
  for _ in 0..shopper_places { open.push(begin_visit(port)) }

  whole_visit = "\nbegin browse\n{"ask cart ".pad_end(max_line_size, 'x')}"
  for round in 0..50 {
    for _ in 0..10 {
      open.push(be_turned_away(port, if round % 2 == 0 { "" } else { whole_visit }))
    }

    _ = start_worker(port)
  }

  confirm(exec.stop(server, :term, 10s) is :exited(0), "the relay stops cleanly")
}
