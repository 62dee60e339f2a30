// Checks when the built relay won't start. That depends on its memory, and on a real port.
import exec
import net
import server/listener
import ./client {
  confirm, exchange, launch_relay, read_report, read_to_end, sign_in, start_relay, token,
}

// The relay has to exit with `code`, and print no `listening` line. Returns its log.
fn fail_to_start(code: Int, arguments: [Text], memory: Str? = none) -> Text {
  (server, _) = launch_relay(arguments, memory, :pipe)
  output = Exec.stream(server, :output) else panic("the output is piped")
  log = Exec.stream(server, :error) else panic("the log is piped")
  confirm(output.next() is none, "the relay doesn't listen")
  message = read_to_end(log)
  confirm(Exec.wait(server) == :exited(code), "the relay exits with {code}")
  message
}

fn keep_every_place_that_fits() {
  message = fail_to_start(2, ["--keep-places", "1170", "buy:9:pay"], "512M")
  confirm(message.contains("the limit of 1170 connections"), "the message gives the limit")
}

fn keep_every_place_but_one() {
  (server, port) = start_relay(["--keep-places", "1169", "buy:9:pay"], "512M")
  first = net.connect("127.0.0.1", port)
  _ = sign_in(first, "shopper", "ann")
  second = net.connect("127.0.0.1", port)
  var connection = listener.wrap_outgoing(second.id(), 60s)
  reply = exchange(edit connection, "shopper {token("shopper")} bo")
  confirm(reply == "bye full", "there's one place")
  confirm(exec.stop(server, :term, 10s) is :exited(0), "the relay stops cleanly")
}

fn start_on_a_taken_port() {
  (server, port) = start_relay(["buy:9:pay"])
  _ = fail_to_start(1, ["buy:9:pay"])
  confirm(read_report(port).ends_with("\nend\n"), "the first relay still answers")
  confirm(exec.stop(server, :term, 10s) is :exited(0), "the relay stops cleanly")
}

fn main() {
  keep_every_place_that_fits()
  keep_every_place_but_one()
  start_on_a_taken_port()
}
