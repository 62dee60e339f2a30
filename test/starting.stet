// Checks when the built relay won't start. That depends on its memory, and on a real port.
import exec
import ./client { confirm, launch_relay, read_to_end, start_relay }

// The relay has to exit with `code`, and print no `listening` line. Returns its log.
fn fail_to_start(code: Int, arguments: Str, memory: Str? = none) -> Text {
  relay = launch_relay(arguments, memory, :pipe)
  output = Exec.stream(relay.process, :output) else panic("the output is piped")
  log = Exec.stream(relay.process, :error) else panic("the log is piped")
  confirm(output.next() is none, "the relay doesn't listen")
  message = read_to_end(log)
  confirm(Exec.wait(relay.process) == :exited(code), "the relay exits with {code}")
  message
}

fn keep_every_place_that_fits() {
  message = fail_to_start(2, "--keep-places 1170 buy:9:pay", "512M")
  confirm(message.contains("the limit of 1170 connections"), "the message gives the limit")
}

fn keep_every_place_but_one() {
  relay = start_relay("--keep-places 1169 buy:9:pay", "512M")
  _ann = relay.sign_in("shopper", "ann")
  (_, reply) = relay.dial("shopper", "bo")
  confirm(reply == "bye full", "there's one place")
  relay.stop()
}

fn start_on_a_taken_port() {
  relay = start_relay("buy:9:pay")
  _ = fail_to_start(1, "buy:9:pay")
  confirm(relay.report().ends_with("\nend\n"), "the first relay still answers")
  relay.stop()
}

fn main() {
  keep_every_place_that_fits()
  keep_every_place_but_one()
  start_on_a_taken_port()
}
