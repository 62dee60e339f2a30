// Has a shopper send ahead to the built relay and then close, and checks that no worker gets her
// jobs. How much unread input can hide a close depends on real TCP.
import exec
import net
import tasks
import ./client {
  confirm, max_line_size, read_report, read_to_end, sign_in, start_relay, wait_for_report,
}

// README.md's promise holds while this many bytes have no reply.
const max_unanswered = 60_000

fn purchase(text_size: Size) -> Text {
  text = "x".repeat(text_size)
  "begin buy\nask cart {text}\nask pay {text}\n"
}

// Whole purchases, and then part of a line, so that all but the first line come to the limit.
fn purchases_to_the_limit(text_size: Size) -> Text {
  size = "begin buy\n".size + max_unanswered
  one = purchase(text_size)
  one.repeat(size / one.size + 1).first_bytes(size)
}

// Ann sends the lines, reads her first reply, and closes her sending side. Half a second later the
// cart's worker is ready. Returns the rest of her replies, and the report.
fn leave_after(lines: Str) -> (Text, Text) {
  (server, port) = start_relay(["--max-delay", "5s", "buy:9:cart,pay", "wrap:1:gift"])
  workers = [net.connect("127.0.0.1", port), net.connect("127.0.0.1", port)]
  _ = sign_in(workers[0], "worker", "cart")
  _ = sign_in(workers[1], "worker", "pay")
  workers[1].add("ready\n".bytes)

  socket = net.connect("127.0.0.1", port)
  _ = sign_in(socket, "shopper", "ann")
  socket.add(lines.bytes)
  confirm(socket.next() is not none, "Ann hears her first reply")
  Net.shutdown(socket)
  _ = tasks.sleep(500ms)
  workers[0].add("ready\n".bytes)
  replies = read_to_end(socket)

  wait_for_report(port, "service cart cutoff=0 workers=1 idle=1 ")
  report = read_report(port)
  confirm(exec.stop(server, :term, 10s) is :exited(0), "the relay stops cleanly")
  for n in 0..2 {
    confirm(read_to_end(workers[n]) == "bye shutting_down\n", "no worker has a job")
  }

  (replies, report)
}

fn leave_two_purchases() {
  (replies, report) = leave_after(purchase(14_000).repeat(2))
  (left, no_visit) = ("refused left cart\n", "error no_visit\n")
  confirm(replies == "{left}{no_visit}{left}{no_visit}{no_visit}", "each command has its reply")
  confirm(report.contains(" visits=2 ") and report.contains(" abandoned=2 "), "both are abandoned")
}

fn leave_behind_a_refusal() {
  (replies, report) = leave_after("begin wrap\nbegin wrap\n{purchase(14_000).repeat(2)}")
  purchase_replies = "refused left cart\nerror no_visit\nerror no_visit\n"
  confirm(replies == "refused no_workers gift\n{purchase_replies.repeat(2)}", "the refusal stands")
  confirm(report.contains(" turned_away=2 ") and report.contains(" abandoned=2 "), "both count")
}

// Refusals for overload would come a second apart.
fn leave_four_visits() {
  (server, port) = start_relay(["--max-delay", "5s", "buy:9:pay"])
  worker = net.connect("127.0.0.1", port)
  _ = sign_in(worker, "worker", "pay")
  socket = net.connect("127.0.0.1", port)
  _ = sign_in(socket, "shopper", "ann")
  socket.add("begin buy\nask pay\n{"begin buy\n".repeat(3)}".bytes)
  confirm(socket.next() is some(reply) and reply.starts_with("begun "), "a visit begins")

  left_at = Clock.monotonic()
  Net.shutdown(socket)
  confirm(read_to_end(socket) == "refused left pay\n".repeat(4), "each visit is refused")
  confirm(Clock.monotonic() - left_at < 1s, "refusals for leaving don't wait")
  report = read_report(port)
  confirm(report.contains(" visits=4 ") and report.contains(" abandoned=4 "), "all are abandoned")
  confirm(exec.stop(server, :term, 10s) is :exited(0), "the relay stops cleanly")
}

fn main() {
  leave_four_visits()
  leave_two_purchases()
  leave_behind_a_refusal()
  for text_size in [0, max_line_size - "ask cart ".size] {
    lines = purchases_to_the_limit(text_size)
    (replies, _) = leave_after(lines)
    confirm(replies.count("\n") == lines.count("\n") - 1, "each command has one reply")
  }
}
