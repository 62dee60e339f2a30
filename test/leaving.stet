// Has shoppers give up on the built relay by closing their sending side. A scene can't close just
// one side of a connection, and how much unread input can hide a close depends on real TCP.
import tasks
import ./client { Caller, Relay, confirm, max_line_size, start_relay }

// README.md's promise holds while this many bytes have no reply.
const max_unanswered = 60_000

fn give_up(shopper: Caller, service: Str) {
  shopper.close_sending_side()
  confirm(shopper.read_to_end() == "refused left {service}\n", "a half close gets one refusal")
}

fn ask_for_cart(relay: Relay) -> Caller {
  var ann = relay.sign_in("shopper", "ann")
  ann.begin("buy")
  ann.send("ask cart socks\n")
  ann
}

fn leave_a_queue_and_a_job() {
  relay = start_relay("buy:9:cart")
  var cart = relay.sign_in("worker", "cart")
  give_up(ask_for_cart(relay), "cart")

  ann = ask_for_cart(relay)
  confirm(cart.exchange("ready").starts_with("job ann "), "work starts")
  give_up(ann, "cart")
  confirm(
    relay.report().contains(" abandoned=2 useful_jobs=0 useful_ms=0 wasted_jobs=1 "),
    "giving up abandons a visit",
  )
  relay.stop()
}

// Ann is held at the stock, since pay has lost its worker.
fn leave_a_hold() {
  relay = start_relay("--max-hold 1m buy:9:cart,stock,pay")
  relay.with_workers(["cart", "stock"], () => {
    pay = relay.sign_in("worker", "pay")
    var ann = ask_for_cart(relay)
    confirm(ann.read_line() == "answer socks", "a step is done")
    pay.close_sending_side()
    relay.wait_for_report("service pay cutoff=0 workers=0 ")

    ann.send("ask stock socks\n")
    relay.wait_for_report(" held=1 ")
    give_up(ann, "stock")
    report = relay.report()
    confirm(report.contains(" abandoned=1 ") and report.contains(" held=0 "), "the hold is over")
  })

  relay.stop()
}

fn purchase(text_size: Size) -> Text {
  text = "x".repeat(text_size)
  "begin buy\nask cart {text}\nask pay {text}\n"
}

// Whole purchases, and then part of a line, so that all but the first line come to the limit.
fn purchases_to_the_limit(text_size: Size) -> Text {
  size = "begin buy\n".size + max_unanswered
  one = purchase(text_size)
  one.repeat(size / one.size + 1).first_bytes(size)
}

// Ann sends the lines, reads her first reply, and closes her sending side. Half a second later the
// cart's worker is ready. Returns the rest of her replies, and the report.
fn leave_after(lines: Str) -> (Text, Text) {
  relay = start_relay("--max-delay 5s buy:9:cart,pay wrap:1:gift")
  (cart, pay) = (relay.sign_in("worker", "cart"), relay.sign_in("worker", "pay"))
  pay.send("ready\n")

  var ann = relay.sign_in("shopper", "ann")
  ann.send(lines)
  _ = ann.read_line()
  ann.close_sending_side()
  _ = tasks.sleep(500ms)
  cart.send("ready\n")
  replies = ann.read_to_end()

  relay.wait_for_report("service cart cutoff=0 workers=1 idle=1 ")
  report = relay.report()
  relay.stop()
  for heard in [cart.read_to_end(), pay.read_to_end()] {
    confirm(heard == "bye shutting_down\n", "no worker has a job")
  }

  (replies, report)
}

fn leave_two_purchases() {
  (replies, report) = leave_after(purchase(14_000).repeat(2))
  (left, no_visit) = ("refused left cart\n", "error no_visit\n")
  confirm(replies == "{left}{no_visit}{left}{no_visit}{no_visit}", "each command has its reply")
  confirm(report.contains(" visits=2 ") and report.contains(" abandoned=2 "), "both are abandoned")
}

fn leave_behind_a_refusal() {
  (replies, report) = leave_after("begin wrap\nbegin wrap\n{purchase(14_000).repeat(2)}")
  purchase_replies = "refused left cart\nerror no_visit\nerror no_visit\n"
  confirm(replies == "refused no_workers gift\n{purchase_replies.repeat(2)}", "the refusal stands")
  confirm(report.contains(" turned_away=2 ") and report.contains(" abandoned=2 "), "both count")
}

// Refusals for overload would come a second apart.
fn leave_four_visits() {
  relay = start_relay("--max-delay 5s buy:9:pay")
  _worker = relay.sign_in("worker", "pay")
  var ann = relay.sign_in("shopper", "ann")
  ann.send("begin buy\nask pay\n{"begin buy\n".repeat(3)}")
  confirm(ann.read_line().starts_with("begun "), "a visit begins")

  left_at = Clock.monotonic()
  ann.close_sending_side()
  confirm(ann.read_to_end() == "refused left pay\n".repeat(4), "each visit is refused")
  confirm(Clock.monotonic() - left_at < 1s, "refusals for leaving don't wait")
  report = relay.report()
  confirm(report.contains(" visits=4 ") and report.contains(" abandoned=4 "), "all are abandoned")
  relay.stop()
}

fn main() {
  leave_a_queue_and_a_job()
  leave_a_hold()
  leave_four_visits()
  leave_two_purchases()
  leave_behind_a_refusal()
  for text_size in [0, max_line_size - "ask cart ".size] {
    lines = purchases_to_the_limit(text_size)
    (replies, _) = leave_after(lines)
    confirm(replies.count("\n") == lines.count("\n") - 1, "each command has one reply")
  }
}
