expect parse_shopper_command("ask cart") == :ask("cart", "")
expect parse_shopper_command("ask cart  två  hattar ") == :ask("cart", " två  hattar ")
expect parse_shopper_command("retry") == :retry
expect parse_outcome("failed") == :failed("")
expect parse_outcome(concat(["done ", [0xff]])) is none

test "a greeting needs exactly its role's words" {
  expect parse_greeting(each("", "shopper t", "shopper t a b", "worker t", "report", "owner t"))
    is none
}

test "whatever a worker answers reaches the shopper unchanged, as one line" (payload: Text) {
  match parse_outcome("done x{payload}") {
    some(:done(text)) => {
      expect Reply.answer(text).line() == "answer x{payload}\n"
      expect not payload.has('\n') and not payload.has('\r')
    }
    else => expect payload.bytes.any(byte => byte < 32)
  }
}
