// A journey is a kind of visit, such as a checkout: how much it matters to the business, and which
// services it needs, in order. It's written as in `checkout:9:catalog,cart,payment`.
import ./rank { Importance }

const max_name_size = 64

pub data Journey { name: Text, importance: Importance, steps: List<Text> } where steps.size > 0

pub Journey is Shown {
  fn text(self) -> Text { "{@name}:{@importance}:{@steps.join(",")}" }
}

pub Journey is FromText {
  misfit = "must look like checkout:9:cart,payment, with an importance from 0 to 9"

  fn read(text: Str) -> Journey? { parse(text) }
}

pub fn parse(text: Str) -> Journey? {
  [name, importance, route] = text.split(':').list() else return none
  steps: List<Text> = route.split(',').map(step => "{step}")
  if steps.is_empty() or not is_name(name) or not steps.all(step => is_name(step)) { return none }
  Journey { name, importance: try Importance.of(try importance.parse_digits(10)), steps }
}

fn is_name(text: Str) -> Bool {
  1 <= text.size <= max_name_size
    and text.bytes.all(byte => byte is 'a'..='z' | '0'..='9' | '_' | '-')
}

expect parse("buy:9:cart,pay") == Journey { name: "buy", importance: 9, steps: ["cart", "pay"] }

test "a malformed journey is rejected" {
  expect parse(each("", "buy:9", "buy:9:", "buy:10:a", "buy:-1:a", ":1:a", "buy:1:a,,b", "b y:1:a"))
    is none
}
