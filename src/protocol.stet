// The lines that the relay reads and writes. README.md describes them.
import ./rank { Rank }

pub const max_line_size = 16 << 10

pub type Role = shopper(name: Text) | worker(service: Text) | report
pub data Greeting { token: Text, role: Role }
pub type ShopperCommand = begin(journey: Text) | ask(service: Text, payload: Text) | retry

// What a worker made of a job.
pub type Outcome = done(Text) | failed(Text)

// A well-formed command that makes no sense just now. It changes nothing.
pub type Mistake = unknown_journey | visit_in_progress | no_visit | wrong_service

// With the first three, no worker has seen the request. With the others, one may have acted on it.
pub type Reason = overloaded | no_workers | shutting_down | timed_out | worker_lost | left
pub data Refusal { reason: Reason, service: Text }

pub type Reply =
  | begun(Rank)
  | answer(Text)    // The step is done, and the visit goes on.
  | finished(Text)  // The last step is done.
  | failed(Text)
  | refused(Refusal)
  | mistake(Mistake)

// What a worker is told of a request.
pub data Order { shopper: Text, rank: Rank, payload: Text }

// The name that this role's tokens have in TOKENS.
pub fn Role.token_name(self) -> Str {
  match self {
    :shopper(_) => "shopper"
    :worker(_) => "worker"
    :report => "report"
  }
}

// Returns true if it takes more input either to end this line, or to show that it's too long.
pub fn is_partial_line(input: [u8]) -> Bool {
  not input.has('\n') and input.size < max_line_size + "\r\n".size
}

pub fn parse_greeting(line: [u8]) -> Greeting? {
  match (try printable(line)).words().list() {
    ["shopper", token, name] => Greeting { token, role: :shopper(name) }
    ["worker", token, service] => Greeting { token, role: :worker(service) }
    ["report", token] => Greeting { token, role: :report }
    else => none
  }
}

pub fn parse_shopper_command(line: [u8]) -> ShopperCommand? {
  match (try printable(line)).cut(' ') {
    ("begin", some(journey)) => :begin(journey)
    ("ask", some(request)) => {
      (service, payload) = request.cut(' ')
      :ask(service, payload else "")
    }
    ("retry", none) => :retry
    else => none
  }
}

pub fn parse_outcome(line: [u8]) -> Outcome? {
  match (try printable(line)).cut(' ') {
    ("done", payload) => :done(payload else "")
    ("failed", payload) => :failed(payload else "")
    else => none
  }
}

// With a control character, such as CR, text that's relayed could pass for a line of the relay's.
fn printable(line: [u8]) -> Str? {
  if line.any(byte => byte < ' ') { none } else { line.utf8() }
}

pub fn Reply.line(self) -> Text {
  match self {
    :begun(rank) => "begun {rank}\n"
    :answer(payload) => line_with("answer", payload)
    :finished(payload) => line_with("finished", payload)
    :failed(payload) => line_with("failed", payload)
    :refused(refusal) => "refused {refusal.reason.name} {refusal.service}\n"
    :mistake(mistake) => "error {mistake.name}\n"
  }
}

pub fn Order.line(self) -> Text { line_with("job {@shopper} {@rank}", @payload) }

fn line_with(head: Str, payload: Str) -> Text {
  if payload.is_empty() { "{head}\n" } else { "{head} {payload}\n" }
}
