// What the scenes share. A scene runs the real main on a simulated network and clock, and knows
// each connection by a name, which is usually its shopper's or its worker's service.
import server/scenarios { close, wait, write_bytes }
import ./helpers { counts_in }
import ./main

pub const shopper_token = "the-shoppers-test-token"
pub const worker_token = "the-workers-test-token"
pub const report_token = "the-reports-test-token"
const tokens = "TOKENS=shopper:{shopper_token},worker:{worker_token},report:{report_token}"

// Arguments and options are written as on a command line, here and below.
pub fn with_arguments(arguments: Str, scene: fn()) {
  settings: List<Str> = [tokens, "--listen", "127.0.0.1:8090"]
  scenarios.run(main.main, settings: settings + arguments.words().list(), scene)
}

pub fn with_relay(options: Str = "", scene: fn()) {
  with_arguments("{options} buy:9:cart,pay browse:1:cart", scene)
}

// As `with_relay`, and each service has a worker, who isn't ready.
pub fn with_workers(options: Str = "", scene: fn()) {
  with_relay(options, () => {
    for service in ["cart", "pay"] { connect_worker(service, is_ready: false) }
    scene()
  })
}

// A purchase has three steps. Each service has a worker, and all but `unready` have said `ready`.
pub fn with_shop(options: Str = "--max-hold 5s", unready: Str = "", scene: fn()) {
  with_arguments("{options} buy:9:cart,stock,payment look:1:cart,stock", () => {
    for service in ["cart", "stock", "payment"] {
      connect_worker(service, is_ready: service != unready)
    }

    scene()
  })
}

// Sends text on the named connection, which stays open, and returns what arrives promptly.
pub fn send(connection: Str, text: Str) -> Text {
  write_bytes(connection, text, 100ms).bytes().utf8_lossy()
}

pub fn receive(connection: Str) -> Text { send(connection, "") }

// Sends a command, whose reply has to come within a tenth of a second of `delay`.
pub fn expect_after(delay: Duration, connection: Str, command: Str, reply: Str) {
  expect write_bytes(connection, command, delay - 100ms).bytes() == ""
  expect write_bytes(connection, "", 200ms).bytes().utf8_lossy() == reply
}

pub fn wait_until(time: MonotonicTime) { wait(time - Clock.monotonic()) }

// Signs in, and returns the relay's reply.
pub fn dial_shopper(name: Str) -> Text { send(name, "shopper {shopper_token} {name}\n") }

// Signs in, and returns the relay's reply. A service's second worker has to name its `connection`.
pub fn dial_worker(service: Str, connection: Str? = none, is_ready: Bool = true) -> Text {
  greeting = "worker {worker_token} {service}\n"
  send(connection else service, if is_ready { "{greeting}ready\n" } else { greeting })
}

pub fn connect_shopper(name: Str) { expect dial_shopper(name) == "welcome\n" }

pub fn connect_worker(service: Str, connection: Str? = none, is_ready: Bool = true) {
  expect dial_worker(service, connection, is_ready) == "welcome\n"
}

// Closes the connection, and gives the close time to cross the network. After a plain `close`, what
// the scene does next could reach the relay first.
pub fn hang_up(connection: Str) {
  close(connection)
  wait(100ms)
}

// Connects a shopper, begins a visit and returns its rank.
pub fn begin(name: Str, journey: Str) -> Int {
  connect_shopper(name)
  send(name, "begin {journey}\n").trim().trim_prefix("begun ").to_int()
    else panic("the visit didn't begin")
}

// Has the service's worker, who is ready, get the shopper's next step as its job.
pub fn start_step(name: Str, service: Str, text: Str = "socks") {
  expect send(name, "ask {service} {text}\n") == ""
  expect receive(service).starts_with("job {name} ")
}

// Has that worker do the step, and returns the shopper's reply.
pub fn take_step(name: Str, service: Str, is_ready_after: Bool = true) -> Text {
  start_step(name, service)
  _ = send(service, if is_ready_after { "done\nready\n" } else { "done\n" })
  receive(name)
}

// Has that worker say no to the step, and returns the time at which it did.
pub fn fail_step(name: Str, service: Str) -> MonotonicTime {
  start_step(name, service, "card one")
  failed_at = Clock.monotonic()
  _ = send(service, "failed declined\nready\n")
  expect receive(name) == "failed declined\n"
  failed_at
}

// Connects a shopper, takes it through the cart and returns its rank.
pub fn get_under_way(name: Str, journey: Str = "buy") -> Int {
  rank = begin(name, journey)
  expect take_step(name, "cart") == "answer\n"
  rank
}

pub fn report() -> Text { send("owner", "report {report_token}\n") }

// Each item is a journey or a service, and then fields that its line has, as in "buy open=1".
pub fn expect_report(expected: [Str]) {
  counts = counts_in(report())
  for item in expected {
    words = item.words().list()
    for word in words[1..] {
      (field, value) = word.cut('=')
      name = "{words[0]} {field}"
      expect (name, counts[name]) == (name, value?.to_int())
    }
  }
}
