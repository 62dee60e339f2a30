// What the scripts use to start the built relay and talk to it.
import exec
import net
import settings
import tasks
import server/listener { Connection }

pub const max_line_size = 16 << 10

pub fn token(role: Str) -> Text { "a-test-token-for-{role}" }

pub fn confirm(holds: Bool, what: Str) {
  if not holds { panic("expected that {what}") }
}

pub fn read_to_end(stream: net.Conn) -> Text {
  var text = ""
  while stream.next() is some(bytes) { text.add(bytes.utf8_lossy()) }

  text
}

pub data Relay { process: exec.Child, port: net.Port }

// Runs the relay, which PROGRAM names, on the free port in PORT. `arguments` are as on a command
// line, `memory` is a limit such as "512M", and `log` is where its standard error goes.
pub fn launch_relay(arguments: Str, memory: Str?, log: exec.Stdio) -> Relay {
  program = Env.get("PROGRAM") else panic("PROGRAM isn't set")
  port = settings.port("PORT") else panic("PORT isn't set")
  words = "--listen 127.0.0.1:{port} {arguments}".words().map(word => "{word}")
  command = exec.any_program(program, words)
  tokens = ["shopper", "worker", "report"].map(role => "{role}:{token(role)}").join(",")
  var env: List<exec.Variable> = [exec.Variable { name: "TOKENS", value: tokens }]
  if memory is some(limit) {
    env.push(exec.Variable { name: "STET_MEMORY", value: limit })
  }

  start = exec.Start { output: :pipe, error: log, env }
  :started(process) = exec.start(command, start) else panic("the relay didn't start")
  Relay { process, port }
}

// Returns once the relay listens.
pub fn start_relay(arguments: Str, memory: Str? = none) -> Relay {
  relay = launch_relay(arguments, memory, :inherit)
  confirm(Exec.stream(relay.process, :output)?.next() is not none, "the relay listens")
  relay
}

pub fn Relay.stop(self) {
  confirm(exec.stop(@process, :term, 10s) is :exited(0), "the relay stops cleanly")
}

// One connection to the relay, which closes when this is dropped. `reader` buffers its input.
pub data Caller { socket: net.Conn, reader: Connection }

fn Relay.connect(self) -> Caller {
  socket = net.connect("127.0.0.1", @port)
  reader = listener.wrap_outgoing(socket.id(), 60s)
  Caller { socket, reader }
}

// Greets the relay, and returns its reply along with the caller.
pub fn Relay.dial(self, role: Str, name: Str) -> (Caller, Text) {
  var caller = @connect()
  reply = caller.exchange("{role} {token(role)} {name}")
  (caller, reply)
}

// A worker's name is its service. It isn't ready until it says so.
pub fn Relay.sign_in(self, role: Str, name: Str) -> Caller {
  (caller, reply) = @dial(role, name)
  confirm(reply == "welcome", "a {role} is welcome")
  caller
}

pub fn Relay.report(self) -> Text {
  caller = @connect()
  caller.send("report {token("report")}\n")
  caller.read_to_end()
}

pub fn Relay.wait_for_report(self, part: Str) {
  while not @report().contains(part) {
    confirm(tasks.sleep(10ms) is :woke, "the report shows {part}")
  }
}

pub fn Caller.send(self, text: Str) { @socket.add(text.bytes) }

pub fn Caller.read_line(edit self) -> Text { @reader.read_line(2 * max_line_size).utf8_lossy() }

pub fn Caller.read_to_end(self) -> Text { @reader.buffered().utf8_lossy() + read_to_end(@socket) }

// Sends one line, and returns the next that arrives.
pub fn Caller.exchange(edit self, line: Str) -> Text {
  @send("{line}\n")
  @read_line()
}

pub fn Caller.begin(edit self, journey: Str) {
  confirm(@exchange("begin {journey}").starts_with("begun "), "a visit begins")
}

pub fn Caller.close_sending_side(self) { Net.shutdown(@socket) }

// Runs `scene` while each service has `count` workers, who answer each job with its text. Those of
// `slow_service` take 100 ms over it.
pub fn Relay.with_workers<T, E>(
  self,
  services: [Text],
  count: Size = 1,
  slow_service: Str = "",
  scene: fn() -> T fails E,
) -> T {
  tasks.cancel_when(
    () => {
      for service in services {
        @wait_for_report("service {service} cutoff=0 workers={count} ")
      }

      scene()
    },
    () => tasks.each_index(services.size * count, n => {
      service = services[n % services.size]
      @work(service, is_slow: service == slow_service) catch _ {
        confirm(tasks.is_canceled(), "a worker stays connected")
      }
    }),
  )
}

fn Relay.work(self, service: Str, is_slow: Bool) {
  var worker = @sign_in("worker", service)
  loop {
    job = worker.exchange("ready")
    outcome = match job.words().list() {
      ["job", _, _] => "done\n"
      ["job", _, _, text] => "done {text}\n"
      else => panic("expected a job")
    }

    if is_slow { _ = tasks.sleep(100ms) }
    worker.send(outcome)
  }
}
