// What the scripts use to start the built relay and talk to it.
import exec
import net
import settings
import tasks
import server/listener { Connection }

pub const max_line_size = 16 << 10

pub fn token(role: Str) -> Text { "a-test-token-for-{role}" }

pub fn confirm(holds: Bool, what: Str) {
  if not holds { panic("expected that {what}") }
}

pub fn exchange(edit connection: Connection, line: Str) -> Text {
  connection.send("{line}\n")
  connection.read_line(2 * max_line_size).utf8_lossy()
}

pub fn sign_in(socket: net.Conn, role: Str, name: Str) -> Connection {
  var connection = listener.wrap_outgoing(socket.id(), 60s)
  confirm(
    exchange(edit connection, "{role} {token(role)} {name}") == "welcome",
    "a {role} is welcome",
  )
  connection
}

pub fn read_to_end(socket: net.Conn) -> Text {
  var text = ""
  while socket.next() is some(bytes) { text.add(bytes.utf8_lossy()) }

  text
}

pub fn read_report(port: net.Port) -> Text {
  socket = net.connect("127.0.0.1", port)
  socket.add("report {token("report")}\n".bytes)
  read_to_end(socket)
}

pub fn wait_for_report(port: net.Port, part: Str) {
  while not read_report(port).contains(part) {
    confirm(tasks.sleep(10ms) is :woke, "the report shows {part}")
  }
}

// Runs the relay, which PROGRAM names, on the free port in PORT. `memory` is a limit such as
// "512M", and `log` is where its standard error goes.
pub fn launch_relay(arguments: [Text], memory: Str?, log: exec.Stdio) -> (exec.Child, net.Port) {
  program = Env.get("PROGRAM") else panic("PROGRAM isn't set")
  port = settings.port("PORT") else panic("PORT isn't set")
  listen: List<Text> = ["--listen", "127.0.0.1:{port}"]
  command = exec.any_program(program, listen + arguments)
  tokens = ["shopper", "worker", "report"].map(role => "{role}:{token(role)}").join(",")
  var env: List<exec.Variable> = [exec.Variable { name: "TOKENS", value: tokens }]
  if memory is some(limit) {
    env.push(exec.Variable { name: "STET_MEMORY", value: limit })
  }

  start = exec.Start { output: :pipe, error: log, env }
  :started(server) = exec.start(command, start) else panic("the relay didn't start")
  (server, port)
}

// Returns once the relay listens.
pub fn start_relay(arguments: [Text], memory: Str? = none) -> (exec.Child, net.Port) {
  (server, port) = launch_relay(arguments, memory, :inherit)
  confirm(Exec.stream(server, :output)?.next() is not none, "the relay listens")
  (server, port)
}
