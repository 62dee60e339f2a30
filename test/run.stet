// Tries the built relay on real sockets. PROGRAM has its path, and PORT a free port.
import exec
import net
import settings

fn main() {
  program = Env.get("PROGRAM") else panic("PROGRAM isn't set")
  port = settings.port("PORT") else panic("PORT isn't set")
  command = exec.any_program(program, ["--listen", "127.0.0.1:{port}", "buy:9:pay"])
  tokens = exec.Variable { name: "TOKENS", value: "shopper:the-shoppers-test-token" }
  :started(server) = exec.start(command, exec.Start {
    output: :pipe,
    error: :inherit,
    env: [tokens],
  }) else panic("the relay didn't start")

  if Exec.stream(server, :output)?.next() is none { panic("the relay didn't start") }

  shopper = net.connect("127.0.0.1", port)
  shopper.add("shopper the-shoppers-test-token ann\n".bytes)
  if (shopper.next() else []).utf8_lossy() != "welcome\n" { panic("no welcome") }
  if exec.stop(server, :term, 10s) is not :exited(0) { panic("the relay didn't stop cleanly") }
}
