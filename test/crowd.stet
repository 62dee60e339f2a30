// Queues thousands of requests at the built relay. A scene with so many would be too slow.
import exec
import net
import tasks
import ./client { confirm, exchange, read_report, sign_in, start_relay }

const crowd_size = 7000

fn ask_for_cart(port: net.Port, name: Str) -> Text {
  socket = net.connect("127.0.0.1", port)
  var connection = sign_in(socket, "shopper", name)
  confirm(exchange(edit connection, "begin browse").starts_with("begun "), "a visit begins")
  exchange(edit connection, "ask cart")
}

fn wait_for_report(port: net.Port, part: Str) {
  while not read_report(port).contains(part) {
    confirm(tasks.sleep(10ms) is :woke, "the report shows {part}")
  }
}

fn main() {
  (server, port) = start_relay(["--max-delay", "30s", "browse:1:cart"])
  (_, replies) = tasks.all(
    () => {
      socket = net.connect("127.0.0.1", port)
      _ = sign_in(socket, "worker", "cart")
      wait_for_report(port, " waiting={crowd_size} ")
    },
    () => {
      wait_for_report(port, " workers=1 ")
      tasks.map_index(crowd_size, n => ask_for_cart(port, "shopper-{n}"))
    },
  )

  confirm(replies.all(reply => reply == "refused no_workers cart"), "the whole queue is refused")
  confirm(read_report(port).contains(" workers=0 idle=0 waiting=0 "), "the worker is gone")
  confirm(exec.stop(server, :term, 10s) is :exited(0), "the relay stops cleanly")
}
