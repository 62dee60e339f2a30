// Handles one connection, whose first line says who has dialed in.
part talk_places, talk_shopper, talk_worker

import net
import shared_state
import tasks
import server/auth_throttle
import server/config
import server/listener { Connection }
import ./ids { ShopperId, WorkerId }
import ./protocol { Order, Reply, ShopperCommand, max_line_size }
import ./rank { Group, Period, group_at }
import ./relay { Shared }

const welcome = "welcome\n"

// A bad line closes the connection, since the client may be speaking some other protocol.
const bad_line = "bye bad_line\n"

const max_pause_in_line = 60s

// The most that a shopper can make the relay hold, which decides how many connections fit. In
// lines, it's 4 for the input that the listener reads ahead, 5 for the replies that it holds back,
// 2 each for the name and for the request or its reply, and 1 for the task. test/small_machine.stet
// tries it.
const memory_per_connection = 14 * max_line_size

// A connection has no memory limit, since a report or a worker's leaving may go through a whole
// queue.
pub const options: listener.Options = listener.Options {
  shutdown_timeout: relay.shutdown_grace + 3s,
  read_timeout: max_pause_in_line,
  queues_new_callers: false,  // No command is heavy, and that line takes no account of rank.
  files_per_connection: 0,
  memory_per_connection,
}

pub fn handle_connection(edit connection: Connection, tokens: config.Tokens, rotate_every: Period) {
  connection.mark_idle()
  line = connection.read_line(max_line_size)
  greeting = protocol.parse_greeting(line) else return connection.send(bad_line)
  match auth_throttle.verify_token_text(connection.socket, greeting.token, tokens) {
    :valid(name) if name == greeting.role.token_name() => {}
    :valid(_) | :invalid => return connection.send("bye denied\n")
    :try_later => return connection.send("bye try_later\n")
  }

  match greeting.role {
    :shopper(name) => serve_shopper(edit connection, name, rotate_every)
    :worker(service) => serve_worker(edit connection, service)
    :report => connection.send(shared_state.read(Shared, state => state.report(Clock.monotonic())))
  }
}

// The listener calls this whenever a connection ends, unless handle_connection returned normally.
pub fn send_goodbye(socket: net.Conn, reason: listener.EndReason) {
  word = match reason {
    :full => "full"
    :idle => "idle"
    :too_long => "too_long"
    :draining => "shutting_down"
    :stopped(_) | :closed | :aborted => return
  }

  _ = Net.write(socket, "bye {word}\n")
}
