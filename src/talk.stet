// Handles one connection, whose first line says who has dialed in.
import net
import shared_state
import tasks
import server/auth_throttle
import server/config
import server/listener { Connection }
import ./ids { ShopperId }
import ./protocol { max_line_size }
import ./rank { Period, group_at }
import ./relay { Shared }

// A shopper may take a while between two steps.
const shopper_idle_timeout = 15m

// A bad line closes the connection, since the client may be speaking some other protocol.
const bad_line = "bye bad_line\n"

pub const options: listener.Options = listener.Options {
  shutdown_timeout: 4s,
  limits: tasks.Limits { cpu: :per_slice(10s), memory: (1 << 20) + 16 * max_line_size },
  files_per_connection: 0,
}

// However a connection ends, its session is dropped, and that removes it from the relay.
unique type ShopperSession { id: ShopperId } cleanup remove_shopper(id)

fn remove_shopper(id: ShopperId) {
  shared_state.change(Shared, (state, _) => state.remove_shopper(id))
}

pub fn handle_connection(edit connection: Connection, tokens: config.Tokens, rotate_every: Period) {
  connection.mark_idle()
  line = connection.read_line(max_line_size)
  greeting = protocol.parse_greeting(line) else return connection.send(bad_line)
  match auth_throttle.verify_token_text(connection.socket, greeting.token, tokens) {
    :valid(name) if name == greeting.role.token_name() => {}
    :valid(_) | :invalid => return connection.send("bye denied\n")
    :try_later => return connection.send("bye try_later\n")
  }

  match greeting.role {
    :shopper(name) => serve_shopper(edit connection, name, rotate_every)
  }
}

fn serve_shopper(edit connection: Connection, name: Str, rotate_every: Period) {
  session = ShopperSession {
    id: shared_state.change(Shared, (state, _) => state.add_shopper(name)),
  }

  connection.idle_timeout = shopper_idle_timeout
  connection.send("welcome\n")
  loop {
    connection.mark_idle()
    line = connection.read_line(max_line_size)
    command = protocol.parse_shopper_command(line) else return connection.send(bad_line)
    group = group_at(name, Clock.now(), rotate_every)
    reply = match command {
      :begin(journey) =>
        shared_state.change(Shared, (state, _) => state.begin(session.id, journey, group))
    }

    connection.send(reply.line())
  }
}

// The listener calls this whenever a connection ends, unless handle_connection returned normally.
pub fn send_goodbye(socket: net.Conn, reason: listener.EndReason) {
  word = match reason {
    :full => "full"
    :idle => "idle"
    :too_long => "too_long"
    :draining => "shutting_down"
    :stopped(_) | :closed | :aborted => return
  }

  _ = Net.write(socket, "bye {word}\n")
}
