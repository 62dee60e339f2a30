// These tests run the real main on a simulated network and clock.
import server/scenarios { checkpoint, send_sigterm, write_bytes }
import ./rank { group_at }

const shopper_token = "the-shoppers-test-token"
const tokens = "TOKENS=shopper:{shopper_token}"

fn with_relay(scene: fn()) {
  scenarios.run(
    main,
    settings: [tokens, "--listen", "127.0.0.1:8090", "buy:9:cart,pay", "browse:1:cart"],
    scene,
  )
}

// Sends text on the named connection, which stays open, and returns what arrives promptly.
fn send(connection: Str, text: Str) -> Text {
  write_bytes(connection, text, 100ms).bytes().utf8_lossy()
}

fn connect_shopper(name: Str) {
  expect send(name, "shopper {shopper_token} {name}\n") == "welcome\n"
}

test "a visit is ranked by its journey's importance and its shopper's group" with scenarios {
  with_relay(() => {
    connect_shopper("ann")
    expect send("ann", "begin steal\n") == "error unknown_journey\n"
    expect send("ann", "begin buy\n") == "begun {9 * 128 + group_at("ann", Clock.now(), 1h)}\n"
    expect send("ann", "begin browse\n") == "error visit_in_progress\n"
  })
}

test "a wrong token closes the connection" with scenarios {
  with_relay(() => {
    reply = write_bytes("eve", "shopper guess eve\nbegin buy\n", 1s)
    expect reply.bytes() == "bye denied\n"
    expect reply.is_closed()
  })
}

test "a bad line closes the connection" with scenarios {
  with_relay(() => {
    connect_shopper("ann")
    reply = write_bytes("ann", "dance\nbegin buy\n", 1s)
    expect reply.bytes() == "bye bad_line\n"
    expect reply.is_closed()

    connect_shopper("bo")
    expect send("bo", "begin {"x".repeat(16 << 10)}\n") == "bye too_long\n"
  })
}

test "a shutdown doesn't wait for an idle shopper" with scenarios {
  with_relay(() => {
    connect_shopper("ann")
    since = checkpoint()
    send_sigterm()
    expect since.exit_codes() == [0]
    expect checkpoint().at - since.at < 1000
  })
}
