// These tests run the real main on a simulated network and clock, so a wait takes no time and a
// race can be repeated.
import tasks
import server/scenarios { checkpoint, close, send_sigterm, wait, write_bytes }

fn with_server(scenario: fn()) {
  scenarios.run(main, settings: ["--listen", "127.0.0.1:8090"], scenario)
}

// Sends text on the named connection, which stays open, and returns what arrives soon after.
fn send(connection: Str, text: Str) -> Text {
  write_bytes(connection, text, 200ms).bytes().utf8_lossy()
}

fn receive(connection: Str) -> Text { send(connection, "") }

fn sign_in(name: Str) { expect send(name, "{name}\n").contains("Welcome, {name}.") }

test "a player is asked for a name until they give a free one" with scenarios {
  with_server(() => {
    sign_in("ann")
    expect receive("other") == "THE LAST DICE STANDING\nWhat's your name?\n"
    expect send("other", "two words\n") == "! A name is 1 to 12 letters or digits. What's yours?\n"
    expect send("other", "ANN\r\n") == "! That name is taken. Try another.\n"

    close("ann")
    wait(1s)
    expect send("other", "Ann\r\n").starts_with("Welcome, ann.")
  })
}

test "only one of the clients that ask for a name at once gets it" with scenarios {
  with_server(() => {
    replies = simulate(only: [], () => tasks.map_index(3, i => send("client-{i}", "ann\n")))
    expect replies.count(reply => reply.contains("Welcome")) == 1
  })
}

test "a bad line is refused, and only quit ends the connection" with scenarios {
  with_server(() => {
    sign_in("ann")
    expect send("ann", "\ndance\n") == "! I don't understand that. Try 'help'.\n"
    expect send("ann", "{"x".repeat(5000)}\n") == "! That line is too long.\n"
    expect send("ann", "help\n").starts_with("Commands:")

    reply = write_bytes("ann", "quit\nhelp\n", 1s)
    expect reply.bytes() == "Goodbye.\n"
    expect reply.is_closed()
  })
}

test "a shutdown doesn't wait for an idle player" with scenarios {
  with_server(() => {
    sign_in("ann")
    since = checkpoint()
    send_sigterm()
    expect since.exit_codes() == [0]
    expect checkpoint().at - since.at < 1000
    expect receive("ann") == "The server is shutting down.\n"
  })
}
