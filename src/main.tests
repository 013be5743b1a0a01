// These tests run the real main on a simulated network and clock, so a wait takes no time and a
// race can be repeated.
import tasks
import server/scenarios { checkpoint, close, send_sigterm, wait, write_bytes }

fn with_server(scenario: fn()) {
  scenarios.run(main, settings: ["--listen", "127.0.0.1:8090"], scenario)
}

// Sends text on the named connection, which stays open, and returns what arrives soon after.
fn send(connection: Str, text: Str) -> Text {
  write_bytes(connection, text, 200ms).bytes().utf8_lossy()
}

fn receive(connection: Str) -> Text { send(connection, "") }

fn sign_in(name: Str) { expect send(name, "{name}\n").contains("Welcome, {name}.") }

test "a player is asked for a name until they give a free one" with scenarios {
  with_server(() => {
    sign_in("ann")
    expect receive("other") == "THE LAST DICE STANDING\nWhat's your name?\n"
    expect send("other", "two words\n") == "! A name is 1 to 12 letters or digits. What's yours?\n"
    expect send("other", "ANN\r\n") == "! That name is taken. Try another.\n"

    close("ann")
    wait(1s)
    expect send("other", "Ann\r\n").starts_with("Welcome, ann.")
  })
}

test "only one of the clients that ask for a name at once gets it" with scenarios {
  with_server(() => {
    replies = simulate(only: [], () => tasks.map_index(3, i => send("client-{i}", "ann\n")))
    expect replies.count(reply => reply.contains("Welcome")) == 1
  })
}

test "a bad line is refused, and only quit ends the connection" with scenarios {
  with_server(() => {
    sign_in("ann")
    expect send("ann", "\ndance\n") == "! I don't understand that. Try 'help'.\n"
    expect send("ann", "{"x".repeat(5000)}\n") == "! That line is too long.\n"
    expect send("ann", "help\n").starts_with("Commands:")

    reply = write_bytes("ann", "quit\nhelp\n", 1s)
    expect reply.bytes() == "Goodbye.\n"
    expect reply.is_closed()
  })
}

test "a shutdown doesn't wait for an idle player" with scenarios {
  with_server(() => {
    sign_in("ann")
    since = checkpoint()
    send_sigterm()
    expect since.exit_codes() == [0]
    expect checkpoint().at - since.at < 1000
    expect receive("ann") == "The server is shutting down.\n"
  })
}

test "players meet at a table, which closes when the last one goes" with scenarios {
  with_server(() => {
    for name in ["ann", "bob"] { sign_in(name) }
    expect send("ann", "leave\n").starts_with("! You aren't at a table.")
    expect send("ann", "join den\n").starts_with("ann sits down. At the table: ann.\n")
    expect send("ann", "join attic\n").starts_with("! You're at a table already.")
    expect send("bob", "tables\n") == "Tables with a free seat:\n  den: ann\n"

    _ = send("bob", "join den\n")
    expect receive("ann") == "bob sits down. At the table: ann, bob.\n"
    close("ann")
    expect receive("bob") == "ann leaves the table.\n"
    expect send("bob", "leave\ntables\n").starts_with("bob leaves the table.\nNo table has")
  })
}

test "when seven players rush for a table, six get a seat" with scenarios {
  with_server(() => {
    replies = simulate(only: [], () => tasks.map_index(7, i => send("p{i}", "p{i}\njoin den\n")))
    expect replies.count(reply => reply.contains("sits down")) == 6
    expect replies.count(reply => reply.contains("! That table is full.")) == 1
  })
}

test "a long list of tables is cut short" with scenarios {
  with_server(() => {
    for i in 10..33 { _ = send("p{i}", "p{i}\njoin t{i}\n") }
    expect send("p10", "tables\n").ends_with("  t29: p29\n  and 3 more\n")
  })
}
