// Giving a name, lines that are bad or too long, and the help.
import tasks
import server/scenarios { close, wait, write_bytes }
import ./clients { receive, send, sign_in, with_server }

test "a player is asked for a name until they give a free one" with scenarios {
  with_server(() => {
    sign_in("ann")
    expect receive("other") == "THE LAST DICE STANDING\nWhat's your name?\n"
    expect send("other", "two words\n") == "! A name is 1 to 12 letters or digits. What's yours?\n"
    expect send("other", "ANN\r\n") == "! That name is taken. Try another.\n"

    close("ann")
    wait(1s)
    expect send("other", "Ann\r\n").starts_with("Welcome, ann.")
  })
}

test "only one of the clients that ask for a name at once gets it" with scenarios {
  with_server(() => {
    replies = simulate(only: [], () => tasks.map_index(3, i => send("client-{i}", "ann\n")))
    expect replies.count(reply => reply.contains("Welcome")) == 1
  })
}

test "a bad line is refused, and only quit ends the connection" with scenarios {
  with_server(() => {
    sign_in("ann")
    expect send("ann", "\ndance\n") == "! I don't understand that. Try 'help'.\n"
    expect send("ann", "{"x".repeat(5000)}\n") == "! That line is too long.\n"
    expect send("ann", "help\n").starts_with("Commands:")
    expect send("ann", "rules\n").starts_with("A hundred dice")

    reply = write_bytes("ann", "quit\nhelp\n", 1s)
    expect reply.bytes() == "Goodbye.\n"
    expect reply.is_closed()
  })
}

test "a line may have 256 bytes, and can't be left unfinished" with scenarios {
  with_server(() => {
    sign_in("ann")
    expect send("ann", "{"help".pad_end(256)}\n").starts_with("Commands:")
    expect send("ann", "{"help".pad_end(257)}\n") == "! That line is too long.\n"

    stranger = write_bytes("stranger", "{"bob".pad_end(257)}\n", 1s)
    expect stranger.bytes().ends_with("name?\nThat line is too long.\n") and stranger.is_closed()

    _ = send("ann", each("hel", "x".repeat(5000)))
    wait(55s)
    expect receive("ann") == ""
    wait(10s)
    expect receive("ann") == "You were silent for too long.\n"
  })
}

test "every command that the help lists is understood" with scenarios {
  with_server(() => {
    sign_in("ann")
    for line in send("ann", "help\n").lines()[1..] {
      usage = line.trim().cut_text("  ").0
      reply = send("ann", "{usage}\n")
      expect reply != "" and not reply.contains("I don't understand")
    }
  })
}

test "the help and the rules describe matches" with scenarios {
  with_server(() => {
    sign_in("ann")
    help = send("ann", "help\n")
    for command in ["match", "match N", "ready", "standings"] {
      expect help.contains("\n  {command}  ")
    }

    expect send("ann", "rules\n").contains("\nMATCH  ")
  })
}
