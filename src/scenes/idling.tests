// When a silent client is disconnected, and when it isn't.
import server/scenarios { checkpoint, wait }
import ./clients {
  expect_closed, receive, say_to_both, seat_ann_and_ed, send, sign_in, wait_until, with_flags,
  with_server,
}

test "a waiting player may be silent for half an hour, and a client that gives no name may not"
    with scenarios {
  with_server(() => {
    sign_in("ann")
    _ = receive("stranger")
    wait(29m)
    expect receive("stranger") == "You were silent for too long.\n"
    expect send("ann", "help\n").starts_with("Commands:")

    wait(30m - 2s)
    expect receive("ann") == ""
    wait(2s)
    expect receive("ann") == "You were silent for too long.\n"
  })
}

test "a silent player is disconnected, whatever news they get" with scenarios {
  with_flags("--pause 0s --idle-time 2s", () => {
    start = checkpoint().at
    _ = send("ann", "ann\njoin den\n")
    _ = send("bob", "bob\njoin den\nleave\n")
    wait_until(start, 1600ms)
    expect send("bob", "join den\nleave\n").contains("At the table: ann, bob.")
    expect receive("ann").ends_with("bob leaves the table.\n")

    wait_until(start, 2200ms)
    expect_closed("ann", "You were silent for too long.\n")
    expect send("bob", "tables\n").starts_with("No table has a free seat.")
    expect send("other", "ann\n").contains("Welcome, ann.")
  })
}

test "any line keeps a player connected, even a blank or refused one" with scenarios {
  line = each("", "dance", "leave", "x".repeat(300))
  with_flags("--pause 0s --idle-time 2s", () => {
    sign_in("cy")
    for _ in 0..6 {
      wait(1s)
      expect not send("cy", "{line}\n").contains("silent")
    }

    expect send("cy", "look\n").starts_with("! You aren't at a table.")
  })
}

test "a line that never ends doesn't keep a player connected" with scenarios {
  piece = each("x", "x".repeat(300))
  with_flags("--idle-time 2s", () => {
    start = checkpoint().at
    sign_in("mal")
    for _ in 0..8 { expect send("mal", piece) == "" }
    wait_until(start, 2200ms)
    expect_closed("mal", "You were silent for too long.\n")
  })
}

test "talk keeps its speaker connected, and not its listeners" with scenarios {
  with_flags("--pause 0s --idle-time 3s", () => {
    start = checkpoint().at
    seat_ann_and_ed()
    wait_until(start, 2s)
    say_to_both("ann", "hello")
    wait_until(start, 2800ms)
    expect receive("ed") == ""
    wait_until(start, 3300ms)
    expect_closed("ed", "You were silent for too long.\n")

    wait_until(start, 4s)
    expect send("ann", "say hello\n") == "ed leaves the table.\nann says: hello\n"
    wait_until(start, 5500ms)
    expect send("ann", "look\n") == "At the table: ann.\n"
  })
}

test "silence during a game doesn't count" with scenarios {
  with_flags("--pause 0s --idle-time 2s --turn-time 10s", () => {
    _ = send("ann", "ann\njoin den\nbot\nstart\n")
    wait(5s)
    expect send("ann", "cut 60\n").contains("ann cuts 51-75:")

    // She stays silent, and the turn clock plays the rest of her game.
    while not receive("ann").contains("play again") {}
    wait(1500ms)
    expect receive("ann") == ""
    wait(400ms)
    expect_closed("ann", "You were silent for too long.\n")
  })
}

test "a start that races a silent player's time either keeps them or begins without them"
    with scenarios {
  delay = each(1900ms, 2s, 2100ms, 2200ms)
  with_flags("--idle-time 2s", () => {
    start = checkpoint().at
    _ = send("ann", "ann\njoin den\n")
    wait(1s)  // so that bob's own time doesn't run out
    _ = send("bob", "bob\njoin den\nbot\n")
    wait_until(start, delay)
    heard = simulate(only: [], () => send("bob", "start\n"))

    wait(5s)
    expect heard.contains("bob starts the game")
    expect heard.contains("  ann ") != receive("ann").contains("You were silent")
  })
}
