// A single game: starting it, the moves, the bots, leaving it, and the turn clock.
import tasks
import server/scenarios { checkpoint, close, wait }
import ./clients {
  play_to_the_end, receive, seat_ann_and_ed, send, sign_in, start_game, wait_until, with_flags,
  with_server,
}

fn has_decimal(text: Str) -> Bool {
  text.split('.').list()[1..].any(piece => piece.get(0)?.is_digit() else false)
}

test "players who act at once start one game, and latecomers are kept out of it" with scenarios {
  with_server(() => {
    names = ["ann", "bob", "cy"]
    for name in names { sign_in(name) }
    expect send("ann", "join den\nstart\n").contains("! A game needs two players.")
    _ = send("bob", "join den\n")

    lines = ["start\n", "start\n", "join den\n"]
    heard = simulate(only: [], () => tasks.map_index(3, i => send(names[i], lines[i])))
    expect heard[0].count("starts the game") == 1
    expect heard[..2].count(reply => reply.contains("! A game is going on")) == 1
    expect heard[0].contains("  cy ") != heard[2].contains("! A game is going on")
  })
}

test "one player cuts, the other chooses, and nobody can move for another" with scenarios {
  with_server(() => {
    start_game()
    expect send("bob", "cut 80\n") == "! It isn't your turn to cut.\n"
    expect send("ann", "cut 80\n") == "! That place isn't in a deed of yours.\n"
    expect send("ann", "cut 60 early 999\n") == "! You don't have that many chips.\n"
    expect send("ann", "cut 60 early 15\n").ends_with("bob is choosing.\n")
    expect receive("bob").contains("  early: places 51-60 and 15 chips\n  late:  places 61-75\n>")

    expect send("ann", "take late\n") == "! It isn't your turn to choose.\n"
    news = "bob takes places 51-60 and 15 chips. ann keeps places 61-75.\n"
    expect send("bob", "take early\n") == news
    expect receive("ann") == news
    expect send("bob", "look\n").contains("26-50, 51-60, 76-100\n")
  })
}

test "a cut may leave one place in the late part, but not none" with scenarios {
  with_flags("--pause 0s", () => {
    seat_ann_and_ed()
    _ = send("ann", "start\n")
    wait(200ms)
    for name in ["ann", "ed"] { _ = receive(name) }
    expect send("ann", "cut 75\n")
      == "! That place ends its deed, so the late part would be empty.\n"
    expect receive("ed") == ""

    _ = send("ann", "CUT 74 Late 0\n")
    expect receive("ed").starts_with("ann cuts 51-75:\n  early: places 51-74\n  late:  place 75\n>")
  })
}

test "a game shows no expected value until its reckoning, and can be played again" with scenarios {
  with_server(() => {
    start_game()
    for transcript in play_to_the_end(["ann", "bob"]) {
      (during, reckoning) = transcript.cut_text("THE RECKONING")
      expect during.ends_with("No rent is paid.\n\n")
      expect not has_decimal(during) and has_decimal(reckoning else "")
    }

    expect send("ann", "take late\n") == "! No game is going on. Type 'start'.\n"
    expect send("ann", "start\n").contains("  ann  100 chips  1-25, 51-75\n")
  })
}

test "one player can fill a table with bots and play them" with scenarios {
  with_server(() => {
    heard = send("ann", "ann\njoin den\n{"bot\n".repeat(6)}start\n")
    expect heard.count("-bot sits down") == 5 and heard.contains("! That table is full.")
    expect play_to_the_end(["ann"])[0].contains("Winner: ")
    expect send("ann", "leave\ntables\n").contains("No table has a free seat.")
  })
}

test "bots stay for the next game, and none can join during one" with scenarios {
  with_server(() => {
    heard = send("ann", "ann\njoin den\nbot\ncut 60\nstart\nbot\n")
    expect heard.contains("! No game is going on.")
    expect heard.ends_with("! A game is going on at that table.\n")
    _ = play_to_the_end(["ann"])
    expect send("ann", "look\n") == "At the table: ann, ada-bot.\n"
  })
}

test "a bot plays on for someone who leaves, and their name doesn't win the seat back"
    with scenarios {
  with_server(() => {
    start_game()
    _ = send("ann", each("quit\n", "leave\n"))
    close("ann")
    expect receive("bob") == "ann leaves the table.\nA bot will play out ann's hand.\n"
    expect send("ann", "ann\njoin den\ncut 60\n").ends_with(
      "! A game is going on at that table.\n! You aren't at a table. Type 'join' and a table's name.\n"
    )

    wait(1s)
    expect receive("bob").contains("> Your choice")
    expect play_to_the_end(["bob"])[0].contains("Winner: ")
    expect receive("ann") == ""
    expect send("bob", "look\n") == "At the table: bob.\n"
  })
}

test "a game ends when its last person leaves" with scenarios {
  with_server(() => {
    _ = send("ann", "ann\njoin den\nbot\nstart\nleave\n")
    wait(5s)
    expect send("ann", "join den\n").starts_with("ann sits down. At the table: ann.\n")
  })
}

test "a player who stalls is moved for, and other commands don't buy them time" with scenarios {
  with_server(() => {
    start_game()
    wait(115s)
    _ = send("ann", "look\ncut 75\nstart\n")
    expect receive("bob") == ""
    wait(5s)
    expect receive("bob").starts_with(
      "ann is out of time, so a deed is halved.\nann cuts 51-75:\n  early: places 51-63\n"
    )

    wait(115s)
    expect receive("bob") == ""
    wait(5s)
    expect receive("bob").starts_with("bob is out of time, so a coin chooses.\nbob takes places ")
  })
}

test "a game ends even if nobody ever moves" with scenarios {
  with_flags("--turn-time 1s", () => {
    for name in ["ann", "bob"] { _ = send(name, "{name}\njoin den\nstart\n") }
    wait(4m)
    expect receive("ann").contains("Winner: ")
  })
}

test "leaving at the last moment doesn't make a move wait longer" with scenarios {
  with_flags("--turn-time 3s", () => {
    start_game()
    start = checkpoint().at
    _ = send("ann", "cut 60\n")
    wait_until(start, 2800ms)
    _ = send("bob", "leave\n")
    wait_until(start, 3200ms)
    expect receive("ann").contains("bob takes ")
  })
}

test "a choice that races the turn clock and a rival makes just one trade" with scenarios {
  delay = each(2800ms, 2900ms, 3s)
  with_flags("--turn-time 3s", () => {
    start_game()
    _ = send("ann", "cut 60 early 15\n")
    wait(delay)
    lines = "take late\ntake late\n"
    heard = simulate(only: [], () => tasks.map(["ann", "bob"], name => send(name, lines)))

    was_late = heard[1].contains("bob is out of time")
    for news in heard { expect news.count("bob takes ") == 1 }
    expect was_late or heard[1].contains("bob takes places 61-75.")
    expect heard[0].count("! It isn't your turn to choose.") == 2
    expect heard[1].count("! It isn't your turn to choose.") == if was_late { 2 } else { 1 }
  })
}
