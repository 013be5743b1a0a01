// Codes: how they take a seat back, that they stay secret, and the endings that they show.
import tasks
import server/scenarios { close, wait }
import ./clients {
  back_line, ending_in, expect_closed, name_has_seat, no_such_code, offer_to_ed, play_to_the_end,
  receive, say_to_both, seat_ann_and_ed, seat_at, send, sign_in, with_flags,
}

// Waits for the end of a game or a match, and returns all that this connection was sent.
fn watch_to_the_end(connection: Str) -> Text {
  var heard = ""
  while not heard.contains("play again") { heard.add(receive(connection)) }
  heard
}

test "a dropped player takes their seat back with their code" with scenarios {
  with_flags("--pause 0s", () => {
    back = offer_to_ed()
    _ = receive("ed")
    position = send("ed", "look\n")
    close("ed")
    expect receive("ann") == "ed has lost the connection.\n"

    expect send("new", "ed\n").ends_with(name_has_seat)
    expect send("new", each("back ed\n", "back ?!\n", "{back.trim()}0\n")) == no_such_code
    expect send("new", back.upper_ascii()) == "Welcome back, ed.\n{position}"
    expect receive("ann") == "ed is back.\n"
    expect send("new", "take early\n").starts_with("ed takes places 51-60.")
  })
}

test "a name or a code that's typed at the wrong time points the way to the seat" with scenarios {
  with_flags("--pause 0s", () => {
    seat_ann_and_ed()
    sign_in("dee")
    _ = receive("new")
    expect send("new", "ed\n") == "! That name is taken. Try another.\n"
    anns = back_line(send("ann", "start\n"))
    eds = back_line(receive("ed"))
    close("ed")
    expect receive("ann").ends_with("ed has lost the connection.\n")

    for name in ["ed", "ann"] { expect send("new", "{name}\n") == name_has_seat }
    expect send("new", "dee\n") == "! That name is taken. Try another.\n"
    expect send("new", eds).starts_with("Welcome back, ed.\n")
    expect receive("ann") == "ed is back.\n"

    after_name = "! That only works in place of a name, on a new connection.\n"
    for line in [anns, "back nonsense\n"] { expect send("dee", line) == after_name }
    expect receive("ann") == ""
    expect send("ann", anns.upper_ascii()) == after_name
    expect send("ann", "cut 60\n").starts_with("ann cuts 51-75:")
  })
}

test "a code takes a seat from a connection that still seems alive" with scenarios {
  with_flags("--pause 0s", () => {
    back = offer_to_ed()
    _ = receive("ed")
    _ = send("ed", each("", "take la", "x".repeat(300)))
    expect send("new", back).contains("Welcome back, ed.\n")
    expect_closed("ed", "Your seat was taken back from another connection.\n")

    wait(10s)
    expect receive("ann") == "ed is back.\n"
    expect send("new", "take early\n").starts_with("ed takes places 51-60.")
  })
}

test "when several connections race for a seat, just one is left with it" with scenarios {
  with_flags("--pause 0s", () => {
    back = offer_to_ed()
    clients = ["ed", "second", "third"]
    lines: List<Text> = ["{"look\n".repeat(20)}take late\n", back, back]
    heard = simulate(only: [], () => tasks.map_index(3, i => send(clients[i], lines[i])))

    expect heard.count(text => text.ends_with("from another connection.\n")) == 2

    // The first connection's move only counts if it came before the others.
    wait(5s)
    news = receive("ann")
    expect news.count("ed is back.") == 2 and not news.contains("lost the connection")
    expect news.cut_text("ed is back.").1?.contains("ed takes") == false
  })
}

test "a seat can be taken back three times in ten seconds" with scenarios {
  with_flags("--pause 0s", () => {
    back = offer_to_ed()
    for client in ["first", "second", "third"] {
      expect send(client, back).contains("Welcome back")
    }

    expect receive("ann").ends_with("ed is back.\n".repeat(3))

    refusal = "! That seat has been taken back too often. Try again in a few seconds.\n"
    expect send("fourth", back).ends_with("name?\n{refusal}")
    wait(8s)
    expect send("fourth", back.repeat(5)) == refusal.repeat(5)
    expect receive("ann") == ""
    expect send("third", "look\n").contains("> Your choice")

    wait(2s)
    expect send("fourth", back).starts_with("Welcome back")
  })
}

test "a lone player can return to their game, until they give up the seat" with scenarios {
  with_flags("--pause 0s", () => {
    back = back_line(send("ann", "ann\njoin den\nbot\nstart\n"))
    _ = receive("ann")
    position = send("ann", "look\n")
    expect position.contains("> Your cut")
    close("ann")
    wait(1s)
    expect send("ann", back).ends_with("name?\nWelcome back, ann.\n{position}")

    _ = send("ann", each("quit\n", "leave\n"))
    expect send("new", back).ends_with(no_such_code)
    expect send("new", "cy\njoin den\n").contains("cy sits down. At the table: cy.\n")
  })
}

test "nobody can say a code while it works" with scenarios {
  with_flags("--pause 0s", () => {
    back = offer_to_ed()
    _ = receive("ed")
    code = back.trim().trim_prefix("back ")
    remark = each("{code}", "type 'back {code}'.", "é{code.upper_ascii()}é", "x{code}x")
    for name in ["ed", "ann"] {
      expect send(name, "say {remark}\n")
        == "! That has a seat's code in it, which has to stay secret.\n"
    }

    say_to_both("ed", code[1..])
    _ = send("ed", "leave\n")
    expect send("ann", "say {remark}\n").contains("\nann says: {remark}\n")
  })
}

test "a code can't be said at another table either, until it's spent" with scenarios {
  with_flags("--pause 0s", () => {
    code = offer_to_ed().trim().trim_prefix("back ")
    seat_at("pub", ["cy", "dee"])
    _ = receive("cy")
    expect send("cy", "say {code}\n")
      == "! That has a seat's code in it, which has to stay secret.\n"
    expect receive("dee") == ""

    _ = send("ed", "leave\n")
    expect send("cy", "say {code}\n") == "cy says: {code}\n"
    expect receive("dee") == "cy says: {code}\n"
  })
}

test "a code is spent when its game ends, and the next game has a new one" with scenarios {
  is_absent = each(true, false)
  with_flags("--pause 0s --turn-time 3s", () => {
    back = offer_to_ed()
    if is_absent { close("ed") }
    heard = if is_absent { play_to_the_end(["ann"]) } else { play_to_the_end(["ann", "ed"]) }
    expect send("new", back).ends_with(ending_in(heard[0]))

    if is_absent {
      expect send("ed", "ed\njoin den\n").contains("ed sits down.")
    }

    next = back_line(send("ed", "start\n"))
    expect send("new", back) == ending_in(heard[0])
    expect send("new", next).starts_with("Welcome back, ed.")
  })
}

test "a code shows how its game ended, as often as it's asked, and takes nothing" with scenarios {
  with_flags("--pause 0s --turn-time 200ms", () => {
    seat_at("den", ["ann", "ed", "cy"])
    anns = back_line(send("ann", "start\n"))
    cys = back_line(send("cy", "leave\n"))
    eds = back_line(receive("ed"))
    close("ed")
    ending = ending_in(watch_to_the_end("ann"))
    expect ending.lines().last_items(2)[0].starts_with("Best luck: ")

    for connection in ["new", "other"] { _ = receive(connection) }
    for _ in 0..2 { expect send("new", eds) == ending }
    expect send("new", eds.upper_ascii().repeat(5)) == ending.repeat(5)
    expect send("new", "ed\n").starts_with("Welcome, ed.")
    expect send("new", "look\n").starts_with("! You aren't at a table.")
    expect send("other", anns) == ending
    expect send("other", cys) == no_such_code
    expect send("ann", "look\n") == "At the table: ann.\n"
    expect send("ann", "say {eds}") == "ann says: {eds}"

    next = back_line(send("ann", "bot\nstart\n"))
    expect send("other", anns) == ending
    second = ending_in(watch_to_the_end("ann"))
    expect send("other", anns) == ending
    expect send("other", next) == second and second != ending
  })
}

test "a match's code shows its last reckoning, its standings and its titles" with scenarios {
  with_flags("--pause 0s --turn-time 200ms", () => {
    back = back_line(send("ann", "ann\njoin den\nbot\nmatch 2\n"))
    close("ann")
    wait(1m)
    _ = receive("new")
    ending = send("new", back)
    expect ending.starts_with("That game is over.\nTHE RECKONING\n")
    expect ending.count("THE RECKONING") == 1 and ending.count("STANDINGS") == 1
    expect ending.contains("\n\nSTANDINGS after 2 of 2 games\n")

    // The bot has the first seat in game 2, so it makes the first cut.
    expect ending.cut_text("edge\n").1?.words().get(1) == "ada-bot"
    expect ending.lines().last_items(4).map(line => line.cut(':').0)
      == ["Match winner", "Match judgment", "Match luck", "What's your name?"]
  })
}

test "a code that races the end of its game gets either the seat or the ending" with scenarios {
  with_flags("--pause 0s --turn-time 200ms", () => {
    seat_ann_and_ed()
    back = back_line(send("ed", "start\n"))
    close("ed")
    var heard = ""
    while not heard.contains("leaving 0 dice") and not heard.contains("last die standing") {
      heard.add(receive("ann"))
    }

    replies = simulate(only: [], () => tasks.map_index(3, i => {
      wait(200ms * i)
      send("ed{i}", back)
    }))

    if not heard.contains("play again") { heard.add(watch_to_the_end("ann")) }
    ending = ending_in(heard)
    for reply in replies {
      expect reply.contains("Welcome back, ed.") != reply.ends_with(ending)
    }

    expect send("last", back).ends_with(ending)
  })
}
