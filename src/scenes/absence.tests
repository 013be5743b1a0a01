// What a game does while a player's connection is lost. codes.tests has the way back in.
import server/scenarios { checkpoint, close, wait, write_bytes }
import ./clients {
  back_line, name_has_seat, no_such_code, offer_to_ed, play_to_the_end, receive, seat_ann_and_ed,
  send, sign_in, start_game, time_of_last_reply, wait_until, with_flags, with_server,
}

test "a player who stops reading is disconnected, and the others carry on" with scenarios {
  with_server(() => {
    start_game()
    _ = write_bytes("ann", "rules\n".repeat(1000), 0s)
    wait(90s)
    expect receive("bob").starts_with("ann has lost the connection.\n")
    expect play_to_the_end(["bob"])[0].contains("Winner: ")
  })
}

test "a game waits once for a dropped player, and keeps their name until it ends" with scenarios {
  with_flags("--pause 0s --turn-time 3s", () => {
    seat_ann_and_ed()
    _ = send("ann", "start\n")
    wait(200ms)
    start = checkpoint().at
    _ = send("ann", "cut 60\n")
    close("ed")
    expect receive("ann") == "ed has lost the connection.\n"
    expect send("other", "ed\n").ends_with(name_has_seat)

    wait_until(start, 2700ms)
    expect receive("ann") == ""
    wait_until(start, 3200ms)
    expect receive("ann").starts_with("A bot will play for ed until they return.\ned takes ")

    // There are some 25 more turns, so the game would take over a minute if each waited for him.
    rest = play_to_the_end(["ann"])[0]
    expect checkpoint().at - start < 30_000
    expect not rest.contains("A bot will play") and not rest.contains("ed is out of time")
    expect send("ann", "look\n") == "At the table: ann.\n"
    expect send("other", "ed\n").starts_with("Welcome, ed.")
  })
}

test "dropping and returning buys no time" with scenarios {
  with_flags("--pause 0s --turn-time 3s", () => {
    back = offer_to_ed()
    start = time_of_last_reply()
    for time in [1s, 2s] {
      wait_until(start, time)
      close("ed")
      expect send("ed", back).contains("> Your choice")
    }

    wait_until(start, 2700ms)
    expect not receive("ann").contains("ed takes")
    wait_until(start, 3200ms)
    expect receive("ann").starts_with("ed is out of time, so a coin chooses.\n")
  })
}

test "a bot's moves stand, and it stops when the player is back" with scenarios {
  with_flags("--pause 2s --turn-time 10s", () => {
    seat_ann_and_ed()
    back = back_line(send("ed", "start\n"))
    close("ed")
    wait(3s)
    _ = send("ann", "cut 60\n")
    while not receive("ann").ends_with("ed is cutting for ann.\n") {}
    start = time_of_last_reply()

    // The bot was about to cut. He has what's left of the turn time, and no more.
    wait(1s)
    heard = send("ed", back)
    expect heard.contains("> Your cut") and heard.contains("51-60") and heard.contains("61-75")
    wait_until(start, 9700ms)
    expect receive("ann") == "ed is back.\n"
    wait_until(start, 10_200ms)
    expect receive("ann").starts_with("ed is out of time, so a deed is halved.\n")
  })
}

test "a table whose people are all absent plays its game out, and then closes" with scenarios {
  with_server(() => {
    start_game()
    close("ann")
    if each(true, false) { close("bob") } else { _ = send("bob", "quit\n") }
    wait(1m)
    expect send("cy", "cy\njoin den\n").ends_with("! A game is going on at that table.\n")

    wait(6m)
    expect send("cy", "join den\n").starts_with("cy sits down. At the table: cy.\n")
    sign_in("ann")
    expect send("ann", "look\n").starts_with("! You aren't at a table.")
  })
}

test "a leaver's cut still keeps a table from being closed to make room" with scenarios {
  with_server(() => {
    seat_ann_and_ed()
    _ = send("ann", "match 2\n")
    eds = back_line(receive("ed"))
    wait(1s)
    expect send("ann", "cut 60\nleave\n").contains("ann cuts 51-75:")
    close("ed")

    var strangers = List<Text>()
    for i in 1..=1000 {
      strangers.push(back_line(send("s{i}", "s{i}\njoin t{i}\nbot\nmatch 12\n")))
      close("s{i}")
    }

    expect send("first", strangers[0]).ends_with(no_such_code)
    expect send("ed", eds).contains("Welcome back, ed.\n")
    expect send("second", strangers[1]).contains("Welcome back, s2.\n")
  })
}
