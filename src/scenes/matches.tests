// Matches: starting one, its standings and breaks, and people who drop or leave during it.
import tasks
import server/scenarios { close, wait }
import ./clients {
  back_line, ending_in, example_move, match_with_ed, name_has_seat, no_such_code, offer_to_ed,
  play_to_standings, play_to_the_end, receive, seat_ann_and_ed, seat_at, send, sign_in,
  time_of_last_reply, wait_until, with_flags,
}

const no_break = "! You only need 'ready' between the games of a match.\n"

type Chips = Decimal(2)

// The first table of standings in this text, with its title.
fn standings_in(heard: Str) -> Text {
  lines = (heard.cut_text("STANDINGS").1 else panic("there are no standings")).lines()
  end = lines[1..].find_where(line => not line.starts_with("  ")) else lines.size - 1
  "STANDINGS{lines[..end + 1].join("\n")}\n"
}

// The result, judgment and luck in a player's row of the first table in this text.
fn figures(heard: Str, name: Str) -> List<Chips> {
  rows = (heard.cut_text("judgment  +").1 else panic("there's no table")).lines()
  row = rows.first_where(line => line.starts_with("  {name} ")) else panic("{name} has no row")
  row.words().list().last_items(3).filter_map(word => Chips.read(word.trim_prefix("+")))
}

// Checks that a player's last standing is the sum of their figures in these games' reckonings.
fn expect_totals(games: [Text], name: Str) {
  standing = figures(standings_in(games[games.size - 1]), name)
  expect standing == List.filled_by(3, i => games.sum(game => figures(game, name)[i]))
}

test "a match needs two players and 2 to 12 games, and a single game isn't one" with scenarios {
  with_flags("--pause 0s", () => {
    sign_in("ann")
    expect send("ann", "match\nstandings\n").count("! You aren't at a table.") == 2
    expect send("ann", "join den\nmatch 2\n").contains("! A game needs two players.")
    _ = send("ann", "bot\n")
    expect send("ann", "match 0\nmatch 1\nmatch 13\n") == "! A match has 2 to 12 games.\n".repeat(3)
    expect send("ann", "standings\n") == "! No match is going on. Type 'match'.\n"
    expect send("ann", "ready\n") == no_break

    var heard = send("ann", "start\nmatch\nstandings\n")
    expect heard.contains("! A game is going on") and heard.contains("! No match is going on.")
    heard.add(play_to_the_end(["ann"])[0])
    for word in ["Game 1 of", "STANDINGS", "Match", "ready"] { expect not heard.contains(word) }
  })
}

test "a match's length is checked before anything else" with scenarios {
  with_flags("--pause 0s", () => {
    _ = offer_to_ed()
    _ = receive("ed")
    sign_in("dee")
    expect send("dee", "match 13\n") == "! A match has 2 to 12 games.\n"
    expect send("ann", "match two\n") == "! A match has 2 to 12 games.\n"
    expect send("dee", "match 2\n") == "! You aren't at a table. Type 'join' and a table's name.\n"
    expect send("ann", "match 2\n") == "! A game is going on at that table.\n"
    expect receive("ed") == ""
  })
}

test "a match moves the seats round, adds up the results and gives three titles" with scenarios {
  with_flags("--pause 0s", () => {
    seat_ann_and_ed()
    var heard = send("ann", "bot\nmatch\n")
    var games = List<Text>()
    for order in [["ann", "ed", "ada-bot"], ["ed", "ada-bot", "ann"], ["ada-bot", "ann", "ed"]] {
      game = play_to_standings(["ann", "ed"])[0]
      heard.add(game)
      games.push(game)
      expect heard.contains("""
        Game {games.size} of 3.
          {order[0].pad_end(7)}  100 chips  1-17, 52-68
          {order[1].pad_end(7)}  100 chips  18-34, 69-84
          {order[2].pad_end(7)}  100 chips  35-51, 85-100
        """)

      first_trade = game.cut_text("edge\n").1?.words().list() else panic("no deed was cut")
      expect first_trade[1] == order[0] and first_trade[5] == order[1]
      expect standings_in(game).starts_with("STANDINGS after {games.size} of 3 games\n")
      for name in order { expect_totals(games, name) }
      if games.size < 3 {
        expect game.ends_with("\n> Type 'ready' for game {games.size + 1} of 3.\n")
        _ = send("ed", "ready\n")
        heard.add(send("ann", "ready\n"))
      }
    }

    ending = games[2].lines().last_items(6).map(line => Text(line.cut(':').0))
    expect ending[..5] == ["", "Match winner", "Match judgment", "Match luck", ""]
    expect ending[5] == "Type 'start' to play again, or 'leave'."
    expect not games[2].contains("'ready'")
    expect heard.count("Match winner") == 1 and heard.count("type 'back ") == 1
    expect send("ann", "look\n") == "At the table: ann, ed, ada-bot.\n"
  })
}

test "standings only change at a reckoning, and each match's begin from nothing" with scenarios {
  with_flags("--pause 0s", () => {
    _ = send("ann", "ann\njoin den\nbot\n")
    for _ in 0..2 {
      expect send("ann", "match 2\nstandings\n")
        .contains("\nNo game of this match has finished yet.\n")
      first = play_to_standings(["ann"])[0]
      for name in ["ann", "ada-bot"] { expect_totals([first], name) }

      var heard = send("ann", "ready\n")
      while not heard.contains("THE RECKONING") {
        heard = send("ann", "standings\n{example_move(heard)}")
        expect heard.contains("THE RECKONING") or standings_in(heard) == standings_in(first)
      }

      expect send("ann", "standings\n").starts_with("! No match is going on.")
    }
  })
}

test "a break ends when everyone is ready, and the table stays closed until then" with scenarios {
  with_flags("--pause 0s", () => {
    _ = match_with_ed(3)
    expect send("ann", "ready\n").ends_with(no_break)
    standings = standings_in(play_to_standings(["ann", "ed"])[0])
    expect send("ann", "ready\n") == "ann is ready.\n" and receive("ed") == "ann is ready.\n"
    expect send("ann", "ready\n".repeat(50)) == "! You're ready already.\n".repeat(50)
    expect send("ann", "look\n") == "{standings}Waiting for ed.\n"

    game_is_on = "! A game is going on at that table.\n"
    expect send("ann", "bot\nstart\nmatch\n") == game_is_on.repeat(3)
    expect send("ann", "cut 60\ntake late\n") == "! The next game hasn't begun.\n".repeat(2)
    expect send("cy", "cy\ntables\n").contains("No table has a free seat.")
    expect send("cy", "join den\n") == game_is_on
    expect receive("ed") == ""

    expect send("ed", "look\n") == "{standings}Waiting for ed.\n> Type 'ready' for game 2 of 3.\n"
    expect send("ed", "ready\nlook\n").starts_with("""
      ed is ready.

      Game 2 of 3.
        ed   100 chips  1-25, 51-75
        ann  100 chips  26-50, 76-100
      100 dice left.
      """)

    // Nobody is still ready in the next break.
    _ = play_to_standings(["ann", "ed"])
    expect send("ann", "look\n").contains("\nWaiting for ann, ed.\n")
  })
}

test "a break lasts one turn time, whoever drops and returns, and nobody idles out" with scenarios {
  with_flags("--pause 0s --turn-time 3s --idle-time 2s", () => {
    back = match_with_ed(3)

    // Both are silent, and the turn clock plays the game.
    var heard = ""
    while not heard.contains("STANDINGS") { heard = receive("ann") }
    start = time_of_last_reply()
    for time in [1s, 2s] {
      wait_until(start, time)
      close("ed")
      expect send("ed", back).ends_with(
        "name?\nWelcome back, ed.\n{standings_in(heard)}Waiting for ed, ann.\n> Type 'ready' for game 2 of 3.\n"
      )
    }

    wait_until(start, 2600ms)
    expect receive("ann") == "ed has lost the connection.\ned is back.\n".repeat(2)
    wait_until(start, 3100ms)
    for name in ["ann", "ed"] {
      news = receive(name)
      expect news.starts_with("\nGame 2 of 3.\n") and not news.contains("'back ")
    }
  })
}

test "being ready lasts through a drop, and a break doesn't wait for whoever drops" with scenarios {
  with_flags("--pause 0s", () => {
    back = match_with_ed(2)
    _ = play_to_standings(["ann", "ed"])
    _ = send("ed", "ready\n")
    close("ed")
    expect send("ed", back).ends_with("\nWaiting for ann.\n")
    expect send("ed", "ready\n") == "! You're ready already.\n"

    close("ann")
    expect receive("ed").starts_with("ann has lost the connection.\n\nGame 2 of 2.\n")
  })
}

test "readies that race a quit and the clock begin just one game" with scenarios {
  delay = each(0s, 2700ms, 2800ms, 2900ms)
  with_flags("--pause 0s --turn-time 3s", () => {
    seat_at("den", ["ann", "ed", "cy"])
    _ = send("ann", "match\n")
    while not receive("ann").contains("STANDINGS") {}
    wait(delay)
    lines = ["ready\nready\n", "ready\nready\n", "quit\n"]
    names = ["ann", "ed", "cy"]
    replies = simulate(only: [], () => tasks.map_index(3, i => send(names[i], lines[i])))

    wait(4s)
    heard = replies[0] + receive("ann")
    (in_break, in_game) = heard.cut_text("\nGame 2 of 3.\n  ed ")
    expect in_break.count("ann is ready.") <= 1 and in_break.count("ed is ready.") <= 1
    expect in_game?.contains("is ready.") == false and heard.count("\nGame ") == 1
  })
}

test "a bot that has taken over carries on into the next game, until its player is back"
    with scenarios {
  with_flags("--pause 0s --turn-time 3s", () => {
    back = match_with_ed(3)
    close("ed")
    expect play_to_standings(["ann"])[0].count("A bot will play for ed") == 1
    expect send("other", "ed\n").ends_with(name_has_seat)

    var heard = send("ann", "ready\n")
    expect heard.starts_with("ann is ready.\n\nGame 2 of 3.\n  ed   100 chips  1-25, 51-75\n")
    wait(300ms)
    heard.add(receive("ann"))
    expect heard.contains("\ned cuts 51-75:\n") and not heard.contains("A bot will play")

    expect send("ed", back).contains("Welcome back, ed.")
    rest = play_to_standings(["ann", "ed"])[1]
    expect rest.contains("> Your choice") and rest.contains("> Your cut, for ann.")
    for name in ["ann", "ed"] { _ = send(name, "ready\n") }
    last = play_to_standings(["ann", "ed"])[1]
    expect last.contains("Match winner: ")
    expect send("other", back) == ending_in(last)
  })
}

test "a match is played out with everyone absent, and has no breaks" with scenarios {
  turn_time = each(1s, 5m)
  with_flags("--pause 0s --turn-time {turn_time}", () => {
    back = back_line(send("ann", "ann\njoin den plum\nbot\nmatch 2\n"))
    close("ann")
    wait(turn_time - 500ms)
    expect send("cy", "cy\njoin den\n").ends_with("! That table is private.\n")

    wait(1m)
    expect send("ann", back).contains("\nSTANDINGS after 2 of 2 games\n")
    expect send("ann", "ann\njoin den\n").contains("ann sits down. At the table: ann.\n")
    expect send("cy", "tables\n") == "Tables with a free seat:\n  den: ann\n"
  })
}

test "a bot plays out a match for someone who leaves, and they take no title" with scenarios {
  line = each("leave\n", "quit\n")
  with_flags("--pause 0s", () => {
    back = match_with_ed(2)
    first = play_to_standings(["ann", "ed"])[0]
    _ = send("ann", "ready\n")
    _ = send("ed", line)
    close("ed")
    expect receive("ann")
      .starts_with("ed leaves the table.\nA bot will play out ed's hand.\n\nGame 2 of 2.\n")
    expect send("ann", "standings\n").contains("  ed (left)  ")
    expect send("ed", back).ends_with(no_such_code)
    expect send("ed", "ed\njoin den\n").ends_with("! A game is going on at that table.\n")

    last = play_to_standings(["ann"])[0]
    expect standings_in(last).contains("  ed (left)  ")
    for name in ["ann", "ed"] { expect_totals([first, last], name) }
    for title in ["winner", "judgment", "luck"] { expect last.contains("\nMatch {title}: ann (") }
    expect send("ann", "look\n") == "At the table: ann.\n" and receive("ed") == ""
  })
}

test "a table closes when its last person leaves in a break" with scenarios {
  with_flags("--pause 0s", () => {
    _ = send("ann", "ann\njoin den\nbot\nmatch\n")
    _ = play_to_standings(["ann"])
    expect send("ann", "leave\njoin den\n")
      .starts_with("ann leaves the table.\nann sits down. At the table: ann.\n")
  })
}
