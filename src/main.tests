// These tests run the real main on a simulated network and clock, so a wait takes no time and a
// race can be repeated.
import sim
import tasks
import server/scenarios { checkpoint, close, run_command, send_sigterm, wait, write_bytes }
import ./scenes/clients {
  back_line, ending_in, example_move, match_with_ed, name_has_seat, no_such_code, offer_to_ed,
  play_to_standings, play_to_the_end, receive, say_to_both, seat_ann_and_ed, seat_at, send, sign_in,
  start_game, time_of_last_reply, wait_until, with_flags, with_program, with_server,
}

test "a shutdown doesn't wait for an idle player" with scenarios {
  with_server(() => {
    sign_in("ann")
    since = checkpoint()
    send_sigterm()
    expect since.exit_codes() == [0]
    expect checkpoint().at - since.at < 1000
    expect receive("ann") == "The server is shutting down.\n"
  })
}

test "a shutdown doesn't wait for a move, and tells the players nothing else" with scenarios {
  with_flags("--pause 0s", () => {
    _ = offer_to_ed()
    _ = receive("ed")
    since = checkpoint()
    send_sigterm()
    expect since.exit_codes() == [0]
    expect checkpoint().at - since.at < 1000
    for name in ["ann", "ed"] {
      reply = write_bytes(name, "", 200ms)
      expect reply.bytes() == "The server is shutting down.\n" and reply.is_closed()
    }
  })
}

test "a missing or bad option is named, and the server doesn't start" with scenarios {
  (flags, option) = each(
    ("", "--listen"),
    ("--listen 127.0.0.1:8091 --turn-time 0s", "--turn-time"),
    ("--listen 127.0.0.1:8091 --idle-time 0s", "--idle-time"),
    ("--listen 127.0.0.1:8091 --pause -1s", "--pause"),
  )

  with_server(() => {
    refused = run_command(flags)
    expect refused.exit_code == 2 and refused.stdout == ""
    expect refused.stderr.lines()[0].contains(option)
  })
}

test "a pause may be as long as the turn time, but no longer" with scenarios {
  flags = each("--pause 3s --turn-time 2s", "--turn-time 999ms", "--pause 121s")
  with_flags("--pause 2s --turn-time 2s", () => {
    sign_in("ann")
    refused = run_command("--listen 127.0.0.1:8091 {flags}")
    expect refused.exit_code == 2 and refused.stdout == ""
    expect refused.stderr.contains("--pause can't be longer than --turn-time")
  })
}

shared port Jam = Switch { set, is_on }

type Switch { on: Bool = false }

fn Switch.set(edit self, on: Bool) { @on = on }

fn Switch.is_on(self) -> Bool { @on }

// Stands in for a bug in a game: while the jam is on, rolling a die panics.
type JammingDice {}

JammingDice is Random {
  fn below(self, n: Int) -> Int {
    if Jam.is_on() and n == 6 { panic("the dice are jammed") }
    Random.below(n)
  }

  forward bytes
}

fn main_with_jamming_dice() -> u8 {
  with Random = JammingDice {} { main() }
}

test "a panic ends only the game that it's in" with scenarios, Jam = Switch {} {
  sim.allow_panics(1)
  with_program(main_with_jamming_dice, "", () => {
    start_game()
    seat_at("attic", ["cy", "di", "ed", "flo"])
    _ = send("cy", "start\n")
    _ = send("ed", "leave\n")
    close("flo")
    for name in ["cy", "di"] { _ = receive(name) }

    since = checkpoint()
    Jam.set(true)
    wait(5s)
    Jam.set(false)
    for name in ["cy", "di"] {
      expect receive(name) == "The game can't go on.\n\nType 'start' to play again, or 'leave'.\n"
    }

    expect since.was_logged("was abandoned") and since.exit_codes() == []
    expect receive("ann") == ""
    expect send("di", "tables\n") == "Tables with a free seat:\n  attic: cy, di\n"
    expect send("di", "look\n") == "At the table: cy, di.\n"
    sign_in("flo")
    expect send("di", "start\n").contains("di starts the game")
    for transcript in play_to_the_end(["ann", "bob", "cy", "di"]) {
      expect transcript.contains("Winner: ")
    }
  })
}

// The first table of standings in this text, with its title.
fn standings_in(heard: Str) -> Text {
  lines = (heard.cut_text("STANDINGS").1 else panic("there are no standings")).lines()
  end = lines[1..].find_where(line => not line.starts_with("  ")) else lines.size - 1
  "STANDINGS{lines[..end + 1].join("\n")}\n"
}

type Chips = Decimal(2)

// The result, judgment and luck in a player's row of the first table in this text.
fn figures(heard: Str, name: Str) -> List<Chips> {
  rows = (heard.cut_text("judgment  +").1 else panic("there's no table")).lines()
  row = rows.first_where(line => line.starts_with("  {name} ")) else panic("{name} has no row")
  row.words().list().last_items(3).filter_map(word => Chips.read(word.trim_prefix("+")))
}

// Checks that a player's last standing is the sum of their figures in these games' reckonings.
fn expect_totals(games: [Text], name: Str) {
  standing = figures(standings_in(games[games.size - 1]), name)
  expect standing == List.filled_by(3, i => games.sum(game => figures(game, name)[i]))
}

test "a match moves the seats round, adds up the results and gives three titles" with scenarios {
  with_flags("--pause 0s", () => {
    seat_ann_and_ed()
    var heard = send("ann", "bot\nmatch\n")
    var games = List<Text>()
    for order in [["ann", "ed", "ada-bot"], ["ed", "ada-bot", "ann"], ["ada-bot", "ann", "ed"]] {
      game = play_to_standings(["ann", "ed"])[0]
      heard.add(game)
      games.push(game)
      expect heard.contains("""
        Game {games.size} of 3.
          {order[0].pad_end(7)}  100 chips  1-17, 52-68
          {order[1].pad_end(7)}  100 chips  18-34, 69-84
          {order[2].pad_end(7)}  100 chips  35-51, 85-100
        """)

      first_trade = game.cut_text("edge\n").1?.words().list() else panic("no deed was cut")
      expect first_trade[1] == order[0] and first_trade[5] == order[1]
      expect standings_in(game).starts_with("STANDINGS after {games.size} of 3 games\n")
      for name in order { expect_totals(games, name) }
      if games.size < 3 {
        expect game.ends_with("\n> Type 'ready' for game {games.size + 1} of 3.\n")
        _ = send("ed", "ready\n")
        heard.add(send("ann", "ready\n"))
      }
    }

    ending = games[2].lines().last_items(6).map(line => Text(line.cut(':').0))
    expect ending[..5] == ["", "Match winner", "Match judgment", "Match luck", ""]
    expect ending[5] == "Type 'start' to play again, or 'leave'."
    expect not games[2].contains("'ready'")
    expect heard.count("Match winner") == 1 and heard.count("type 'back ") == 1
    expect send("ann", "look\n") == "At the table: ann, ed, ada-bot.\n"
  })
}

const no_break = "! You only need 'ready' between the games of a match.\n"

test "a match needs two players and 2 to 12 games, and a single game isn't one" with scenarios {
  with_flags("--pause 0s", () => {
    sign_in("ann")
    expect send("ann", "match\nstandings\n").count("! You aren't at a table.") == 2
    expect send("ann", "join den\nmatch 2\n").contains("! A game needs two players.")
    _ = send("ann", "bot\n")
    expect send("ann", "match 0\nmatch 1\nmatch 13\n") == "! A match has 2 to 12 games.\n".repeat(3)
    expect send("ann", "standings\n") == "! No match is going on. Type 'match'.\n"
    expect send("ann", "ready\n") == no_break

    var heard = send("ann", "start\nmatch\nstandings\n")
    expect heard.contains("! A game is going on") and heard.contains("! No match is going on.")
    heard.add(play_to_the_end(["ann"])[0])
    for word in ["Game 1 of", "STANDINGS", "Match", "ready"] { expect not heard.contains(word) }
  })
}

test "a match's length is checked before anything else" with scenarios {
  with_flags("--pause 0s", () => {
    _ = offer_to_ed()
    _ = receive("ed")
    sign_in("dee")
    expect send("dee", "match 13\n") == "! A match has 2 to 12 games.\n"
    expect send("ann", "match two\n") == "! A match has 2 to 12 games.\n"
    expect send("dee", "match 2\n") == "! You aren't at a table. Type 'join' and a table's name.\n"
    expect send("ann", "match 2\n") == "! A game is going on at that table.\n"
    expect receive("ed") == ""
  })
}

test "standings only change at a reckoning, and each match's begin from nothing" with scenarios {
  with_flags("--pause 0s", () => {
    _ = send("ann", "ann\njoin den\nbot\n")
    for _ in 0..2 {
      expect send("ann", "match 2\nstandings\n")
        .contains("\nNo game of this match has finished yet.\n")
      first = play_to_standings(["ann"])[0]
      for name in ["ann", "ada-bot"] { expect_totals([first], name) }

      var heard = send("ann", "ready\n")
      while not heard.contains("THE RECKONING") {
        heard = send("ann", "standings\n{example_move(heard)}")
        expect heard.contains("THE RECKONING") or standings_in(heard) == standings_in(first)
      }

      expect send("ann", "standings\n").starts_with("! No match is going on.")
    }
  })
}

test "a panic ends a match with no titles, and the table is in the order of joining again"
    with scenarios, Jam = Switch {} {
  sim.allow_panics(1)
  with_program(main_with_jamming_dice, "", () => {
    back = back_line(send("ann", "ann\njoin den\nbot\nbot\nmatch\n"))
    _ = play_to_standings(["ann"])
    expect send("ann", "ready\n").contains("Game 2 of 3.")
    Jam.set(true)
    wait(5s)
    expect receive("ann") == "The game can't go on.\n\nType 'start' to play again, or 'leave'.\n"
    expect send("ann", "standings\n").starts_with("! No match is going on.")
    expect send("ann", "tables\n").ends_with("  den: ann, ada-bot, blaise-bot\n")
    expect send("new", back).ends_with(no_such_code)
  })
}

test "a break ends when everyone is ready, and the table stays closed until then" with scenarios {
  with_flags("--pause 0s", () => {
    _ = match_with_ed(3)
    expect send("ann", "ready\n").ends_with(no_break)
    standings = standings_in(play_to_standings(["ann", "ed"])[0])
    expect send("ann", "ready\n") == "ann is ready.\n" and receive("ed") == "ann is ready.\n"
    expect send("ann", "ready\n".repeat(50)) == "! You're ready already.\n".repeat(50)
    expect send("ann", "look\n") == "{standings}Waiting for ed.\n"

    game_is_on = "! A game is going on at that table.\n"
    expect send("ann", "bot\nstart\nmatch\n") == game_is_on.repeat(3)
    expect send("ann", "cut 60\ntake late\n") == "! The next game hasn't begun.\n".repeat(2)
    expect send("cy", "cy\ntables\n").contains("No table has a free seat.")
    expect send("cy", "join den\n") == game_is_on
    expect receive("ed") == ""

    expect send("ed", "look\n") == "{standings}Waiting for ed.\n> Type 'ready' for game 2 of 3.\n"
    expect send("ed", "ready\nlook\n").starts_with("""
      ed is ready.

      Game 2 of 3.
        ed   100 chips  1-25, 51-75
        ann  100 chips  26-50, 76-100
      100 dice left.
      """)

    // Nobody is still ready in the next break.
    _ = play_to_standings(["ann", "ed"])
    expect send("ann", "look\n").contains("\nWaiting for ann, ed.\n")
  })
}

test "a break lasts one turn time, whoever drops and returns, and nobody idles out" with scenarios {
  with_flags("--pause 0s --turn-time 3s --idle-time 2s", () => {
    back = match_with_ed(3)

    // Both are silent, and the turn clock plays the game.
    var heard = ""
    while not heard.contains("STANDINGS") { heard = receive("ann") }
    start = time_of_last_reply()
    for time in [1s, 2s] {
      wait_until(start, time)
      close("ed")
      expect send("ed", back).ends_with(
        "name?\nWelcome back, ed.\n{standings_in(heard)}Waiting for ed, ann.\n> Type 'ready' for game 2 of 3.\n"
      )
    }

    wait_until(start, 2600ms)
    expect receive("ann") == "ed has lost the connection.\ned is back.\n".repeat(2)
    wait_until(start, 3100ms)
    for name in ["ann", "ed"] {
      news = receive(name)
      expect news.starts_with("\nGame 2 of 3.\n") and not news.contains("'back ")
    }
  })
}

test "being ready lasts through a drop, and a break doesn't wait for whoever drops" with scenarios {
  with_flags("--pause 0s", () => {
    back = match_with_ed(2)
    _ = play_to_standings(["ann", "ed"])
    _ = send("ed", "ready\n")
    close("ed")
    expect send("ed", back).ends_with("\nWaiting for ann.\n")
    expect send("ed", "ready\n") == "! You're ready already.\n"

    close("ann")
    expect receive("ed").starts_with("ann has lost the connection.\n\nGame 2 of 2.\n")
  })
}

test "a bot that has taken over carries on into the next game, until its player is back"
    with scenarios {
  with_flags("--pause 0s --turn-time 3s", () => {
    back = match_with_ed(3)
    close("ed")
    expect play_to_standings(["ann"])[0].count("A bot will play for ed") == 1
    expect send("other", "ed\n").ends_with(name_has_seat)

    var heard = send("ann", "ready\n")
    expect heard.starts_with("ann is ready.\n\nGame 2 of 3.\n  ed   100 chips  1-25, 51-75\n")
    wait(300ms)
    heard.add(receive("ann"))
    expect heard.contains("\ned cuts 51-75:\n") and not heard.contains("A bot will play")

    expect send("ed", back).contains("Welcome back, ed.")
    rest = play_to_standings(["ann", "ed"])[1]
    expect rest.contains("> Your choice") and rest.contains("> Your cut, for ann.")
    for name in ["ann", "ed"] { _ = send(name, "ready\n") }
    last = play_to_standings(["ann", "ed"])[1]
    expect last.contains("Match winner: ")
    expect send("other", back) == ending_in(last)
  })
}

test "a bot plays out a match for someone who leaves, and they take no title" with scenarios {
  line = each("leave\n", "quit\n")
  with_flags("--pause 0s", () => {
    back = match_with_ed(2)
    first = play_to_standings(["ann", "ed"])[0]
    _ = send("ann", "ready\n")
    _ = send("ed", line)
    close("ed")
    expect receive("ann")
      .starts_with("ed leaves the table.\nA bot will play out ed's hand.\n\nGame 2 of 2.\n")
    expect send("ann", "standings\n").contains("  ed (left)  ")
    expect send("ed", back).ends_with(no_such_code)
    expect send("ed", "ed\njoin den\n").ends_with("! A game is going on at that table.\n")

    last = play_to_standings(["ann"])[0]
    expect standings_in(last).contains("  ed (left)  ")
    for name in ["ann", "ed"] { expect_totals([first, last], name) }
    for title in ["winner", "judgment", "luck"] { expect last.contains("\nMatch {title}: ann (") }
    expect send("ann", "look\n") == "At the table: ann.\n" and receive("ed") == ""
  })
}

test "a table closes when its last person leaves in a break" with scenarios {
  with_flags("--pause 0s", () => {
    _ = send("ann", "ann\njoin den\nbot\nmatch\n")
    _ = play_to_standings(["ann"])
    expect send("ann", "leave\njoin den\n")
      .starts_with("ann leaves the table.\nann sits down. At the table: ann.\n")
  })
}

test "a match is played out with everyone absent, and has no breaks" with scenarios {
  turn_time = each(1s, 5m)
  with_flags("--pause 0s --turn-time {turn_time}", () => {
    back = back_line(send("ann", "ann\njoin den plum\nbot\nmatch 2\n"))
    close("ann")
    wait(turn_time - 500ms)
    expect send("cy", "cy\njoin den\n").ends_with("! That table is private.\n")

    wait(1m)
    expect send("ann", back).contains("\nSTANDINGS after 2 of 2 games\n")
    expect send("ann", "ann\njoin den\n").contains("ann sits down. At the table: ann.\n")
    expect send("cy", "tables\n") == "Tables with a free seat:\n  den: ann\n"
  })
}

test "readies that race a quit and the clock begin just one game" with scenarios {
  delay = each(0s, 2700ms, 2800ms, 2900ms)
  with_flags("--pause 0s --turn-time 3s", () => {
    seat_at("den", ["ann", "ed", "cy"])
    _ = send("ann", "match\n")
    while not receive("ann").contains("STANDINGS") {}
    wait(delay)
    lines = ["ready\nready\n", "ready\nready\n", "quit\n"]
    names = ["ann", "ed", "cy"]
    replies = simulate(only: [], () => tasks.map_index(3, i => send(names[i], lines[i])))

    wait(4s)
    heard = replies[0] + receive("ann")
    (in_break, in_game) = heard.cut_text("\nGame 2 of 3.\n  ed ")
    expect in_break.count("ann is ready.") <= 1 and in_break.count("ed is ready.") <= 1
    expect in_game?.contains("is ready.") == false and heard.count("\nGame ") == 1
  })
}

test "talk only reaches those who are at the table at the time" with scenarios {
  with_flags("--pause 0s", () => {
    seat_ann_and_ed()
    _ = send("cy", "cy\njoin pub\n")
    sign_in("dee")
    say_to_both("ann", "Good luck, Ed!")
    expect receive("cy") == "" and receive("dee") == ""
    expect send("dee", "help\n").contains("\n  say TEXT  ")

    heard = send("dee", "join den\nlook\n")
    expect heard.ends_with("\nAt the table: ann, ed, dee.\n") and not heard.contains("Good luck")
    _ = send("ed", "leave\n")
    expect send("ann", "say Bye\n").ends_with("ed leaves the table.\nann says: Bye\n")
    expect receive("ed") == ""
  })
}

test "what's said keeps its capitals and inner spaces, and may fill a line" with scenarios {
  with_flags("--pause 0s", () => {
    seat_ann_and_ed()
    _ = send("ann", "  SAY   Café,  anyone?  \r\n")
    expect receive("ed") == "ann says: Café,  anyone?\n"
    say_to_both("ed", "> Your cut")
    say_to_both("ed", "x".repeat(252))
    expect send("ed", "say {"x".repeat(253)}\n") == "! That line is too long.\n"
    expect receive("ann") == ""

    _ = send("ed", "say {"🎲".repeat(63)}\r")
    _ = send("ed", "\n")
    expect receive("ann") == "ed says: {"🎲".repeat(63)}\n"

    // The first is what bad bytes are decoded as, and the rest aren't control characters.
    say_to_both("ann", "\u{fffd} \u{200d} \u{200f} \u{a0}")
  })
}

test "a refused say gets one reply, and nobody else is told" with scenarios {
  with_flags("--pause 0s", () => {
    seat_ann_and_ed()
    for line in ["say\n", "say   \n"] {
      expect send("ann", line) == "! Type 'say' and then what you want to say.\n"
    }

    // The last four are U+009B, half of a character, a surrogate and an overlong newline.
    odd_bytes: List<List<u8>> = [
      ['\t'],
      [0x1b],
      ['\r'],
      [0xff],
      [0],
      [0x7f],
      [0xc2, 0x9b],
      [0xc3],
      [0xed, 0xa0, 0x80],
      [0xc0, 0x8a],
    ]

    for odd in odd_bytes {
      expect write_bytes("ann", concat(["say a", odd, "b\n"]), 200ms).bytes()
        == "! You can only say UTF-8 text, with no tabs or other control characters.\n"
    }

    sign_in("dee")
    expect send("dee", "say hello\n")
      == "! You aren't at a table. Type 'join' and a table's name.\n"
    expect receive("ed") == ""
    say_to_both("ann", "Still here")
  })
}

test "a remark can't break its line or reorder it, and so pass for someone else's" with scenarios {
  with_server(() => {
    seat_ann_and_ed()
    for odd in ["\u{2028}", "\u{2029}", "\u{202a}", "\u{202e}", "\u{2066}", "\u{2069}"] {
      expect send("ann", "say hi{odd}ed says: I resign\n")
        == "! You can only say UTF-8 text, with no tabs or other control characters.\n"
      expect receive("ed") == ""
    }

    for harmless in ["\u{200d}", "\u{200f}", "\u{2027}", "\u{202f}"] {
      say_to_both("ann", "hi{harmless}ed says: I resign")
    }
  })
}

test "talk changes no offer, repeats no prompt and buys no time" with scenarios {
  with_flags("--pause 0s --turn-time 3s", () => {
    _ = offer_to_ed()
    start = time_of_last_reply()
    _ = receive("ed")
    position = send("ed", "look\n")
    wait_until(start, 1s)
    say_to_both("ed", "take early")
    wait_until(start, 2s)
    say_to_both("ann", "hurry up")
    expect send("ed", "look\n") == position

    wait_until(start, 2700ms)
    expect receive("ann") == ""
    wait_until(start, 3200ms)
    expect receive("ann").starts_with("ed is out of time, so a coin chooses.\n")
  })
}

test "saying ready isn't being ready" with scenarios {
  with_flags("--pause 0s", () => {
    _ = match_with_ed(2)
    _ = play_to_standings(["ann", "ed"])
    _ = send("ann", "ready\n")
    _ = receive("ed")
    say_to_both("ed", "ready")
    expect send("ann", "look\n").ends_with("\nWaiting for ed.\n")
    expect send("ed", "ready\n").starts_with("ed is ready.\n\nGame 2 of 2.\n")
  })
}

test "bots don't answer, and someone who is absent never reads what was said" with scenarios {
  with_flags("--pause 0s", () => {
    seat_ann_and_ed()
    back = back_line(send("ed", "bot\nstart\n"))
    close("ed")
    expect receive("ann").ends_with("ed has lost the connection.\n")
    expect send("ann", "say are you there?\n") == "ann says: are you there?\n"
    wait(5s)
    expect receive("ann") == ""

    heard = send("ed", back)
    expect heard.contains("Welcome back, ed.") and not heard.contains("are you there")
    expect receive("ann") == "ed is back.\n"
    say_to_both("ed", "sorry")
  })
}

test "people who talk at once all read the same lines, each under its speaker's name"
    with scenarios {
  with_server(() => {
    names = ["ann", "ed", "cy"]
    seat_at("den", names)
    for name in names { _ = receive(name) }
    heard = simulate(only: [], () => tasks.map(names, name => {
      send(name, "say {name} 1\nsay {name} 2\n") + receive(name)
    }))

    expect heard[0].lines().size == 6 and heard.all(text => text == heard[0])
    for name in names {
      expect heard[0].lines().filter(line => line.starts_with(name)).join("\n")
        == "{name} says: {name} 1\n{name} says: {name} 2"
    }
  })
}

test "someone who keeps talking can't get a slow reader disconnected" with scenarios {
  with_server(() => {
    seat_ann_and_ed()

    // Ann's link is slower than ed's, so she reads none of this until it's over.
    for _ in 0..50 { _ = send("ed", "say {"x".repeat(252)}\n".repeat(40)) }
    expect not receive("ann").contains("You fell too far behind.")
    expect send("ann", "look\n") == "At the table: ann, ed.\n"
  })
}

test "a player may say 4,096 bytes at once and then 100 a second, whatever the others say"
    with scenarios {
  with_server(() => {
    seat_ann_and_ed()
    remark = "x".repeat(246)
    (line, sent) = ("say {remark}\n", "ed says: {remark}\n")
    refusal = "! You're talking too fast. Try again in a few seconds.\n"
    expect sent.size == 256
    start = checkpoint().at
    expect send("ed", line.repeat(20)) == sent.repeat(16) + refusal.repeat(4)
    expect receive("ann") == sent.repeat(16)
    say_to_both("ann", remark)

    expect send("ed", "leave\njoin den\n{line}").ends_with(refusal)
    wait_until(start, 2400ms)
    expect send("ed", line) == refusal
    wait_until(start, 2700ms)
    expect send("ed", line.repeat(2)) == sent + refusal
  })
}

test "someone who sits down again on a new connection gets their own allowance back"
    with scenarios {
  with_flags("--pause 0s", () => {
    seat_ann_and_ed()
    remark = "x".repeat(246)
    expect send("ed", "say {remark}\n".repeat(16)) == "ed says: {remark}\n".repeat(16)
    _ = send("ed", "quit\n")
    expect send("again", "ed\njoin den\nsay {remark}\n")
      .ends_with("! You're talking too fast. Try again in a few seconds.\n")

    expect send("cy", "cy\njoin den\nsay {remark}\n").ends_with("cy says: {remark}\n")
    heard = receive("ann")
    expect heard.count("ed says: ") == 16 and heard.ends_with("cy says: {remark}\n")
  })
}

// The lines that use up an allowance for talk, to the last few bytes.
fn flat_out() -> Text {
  sizes = List.filled(17, 252) + [128, 64, 32, 16, 8, 1, 1]
  sizes.map(size => "say {"x".repeat(size)}\n").join("")
}

test "a stranger who swaps names through the last seat can't silence a player who hasn't spoken"
    with scenarios {
  with_server(() => {
    _ = send("ann", "ann\njoin den\n")
    for name in ["bo", "cy", "di", "ed"] { _ = send(name, "{name}\njoin den\nsay hi\n") }
    strangers = ["m1", "m2"]
    for name in strangers { sign_in(name) }

    remark = "x".repeat(252)
    start = checkpoint().at
    for turn in 0..14 {
      stranger = strangers[turn % 2]
      wait_until(start, 530ms * turn)
      expect send(stranger, "join den\n{flat_out()}").starts_with("{stranger} sits down.")
      if turn == 4 { _ = send("ann", "say {remark}\n".repeat(15)) }
      if turn == 13 { _ = send("ann", "say Shall we play a match?\n") }
      wait_until(start, 530ms * turn + 400ms)
      expect send(stranger, "{flat_out()}leave\n").ends_with("{stranger} leaves the table.\n")
    }

    heard = receive("bo")
    expect heard.count("ann says: {remark}\n") == 15
    expect heard.contains("ann says: Shall we play a match?\n")
    expect send("ann", "look\n").ends_with("\nAt the table: ann, bo, cy, di, ed.\n")
  })
}
