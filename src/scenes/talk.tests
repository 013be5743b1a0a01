// `say`: who reads it, what may be said, that it changes no game, and how much may be said.
import tasks
import server/scenarios { checkpoint, close, wait, write_bytes }
import ./clients {
  back_line, match_with_ed, offer_to_ed, play_to_standings, receive, say_to_both, seat_ann_and_ed,
  seat_at, send, sign_in, time_of_last_reply, wait_until, with_flags, with_server,
}

// The lines that use up an allowance for talk, to the last few bytes.
fn flat_out() -> Text {
  sizes = List.filled(17, 252) + [128, 64, 32, 16, 8, 1, 1]
  sizes.map(size => "say {"x".repeat(size)}\n").join("")
}

test "talk only reaches those who are at the table at the time" with scenarios {
  with_flags("--pause 0s", () => {
    seat_ann_and_ed()
    _ = send("cy", "cy\njoin pub\n")
    sign_in("dee")
    say_to_both("ann", "Good luck, Ed!")
    expect receive("cy") == "" and receive("dee") == ""
    expect send("dee", "help\n").contains("\n  say TEXT  ")

    heard = send("dee", "join den\nlook\n")
    expect heard.ends_with("\nAt the table: ann, ed, dee.\n") and not heard.contains("Good luck")
    _ = send("ed", "leave\n")
    expect send("ann", "say Bye\n").ends_with("ed leaves the table.\nann says: Bye\n")
    expect receive("ed") == ""
  })
}

test "bots don't answer, and someone who is absent never reads what was said" with scenarios {
  with_flags("--pause 0s", () => {
    seat_ann_and_ed()
    back = back_line(send("ed", "bot\nstart\n"))
    close("ed")
    expect receive("ann").ends_with("ed has lost the connection.\n")
    expect send("ann", "say are you there?\n") == "ann says: are you there?\n"
    wait(5s)
    expect receive("ann") == ""

    heard = send("ed", back)
    expect heard.contains("Welcome back, ed.") and not heard.contains("are you there")
    expect receive("ann") == "ed is back.\n"
    say_to_both("ed", "sorry")
  })
}

test "people who talk at once all read the same lines, each under its speaker's name"
    with scenarios {
  with_server(() => {
    names = ["ann", "ed", "cy"]
    seat_at("den", names)
    for name in names { _ = receive(name) }
    heard = simulate(only: [], () => tasks.map(names, name => {
      send(name, "say {name} 1\nsay {name} 2\n") + receive(name)
    }))

    expect heard[0].lines().size == 6 and heard.all(text => text == heard[0])
    for name in names {
      expect heard[0].lines().filter(line => line.starts_with(name)).join("\n")
        == "{name} says: {name} 1\n{name} says: {name} 2"
    }
  })
}

test "what's said keeps its capitals and inner spaces, and may fill a line" with scenarios {
  with_flags("--pause 0s", () => {
    seat_ann_and_ed()
    _ = send("ann", "  SAY   Café,  anyone?  \r\n")
    expect receive("ed") == "ann says: Café,  anyone?\n"
    say_to_both("ed", "> Your cut")
    say_to_both("ed", "x".repeat(252))
    expect send("ed", "say {"x".repeat(253)}\n") == "! That line is too long.\n"
    expect receive("ann") == ""

    _ = send("ed", "say {"🎲".repeat(63)}\r")
    _ = send("ed", "\n")
    expect receive("ann") == "ed says: {"🎲".repeat(63)}\n"

    // The first is what bad bytes are decoded as, and the rest aren't control characters.
    say_to_both("ann", "\u{fffd} \u{200d} \u{200f} \u{a0}")
  })
}

test "a refused say gets one reply, and nobody else is told" with scenarios {
  with_flags("--pause 0s", () => {
    seat_ann_and_ed()
    for line in ["say\n", "say   \n"] {
      expect send("ann", line) == "! Type 'say' and then what you want to say.\n"
    }

    // The last four are U+009B, half of a character, a surrogate and an overlong newline.
    odd_bytes: List<List<u8>> = [
      ['\t'],
      [0x1b],
      ['\r'],
      [0xff],
      [0],
      [0x7f],
      [0xc2, 0x9b],
      [0xc3],
      [0xed, 0xa0, 0x80],
      [0xc0, 0x8a],
    ]

    for odd in odd_bytes {
      expect write_bytes("ann", concat(["say a", odd, "b\n"]), 200ms).bytes()
        == "! You can only say UTF-8 text, with no tabs or other control characters.\n"
    }

    sign_in("dee")
    expect send("dee", "say hello\n")
      == "! You aren't at a table. Type 'join' and a table's name.\n"
    expect receive("ed") == ""
    say_to_both("ann", "Still here")
  })
}

test "a remark can't break its line or reorder it, and so pass for someone else's" with scenarios {
  with_server(() => {
    seat_ann_and_ed()
    for odd in ["\u{2028}", "\u{2029}", "\u{202a}", "\u{202e}", "\u{2066}", "\u{2069}"] {
      expect send("ann", "say hi{odd}ed says: I resign\n")
        == "! You can only say UTF-8 text, with no tabs or other control characters.\n"
      expect receive("ed") == ""
    }

    for harmless in ["\u{200d}", "\u{200f}", "\u{2027}", "\u{202f}"] {
      say_to_both("ann", "hi{harmless}ed says: I resign")
    }
  })
}

test "talk changes no offer, repeats no prompt and buys no time" with scenarios {
  with_flags("--pause 0s --turn-time 3s", () => {
    _ = offer_to_ed()
    start = time_of_last_reply()
    _ = receive("ed")
    position = send("ed", "look\n")
    wait_until(start, 1s)
    say_to_both("ed", "take early")
    wait_until(start, 2s)
    say_to_both("ann", "hurry up")
    expect send("ed", "look\n") == position

    wait_until(start, 2700ms)
    expect receive("ann") == ""
    wait_until(start, 3200ms)
    expect receive("ann").starts_with("ed is out of time, so a coin chooses.\n")
  })
}

test "saying ready isn't being ready" with scenarios {
  with_flags("--pause 0s", () => {
    _ = match_with_ed(2)
    _ = play_to_standings(["ann", "ed"])
    _ = send("ann", "ready\n")
    _ = receive("ed")
    say_to_both("ed", "ready")
    expect send("ann", "look\n").ends_with("\nWaiting for ed.\n")
    expect send("ed", "ready\n").starts_with("ed is ready.\n\nGame 2 of 2.\n")
  })
}

test "a player may say 4,096 bytes at once and then 100 a second, whatever the others say"
    with scenarios {
  with_server(() => {
    seat_ann_and_ed()
    remark = "x".repeat(246)
    (line, sent) = ("say {remark}\n", "ed says: {remark}\n")
    refusal = "! You're talking too fast. Try again in a few seconds.\n"
    expect sent.size == 256
    start = checkpoint().at
    expect send("ed", line.repeat(20)) == sent.repeat(16) + refusal.repeat(4)
    expect receive("ann") == sent.repeat(16)
    say_to_both("ann", remark)

    expect send("ed", "leave\njoin den\n{line}").ends_with(refusal)
    wait_until(start, 2400ms)
    expect send("ed", line) == refusal
    wait_until(start, 2700ms)
    expect send("ed", line.repeat(2)) == sent + refusal
  })
}

test "someone who sits down again on a new connection gets their own allowance back"
    with scenarios {
  with_flags("--pause 0s", () => {
    seat_ann_and_ed()
    remark = "x".repeat(246)
    expect send("ed", "say {remark}\n".repeat(16)) == "ed says: {remark}\n".repeat(16)
    _ = send("ed", "quit\n")
    expect send("again", "ed\njoin den\nsay {remark}\n")
      .ends_with("! You're talking too fast. Try again in a few seconds.\n")

    expect send("cy", "cy\njoin den\nsay {remark}\n").ends_with("cy says: {remark}\n")
    heard = receive("ann")
    expect heard.count("ed says: ") == 16 and heard.ends_with("cy says: {remark}\n")
  })
}

test "someone who keeps talking can't get a slow reader disconnected" with scenarios {
  with_server(() => {
    seat_ann_and_ed()

    // Ann's link is slower than ed's, so she reads none of this until it's over.
    for _ in 0..50 { _ = send("ed", "say {"x".repeat(252)}\n".repeat(40)) }
    expect not receive("ann").contains("You fell too far behind.")
    expect send("ann", "look\n") == "At the table: ann, ed.\n"
  })
}

test "a stranger who swaps names through the last seat can't silence a player who hasn't spoken"
    with scenarios {
  with_server(() => {
    _ = send("ann", "ann\njoin den\n")
    for name in ["bo", "cy", "di", "ed"] { _ = send(name, "{name}\njoin den\nsay hi\n") }
    strangers = ["m1", "m2"]
    for name in strangers { sign_in(name) }

    remark = "x".repeat(252)
    start = checkpoint().at
    for turn in 0..14 {
      stranger = strangers[turn % 2]
      wait_until(start, 530ms * turn)
      expect send(stranger, "join den\n{flat_out()}").starts_with("{stranger} sits down.")
      if turn == 4 { _ = send("ann", "say {remark}\n".repeat(15)) }
      if turn == 13 { _ = send("ann", "say Shall we play a match?\n") }
      wait_until(start, 530ms * turn + 400ms)
      expect send(stranger, "{flat_out()}leave\n").ends_with("{stranger} leaves the table.\n")
    }

    heard = receive("bo")
    expect heard.count("ann says: {remark}\n") == 15
    expect heard.contains("ann says: Shall we play a match?\n")
    expect send("ann", "look\n").ends_with("\nAt the table: ann, bo, cy, di, ed.\n")
  })
}
