// That a bug ends as little as it can. Each scene plants one.
import sim
import server/listener
import server/scenarios { checkpoint, close, wait, write_bytes }
import /src/hall { Shared, list_missing_table, new_hall }
import /src/main
import /src/session
import ./clients {
  back_line, no_such_code, play_to_standings, play_to_the_end, receive, seat_at, send, sign_in,
  start_game, with_program,
}

shared port Jam = Switch { set, is_on }
type Switch { on: Bool = false }
fn Switch.set(edit self, on: Bool) { @on = on }
fn Switch.is_on(self) -> Bool { @on }

// Stands in for a bug in a game: while the jam is on, rolling a die panics.
type JammingDice {}

JammingDice is Random {
  fn below(self, n: Int) -> Int {
    if Jam.is_on() and n == 6 { panic("the dice are jammed") }
    Random.below(n)
  }

  forward bytes
}

fn main_with_jamming_dice() -> u8 {
  with Random = JammingDice {} { main.main() }
}

fn serve_with_a_missing_table() -> u8 {
  with Shared = new_hall() {
    list_missing_table()
    _ = listener.serve(
      "127.0.0.1",
      8090,
      session.options,
      _ => {},
      connection => session.handle_connection(edit connection),
      session.send_goodbye,
    )
  }

  0
}

test "a panic ends only the game that it's in" with scenarios, Jam = Switch {} {
  sim.allow_panics(1)
  with_program(main_with_jamming_dice, "", () => {
    start_game()
    seat_at("attic", ["cy", "di", "ed", "flo"])
    _ = send("cy", "start\n")
    _ = send("ed", "leave\n")
    close("flo")
    for name in ["cy", "di"] { _ = receive(name) }

    since = checkpoint()
    Jam.set(true)
    wait(5s)
    Jam.set(false)
    for name in ["cy", "di"] {
      expect receive(name) == "The game can't go on.\n\nType 'start' to play again, or 'leave'.\n"
    }

    expect since.was_logged("was abandoned") and since.exit_codes() == []
    expect receive("ann") == ""
    expect send("di", "tables\n") == "Tables with a free seat:\n  attic: cy, di\n"
    expect send("di", "look\n") == "At the table: cy, di.\n"
    sign_in("flo")
    expect send("di", "start\n").contains("di starts the game")
    for transcript in play_to_the_end(["ann", "bob", "cy", "di"]) {
      expect transcript.contains("Winner: ")
    }
  })
}

test "a panic ends a match with no titles, and the table is in the order of joining again"
    with scenarios, Jam = Switch {} {
  sim.allow_panics(1)
  with_program(main_with_jamming_dice, "", () => {
    back = back_line(send("ann", "ann\njoin den\nbot\nbot\nmatch\n"))
    _ = play_to_standings(["ann"])
    expect send("ann", "ready\n").contains("Game 2 of 3.")
    Jam.set(true)
    wait(5s)
    expect receive("ann") == "The game can't go on.\n\nType 'start' to play again, or 'leave'.\n"
    expect send("ann", "standings\n").starts_with("! No match is going on.")
    expect send("ann", "tables\n").ends_with("  den: ann, ada-bot, blaise-bot\n")
    expect send("new", back).ends_with(no_such_code)
  })
}

test "a panic in a command ends only that connection, and the seat is kept" with scenarios {
  run_as_written()  // Any damage that left another `tables` would only meet the planted bug again.
  sim.allow_panics(1)
  with_program(serve_with_a_missing_table, "", () => {
    _ = write_bytes("ann", "ann\njoin den\n", 1s)
    _ = write_bytes("bob", "bob\njoin den\nstart\n", 1s)
    _ = write_bytes("ann", "tables\n", 1s)

    expect write_bytes("bob", "", 1s).bytes() == "ann has lost the connection.\n"
    expect write_bytes("bob", "look\n", 1s).bytes().starts_with("100 dice left.")
    expect write_bytes("again", "ann\n", 1s).bytes().contains("! That name is taken.")
  })
}
