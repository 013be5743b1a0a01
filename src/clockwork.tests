import sim
import ./hall { Codebook, Notebook, connect, new_hall, news_for, obey }

// Abandoning a game sends mail too, so it could meet the bug that ended the game.
test "a bug in sending one game's news doesn't stop the other games"
    with Shared = new_hall(), Notebook = Codebook {} {
  sim.allow_panics(1)
  for (name, room_name) in [("ann", "den"), ("bob", "den"), ("cy", "attic"), ("di", "attic")] {
    connect(name)
    obey(name, :join(room_name, none))
  }

  for name in ["ann", "cy"] { obey(name, :play(:start)) }
  shared_state.change(Shared, (hall, _) => hall.mail.close("bob"))
  _ = tasks.within(5s, run)

  expect news_for("ann")
    .ends_with("The game can't go on.\n\nType 'start' to play again, or 'leave'.\n")
  expect news_for("cy").contains("> Your cut, for di.")
}
