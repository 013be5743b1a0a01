import sim
import ./command { Command }
import ./hall
import ./mail { Login }
import ./turn_clock { Pace }

fn login_of(name: Str) -> Login {
  shared_state.read(Shared, hall => hall.mail.login_of(name)) else panic("{name} isn't connected")
}

fn obey(name: Str, command: Command) {
  login = login_of(name)
  shared_state.change(Shared, (hall, tx) => hall.obey(edit tx, login, command))
}

fn news_for(name: Str) -> Text {
  login = login_of(name)
  shared_state.change(Shared, (hall, _) => hall.mail.collect(login)).text
}

// Abandoning a game sends mail too, so it could meet the bug that ended the game.
test "a bug in sending one game's news doesn't stop the other games"
    with Shared = hall.new(Pace { pause: 1s, turn_time: 2m }, 30m) {
  sim.allow_panics(1)
  for (name, room_name) in [("ann", "den"), ("bob", "den"), ("cy", "attic"), ("di", "attic")] {
    _ = shared_state.change(Shared, (hall, tx) => hall.sign_in(edit tx, name))
    obey(name, :join(room_name, none))
  }

  for name in ["ann", "cy"] { obey(name, :play(:start)) }
  shared_state.change(Shared, (hall, _) => hall.mail.close("bob"))
  _ = tasks.within(5s, run)

  expect news_for("ann")
    .ends_with("The game can't go on.\n\nType 'start' to play again, or 'leave'.\n")
  expect news_for("cy").contains("> Your cut, for di.")
}
