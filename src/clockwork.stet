// Moves each game on when its time comes, and disconnects players who have been silent too long.
import shared_state
import tasks
import ./hall { Shared }

const tick = 100ms

pub fn run() {
  while tasks.sleep(tick) is :woke {
    now = Clock.monotonic()
    for room_name in shared_state.read(Shared, hall => hall.rooms_due(now)) { advance(room_name) }
    for name in shared_state.read(Shared, hall => hall.idle_players(now)) { dismiss(name) }
  }
}

// A bug in one game ends only that game.
fn advance(room_name: Str) {
  tasks.isolated(() => {
    shared_state.change(Shared, (hall, tx) => hall.advance(edit tx, room_name))
  }) catch why {
    Log.line("the game at table {room_name} was abandoned: {why}")
    shared_state.change(Shared, (hall, tx) => hall.abandon_game(edit tx, room_name))
    tasks.isolated(
      () => shared_state.change(Shared, (hall, tx) => hall.settle(edit tx, room_name))
    ) catch why_not {
      Log.line("table {room_name} couldn't be cleared: {why_not}")
    }
  }
}

// A panic here would otherwise end the server.
fn dismiss(name: Str) {
  tasks.isolated(() => {
    shared_state.change(Shared, (hall, tx) => hall.dismiss_if_idle(edit tx, name))
  }) catch why {
    Log.line("{name} couldn't be disconnected: {why}")
  }
}
