// Has the built server finish one more game than it keeps endings for, and reads each of them.
import net
import tasks
import ./support/built { start_and_drop, visit, with_server }

const endings_kept = 1000

fn main() { with_server("--pause 0s --turn-time 1ms", check_endings) }

fn check_endings(port: net.Port) {
  var back_lines = finish_games(port, 0, 1)
  back_lines.append(finish_games(port, 1, endings_kept))
  for player, line in back_lines {
    heard = visit(port, "{line}\n")
    if not heard.contains("That game is over.") or not heard.contains("\n  p{player} ") {
      panic("p{player} wasn't shown their ending: {heard}")
    }
  }

  _ = finish_games(port, endings_kept, endings_kept + 1)
  if not visit(port, "{back_lines[0]}\n").contains("! No seat has that code.") {
    panic("the oldest ending was kept")
  }

  if visit(port, "{back_lines[1]}\n".repeat(1000)).count("That game is over.") != 1000 {
    panic("an ending couldn't be read again and again")
  }
}

// Each of these players starts a game with five bots, and drops. Once all of the games are over,
// and so their names are free, this returns the lines that would have taken their seats back.
fn finish_games(port: net.Port, first: Int, end: Int) -> List<Text> {
  var back_lines = List<Text>()
  for player in first..end {
    back_lines.push(start_and_drop(port, player, "{"bot\n".repeat(5)}start\n"))
  }

  for player in first..end {
    while not visit(port, "p{player}\n").contains("Welcome") { _ = tasks.sleep(200ms) }
  }

  back_lines
}
