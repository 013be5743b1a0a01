// Leaves more tables unattended than the built server keeps, and comes back to each of them.
import net
import tasks
import ./support/built { start_and_drop, visit, with_server }

const tables_kept = 1000

fn main() { with_server("", check_kept_tables) }

fn check_kept_tables(port: net.Port) {
  // p0 makes a cut. The next two have made no move, and have waited longest, so they close.
  var back_lines: List<Text> = [start_match_and_drop(port, 0)]
  wait_for_first_roll()
  cut_and_drop(port, back_lines[0])
  for i in 1..tables_kept + 2 { back_lines.push(start_match_and_drop(port, i)) }

  if Set.of(back_lines).size != back_lines.size { panic("two players got the same code") }
  for i, line in back_lines {
    expected = if i is 1 | 2 { "! No seat has that code." } else { "Welcome back, p{i}." }
    if not visit(port, "{line}\n").contains(expected) { panic("p{i} wasn't told: {expected}") }
  }

  // Once every kept table has had a cut, a new one is the first to close.
  wait_for_first_roll()
  for line in back_lines[3..] { cut_and_drop(port, line) }
  if not visit(port, "{start_match_and_drop(port, 1)}\n").contains("! No seat has that code.") {
    panic("a table with no move was kept")
  }
}

fn start_match_and_drop(port: net.Port, player: Int) -> Text {
  start_and_drop(port, player, "bot\nmatch 12\n")
}

fn wait_for_first_roll() { _ = tasks.sleep(3s) }

fn cut_and_drop(port: net.Port, back_line: Str) {
  heard = visit(port, "{back_line}\ncut 60\n")
  if not heard.contains("ada-bot is choosing.") { panic("a cut wasn't accepted: {heard}") }
}
