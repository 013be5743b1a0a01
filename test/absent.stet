// Leaves more tables unattended than the built server keeps, and comes back to each of them. It
// runs in an empty folder, with the program's path in PROGRAM and a free port in PORT.
import exec
import net
import settings
import tasks

const tables_kept = 1000

fn main() {
  program = Env.get("PROGRAM") else panic("PROGRAM isn't set")
  port = settings.port("PORT") else panic("PORT isn't set")
  command = exec.any_program(program, ["--listen", "127.0.0.1:{port}"])
  :started(server) = exec.start(command, exec.Start { output: :pipe, error: :inherit })
    else panic("the server didn't start")
  if Exec.stream(server, :output)?.next() is none { panic("the server didn't start") }

  // p0 makes a cut. The next two have made no move, and have waited longest, so they close.
  var back_lines: List<Text> = [start_and_drop(port, 0)]
  wait_for_first_roll()
  cut_and_drop(port, back_lines[0])
  for i in 1..tables_kept + 2 { back_lines.push(start_and_drop(port, i)) }

  if Set.of(back_lines).size != back_lines.size { panic("two players got the same code") }
  for i, line in back_lines {
    expected = if i is 1 | 2 { "! No seat has that code." } else { "Welcome back, p{i}." }
    if not visit(port, "{line}\n").contains(expected) { panic("p{i} wasn't told: {expected}") }
  }

  // Once every kept table has had a cut, a new one is the first to close.
  wait_for_first_roll()
  for line in back_lines[3..] { cut_and_drop(port, line) }
  if not visit(port, "{start_and_drop(port, 1)}\n").contains("! No seat has that code.") {
    panic("a table with no move was kept")
  }

  if exec.stop(server, :term, 10s) is not :exited(0) { panic("the server didn't stop cleanly") }
}

// Returns the line that takes the seat back.
fn start_and_drop(port: net.Port, player: Int) -> Text {
  heard = visit(port, "p{player}\njoin t{player}\nbot\nmatch 12\n")
  heard.split('\'').first_where(piece => piece.starts_with("back "))
    else panic("p{player} was sent no code")
}

fn wait_for_first_roll() { _ = tasks.sleep(3s) }

fn cut_and_drop(port: net.Port, back_line: Str) {
  heard = visit(port, "{back_line}\ncut 60\n")
  if not heard.contains("ada-bot is choosing.") { panic("a cut wasn't accepted: {heard}") }
}

// Sends some lines and hangs up. Returns all that the server sent before it hung up too.
fn visit(port: net.Port, lines: Str) -> Text {
  client = net.connect("127.0.0.1", port)
  client.add(lines.bytes)
  _ = Net.shutdown(client)
  var heard = ""
  while client.next() is some(bytes) { heard.add(bytes.utf8_lossy()) }
  heard
}
