// Has the built server finish one more game than it keeps endings for, and reads each of them. It
// runs in an empty folder, with the program's path in PROGRAM and a free port in PORT.
import exec
import net
import settings
import tasks

const endings_kept = 1000

fn main() {
  program = Env.get("PROGRAM") else panic("PROGRAM isn't set")
  port = settings.port("PORT") else panic("PORT isn't set")
  flags: List<Text> = ["--listen", "127.0.0.1:{port}", "--pause", "0s", "--turn-time", "1ms"]
  :started(server) = exec.start(exec.any_program(program, flags), exec.Start {
    output: :pipe,
    error: :inherit,
  }) else panic("the server didn't start")

  if Exec.stream(server, :output)?.next() is none { panic("the server didn't start") }

  var back_lines = finish_games(port, 0, 1)
  back_lines.append(finish_games(port, 1, endings_kept))
  for player, line in back_lines {
    heard = visit(port, "{line}\n")
    if not heard.contains("That game is over.") or not heard.contains("\n  p{player} ") {
      panic("p{player} wasn't shown their ending: {heard}")
    }
  }

  _ = finish_games(port, endings_kept, endings_kept + 1)
  if not visit(port, "{back_lines[0]}\n").contains("! No seat has that code.") {
    panic("the oldest ending was kept")
  }

  if visit(port, "{back_lines[1]}\n".repeat(1000)).count("That game is over.") != 1000 {
    panic("an ending couldn't be read again and again")
  }

  if exec.stop(server, :term, 10s) is not :exited(0) { panic("the server didn't stop cleanly") }
}

// Each of these players starts a game with five bots, and drops. Once all of the games are over,
// and so their names are free, this returns the lines that would have taken their seats back.
fn finish_games(port: net.Port, first: Int, end: Int) -> List<Text> {
  var back_lines = List<Text>()
  for player in first..end {
    heard = visit(port, "p{player}\njoin t{player}\n{"bot\n".repeat(5)}start\n")
    back_lines.push(
      heard.split('\'').first_where(piece => piece.starts_with("back "))
        else panic("p{player} was sent no code")
    )
  }

  for player in first..end {
    while not visit(port, "p{player}\n").contains("Welcome") { _ = tasks.sleep(200ms) }
  }

  back_lines
}

// Sends some lines and hangs up. Returns all that the server sent before it hung up too.
fn visit(port: net.Port, lines: Str) -> Text {
  client = net.connect("127.0.0.1", port)
  client.add(lines.bytes)
  _ = Net.shutdown(client)
  var heard = ""
  while client.next() is some(bytes) { heard.add(bytes.utf8_lossy()) }
  heard
}
