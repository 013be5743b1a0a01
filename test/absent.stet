// Leaves one more table unattended than the built server keeps, and comes back to each of them. It
// runs in an empty folder, with the program's path in PROGRAM and a free port in PORT.
import exec
import net
import settings

const tables_kept = 1000

fn main() {
  program = Env.get("PROGRAM") else panic("PROGRAM isn't set")
  port = settings.port("PORT") else panic("PORT isn't set")
  command = exec.any_program(program, ["--listen", "127.0.0.1:{port}"])
  :started(server) = exec.start(command, exec.Start { output: :pipe, error: :inherit })
    else panic("the server didn't start")
  if Exec.stream(server, :output)?.next() is none { panic("the server didn't start") }

  var back_lines = List<Text>()
  for i in 0..=tables_kept {
    heard = visit(port, "p{i}\njoin t{i}\nbot\nstart\n")
    back_lines.push(
      heard.split('\'').first_where(piece => piece.starts_with("back "))
        else panic("p{i} was sent no code")
    )
  }

  if Set.of(back_lines).size != back_lines.size { panic("two players got the same code") }
  for i, line in back_lines {
    expected = if i < tables_kept { "Welcome back, p{i}." } else { "! No seat has that code." }
    if not visit(port, "{line}\n").contains(expected) { panic("p{i} wasn't told: {expected}") }
  }

  if exec.stop(server, :term, 10s) is not :exited(0) { panic("the server didn't stop cleanly") }
}

// Sends some lines and hangs up. Returns all that the server sent before it hung up too.
fn visit(port: net.Port, lines: Str) -> Text {
  client = net.connect("127.0.0.1", port)
  client.add(lines.bytes)
  _ = Net.shutdown(client)
  var heard = ""
  while client.next() is some(bytes) { heard.add(bytes.utf8_lossy()) }
  heard
}
