// What the scripts in test/ share. Each runs in an empty folder, with the built program's path in
// PROGRAM and a free port in PORT.
import exec
import net
import settings

// Starts the server with these flags, runs `work` against it, and checks that it stops cleanly.
pub fn with_server<E>(flags: Str, work: fn(net.Port) fails E) {
  program = Env.get("PROGRAM") else panic("PROGRAM isn't set")
  port = settings.port("PORT") else panic("PORT isn't set")
  arguments = "--listen 127.0.0.1:{port} {flags}".words().map(word => Text(word))
  command = exec.any_program(program, arguments)
  :started(server) = exec.start(command, exec.Start { output: :pipe, error: :inherit })
    else panic("the server didn't start")
  if Exec.stream(server, :output)?.next() is none { panic("the server didn't start") }

  work(port)
  if exec.stop(server, :term, 10s) is not :exited(0) { panic("the server didn't stop cleanly") }
}

// Sends some lines and hangs up. Returns all that the server sent before it hung up too.
pub fn visit(port: net.Port, lines: Str) -> Text {
  client = net.connect("127.0.0.1", port)
  client.add(lines.bytes)
  _ = Net.shutdown(client)
  var heard = ""
  while client.next() is some(bytes) { heard.add(bytes.utf8_lossy()) }
  heard
}

// Has a numbered player sit at a table of their own, type `commands` to start a game or a match
// there, and drop. Returns the line that takes their seat back.
pub fn start_and_drop(port: net.Port, player: Int, commands: Str) -> Text {
  heard = visit(port, "p{player}\njoin t{player}\n{commands}")
  heard.split('\'').first_where(piece => piece.starts_with("back "))
    else panic("p{player} was sent no code")
}
