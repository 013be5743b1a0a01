// Checks the built server over real sockets. It runs in an empty folder, with the program's path in
// PROGRAM and a free port in PORT.
import exec
import net
import settings

fn main() {
  program = Env.get("PROGRAM") else panic("PROGRAM isn't set")
  port = settings.port("PORT") else panic("PORT isn't set")
  command = exec.any_program(program, ["--listen", "127.0.0.1:{port}"])
  :started(server) = exec.start(command, exec.Start { output: :pipe, error: :inherit })
    else panic("the server didn't start")
  if Exec.stream(server, :output)?.next() is none { panic("the server didn't start") }

  client = net.connect("127.0.0.1", port)
  client.add("ann\nquit\n".bytes)
  var heard = ""
  while client.next() is some(bytes) { heard.add(bytes.utf8_lossy()) }
  if not heard.contains("Welcome, ann.") { panic("ann wasn't welcomed") }

  if exec.stop(server, :term, 10s) is not :exited(0) { panic("the server didn't stop cleanly") }
}
