// Has everyone at a hundred full tables send the longest remarks as fast as they can, against the
// built server.
import net
import tasks
import ./support/built { with_server }

const tables = 100
const seats = 6
const tries = 100

fn main() { with_server("", check_flood) }

fn check_flood(port: net.Port) {
  start = Clock.monotonic()
  transcripts =
    tasks.map_index(tables * seats, player => { flood(net.connect("127.0.0.1", port), player) })

  allowed = 4096 + 100 * ((Clock.monotonic() - start).seconds() + 1)
  for player, transcript in transcripts {
    line = "p{player} says: {remark(player)}\n"
    said = transcript.count(line)
    if not (4096 - line.size < said * line.size <= allowed) { panic("p{player} said {said} lines") }
    if said + transcript.count("! You're talking too fast.") != tries {
      panic("p{player} didn't get one reply for each line")
    }

    first = player - player % seats
    if talk_in(transcript) != talk_in(transcripts[first]) {
      panic("p{player} and p{first} read different talk")
    }

    by_the_table = List.filled_by(seats, seat => "p{first + seat} says: {remark(first + seat)}")
    if not talk_in(transcript).all(heard => by_the_table.has(heard)) {
      panic("p{player} read something that nobody at the table said")
    }
  }
}

fn remark(player: Int) -> Text { "I'm p{player}".pad_end(252, '!') }

fn talk_in(transcript: Str) -> List<Text> {
  transcript.lines().filter(line => line.contains(" says: I'm ")).map(line => Text(line))
}

// Talks once the table is full, and returns all that the server sent until everyone there is done.
fn flood(client: net.Conn, player: Int) -> Text {
  client.add("p{player}\njoin t{player / seats}\n".bytes)
  var heard = ""
  while not heard.lines().any(line => line.contains("sits down") and line.count(",") == seats - 1) {
    heard.add(receive(client))
  }

  client.add("say {remark(player)}\n".repeat(tries).bytes)
  while heard.count("p{player} says: ") + heard.count("\n! ") < tries { heard.add(receive(client)) }

  _ = tasks.sleep(1s)  // to earn one more line
  client.add("say done\n".bytes)
  while heard.count(" says: done\n") < seats { heard.add(receive(client)) }
  heard
}

fn receive(client: net.Conn) -> Text {
  (client.next() else panic("a player was disconnected")).utf8_lossy()
}
