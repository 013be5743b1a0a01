// Plays a hundred full tables at once against the built server, over real sockets: first a game,
// and then a match. The match has a game for each seat, unless GAMES asks for more.
import net
import tasks
import ./support/built { with_server }

const tables = 100
const seats = 6

type Chips = Decimal(2)

fn main() { with_server("--pause 0s", check_full_tables) }

fn check_full_tables(port: net.Port) {
  transcripts = tasks.map_index(tables * seats, player => {
    play(net.connect("127.0.0.1", port), "p{player}", "t{player / seats}", "start")
  })

  for transcript in transcripts { check_results(transcript) }

  games = Env.get("GAMES")?.to_int() else seats
  matches = tasks.map_index(tables * seats, player => {
    play(net.connect("127.0.0.1", port), "q{player}", "m{player / seats}", "match {games}")
  })

  for player, transcript in matches { check_match(transcript, "q{player}", games) }
}

// Types the example in each prompt, and returns all that the server sent.
fn play(client: net.Conn, name: Str, table_name: Str, start: Str) -> Text {
  client.add("{name}\njoin {table_name}\n".bytes)
  var heard = "", answered = 0
  loop {
    heard.add((client.next() else panic("{name} was disconnected")).utf8_lossy())
    end = 1 + (heard.find_last('\n') else continue)
    for line in heard[answered..end].lines() {
      if line.starts_with("{name} sits down") and line.count(",") == seats - 1 {
        client.add("{start}\n".bytes)
      } else if line.starts_with("> ") {
        client.add("{line.split('\'').get(1) else panic("a prompt has no example")}\n".bytes)
      } else if line.starts_with("! ") {
        panic("{name} was refused: {line}")
      } else if line.contains("play again") {
        return heard
      }
    }

    answered = end
  }
}

fn chips(word: Str) -> Chips {
  Chips.read(word.trim_prefix("+")) else panic("not a number: {word}")
}

// Checks the figures as they were printed.
fn check_results(transcript: Str) {
  (_, results) = transcript.cut_text("judgment  +")
  rows = (results else panic("there's no reckoning")).lines()[1..=seats]
  var all_judgment: Chips = 0
  for row in rows {
    [_, purse, bill, net, judgment, luck] = row.words().list() else panic("a bad row: {row}")
    if chips(net) != chips(purse) - 100 - chips(bill) { panic("a wrong result: {row}") }
    if chips(net) != chips(judgment) + chips(luck) { panic("a wrong split: {row}") }
    all_judgment += chips(judgment)
  }

  if all_judgment != 0 { panic("one player's good judgment wasn't another's bad") }
}

// The result, judgment and luck in a player's row of the first table in this text.
fn figures(text: Str, name: Str) -> List<Chips> {
  rows = (text.cut_text("judgment  +").1 else panic("there's no table")).lines()[1..=seats]
  row = rows.first_where(line => line.starts_with("  {name} ")) else panic("{name} has no row")
  row.words().list().last_items(3).map(word => chips(word))
}

// Checks one player's seats, and their standing after each game.
fn check_match(transcript: Str, name: Str, games: Int) {
  played = transcript.split_text("\nGame ").list()[1..]
  if played.size != games { panic("{name} played {played.size} games") }

  var totals: List<Chips> = [0, 0, 0], own_seats = List<Int>()
  for game in played {
    check_results(game)
    for index, figure in figures(game, name) { totals[index] += figure }
    standings = game.cut_text("STANDINGS").1 else panic("there are no standings")
    if figures(standings, name) != totals { panic("{name}'s standing isn't {totals}") }
    own_seats.push(
      game.lines()[1..=seats].find_where(line => line.starts_with("  {name} "))
        else panic("{name} has no seat")
    )
  }

  for first in 0..=games - seats {
    if Set.of(own_seats[first..first + seats]).size != seats { panic("{name} had {own_seats}") }
  }

  if not played[games - 1].contains("Match winner: ") { panic("{name} was told no winner") }
}
