// What the scenes in this folder share. A scene runs the real main on a simulated network and
// clock, so a wait takes no time and a race can be repeated.
import server/scenarios { checkpoint, wait, write_bytes }
import /src/main

pub const no_such_code = "! No seat has that code. What's your name?\n"

pub const name_has_seat = "! That name is taken. If it's your seat, type 'back' and your code.\n"

pub fn with_server(scenario: fn()) { with_flags("", scenario) }

pub fn with_flags(flags: Str, scenario: fn()) { with_program(main.main, flags, scenario) }

// Runs a scenario against main, or against a stand-in for it that has a bug planted.
pub fn with_program(program: fn() -> u8, flags: Str, scenario: fn()) {
  settings = "--listen 127.0.0.1:8090 {flags}".words().map(word => Text(word))
  scenarios.run(program, settings: settings, scenario)
}

// Sends text on the named connection, which stays open, and returns what arrives soon after.
pub fn send(connection: Str, text: Str) -> Text {
  write_bytes(connection, text, 200ms).bytes().utf8_lossy()
}

pub fn receive(connection: Str) -> Text { send(connection, "") }

pub fn expect_closed(connection: Str, last_words: Str) {
  reply = write_bytes(connection, "", 200ms)
  expect reply.bytes().utf8_lossy().ends_with(last_words) and reply.is_closed()
}

// When the reply that `send` has just returned arrived. It listens for another 100 ms after that.
pub fn time_of_last_reply() -> Int { checkpoint().at - 100 }

// Waits until this long after a checkpoint's time.
pub fn wait_until(start: Int, elapsed: Duration) {
  wait(elapsed - Duration.from_ms(checkpoint().at - start))
}

pub fn sign_in(name: Str) { expect send(name, "{name}\n").contains("Welcome, {name}.") }

// Signs each player in, on a connection of their own name, and has them join a table.
pub fn seat_at(table_name: Str, names: [Str]) {
  for name in names { _ = send(name, "{name}\njoin {table_name}\n") }
}

// Seats ann and then ed at den, with nothing left unread.
pub fn seat_ann_and_ed() {
  seat_at("den", ["ann", "ed"])
  _ = receive("ann")
}

// Seats ann and bob at one table, and waits until ann is to cut.
pub fn start_game() {
  seat_at("den", ["ann", "bob"])
  expect send("bob", "start\n").contains("  ann  100 chips  1-25, 51-75\n")
  wait(1s)
  expect receive("ann").contains("> Your cut, for bob.")
  expect receive("bob").ends_with("ann is cutting for bob.\n")
}

// Starts a game with no pause, and has ann cut for ed. Returns the line that takes his seat back.
pub fn offer_to_ed() -> Text {
  seat_ann_and_ed()
  anns = back_line(send("ann", "start\n"))
  eds = back_line(receive("ed"))
  expect anns != eds
  expect send("ann", "cut 60\n").ends_with("ed is choosing.\n")
  eds
}

// Has ann and ed start a match. Returns the line that takes his seat back.
pub fn match_with_ed(games: Int) -> Text {
  seat_ann_and_ed()
  back_line(send("ed", "match {games}\n"))
}

// Has ann or ed say something, and checks that both read just that.
pub fn say_to_both(speaker: Str, remark: Str) {
  line = "{speaker} says: {remark}\n"
  expect send(speaker, "say {remark}\n") == line
  expect receive(if speaker == "ann" { "ed" } else { "ann" }) == line
}

// Answers a prompt by typing its example.
pub fn example_move(heard: Str) -> Text {
  (_, prompt) = heard.cut('>')
  move = prompt?.split('\'').get(1) else return ""
  "{move}\n"
}

// Has each player follow the prompts until they've read `marker`, and returns all that each was
// sent.
fn play_until(marker: Str, names: [Str]) -> List<Text> {
  var transcripts = names.map(_ => Text("")), moves = names.map(_ => Text("look\n"))
  while not transcripts.all(transcript => transcript.contains(marker)) {
    for i, name in names {
      if transcripts[i].contains(marker) { continue }
      heard = send(name, moves[i])
      transcripts[i].add(heard)
      moves[i] = example_move(heard)
    }
  }

  transcripts
}

pub fn play_to_the_end(names: [Str]) -> List<Text> { play_until("play again", names) }

// Plays one game of a match, and says `ready` for nobody.
pub fn play_to_standings(names: [Str]) -> List<Text> { play_until("STANDINGS", names) }

// The line that takes back the seat whose code is in this text.
pub fn back_line(heard: Str) -> Text {
  (_, rest) = heard.cut_text("If you lose your connection, reconnect and type '")
  "{rest?.cut('\'').0 else panic("no code was sent")}\n"
}

// What a code should show of the game or match whose end is in this text.
pub fn ending_in(heard: Str) -> Text {
  last = heard.split_text("THE RECKONING").last() else panic("there's no reckoning")
  "That game is over.\nTHE RECKONING{last.cut_text("\nType 'start'").0}What's your name?\n"
}
