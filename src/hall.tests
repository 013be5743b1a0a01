// Helpers that drive the hall directly, with no connections, for the tests in hall/ and of the
// clockwork. That's quick enough for thousands of tables, and for long lists of drawn events.
import random { Rng }
import tasks

// What each player's client remembers: the last code that it was sent.
pub shared port Notebook = Codebook { write, code_of }
pub data Codebook { codes: Map<Text, Text> = Map() }
fn Codebook.write(edit self, name: Str, code: Str) { @codes[name] = code }
fn Codebook.code_of(self, name: Str) -> Text? { @codes.get(name) }

// A test with parameters would otherwise get generated draws, with which a die may never leave.
pub shared type FairRandom { pub rng: Rng = random.new(1) }

pub FairRandom is Random {
  fn below(edit self, n: Int) -> Int { @rng.below(n) }
  fn bytes(edit self, n: Int) -> List<u8> { List.filled_by(n, _ => u8(@rng.below(256))) }
}

// A hall with the default options.
pub fn new_hall() -> SharedState<Hall> { new(Pace { pause: 1s, turn_time: 2m }, 30m) }

pub fn login_of(name: Str) -> Login? { shared_state.read(Shared, hall => hall.mail.login_of(name)) }

pub fn connect(name: Str) {
  expect shared_state.change(Shared, (hall, tx) => hall.sign_in(edit tx, name)) succeeds
}

pub fn disconnect(name: Str) {
  login = login_of(name) else return
  shared_state.change(Shared, (hall, tx) => hall.sign_out(edit tx, login))
}

// Disconnects a player once they've read their news, so that they know their code.
pub fn drop(name: Str) {
  _ = news_for(name)
  disconnect(name)
}

// Fails if the command is refused.
pub fn obey(name: Str, command: Command) {
  login = login_of(name) else panic("{name} isn't connected")
  shared_state.change(Shared, (hall, tx) => hall.obey(edit tx, login, command))
}

// Does nothing if the command is refused, or the player isn't connected.
pub fn attempt(name: Str, command: Command) {
  if login_of(name) is not none {
    obey(name, command) catch _ {}
  }
}

pub fn news_for(name: Str) -> Text {
  login = login_of(name) else return ""
  news = shared_state.change(Shared, (hall, _) => hall.mail.collect(login)).text
  for rest in news.split_text("type 'back ").list()[1..] { Notebook.write(name, rest.cut('\'').0) }
  news
}

pub fn code_of(name: Str) -> Text { Notebook.code_of(name) else panic("{name} was sent no code") }

// Types `back CODE` on a new connection. If the code is live, that takes its seat.
pub fn use_code(code: Str) -> Comeback? {
  shared_state.change(Shared, (hall, tx) => hall.take_back(edit tx, code)) catch _ { none }
}

// Uses a code, and returns the name whose seat it took.
pub fn use_code_for_seat(code: Str) -> Text? {
  if use_code(code) is some(:seated(login)) { login.name } else { none }
}

// Uses a code, and returns the ending that it showed.
pub fn use_code_for_ending(code: Str) -> Text? {
  if use_code(code) is some(:game_over(ending)) { ending } else { none }
}

// Has a player use their latest code, and returns whether it took their seat back.
pub fn try_to_return(name: Str) -> Bool { use_code_for_seat(code_of(name)) == name }

// Has someone start a game or a match with a bot, at a table of their own name.
pub fn play_a_bot(name: Str, start: Play) {
  connect(name)
  for command in [Command.join(name, none), :play(:add_bot), :play(start)] {
    attempt(name, command)
  }
}

pub fn open_a_table_each(players: Int) {
  for i in 0..players {
    connect("p{i}")
    attempt("p{i}", :join("t{i}", none))
  }
}

// The bytes of talk in some news, and the bytes of all the rest.
pub fn talk_and_rest(news: Str) -> (Int, Int) {
  spoken = news.lines().filter(line => line.contains(" says: ")).sum(line => line.size + 1)
  (spoken, news.size - spoken)
}

// Lets some time pass, and takes the steps that fall due.
pub fn wait(time: Duration) {
  _ = tasks.sleep(time)
  now = Clock.monotonic()
  for room_name in shared_state.read(Shared, hall => hall.rooms_due(now)) { advance(room_name) }
}

pub fn advance(room_name: Str) {
  shared_state.change(Shared, (hall, tx) => hall.advance(edit tx, room_name))
}

// Stops a game as a panic would. The clockwork would `settle` its room next.
pub fn abandon_game(room_name: Str) {
  shared_state.change(Shared, (hall, tx) => hall.abandon_game(edit tx, room_name))
}

pub fn settle(room_name: Str) {
  shared_state.change(Shared, (hall, tx) => hall.settle(edit tx, room_name))
}

pub fn set_max_unattended(count: Size) {
  shared_state.change(Shared, (hall, _) => { hall.max_unattended = count })
}

// Stands in for a bug in a command: the list names a table that isn't there, so `tables` panics.
pub fn list_missing_table() {
  shared_state.change(Shared, (hall, _) => hall.open_rooms.add("missing"))
}

pub fn is_playing(room_name: Str) -> Bool {
  shared_state.read(Shared, hall => hall.rooms.get(room_name)?.is_playing() == true)
}

pub fn is_in_break(room_name: Str) -> Bool {
  shared_state.read(Shared, hall => hall.rooms.get(room_name)?.is_in_break() == true)
}

pub fn rooms_with_a_free_seat() -> List<Text> {
  shared_state.read(Shared, hall => hall.rooms.keys_where((_, room) => room.is_open()).sorted())
}

pub fn room_of(name: Str) -> Text? {
  shared_state.read(Shared, hall => copy hall.room_names.get(name))
}

pub fn has_rooms() -> Bool { shared_state.read(Shared, hall => not hall.rooms.is_empty()) }

// The sizes of the hall's collections that should be empty once everyone has gone.
pub fn row_counts() -> [Size; 5] {
  shared_state.read(Shared, hall => {
    [
      hall.rooms.size(),
      hall.room_names.size(),
      hall.unattended.size(),
      hall.last_lines.size(),
      hall.open_rooms.size(),
    ]
  })
}
