// What clients can do to each other, however fast they type.
import random { Rng }
import sim
import tasks
import server/listener
import server/scenarios { write_bytes }
import ./command
import ./session
import ./hall/tricks { Event, Events, Guest, happen }

// What each player's client remembers: the last code that it was sent.
pub shared port Notebook = Codebook { write, code_of }
pub data Codebook { codes: Map<Text, Text> = Map() }
fn Codebook.write(edit self, name: Str, code: Str) { @codes[name] = code }
fn Codebook.code_of(self, name: Str) -> Text? { @codes.get(name) }

// A test with parameters would otherwise get generated draws, with which a die may never leave.
pub shared type FairRandom { pub rng: Rng = random.new(1) }

pub FairRandom is Random {
  fn below(edit self, n: Int) -> Int { @rng.below(n) }
  fn bytes(edit self, n: Int) -> List<u8> { List.filled_by(n, _ => u8(@rng.below(256))) }
}

// A hall with the default options.
pub fn new_hall() -> SharedState<Hall> { new(Pace { pause: 1s, turn_time: 2m }, 30m) }

pub fn login_of(name: Str) -> Login? { shared_state.read(Shared, hall => hall.mail.login_of(name)) }

pub fn connect(name: Str) {
  expect shared_state.change(Shared, (hall, tx) => hall.sign_in(edit tx, name)) succeeds
}

pub fn disconnect(name: Str) {
  login = login_of(name) else return
  shared_state.change(Shared, (hall, tx) => hall.sign_out(edit tx, login))
}

// Disconnects a player once they've read their news, so that they know their code.
pub fn drop(name: Str) {
  _ = news_for(name)
  disconnect(name)
}

// Fails if the command is refused.
pub fn obey(name: Str, command: Command) {
  login = login_of(name) else panic("{name} isn't connected")
  shared_state.change(Shared, (hall, tx) => hall.obey(edit tx, login, command))
}

// Does nothing if the command is refused, or the player isn't connected.
pub fn attempt(name: Str, command: Command) {
  if login_of(name) is not none {
    obey(name, command) catch _ {}
  }
}

pub fn news_for(name: Str) -> Text {
  login = login_of(name) else return ""
  news = shared_state.change(Shared, (hall, _) => hall.mail.collect(login)).text
  for rest in news.split_text("type 'back ").list()[1..] { Notebook.write(name, rest.cut('\'').0) }
  news
}

pub fn code_of(name: Str) -> Text { Notebook.code_of(name) else panic("{name} was sent no code") }

// Types `back CODE` on a new connection. If the code is live, that takes its seat.
pub fn use_code(code: Str) -> Comeback? {
  shared_state.change(Shared, (hall, tx) => hall.take_back(edit tx, code)) catch _ { none }
}

// Uses a code, and returns the name whose seat it took.
pub fn use_code_for_seat(code: Str) -> Text? {
  if use_code(code) is some(:seated(login)) { login.name } else { none }
}

// Uses a code, and returns the ending that it showed.
pub fn use_code_for_ending(code: Str) -> Text? {
  if use_code(code) is some(:game_over(ending)) { ending } else { none }
}

// Has a player use their latest code, and returns whether it took their seat back.
pub fn try_to_return(name: Str) -> Bool { use_code_for_seat(code_of(name)) == name }

// Has someone start a game or a match with a bot, at a table of their own name.
pub fn play_a_bot(name: Str, start: Play) {
  connect(name)
  for command in [Command.join(name, none), :play(:add_bot), :play(start)] {
    attempt(name, command)
  }
}

pub fn open_a_table_each(players: Int) {
  for i in 0..players {
    connect("p{i}")
    attempt("p{i}", :join("t{i}", none))
  }
}

// The bytes of talk in some news, and the bytes of all the rest.
pub fn talk_and_rest(news: Str) -> (Int, Int) {
  spoken = news.lines().filter(line => line.contains(" says: ")).sum(line => line.size + 1)
  (spoken, news.size - spoken)
}

// Lets some time pass, and takes the steps that fall due.
pub fn wait(time: Duration) {
  _ = tasks.sleep(time)
  now = Clock.monotonic()
  for room_name in shared_state.read(Shared, hall => hall.rooms_due(now)) { advance(room_name) }
}

pub fn advance(room_name: Str) {
  shared_state.change(Shared, (hall, tx) => hall.advance(edit tx, room_name))
}

// Stops a game as a panic would. The clockwork would `settle` its room next.
pub fn abandon_game(room_name: Str) {
  shared_state.change(Shared, (hall, tx) => hall.abandon_game(edit tx, room_name))
}

pub fn settle(room_name: Str) {
  shared_state.change(Shared, (hall, tx) => hall.settle(edit tx, room_name))
}

pub fn set_max_unattended(count: Size) {
  shared_state.change(Shared, (hall, _) => { hall.max_unattended = count })
}

// Stands in for a bug in a command: the list names a table that isn't there, so `tables` panics.
pub fn list_missing_table() {
  shared_state.change(Shared, (hall, _) => hall.open_rooms.add("missing"))
}

pub fn is_playing(room_name: Str) -> Bool {
  shared_state.read(Shared, hall => hall.rooms.get(room_name)?.is_playing() == true)
}

pub fn is_in_break(room_name: Str) -> Bool {
  shared_state.read(Shared, hall => hall.rooms.get(room_name)?.is_in_break() == true)
}

pub fn rooms_with_a_free_seat() -> List<Text> {
  shared_state.read(Shared, hall => hall.rooms.keys_where((_, room) => room.is_open()).sorted())
}

pub fn room_of(name: Str) -> Text? {
  shared_state.read(Shared, hall => copy hall.room_names.get(name))
}

pub fn has_rooms() -> Bool { shared_state.read(Shared, hall => not hall.rooms.is_empty()) }

// The sizes of the hall's collections that should be empty once everyone has gone.
pub fn row_counts() -> [Size; 5] {
  shared_state.read(Shared, hall => {
    [
      hall.rooms.size(),
      hall.room_names.size(),
      hall.unattended.size(),
      hall.last_lines.size(),
      hall.open_rooms.size(),
    ]
  })
}

with Shared = new_hall(), Notebook = Codebook {}

test "a code is refused as soon as its game is abandoned" {
  connect("bob")
  happen(each(Event.begin(:bob, :den), :begin_match(:bob, :den)))
  _ = news_for("bob")
  if each(true, false) { disconnect("bob") }
  before = login_of("bob")

  happen(:abandon(:den))
  code = code_of("bob")
  expect use_code(code) is none
  expect login_of("bob") == before

  // It keeps no ending, either.
  settle("den")
  expect use_code(code) is none
}

// Whether this is its holder's latest code, and they still have a seat in a running game.
fn is_live(code: Str, holder: Str) -> Bool {
  room_name = room_of(holder)
  Notebook.code_of(holder) == code and is_playing(room_name else "")
}

fn check_codes_through(events: [Event]) {
  for guest in Guest.all { connect(guest.name) }
  var holders = Map<Text, Text>(), endings = Map<Text, Text?>()
  for event in events {
    happen(event)
    if event is :abandon(venue) { settle(venue.name) }

    for guest in Guest.all {
      news = news_for(guest.name)
      for code, holder in holders {
        // Once a code is spent, its holder may say it like any other text.
        rest = if is_live(code, holder) {
          news
        } else {
          news.replace("{holder} says: back {code}\n", "")
        }

        expect holder == guest.name or not rest.contains(code)
      }

      if Notebook.code_of(guest.name) is some(code) {
        expect holders.get_or_insert(code, guest.name) == guest.name

        // Whoever has just read an ending can read it again. Whoever saw a game fail has none.
        if news.contains("The game can't go on.") and not endings.has(code) {
          expect use_code_for_ending(code) is none
        } else if news.contains("THE RECKONING") and not is_live(code, guest.name) {
          last = news.split_text("THE RECKONING").last()?.cut_text("\n\nType 'start'").0
          expect use_code_for_ending(code) == "THE RECKONING{last else ""}"
        }
      }
    }

    // What a code shows once it's spent never changes, and is of a game that its holder was in.
    for code, holder in holders {
      if is_live(code, holder) { continue }
      ending = use_code_for_ending(code)
      expect endings.get_or_insert(code, ending) == ending
      expect ending?.contains("\n  {holder} ") != false
    }
  }

  _ = tasks.sleep(11s)
  for code, holder in holders {
    expected = if is_live(code, holder) { some(holder) } else { none }
    expect use_code_for_seat(code) == expected
  }

  for guest in Guest.all { disconnect(guest.name) }
  for _ in 0..2 { happen(:play_out) }  // once for each game of a match
  for code, _ in holders { expect use_code_for_seat(code) is none }
  expect row_counts() == [0, 0, 0, 0, 0]
}

test "a code only takes its own seat or shows its own ending, and nothing else outlasts a game" (
  events: Events,
) with Random = FairRandom {} {
  check_codes_through(events)
}

test "a code that's said only reaches the table once it's spent" with Random = FairRandom {} {
  say_code = Event.act(:ann, :say_code, :d)
  check_codes_through([:begin(:ann, :d), :play_out, :begin(:cy, :d), say_code, :play_out, say_code])
}

// Has this many tables play a game to its end, each with two people.
fn finish_games(prefix: Str, count: Int) {
  for i in 0..count {
    for name in ["{prefix}{i}", "{prefix}{i}x"] {
      connect(name)
      attempt(name, :join("{prefix}{i}", none))
    }

    attempt("{prefix}{i}", :play(:start))
    for name in ["{prefix}{i}", "{prefix}{i}x"] { drop(name) }
  }

  while has_rooms() { wait(2m) }
}

test "an ending is kept until a thousand more games have ended" {
  finish_games("a", 1)
  ending = use_code_for_ending(code_of("a0")) else panic("no ending was kept")
  finish_games("b", 999)
  for name in ["a0", "a0x"] { expect use_code_for_ending(code_of(name)) == ending }

  finish_games("c", 1)
  for name in ["a0", "a0x"] { expect use_code(code_of(name)) is none }
  for i in 0..999 {
    expect use_code_for_ending(code_of("b{i}"))?.contains("\n  b{i}x ") == true
  }

  expect use_code_for_ending(code_of("c0"))?.contains("\n  c0x ") == true
}

test "a match that's closed early keeps no ending, even of a game that was finished" {
  set_max_unattended(0)
  play_a_bot("ann", :start_match(2))
  while not is_in_break("ann") { wait(2m) }
  expect news_for("ann").contains("THE RECKONING")
  if each(true, false) { drop("ann") } else { attempt("ann", :leave) }
  expect not is_playing("ann") and use_code(code_of("ann")) is none
}

fn serve_with_a_missing_table() -> u8 {
  with Shared = new_hall() {
    list_missing_table()
    _ = listener.serve(
      "127.0.0.1",
      8090,
      session.options,
      _ => {},
      connection => session.handle_connection(edit connection),
      session.send_goodbye,
    )
  }

  0
}

test "a panic in a command ends only that connection, and the seat is kept" with scenarios {
  run_as_written()  // Any damage that left another `tables` would only meet the planted bug again.
  sim.allow_panics(1)
  scenarios.run(serve_with_a_missing_table, () => {
    _ = write_bytes("ann", "ann\njoin den\n", 1s)
    _ = write_bytes("bob", "bob\njoin den\nstart\n", 1s)
    _ = write_bytes("ann", "tables\n", 1s)

    expect write_bytes("bob", "", 1s).bytes() == "ann has lost the connection.\n"
    expect write_bytes("bob", "look\n", 1s).bytes().starts_with("100 dice left.")
    expect write_bytes("again", "ann\n", 1s).bytes().contains("! That name is taken.")
  })
}
