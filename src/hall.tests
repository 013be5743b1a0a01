// What clients can do to each other, however fast they type.
import random { Rng }
import sim
import tasks
import server/listener
import server/scenarios { write_bytes }
import ./command
import ./deeds { Place }
import ./game { Cut }
import ./session
import ./hall/tricks { Event, Events, Guest, happen }

// What each player's client remembers: the last code that it was sent.
pub shared port Notebook = Codebook { write, code_of }
pub data Codebook { codes: Map<Text, Text> = Map() }
fn Codebook.write(edit self, name: Str, code: Str) { @codes[name] = code }
fn Codebook.code_of(self, name: Str) -> Text? { @codes.get(name) }

// A test with parameters would otherwise get generated draws, with which a die may never leave.
pub shared type FairRandom { pub rng: Rng = random.new(1) }

pub FairRandom is Random {
  fn below(edit self, n: Int) -> Int { @rng.below(n) }
  fn bytes(edit self, n: Int) -> List<u8> { List.filled_by(n, _ => u8(@rng.below(256))) }
}

// A hall with the default options.
pub fn new_hall() -> SharedState<Hall> { new(Pace { pause: 1s, turn_time: 2m }, 30m) }

pub fn login_of(name: Str) -> Login? { shared_state.read(Shared, hall => hall.mail.login_of(name)) }

pub fn connect(name: Str) {
  expect shared_state.change(Shared, (hall, tx) => hall.sign_in(edit tx, name)) succeeds
}

pub fn disconnect(name: Str) {
  login = login_of(name) else return
  shared_state.change(Shared, (hall, tx) => hall.sign_out(edit tx, login))
}

// Disconnects a player once they've read their news, so that they know their code.
pub fn drop(name: Str) {
  _ = news_for(name)
  disconnect(name)
}

// Fails if the command is refused.
pub fn obey(name: Str, command: Command) {
  login = login_of(name) else panic("{name} isn't connected")
  shared_state.change(Shared, (hall, tx) => hall.obey(edit tx, login, command))
}

// Does nothing if the command is refused, or the player isn't connected.
pub fn attempt(name: Str, command: Command) {
  if login_of(name) is not none {
    obey(name, command) catch _ {}
  }
}

pub fn news_for(name: Str) -> Text {
  login = login_of(name) else return ""
  news = shared_state.change(Shared, (hall, _) => hall.mail.collect(login)).text
  for rest in news.split_text("type 'back ").list()[1..] { Notebook.write(name, rest.cut('\'').0) }
  news
}

pub fn code_of(name: Str) -> Text { Notebook.code_of(name) else panic("{name} was sent no code") }

// Types `back CODE` on a new connection. If the code is live, that takes its seat.
pub fn use_code(code: Str) -> Comeback? {
  shared_state.change(Shared, (hall, tx) => hall.take_back(edit tx, code)) catch _ { none }
}

// Uses a code, and returns the name whose seat it took.
pub fn use_code_for_seat(code: Str) -> Text? {
  if use_code(code) is some(:seated(login)) { login.name } else { none }
}

// Uses a code, and returns the ending that it showed.
pub fn use_code_for_ending(code: Str) -> Text? {
  if use_code(code) is some(:game_over(ending)) { ending } else { none }
}

// Has a player use their latest code, and returns whether it took their seat back.
pub fn try_to_return(name: Str) -> Bool { use_code_for_seat(code_of(name)) == name }

// Has someone start a game or a match with a bot, at a table of their own name.
pub fn play_a_bot(name: Str, start: Play) {
  connect(name)
  for command in [Command.join(name, none), :play(:add_bot), :play(start)] {
    attempt(name, command)
  }
}

pub fn open_a_table_each(players: Int) {
  for i in 0..players {
    connect("p{i}")
    attempt("p{i}", :join("t{i}", none))
  }
}

// The bytes of talk in some news, and the bytes of all the rest.
pub fn talk_and_rest(news: Str) -> (Int, Int) {
  spoken = news.lines().filter(line => line.contains(" says: ")).sum(line => line.size + 1)
  (spoken, news.size - spoken)
}

// Lets some time pass, and takes the steps that fall due.
pub fn wait(time: Duration) {
  _ = tasks.sleep(time)
  now = Clock.monotonic()
  for room_name in shared_state.read(Shared, hall => hall.rooms_due(now)) { advance(room_name) }
}

pub fn advance(room_name: Str) {
  shared_state.change(Shared, (hall, tx) => hall.advance(edit tx, room_name))
}

// Stops a game as a panic would. The clockwork would `settle` its room next.
pub fn abandon_game(room_name: Str) {
  shared_state.change(Shared, (hall, tx) => hall.abandon_game(edit tx, room_name))
}

pub fn settle(room_name: Str) {
  shared_state.change(Shared, (hall, tx) => hall.settle(edit tx, room_name))
}

pub fn set_max_unattended(count: Size) {
  shared_state.change(Shared, (hall, _) => { hall.max_unattended = count })
}

// Stands in for a bug in a command: the list names a table that isn't there, so `tables` panics.
pub fn list_missing_table() {
  shared_state.change(Shared, (hall, _) => hall.open_rooms.add("missing"))
}

pub fn is_playing(room_name: Str) -> Bool {
  shared_state.read(Shared, hall => hall.rooms.get(room_name)?.is_playing() == true)
}

pub fn is_in_break(room_name: Str) -> Bool {
  shared_state.read(Shared, hall => hall.rooms.get(room_name)?.is_in_break() == true)
}

pub fn rooms_with_a_free_seat() -> List<Text> {
  shared_state.read(Shared, hall => hall.rooms.keys_where((_, room) => room.is_open()).sorted())
}

pub fn room_of(name: Str) -> Text? {
  shared_state.read(Shared, hall => copy hall.room_names.get(name))
}

pub fn has_rooms() -> Bool { shared_state.read(Shared, hall => not hall.rooms.is_empty()) }

// The sizes of the hall's collections that should be empty once everyone has gone.
pub fn row_counts() -> [Size; 5] {
  shared_state.read(Shared, hall => {
    [
      hall.rooms.size(),
      hall.room_names.size(),
      hall.unattended.size(),
      hall.last_lines.size(),
      hall.open_rooms.size(),
    ]
  })
}

with Shared = new_hall(), Notebook = Codebook {}

// All games share one core, so they all wait while a command runs. A test counts CPU time in steps,
// so these limits don't depend on the machine.
test "listing the tables is quick, however many there are" {
  open_a_table_each(10_000)
  tasks.isolated(limits: tasks.Limits { cpu: :total(2s) }, () => {
    for i in 0..10_000 { attempt("p{i}", :tables) }
  })

  expect news_for("p9999").ends_with("and 9980 more\n")
}

test "a thousand tables play on with everyone absent, and one more closes the first" {
  start = each(Play.start, :start_match(2))
  open_a_table_each(1002)
  connect("bob")
  attempt("bob", :join("t1000", none))
  for i in 0..1002 {
    for play in [Play.add_bot, start] { attempt("p{i}", :play(play)) }
  }

  for i in 0..=1000 { disconnect("p{i}") }
  wait(1s)
  for i in 0..=1000 { expect is_playing("t{i}") }

  // The last one there may leave or be cut off.
  if each(true, false) { attempt("bob", :leave) }
  disconnect("bob")
  for i in 0..=1000 { expect is_playing("t{i}") == (i > 0) }
  connect("p0")

  // A game that ends makes room for another.
  abandon_game("t1000")
  settle("t1000")
  for name in ["p1000", "bob"] { connect(name) }
  disconnect("p1001")
  expect is_playing("t1001") and is_playing("t1")

  // A game that nobody can come back to needs no room.
  play_a_bot("cy", :start)
  attempt("cy", :leave)
  expect is_playing("t1")
}

fn cut_and_drop(name: Str, after: Place) {
  attempt(name, :play(:cut(Cut { after })))
  drop(name)
}

test "a thousand unplayed matches don't take away anyone's kept seat" {
  play_a_bot("ed", :start_match(4))
  wait(1s)
  cut_and_drop("ed", 60)
  for i in 1..=1000 {
    play_a_bot("t{i}", :start_match(12))
    drop("t{i}")
  }

  play_a_bot("ann", :start_match(4))
  drop("ann")
  expect ["t1", "t2", "ed", "ann", "t3"].filter(name => try_to_return(name)) == ["ed", "ann", "t3"]
}

test "a refused cut doesn't keep a table, and of those with one cut, the longest unattended closes" {
  for i in 1..=1000 { play_a_bot("t{i}", :start_match(2)) }
  play_a_bot("ann", :start)
  play_a_bot("cy", :start)
  wait(1s)
  for i in 1..=1000 { cut_and_drop("t{i}", 60) }

  cut_and_drop("ann", 100)
  expect not try_to_return("ann") and is_playing("t1")
  cut_and_drop("cy", 60)
  expect ["cy", "t2", "t1"].filter(name => try_to_return(name)) == ["cy", "t2"]
}

test "the tables that are listed are always those with a free seat" (events: Events) {
  connect("viewer")
  for guest in Guest.all { connect(guest.name) }
  for event in events {
    happen(event)
    _ = news_for("viewer")
    attempt("viewer", :tables)
    listed = news_for("viewer").lines()[1..].map(line => Text(line.trim().cut(':').0))
    expect listed == rooms_with_a_free_seat()
  }
}

test "a code is refused as soon as its game is abandoned" {
  connect("bob")
  happen(each(Event.begin(:bob, :den), :begin_match(:bob, :den)))
  _ = news_for("bob")
  if each(true, false) { disconnect("bob") }
  before = login_of("bob")

  happen(:abandon(:den))
  code = code_of("bob")
  expect use_code(code) is none
  expect login_of("bob") == before

  // It keeps no ending, either.
  settle("den")
  expect use_code(code) is none
}

// Whether this is its holder's latest code, and they still have a seat in a running game.
fn is_live(code: Str, holder: Str) -> Bool {
  room_name = room_of(holder)
  Notebook.code_of(holder) == code and is_playing(room_name else "")
}

fn check_codes_through(events: [Event]) {
  for guest in Guest.all { connect(guest.name) }
  var holders = Map<Text, Text>(), endings = Map<Text, Text?>()
  for event in events {
    happen(event)
    if event is :abandon(venue) { settle(venue.name) }

    for guest in Guest.all {
      news = news_for(guest.name)
      for code, holder in holders {
        // Once a code is spent, its holder may say it like any other text.
        rest = if is_live(code, holder) {
          news
        } else {
          news.replace("{holder} says: back {code}\n", "")
        }

        expect holder == guest.name or not rest.contains(code)
      }

      if Notebook.code_of(guest.name) is some(code) {
        expect holders.get_or_insert(code, guest.name) == guest.name

        // Whoever has just read an ending can read it again. Whoever saw a game fail has none.
        if news.contains("The game can't go on.") and not endings.has(code) {
          expect use_code_for_ending(code) is none
        } else if news.contains("THE RECKONING") and not is_live(code, guest.name) {
          last = news.split_text("THE RECKONING").last()?.cut_text("\n\nType 'start'").0
          expect use_code_for_ending(code) == "THE RECKONING{last else ""}"
        }
      }
    }

    // What a code shows once it's spent never changes, and is of a game that its holder was in.
    for code, holder in holders {
      if is_live(code, holder) { continue }
      ending = use_code_for_ending(code)
      expect endings.get_or_insert(code, ending) == ending
      expect ending?.contains("\n  {holder} ") != false
    }
  }

  _ = tasks.sleep(11s)
  for code, holder in holders {
    expected = if is_live(code, holder) { some(holder) } else { none }
    expect use_code_for_seat(code) == expected
  }

  for guest in Guest.all { disconnect(guest.name) }
  for _ in 0..2 { happen(:play_out) }  // once for each game of a match
  for code, _ in holders { expect use_code_for_seat(code) is none }
  expect row_counts() == [0, 0, 0, 0, 0]
}

test "a code only takes its own seat or shows its own ending, and nothing else outlasts a game" (
  events: Events,
) with Random = FairRandom {} {
  check_codes_through(events)
}

test "a code that's said only reaches the table once it's spent" with Random = FairRandom {} {
  say_code = Event.act(:ann, :say_code, :d)
  check_codes_through([:begin(:ann, :d), :play_out, :begin(:cy, :d), say_code, :play_out, say_code])
}

// Takes the next step at a player's own table, and returns whether they typed a move for it. They
// always try a move that's refused. If they don't follow the prompt, the clock moves for them.
fn step_at_own_table(name: Str, follows_prompt: Bool) -> Bool {
  _ = news_for(name)
  for play in [Play.cut(Cut { after: 100 }), :look] { attempt(name, :play(play)) }
  if follows_prompt and news_for(name).cut('>').1?.split('\'').get(1) is some(example) {
    attempt(name, command.parse(example.bytes) else panic("not a command: {example}"))
    return example != "ready"
  }

  _ = tasks.sleep(2m)
  advance(name)
  false
}

type Player = Int where 0 <= it < 5
type Steps = Int where 0 <= it <= 100  // A game has about 75.
type Stay { player: Player, is_match: Bool, steps: Steps, follows_prompts: Bool }
type Stays = List<Stay> where it.size <= 16

// In each stay, a player returns to their game or starts one, plays for a while and drops.
test "the table that closes to make room has the fewest typed moves, and then the longest wait" (
  stays: Stays,
) with Random = FairRandom {} {
  set_max_unattended(2)
  var kept = List<Text>(), typed_moves = Map<Text, Int>()
  for stay in stays {
    name = "p{stay.player}"
    start: Play = if stay.is_match { :start_match(2) } else { :start }
    if kept.has(name) {
      expect try_to_return(name)
      kept.retain(other => other != name)
    } else {
      play_a_bot(name, start)
      typed_moves[name] = 0
    }

    for _ in 0..stay.steps {
      if step_at_own_table(name, stay.follows_prompts) { typed_moves.increment(name) }
      if not is_playing(name) {
        attempt(name, :play(start))
        typed_moves[name] = 0
      }
    }

    drop(name)
    kept.push(name)
    if kept.size > 2 {
      fewest = kept.map(other => typed_moves[other]).min()
      kept.remove(kept.find_where(other => typed_moves[other] == fewest) else panic("no table"))
    }

    for other, _ in typed_moves { expect is_playing(other) == kept.has(other) }

    // The unattended tables play on, and one may finish.
    wait(2m)
    kept.retain(other => is_playing(other))
  }
}

test "a move in a match's first game still counts in the next, and being ready isn't a move" {
  set_max_unattended(1)
  has_cut = each(true, false)
  play_a_bot("ann", :start_match(2))
  wait(1s)
  if has_cut { attempt("ann", :play(:cut(Cut { after: 60 }))) }
  while not is_in_break("ann") { wait(2m) }
  attempt("ann", :play(:ready))
  drop("ann")

  play_a_bot("bob", :start)
  drop("bob")
  expect is_playing("ann") == has_cut and is_playing("bob") != has_cut
}

// Has this many tables play a game to its end, each with two people.
fn finish_games(prefix: Str, count: Int) {
  for i in 0..count {
    for name in ["{prefix}{i}", "{prefix}{i}x"] {
      connect(name)
      attempt(name, :join("{prefix}{i}", none))
    }

    attempt("{prefix}{i}", :play(:start))
    for name in ["{prefix}{i}", "{prefix}{i}x"] { drop(name) }
  }

  while has_rooms() { wait(2m) }
}

test "an ending is kept until a thousand more games have ended" {
  finish_games("a", 1)
  ending = use_code_for_ending(code_of("a0")) else panic("no ending was kept")
  finish_games("b", 999)
  for name in ["a0", "a0x"] { expect use_code_for_ending(code_of(name)) == ending }

  finish_games("c", 1)
  for name in ["a0", "a0x"] { expect use_code(code_of(name)) is none }
  for i in 0..999 {
    expect use_code_for_ending(code_of("b{i}"))?.contains("\n  b{i}x ") == true
  }

  expect use_code_for_ending(code_of("c0"))?.contains("\n  c0x ") == true
}

test "a match that's closed early keeps no ending, even of a game that was finished" {
  set_max_unattended(0)
  play_a_bot("ann", :start_match(2))
  while not is_in_break("ann") { wait(2m) }
  expect news_for("ann").contains("THE RECKONING")
  if each(true, false) { drop("ann") } else { attempt("ann", :leave) }
  expect not is_playing("ann") and use_code(code_of("ann")) is none
}

fn serve_with_a_missing_table() -> u8 {
  with Shared = new_hall() {
    list_missing_table()
    _ = listener.serve(
      "127.0.0.1",
      8090,
      session.options,
      _ => {},
      connection => session.handle_connection(edit connection),
      session.send_goodbye,
    )
  }

  0
}

test "a panic in a command ends only that connection, and the seat is kept" with scenarios {
  run_as_written()  // Any damage that left another `tables` would only meet the planted bug again.
  sim.allow_panics(1)
  scenarios.run(serve_with_a_missing_table, () => {
    _ = write_bytes("ann", "ann\njoin den\n", 1s)
    _ = write_bytes("bob", "bob\njoin den\nstart\n", 1s)
    _ = write_bytes("ann", "tables\n", 1s)

    expect write_bytes("bob", "", 1s).bytes() == "ann has lost the connection.\n"
    expect write_bytes("bob", "look\n", 1s).bytes().starts_with("100 dice left.")
    expect write_bytes("again", "ann\n", 1s).bytes().contains("! That name is taken.")
  })
}
