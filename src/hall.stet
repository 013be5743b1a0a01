// The state that all connections share, and what each command does to it. A change runs on a draft,
// so if it fails or panics, the state stays as it was and the other connections carry on.
import shared_state { KeyQueue, SharedState, Table, Tx, Visitor }
import ./codes { Codes }
import ./command { Command, Play, Remark }
import ./guide
import ./mail { Login, Mail }
import ./refusal { Refusal }
import ./room { GameEnd, Room }
import ./sorted_names { SortedNames }
import ./turn_clock { Pace }

const max_tables_listed = 20

pub shared port Shared = SharedState<Hall>

// A room lasts only while a connected player sits in it, or while it's one of the `unattended`. So
// connections and `max_unattended` limit all of this. Call `settle` after anything that can change
// a room's seats or its game. Talk changes neither.
pub type Hall {
  pub mail: Mail,
  pace: Pace,
  idle_time: Duration,
  max_unattended: Size = 1000,
  last_lines: Table<Text, MonotonicTime> = Table(),  // when each connected player last sent one
  rooms: Table<Text, Room> = Table(),
  room_names: Table<Text, Text> = Table(),  // by the name of each player who has a seat
  unattended: KeyQueue<Text> = KeyQueue(),  // the rooms where everyone is absent, longest first
  codes: Codes = Codes(),
  open_rooms: SortedNames = SortedNames(),
}

fn Hall.visit_tables(edit self, edit visitor: Visitor) {
  @mail.visit_tables(edit visitor)
  @last_lines.visit(edit visitor)
  @rooms.visit(edit visitor)
  @room_names.visit(edit visitor)
  @unattended.visit(edit visitor)
  @codes.visit_tables(edit visitor)
  @open_rooms.visit_tables(edit visitor)
}

pub fn new(pace: Pace, idle_time: Duration) -> SharedState<Hall> {
  shared_state.new(Hall { mail: Mail(), pace, idle_time }, Hall.visit_tables)
}

pub fn Hall.sign_in(edit self, edit tx: Tx, name: Str) -> Login {
  claim if (old @room_names).has(name) { fails and identical(self, old self) }

  if @room_names.get(name) is some(room_name) {
    fail if @rooms.at(room_name).is_playing() { Refusal.name_has_seat } else { Refusal.name_taken }
  }

  if @mail.is_open(name) { fail Refusal.name_taken }
  login = @mail.open(name)
  @note_line(login)
  @mail.tell(
    edit tx,
    name,
    "Welcome, {name}. Type 'rules' to learn the game, 'join den' to play, or 'help'.",
  )
  login
}

pub type Comeback = seated(Login) | game_over(ending: Text)

// Signs in as the holder of a code, in place of any connection that they still have.
pub fn Hall.take_back(edit self, edit tx: Tx, code: Str) -> Comeback {
  claim if succeeds and result is :seated(login) { (old @codes).is_held_by(code, login.name) }
  claim before Room.take_back(_, _, _, name) { (old @codes).is_held_by(code, name) }

  // A code that has an ending only shows it. It takes no seat or name, and nobody is told.
  claim if (old @codes).ending_for(code) is some(ending) {
    succeeds and result == :game_over(ending) and identical(self, old self)
  }

  if @codes.ending_for(code) is some(ending) { return :game_over(ending) }
  name = @codes.redeem(code)
  login = @mail.open(name)
  @note_line(login)
  room_name = copy @room_names.at(name)
  @rooms.at_to_edit(room_name).take_back(edit @mail, edit tx, name)
  @settle(edit tx, room_name)
  :seated(login)
}

pub fn Hall.sign_out(edit self, edit tx: Tx, login: Login) {
  claim if not (old @mail).is_current(login) { identical(self, old self) }

  if not @mail.is_current(login) { return }
  name = login.name
  if @room_names.get(name) is some(room_name) { @lose_connection(edit tx, name, copy room_name) }
  @mail.close(name)
  @last_lines.remove(name)
}

pub fn Hall.note_line(edit self, login: Login) {
  if @mail.is_current(login) { @last_lines.put(login.name, Clock.monotonic()) }
}

// Leaving a table takes a line, so any game that ended after a player's last line was at the table
// where they still sit.
fn Hall.is_idle(self, name: Str, last_line: MonotonicTime, now: MonotonicTime) -> Bool {
  if now - last_line < @idle_time { return false }
  room_name = @room_names.get(name) else return true
  @rooms.get(room_name)?.has_played_within(@idle_time, now) != true
}

pub fn Hall.idle_players(self, now: MonotonicTime) -> List<Text> {
  @last_lines.keys_where((name, last_line) => @is_idle(name, last_line, now))
}

// The player may have typed or gone since `idle_players` named them, so this looks again.
pub fn Hall.dismiss_if_idle(edit self, edit tx: Tx, name: Str) {
  // Silence never costs anyone a game that's running.
  claim if (old @room_names).get(name) is some(room_name)
      and (old @rooms).get(room_name) is some(room)
      and room.is_playing() {
    identical(self, old self)
  }

  if @last_lines.get(name) is some(last_line) and @is_idle(name, last_line, Clock.monotonic()) {
    @dismiss(edit tx, name, guide.silent_too_long)
  }
}

// The seat is given up at once, since a connection can take a while to end.
fn Hall.dismiss(edit self, edit tx: Tx, name: Str, farewell: Str) {
  @mail.say_goodbye(edit tx, name, farewell)
  @last_lines.remove(name)
  if @room_names.get(name) is some(room_name) { @leave(edit tx, name, copy room_name) }
}

// Whether only the mail and the tables' airtime differ.
spec fn Hall.is_same_but_for_talk(self, other: Hall) -> Bool {
  identical(self, Hall { ..other, mail: @mail, rooms: @rooms }) and every key: Text {
    if other.rooms.get(key) is some(before) {
      @rooms.get(key) is some(after) and after.is_same_but_for_airtime(before)
    }
  }
}

pub fn Hall.obey(edit self, edit tx: Tx, login: Login, command: Command) {
  claim if not (old @mail).is_current(login) { identical(self, old self) }
  claim before Hall.say(_, _, speaker, remark) { speaker == login.name and command == :say(remark) }
  claim if command is :say(_) { @is_same_but_for_talk(old self) }

  if not @mail.is_current(login) { return }
  name = login.name
  match command {
    :help => @mail.tell(edit tx, name, guide.help)
    :rules => @mail.tell(edit tx, name, guide.rules)
    :quit => @dismiss(edit tx, name, "Goodbye.")
    :tables => @mail.tell(edit tx, name, @open_tables())
    :join(room_name, word) => @join(edit tx, name, room_name, word)
    :leave => @leave(edit tx, name, @room_name_of(name))
    :say(remark) => @say(edit tx, name, remark)
    :play(play) => @play(edit tx, name, play)
  }
}

fn Hall.say(edit self, edit tx: Tx, name: Str, remark: Remark) {
  // It's said at the speaker's own table, and nothing else is sent.
  claim before Room.say(room, _, _, speaker, said) {
    speaker == name
      and said == remark
      and (old @room_names).get(name) is some(own)
      and identical((old @rooms).get(own), some(room))
  }

  claim if fails { identical(@mail, old @mail) }
  claim never uses Mail.tell except [Room.say]

  room_name = @room_name_of(name)
  if @codes.appear_in(remark) { fail Refusal.code_is_secret }
  @rooms.at_to_edit(room_name).say(edit @mail, edit tx, name, remark)
}

fn Hall.play(edit self, edit tx: Tx, name: Str, play: Play) {
  // A player only makes the move that they typed, and only for their own seat.
  claim before Room.cut(room, _, _, seat, cut) { play == :cut(cut) and room.is_seat_of(seat, name) }
  claim before Room.choose(room, _, _, seat, side) {
    play == :choose(side) and room.is_seat_of(seat, name)
  }

  room_name = @room_name_of(name)
  edit room = @rooms.at_to_edit(room_name)
  match play {
    :look => @mail.tell(edit tx, name, room.look(name))
    :add_bot => room.add_bot(edit @mail, edit tx)
    :start => room.start(edit @mail, edit tx, name)
    :start_match(length) => room.start_match(edit @mail, edit tx, name, length)
    :standings => @mail.tell(edit tx, name, room.standings())
    :ready => room.ready(edit @mail, edit tx, name)
    :cut(cut) => room.accept_cut(edit @mail, edit tx, name, cut)
    :choose(side) => room.accept_choice(edit @mail, edit tx, name, side)
  }

  @settle(edit tx, room_name)
}

pub fn Hall.rooms_due(self, now: MonotonicTime) -> List<Text> {
  @rooms.keys_where((_, room) => room.is_due(now))
}

// Players may have moved or left since `rooms_due` named the room, so this looks again.
pub fn Hall.advance(edit self, edit tx: Tx, room_name: Str) {
  claim before Room.advance(room, _, _) {
    any Clock.monotonic() returned now { room.is_due(now) }
  }

  edit room = @rooms.get_to_edit(room_name) else return
  if room.is_due(Clock.monotonic()) { room.advance(edit @mail, edit tx) }
  @settle(edit tx, room_name)
}

// Adding or removing a row of a Table can panic, so this leaves that to a later `settle`.
pub fn Hall.abandon_game(edit self, edit tx: Tx, room_name: Str) {
  claim never panics
  claim if @rooms.get(room_name) is some(room) and room.is_open() { @open_rooms.has(room_name) }

  edit room = @rooms.get_to_edit(room_name) else return
  room.abandon_game(edit @mail, edit tx)
  if room.is_open() { @open_rooms.hold(room_name) }
}

fn Hall.room_name_of(self, name: Str) -> Text { @room_names.get(name) else fail Refusal.not_seated }

// Brings the hall's codes, names and lists up to date with a room, and closes it if it's deserted.
pub fn Hall.settle(edit self, edit tx: Tx, room_name: Str) {
  @act_on_notices(edit tx, room_name)
  room = @rooms.get(room_name) else return
  if room.is_deserted() { return @close_room(edit tx, room_name) }

  if room.is_open() { @open_rooms.add(room_name) } else { @open_rooms.remove(room_name) }
  if room.is_unattended() {
    @unattended.push_back(room_name)  // If it's there already, it keeps its place.
  } else {
    @unattended.remove(room_name)
  }

  if @unattended.size() > @max_unattended { @close_room(edit tx, @least_played()) }
}

// Issues codes for a game that has begun. For one that has ended, it spends them, and frees the
// names of the absent.
fn Hall.act_on_notices(edit self, edit tx: Tx, room_name: Str) {
  edit room = @rooms.get_to_edit(room_name) else return
  for notice in take room.collect_notices() {
    match take notice {
      :began(people) => for name in people { @codes.issue(edit @mail, edit tx, name) }
      :ended(GameEnd { people, absent, ending }) => {
        @codes.retire(people, ending)
        for name in absent { @room_names.remove(name) }
      }
    }
  }
}

// The unattended room with the fewest typed moves, so that games which nobody has played can't
// crowd out the others. Among equals this finds the first, which has been unattended longest.
fn Hall.least_played(self) -> Text {
  @unattended.keys().min_by(name => @rooms.at(name).typed_moves)
    else panic("too many rooms are unattended")
}

// Removes a room where nobody is connected. A game that's still running there keeps no ending.
fn Hall.close_room(edit self, edit tx: Tx, room_name: Str) {
  @act_on_notices(edit tx, room_name)  // It may have an abandoned game that isn't settled yet.
  for name in @rooms.at(room_name).people() { @forget_seat(name) }
  @rooms.remove(room_name)
  @unattended.remove(room_name)
  @open_rooms.remove(room_name)
}

fn Hall.forget_seat(edit self, name: Str) {
  @room_names.remove(name)
  @codes.revoke(name)
}

fn Hall.open_tables(self) -> Text {
  names = @open_rooms.first(max_tables_listed)
  if names.is_empty() {
    return "No table has a free seat. Type 'join' and any name to open one."
  }

  var lines = names.map(name => "  {name}: {@rooms.at(name).roster()}")
  unlisted = @open_rooms.size() - names.size
  if unlisted > 0 { lines.push("  and {unlisted} more") }
  "Tables with a free seat:\n{lines.join("\n")}"
}

fn Hall.join(edit self, edit tx: Tx, name: Str, room_name: Str, word: Text?) {
  if @room_names.has(name) { fail Refusal.already_seated }
  @rooms.get_or_insert(room_name, Room(@pace, word)).join(edit @mail, edit tx, name, word)
  @room_names.put(name, room_name)
  @settle(edit tx, room_name)
}

fn Hall.leave(edit self, edit tx: Tx, name: Str, room_name: Str) {
  @rooms.at_to_edit(room_name).leave(edit @mail, edit tx, name)
  @forget_seat(name)
  @settle(edit tx, room_name)
}

fn Hall.lose_connection(edit self, edit tx: Tx, name: Str, room_name: Str) {
  if not @rooms.at(room_name).is_playing() { return @leave(edit tx, name, room_name) }
  @rooms.at_to_edit(room_name).lose_connection(edit @mail, edit tx, name)
  @settle(edit tx, room_name)
}
