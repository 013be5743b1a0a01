// One gaming table, and those who sit at it. It's called a room here, since a Table is a map.
import rate_limit { Window, WindowLimit }
import shared_state { Tx }
import ./airtime { Airtime }
import ./bot
import ./command { Remark }
import ./deeds { Seat, Side, max_players }
import ./game { Cut, Face, Game, Turn }
import ./mail { Mail }
import ./matches { Length, Match, Score }
import ./refusal { Refusal }
import ./report { Report }
import ./screen
import ./turn_clock { Pace, TurnClock }

// A person whose connection ends during a game is `absent`. Once a move has waited for them in
// vain, they're `covered` by a bot. A bot also plays on for a person who has `departed` for good,
// so that nobody can spoil a game by leaving it.
table Kind | is_waited_for: Bool | is_own_seat: Bool {
  person   | true                | true
  absent   | true                | true
  covered  | false               | true
  departed | false               | false
  bot      | false               | false
}

// `is_ready` only counts in a break.
data Sitter { name: Text, kind: Kind, is_ready: Bool = false }

// Whether a break goes on for them.
fn Sitter.is_awaited(self) -> Bool { @kind is :person and not @is_ready }

// No person's name has a hyphen.
const bot_names: List<Text> = ["ada-bot", "blaise-bot", "carl-bot", "pierre-bot", "thomas-bot"]

// Like talk, coming and going isn't paced by a game or limited by the seats. With no limit, a
// stranger could fill the outbox of everyone at a table, and so disconnect them.
const arrival_limit = WindowLimit { n: 20, per: 10s }

const play_again = "\nType 'start' to play again, or 'leave'."

// What a room has to tell the hall, which keeps the codes and the names. A match is one game here.
pub type Notice = began(people: List<Text>) | ended(GameEnd)

// How a single game or a whole match ended. `people` still had a seat in it, and those of them who
// were `absent` have now lost it. If it was played to its end, `ending` is what the table read.
pub data GameEnd { people: List<Text>, absent: List<Text>, ending: Text? }

// `sitters` is in the order of the seats, which is the order of joining except during a match. A
// game or a match that's over is dropped.
// A method that fails may leave a Room half changed, and relies on the hall's draft being dropped.
pub type Room {
  clock: TurnClock,
  word: Text? = none,  // what it takes to join, if the table is private
  sitters: List<Sitter> = [],
  arrivals: Window = Window(),
  airtime: Airtime = Airtime(),
  game: Game? = none,
  contest: Match? = none,
  pub readonly typed_moves: Size = 0,  // people's cuts and choices in this game or match
  notices: List<Notice> = [],          // oldest first, until the hall collects them
}
  claim @sitters.size <= max_players
  claim if @game is some(game) { game.phase is not :over and is_played_by(game, @sitters) }
  claim if @contest is some(contest) { is_seated_for(contest, @sitters) }
  claim every method { @word == old @word }

  // Everyone who has a seat has an allowance for talk, whether or not they've spoken.
  claim every sitter in @sitters {
    if sitter.kind.is_own_seat { @airtime.allowance_of(sitter.name) is not none }
  }

  // A match is never replaced by another, and only changes when one of its games ends.
  claim every method {
    if old @contest is some(before) and @contest is some(after) {
      after == before or after.finished == before.finished + 1
    }
  }

  // Nothing that happens in a break moves the time at which it ends.
  claim every method {
    if (old self).is_in_break() and @is_in_break() and @contest == old @contest {
      @clock.due == old @clock.due
    }
  }

spec fn is_played_by(game: Game, sitters: [Sitter]) -> Bool {
  game.players.size == sitters.size
    and every seat, sitter in sitters { game.players[seat].name == sitter.name }
}

spec fn is_seated_for(contest: Match, sitters: [Sitter]) -> Bool {
  contest.totals.size == sitters.size and every player, total in contest.totals {
    sitters[contest.seat_of(player)].name == total.name
  }
}

pub fn Room.new(pace: Pace, take word: Text?) -> Room { Room { clock: TurnClock(pace), word } }

// Whether the table is public and has a free seat.
pub fn Room.is_open(self) -> Bool {
  @word is none and not @is_playing() and @sitters.size < max_players
}

// A match counts as one running game, breaks included.
pub fn Room.is_playing(self) -> Bool { @game is not none or @contest is not none }

pub fn Room.is_in_break(self) -> Bool { @game is none and @contest is not none }

pub fn Room.is_unattended(self) -> Bool { not @sitters.any(sitter => sitter.kind is :person) }

// Whether nobody is here, and nobody could come back.
pub fn Room.is_deserted(self) -> Bool { not @sitters.any(sitter => sitter.kind.is_own_seat) }

// Those who are here, or could come back.
pub fn Room.people(self) -> List<Text> {
  @sitters.filter(sitter => sitter.kind.is_own_seat).map(sitter => sitter.name)
}

fn Room.absent(self) -> List<Text> {
  @sitters.filter(sitter => sitter.kind is :absent | :covered).map(sitter => sitter.name)
}

fn Room.departed(self) -> List<Text> {
  @sitters.filter(sitter => sitter.kind is :departed).map(sitter => sitter.name)
}

pub fn Room.collect_notices(edit self) -> List<Notice> { replace(edit @notices, []) }

pub fn Room.is_due(self, now: MonotonicTime) -> Bool {
  claim if result { now >= @clock.due }  // Hall.advance's claim relies on this.

  @clock.due <= now
}

// Whether a game is on, or ended less than `time` ago.
pub fn Room.has_played_within(self, time: Duration, now: MonotonicTime) -> Bool {
  @is_playing() or @clock.has_stopped_within(time, now)
}

pub fn Room.roster(self) -> Text { @sitters.map(sitter => sitter.name).join(", ") }

// Whether the person with this name is in that seat, and hasn't left it.
pub spec fn Room.is_seat_of(self, seat: Int, name: Str) -> Bool {
  @is_person_in(seat) and @sitters[seat].name == name
}

fn Room.seat_of(self, name: Str) -> Seat {
  claim @is_seat_of(result, name)

  @sitters.find_where(sitter => sitter.kind is :person and sitter.name == name)
    else panic("the hall knows who sits where")
}

spec fn Room.is_person_in(self, seat: Int) -> Bool { @sitters.get(seat)?.kind == :person }

spec fn Room.waits_for(self, seat: Int) -> Bool {
  @sitters.get(seat)?.kind is some(:person | :absent)
}

spec fn Room.has_unready_person(self) -> Bool {
  any sitter in @sitters { sitter.kind is :person and not sitter.is_ready }
}

fn Room.announce(self, edit mail: Mail, edit tx: Tx, lines: Str) {
  for sitter in @sitters {
    if sitter.kind is :person { mail.tell(edit tx, sitter.name, lines) }
  }
}

pub fn Room.join(edit self, edit mail: Mail, edit tx: Tx, name: Str, word: Text?) {
  // Without the word, nobody sits down, uses up an arrival or causes any news.
  claim if word != old @word {
    fails and identical(self, old self) and identical(mail, old mail)
  }

  claim @keeps_allowances_of_all_but(name, old self)

  if word != @word {
    fail if @word is none { Refusal.table_public } else { Refusal.table_private }
  }

  @require_free_seat()
  if @arrivals.try_take(arrival_limit, Clock.monotonic()) is :wait(_) { fail Refusal.table_busy }
  @airtime.assign(name, @people(), Clock.monotonic())
  @sit(edit mail, edit tx, Sitter { name, kind: :person })
  mail.tell(
    edit tx,
    name,
    "Type 'bot' to add a computer player, and 'start' when everyone is here.",
  )
}

pub fn Room.add_bot(edit self, edit mail: Mail, edit tx: Tx) {
  @require_free_seat()
  name = bot_names[@sitters.count(sitter => sitter.kind is :bot)]
  @sit(edit mail, edit tx, Sitter { name, kind: :bot })
}

fn Room.require_free_seat(self) {
  if @is_playing() { fail Refusal.game_is_on }
  if @sitters.size == max_players { fail Refusal.table_full }
}

fn Room.sit(edit self, edit mail: Mail, edit tx: Tx, sitter: Sitter) {
  proved require not @is_playing() and @sitters.size < max_players
  proved require if sitter.kind.is_own_seat { @airtime.allowance_of(sitter.name) is not none }

  @sitters.push(sitter)
  @announce(edit mail, edit tx, "{sitter.name} sits down. At the table: {@roster()}.")
}

pub fn Room.leave(edit self, edit mail: Mail, edit tx: Tx, name: Str) {
  // Leaving changes nothing in the game, nor anyone else's seat or time, and makes no move later.
  claim if not (old self).is_in_break() { @game == old @game and @clock.due <= old @clock.due }
  claim every seat, sitter in old @sitters {
    if @is_playing() and sitter.name != name {
      @sitters[seat] == sitter and (@game?.mover() != seat or @clock.due == old @clock.due)
    }
  }

  // It ends a break if nobody else is awaited.
  claim if (old self).is_in_break() { (@game is none) == @has_unready_person() }

  @announce(edit mail, edit tx, "{name} leaves the table.")
  seat = @seat_of(name)
  if not @is_playing() {
    @sitters.remove(seat)
    return
  }

  @sitters[seat].kind = :departed
  @announce(edit mail, edit tx, "A bot will play out {name}'s hand.")
  if @game?.mover() == seat { @clock.shorten_to_pause() }
  @end_break_if_ready(edit mail, edit tx)
}

pub fn Room.lose_connection(edit self, edit mail: Mail, edit tx: Tx, name: Str) {
  require @is_playing()

  // It changes nothing in the game, nor its clock, nor anyone else's seat.
  claim if not (old self).is_in_break() { @game == old @game and @clock == old @clock }

  claim every seat, sitter in old @sitters {
    if sitter.name != name { @sitters[seat] == sitter }
  }

  // It ends a break if nobody else is awaited.
  claim if (old self).is_in_break() { (@game is none) == @has_unready_person() }

  @sitters[@seat_of(name)].kind = :absent
  @announce(edit mail, edit tx, "{name} has lost the connection.")
  @end_break_if_ready(edit mail, edit tx)
}

// The person needn't be absent, since a connection can seem alive long after it's lost.
pub fn Room.take_back(edit self, edit mail: Mail, edit tx: Tx, name: Str) {
  // It changes nothing in the game, nor anyone else's seat or time, and gains no time.
  claim @game == old @game and @clock.last_step == old @clock.last_step
  claim @clock.due == old @clock.due or @clock.due == @clock.last_step + @clock.pace.turn_time
  claim every seat, sitter in old @sitters {
    if sitter.name != name {
      @sitters[seat] == sitter and (@game?.mover() != seat or @clock.due == old @clock.due)
    }
  }

  // An abandoned game's codes are only revoked in a later step.
  if not @is_playing() { fail Refusal.no_such_code }

  seat = @sitters.find_where(sitter => sitter.kind.is_own_seat and sitter.name == name)
    else panic("a code is spent when its seat is given up")
  @sitters[seat].kind = :person
  if @game?.mover() == seat { @clock.restore_turn_time() }
  for other in @sitters {
    if other.kind is :person and other.name != name {
      mail.tell(edit tx, other.name, "{name} is back.")
    }
  }

  mail.tell(edit tx, name, "Welcome back, {name}.\n{@look(name)}")
}

pub spec fn Room.is_same_but_for_airtime(self, other: Room) -> Bool {
  identical(self, Room { ..other, airtime: @airtime })
}

// Whether everyone else who had a seat may say just as much as before.
spec fn Room.keeps_allowances_of_all_but(self, name: Str, before: Room) -> Bool {
  every sitter in before.sitters {
    if sitter.kind.is_own_seat and sitter.name != name {
      @airtime.allowance_of(sitter.name) == before.airtime.allowance_of(sitter.name)
    }
  }
}

pub fn Room.say(edit self, edit mail: Mail, edit tx: Tx, name: Str, remark: Remark) {
  // It changes no deed, chip, turn, readiness or clock.
  claim @is_same_but_for_airtime(old self)
  claim @keeps_allowances_of_all_but(name, old self)

  // Just the people who are connected here are sent it, under the speaker's name.
  claim before Mail.tell(_, _, receiver, lines) {
    lines == "{name} says: {remark}"
      and any sitter in old @sitters { sitter.kind is :person and sitter.name == receiver }
  }

  claim every sitter in old @sitters {
    if succeeds and sitter.kind is :person { Mail.tell(name: sitter.name) called }
  }

  claim if fails { identical(mail, old mail) }

  line = "{name} says: {remark}"
  @airtime.spend(name, line.size + "\n".size, Clock.monotonic())
  @announce(edit mail, edit tx, line)
}

pub fn Room.look(self, name: Str) -> Text {
  if @game is none and @contest is some(contest) {
    awaited = @sitters.filter(sitter => sitter.is_awaited()).map(sitter => sitter.name)
    status = "{report.standings(contest, @departed())}\nWaiting for {awaited.join(", ")}."
    return if awaited.has(name) { "{status}\n{ready_prompt(contest)}" } else { status }
  }

  game = @game else return "At the table: {@roster()}."
  status = "{screen.dice_count(game.dice_left())} left.\n{screen.board(game)}"
  if screen.prompt(game, @seat_of(name)) is some(prompt) { "{status}\n{prompt}" } else { status }
}

fn ready_prompt(contest: Match) -> Text { "> Type 'ready' for game {contest.progress()}." }

pub fn Room.standings(self) -> Text {
  contest = @contest else fail Refusal.no_match
  report.standings(contest, @departed())
}

fn Room.require_can_start(self) {
  if @is_playing() { fail Refusal.game_is_on }
  if @sitters.size < 2 { fail Refusal.too_few_players }
}

pub fn Room.start(edit self, edit mail: Mail, edit tx: Tx, name: Str) {
  @require_can_start()
  @begin(edit mail, edit tx, "{name} starts the game")
}

// With no length, there's a game for each player.
pub fn Room.start_match(edit self, edit mail: Mail, edit tx: Tx, name: Str, length: Length?) {
  @require_can_start()
  @contest = Match(@sitters.map(sitter => sitter.name), length else @sitters.size)
  @begin(edit mail, edit tx, "{name} starts a match")
}

fn Room.begin(edit self, edit mail: Mail, edit tx: Tx, headline: Str) {
  proved require @game is none

  @notices.push(:began(@people()))
  @announce(edit mail, edit tx, "\n{headline}, with {@clock.pace.turn_time} for each move.")
  @deal(edit mail, edit tx)
}

pub fn Room.ready(edit self, edit mail: Mail, edit tx: Tx, name: Str) {
  // It only speaks for this person, and ends the break if nobody else is awaited.
  claim if fails { identical(self, old self) and identical(mail, old mail) }
  claim if succeeds {
    (old self).is_in_break() and (@game is none) == @has_unready_person()
  }

  claim every seat, sitter in old @sitters {
    if sitter.name != name { @sitters[seat] == sitter }
  }

  if not @is_in_break() { fail Refusal.no_break }
  seat = @seat_of(name)
  if @sitters[seat].is_ready { fail Refusal.already_ready }
  @sitters[seat].is_ready = true
  @announce(edit mail, edit tx, "{name} is ready.")
  @end_break_if_ready(edit mail, edit tx)
}

fn Room.end_break_if_ready(edit self, edit mail: Mail, edit tx: Tx) {
  if @is_in_break() and not @sitters.any(sitter => sitter.is_awaited()) {
    @deal(edit mail, edit tx)
  }
}

fn Room.deal(edit self, edit mail: Mail, edit tx: Tx) {
  proved require @game is none

  game = Game(@sitters.map(sitter => sitter.name))
  if @contest is some(contest) {
    @announce(edit mail, edit tx, "\nGame {contest.progress()}.")
  }

  @announce(edit mail, edit tx, screen.board(game))
  @continue_with(edit mail, edit tx, game)
}

pub fn Room.accept_cut(edit self, edit mail: Mail, edit tx: Tx, name: Str, cut: Cut) {
  @cut(edit mail, edit tx, @seat_of(name), cut)
  @typed_moves += 1
}

pub fn Room.accept_choice(edit self, edit mail: Mail, edit tx: Tx, name: Str, side: Side) {
  @choose(edit mail, edit tx, @seat_of(name), side)
  @typed_moves += 1
}

// The server's own moves use `cut` and `choose` too, and don't count as typed.
fn Room.cut(edit self, edit mail: Mail, edit tx: Tx, seat: Seat, cut: Cut) {
  claim before Game.cut(game, by, made) { old @game == game and by == seat and made == cut }

  var game = @game.take() else fail @why_no_game()
  _ = game.cut(seat, cut)
  @continue_with(edit mail, edit tx, game)
}

fn Room.choose(edit self, edit mail: Mail, edit tx: Tx, seat: Seat, side: Side) {
  claim before Game.choose(game, by, taken) { old @game == game and by == seat and taken == side }

  var game = @game.take() else fail @why_no_game()
  trade = game.choose(seat, side)
  @announce(edit mail, edit tx, screen.trade(game, trade))
  @continue_with(edit mail, edit tx, game)
}

fn Room.why_no_game(self) -> Refusal {
  if @is_in_break() { :in_break } else { :no_game }
}

// Takes the step that has fallen due.
pub fn Room.advance(edit self, edit mail: Mail, edit tx: Tx) {
  claim if (old self).is_in_break() { @game is not none }
  claim if @is_in_break() { @has_unready_person() }

  if @is_in_break() { return @deal(edit mail, edit tx) }
  @make_own_move(edit mail, edit tx) catch _ { panic("the server's own move was refused") }
  @end_break_if_ready(edit mail, edit tx)
}

fn Room.make_own_move(edit self, edit mail: Mail, edit tx: Tx) {
  claim succeeds

  // A bot's seat gets just the move that the bot picked, and a person's gets the careless one.
  claim before Game.cut(game, seat, cut) {
    if (old self).is_person_in(seat) {
      bot.careless_cut(game, seat) returned cut
    } else {
      bot.cut(game, seat) returned cut
    }
  }

  claim before Game.choose(game, seat, side) {
    if (old self).is_person_in(seat) {
      bot.careless_choice returned side
    } else {
      game.phase is :choosing(offer) and bot.choose(offer, game.dice_left()) returned side
    }
  }

  // It takes exactly one step.
  claim Game.roll.calls.size + Game.cut.calls.size + Game.choose.calls.size == 1

  game = @game else panic("only a room with a game falls due")
  if game.mover() is some(seat) and @sitters[seat].kind is :absent {
    @sitters[seat].kind = :covered
    @announce(edit mail, edit tx, "A bot will play for {@sitters[seat].name} until they return.")
  }

  match game.phase {
    :rolling => @roll(edit mail, edit tx)
    :cutting(Turn { cutter, .. }) => {
      cut = if @sitters[cutter].kind is :person {
        @announce(
          edit mail,
          edit tx,
          "{@sitters[cutter].name} is out of time, so a deed is halved.",
        )
        bot.careless_cut(game, cutter)
      } else {
        bot.cut(game, cutter)
      }

      @cut(edit mail, edit tx, cutter, cut)
    }
    :choosing(offer) => {
      chooser = offer.turn.chooser
      side = if @sitters[chooser].kind is :person {
        @announce(edit mail, edit tx, "{@sitters[chooser].name} is out of time, so a coin chooses.")
        bot.careless_choice()
      } else {
        bot.choose(offer, game.dice_left())
      }

      @choose(edit mail, edit tx, chooser, side)
    }
    :over => panic("a game that's over is dropped")
  }
}

fn Room.roll(edit self, edit mail: Mail, edit tx: Tx) {
  // Each die has a draw of its own, from six equal chances, and nothing is drawn again. The prices
  // in src/sealed/ take that for granted.
  claim before Random.below(chances) { chances == 6 }
  claim before Game.roll(_, faces) {
    Random.below.calls.size == faces.size
      and every die, face in faces { Random.below.calls[die].result == face - 1 }
  }

  // The players are shown the dice that counted.
  claim before screen.roll(_, shown) {
    any Game.roll(_, faces) returned _ { faces == shown }
  }

  var game = @game.take() else fail Refusal.no_game
  faces = List.filled_by(game.dice_left(), _ => Face(1 + Random.below(6)))
  game.roll(faces)
  @announce(edit mail, edit tx, screen.roll(game, faces))
  if game.phase is :cutting(_) { @announce(edit mail, edit tx, screen.board(game)) }
  @continue_with(edit mail, edit tx, game)
}

// Every step ends here, which tells the players what comes next and sets the clock for it.
fn Room.continue_with(edit self, edit mail: Mail, edit tx: Tx, take game: Game) {
  proved require @game is none and is_played_by(game, @sitters)
  claim if (old game).phase is :over { @game is none } else { @game == old game }
  claim before report.final_report(reported) { reported == old game }

  // A match counts each game once, when it's over, by the scores in its report.
  claim Match.record.calls.size
    == if (old game).phase is :over and old @contest is not none { 1 } else { 0 }
  claim before Match.record(_, scores) {
    any report.final_report(_) returned made { made.scores == scores }
  }

  // A game always has a time at which it moves on. A person gets all of the turn time, even an
  // absent one, until a bot has taken over.
  spec is_waited_for = (old game).mover() is some(seat) and (old self).waits_for(seat)
  claim if @game is not none {
    any Clock.monotonic() returned now {
      @clock.last_step == now
        and @clock.due
          == now + if is_waited_for { @clock.pace.turn_time } else { @clock.pace.pause }
    }
  }

  if game.phase is :over {
    Report { text, scores } = report.final_report(game)
    return @end_game(edit mail, edit tx, text, scores)
  }

  for seat, sitter in @sitters {
    if sitter.kind is :person and screen.prompt(game, seat) is some(prompt) {
      mail.tell(edit tx, sitter.name, prompt)
    }
  }

  @clock.start_step(is_waited_for: game.mover() is some(seat) and @sitters[seat].kind.is_waited_for)
  @game = game
}

fn Room.end_game(edit self, edit mail: Mail, edit tx: Tx, reckoning: Str, scores: [Score]) {
  proved require @game is none
  proved require if @contest is some(contest) { contest.is_seating_of(scores) }
  claim @game is none

  // A match goes on until all of its games are played, and the first player moves to the end.
  claim (@contest is not none)
    == (old @contest is some(before) and before.finished + 1 < before.length)
  claim every seat, sitter in @sitters {
    if @contest is not none {
      sitter.name == (old @sitters)[(seat + 1) % @sitters.size].name
    }
  }

  // A break is set to end one turn time from now, and nobody is ready yet.
  claim if @contest is not none {
    @sitters.all(sitter => not sitter.is_ready)
      and any Clock.monotonic() returned now { @clock.due == now + @clock.pace.turn_time }
  }

  contest = @contest else return @finish(edit mail, edit tx, reckoning)
  if contest.is_last_game() {
    @end_match(edit mail, edit tx, reckoning, scores)
  } else {
    @begin_break(edit mail, edit tx, reckoning, scores)
  }
}

// Adds a game's scores to the match's totals, and moves the first player to the end.
fn Room.record_game(edit self, scores: [Score]) {
  proved require @has_to_record(scores)

  edit contest = @contest else panic("only a match records its games")
  contest.record(scores)
  @sitters.push(@sitters.remove(0))
}

fn Room.begin_break(edit self, edit mail: Mail, edit tx: Tx, reckoning: Str, scores: [Score]) {
  proved require @has_to_record(scores)

  @record_game(scores)
  contest = @current_match()
  standings = report.standings(contest, @departed())
  @announce(edit mail, edit tx, "{reckoning}\n\n{standings}\n\n{ready_prompt(contest)}")
  for edit sitter in @sitters { sitter.is_ready = false }
  @clock.start_break()
}

fn Room.end_match(edit self, edit mail: Mail, edit tx: Tx, reckoning: Str, scores: [Score]) {
  proved require @has_to_record(scores)
  claim not @is_playing()

  @record_game(scores)
  contest = @current_match()
  standings = report.standings(contest, @departed())
  titles = report.titles(contest, @departed())
  @finish(edit mail, edit tx, "{reckoning}\n\n{standings}\n\n{titles}")
}

fn Room.current_match(self) -> read Match { @contest else panic("no match is going on") }

// Whether a game of a match has just ended, and these are its scores.
spec fn Room.has_to_record(self, scores: [Score]) -> Bool {
  @game is none and @contest is some(contest) and contest.is_seating_of(scores)
}

// Ends a single game or a whole match that has been played out.
fn Room.finish(edit self, edit mail: Mail, edit tx: Tx, results: Str) {
  claim not @is_playing()

  @announce(edit mail, edit tx, results)
  @clear_table(results.trim_start())
  @announce(edit mail, edit tx, play_again)
}

// This follows a panic, and a second would end the server. A missing outbox may have caused the
// first, so it doesn't use `announce`.
pub fn Room.abandon_game(edit self, edit mail: Mail, edit tx: Tx) {
  claim never panics

  @clear_table(none)
  for sitter in @sitters {
    if mail.is_open(sitter.name) {
      mail.tell(edit tx, sitter.name, "The game can't go on.\n{play_again}")
    }
  }
}

// Ends the game, and any match. Only the bots and the people who are here keep their seats.
fn Room.clear_table(edit self, take ending: Text?) {
  @game = none
  @typed_moves = 0
  if @contest.take() is some(contest) {
    @sitters = List.filled_by(@sitters.size, player => @sitters[contest.seat_of(player)])
  }

  @notices.push(:ended(GameEnd { people: @people(), absent: @absent(), ending }))
  @sitters.retain(sitter => sitter.kind is :person | :bot)
  @clock.stop()
}
