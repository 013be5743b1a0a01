// One gaming table, and those who sit at it. It's called a room here, since a Table is a map.
// This file has its state and the rules that every method keeps. Each part does one job with them.
import rate_limit { Window, WindowLimit }
import shared_state { Tx }
import ./airtime { Airtime }
import ./bot
import ./command { Remark }
import ./deeds { Seat, Side, max_players }
import ./game { Cut, Face, Game, Turn }
import ./mail { Mail }
import ./matches { Length, Match, Score }
import ./refusal { Refusal }
import ./report { Report }
import ./screen
import ./turn_clock { Pace, TurnClock }

part room/seating
part room/presence
part room/talk
part room/play
part room/own_moves
part room/match_play
part room/game_end

// A person whose connection ends during a game is `absent`. Once a move has waited for them in
// vain, they're `covered` by a bot. A bot also plays on for a person who has `departed` for good,
// so that nobody can spoil a game by leaving it.
table Kind | is_waited_for: Bool | is_own_seat: Bool {
  person   | true                | true
  absent   | true                | true
  covered  | false               | true
  departed | false               | false
  bot      | false               | false
}

// `is_ready` only counts in a break.
data Sitter { name: Text, kind: Kind, is_ready: Bool = false }

// What a room has to tell the hall, which keeps the codes and the names. A match is one game here.
pub type Notice = began(people: List<Text>) | ended(GameEnd)

// How a single game or a whole match ended. `people` still had a seat in it, and those of them who
// were `absent` have now lost it. If it was played to its end, `ending` is what the table read.
pub data GameEnd { people: List<Text>, absent: List<Text>, ending: Text? }

// `sitters` is in the order of the seats, which is the order of joining except during a match. A
// game or a match that's over is dropped.
// A method that fails may leave a Room half changed, and relies on the hall's draft being dropped.
pub type Room {
  clock: TurnClock,
  word: Text? = none,  // what it takes to join, if the table is private
  sitters: List<Sitter> = [],
  arrivals: Window = Window(),
  airtime: Airtime = Airtime(),
  game: Game? = none,
  contest: Match? = none,
  pub readonly typed_moves: Size = 0,  // people's cuts and choices in this game or match
  notices: List<Notice> = [],          // oldest first, until the hall collects them
}
  claim @sitters.size <= max_players
  claim if @game is some(game) { game.phase is not :over and is_played_by(game, @sitters) }
  claim if @contest is some(contest) { is_seated_for(contest, @sitters) }
  claim every method { @word == old @word }

  // Everyone who has a seat has an allowance for talk, whether or not they've spoken.
  claim every sitter in @sitters {
    if sitter.kind.is_own_seat { @airtime.allowance_of(sitter.name) is not none }
  }

  // A match is never replaced by another, and only changes when one of its games ends.
  claim every method {
    if old @contest is some(before) and @contest is some(after) {
      after == before or after.finished == before.finished + 1
    }
  }

  // Nothing that happens in a break moves the time at which it ends.
  claim every method {
    if (old self).is_in_break() and @is_in_break() and @contest == old @contest {
      @clock.due == old @clock.due
    }
  }

spec fn is_played_by(game: Game, sitters: [Sitter]) -> Bool {
  game.players.size == sitters.size
    and every seat, sitter in sitters { game.players[seat].name == sitter.name }
}

spec fn is_seated_for(contest: Match, sitters: [Sitter]) -> Bool {
  contest.totals.size == sitters.size and every player, total in contest.totals {
    sitters[contest.seat_of(player)].name == total.name
  }
}

pub fn Room.new(pace: Pace, take word: Text?) -> Room { Room { clock: TurnClock(pace), word } }

// Whether the table is public and has a free seat.
pub fn Room.is_open(self) -> Bool {
  @word is none and not @is_playing() and @sitters.size < max_players
}

// A match counts as one running game, breaks included.
pub fn Room.is_playing(self) -> Bool { @game is not none or @contest is not none }

pub fn Room.is_in_break(self) -> Bool { @game is none and @contest is not none }

pub fn Room.is_unattended(self) -> Bool { not @sitters.any(sitter => sitter.kind is :person) }

// Whether nobody is here, and nobody could come back.
pub fn Room.is_deserted(self) -> Bool { not @sitters.any(sitter => sitter.kind.is_own_seat) }

// Those who are here, or could come back.
pub fn Room.people(self) -> List<Text> {
  @sitters.filter(sitter => sitter.kind.is_own_seat).map(sitter => sitter.name)
}

fn Room.absent(self) -> List<Text> {
  @sitters.filter(sitter => sitter.kind is :absent | :covered).map(sitter => sitter.name)
}

fn Room.departed(self) -> List<Text> {
  @sitters.filter(sitter => sitter.kind is :departed).map(sitter => sitter.name)
}

pub fn Room.collect_notices(edit self) -> List<Notice> { replace(edit @notices, []) }

// Whether a game is on, or ended less than `time` ago.
pub fn Room.has_played_within(self, time: Duration, now: MonotonicTime) -> Bool {
  @is_playing() or @clock.has_stopped_within(time, now)
}

pub fn Room.roster(self) -> Text { @sitters.map(sitter => sitter.name).join(", ") }

// Whether the person with this name is in that seat, and hasn't left it.
pub spec fn Room.is_seat_of(self, seat: Int, name: Str) -> Bool {
  @is_person_in(seat) and @sitters[seat].name == name
}

fn Room.seat_of(self, name: Str) -> Seat {
  claim @is_seat_of(result, name)

  @sitters.find_where(sitter => sitter.kind is :person and sitter.name == name)
    else panic("the hall knows who sits where")
}

spec fn Room.is_person_in(self, seat: Int) -> Bool { @sitters.get(seat)?.kind == :person }

fn Room.announce(self, edit mail: Mail, edit tx: Tx, lines: Str) {
  for sitter in @sitters {
    if sitter.kind is :person { mail.tell(edit tx, sitter.name, lines) }
  }
}
