// The score of a match, and who sits where in each of its games.
import ./deeds { Seat, max_players }
import ./sealed/odds { Worth }

pub type Length = Int where 2 <= it <= 12  // In games.

// One player's figures, for a game or for all of the games so far.
pub data Score { name: Text, wins: Size = 0, net: Worth = 0, judgment: Worth = 0, luck: Worth = 0 }

// Players are numbered in the order of joining, and `totals` is in that order.
pub type Match {
  pub readonly length: Length,
  pub readonly finished: Size,
  pub readonly totals: List<Score>,
}
  claim 2 <= @totals.size <= max_players and @finished <= @length

pub fn Match.new(names: [Text], length: Length) -> Match {
  require 2 <= names.size <= max_players
  claim result.length == length and result.finished == 0
  claim result.totals == names.map(name => Score { name, wins: 0, net: 0, judgment: 0, luck: 0 })

  Match { length, finished: 0, totals: names.map(name => Score { name }) }
}

pub fn Match.is_over(self) -> Bool { @finished == @length }

pub fn Match.is_last_game(self) -> Bool { @finished + 1 >= @length }

// Names the game that's being played, or that comes next, as in "2 of 4".
pub fn Match.progress(self) -> Text { "{@finished + 1} of {@length}" }

// Where a player sits in that game. After each game, the first player moves to the end.
pub fn Match.seat_of(self, player: Seat) -> Seat {
  claim never panics
  claim result < @totals.size
  claim if @finished == 0 and player < @totals.size { result == player }

  (player - @finished).floor_mod(@totals.size)
}

// In as many successive games as there are players, nobody has a seat twice, so each has every
// seat.
pub proof fn no_seat_twice(earlier: Match, later: Match, player: Seat) {
  require earlier.totals.size == later.totals.size
  require 0 < later.finished - earlier.finished < later.totals.size
  claim earlier.seat_of(player) != later.seat_of(player)
}

pub spec fn Match.is_seating_of(self, scores: [Score]) -> Bool {
  scores.size == @totals.size
    and every player, total in @totals { scores[@seat_of(player)].name == total.name }
}

// Adds a game's scores, which are in the order of its seats.
pub fn Match.record(edit self, scores: [Score]) {
  require not @is_over()
  proved require @is_seating_of(scores)
  claim @finished == old @finished + 1 and @length == old @length
  claim @totals.size == old @totals.size

  // Each total gains just the figures that have its own name.
  claim every player, total in @totals {
    before = (old @totals)[player]
    own = scores[(old self).seat_of(player)]
    total.name == before.name
      and own.name == total.name
      and total.wins == before.wins + own.wins
      and total.net == before.net + own.net
      and total.judgment == before.judgment + own.judgment
      and total.luck == before.luck + own.luck
  }

  @totals = List.filled_by(@totals.size, player => @totals[player].plus(scores[@seat_of(player)]))
  @finished += 1
}

fn Score.plus(self, other: Score) -> Score {
  Score {
    name: @name,
    wins: @wins + other.wins,
    net: @net + other.net,
    judgment: @judgment + other.judgment,
    luck: @luck + other.luck,
  }
}

test "each game's figures follow their players round the table" {
  var contest = Match(["ann", "bob", "cy"], 4)
  for names in [
    ["ann", "bob", "cy"],
    ["bob", "cy", "ann"],
    ["cy", "ann", "bob"],
    ["ann", "bob", "cy"],
  ] {
    expect not contest.is_over()
    contest.record([
      Score { name: names[0], wins: 1, net: 100, judgment: 100.01, luck: -0.01 },
      Score { name: names[1], net: 10, judgment: 10 },
      Score { name: names[2], net: -1, luck: -1 },
    ])
  }

  expect contest.is_over()
  expect contest.totals == [
    Score { name: "ann", wins: 2, net: 209, judgment: 210.02, luck: -1.02 },
    Score { name: "bob", wins: 1, net: 119, judgment: 120.01, luck: -1.01 },
    Score { name: "cy", wins: 1, net: 108, judgment: 110.01, luck: -2.01 },
  ]
}
