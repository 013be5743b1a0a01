// The moves that the server really makes at a table.
import /src/game { Offer }
import /src/plays { game_for, roll_sixes }

// Ann, who is to cut with 80 dice left, and bob.
fn first_turn() -> Game {
  var game = game_for(2)
  roll_sixes(edit game, 20)
  game
}

// Has a room take its own step in `game`, with a sitter of this kind in every seat.
fn after_own_move(game: Game, kind: Kind) -> Game {
  var mail = Mail(), tx = Tx.for_test(), airtime = Airtime()
  for player in game.players {
    _ = mail.open(player.name)
    airtime.assign(player.name, [], Clock.monotonic())
  }

  var room = Room {
    clock: TurnClock(Pace { pause: 1s, turn_time: 2m }),
    sitters: game.players.map(player => Sitter { name: player.name, kind }),
    airtime,
    game,
  }

  room.advance(edit mail, edit tx)
  room.game else panic("the game ended")
}

fn side_taken(cut: Cut, kind: Kind) -> Side {
  var game = first_turn()
  _ = game.cut(0, cut)
  after_own_move(game, kind).trades[0].taken
}

test "a bot at a table takes the part that's plainly better" {
  kind = each(Kind.bot, :departed, :absent, :covered)
  for _ in 0..20 {
    expect side_taken(Cut { after: 74 }, kind) == :early
    expect side_taken(Cut { after: 51 }, kind) == :late
    expect side_taken(Cut { after: 51, chips: 130, sweetened: :early }, kind) == :early
    expect side_taken(Cut { after: 74, chips: 130, sweetened: :late }, kind) == :late
  }
}

fn offer_made(game: Game, kind: Kind) -> Offer {
  :choosing(offer) = after_own_move(game, kind).phase else panic("no cut was made")
  offer
}

test "a bot at a table cuts its richest deed, in the later half" {
  kind = each(Kind.bot, :departed, :absent, :covered)
  cuts = List.filled_by(100, _ => Int(offer_made(first_turn(), kind).division.after))
  expect Set.of(cuts) == Set.of([63, 64, 65, 66, 67, 68])
}

// With two dice left, place 100 is worth about five and a half chips more than place 99.
test "a bot at a table adds chips to the poorer part" {
  kind = each(Kind.bot, :departed, :absent, :covered)
  var game = game_for(2)
  roll_sixes(edit game, 98)
  for _ in 0..20 { expect offer_made(game, kind).chips_on(:early) is 4..=8 }
}

// Each bound on a count of random events is about five standard deviations from its mean.
test "a coin chooses for a person who is out of time" {
  sides = List.filled_by(1000, _ => side_taken(Cut { after: 74 }, :person))
  expect sides.count(side => side is :early) is 420..=580
}

test "a die leaves on one roll in six" {
  sixes = List.filled_by(600, _ => Int(after_own_move(game_for(2), :person).register.filled))
  expect sixes.sum() is 9550..=10_450

  // If the dice fall independently, the variance of a roll's sixes is 100 * 1/6 * 5/6, or 13.9.
  variance = sixes.sum(count => (F64(count) - 100.0 / 6.0).powi(2)) / 600.0
  expect 10.0 < variance < 18.0
}
