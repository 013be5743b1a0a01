import ./plays { game_for, roll_sixes }

fn Game.purses(self) -> List<Int> { @players.map(player => Int(player.chips)) }

// Cuts the first place off the cutter's latest deed that has two, and has it taken.
fn Game.trade_one_place(edit self) -> (Int, Int) {
  :cutting(turn) = @phase else panic("nobody is to cut")
  deed = @register.deeds.last_where(deed => deed.holder == turn.cutter and deed.places.size() > 1)
    else panic("the cutter has nothing to cut")
  _ = @cut(turn.cutter, Cut { after: deed.places.first })
  _ = @choose(turn.chooser, :early)
  (turn.cutter, turn.chooser)
}

test "a place pays nothing on the roll that fills it" {
  var game = game_for(2)
  roll_sixes(edit game, 24)
  expect game.purses() == [126, 150]

  _ = game.trade_one_place()  // Place 51 goes to bob.
  roll_sixes(edit game, 1)
  expect game.purses() == [126 + 24, 150 + 51]
}

test "a hundred sixes end the game with no rent paid" {
  var game = game_for(2)
  roll_sixes(edit game, 100)
  expect game.phase is :over
  expect game.purses() == [100, 100]
}

test "chips go with the part that they were put on" {
  var game = game_for(2)
  roll_sixes(edit game, 20)
  _ = game.cut(0, Cut { after: 60, chips: 130, sweetened: :early })

  taken = each(Side.all)
  expect game.choose(1, taken).dice_left == 80
  expect game.purses() == if taken is :early { [0, 280] } else { [130, 150] }
  expect game.register.deed_at(60)?.holder == if taken is :early { 1 } else { 0 }
  expect game.register.deed_at(61)?.holder == if taken is :early { 0 } else { 1 }
}

test "a move that breaks a rule is refused" {
  var game = game_for(2)
  expect game.cut(0, Cut { after: 60 }) fails :not_your_cut
  roll_sixes(edit game, 20)
  expect game.cut(1, Cut { after: 80 }) fails :not_your_cut
  expect game.cut(0, Cut { after: 80 }) fails :not_your_place
  expect game.cut(0, Cut { after: 20 }) fails :not_your_place
  expect game.cut(0, Cut { after: 75 }) fails :nothing_after
  expect game.cut(0, Cut { after: 60, chips: 131 }) fails :too_few_chips
  expect game.choose(1, :early) fails :not_your_choice

  _ = game.cut(0, Cut { after: 21 })
  expect game.cut(0, Cut { after: 22 }) fails :not_your_cut
  expect game.choose(0, :early) fails :not_your_choice
}

test "the cut goes round the table, and each cutter offers to the others in turn" {
  var game = game_for(3), turns = List<(Int, Int)>()
  for _ in 0..7 {
    roll_sixes(edit game, 0)
    turns.push(game.trade_one_place())
  }

  expect turns == [(0, 1), (1, 2), (2, 0), (0, 2), (1, 0), (2, 1), (0, 1)]
}

test "a player with nothing to divide is passed over, and if nobody has, the dice roll on" {
  var game = game_for(2)
  roll_sixes(edit game, 98)
  expect game.trade_one_place() == (1, 0)

  roll_sixes(edit game, 0)
  expect game.phase is :rolling
}
