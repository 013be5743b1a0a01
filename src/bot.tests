import random
import ./plays { game_for, step_at_random }
import ./sealed/odds { Worth }
import ./sealed/reckoning { reckon }

// Bots play the first `bots` seats, and the others move at random.
fn play(players: Int, bots: Int, seed: Int) -> Game {
  var game = game_for(players), rng = random.new(seed)
  while game.phase is not :over {
    match game.phase {
      :cutting(turn) if turn.cutter < bots => _ = game.cut(turn.cutter, cut(game, turn.cutter))
      :choosing(offer) if offer.turn.chooser < bots => {
        _ = game.choose(offer.turn.chooser, choose(offer, game.dice_left()))
      }
      else => step_at_random(edit game, edit rng)
    }
  }

  game
}

test "a bot's moves are never refused" (seed: Int, more_players: u8, bots: u8) {
  expect play(2 + more_players % 5, 1 + bots % 6, seed).phase is :over
}

test "a bot judges far better than chance" {
  var judgment: Worth = 0
  for seed in 0..50 { judgment += reckon(play(2, 1, seed)).accounts[0].judgment }
  expect judgment > Worth.units(50 * 100_00)
}

test "a bot misjudges a part by up to a fifth, either way" {
  places = Places { first: 51, last: 75 }
  percents = List.filled_by(2000, _ => {
    (100.0 * guess_worth(places, 80) / rough_worth(places, 80)).round().to_int_clamped(0, 1000)
  })

  expect Set.of(percents) == Set.of(List.filled_by(41, step => 80 + step))
}
