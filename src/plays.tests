// Helpers for tests that play games.
import random { Rng }
import ./deeds { Side }
import ./game { Cut, Face, Game }

pub fn game_for(players: Int) -> Game {
  names: List<Text> = ["ann", "bob", "cy", "di", "ed", "flo"]
  Game(names[..players])
}

pub fn roll_sixes(edit game: Game, sixes: Int) {
  game.roll(
    List.filled_by(game.dice_left(), die => Face(if die < sixes { 6 } else { 1 + die % 5 }))
  )
}

// Plays one step with fair dice and any legal move.
pub fn step_at_random(edit game: Game, edit rng: Rng) {
  match game.phase {
    :rolling => game.roll(List.filled_by(game.dice_left(), _ => Face(1 + rng.below(6))))
    :cutting(turn) => {
      own = game.register.deeds.filter(
        deed => deed.holder == turn.cutter and deed.places.size() > 1
      )
      places = own[rng.below(own.size)].places
      _ = game.cut(turn.cutter, Cut {
        after: places.first + rng.below(places.size() - 1),
        chips: rng.below(game.players[turn.cutter].chips + 1),
        sweetened: Side.all[rng.below(2)],
      })
    }
    :choosing(offer) => _ = game.choose(offer.turn.chooser, Side.all[rng.below(2)])
    :over => panic("the game is over")
  }
}

// Each place's expected rent, by a way that shares nothing with src/sealed/. A place is paid for
// roll t if enough dice survive t rolls, and each does that by itself with the chance (5/6)^t.
pub fn plain_rents(dice: Int) -> List<F64> {
  var rents = List.filled(100, 0.0)
  for roll in 1..=100 {
    survival = (5.0 / 6.0).powi(roll)
    var ways = 1.0, chance_unfilled = 0.0
    for gone in 0..dice {
      chance_unfilled += ways * (1.0 - survival).powi(gone) * survival.powi(dice - gone)
      rents[100 - dice + gone] += chance_unfilled
      ways = ways * F64(dice - gone) / F64(gone + 1)
    }
  }

  rents
}
