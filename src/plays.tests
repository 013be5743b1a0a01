// Helpers for tests that play games.
import ./game { Face, Game }

pub fn game_for(players: Int) -> Game {
  names: List<Text> = ["ann", "bob", "cy", "di", "ed", "flo"]
  Game(names[..players])
}

pub fn roll_sixes(edit game: Game, sixes: Int) {
  game.roll(
    List.filled_by(game.dice_left(), die => Face(if die < sixes { 6 } else { 1 + die % 5 }))
  )
}
