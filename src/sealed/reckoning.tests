import random
import /src/deeds { Places }
import /src/game { Cut }
import /src/plays { game_for, roll_sixes, step_at_random }

// Bob cuts 99-100 when two dice are left, with 2 chips on place 99, and ann takes place 100.
fn after_last_cut() -> Game {
  var game = game_for(2)
  roll_sixes(edit game, 98)
  _ = game.cut(1, Cut { after: 99, chips: 2, sweetened: :early })
  _ = game.choose(0, :late)
  game
}

test "a choice is judged the same however the dice fall afterward" {
  var game = after_last_cut()
  dry_rolls = each(0, 1, 30)
  for _ in 0..dry_rolls { roll_sixes(edit game, 0) }
  roll_sixes(edit game, 2)

  Reckoning { verdicts, accounts } = reckon(game)
  expect verdicts.map(each => (each.early, each.late, each.price)) == [(4.27, 7.73, 6.00)]
  expect accounts.map(account => account.judgment) == [1.73, -1.73]

  dealt = worth(Places { first: 1, last: 25 }, 100) + worth(Places { first: 51, last: 75 }, 100)
  expect accounts[0].bill == dealt + 6
  expect accounts[0].luck == in_chips(dry_rolls) - dealt - 7.73
}

// A player's chips, and the worth of their places, taken one place at a time.
fn wealth(game: Game, seat: Int) -> Worth {
  var total = in_chips(game.players[seat].chips)
  for place in 1..=100 {
    if game.register.deed_at(place)?.holder == seat {
      total += worth(Places { first: place, last: place }, game.dice_left())
    }
  }

  total
}

test "luck is what the rolls did to a player's wealth" (seed: Int, more_players: u8) {
  players = 2 + more_players % 5
  var rng = random.new(seed), game = game_for(players), luck = List.filled(players, in_chips(0))
  while game.phase is not :over {
    before = copy game
    step_at_random(edit game, edit rng)
    if before.phase is :rolling {
      for seat in 0..players { luck[seat] += wealth(game, seat) - wealth(before, seat) }
    }
  }

  accounts = reckon(game).accounts
  expect accounts.map(account => account.luck) == luck
  expect accounts.sum(account => account.judgment) == 0
  expect accounts.sum(account => account.bill) == 500
}

// One game's luck varies by about 30 chips, so the mean of 2,000 varies by less than 1.
test "luck averages out, however badly the players judge" {
  var rng = random.new(1), luck = [in_chips(0); 2]
  for _ in 0..2000 {
    var game = game_for(2)
    while game.phase is not :over { step_at_random(edit game, edit rng) }
    for seat, account in reckon(game).accounts { luck[seat] += account.luck }
  }

  for total in luck { expect total.abs() < in_chips(2 * 2000) }
}
