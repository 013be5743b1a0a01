// The rent that places can be expected to earn. No player sees these until their game is over.
import /src/deeds { DiceCount, Places, dice_count }

pub type Worth = Decimal(2)  // In chips.

// `running_totals[dice][count]` is what the next `count` places are worth while `dice` dice remain.
// It's the totals that are rounded, so the parts of a deed add up to exactly the whole.
const running_totals: List<List<Worth>> = expected_rents().map(row => running_total(row))

// The rent that these places should earn from the next roll on. Filled places are worth nothing.
internal fn worth(places: Places, dice_left: DiceCount) -> Worth {
  worth_through(places.last, dice_left) - worth_through(places.first - 1, dice_left)
}

fn worth_through(place: Int, dice_left: DiceCount) -> Worth {
  filled = dice_count - dice_left
  running_totals[dice_left][max(place - filled, 0)]
}

// `result[dice][ahead]` is the expected rent of a place that has `ahead` unfilled places before it.
// It survives a roll with at most `ahead` sixes, earns a chip, and is then that much nearer the
// front.
fn expected_rents() -> List<List<F64>> {
  var rents = List<List<F64>>()
  for dice in 0..=dice_count {
    chances = chances_of_sixes(dice)
    row = List.filled_by(dice, ahead => {
      var rent = chances[0]
      for sixes in 1..=ahead {
        rent += chances[sixes] * (1.0 + rents[dice - sixes][ahead - sixes])
      }

      // A roll with no sixes leads back to this same position, and dividing solves for that.
      rent / (1.0 - chances[0])
    })

    rents.push(row)
  }

  rents
}

// The chance of each number of sixes, from none to all, in one roll.
fn chances_of_sixes(dice: Int) -> List<F64> {
  var chances: List<F64> = [(5.0 / 6.0).powi(dice)]
  for sixes in 0..dice {
    chances.push(chances[sixes] * F64(dice - sixes) / F64(5 * (sixes + 1)))
  }

  chances
}

fn running_total(rents: [F64]) -> List<Worth> {
  var totals: List<Worth> = [0], total = 0.0
  for rent in rents {
    total += rent
    totals.push(Worth.from_float(total, :half_even) else panic("all the rent is about 500 chips"))
  }

  totals
}
