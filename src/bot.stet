// Moves that the server makes for a seat. None of them uses the true expected values, so they give
// nothing away, and a careful player can beat them.
import ./deeds { Division, Places, Seat, Side, dice_count }
import ./game { Cut, Game, Offer }

const max_error_percent = 20

// A rule of thumb: a place lasts as many rolls as the dice take to dwindle to it, a sixth at a
// time.
fn rough_worth(places: Places, dice_left: Int) -> F64 {
  var total = 0.0
  for place in places.first..=places.last {
    rolls = (F64(dice_left) / (F64(dice_count - place) + 0.5)).ln() / (6.0 / 5.0).ln()
    total += max(rolls - 0.5, 0.0)
  }

  total
}

fn guess_worth(places: Places, dice_left: Int) -> F64 {
  percent = 100 - max_error_percent + Random.below(2 * max_error_percent + 1)
  rough_worth(places, dice_left) * F64(percent) / 100.0
}

// Cuts the richest-looking deed somewhere in its later half, where the value is, and evens up the
// parts with chips as far as the purse allows.
pub fn cut(game: Game, seat: Seat) -> Cut {
  proved require game.is_to_cut(seat)
  claim never panics
  claim game.allows(seat, result)

  dice_left = game.dice_left()
  whole = game.register.deeds
      .filter(deed => deed.holder == seat and deed.places.size() > 1)
      .map(deed => deed.places)
      .max_by(places => rough_worth(places, dice_left))
    else panic("a cutter has a deed to divide")
  division = Division {
    whole,
    after: whole.middle() + Random.below((whole.last - whole.middle()).ceil_div(2)),
  }

  gap = guess_worth(division.part(:late), dice_left) - guess_worth(division.part(:early), dice_left)
  Cut {
    after: division.after,
    chips: gap.abs().round().to_int_clamped(0, game.players[seat].chips),
    sweetened: if gap > 0.0 { :early } else { :late },
  }
}

pub fn choose(offer: Offer, dice_left: Int) -> Side {
  claim never panics

  early = guess_worth(offer.division.part(:early), dice_left) + F64(offer.chips_on(:early))
  late = guess_worth(offer.division.part(:late), dice_left) + F64(offer.chips_on(:late))
  if early > late { :early } else { :late }
}

// The moves for a person who runs out of time are careless on purpose. If they were a bot's, it
// could pay to keep everyone waiting.
pub fn careless_cut(game: Game, seat: Seat) -> Cut {
  proved require game.is_to_cut(seat)
  claim never panics
  claim game.allows(seat, result) and result.chips == 0

  Cut { after: game.widest_deed(seat).middle() }
}

pub fn careless_choice() -> Side {
  // It's one toss of a fair coin.
  claim Random.below.calls.size == 1
  claim any Random.below(chances) returned toss {
    chances == 2 and (toss == 0) == (result is :early)
  }

  if Random.below(2) == 0 { :early } else { :late }
}
