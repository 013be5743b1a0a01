// Opens the sealed bills, and separates each player's judgment from their luck. `reckon` is the
// only way to an expected value from outside this folder, and it needs a game that's over.
import /src/deeds { Register, Seat, Side, dice_count }
import /src/game { Game, Trade, starting_chips }
import ./odds { Worth, worth }

// `early` and `late` are what the parts were worth, with their chips. `edge` is how much more than
// the price the chooser got, which is what the cutter lost.
pub data Verdict { trade: Trade, early: Worth, late: Worth, price: Worth, edge: Worth }

pub data Account {
  bill: Worth,           // the prices of what the player was dealt and took, less what they sold
  expected_rent: Worth,  // what their places should have earned while they held them
  net: Worth,            // the chips that they gained, less the bill
  judgment: Worth,
  luck: Worth,
}

pub data Reckoning { verdicts: List<Verdict>, accounts: List<Account> }

pub fn reckon(game: Game) -> Reckoning {
  require game.phase is :over
  proved require game.phase is :over
  claim result.verdicts == game.trades.map(trade => judge(trade))
  claim result.accounts.size == game.players.size
  claim every account in result.accounts { account.net == account.judgment + account.luck }

  // The result and the luck are each worked out for themselves, and neither is just the remainder.
  claim every seat, account in result.accounts { is_account_of(account, game, seat) }

  // Judgment comes from the trades alone, so no roll after a choice can change what it earned.
  claim every seat, account in result.accounts {
    account.judgment.units
      == game.trades.sum(trade => trade.direction(seat) * judge(trade).edge.units)
  }

  Reckoning {
    verdicts: game.trades.map(trade => judge(trade)),
    accounts: List.filled_by(game.players.size, seat => account_of(game, seat)),
  }
}

spec fn is_account_of(account: Account, game: Game, seat: Int) -> Bool {
  player = game.players[seat]
  dealt = dealt_worth(game.players.size, seat).units
  paid = game.trades.sum(trade => trade.direction(seat) * judge(trade).price.units)
  bought = game.trades.sum(trade => trade.direction(seat) * places_worth(trade, trade.taken).units)
  account.bill.units == dealt + paid
    and account.net.units == 100 * (player.chips - starting_chips) - account.bill.units
    and account.luck.units == 100 * player.rent - (dealt + bought)
}

fn dealt_worth(players: Int, seat: Seat) -> Worth {
  Register(players).deeds
    .filter(deed => deed.holder == seat)
    .sum(deed => worth(deed.places, dice_count))
}

fn in_chips(chips: Int) -> Worth { Worth.units(100 * chips) }

fn places_worth(trade: Trade, side: Side) -> Worth {
  worth(trade.offer.division.part(side), trade.dice_left)
}

fn judge(trade: Trade) -> Verdict {
  spec taken = if trade.taken is :early { result.early } else { result.late }
  spec left = if trade.taken is :early { result.late } else { result.early }
  claim result.early.units
    == worth(trade.offer.division.part(:early), trade.dice_left).units
      + 100 * trade.offer.chips_on(:early)
  claim result.late.units
    == worth(trade.offer.division.part(:late), trade.dice_left).units
      + 100 * trade.offer.chips_on(:late)
  claim result.edge == taken - result.price and result.trade == trade

  // The edge is half of the difference between the parts, with any odd hundredth to the chooser.
  claim 0 <= 2 * result.edge.units - (taken.units - left.units) <= 1

  // Taking the better part never counts against the chooser, nor an even cut against anyone.
  claim if taken >= left { result.edge >= 0 }
  claim if taken == left { result.edge == 0 }

  early = places_worth(trade, :early) + in_chips(trade.offer.chips_on(:early))
  late = places_worth(trade, :late) + in_chips(trade.offer.chips_on(:late))
  price = Worth.units((early + late).units.floor_div(2))
  Verdict {
    trade,
    early,
    late,
    price,
    edge: (if trade.taken is :early { early } else { late }) - price,
  }
}

fn account_of(game: Game, seat: Seat) -> Account {
  require seat < game.players.size
  claim result.net == result.judgment + result.luck
  claim is_account_of(result, game, seat)
  claim result.judgment.units
    == game.trades.sum(trade => trade.direction(seat) * judge(trade).edge.units)

  dealt = dealt_worth(game.players.size, seat)
  var bill = dealt, expected_rent = dealt, judgment: Worth = 0
  for index, trade in game.trades {
    invariant judgment.units
      == game.trades[..index].sum(done => done.direction(seat) * judge(done).edge.units)
    invariant judgment.units
      == expected_rent.units
        - bill.units
        + 100 * game.trades[..index].sum(done => done.chips_gained(seat))

    verdict = judge(trade)
    bill += verdict.price * trade.direction(seat)
    expected_rent += places_worth(trade, trade.taken) * trade.direction(seat)
    judgment += verdict.edge * trade.direction(seat)
  }

  player = game.players[seat]
  net = in_chips(player.chips - starting_chips) - bill
  Account { bill, expected_rent, net, judgment, luck: in_chips(player.rent) - expected_rent }
}
