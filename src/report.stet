// What players read when the last die has left.
import ./game { Game, starting_chips }
import ./screen { columns, range }
import ./sealed/odds { Worth }
import ./sealed/reckoning { Account, Verdict, reckon }

pub fn final_report(game: Game) -> Text {
  proved require game.phase is :over

  reckoning = reckon(game)
  accounts = reckoning.accounts
  """

    THE RECKONING
    {trades(game, reckoning.verdicts)}

    Your result is your chips, less the {starting_chips} that you began with and your bill.
    {results(game, accounts)}

    Winner: {leaders(game, accounts.map(account => account.net))}
    Best judgment: {leaders(game, accounts.map(account => account.judgment))}
    Best luck: {leaders(game, accounts.map(account => account.luck))}
    """
}

fn signed(amount: Worth) -> Text {
  if amount > 0 { "+{amount}" } else { "{amount}" }
}

fn trades(game: Game, verdicts: [Verdict]) -> Text {
  if verdicts.is_empty() { return "No deed was cut." }

  var rows: List<List<Text>> = [
    ["dice", "cutter", "deed", "early", "late", "chooser", "took", "edge"],
  ]
  for verdict in verdicts {
    offer = verdict.trade.offer
    rows.push([
      "{verdict.trade.dice_left}",
      game.players[offer.turn.cutter].name,
      "{range(offer.division.part(:early))}|{range(offer.division.part(:late))}",
      "{verdict.early}",
      "{verdict.late}",
      game.players[offer.turn.chooser].name,
      verdict.trade.taken.name,
      signed(verdict.edge),
    ])
  }

  """
    Here is what each part was worth, with its chips, by the dice that were left.
    The edge is what the chooser gained in judgment, and the cutter lost.
    {columns(rows, [:right, :left, :left, :right, :right, :left, :left, :right])}
    """
}

fn results(game: Game, accounts: [Account]) -> Text {
  var rows: List<List<Text>> = [["", "chips", "bill", "result", "=", "judgment", "+", "luck"]]
  for seat in List.filled_by(accounts.size, seat => seat).sorted_by(seat => -accounts[seat].net) {
    player = game.players[seat]
    Account { bill, net, judgment, luck, .. } = accounts[seat]
    rows.push([
      player.name,
      "{player.chips}",
      "{bill}",
      signed(net),
      "",
      signed(judgment),
      "",
      signed(luck),
    ])
  }

  columns(rows, [:left, :right, :right, :right, :left, :right, :left, :right])
}

// Names the player with the highest score, or all of those who share it.
fn leaders(game: Game, scores: [Worth]) -> Text {
  best = scores.max() else panic("a game has players")
  var names = List<Text>()
  for seat, score in scores {
    if score == best { names.push(game.players[seat].name) }
  }

  "{names.join(" and ")} ({signed(best)})"
}
