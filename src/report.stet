// What players read when the last die has left: the reckoning, and a match's standings.
import ./game { Game, starting_chips }
import ./matches { Match, Score }
import ./screen { columns, range }
import ./sealed/odds { Worth }
import ./sealed/reckoning { Account, Verdict, reckon }

// `scores` has the figures that `text` shows, in the order of the seats.
pub data Report { text: Text, scores: List<Score> }

pub fn final_report(game: Game) -> Report {
  proved require game.phase is :over

  // Each player's score is their own account, and a shared win counts for each sharer.
  claim result.scores.size == game.players.size
  claim every seat, score in result.scores {
    account = reckon(game).accounts[seat]
    score.name == game.players[seat].name
      and (score.net, score.judgment, score.luck) == (account.net, account.judgment, account.luck)
      and score.wins == if result.scores.any(other => other.net > score.net) { 0 } else { 1 }
  }

  reckoning = reckon(game)
  accounts = reckoning.accounts
  scores = List.filled_by(accounts.size, seat => {
    Account { net, judgment, luck, .. } = accounts[seat]
    is_winner = accounts.all(other => other.net <= net)
    Score { name: game.players[seat].name, wins: Int(is_winner), net, judgment, luck }
  })

  text = """

    THE RECKONING
    {trades(game, reckoning.verdicts)}

    Your result is your chips, less the {starting_chips} that you began with and your bill.
    {results(game, accounts)}

    Winner: {leaders(scores, score => score.net)}
    Best judgment: {leaders(scores, score => score.judgment)}
    Best luck: {leaders(scores, score => score.luck)}
    """
  Report { text, scores }
}

// `departed` names those who have left the match.
pub fn standings(contest: Match, departed: [Text]) -> Text {
  if contest.finished == 0 { return "No game of this match has finished yet." }

  var rows: List<List<Text>> = [["", "wins", "result", "=", "judgment", "+", "luck"]]
  for total in contest.totals.sorted_by(total => -total.net) {
    Score { name, wins, net, judgment, luck } = total
    label = if departed.has(name) { "{name} (left)" } else { name }
    rows.push([label, "{wins}", signed(net), "", signed(judgment), "", signed(luck)])
  }

  """
    STANDINGS after {contest.finished} of {contest.length} games
    {columns(rows, [:left, :right, :right, :left, :right, :left, :right])}
    """
}

pub fn titles(contest: Match, departed: [Text]) -> Text {
  stayers = contest.totals.filter(total => not departed.has(total.name))
  """
    Match winner: {leaders(stayers, total => total.net)}
    Match judgment: {leaders(stayers, total => total.judgment)}
    Match luck: {leaders(stayers, total => total.luck)}
    """
}

fn signed(amount: Worth) -> Text {
  if amount > 0 { "+{amount}" } else { "{amount}" }
}

fn trades(game: Game, verdicts: [Verdict]) -> Text {
  if verdicts.is_empty() { return "No deed was cut." }

  var rows: List<List<Text>> = [
    ["dice", "cutter", "deed", "early", "late", "chooser", "took", "edge"],
  ]
  for verdict in verdicts {
    offer = verdict.trade.offer
    rows.push([
      "{verdict.trade.dice_left}",
      game.players[offer.turn.cutter].name,
      "{range(offer.division.part(:early))}|{range(offer.division.part(:late))}",
      "{verdict.early}",
      "{verdict.late}",
      game.players[offer.turn.chooser].name,
      verdict.trade.taken.name,
      signed(verdict.edge),
    ])
  }

  """
    Here is what each part was worth, with its chips, by the dice that were left.
    The edge is what the chooser gained in judgment, and the cutter lost.
    {columns(rows, [:right, :left, :left, :right, :right, :left, :left, :right])}
    """
}

fn results(game: Game, accounts: [Account]) -> Text {
  var rows: List<List<Text>> = [["", "chips", "bill", "result", "=", "judgment", "+", "luck"]]
  for seat in List.filled_by(accounts.size, seat => seat).sorted_by(seat => -accounts[seat].net) {
    player = game.players[seat]
    Account { bill, net, judgment, luck, .. } = accounts[seat]
    rows.push([
      player.name,
      "{player.chips}",
      "{bill}",
      signed(net),
      "",
      signed(judgment),
      "",
      signed(luck),
    ])
  }

  columns(rows, [:left, :right, :right, :right, :left, :right, :left, :right])
}

// Names the player with the highest figure, or all of those who share it.
fn leaders(scores: [Score], figure: fn(Score) -> Worth) -> Text {
  best = scores.map(score => figure(score)).max() else panic("someone is still playing")
  names = scores.filter(score => figure(score) == best).map(score => score.name)
  "{names.join(" and ")} ({signed(best)})"
}
