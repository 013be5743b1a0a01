import ./game { Cut }
import ./plays { game_for, roll_sixes }

test "the better judge can lose to the luckier player" {
  var game = game_for(2)
  roll_sixes(edit game, 98)
  _ = game.cut(1, Cut { after: 99, chips: 2, sweetened: :early })
  _ = game.choose(0, :early)
  roll_sixes(edit game, 2)

  expect final_report(game).scores == [
    Score { name: "ann", wins: 1, net: -137.88, judgment: -1.73, luck: -136.15 },
    Score { name: "bob", wins: 0, net: -360.12, judgment: 1.73, luck: -361.85 },
  ]
  expect final_report(game).text == """

    THE RECKONING
    Here is what each part was worth, with its chips, by the dice that were left.
    The edge is what the chooser gained in judgment, and the cutter lost.
      dice  cutter  deed    early  late  chooser  took    edge
         2  bob     99|100   4.27  7.73  ann      early  -1.73

    Your result is your chips, less the 100 that you began with and your bill.
           chips    bill   result  =  judgment  +     luck
      ann    102  139.88  -137.88        -1.73     -136.15
      bob    100  360.12  -360.12        +1.73     -361.85

    Winner: ann (-137.88)
    Best judgment: bob (+1.73)
    Best luck: ann (-136.15)
    """
}

test "a tie is shared" {
  var game = game_for(2)
  roll_sixes(edit game, 100)
  report = final_report(game).text
  expect report.contains("No deed was cut.")
  expect report.contains("Best judgment: ann and bob (0.00)")
}

test "standings have the best total first" {
  var contest = Match(["ada-bot", "ann"], 4)
  expect standings(contest, []) == "No game of this match has finished yet."

  contest.record([
    Score { name: "ada-bot", net: -1.05, judgment: 5, luck: -6.05 },
    Score { name: "ann", wins: 1, net: 2.30, judgment: -5, luck: 7.30 },
  ])
  contest.record([
    Score { name: "ann", wins: 1, net: 10, judgment: 25, luck: -15 },
    Score { name: "ada-bot", net: -30, judgment: -25, luck: -5 },
  ])
  expect standings(contest, []) == """
    STANDINGS after 2 of 4 games
               wins  result  =  judgment  +    luck
      ann         2  +12.30       +20.00      -7.70
      ada-bot     0  -31.05       -20.00     -11.05
    """
}

test "a match's ties are in the order of joining, and whoever has left takes no title" {
  var contest = Match(["zoe", "bob", "ed"], 2)
  contest.record([
    Score { name: "zoe", net: 1, judgment: 3, luck: -2 },
    Score { name: "bob", net: 1, judgment: -7, luck: 8 },
    Score { name: "ed", wins: 1, net: 13, judgment: 4, luck: 9 },
  ])

  expect standings(contest, ["ed"]) == """
    STANDINGS after 1 of 2 games
                 wins  result  =  judgment  +   luck
      ed (left)     1  +13.00        +4.00     +9.00
      zoe           0   +1.00        +3.00     -2.00
      bob           0   +1.00        -7.00     +8.00
    """
  expect titles(contest, [])
    == "Match winner: ed (+13.00)\nMatch judgment: ed (+4.00)\nMatch luck: ed (+9.00)"
  expect titles(contest, ["ed"])
    == "Match winner: zoe and bob (+1.00)\nMatch judgment: zoe (+3.00)\nMatch luck: bob (+8.00)"
}
