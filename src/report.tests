import ./game { Cut }
import ./plays { game_for, roll_sixes }

test "the better judge can lose to the luckier player" {
  var game = game_for(2)
  roll_sixes(edit game, 98)
  _ = game.cut(1, Cut { after: 99, chips: 2, sweetened: :early })
  _ = game.choose(0, :early)
  roll_sixes(edit game, 2)

  expect final_report(game) == """

    THE RECKONING
    Here is what each part was worth, with its chips, by the dice that were left.
    The edge is what the chooser gained in judgment, and the cutter lost.
      dice  cutter  deed    early  late  chooser  took    edge
         2  bob     99|100   4.27  7.73  ann      early  -1.73

    Your result is your chips, less the 100 that you began with and your bill.
           chips    bill   result  =  judgment  +     luck
      ann    102  139.88  -137.88        -1.73     -136.15
      bob    100  360.12  -360.12        +1.73     -361.85

    Winner: ann (-137.88)
    Best judgment: bob (+1.73)
    Best luck: ann (-136.15)
    """
}

test "a tie is shared" {
  var game = game_for(2)
  roll_sixes(edit game, 100)
  report = final_report(game)
  expect report.contains("No deed was cut.")
  expect report.contains("Best judgment: ann and bob (0.00)")
}
