import ./game { Cut }
import ./plays { game_for, roll_sixes }

test "a roll shows the dice, the places that it filled and the rent" {
  var game = game_for(2)
  faces = List.filled_by(100, die => Face(1 + die % 6))
  game.roll(faces)
  expect roll(game, faces) == """

    Roll 1: 16 sixes fill places 1-16, leaving 84 dice.
      12345*1234 5*12345*12 345*12345* 12345*1234 5*12345*12
      345*12345* 12345*1234 5*12345*12 345*12345* 12345*1234
    Rent: ann +34, bob +50.
    """
  expect board(game) == "  ann  134 chips  17-25, 51-75\n  bob  150 chips  26-50, 76-100"
}

test "the last die pays no rent as it leaves" {
  var game = game_for(2)
  roll_sixes(edit game, 99)
  expect board(game) == "  ann  100 chips  no deeds\n  bob  101 chips  100"

  game.roll([2])
  expect roll(game, [2]) == "\nRoll 2: no sixes, leaving the last die standing.\n  2\nRent: bob +1."
  game.roll([6])
  expect roll(game, [6])
    == "\nRoll 3: 1 six fills place 100, leaving 0 dice.\n  *\nNo rent is paid."
}

test "only the player who has to move is told what to type" {
  var game = game_for(2)
  roll_sixes(edit game, 20)
  expect prompt(game, 0)
    == "> Your cut, for bob. Type e.g. 'cut 63', or 'cut 63 early 5' to add chips."
  expect prompt(game, 1) == "ann is cutting for bob."

  _ = game.cut(0, Cut { after: 74, chips: 1, sweetened: :late })
  parts = "ann cuts 51-75:\n  early: places 51-74\n  late:  place 75 and 1 chip\n"
  expect prompt(game, 0) == "{parts}bob is choosing."
  expect prompt(game, 1)
    == "{parts}> Your choice, with 80 dice left. Type 'take early' or 'take late'."

  made = game.choose(1, :early)
  expect trade(game, made) == "bob takes places 51-74. ann keeps place 75 and 1 chip."
}
