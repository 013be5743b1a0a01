fn Register.listed(self) -> List<(Int, Int, Int)> {
  @deeds.map(deed => (Int(deed.places.first), Int(deed.places.last), Int(deed.holder)))
}

test "two players are dealt alternate quarters" {
  expect Register(2).listed() == [(1, 25, 0), (26, 50, 1), (51, 75, 0), (76, 100, 1)]
}

test "everyone is dealt about the same number of places" {
  players = each(2..=max_players)
  register = Register(players)
  for seat in 0..players {
    expect (register.places_held(seat) * players - 100).abs() <= players
  }
}

test "the receiver gets one part, and the holder keeps the other" {
  var register = Register(2)
  register.divide(Division { whole: Places { first: 51, last: 75 }, after: 60 }, :late, 1)
  register.divide(Division { whole: Places { first: 76, last: 100 }, after: 76 }, :early, 0)
  expect register.listed()[2..] == [(51, 60, 0), (61, 75, 1), (76, 76, 0), (77, 100, 1)]
}

test "filled places are struck from their deeds" {
  var register = Register(2)
  register.fill(49)
  expect register.listed() == [(50, 50, 1), (51, 75, 0), (76, 100, 1)]
  expect register.deed_at(49) is none
  expect register.places_held(1) == 26

  register.fill(51)
  expect register.deeds.is_empty()
}
