import /src/plays { plain_rents }

test "every deed's worth is right to a hundredth of a chip, however many dice are left" {
  for dice in 0..=100 {
    rents = plain_rents(dice)
    for first in 1..=100 {
      var expected = 0.0
      for last in first..=100 {
        expected += rents[last - 1]
        hundredths = worth(Places { first, last }, dice).units
        expect hundredths >= 0 and (F64(hundredths) - 100.0 * expected).abs() <= 1.0
      }
    }
  }
}

// A die survives five rolls on average, and each time one more place is unfilled.
test "all the places together are worth five chips a die" {
  for dice in 0..=100 {
    expect worth(Places { first: 1, last: 100 }, dice).units == 500 * dice
  }
}

// Both of two dice survive with the chance 25/36, so the first place to go earns 25/11.
expect worth(Places { first: 99, last: 99 }, 2) == 2.27
expect worth(Places { first: 100, last: 100 }, 2) == 7.73
