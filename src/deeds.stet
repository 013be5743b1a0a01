// Who holds each place in the order in which the dice leave.

pub const dice_count = 100
pub const max_players = 6

pub type DiceCount = Int where 0 <= it <= dice_count
pub type Place = Int where 1 <= it <= dice_count  // Place n is filled by the nth die to leave.
pub type Seat = Int where 0 <= it < max_players

pub data Places { first: Place, last: Place } where first <= last

pub fn Places.has(self, place: Int) -> Bool { @first <= place <= @last }

pub fn Places.size(self) -> Int { @last - @first + 1 }

// The last place of the first half.
pub fn Places.middle(self) -> Place { (@first + @last) / 2 }

pub data Deed { places: Places, holder: Seat }

pub type Side = early | late

pub fn Side.other(self) -> Side {
  if self is :early { :late } else { :early }
}

// A run of places, and the last place of its early part. Neither part is empty.
pub data Division { whole: Places, after: Place } where whole.first <= after < whole.last

pub fn Division.part(self, side: Side) -> Places {
  claim every place: Int {
    result.has(place) == (@whole.has(place) and (place <= @after) == (side is :early))
  }

  match side {
    :early => Places { first: @whole.first, last: @after }
    :late => Places { first: @after + 1, last: @whole.last }
  }
}

pub type Register { pub readonly filled: DiceCount, pub readonly deeds: List<Deed> }
  // Every unfilled place belongs to exactly one deed, and a filled place belongs to none.
  claim every place in 1..=dice_count {
    @deeds.count(deed => deed.places.has(place)) == if place > @filled { 1 } else { 0 }
  }

// Deals two deeds of about the same length to each player, round the table.
pub fn Register.new(players: Int) -> Register {
  require 2 <= players <= max_players
  claim result.filled == 0
  claim every deed in result.deeds { deed.holder < players }

  count = 2 * players
  var deeds = List<Deed>(), dealt = 0
  for index in 0..count {
    last = dealt + (dice_count - dealt).ceil_div(count - index)
    deeds.push(Deed { places: Places { first: dealt + 1, last }, holder: index % players })
    dealt = last
  }

  Register { filled: 0, deeds }
}

pub fn Register.deed_at(self, place: Int) -> Deed? {
  claim (result is not none) == (@filled < place <= dice_count)
  claim if result is some(deed) { @deeds.has(deed) and deed.places.has(place) }
  claim every deed in @deeds {
    if deed.places.has(place) { result == deed }
  }

  @deeds.first_where(deed => deed.places.has(place))
}

pub spec fn Register.holds(self, seat: Int, place: Int) -> Bool {
  @deeds.any(deed => deed.holder == seat and deed.places.has(place))
}

// Whether the player has a deed of at least two places.
pub spec fn Register.can_divide(self, seat: Int) -> Bool {
  @deeds.any(deed => deed.holder == seat and deed.places.first < deed.places.last)
}

// Replaces a deed with its two parts. One goes to `receiver`, and its holder keeps the other.
pub fn Register.divide(edit self, division: Division, given: Side, receiver: Seat) {
  claim @filled == old @filled
  claim every seat: Int, place: Int {
    @holds(seat, place)
      == if division.part(given).has(place) {
        seat == receiver
      } else {
        (old self).holds(seat, place)
      }
  }

  index = @deeds.find_where(deed => deed.places == division.whole)
    else panic("only a whole deed is divided")
  keeper = @deeds[index].holder
  (early_holder, late_holder) = if given is :early {
    (receiver, keeper)
  } else {
    (keeper, receiver)
  }

  @deeds[index] = Deed { places: division.part(:early), holder: early_holder }
  @deeds.insert(index + 1, Deed { places: division.part(:late), holder: late_holder })
}

// Fills the next `count` places, and strikes them from their deeds.
pub fn Register.fill(edit self, count: DiceCount) {
  require @filled + count <= dice_count
  claim @filled == old @filled + count
  claim every seat: Int, place: Int {
    @holds(seat, place) == (place > @filled and (old self).holds(seat, place))
  }

  filled = @filled + count
  var open = List<Deed>()
  for index, deed in @deeds {
    invariant every place: Int {
      open.count(kept => kept.places.has(place))
        == if place > filled { @deeds[..index].count(seen => seen.places.has(place)) } else { 0 }
    }

    invariant every seat: Int, place: Int {
      open.any(kept => kept.holder == seat and kept.places.has(place))
        == (place > filled
          and @deeds[..index].any(seen => seen.holder == seat and seen.places.has(place)))
    }

    Places { first, last } = deed.places
    if last > filled {
      open.push(Deed { ..deed, places: Places { first: max(first, filled + 1), last } })
    }
  }

  self = Register { filled, deeds: open }
}

// The number of unfilled places that a player holds.
pub fn Register.places_held(self, seat: Seat) -> DiceCount {
  claim result == range_list(@filled + 1, dice_count + 1).count(place => @holds(seat, place))

  var count = 0
  for place in @filled + 1..dice_count + 1 {
    if @deeds.any(deed => deed.holder == seat and deed.places.has(place)) { count += 1 }
  }

  count
}
