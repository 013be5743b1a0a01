// The rules of play. A Game holds only what every player can see, and no expected value.
import ./deeds {
  Deed, DiceCount, Division, Place, Places, Register, Seat, Side, dice_count, max_players,
}

pub const starting_chips = 100

pub type Face = Int where 1 <= it <= 6

// `rent` is how many of the chips came from the player's places.
pub data Player { name: Text, chips: Size = starting_chips, rent: Size = 0 }

pub data Turn { cutter: Seat, chooser: Seat } where cutter != chooser

pub spec fn Turn.is_among(self, players: Int) -> Bool { @cutter < players and @chooser < players }

// The cutter's move: the early part ends at `after`, and `chips` go with the `sweetened` part.
pub data Cut { after: Place, chips: Size = 0, sweetened: Side = :early }

pub data Offer { turn: Turn, division: Division, chips: Size, sweetened: Side }

pub fn Offer.chips_on(self, side: Side) -> Size {
  if side == @sweetened { @chips } else { 0 }
}

pub data Trade { offer: Offer, taken: Side, dice_left: DiceCount }

// 1 for the player who bought the part that was taken, -1 for the one who sold it, and else 0.
pub fn Trade.direction(self, seat: Int) -> Int {
  if seat == @offer.turn.chooser { 1 } else if seat == @offer.turn.cutter { -1 } else { 0 }
}

pub spec fn Trade.chips_gained(self, seat: Int) -> Int {
  @direction(seat) * @offer.chips_on(@taken)
}

pub type Phase = rolling | cutting(Turn) | choosing(Offer) | over

pub type Refusal = not_your_cut | not_your_choice | not_your_place | nothing_after | too_few_chips

pub type Game {
  pub readonly players: List<Player>,
  pub readonly register: Register,
  pub readonly phase: Phase,
  pub readonly rolls: Size,
  pub readonly trades: List<Trade>,
}
  claim 2 <= @players.size <= max_players
  claim (@phase is :over) == (@register.filled == dice_count)

  // Every place is held by someone in the game, and every trade was between two of them.
  claim every seat: Int, place: Int {
    if @register.holds(seat, place) { seat < @players.size }
  }
  claim every trade in @trades { trade.offer.turn.is_among(@players.size) }

  // The game never waits for an empty seat, or for a cutter who has nothing to divide.
  claim if @phase is :cutting(turn) {
    turn.is_among(@players.size) and @register.can_divide(turn.cutter)
  }

  // An offer on the table is of the cutter's own deed, and of chips that they can pay.
  claim if @phase is :choosing(offer) {
    offer.turn.is_among(@players.size)
      and offer.chips <= @players[offer.turn.cutter].chips
      and @register.deeds.has(Deed { places: offer.division.whole, holder: offer.turn.cutter })
  }

  // Chips come only from rent and trades.
  claim every seat, player in @players {
    player.chips == starting_chips + player.rent + @trades.sum(trade => trade.chips_gained(seat))
  }

pub fn Game.new(names: [Text]) -> Game {
  require 2 <= names.size <= max_players

  Game {
    players: names.map(name => Player { name }),
    register: Register(names.size),
    phase: :rolling,
    rolls: 0,
    trades: [],
  }
}

pub fn Game.dice_left(self) -> DiceCount { dice_count - @register.filled }

// The player whom the game is waiting for.
pub fn Game.mover(self) -> Seat? {
  claim every seat: Seat {
    (result == seat)
      == (@is_to_cut(seat) or @phase is :choosing(offer) and offer.turn.chooser == seat)
  }

  match @phase {
    :cutting(turn) => turn.cutter
    :choosing(offer) => offer.turn.chooser
    :rolling | :over => none
  }
}

pub fn Game.widest_deed(self, seat: Seat) -> Places {
  proved require @is_to_cut(seat)
  claim never panics
  claim @register.deeds.has(Deed { places: result, holder: seat }) and result.size() > 1
  claim every deed in @register.deeds {
    if deed.holder == seat { deed.places.size() <= result.size() }
  }

  own = @register.deeds.filter(deed => deed.holder == seat).map(deed => deed.places)
  own.max_by(places => (places.size(), places.last)) else panic("the player holds no deed")
}

// Retires the sixes, pays rent on the places that are still unfilled, and passes the turn on.
pub fn Game.roll(edit self, faces: [Face]) {
  require @phase is :rolling and faces.size == @dice_left()
  claim @dice_left() == (old self).dice_left() - faces.count(face => face == 6)
  claim @trades == old @trades and @players.size == old @players.size
  claim every seat: Int, place: Int {
    @register.holds(seat, place)
      == (place > @register.filled and (old @register).holds(seat, place))
  }

  // Each place pays its holder one chip, unless this roll or an earlier one has filled it.
  claim every seat, player in @players {
    player.chips - (old @players)[seat].chips
      == range_list(@register.filled + 1, dice_count + 1)
        .count(place => @register.holds(seat, place))
  }

  // A cut follows, unless nobody has a deed to divide.
  claim @phase is not :choosing(_)
  claim (@phase is :cutting(_)) == any seat in 0..@players.size { @register.can_divide(seat) }
  claim if @phase is :cutting(turn) { next_turn(@register, @trades, @players.size) == turn }

  @register.fill(faces.count(face => face == 6))
  for seat in 0..@players.size {
    rent = @register.places_held(seat)
    @players[seat].chips += rent
    @players[seat].rent += rent
  }

  @rolls += 1
  @phase = if @register.filled == dice_count {
    :over
  } else if next_turn(@register, @trades, @players.size) is some(turn) {
    :cutting(turn)
  } else {
    :rolling
  }
}

// The cut goes round the table, past anyone who has no deed of two places. Each cutter offers to
// the others in turn, so that nobody profits from sitting beside a weak player.
fn next_turn(register: Register, trades: [Trade], players: Int) -> Turn? {
  require 2 <= players <= max_players
  claim every seat in 0..players {
    if register.can_divide(seat) { result is not none }
  }

  claim if result is some(turn) { turn.is_among(players) and register.can_divide(turn.cutter) }

  // Nobody who could cut is passed over.
  spec first = if trades.last() is some(trade) {
    (trade.offer.turn.cutter + 1) % players
  } else {
    0
  }

  claim every seat in 0..players {
    if result is some(turn) and register.can_divide(seat) {
      seats_between(first, turn.cutter, players) <= seats_between(first, seat, players)
    }
  }

  // Each of a cutter's offers goes one seat further round than their last.
  claim if result is some(turn) {
    seats_between(turn.cutter, turn.chooser, players)
      == 1 + trades.count(trade => trade.offer.turn.cutter == turn.cutter) % (players - 1)
  }

  start = if trades.last() is some(trade) { trade.offer.turn.cutter + 1 } else { 0 }
  for step in 0..players {
    invariant every seat in 0..players {
      if seats_between(first, seat, players) < step { not register.can_divide(seat) }
    }

    cutter = (start + step) % players
    if register.deeds.any(deed => deed.holder == cutter and deed.places.size() > 1) {
      cuts = trades.count(trade => trade.offer.turn.cutter == cutter)
      return Turn { cutter, chooser: (cutter + 1 + cuts % (players - 1)) % players }
    }
  }

  none
}

// How many steps round the table it is from one seat to another.
spec fn seats_between(from: Int, to: Int, players: Int) -> Int {
  if from <= to { to - from } else { to + players - from }
}

pub spec fn Game.is_to_cut(self, seat: Int) -> Bool {
  @phase is :cutting(turn) and turn.cutter == seat
}

// Whether the cut falls inside a deed of this player's, and they have the chips for it.
pub spec fn Game.allows(self, seat: Int, cut: Cut) -> Bool {
  @register.deed_at(cut.after) is some(deed)
    and deed.holder == seat
    and cut.after < deed.places.last
    and cut.chips <= @players[seat].chips
}

// Makes an offer. Nothing changes hands until the chooser has chosen.
pub fn Game.cut(edit self, seat: Seat, cut: Cut) -> Offer fails Refusal {
  claim if fails { identical(self, old self) }
  claim if succeeds {
    (old @phase) is :cutting(turn) and turn.cutter == seat and result.turn == turn
  }

  claim if succeeds {
    @phase == :choosing(result)
      and result.division.after == cut.after
      and result.chips == cut.chips
      and result.sweetened == cut.sweetened
  }

  claim @players == old @players and @register == old @register and @trades == old @trades

  // The cutter may divide any deed of theirs anywhere, and add any chips that they have.
  claim if (old self).is_to_cut(seat) { succeeds == (old self).allows(seat, cut) }

  // A player offers only their own places and their own chips.
  claim if succeeds { cut.chips <= @players[seat].chips }
  claim every place: Int {
    if succeeds and result.division.whole.has(place) { @register.holds(seat, place) }
  }

  :cutting(turn) = @phase else fail Refusal.not_your_cut
  if turn.cutter != seat { fail Refusal.not_your_cut }
  deed = @register.deed_at(cut.after) else fail Refusal.not_your_place
  if deed.holder != seat { fail Refusal.not_your_place }
  if cut.after == deed.places.last { fail Refusal.nothing_after }
  if cut.chips > @players[seat].chips { fail Refusal.too_few_chips }

  division = Division { whole: deed.places, after: cut.after }
  offer = Offer { turn, division, chips: cut.chips, sweetened: cut.sweetened }
  @phase = :choosing(offer)
  offer
}

// Hands the chooser one part, with any chips that are on it.
pub fn Game.choose(edit self, seat: Seat, taken: Side) -> Trade fails Refusal {
  claim succeeds == ((old @phase) is :choosing(offer) and offer.turn.chooser == seat)
  claim if fails { identical(self, old self) }

  // The record has the offer, the choice and the dice that remained when it was made.
  claim if succeeds {
    (old @phase) == :choosing(result.offer)
      and result.taken == taken
      and result.dice_left == (old self).dice_left()
      and @trades == old @trades + [result]
  }

  // There's one cut between two rolls.
  claim if succeeds { @phase is :rolling }

  // The chosen part and its chips change hands, and nothing else does.
  claim @register.filled == old @register.filled and @players.size == old @players.size
  claim every holder: Int, place: Int {
    if succeeds {
      @register.holds(holder, place)
        == if result.offer.division.part(taken).has(place) {
          holder == seat
        } else {
          (old @register).holds(holder, place)
        }
    }
  }

  claim every other, player in @players {
    if succeeds {
      player.chips == (old @players)[other].chips + result.chips_gained(other)
    }
  }

  claim if succeeds {
    @players[seat].chips - (old @players)[seat].chips
      == if taken == result.offer.sweetened { result.offer.chips } else { 0 }
  }

  // Only the cutter can lose chips, and no more than they offered.
  claim every other, player in @players {
    if succeeds and player.chips < (old @players)[other].chips {
      other == result.offer.turn.cutter
        and (old @players)[other].chips - player.chips <= result.offer.chips
    }
  }

  claim @players.sum(player => player.chips) == (old @players).sum(player => player.chips)

  :choosing(offer) = @phase else fail Refusal.not_your_choice
  if offer.turn.chooser != seat { fail Refusal.not_your_choice }

  trade = Trade { offer, taken, dice_left: @dice_left() }
  @register.divide(offer.division, taken, seat)
  @players[offer.turn.cutter].chips -= offer.chips_on(taken)
  @players[seat].chips += offer.chips_on(taken)
  @trades.push(trade)
  @phase = :rolling
  trade
}
