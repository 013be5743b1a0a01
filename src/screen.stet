// What players read while a game is going on.
import unicode
import ./deeds { Places, Seat, Side }
import ./game { Face, Game, Offer, Refusal, Trade, Turn }

pub fn range(places: Places) -> Text {
  if places.size() == 1 { "{places.first}" } else { "{places.first}-{places.last}" }
}

fn named_range(places: Places) -> Text {
  "{if places.size() == 1 { "place" } else { "places" }} {range(places)}"
}

fn chip_count(chips: Int) -> Text { chips.with_noun("chip", "chips") }

pub fn dice_count(dice: Int) -> Text { dice.with_noun("die", "dice") }

fn part(offer: Offer, side: Side) -> Text {
  places = named_range(offer.division.part(side))
  chips = offer.chips_on(side)
  if chips == 0 { places } else { "{places} and {chip_count(chips)}" }
}

// Lines up columns, and indents them.
pub fn columns(rows: [List<Text>], alignments: [unicode.Align]) -> Text {
  unicode.format_table(rows, alignments).lines().map(line => "  {line.trim_end()}").join("\n")
}

// Everyone's chips and deeds.
pub fn board(game: Game) -> Text {
  rows = List.filled_by(game.players.size, seat => {
    player = game.players[seat]
    deeds = game.register.deeds.filter(deed => deed.holder == seat).map(deed => range(deed.places))
    held = if deeds.is_empty() { "no deeds" } else { deeds.join(", ") }
    row: List<Text> = [player.name, chip_count(player.chips), held]
    row
  })

  columns(rows, [:left, :right, :left])
}

// Describes the roll that `game` has just had. The dice are in tens, and a star is a six.
pub fn roll(game: Game, faces: [Face]) -> Text {
  marks = faces.map(face => if face == 6 { "*" } else { "{face}" })
  tens = marks.chunks(10).map(ten => ten.join(""))
  picture = tens.chunks(5).map(row => "  {row.join(" ")}").join("\n")

  sixes = faces.count(face => face == 6)
  outcome = if sixes == 0 {
    "no sixes"
  } else {
    filled = Places { first: game.register.filled - sixes + 1, last: game.register.filled }
    "{sixes.with_noun("six fills", "sixes fill")} {named_range(filled)}"
  }

  left = if game.dice_left() == 1 { "the last die standing" } else { dice_count(game.dice_left()) }
  "\nRoll {game.rolls}: {outcome}, leaving {left}.\n{picture}\n{rent(game)}"
}

fn rent(game: Game) -> Text {
  var payments = List<Text>()
  for seat, player in game.players {
    paid = game.register.places_held(seat)
    if paid > 0 { payments.push("{player.name} +{paid}") }
  }

  if payments.is_empty() { "No rent is paid." } else { "Rent: {payments.join(", ")}." }
}

// What the game is waiting for, as the player in `seat` should read it.
pub fn prompt(game: Game, seat: Seat) -> Text? {
  match game.phase {
    :cutting(turn) => cutting_prompt(game, turn, seat)
    :choosing(offer) => choosing_prompt(game, offer, seat)
    :rolling | :over => none
  }
}

fn cutting_prompt(game: Game, turn: Turn, seat: Seat) -> Text {
  proved require game.phase == :cutting(turn)

  chooser = game.players[turn.chooser].name
  if seat != turn.cutter {
    return "{game.players[turn.cutter].name} is cutting for {chooser}."
  }

  example = game.widest_deed(seat).middle()
  "> Your cut, for {chooser}. Type e.g. 'cut {example}', or 'cut {example} early 5' to add chips."
}

fn choosing_prompt(game: Game, offer: Offer, seat: Seat) -> Text {
  cutter = game.players[offer.turn.cutter].name
  last_line = if seat == offer.turn.chooser {
    "> Your choice, with {dice_count(game.dice_left())} left. Type 'take early' or 'take late'."
  } else {
    "{game.players[offer.turn.chooser].name} is choosing."
  }

  """
    {cutter} cuts {range(offer.division.whole)}:
      early: {part(offer, :early)}
      late:  {part(offer, :late)}
    {last_line}
    """
}

pub fn trade(game: Game, made: Trade) -> Text {
  Turn { cutter, chooser } = made.offer.turn
  taken = "{game.players[chooser].name} takes {part(made.offer, made.taken)}"
  "{taken}. {game.players[cutter].name} keeps {part(made.offer, made.taken.other())}."
}

pub table refusal(reason: Refusal) -> Str {
  :not_your_cut    => "It isn't your turn to cut."
  :not_your_choice => "It isn't your turn to choose."
  :not_your_place  => "That place isn't in a deed of yours."
  :nothing_after   => "That place ends its deed, so the late part would be empty."
  :too_few_chips   => "You don't have that many chips."
}
