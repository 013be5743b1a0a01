// Plays whole games against the real main, beside a plain model that's written from NOTES.md and
// uses none of the server's code. The model only learns the dice and the bots' moves by listening.
// From those it has to account for every byte that each person is sent before the reckoning, so
// nothing there can tell of an expected value. In a match, it adds up the printed figures itself.
import random { Rng }
import unicode
import server/scenarios { close, write_bytes }
import ./plays { plain_rents }
import ./scenes/clients { with_flags }

// `unread` is what has reached this player and hasn't been accounted for.
type Sitter {
  name: Text,
  is_person: Bool,
  chips: Int = 100,
  offers: Int = 0,
  bill: F64 = 0.0,
  judgment: F64 = 0.0,
  code: Text = "",
  is_away: Bool = false,
  is_covered: Bool = false,
  is_ready: Bool = false,
  last_return: Int = -4,  // the roll after which they last came back
  unread: Text = "",
}

// A row of the reckoning: its words, with a `#` in place of each figure, and those figures.
type Row { words: Text, figures: List<F64> }

type Deed { first: Int, last: Int, holder: Int, chips: Int = 0 }  // Only a part on offer has chips.

// A player's totals in a match. The figures are their result, judgment and luck, in hundredths.
type Standing { name: Text, wins: Int = 0, figures: [Int; 3] = [0; 3], has_left: Bool = false }

type Referee {
  rng: Rng,
  games: Int = 1,                  // More than one make a match.
  standings: List<Standing> = [],  // in the order of joining
  finished: Int = 0,
  sitters: List<Sitter> = [],
  deeds: List<Deed> = [],
  dice: Int = 100,
  rolls: Int = 0,
  next_cutter: Int = 0,
  trades: List<Row> = [],
  ending: Text = "",  // all that the table has read since the latest reckoning began
}

const sides = ["early", "late"]

fn Deed.range(self) -> Text {
  if @first == @last { "{@first}" } else { "{@first}-{@last}" }
}

fn Deed.text(self) -> Text {
  places = "{if @first == @last { "place" } else { "places" }} {@range()}"
  if @chips == 0 { places } else { "{places} and {@chips.with_noun("chip", "chips")}" }
}

fn Referee.name(self, seat: Int) -> Text { @sitters[seat].name }

// The seat of the first person to join. They hear everything, and keep the table open.
fn Referee.host(self) -> Int {
  @sitters.find_where(sitter => sitter.name == "p0") else panic("p0 has no seat")
}

// The people who are connected.
fn Referee.people(self) -> List<Int> {
  List
    .filled_by(@sitters.size, seat => seat)
    .filter(seat => @sitters[seat].is_person and not @sitters[seat].is_away)
}

fn Referee.dice_left(self) -> Text { @dice.with_noun("die", "dice") }

fn Referee.worth(self, deed: Deed) -> F64 {
  plain_rents(@dice)[deed.first - 1..deed.last].sum() + F64(deed.chips)
}

fn Referee.board(self) -> Text {
  rows = List.filled_by(@sitters.size, seat => {
    held = @deeds.filter(deed => deed.holder == seat).map(deed => deed.range()).join(", ")
    chips = @sitters[seat].chips.with_noun("chip", "chips")
    row: List<Text> = [@name(seat), chips, if held == "" { "no deeds" } else { held }]
    row
  })

  lines = unicode.format_table(rows, [:left, :right, :left]).lines()
  lines.map(line => "  {line.trim_end()}").join("\n")
}

fn Referee.send(edit self, seat: Int, text: Str) {
  arrived = write_bytes(@name(seat), text, 15s).bytes().utf8_lossy()
  expect arrived != ""
  @sitters[seat].unread.add(arrived)
}

// The next lines that a person is sent, which stay unread.
fn Referee.peek(edit self, seat: Int, count: Int) -> List<Text> {
  while @sitters[seat].unread.count("\n") < count { @send(seat, "") }
  @sitters[seat].unread.lines()[..count].map(line => Text(line))
}

fn Referee.hears(edit self, seat: Int, lines: Str) {
  expect @peek(seat, lines.count("\n") + 1).join("\n") == lines
  @sitters[seat].unread = Text(@sitters[seat].unread[lines.size + 1..])
}

fn Referee.all_hear(edit self, lines: Str) {
  for seat in @people() { @hears(seat, lines) }
  @ending.add("{lines}\n")
}

fn Referee.start(edit self, players: Int, people: Int) {
  bots = ["ada-bot", "blaise-bot", "carl-bot", "pierre-bot", "thomas-bot"]
  for seat in 0..players {
    is_person = seat < people
    name = if is_person { "p{seat}" } else { Text(bots[seat - people]) }
    @sitters.push(Sitter { name, is_person })
    @standings.push(Standing { name })
    if is_person { @send(seat, "{name}\njoin den\n") } else { @send(0, "bot\n") }
  }

  @send(0, if @games == 1 { "start\n" } else { "match {@games}\n" })
  for seat in @people() {
    while @peek(seat, 1) != [""] { @hears(seat, @peek(seat, 1)[0]) }
  }

  @all_hear(
    "\np0 starts {if @games == 1 { "the game" } else { "a match" }}, with 10s for each move."
  )
  @deal()
  for seat in @people() {
    code = Text(@peek(seat, 1)[0].cut_last(' ').1?.trim_suffix("'.") else "")
    expect code.size >= 10 and code.bytes.all(byte => byte.is_letter() or byte.is_digit())
    expect not @sitters.any(sitter => sitter.code == code)
    @sitters[seat].code = code
    @hears(seat, "If you lose your connection, reconnect and type 'back {code}'.")
  }
}

fn Referee.deal(edit self) {
  for edit sitter in @sitters {
    sitter = Sitter { ..sitter, chips: 100, offers: 0, bill: 0.0, judgment: 0.0, is_ready: false }
    sitter.last_return -= @rolls
  }

  (@dice, @rolls, @next_cutter) = (100, 0, 0)
  @trades.clear()

  // The first deeds get the places that are left over.
  count = 2 * @sitters.size
  for index in 0..count {
    first = (@deeds.last()?.last else 0) + 1
    size = 100 / count + Int(index < 100 % count)
    @deeds.push(Deed { first, last: first + size - 1, holder: index % @sitters.size })
  }

  for deed in @deeds { @sitters[deed.holder].bill += @worth(deed) }
  if @games > 1 { @all_hear("\nGame {@finished + 1} of {@games}.") }
  @all_hear(@board())
}

fn Referee.roll(edit self) {
  picture = @peek(@host(), 2 + @dice.ceil_div(50))[2..].join("\n")
  faces = picture.replace(" ", "").replace("\n", "")
  expect faces.size == @dice and faces.bytes.all(face => face is '1'..='5' | '*')

  sixes = faces.count("*")
  filled = Deed { first: 101 - @dice, last: 100 - @dice + sixes, holder: 0 }
  @dice -= sixes
  @rolls += 1
  @deeds.retain(deed => deed.last > filled.last)
  for edit deed in @deeds { deed.first = max(deed.first, filled.last + 1) }

  var rents = List<Text>()
  for seat in 0..@sitters.size {
    rent = @deeds.filter(deed => deed.holder == seat).sum(deed => deed.last - deed.first + 1)
    @sitters[seat].chips += rent
    if rent > 0 { rents.push("{@name(seat)} +{rent}") }
  }

  outcome = if sixes == 0 {
    "no sixes"
  } else {
    "{sixes.with_noun("six fills", "sixes fill")} {filled.text()}"
  }

  left = if @dice == 1 { "the last die standing" } else { @dice_left() }
  @all_hear("\nRoll {@rolls}: {outcome}, leaving {left}.\n{picture}")
  @all_hear(if rents.is_empty() { "No rent is paid." } else { "Rent: {rents.join(", ")}." })
}

fn Referee.dividable(self, seat: Int) -> List<Deed> {
  @deeds.filter(deed => deed.holder == seat and deed.first < deed.last)
}

fn Referee.take_turn(edit self) {
  players = @sitters.size
  cutter = List
      .filled_by(players, step => (@next_cutter + step) % players)
      .first_where(seat => not @dividable(seat).is_empty())
    else return
  chooser = (cutter + 1 + @sitters[cutter].offers % (players - 1)) % players
  @next_cutter = cutter + 1
  @sitters[cutter].offers += 1

  @all_hear(@board())
  parts = @cut(cutter, chooser)
  side = @choose(cutter, chooser, parts)
  (taken, kept) = (parts[side], parts[1 - side])
  @all_hear("{@name(chooser)} takes {taken.text()}. {@name(cutter)} keeps {kept.text()}.")

  (early, late) = (@worth(parts[0]), @worth(parts[1]))
  price = (early + late) / 2.0
  edge = @worth(taken) - price
  for (seat, sign) in [(chooser, 1), (cutter, -1)] {
    @sitters[seat].chips += sign * taken.chips
    @sitters[seat].bill += F64(sign) * price
    @sitters[seat].judgment += F64(sign) * edge
  }

  division = "{parts[0].range()}|{parts[1].range()}"
  @trades.push(Row {
    words: "{@dice} {@name(cutter)} {division} # # {@name(chooser)} {sides[side]} #",
    figures: [early, late, edge],
  })

  @deeds.retain(deed => deed.first != parts[0].first)
  @deeds.extend([Deed { ..taken, holder: chooser, chips: 0 }, Deed { ..kept, chips: 0 }])
  @deeds.sort_by(deed => deed.first)
}

// The reply to a line that's typed in place of a name, on a new connection.
fn reply_to_newcomer(line: Str) -> Text {
  reply = write_bytes("newcomer", "{line}\n", 1s).bytes().utf8_lossy()
  close("newcomer")
  reply.trim_prefix("THE LAST DICE STANDING\nWhat's your name?\n")
}

// Whoever could still use a code is told so if they type their name. Those who left are still
// connected, so their names are taken too.
fn Referee.try_name(self, seat: Int) {
  expect reply_to_newcomer(@name(seat))
    == if @sitters[seat].is_person {
      "! That name is taken. If it's your seat, type 'back' and your code.\n"
    } else {
      "! That name is taken. Try another.\n"
    }
}

fn Referee.drop(edit self, seat: Int) {
  @try_name(seat)
  expect @sitters[seat].unread == ""
  close(@name(seat))
  @sitters[seat].is_away = true
  @all_hear("{@name(seat)} has lost the connection.")
}

// Four rolls between returns keep them within the limit of three in ten seconds.
fn Referee.may_return(self, seat: Int) -> Bool {
  @sitters[seat].is_away and @rolls >= @sitters[seat].last_return + 4
}

fn Referee.come_back(edit self, seat: Int) {
  @try_name(seat)
  name = @name(seat)
  @send(seat, "back {@sitters[seat].code}\n")
  @all_hear("{name} is back.")
  @hears(seat, "THE LAST DICE STANDING\nWhat's your name?\nWelcome back, {name}.")
  @sitters[seat] = Sitter {
    ..@sitters[seat],
    is_away: false,
    is_covered: false,
    last_return: @rolls,
  }
}

fn Referee.leave(edit self, seat: Int) {
  name = @name(seat)
  @send(seat, "leave\n")
  @all_hear("{name} leaves the table.")
  @sitters[seat].is_person = false
  @all_hear("A bot will play out {name}'s hand.")
  @try_name(seat)
  for edit standing in @standings {
    if standing.name == name { standing.has_left = true }
  }
}

// Anyone but the host may lose their connection, or come back.
fn Referee.come_and_go(edit self, prompts: [Text]) {
  for seat in 0..@sitters.size {
    if seat == @host() or not @sitters[seat].is_person { continue }
    if not @sitters[seat].is_away and @rng.below(12) == 0 { @drop(seat) }
    if @may_return(seat) and @rng.below(3) == 0 {
      @come_back(seat)
      @hears(seat, "{@dice_left()} left.\n{@board()}\n{prompts[seat]}")
    }
  }
}

// Someone who's connected says this, which changes nothing in the model.
fn Referee.talk(edit self, remark: Str) {
  people = @people()
  speaker = people[@rng.below(people.size)]
  @send(speaker, "Say  {remark} \n")
  @all_hear("{@name(speaker)} says: {remark}")
}

// Who ends up making a move.
type Mover = person | clock | bot

// While the game waits for a person, someone says `move` aloud, everyone looks at the table, and
// the others try it for them. Then that person may stall, or leave, which is rarer in a match.
fn Referee.wait_for(edit self, mover: Int, prompts: [Text], move: Str, refusal: Str) -> Mover {
  for seat in @people() { @hears(seat, prompts[seat]) }
  if not @sitters[mover].is_person or @sitters[mover].is_covered { return :bot }

  @come_and_go(prompts)
  if @sitters[mover].is_away {
    @all_hear("A bot will play for {@name(mover)} until they return.")
    @sitters[mover].is_covered = true
    return :bot
  }

  @talk(move)
  for seat in @people() {
    @send(seat, if seat == mover { "look\n" } else { "look\n{move}\n" })
    @hears(seat, "{@dice_left()} left.\n{@board()}\n{prompts[seat]}")
    if seat != mover { @hears(seat, refusal) }
  }

  match @rng.below(12) {
    0 if mover != @host() and (@games == 1 or @rng.below(2 * @games) == 0) => {
      @leave(mover)
      :bot
    }
    1 | 2 => :clock
    else => {
      @send(mover, "{move}\n")
      :person
    }
  }
}

// Returns the early part and the late one.
fn Referee.cut(edit self, cutter: Int, chooser: Int) -> List<Deed> {
  own = @dividable(cutter)
  widest = own.max_by(deed => (deed.last - deed.first, deed.last)) else panic("no deed")
  half = (widest.first + widest.last) / 2
  prompts = List.filled_by(@sitters.size, seat => if seat == cutter {
    "> Your cut, for {@name(chooser)}. Type e.g. 'cut {half}', or 'cut {half} early 5' to add chips."
  } else {
    "{@name(cutter)} is cutting for {@name(chooser)}."
  })

  wanted = own[@rng.below(own.size)]
  at = wanted.first + @rng.below(wanted.last - wanted.first)
  (side, chips) = (@rng.below(2), @rng.below(@sitters[cutter].chips + 1))
  move = "cut {at} {sides[side]} {chips}"
  (after, on_early, on_late) = match @wait_for(
    cutter,
    prompts,
    move,
    "! It isn't your turn to cut.",
  ) {
    :person => if side == 0 { (at, chips, 0) } else { (at, 0, chips) }
    :clock => {
      @all_hear("{@name(cutter)} is out of time, so a deed is halved.")
      (half, 0, 0)
    }
    :bot => {
      lines = @peek(@host(), 3)
      (early, late) = (read_part(lines[1]), read_part(lines[2]))
      (early.0, early.1, late.1)
    }
  }

  whole = own.first_where(deed => deed.first <= after < deed.last) else panic("not their deed")
  expect min(on_early, on_late) == 0 and on_early + on_late <= @sitters[cutter].chips
  [
    Deed { ..whole, last: after, chips: on_early },
    Deed { ..whole, first: after + 1, chips: on_late },
  ]
}

// The last place and the chips in a line such as "  early: places 51-60 and 15 chips".
fn read_part(line: Str) -> (Int, Int) {
  words = line.words().list()
  last = words[2].split('-').last()?.to_int() else panic("not a part: {line}")
  (last, words.get(4)?.to_int() else 0)
}

// Returns 0 if the early part is taken, and 1 if the late one is.
fn Referee.choose(edit self, cutter: Int, chooser: Int, parts: [Deed]) -> Int {
  whole = Deed { ..parts[0], last: parts[1].last }
  offer =
    "{@name(cutter)} cuts {whole.range()}:\n  early: {parts[0].text()}\n  late:  {parts[1].text()}"
  prompts = List.filled_by(@sitters.size, seat => if seat == chooser {
    "{offer}\n> Your choice, with {@dice_left()} left. Type 'take early' or 'take late'."
  } else {
    "{offer}\n{@name(chooser)} is choosing."
  })

  side = @rng.below(2)
  match @wait_for(chooser, prompts, "take {sides[side]}", "! It isn't your turn to choose.") {
    :person => return side
    :clock => @all_hear("{@name(chooser)} is out of time, so a coin chooses.")
    :bot => {}
  }

  if @peek(@host(), 1)[0].contains("takes {parts[0].text()}.") { 0 } else { 1 }
}

// Returns the line's figures, which have to be within `rounding` of the row's.
fn check_row(line: Str, row: Row, rounding: F64) -> List<F64> {
  words = line.words().list()
  expect words.map(word => if word.has('.') { "#" } else { word }).join(" ") == row.words
  figures = words.filter(word => word.has('.')).filter_map(word => word.to_float())
  for index, figure in row.figures { expect (figures[index] - figure).abs() <= rounding }
  figures
}

// The server rounds each worth, and each price, to a hundredth of a chip.
fn Referee.check_reckoning(edit self) {
  (trades, players) = (@trades.size, @sitters.size)
  lines = @peek(@host(), 12 + trades + players)
  @all_hear(lines[0])
  @ending.clear()
  @all_hear(lines[1..].join("\n"))
  expect lines[1] == "THE RECKONING"
  for index, trade in @trades { _ = check_row(lines[5 + index], trade, 0.015) }

  // Each player's name, and their bill, result, judgment and luck as they were printed.
  accounts = lines[8 + trades..][..players].map(line => {
    sitter = @sitters.first_where(each => line.starts_with("  {each.name} "))
      else panic("not a player: {line}")
    net = F64(sitter.chips - 100) - sitter.bill
    row = Row {
      words: "{sitter.name} {sitter.chips} # # # #",
      figures: [sitter.bill, net, sitter.judgment, net - sitter.judgment],
    }

    (sitter.name, check_row(line, row, 0.02 + 0.015 * F64(trades)))
  })

  expect Set.of(accounts.map(account => account.0)).size == players
  expect accounts.map(account => -account.1[1]).is_sorted()
  for index, title in ["Winner", "Best judgment", "Best luck"] {
    leaders = @sitters.map(sitter => sitter.name).filter(name => accounts.any(own => {
      own.0 == name and accounts.all(other => other.1[1 + index] <= own.1[1 + index])
    }))

    expect lines[9 + trades + players + index].starts_with("{title}: {leaders.join(" and ")} (")
  }

  @finished += 1
  for edit standing in @standings {
    (_, own) = accounts.first_where(account => account.0 == standing.name) else panic("no account")
    if accounts.all(other => other.1[1] <= own[1]) { standing.wins += 1 }
    for index in 0..3 {
      standing.figures[index] += (100.0 * own[1 + index]).round().to_int() else panic("no figure")
    }
  }
}

fn signed(hundredths: Int) -> Text {
  sign = if hundredths > 0 { "+" } else if hundredths < 0 { "-" } else { "" }
  "{sign}{hundredths.abs() / 100}.{(hundredths.abs() % 100).zero_pad(2)}"
}

fn Referee.standings_table(self) -> Text {
  var rows: List<List<Text>> = [["", "wins", "result", "=", "judgment", "+", "luck"]]
  for standing in @standings.sorted_by(each => -each.figures[0]) {
    name = "{standing.name}{if standing.has_left { " (left)" } else { "" }}"
    figures = standing.figures.map(figure => signed(figure))
    rows.push([name, "{standing.wins}", figures[0], "", figures[1], "", figures[2]])
  }

  lines = unicode.format_table(rows, [:left, :right, :right, :left, :right, :left, :right]).lines()
  body = lines.map(line => "  {line.trim_end()}").join("\n")
  "STANDINGS after {@finished} of {@games} games\n{body}"
}

fn Referee.check_titles(edit self) {
  @all_hear("")
  stayers = @standings.filter(standing => not standing.has_left)
  for index, title in ["winner", "judgment", "luck"] {
    best = stayers.filter(own => stayers.all(other => other.figures[index] <= own.figures[index]))
    names = best.map(standing => standing.name).join(" and ")
    @all_hear("Match {title}: {names} ({signed(best[0].figures[index])})")
  }
}

fn Referee.awaited(self) -> List<Int> { @people().filter(seat => not @sitters[seat].is_ready) }

fn Referee.ready_prompt(self) -> Text { "> Type 'ready' for game {@finished + 1} of {@games}." }

fn Referee.hears_of_break(edit self, seat: Int) {
  names = @awaited().map(other => @name(other)).join(", ")
  @hears(seat, "{@standings_table()}\nWaiting for {names}.")
  if @awaited().has(seat) { @hears(seat, @ready_prompt()) }
}

// Each person may return, and then looks and does one thing, with some talk in between. If anyone
// is still awaited after that, the clock ends the break.
fn Referee.take_break(edit self) {
  @sitters.push(@sitters.remove(0))
  @all_hear("\n{@ready_prompt()}")
  for seat in 0..@sitters.size {
    if @awaited().is_empty() { return }
    if @may_return(seat) and @rng.below(2) == 0 {
      @come_back(seat)
      @hears_of_break(seat)
    }

    if not @people().has(seat) { continue }
    if @rng.below(3) == 0 { @talk("ready") }
    @send(seat, "look\n")
    @hears_of_break(seat)
    match @rng.below(8) {
      0 if seat != @host() => @leave(seat)
      1 | 2 if seat != @host() => @drop(seat)
      3 => {}
      else => {
        @send(seat, "ready\n")
        @sitters[seat].is_ready = true
        @all_hear("{@name(seat)} is ready.")
      }
    }
  }
}

fn referee_a_table(players: Int, people: Int, games: Int) {
  with_flags("--turn-time 10s", () => {
    var referee = Referee { rng: random.new(10 * players + people), games }
    referee.start(players, people)
    loop {
      while referee.dice > 0 {
        referee.roll()
        referee.take_turn()
      }

      referee.check_reckoning()
      if games > 1 { referee.all_hear("\n{referee.standings_table()}") }
      if referee.finished == games { break }
      referee.take_break()
      referee.deal()
    }

    if games > 1 { referee.check_titles() }
    ending = "That game is over.\n{referee.ending}What's your name?\n"
    referee.all_hear("\nType 'start' to play again, or 'leave'.")

    referee.talk("Good  game, ¡Olé!")
    expect reply_to_newcomer("p0") == "! That name is taken. Try another.\n"

    // Those who left have been sent nothing since.
    persons = referee.sitters.filter(sitter => sitter.code != "")
    for sitter in persons.filter(sitter => not sitter.is_person) {
      expect sitter.unread == "" and write_bytes(sitter.name, "", 1s).bytes().is_empty()
    }

    // All of the others can read the ending, whether they were here for it or not.
    for sitter in persons {
      expect reply_to_newcomer("back {sitter.code}")
        == if sitter.is_person { ending } else { "! No seat has that code. What's your name?\n" }
    }

    still_here = referee.standings.map(standing => standing.name).filter(name => {
      name.ends_with("-bot") or referee.people().any(seat => referee.name(seat) == name)
    })

    referee.send(referee.host(), "look\n")
    referee.hears(referee.host(), "At the table: {still_here.join(", ")}.")
  })
}

test "everyone is sent just what the plain model expects, at a table of any size" with scenarios {
  players = each(2..=6)
  referee_a_table(players, people: each(1..=players), games: 1)
}

test "everyone is sent just what the plain model expects, all through a match" with scenarios {
  (players, people, games) = each((2, 1, 2), (2, 2, 5), (3, 3, 4), (4, 2, 3), (5, 4, 2), (6, 6, 7))
  referee_a_table(players, people, games)
}
