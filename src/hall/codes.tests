// Which seat a code takes, which ending it shows, and for how long. What its holder reads is tested
// in src/scenes/codes.tests.
import tasks
import /src/hall {
  Codebook, FairRandom, Notebook, Shared, attempt, code_of, connect, disconnect, drop, has_rooms,
  is_in_break, is_playing, login_of, new_hall, news_for, play_a_bot, room_of, row_counts,
  set_max_unattended, settle, use_code, use_code_for_ending, use_code_for_seat, wait,
}
import ./tricks { Event, Events, Guest, happen }

with Shared = new_hall(), Notebook = Codebook {}

// Whether this is its holder's latest code, and they still have a seat in a running game.
fn is_live(code: Str, holder: Str) -> Bool {
  room_name = room_of(holder)
  Notebook.code_of(holder) == code and is_playing(room_name else "")
}

fn check_codes_through(events: [Event]) {
  for guest in Guest.all { connect(guest.name) }
  var holders = Map<Text, Text>(), endings = Map<Text, Text?>()
  for event in events {
    happen(event)
    if event is :abandon(venue) { settle(venue.name) }

    for guest in Guest.all {
      news = news_for(guest.name)
      for code, holder in holders {
        // Once a code is spent, its holder may say it like any other text.
        rest = if is_live(code, holder) {
          news
        } else {
          news.replace("{holder} says: back {code}\n", "")
        }

        expect holder == guest.name or not rest.contains(code)
      }

      if Notebook.code_of(guest.name) is some(code) {
        expect holders.get_or_insert(code, guest.name) == guest.name

        // Whoever has just read an ending can read it again. Whoever saw a game fail has none.
        if news.contains("The game can't go on.") and not endings.has(code) {
          expect use_code_for_ending(code) is none
        } else if news.contains("THE RECKONING") and not is_live(code, guest.name) {
          last = news.split_text("THE RECKONING").last()?.cut_text("\n\nType 'start'").0
          expect use_code_for_ending(code) == "THE RECKONING{last else ""}"
        }
      }
    }

    // What a code shows once it's spent never changes, and is of a game that its holder was in.
    for code, holder in holders {
      if is_live(code, holder) { continue }
      ending = use_code_for_ending(code)
      expect endings.get_or_insert(code, ending) == ending
      expect ending?.contains("\n  {holder} ") != false
    }
  }

  _ = tasks.sleep(11s)
  for code, holder in holders {
    expected = if is_live(code, holder) { some(holder) } else { none }
    expect use_code_for_seat(code) == expected
  }

  for guest in Guest.all { disconnect(guest.name) }
  for _ in 0..2 { happen(:play_out) }  // once for each game of a match
  for code, _ in holders { expect use_code_for_seat(code) is none }
  expect row_counts() == [0, 0, 0, 0, 0]
}

// Has this many tables play a game to its end, each with two people.
fn finish_games(prefix: Str, count: Int) {
  for i in 0..count {
    for name in ["{prefix}{i}", "{prefix}{i}x"] {
      connect(name)
      attempt(name, :join("{prefix}{i}", none))
    }

    attempt("{prefix}{i}", :play(:start))
    for name in ["{prefix}{i}", "{prefix}{i}x"] { drop(name) }
  }

  while has_rooms() { wait(2m) }
}

test "a code only takes its own seat or shows its own ending, and nothing else outlasts a game" (
  events: Events,
) with Random = FairRandom {} {
  check_codes_through(events)
}

test "a code that's said only reaches the table once it's spent" with Random = FairRandom {} {
  say_code = Event.act(:ann, :say_code, :d)
  check_codes_through([:begin(:ann, :d), :play_out, :begin(:cy, :d), say_code, :play_out, say_code])
}

test "a code is refused as soon as its game is abandoned" {
  connect("bob")
  happen(each(Event.begin(:bob, :den), :begin_match(:bob, :den)))
  _ = news_for("bob")
  if each(true, false) { disconnect("bob") }
  before = login_of("bob")

  happen(:abandon(:den))
  code = code_of("bob")
  expect use_code(code) is none
  expect login_of("bob") == before

  // It keeps no ending, either.
  settle("den")
  expect use_code(code) is none
}

test "an ending is kept until a thousand more games have ended" {
  finish_games("a", 1)
  ending = use_code_for_ending(code_of("a0")) else panic("no ending was kept")
  finish_games("b", 999)
  for name in ["a0", "a0x"] { expect use_code_for_ending(code_of(name)) == ending }

  finish_games("c", 1)
  for name in ["a0", "a0x"] { expect use_code(code_of(name)) is none }
  for i in 0..999 {
    expect use_code_for_ending(code_of("b{i}"))?.contains("\n  b{i}x ") == true
  }

  expect use_code_for_ending(code_of("c0"))?.contains("\n  c0x ") == true
}

test "a match that's closed early keeps no ending, even of a game that was finished" {
  set_max_unattended(0)
  play_a_bot("ann", :start_match(2))
  while not is_in_break("ann") { wait(2m) }
  expect news_for("ann").contains("THE RECKONING")
  if each(true, false) { drop("ann") } else { attempt("ann", :leave) }
  expect not is_playing("ann") and use_code(code_of("ann")) is none
}
