// Reads the lines that players type. Case and extra spaces don't matter, except in what's said.

import ./deeds { Place, Side }
import ./game { Cut }
import ./matches { Length }
import ./refusal { Refusal }

pub type Command =
  | help
  | rules
  | quit
  | tables
  | join(table_name: Text, word: Text?)
  | leave
  | say(Remark)
  | play(Play)

// The commands that look at the player's own table, or change it.
pub type Play =
  | look
  | add_bot
  | start
  | start_match(Length?)
  | standings
  | ready
  | cut(Cut)
  | choose(Side)

// With a control character, such as a carriage return, a remark could pass for someone else's.
pub type Remark = Text
  where not it.is_empty() and not it.has_controls() and not has_layout_marks(it)

// Unicode's line and paragraph separators do the same, and so can its marks that reorder a line.
fn has_layout_marks(text: Str) -> Bool {
  text.chars.any(char => char is '\u{2028}'..='\u{202e}' | '\u{2066}'..='\u{2069}')
}

// Other players see a name, so it mustn't be able to pass for a message or move their cursor.
fn is_name(word: Str) -> Bool {
  1 <= word.size <= 12 and word.bytes.all(byte => byte is 'a'..='z' | '0'..='9')
}

pub fn parse_name(line: Str) -> Text? {
  name = line.trim().lower_ascii()
  if is_name(name) { name } else { none }
}

// Reads the code in `back CODE`, which is typed in place of a name.
pub fn parse_code(line: Str) -> Text? {
  lower = line.lower_ascii()
  ["back", code] = lower.words().list() else return none
  code
}

pub fn parse(line: [u8]) -> Command? {
  lower = line.utf8_lossy().lower_ascii()
  match lower.words().list() {
    ["help"] => :help
    ["rules"] => :rules
    ["quit"] => :quit
    ["tables"] => :tables
    ["join", name] => :join(try parse_name(name), none)
    ["join", name, word] => :join(try parse_name(name), try parse_name(word))
    ["leave"] => :leave
    ["back", _] => fail Refusal.back_after_name
    ["say", ..] => :say(parse_remark(line.trim_start()["say".size..]))
    ["look"] => :play(:look)
    ["bot"] => :play(:add_bot)
    ["start"] => :play(:start)
    ["match"] => :play(:start_match(none))
    ["match", games] => :play(:start_match(parse_length(games) else fail Refusal.match_length))
    ["standings"] => :play(:standings)
    ["ready"] => :play(:ready)
    ["cut", after] => :play(:cut(Cut { after: try parse_place(after) }))
    ["cut", after, side, chips] => :play(:cut(Cut {
      after: try parse_place(after),
      chips: try Size.of(try chips.parse_digits(10)),
      sweetened: try Side.from_name(side),
    }))
    ["take", side] => :play(:choose(try Side.from_name(side)))
    else => none
  }
}

// Only spaces are trimmed, so that a tab at either end is refused like any other.
fn parse_remark(bytes: [u8]) -> Remark {
  text = bytes.trim_chars(" ").utf8() else fail Refusal.not_plain_text
  if text.is_empty() { fail Refusal.nothing_said }
  Remark.of(text) else fail Refusal.not_plain_text
}

fn parse_place(word: Str) -> Place? { Place.of(try word.parse_digits(10)) }

fn parse_length(word: Str) -> Length? { Length.of(try word.parse_digits(10)) }

expect parse("  HELP ") == :help
expect parse("join Den") == :join("den", none)
expect parse("join den Plum") == :join("den", "plum")
expect parse(each("help me", "join", "join a!", "join den a!", "join den plum pie")) is none
expect parse("cut 60 late 7") == :play(:cut(Cut { after: 60, chips: 7, sweetened: :late }))
expect parse(each("cut 0", "cut 101", "cut 60 7", "cut 60 late -7", "take both")) is none
expect parse("cut 60 late 99999999999999999999999") is none
expect parse("Match 12") == :play(:start_match(12))
expect parse("match {each("1", "13", "-2", "2.5", "two", "9".repeat(30))}") fails :match_length
expect parse("\t Say  Say  it ") == :say("Say  it")
expect parse(each("sayhello", "says hello")) is none
expect parse(each("say", " SAY  ")) fails :nothing_said
expect parse(each("say\thi", "say \thi", "say hi\t", "say hi\r", "say \t")) fails :not_plain_text
expect parse(each("back a1b2", " BACK  ?! ")) fails :back_after_name
expect parse(each("back", "back a b")) is none
expect parse_name(" Ann2 ") == "ann2"
expect parse_name(each("", "ann lee", "thirteenchars", "a\rb", "é")) is none
expect parse_code(" Back  A1b2 ") == "a1b2"
expect parse_code(each("back", "back a b", "ann lee")) is none
