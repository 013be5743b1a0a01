// Reads the lines that players type. Case and extra spaces don't matter.

pub type Command = help | quit | tables | join(table_name: Text) | leave

// Other players see a name, so it mustn't be able to pass for a message or move their cursor.
fn is_name(word: Str) -> Bool {
  1 <= word.size <= 12 and word.bytes.all(byte => byte is 'a'..='z' | '0'..='9')
}

pub fn parse_name(line: Str) -> Text? {
  name = line.trim().lower_ascii()
  if is_name(name) { name } else { none }
}

pub fn parse(line: Str) -> Command? {
  lower = line.lower_ascii()
  match lower.words().list() {
    ["help"] => :help
    ["quit"] => :quit
    ["tables"] => :tables
    ["join", name] => :join(try parse_name(name))
    ["leave"] => :leave
    else => none
  }
}

expect parse("  HELP ") == :help
expect parse("join Den") == :join("den")
expect parse(each("help me", "join", "join a!")) is none
expect parse_name(" Ann2 ") == "ann2"
expect parse_name(each("", "ann lee", "thirteenchars", "a\rb", "é")) is none
