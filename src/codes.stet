// The secret codes with which people take their seats back, or read how their game ended. A code
// only leaves this module in the mail to its holder.
import clock
import rate_limit { Window, WindowLimit }
import shared_state { Queue, Table, Tx, Visitor }
import ./mail { Mail }
import ./refusal { Refusal }

// Guesses aren't limited, so a code has 82 bits. It's also too long to be mistaken for a name.
const code_size = 16
const alphabet = "abcdefghijklmnopqrstuvwxyz0123456789"

// Each return is news for the whole table, and so is the lost connection before it.
const return_limit = WindowLimit { n: 3, per: 10s }

const max_endings = 1000

data Holder { name: Text, returns: Window = Window() }

pub type Codes {
  holders: Table<Text, Holder>,        // by code
  codes: Table<Text, Text>,            // by name
  endings: Table<Text, Frozen<Text>>,  // by spent code
  finished: Queue<List<Text>>,         // the codes for each of those endings, oldest first
}

pub fn Codes.new() -> Codes {
  Codes { holders: Table(), codes: Table(), endings: Table(), finished: Queue() }
}

pub fn Codes.visit_tables(edit self, edit visitor: Visitor) {
  @holders.visit(edit visitor)
  @codes.visit(edit visitor)
  @endings.visit(edit visitor)
  @finished.visit(edit visitor)
}

pub spec fn Codes.is_held_by(self, code: Str, name: Str) -> Bool {
  @holders.get(code) is some(holder) and holder.name == name
}

pub fn Codes.issue(edit self, edit mail: Mail, edit tx: Tx, name: Str) {
  require not @codes.has(name)
  claim before Mail.tell(_, _, receiver, _) { receiver == name }

  var code = ""
  for _ in 0..code_size { code.push(alphabet[clock.random_id(alphabet.size)]) }
  @holders.put(code, Holder { name })
  @codes.put(name, code)
  mail.tell(edit tx, name, "If you lose your connection, reconnect and type 'back {code}'.")
}

// Does nothing if this person has no code.
pub fn Codes.revoke(edit self, name: Str) {
  @holders.remove(@codes.get(name) else return)
  @codes.remove(name)
}

// Spends the codes of the people whose game has ended. If it has an ending, they show that instead.
pub fn Codes.retire(edit self, names: [Text], take ending: Text?) {
  if take ending is some(text) { @keep_ending(names.map(name => copy @codes.at(name)), text) }
  for name in names { @revoke(name) }
}

fn Codes.keep_ending(edit self, take codes: List<Text>, take ending: Text) {
  if @finished.size() == max_endings and @finished.pop_front() is some(oldest) {
    for code in oldest { @endings.remove(code) }
  }

  text = Frozen.of(ending)
  for code in codes { @endings.put(code, text) }
  @finished.push_back(codes)
}

pub fn Codes.ending_for(self, code: Str) -> Text? { @endings.get(code)?.value }

// Whether a code that still takes a seat is anywhere in this text, in any case.
pub fn Codes.appear_in(self, text: Str) -> Bool {
  lower = text.lower_ascii()
  for at in 0..=lower.size - code_size {
    if lower.slice(at, at + code_size) is some(piece) and @holders.has(piece) { return true }
  }

  false
}

// Counts one use of a code, and returns the name of its holder.
pub fn Codes.redeem(edit self, code: Str) -> Text {
  claim if succeeds { (old self).is_held_by(code, result) }

  edit holder = @holders.get_to_edit(code) else fail Refusal.no_such_code
  if holder.returns.try_take(return_limit, Clock.monotonic()) is :wait(_) { fail Refusal.seat_busy }
  holder.name
}
