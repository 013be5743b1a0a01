// The secret codes with which people take their seats back. A code only leaves this module in the
// mail to its holder.
import clock
import rate_limit { Window, WindowLimit }
import shared_state { Table, Tx, Visitor }
import ./mail { Mail }
import ./refusal { Refusal }

// Guesses aren't limited, so a code has 82 bits. It's also too long to be mistaken for a name.
const code_size = 16
const alphabet = "abcdefghijklmnopqrstuvwxyz0123456789"

// Each return is news for the whole table, and so is the lost connection before it.
const return_limit = WindowLimit { n: 3, per: 10s }

data Holder { name: Text, returns: Window = Window() }

pub type Codes {
  holders: Table<Text, Holder>,  // by code
  codes: Table<Text, Text>,      // by name
}

pub fn Codes.new() -> Codes { Codes { holders: Table(), codes: Table() } }

pub fn Codes.visit_tables(edit self, edit visitor: Visitor) {
  @holders.visit(edit visitor)
  @codes.visit(edit visitor)
}

pub spec fn Codes.is_held_by(self, code: Str, name: Str) -> Bool {
  @holders.get(code) is some(holder) and holder.name == name
}

pub fn Codes.issue(edit self, edit mail: Mail, edit tx: Tx, name: Str) {
  require not @codes.has(name)
  claim before Mail.tell(_, _, receiver, _) { receiver == name }

  var code = ""
  for _ in 0..code_size { code.push(alphabet[clock.random_id(alphabet.size)]) }
  @holders.put(code, Holder { name })
  @codes.put(name, code)
  mail.tell(edit tx, name, "If you lose your connection, reconnect and type 'back {code}'.")
}

// Does nothing if this person has no code.
pub fn Codes.revoke(edit self, name: Str) {
  @holders.remove(@codes.get(name) else return)
  @codes.remove(name)
}

// Whether a code that still works is anywhere in this text, in any case.
pub fn Codes.appear_in(self, text: Str) -> Bool {
  lower = text.lower_ascii()
  for at in 0..=lower.size - code_size {
    if lower.slice(at, at + code_size) is some(piece) and @holders.has(piece) { return true }
  }

  false
}

// Counts one use of a code, and returns the name of its holder.
pub fn Codes.redeem(edit self, code: Str) -> Text {
  claim if succeeds { (old self).is_held_by(code, result) }

  edit holder = @holders.get_to_edit(code) else fail Refusal.no_such_code
  if holder.returns.try_take(return_limit, Clock.monotonic()) is :wait(_) { fail Refusal.seat_busy }
  holder.name
}
