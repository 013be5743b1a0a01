// An outbox for each connected player. Only a player's own task writes to their socket, so replies
// and news stay in order, and a slow client delays nobody else.
import shared_state { Table, Tx, Visitor }
import tasks

pub const max_outbox_size = 64 << 10  // A client that falls further behind is disconnected.
const output_added = tasks.Notify.new()

// What a player has yet to be sent. If `is_last` is set, their connection ends after that.
pub data Outbox { text: Text = "", is_last: Bool = false }

pub type Mail { outboxes: Table<Text, Outbox> }

pub fn Mail.new() -> Mail { Mail { outboxes: Table() } }

pub fn Mail.visit_tables(edit self, edit visitor: Visitor) { @outboxes.visit(edit visitor) }

// What the task of the player with this name waits on.
pub fn arrival_for(name: Str) -> tasks.Notify { output_added.derive_from_text(name) }

pub fn Mail.is_open(self, name: Str) -> Bool { @outboxes.has(name) }

// Returns false if someone has that name already.
pub fn Mail.open(edit self, name: Str) -> Bool {
  if @is_open(name) { return false }
  @outboxes.put(name, Outbox {})
  true
}

pub fn Mail.close(edit self, name: Str) { @outboxes.remove(name) }

// Queues one or more lines, and adds the last newline.
pub fn Mail.tell(edit self, edit tx: Tx, name: Str, lines: Str) {
  edit outbox = @outboxes.at_to_edit(name)
  if outbox.is_last { return }
  outbox.is_last = outbox.text.size + lines.size > max_outbox_size
  outbox.text.add(if outbox.is_last { "You fell too far behind.\n" } else { "{lines}\n" })
  tx.wake_all(arrival_for(name))
}

pub fn Mail.say_goodbye(edit self, edit tx: Tx, name: Str, last_line: Str) {
  @tell(edit tx, name, last_line)
  @outboxes.at_to_edit(name).is_last = true
}

pub fn Mail.is_waiting_for(self, name: Str) -> Bool { not @outboxes.at(name).text.is_empty() }

pub fn Mail.collect(edit self, name: Str) -> Outbox {
  replace(edit @outboxes.at_to_edit(name), Outbox {})
}

test "a player who doesn't collect their mail is cut off" {
  var mail = Mail(), tx = Tx.for_test()
  expect mail.open("ann")
  for _ in 0..100 { mail.tell(edit tx, "ann", "x".repeat(1023)) }

  outbox = mail.collect("ann")
  expect outbox.is_last
  expect outbox.text == "{"x".repeat(1023)}\n".repeat(64) + "You fell too far behind.\n"
}
