// An outbox for each connected player. Only a player's own task writes to their socket, so replies
// and news stay in order, and a slow client delays nobody else.
import shared_state { Table, Tx, Visitor }
import tasks

pub const max_outbox_size = 64 << 10  // A client that falls further behind is disconnected.
const output_added = tasks.Notify.new()

// What a player has yet to be sent. If `is_last` is set, their connection ends after that.
pub data Outbox { text: Text = "", is_last: Bool = false }

// One connection's hold on a name. A later connection can take the name over while the first is
// still running, so a connection has to show this, and not just its name.
pub type Login { pub readonly name: Text, number: Size }

data Mailbox { login_number: Size, outbox: Outbox = Outbox {} }

pub type Mail { boxes: Table<Text, Mailbox>, logins: Size = 0 }

const taken_back = "Your seat was taken back from another connection.\n"

pub fn Mail.new() -> Mail { Mail { boxes: Table() } }

pub fn Mail.visit_tables(edit self, edit visitor: Visitor) { @boxes.visit(edit visitor) }

// What the task of the player with this name waits on.
pub fn arrival_for(name: Str) -> tasks.Notify { output_added.derive_from_text(name) }

pub fn Mail.is_open(self, name: Str) -> Bool { @boxes.has(name) }

pub fn Mail.login_of(self, name: Str) -> Login? {
  Login { name, number: (try @boxes.get(name)).login_number }
}

pub fn Mail.is_current(self, login: Login) -> Bool {
  @boxes.get(login.name)?.login_number == login.number
}

// Gives the name an empty outbox. Any earlier login for it is no longer current.
pub fn Mail.open(edit self, name: Str) -> Login {
  @logins += 1
  @boxes.put(name, Mailbox { login_number: @logins })
  Login { name, number: @logins }
}

pub fn Mail.close(edit self, name: Str) { @boxes.remove(name) }

// Queues one or more lines, and adds the last newline.
pub fn Mail.tell(edit self, edit tx: Tx, name: Str, lines: Str) {
  claim every other: Text {
    other == name or identical(@boxes.get(other), (old @boxes).get(other))
  }

  edit outbox = @boxes.at_to_edit(name).outbox
  if outbox.is_last { return }
  outbox.is_last = outbox.text.size + lines.size > max_outbox_size
  outbox.text.add(if outbox.is_last { "You fell too far behind.\n" } else { "{lines}\n" })
  tx.wake_all(arrival_for(name))
}

pub fn Mail.say_goodbye(edit self, edit tx: Tx, name: Str, farewell: Str) {
  @tell(edit tx, name, farewell)
  @boxes.at_to_edit(name).outbox.is_last = true
}

pub fn Mail.is_waiting_for(self, login: Login) -> Bool {
  not @is_current(login) or not @boxes.at(login.name).outbox.text.is_empty()
}

pub fn Mail.collect(edit self, login: Login) -> Outbox {
  // A connection that has been replaced gets none of the mail for its name.
  claim if not (old self).is_current(login) {
    result.text == taken_back and result.is_last and identical(self, old self)
  }

  if not @is_current(login) { return Outbox { text: taken_back, is_last: true } }
  replace(edit @boxes.at_to_edit(login.name).outbox, Outbox {})
}

test "a player who doesn't collect their mail is cut off" {
  var mail = Mail(), tx = Tx.for_test()
  login = mail.open("ann")
  for _ in 0..100 { mail.tell(edit tx, "ann", "x".repeat(1023)) }

  outbox = mail.collect(login)
  expect outbox.is_last
  expect outbox.text == "{"x".repeat(1023)}\n".repeat(64) + "You fell too far behind.\n"
}

test "only the latest login for a name gets its mail" {
  var mail = Mail(), tx = Tx.for_test()
  first = mail.open("ann")
  if each(true, false) { mail.close("ann") }
  second = mail.open("ann")
  mail.tell(edit tx, "ann", "a secret")

  expect mail.is_waiting_for(first) and mail.collect(first).text == taken_back
  expect mail.collect(second) == Outbox { text: "a secret\n" }
}
