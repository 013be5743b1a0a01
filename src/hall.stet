// The state that all connections share, and what each command does to it. A change runs on a draft,
// so if it fails or panics, the state stays as it was and the other connections carry on.
import shared_state { SharedState, Tx, Visitor }
import ./command { Command }
import ./guide
import ./mail { Mail }

pub shared port Shared = SharedState<Hall>

pub type Hall { pub mail: Mail }

fn Hall.visit_tables(edit self, edit visitor: Visitor) { @mail.visit_tables(edit visitor) }

pub fn new() -> SharedState<Hall> { shared_state.new(Hall { mail: Mail() }, Hall.visit_tables) }

// Returns false if the name is taken.
pub fn Hall.sign_in(edit self, edit tx: Tx, name: Str) -> Bool {
  if not @mail.open(name) { return false }
  @mail.tell(edit tx, name, "Welcome, {name}. Type 'help' for the commands.")
  true
}

pub fn Hall.sign_out(edit self, name: Str) { @mail.close(name) }

pub fn Hall.obey(edit self, edit tx: Tx, name: Str, command: Command) {
  match command {
    :help => @mail.tell(edit tx, name, guide.help)
    :quit => @mail.say_goodbye(edit tx, name)
  }
}
