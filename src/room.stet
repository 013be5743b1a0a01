// One gaming table, and those who sit at it. It's called a room here, since a Table is a map.
import shared_state { Tx }
import ./deeds { max_players }
import ./mail { Mail }
import ./refusal { Refusal }

data Sitter { name: Text }

pub type Room { sitters: List<Sitter> }

pub fn Room.new() -> Room { Room { sitters: [] } }

pub fn Room.is_open(self) -> Bool { @sitters.size < max_players }

pub fn Room.is_deserted(self) -> Bool { @sitters.is_empty() }

pub fn Room.roster(self) -> Text { @sitters.map(sitter => sitter.name).join(", ") }

fn Room.seat_of(self, name: Str) -> Int {
  @sitters.find_where(sitter => sitter.name == name) else panic("the hall knows who sits where")
}

fn Room.announce(self, edit mail: Mail, edit tx: Tx, lines: Str) {
  for sitter in @sitters { mail.tell(edit tx, sitter.name, lines) }
}

pub fn Room.join(edit self, edit mail: Mail, edit tx: Tx, name: Str) {
  if @sitters.size == max_players { fail Refusal.table_full }
  @sitters.push(Sitter { name })
  @announce(edit mail, edit tx, "{name} sits down. At the table: {@roster()}.")
}

pub fn Room.leave(edit self, edit mail: Mail, edit tx: Tx, name: Str) {
  @announce(edit mail, edit tx, "{name} leaves the table.")
  @sitters.remove(@seat_of(name))
}
