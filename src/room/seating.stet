// Sitting down at a table, which only happens between games.
part of room

// No person's name has a hyphen.
const bot_names: List<Text> = ["ada-bot", "blaise-bot", "carl-bot", "pierre-bot", "thomas-bot"]

// Like talk, coming and going isn't paced by a game or limited by the seats. With no limit, a
// stranger could fill the outbox of everyone at a table, and so disconnect them.
const arrival_limit = WindowLimit { n: 20, per: 10s }

pub fn Room.join(edit self, edit mail: Mail, edit tx: Tx, name: Str, word: Text?) {
  // Without the word, nobody sits down, uses up an arrival or causes any news.
  claim if word != old @word {
    fails and identical(self, old self) and identical(mail, old mail)
  }

  claim @keeps_allowances_of_all_but(name, old self)

  if word != @word {
    fail if @word is none { Refusal.table_public } else { Refusal.table_private }
  }

  @require_free_seat()
  if @arrivals.try_take(arrival_limit, Clock.monotonic()) is :wait(_) { fail Refusal.table_busy }
  @airtime.assign(name, @people(), Clock.monotonic())
  @sit(edit mail, edit tx, Sitter { name, kind: :person })
  mail.tell(
    edit tx,
    name,
    "Type 'bot' to add a computer player, and 'start' when everyone is here.",
  )
}

pub fn Room.add_bot(edit self, edit mail: Mail, edit tx: Tx) {
  @require_free_seat()
  name = bot_names[@sitters.count(sitter => sitter.kind is :bot)]
  @sit(edit mail, edit tx, Sitter { name, kind: :bot })
}

fn Room.require_free_seat(self) {
  if @is_playing() { fail Refusal.game_is_on }
  if @sitters.size == max_players { fail Refusal.table_full }
}

fn Room.sit(edit self, edit mail: Mail, edit tx: Tx, sitter: Sitter) {
  proved require not @is_playing() and @sitters.size < max_players
  proved require if sitter.kind.is_own_seat { @airtime.allowance_of(sitter.name) is not none }

  @sitters.push(sitter)
  @announce(edit mail, edit tx, "{sitter.name} sits down. At the table: {@roster()}.")
}
