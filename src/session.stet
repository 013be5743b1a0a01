// Handles one connection: it asks for a name or a code, and then reads commands and sends mail.
import net
import shared_state
import tasks
import server/listener
import ./command
import ./game
import ./guide
import ./hall { Shared }
import ./mail { Login }
import ./refusal { Refusal }
import ./screen

const max_line_size = 256

pub const options: listener.Options = listener.Options {
  shutdown_timeout: 4s,
  read_timeout: 60s,
  files_per_connection: 0,
  memory_per_connection: 2 * mail.max_outbox_size,
  limits: tasks.Limits { cpu: :per_slice(10s), memory: 4 << 20 },
}

// However the connection ends, even in a panic, its Guest is dropped, and that signs them out.
unique type Guest { login: Login } cleanup sign_out(login)

fn sign_out(login: Login) {
  shared_state.change(Shared, (hall, tx) => hall.sign_out(edit tx, login))
}

pub fn handle_connection(edit connection: listener.Connection) {
  guest = admit(edit connection)

  // The hall decides when a player has been silent for too long, since that depends on their game.
  connection.idle_timeout = forever
  var is_too_long = false
  loop {
    outbox = shared_state.change(Shared, (hall, _) => hall.mail.collect(guest.login))
    connection.send(outbox.text)
    if outbox.is_last { return }

    connection.mark_idle()
    line = connection.read_line_or(
      max_line_size,
      mail.arrival_for(guest.login.name),
      () => shared_state.read(Shared, hall => hall.mail.is_waiting_for(guest.login)),
    ) catch :too_long {
      // `skip_line` would ignore the mail for as long as the line went on, even a goodbye. One byte
      // is kept, so that the line still counts as unfinished.
      connection.skip(connection.buffered().find_or_end('\n') - 1)
      is_too_long = true
      none
    }

    bytes = line else continue
    shared_state.change(Shared, (hall, _) => hall.note_line(guest.login))
    if is_too_long { tell(guest, "! That line is too long.") } else { answer(guest, bytes) }

    is_too_long = false
  }
}

// Asks until the client gives a free name, or a code that takes a seat back.
fn admit(edit connection: listener.Connection) -> Guest {
  connection.send("{guide.banner}\n")
  loop {
    connection.mark_idle()
    line = connection.read_line(max_line_size).utf8_lossy()
    {
      code = command.parse_code(line) else return admit_by_name(line)
      if admit_by_code(edit connection, code) is some(guest) { return guest }
    } catch Refusal(reason) {
      connection.send("! {reason.message}\n")
    }
  }
}

fn admit_by_name(line: Str) -> Guest {
  name = command.parse_name(line) else fail Refusal.bad_name
  Guest { login: shared_state.change(Shared, (hall, tx) => hall.sign_in(edit tx, name)) }
}

// If the code's game is over, this shows how it ended, and admits nobody.
fn admit_by_code(edit connection: listener.Connection, code: Str) -> Guest? {
  match shared_state.change(Shared, (hall, tx) => hall.take_back(edit tx, code)) {
    :seated(login) => Guest { login }
    :game_over(ending) => {
      connection.send("That game is over.\n{ending}\nWhat's your name?\n")
      none
    }
  }
}

// A mistyped line doesn't close the connection, since that would cost a player their game.
fn answer(guest: Guest, line: [u8]) {
  if line.utf8_lossy().is_blank() { return }
  {
    wanted = command.parse(line) else return tell(guest, "! I don't understand that. Try 'help'.")
    shared_state.change(Shared, (hall, tx) => hall.obey(edit tx, guest.login, wanted))
  } catch e {
    message = match e {
      Refusal(reason) => reason.message
      game.Refusal(reason) => screen.refusal(reason)
    }

    tell(guest, "! {message}")
  }
}

fn tell(guest: Guest, line: Str) {
  shared_state.change(Shared, (hall, tx) => {
    if hall.mail.is_current(guest.login) { hall.mail.tell(edit tx, guest.login.name, line) }
  })
}

// The listener calls this whenever a connection ends, unless handle_connection returned normally.
pub fn send_goodbye(socket: net.Conn, reason: listener.EndReason) {
  match reason {
    :full => _ = Net.write(socket, "The server is full.\n")
    :draining => _ = Net.write(socket, "The server is shutting down.\n")
    :idle => _ = Net.write(socket, "{guide.silent_too_long}\n")
    :too_long => _ = Net.write(socket, "That line is too long.\n")
    :stopped(_) | :closed | :aborted => {}
  }
}
