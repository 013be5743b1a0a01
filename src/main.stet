// The Last Dice Standing: a server that players reach with a plain line-by-line client.
import cli
import net
import tasks
import server/listener
import ./airtime { Airtime }
import ./clockwork
import ./game { Game }
import ./hall { Hall, Shared }
import ./mail { Mail }
import ./matches { Match }
import ./report
import ./room { Room }
import ./sealed/odds
import ./sealed/reckoning
import ./session
import ./turn_clock { Pace }

// An expected value is only looked up for the report that ends a game. Only a table's own rolls can
// end one, so no copy of a game can be played out early to get its prices.
claim never uses odds.worth except [reckoning.reckon]
claim never uses reckoning.reckon except [report.final_report]
claim never uses report.final_report except [Room.continue_with]
claim never uses Game.roll except [Room.roll]

// A move comes from the player's own command, or from the server once its time has come.
claim never uses Game.cut except [Room.cut]
claim never uses Game.choose except [Room.choose]
claim never uses Room.cut except [Hall.play, Room.make_own_move]
claim never uses Room.choose except [Hall.play, Room.make_own_move]
claim never uses Room.roll except [Room.make_own_move]
claim never uses Room.make_own_move except [Hall.advance]

// A match's totals only begin at its start, and only change when one of its games ends.
claim never uses Match.new except [Room.start_match]
claim never uses Match.record except [Room.end_game]
claim never uses Room.end_game except [Room.continue_with]

// A person only sits down by joining, which checks the table's word.
claim never uses Room.sit except [Room.join, Room.add_bot]

// Talk only comes from the speaker's own command.
claim never uses Room.say except [Hall.say]
claim never uses Hall.say except [Hall.obey]

// An allowance for talk only changes hands when someone joins, and is only spent on a remark.
claim never uses Airtime.assign except [Room.join]
claim never uses Airtime.spend except [Room.say]

// A seat only gets a new connection by its code. `sign_in` refuses the name of anyone with a seat.
claim never uses Room.take_back except [Hall.take_back]
claim never uses Mail.open except [Hall.sign_in, Hall.take_back]

type Pause = Duration where it >= 0s
type TurnTime = Duration where it > 0s
type IdleTime = Duration where it > 0s

data Options is cli.Cli {
  listen: net.Address,        // where players connect
  pause: Pause = 1s,          // the wait before each roll, and each move by a bot
  turn_time: TurnTime = 2m,   // how long a player has for a move
  idle_time: IdleTime = 30m,  // how long a player who isn't in a game may be silent
}

// The exit code is 2 for a bad option, and 1 for any other failure.
fn main() {
  Options { listen: address, pause, turn_time, idle_time } = cli.read<Options>("last-dice")
  if pause > turn_time {
    fail cli.invalid("last-dice", "--pause can't be longer than --turn-time")
  }

  with Shared = hall.new(Pace { pause, turn_time }, idle_time) {
    has_listened = listener.serve(
      address.host,
      address.port,
      session.options,
      port => Console.line("listening on {address.line_with_port(port)}"),
      connection => session.handle_connection(edit connection),
      session.send_goodbye,
      background: clockwork.run,
    )
    if not has_listened { tasks.quit(1) }
  }
}
