// What clients can do to each other, however fast they type.
import tasks
import ./game { Cut }

type Stranger = mal | max
type Trick = join | leave | reconnect | add_bot | start | cut | choose

fn new_hall() -> Hall {
  Hall { mail: Mail(), pace: Pace { pause: 1s, turn_time: 2m } }
}

// As in the server, a command that's refused changes nothing.
fn Hall.attempt(edit self, name: Str, command: Command) {
  var draft = copy self, tx = Tx.for_test()
  draft.obey(edit tx, name, command) catch _ { return }
  self = draft
}

fn Hall.connect(edit self, name: Str) {
  var tx = Tx.for_test()
  expect @sign_in(edit tx, name)
}

fn Hall.perform(edit self, name: Str, trick: Trick, room_name: Str) {
  match trick {
    :join => @attempt(name, :join(room_name))
    :leave => @attempt(name, :leave)
    :add_bot => @attempt(name, :play(:add_bot))
    :start => @attempt(name, :play(:start))
    :cut => @attempt(name, :play(:cut(Cut { after: 90 })))
    :choose => @attempt(name, :play(:choose(:late)))
    :reconnect => {
      var tx = Tx.for_test()
      @sign_out(edit tx, name)
      @connect(name)
    }
  }
}

// Lets some time pass, and takes the steps that fall due.
fn Hall.wait(edit self, time: Duration) {
  _ = tasks.sleep(time)
  var tx = Tx.for_test()
  for room_name in @rooms_due(Clock.monotonic()) { @advance(edit tx, room_name) }
}

type Routine = List<(Stranger, Trick)> where it.size <= 6

// Each routine is repeated 100 times a second, for three seconds.
test "whatever others do, they send a seated player no more than a modem could carry" (
  routine: Routine,
) {
  var hall = new_hall()
  for name in ["ann", "mal", "max"] { hall.connect(name) }
  hall.attempt("ann", :join("den"))

  for _ in 0..3 {
    for _ in 0..100 {
      for (stranger, trick) in routine { hall.perform(stranger.name, trick, "den") }
      hall.wait(10ms)
    }

    expect hall.mail.collect("ann").text.size < 4000
  }
}

// All games share one core, so they all wait while a command runs.
test "listing the tables is quick, however many there are" {
  var hall = new_hall(), tx = Tx.for_test()
  for i in 0..10_000 {
    hall.connect("p{i}")
    hall.obey(edit tx, "p{i}", :join("t{i}"))
  }

  _ = tasks.isolated(limits: tasks.Limits { cpu: :total(2s) }, () => {
    for _ in 0..10_000 { expect hall.open_tables().ends_with("and 9980 more") }
  })
}
