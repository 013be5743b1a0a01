// What clients can do to each other, however fast they type.
import tasks
import /src/hall {
  Codebook, FairRandom, Notebook, Shared, attempt, connect, drop, is_in_break, new_hall, news_for,
  open_a_table_each, talk_and_rest, wait,
}
import ./tricks { Routine, Trick, happen, perform }

with Shared = new_hall(), Notebook = Codebook {}

// Each routine is repeated 100 times a second, for three seconds. Talk may also come in one burst
// from each stranger.
test "whatever others do, they send a seated player no more than a modem could carry" (
  routine: Routine,
) {
  for name in ["ann", "mal", "max"] { connect(name) }
  attempt("ann", :join("den", none))

  var all_spoken = 0
  for second in 1..=3 {
    for _ in 0..100 {
      for (stranger, trick) in routine { perform(stranger.name, trick, "den") }
      wait(10ms)
    }

    (spoken, rest) = talk_and_rest(news_for("ann"))
    all_spoken += spoken
    expect rest < 4000 and all_spoken <= 2 * (4096 + 100 * second)
  }
}

test "dropping and returning as fast as possible sends the table six lines in ten seconds" {
  for name in ["ann", "mal"] {
    connect(name)
    for trick in [Trick.join, :start] { perform(name, trick, "den") }
  }

  wait(1s)
  _ = news_for("ann")
  drop("mal")
  _ = news_for("ann")
  for _ in 0..3 {
    for _ in 0..100 {
      for trick in [Trick.take_back, :drop] { perform("mal", trick, "den") }
      wait(100ms)
    }

    expect news_for("ann") == "mal is back.\nmal has lost the connection.\n".repeat(3)
    wait(1s)
  }
}

test "whatever others do without its word, a private table hears nothing" (routine: Routine) {
  for name in ["ann", "bob", "mal", "max"] { connect(name) }
  attempt("ann", :join("den", "pear"))
  _ = news_for("ann")

  for _ in 0..30 {
    for (stranger, trick) in routine { perform(stranger.name, trick, "den") }
  }

  expect news_for("ann") == ""
  attempt("bob", :join("den", "pear"))
  expect news_for("ann") == "bob sits down. At the table: ann, bob.\n"
}

// Ann is never ready, so only the clock can end this break. The routine is repeated every second.
test "whatever others do, a break ends on time, and they can't flood it" (routine: Routine)
    with Random = FairRandom {} {
  for name in ["ann", "mal", "max"] {
    connect(name)
    attempt(name, :join("den", none))
  }

  attempt("ann", :play(:start_match(2)))
  happen(:play_until_break(:den))
  expect news_for("ann").ends_with("> Type 'ready' for game 2 of 2.\n")
  var all_spoken = 0
  for second in 0..120 {
    expect is_in_break("den")
    for (stranger, trick) in routine { perform(stranger.name, trick, "den") }
    (spoken, rest) = talk_and_rest(news_for("ann"))
    all_spoken += spoken
    expect rest < 400 and all_spoken <= 2 * (4096 + 100 * second)
    wait(1s)
  }

  expect news_for("ann").starts_with("\nGame 2 of 2.\n")
}

// The commands need about a fifth of this limit, and merely counting the tables would exceed it.
test "no command takes longer because there are many tables" {
  open_a_table_each(10_000)
  connect("mal")
  for trick in Trick.all {
    tasks.isolated(limits: tasks.Limits { cpu: :total(20ms) }, () => {
      for _ in 0..100 {
        for step in [trick, :join, trick, :add_bot, trick, :start, trick, :leave] {
          perform("mal", step, "t")
        }

        for step in [Trick.take_back, :leave, :reconnect] { perform("mal", step, "t") }
      }
    })
  }
}
