// The list that `tables` shows.
import tasks
import /src/hall {
  Codebook, Notebook, Shared, attempt, connect, new_hall, news_for, open_a_table_each,
  rooms_with_a_free_seat,
}
import ./tricks { Events, Guest, happen }

with Shared = new_hall(), Notebook = Codebook {}

test "the tables that are listed are always those with a free seat" (events: Events) {
  connect("viewer")
  for guest in Guest.all { connect(guest.name) }
  for event in events {
    happen(event)
    _ = news_for("viewer")
    attempt("viewer", :tables)
    listed = news_for("viewer").lines()[1..].map(line => Text(line.trim().cut(':').0))
    expect listed == rooms_with_a_free_seat()
  }
}

// All games share one core, so they all wait while a command runs. A test counts CPU time in steps,
// so these limits don't depend on the machine.
test "listing the tables is quick, however many there are" {
  open_a_table_each(10_000)
  tasks.isolated(limits: tasks.Limits { cpu: :total(2s) }, () => {
    for i in 0..10_000 { attempt("p{i}", :tables) }
  })

  expect news_for("p9999").ends_with("and 9980 more\n")
}
