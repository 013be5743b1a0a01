// Who has each of a table's allowances for talk, as people come and go.
import /src/hall {
  Codebook, Notebook, Shared, attempt, connect, disconnect, new_hall, news_for, obey, talk_and_rest,
  wait,
}

with Shared = new_hall(), Notebook = Codebook {}

// Has a player say one thing after another, until they're refused.
fn talk_flat_out(name: Str) {
  for _ in 0..1000 {
    obey(name, :say("x".repeat(100))) catch _ { return }
  }

  panic("{name} was never refused")
}

type Passer = Int where 0 <= it < 8
type Visit = sit(Passer) | flood(Passer) | leave(Passer) | flood_and_leave(Passer) | pause
type Visits = List<Visit> where it.size <= 30

fn pay_visit(visit: Visit) {
  match visit {
    :sit(i) => attempt("m{i}", :join("den", none))
    :flood(i) => talk_flat_out("m{i}")
    :leave(i) => attempt("m{i}", :leave)
    :flood_and_leave(i) => for step in [Visit.sit(i), :flood(i), :leave(i)] { pay_visit(step) }
    :pause => wait(1s)
  }
}

test "whatever others do, a seated player's allowance only goes on her own talk" (
  visits: Visits,
  has_spoken: Bool,
) {
  for i in 0..8 { connect("m{i}") }
  connect("ann")
  attempt("ann", :join("den", none))
  if has_spoken { attempt("ann", :say("x")) }
  for visit in visits { pay_visit(visit) }

  _ = news_for("ann")
  for _ in 0..15 { attempt("ann", :say("x".repeat(252))) }
  expect news_for("ann").count("ann says: ") == 15
}

test "talkers who keep changing their names get five allowances, and never a sitter's" {
  connect("ann")
  attempt("ann", :join("den", none))
  attempt("ann", :say("hello"))
  for i in 0..100 {
    connect("m{i}")
    attempt("m{i}", :join("den", none))
    talk_flat_out("m{i}")
    if i >= 4 { disconnect("m{i - 4}") }
    wait(600ms)
  }

  // After a whole minute unread, that hasn't filled her outbox.
  attempt("ann", :say("x".repeat(252)))
  news = news_for("ann")
  expect news.ends_with("\nann says: {"x".repeat(252)}\n")
  spoken = talk_and_rest(news).0 - "ann says: hello\n".size - 263
  expect 48_000 < spoken <= 5 * (4096 + 100 * 60)
}

test "a newcomer takes over the fullest spare allowance" {
  flooder = each(0..6)
  for i in 0..6 {
    connect("p{i}")
    attempt("p{i}", :join("den", none))
    attempt("p{i}", :say("hello"))
  }

  talk_flat_out("p{flooder}")
  for i in [flooder, (flooder + 3) % 6] { disconnect("p{i}") }
  connect("ann")
  attempt("ann", :join("den", none))
  for _ in 0..15 { attempt("ann", :say("x".repeat(252))) }
  expect news_for("ann").count("ann says: ") == 15
}
