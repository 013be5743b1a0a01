// How many tables play on with everyone absent, and which one closes to make room.
import tasks
import /src/command { Play }
import /src/deeds { Place }
import /src/game { Cut }
import /src/hall {
  Codebook, FairRandom, Notebook, Shared, abandon_game, advance, attempt, connect, disconnect, drop,
  is_in_break, is_playing, new_hall, news_for, open_a_table_each, play_a_bot, set_max_unattended,
  settle, try_to_return, wait,
}

with Shared = new_hall(), Notebook = Codebook {}

fn cut_and_drop(name: Str, after: Place) {
  attempt(name, :play(:cut(Cut { after })))
  drop(name)
}

// Takes the next step at a player's own table, and returns whether they typed a move for it. They
// always try a move that's refused. If they don't follow the prompt, the clock moves for them.
fn step_at_own_table(name: Str, follows_prompt: Bool) -> Bool {
  _ = news_for(name)
  for play in [Play.cut(Cut { after: 100 }), :look] { attempt(name, :play(play)) }
  if follows_prompt and news_for(name).cut('>').1?.split('\'').get(1) is some(example) {
    attempt(name, command.parse(example.bytes) else panic("not a command: {example}"))
    return example != "ready"
  }

  _ = tasks.sleep(2m)
  advance(name)
  false
}

type Player = Int where 0 <= it < 5
type Steps = Int where 0 <= it <= 100  // A game has about 75.
type Stay { player: Player, is_match: Bool, steps: Steps, follows_prompts: Bool }
type Stays = List<Stay> where it.size <= 16

test "a thousand tables play on with everyone absent, and one more closes the first" {
  start = each(Play.start, :start_match(2))
  open_a_table_each(1002)
  connect("bob")
  attempt("bob", :join("t1000", none))
  for i in 0..1002 {
    for play in [Play.add_bot, start] { attempt("p{i}", :play(play)) }
  }

  for i in 0..=1000 { disconnect("p{i}") }
  wait(1s)
  for i in 0..=1000 { expect is_playing("t{i}") }

  // The last one there may leave or be cut off.
  if each(true, false) { attempt("bob", :leave) }
  disconnect("bob")
  for i in 0..=1000 { expect is_playing("t{i}") == (i > 0) }
  connect("p0")

  // A game that ends makes room for another.
  abandon_game("t1000")
  settle("t1000")
  for name in ["p1000", "bob"] { connect(name) }
  disconnect("p1001")
  expect is_playing("t1001") and is_playing("t1")

  // A game that nobody can come back to needs no room.
  play_a_bot("cy", :start)
  attempt("cy", :leave)
  expect is_playing("t1")
}

test "a thousand unplayed matches don't take away anyone's kept seat" {
  play_a_bot("ed", :start_match(4))
  wait(1s)
  cut_and_drop("ed", 60)
  for i in 1..=1000 {
    play_a_bot("t{i}", :start_match(12))
    drop("t{i}")
  }

  play_a_bot("ann", :start_match(4))
  drop("ann")
  expect ["t1", "t2", "ed", "ann", "t3"].filter(name => try_to_return(name)) == ["ed", "ann", "t3"]
}

test "a refused cut doesn't keep a table, and of those with one cut, the longest unattended closes" {
  for i in 1..=1000 { play_a_bot("t{i}", :start_match(2)) }
  play_a_bot("ann", :start)
  play_a_bot("cy", :start)
  wait(1s)
  for i in 1..=1000 { cut_and_drop("t{i}", 60) }

  cut_and_drop("ann", 100)
  expect not try_to_return("ann") and is_playing("t1")
  cut_and_drop("cy", 60)
  expect ["cy", "t2", "t1"].filter(name => try_to_return(name)) == ["cy", "t2"]
}

test "a move in a match's first game still counts in the next, and being ready isn't a move" {
  set_max_unattended(1)
  has_cut = each(true, false)
  play_a_bot("ann", :start_match(2))
  wait(1s)
  if has_cut { attempt("ann", :play(:cut(Cut { after: 60 }))) }
  while not is_in_break("ann") { wait(2m) }
  attempt("ann", :play(:ready))
  drop("ann")

  play_a_bot("bob", :start)
  drop("bob")
  expect is_playing("ann") == has_cut and is_playing("bob") != has_cut
}

// In each stay, a player returns to their game or starts one, plays for a while and drops.
test "the table that closes to make room has the fewest typed moves, and then the longest wait" (
  stays: Stays,
) with Random = FairRandom {} {
  set_max_unattended(2)
  var kept = List<Text>(), typed_moves = Map<Text, Int>()
  for stay in stays {
    name = "p{stay.player}"
    start: Play = if stay.is_match { :start_match(2) } else { :start }
    if kept.has(name) {
      expect try_to_return(name)
      kept.retain(other => other != name)
    } else {
      play_a_bot(name, start)
      typed_moves[name] = 0
    }

    for _ in 0..stay.steps {
      if step_at_own_table(name, stay.follows_prompts) { typed_moves.increment(name) }
      if not is_playing(name) {
        attempt(name, :play(start))
        typed_moves[name] = 0
      }
    }

    drop(name)
    kept.push(name)
    if kept.size > 2 {
      fewest = kept.map(other => typed_moves[other]).min()
      kept.remove(kept.find_where(other => typed_moves[other] == fewest) else panic("no table"))
    }

    for other, _ in typed_moves { expect is_playing(other) == kept.has(other) }

    // The unattended tables play on, and one may finish.
    wait(2m)
    kept.retain(other => is_playing(other))
  }
}
