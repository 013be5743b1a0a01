// All that a client can do, as values that a test can draw.
import shared_state
import /src/game { Cut }
import /src/hall {
  Notebook, Shared, abandon_game, attempt, disconnect, drop, is_in_break, is_playing, news_for,
  use_code, wait,
}

pub type Trick =
  | join
  | join_with_word
  | leave
  | reconnect
  | drop
  | take_back
  | quit
  | add_bot
  | start
  | start_match
  | ready
  | standings
  | cut
  | choose
  | say
  | say_code
  | look
  | tables
  | help
  | rules

// Only the tricks that join a table use `room_name`.
pub fn perform(name: Str, trick: Trick, room_name: Str) {
  match trick {
    :join => attempt(name, :join(room_name, none))
    :join_with_word => attempt(name, :join(room_name, "plum"))
    :leave => attempt(name, :leave)
    :add_bot => attempt(name, :play(:add_bot))
    :start => attempt(name, :play(:start))
    :start_match => attempt(name, :play(:start_match(2)))
    :ready => attempt(name, :play(:ready))
    :standings => attempt(name, :play(:standings))
    :cut => attempt(name, :play(:cut(Cut { after: 90 })))
    :choose => attempt(name, :play(:choose(:late)))
    :say => attempt(name, :say("x".repeat(252)))
    :say_code => attempt(name, :say("back {Notebook.code_of(name) else ""}"))
    :look => attempt(name, :play(:look))
    :tables => attempt(name, :tables)
    :help => attempt(name, :help)
    :rules => attempt(name, :rules)
    :quit => {
      attempt(name, :quit)
      disconnect(name)
    }
    :drop => drop(name)
    :take_back => {
      _ = news_for(name)
      _ = use_code(Notebook.code_of(name) else "")
    }
    :reconnect => {
      drop(name)
      _ = shared_state.change(Shared, (hall, tx) => hall.sign_in(edit tx, name)) catch _ {}
    }
  }
}

pub type Stranger = mal | max
pub type Routine = List<(Stranger, Trick)> where it.size <= 6
pub type Guest = ann | bob | cy
pub type Venue = d | den | dens

pub type Event =
  | act(Guest, Trick, Venue)
  | begin(Guest, Venue)
  | begin_match(Guest, Venue)
  | fill(Guest)
  | play_until_break(Venue)
  | play_out
  | abandon(Venue)

pub type Events = List<Event> where it.size <= 30

pub fn happen(event: Event) {
  match event {
    :act(guest, trick, venue) => perform(guest.name, trick, venue.name)
    :begin(guest, venue) => for trick in [Trick.join, :add_bot, :start] {
      perform(guest.name, trick, venue.name)
    }
    :begin_match(guest, venue) => for trick in [Trick.join, :add_bot, :start_match] {
      perform(guest.name, trick, venue.name)
    }
    :play_until_break(venue) => for _ in 0..150 {
      if not is_playing(venue.name) or is_in_break(venue.name) { return }
      wait(2m)
    }
    :fill(guest) => for _ in 0..5 { attempt(guest.name, :play(:add_bot)) }
    :play_out => for _ in 0..150 { wait(2m) }
    :abandon(venue) => abandon_game(venue.name)
  }
}
