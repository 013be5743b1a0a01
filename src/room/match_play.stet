// A match's start, its standings, the breaks between its games, and its end.
part of room

// With no length, there's a game for each player.
pub fn Room.start_match(edit self, edit mail: Mail, edit tx: Tx, name: Str, length: Length?) {
  @require_can_start()
  @contest = Match(@sitters.map(sitter => sitter.name), length else @sitters.size)
  @begin(edit mail, edit tx, name, "a match")
}

pub fn Room.standings(self) -> Text {
  contest = @contest else fail Refusal.no_match
  report.standings(contest, @departed())
}

fn Room.current_match(self) -> read Match { @contest else panic("no match is going on") }

// Adds a game's scores to the match's totals, and moves the first player to the end.
fn Room.record_game(edit self, scores: [Score]) {
  proved require @has_to_record(scores)

  edit contest = @contest else panic("only a match records its games")
  contest.record(scores)
  @sitters.push(@sitters.remove(0))
}

// Whether a game of a match has just ended, and these are its scores.
spec fn Room.has_to_record(self, scores: [Score]) -> Bool {
  @game is none and @contest is some(contest) and contest.is_seating_of(scores)
}

fn Room.begin_break(edit self, edit mail: Mail, edit tx: Tx, reckoning: Str, scores: [Score]) {
  proved require @has_to_record(scores)

  @record_game(scores)
  contest = @current_match()
  standings = report.standings(contest, @departed())
  @announce(edit mail, edit tx, "{reckoning}\n\n{standings}\n\n{ready_prompt(contest)}")
  for edit sitter in @sitters { sitter.is_ready = false }
  @clock.start_break()
}

fn ready_prompt(contest: Match) -> Text { "> Type 'ready' for game {contest.progress()}." }

pub fn Room.ready(edit self, edit mail: Mail, edit tx: Tx, name: Str) {
  // It only speaks for this person, and ends the break if nobody else is awaited.
  claim if fails { identical(self, old self) and identical(mail, old mail) }
  claim if succeeds {
    (old self).is_in_break() and (@game is none) == @has_unready_person()
  }

  claim every seat, sitter in old @sitters {
    if sitter.name != name { @sitters[seat] == sitter }
  }

  if not @is_in_break() { fail Refusal.no_break }
  seat = @seat_of(name)
  if @sitters[seat].is_ready { fail Refusal.already_ready }
  @sitters[seat].is_ready = true
  @announce(edit mail, edit tx, "{name} is ready.")
  @end_break_if_ready(edit mail, edit tx)
}

fn Room.end_break_if_ready(edit self, edit mail: Mail, edit tx: Tx) {
  if @is_in_break() and not @sitters.any(sitter => sitter.is_awaited()) {
    @deal(edit mail, edit tx)
  }
}

// Whether a break goes on for them.
fn Sitter.is_awaited(self) -> Bool { @kind is :person and not @is_ready }

spec fn Room.has_unready_person(self) -> Bool {
  any sitter in @sitters { sitter.kind is :person and not sitter.is_ready }
}

fn Room.end_match(edit self, edit mail: Mail, edit tx: Tx, reckoning: Str, scores: [Score]) {
  proved require @has_to_record(scores)
  claim not @is_playing()

  @record_game(scores)
  contest = @current_match()
  standings = report.standings(contest, @departed())
  titles = report.titles(contest, @departed())
  @finish(edit mail, edit tx, "{reckoning}\n\n{standings}\n\n{titles}")
}
