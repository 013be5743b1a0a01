// Why a player's command was turned down, apart from the rules of play.

pub table Refusal | message: Str {
  bad_name        | "A name is 1 to 12 letters or digits. What's yours?"
  name_taken      | "That name is taken. Try another."
  name_has_seat   | "That name is taken. If it's your seat, type 'back' and your code."
  not_seated      | "You aren't at a table. Type 'join' and a table's name."
  already_seated  | "You're at a table already. Type 'leave' first."
  table_full      | "That table is full."
  table_busy      | "Too many people have come and gone at that table. Try again in a few seconds."
  table_private   | "That table is private."
  table_public    | "That table isn't private."
  game_is_on      | "A game is going on at that table."
  no_game         | "No game is going on. Type 'start'."
  too_few_players | "A game needs two players. Type 'bot' to add one."
  match_length    | "A match has 2 to 12 games."
  no_match        | "No match is going on. Type 'match'."
  in_break        | "The next game hasn't begun."
  no_break        | "You only need 'ready' between the games of a match."
  already_ready   | "You're ready already."
  nothing_said    | "Type 'say' and then what you want to say."
  not_plain_text  | "You can only say UTF-8 text, with no tabs or other control characters."
  too_much_talk   | "You're talking too fast. Try again in a few seconds."
  code_is_secret  | "That has a seat's code in it, which has to stay secret."
  no_such_code    | "No seat has that code. What's your name?"
  seat_busy       | "That seat has been taken back too often. Try again in a few seconds."
  back_after_name | "That only works in place of a name, on a new connection."
}
