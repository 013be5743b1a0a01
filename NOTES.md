# Notes

## Rules that must always hold
1. Every unfilled place belongs to exactly one deed, and a filled place belongs to none.
2. Dividing a deed neither loses nor duplicates a place or a chip. The chooser gets the part that
   they chose, and the cutter keeps the other.
3. A place pays its holder one chip for each roll that leaves it unfilled, and nothing from the roll
   that fills it onward.
4. Each choice is judged only by the dice remaining when it was made. Taking the better part never
   counts against you.
5. My result is exactly my judgment plus my luck.
6. Nobody is shown an expected value from a game until its last die has left.
7. No other player can move for me or spend my chips, and nobody can hold up my game for ever.
8. No other player can flood me with news, and so get me disconnected.
9. Only someone with my code can take my seat, and nobody else is ever sent it.
10. Dropping and returning changes no deed, chip or bill, and can't hold up or flood the others. No
    move waits longer than the turn time in all, however often its player drops and returns.
11. Nobody sits at a private table without its word.
12. My standing is exactly the sum of my own figures in this match's finished games, whichever seats
    I had.
13. In as many successive games of a match as there are players, each has every seat once.
14. Nobody can make a break outlast the turn time.
15. What I say is sent only to the people at my table, and always under my own name.
16. Talk changes no deed, chip, turn or readiness, and gains nobody any time for a move or a break.
17. Nobody else can spend my allowance for talk while I sit at the table, and nobody can flood me
    with talk.
18. An unattended table is never closed to make room while one with fewer typed moves is kept.
19. A finished game's code shows only its own ending, and never takes a seat.

## Other rules
- The deed and the chips in a cut are the cutter's own. Rent is paid after the sixes have left.
- The chooser pays half of what the two parts are worth together, and everyone pays for the deeds
  that they're dealt. Those prices stay on a sealed bill until the end.
- Everyone starts with 100 chips and two deeds of about the same length, dealt round the table in
  the order of the seats. In a single game, that's the order of joining. The game opens with a roll.
- There's one cut between two rolls, and a cutter can't pass. Both parts have at least one place,
  and deeds never merge.
- The cut goes round the table, past anyone who has no deed of two places. When nobody has one, the
  dice roll on by themselves. Each cutter offers to the other players in turn.
- The chooser's judgment gains half of the amount by which their part was the better, and the
  cutter's loses the same. Values are in hundredths of a chip, and an odd one goes to the chooser.
- Luck is the rent that a player got, less what their places were expected to earn while they held
  them. The best result wins, and a tie is shared. A result may be negative.
- A cutter who runs out of time has their widest deed halved with no chips, and a coin chooses for a
  chooser. Those moves are judged as the player's own.
- A bot plays on for someone who types `leave` or `quit`, and they can't get the seat back.
- At each start, each person alone is told a new code of 16 random letters and digits, in which case
  doesn't matter. It's spent when the game ends or they give up the seat.
- If a connection ends in any other way during a game, the table is told, and the seat and the name
  are kept until that game ends. The first move that's needed waits the turn time. Then the table is
  told that a bot will play, which it does at a bot's pace until the player is back.
- `back CODE`, in place of a name, takes the seat back, and closes any connection that still has it.
  A move that's waiting then has what's left of the turn time since it was first asked for. A seat
  can be taken back three times in any 10 seconds.
- When a single game or a whole match is played to its end, each code that still worked then shows
  the ending, even if its player seemed connected. `back CODE` sends `That game is over.`, the lines
  that the table read from the last `THE RECKONING` to the last title, and `What's your name?` That
  can be repeated without limit. It takes no seat or name, closes no connection and is told to
  nobody. Such a code otherwise counts as spent, so anyone who is told it can read the ending too.
- Only the latest 1,000 endings are kept, one for each game or match. One that's closed early or
  stopped by a bug keeps none, even if some of a match's games were finished.
- A taken name that has a seat in a running game or match gets a reply that points to `back`, even
  if its player seems connected. Someone who has typed `leave` has no seat. After a name is given,
  `back` and any one word is refused, whether or not the word is a code.
- A table closes when its last person leaves. If its people are all absent, it plays its game out
  first. At most 1,000 such tables are kept. With one more, the one with the fewest typed moves in
  its current game or match closes, and among equals, the one that has been unattended longest. A
  typed move is an accepted `cut` or `take` from a person, even one who has since left. A table's
  wait begins again each time that its last connected person goes.
- If a bug stops a roll or one of the server's own moves, that game ends with no reckoning. Its
  players keep their table, and can start again.
- Bots go by a rule of thumb, which they misjudge by up to a fifth. They stay for the next game.
- Anyone at a table may add a bot, or start a game or a match. Nobody can join during a game.
- A match counts as one running game, breaks included, in the rules here for joining, codes, kept
  seats and names, bots that play for people, unattended tables and idling. If a bug stops one of
  its games, the match ends too, with no titles.
- `match` with any one word but a number from 2 to 12 is told the range, whatever else is wrong.
- A match's first game is seated in the order of joining. For each later one, the first player moves
  to the end. Afterward the table is in the order of joining again.
- Standings have the best total result first, and ties in the order of joining. A shared win counts
  for each sharer. A match title goes to the best total, which may be a bot's or an absent
  player's, and a tie is shared.
- The row of someone who has left a match reads `ed (left)` from then on. Their seat can still win a
  game, which counts in that row, but it can't take a match title.
- A break ends as soon as no connected person is unready, even if that's because the last one
  dropped or left, and one turn time after the reckoning at the latest. Someone who returns in a
  break is awaited again, unless they were ready. A second `ready`, or one outside a break, is
  refused.
- A table that's opened with a word is private until it closes, and joining it takes that word. A
  wrong or missing word is refused even if the table is full or playing, uses no arrival, and is
  told to nobody there. Guesses aren't limited. A word for a public table is refused too.
- A table takes at most 20 arrivals in any 10 seconds, and tells anyone else to try again.
- The name of a player or a table, and a table's word, is 1 to 12 ASCII letters or digits, and is put
  in lower case. A player's name is theirs only while they're connected, or their seat is kept.
- What's said keeps its capitals and inner spaces, and loses the spaces at each end. It's refused if
  it's empty, isn't UTF-8, or has a control character (U+0000 to U+001F, or U+007F to U+009F), even
  at an end. U+2028, U+2029, U+202A to U+202E and U+2066 to U+2069 are refused in the same way. A
  refused `say` is told to nobody else. Bots don't answer, and no prompt is repeated.
- A `say` with a live code in it is refused, even the speaker's own. A spent code may be said.
- A table has six allowances for talk, and each person has one to themselves from when they sit
  down. A line costs its bytes as it's sent, with the name and the newline. A newcomer takes over
  the fullest spare allowance, so coming back under another name adds nothing to the six. Someone
  who sits down again under the same name, even on a new connection, gets their own allowance back
  as it is, unless it has gone to someone else.
- `tables` lists the first 20 public tables that have a free seat, by name, and counts the rest.
- The server refuses to start if `--pause` is longer than `--turn-time`, even if one is the default.
- A line may have 256 bytes. A bad or longer one gets a reply that begins with `!`, but one that's
  too long before a name is given ends the connection.
- A client is disconnected if it's silent for a minute before giving a name or partway through a
  line, or if 64 KB of news piles up behind what it hasn't read.
- A named client who isn't in a running game is disconnected after the idle time. That runs from
  their last whole line, even a blank or refused one, or from the end of their last game if that's
  later. News doesn't restart it, and nor does other people's talk.
