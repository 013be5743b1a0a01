# Notes

## Rules that must always hold
1. Every unfilled place belongs to exactly one deed, and a filled place belongs to none.
2. Dividing a deed neither loses nor duplicates a place or a chip. The chooser gets the part that
   they chose, and the cutter keeps the other.
3. A place pays its holder one chip for each roll that leaves it unfilled, and nothing from the roll
   that fills it onward.
4. Each choice is judged only by the dice remaining when it was made. Taking the better part never
   counts against you.
5. My result is exactly my judgment plus my luck, and my standing is exactly the sum of my own
   figures in this match's finished games, whichever seats I had.
6. Nobody is shown an expected value from a game until its last die has left.
7. No other player can move for me or spend my chips.
8. Nobody can hold up my game. No move waits longer than the turn time in all, and no break outlasts
   it, however often anyone drops, returns or talks.
9. Dropping and returning changes no deed, chip or bill. Talk changes no deed, chip, turn or
   readiness, and gains nobody any time.
10. Nobody can flood me, with talk, by coming and going or with any other news, and so get me
    disconnected.
11. Only someone with my code can take my seat, and nobody else is sent it while it can. Once its
    game is finished, it shows only that game's ending, and never takes a seat.
12. Nobody sits at a private table without its word.
13. In as many successive games of a match as there are players, each has every seat once.
14. What I say is sent only to the people at my table, and always under my own name. Nobody else can
    spend my allowance for it while I sit there.
15. An unattended table is never closed to make room while one with fewer typed moves is kept.

## Other rules
These are the ones that neither SPEC.md nor README.md gives.

### Play
- Everyone starts with 100 chips and two deeds of about the same length, dealt round the table in
  the order of the seats. In a single game, that's the order of joining. The game opens with a roll.
- There's one cut between two rolls, and a cutter can't pass. Both parts have at least one place,
  and deeds never merge. When nobody has a deed of two places, the dice roll on by themselves.
- The chooser pays half of what the two parts are worth together, and everyone pays for the deeds
  that they're dealt. A result is the chips gained less that bill, and may be negative. A tie for
  the best is shared.
- The chooser's judgment gains half of the amount by which their part was the better, and the
  cutter's loses the same. Values are in hundredths of a chip, and an odd one goes to the chooser.
- Luck is the rent that a player got, less what their places were expected to earn while they held
  them.
- A cutter who runs out of time has their widest deed halved with no chips, and a coin chooses for a
  chooser. Those moves are judged as the player's own.
- Bots go by a rule of thumb, which they misjudge by up to a fifth. They stay for the next game.
- If a bug stops a roll or one of the server's own moves, that game ends with no reckoning, and its
  match with no titles. Its players keep their table, and can start again.

### Matches
- A match counts as one running game, breaks included, in the rules for joining, codes, kept seats
  and names, bots that play for people, unattended tables and idling.
- `match` with any one word but a number from 2 to 12 is told the range, whatever else is wrong.
- A match's first game is seated in the order of joining, and afterward the table is in that order
  again.
- Standings have the best total result first, and ties in the order of joining. A shared win counts
  for each sharer, and the seat of someone who has left can still win a game. A title may go to a
  bot or an absent player, and a tie is shared.
- Nobody is ready when a break begins. Someone who returns in one is awaited again, unless they were
  ready. A second `ready`, or one outside a break, is refused.

### Tables
- Anyone at a table may add a bot, or start a game or a match.
- `tables` lists the first 20 public tables that have a free seat, by name, and counts the rest.
- A private table stays private until it closes. A wrong or missing word is refused even if the
  table is full or playing, uses no arrival, and is told to nobody there. A word for a public table
  is refused too.
- A table closes when its last person leaves. If its people are all absent, it plays its game out
  first, unless it's closed to make room. For that, a typed move is an accepted `cut` or `take` in
  its current game from a person, even one who has since left. Its wait begins again each time that
  its last connected person goes.

### Kept seats and codes
- If a connection ends during a game without `leave` or `quit`, the table is told, and the seat and
  the name are kept until that game ends. The table is told again when a bot takes over, which then
  plays at a bot's pace.
- A code is 16 random letters and digits, in which case doesn't matter, and each start gives new
  ones. It's live until the game ends or its holder gives up the seat, and is then spent. A `say`
  with any live code in it is refused, even the speaker's own. A spent one may be said.
- A live code closes any connection that still has its seat. A move that's waiting then has what's
  left of the turn time since it was first asked for.
- When a game is played to its end, each code that was still live shows the ending to anyone who
  types it, even if its player seemed connected. `back CODE` sends `That game is over.`, the lines
  that the table read from the last `THE RECKONING` to the last title, and `What's your name?` That
  can be repeated without limit, closes no connection and is told to nobody. A game that's closed
  early or stopped by a bug keeps no ending, even if it's a match with some games finished.
- A taken name that has a seat in a running game gets a reply that points to `back`, even if its
  player seems connected. Someone who has typed `leave` has no seat. After a name is given, `back`
  and any one word is refused, whether or not the word is a code.

### Talk
- What's said keeps its capitals and inner spaces, and loses the spaces at each end. It's refused if
  it's empty, isn't UTF-8, or has a control character (U+0000 to U+001F, or U+007F to U+009F), even
  at an end. U+2028, U+2029, U+202A to U+202E and U+2066 to U+2069 are refused in the same way. A
  refused `say` is told to nobody else. Bots don't answer, and no prompt is repeated.
- Each person has one of a table's six allowances from when they sit down. A line costs its bytes as
  it's sent, with the name and the newline, and is refused if too few are left. A newcomer takes
  over the fullest spare allowance. Someone who sits down again under the same name, even on a new
  connection, gets their own back as it is, unless it has gone to someone else.

### Connections
- The name of a player or a table, and a table's word, is 1 to 12 ASCII letters or digits, and is
  put in lower case. A player's name is theirs only while they're connected, or their seat is kept.
- A bad line, or one that's too long, gets a reply that begins with `!`. But one that's too long
  before a name is given ends the connection.
- A client is disconnected if it's silent for a minute before giving a name or partway through a
  line, even in a game, or if 64 KB of news piles up behind what it hasn't read.
- The idle time runs from a player's last whole line, even a blank or refused one, or from the end
  of their last game if that's later. Neither news nor other people's talk restarts it.
- The server refuses to start, and exits with 2, if an option is missing or bad. That includes a
  `--pause` that's longer than `--turn-time`, even if one is the default.
