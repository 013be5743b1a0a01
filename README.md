# The Last Dice Standing

A cut-and-choose wagering game for two to six players, served over TCP a line at a time.

A hundred dice are rolled again and again, and each six leaves the table. You hold deeds to places
in the leaving order, and after each roll every place that's still unfilled pays you a chip. Between
rolls one player divides a deed and adds chips, and another takes a part. Deeds are bought at fair
prices, which stay sealed until the last die has left. Then the server shows what every part was
worth, and splits your result into judgment and luck:

               chips    bill  result  =  judgment  +    luck
      ada-bot    362  256.77   +5.23       +35.18     -29.95
      ann        290  243.23  -53.23       -35.18     -18.05

## Running it

    stet build
    tmp/main --listen 127.0.0.1:6666

`--turn-time 2m` is how long a player has for a move, and `--pause 1s` is the wait before each roll
and each move by a bot. The pause can't be longer than the turn time. `--idle-time 30m` is how long
a player who isn't in a game may go without sending a line before they're disconnected. A client
that keeps typing keeps its place, even with blank lines, so such clients can still fill the server.
Nothing is saved, and there are no accounts or encryption.

Connect with any line client, such as `nc 127.0.0.1 6666`. To play a bot, type:

    ann
    rules
    join den
    bot
    start

Friends join the same table before `start`. To keep strangers out, open it with a word, as in
`join den plum`. It's then left out of `tables`, and joining it takes the same word. A short word
can be guessed, since tries aren't limited.

A line that begins with `>` means that it's your move:

| Type | To |
|-|-|
| `cut 60` | divide your deed, so that its early part ends at place 60 |
| `cut 60 early 15` | do the same, and add 15 chips to the early (or `late`) part |
| `take early` | choose the early (or `late`) part |

When a game starts, you alone are told a code. If you lose your connection, reconnect and type
`back CODE` in place of your name. If you type your name instead, you're reminded of that. The game
waits one turn time for you, and then a bot plays until you're back. A seat can be taken back three
times in ten seconds. `leave` and `quit` give it up for good.

If your game or match has been played to its end, `back CODE` shows you how it ended, and then asks
for your name. The latest 1,000 endings are kept.

At most 1,000 tables play on with all of their people absent. When there's one more, the one where
people have typed the fewest moves closes, and among equals, the one that has been unattended
longest. So someone who plays at 1,000 tables can still crowd others out.

The other commands are `tables`, `look`, `leave`, `help` and `quit`.

## Talking

`say Good luck, Ed!` sends `ann says: Good luck, Ed!` to everyone who's connected at your table,
including you. It works before a game, during one and in a break. The text may be any UTF-8 that
fits in a line of 256 bytes, with no control characters such as tabs, and none of Unicode's
characters that break a line or override its direction. Padding can still make a wrapped line look
like a new one, from someone else. Talk isn't kept, so someone who is absent or joins later never
reads it.

So that nobody can flood a table, you can say 4,096 bytes at once, and after that 100 a second. A
`say` beyond that is refused, and so is one that has a seat's code in it.

## Matches

One game says little about skill, and the seats aren't equal. In place of `start`, `match` plays as
many games as there are players, bots included, and `match N` plays 2 to 12. Each game has fresh
chips and deeds, and after each the first player moves to the end. The totals follow each reckoning,
and `standings` shows them at any time:

    STANDINGS after 2 of 4 games
               wins  result  =  judgment  +    luck
      ann         2  +12.30       +20.00      -7.70
      ada-bot     0  -31.05       -20.00     -11.05

Between games, type `ready`. The next game begins when everyone who's connected has, or after one
turn time, and `look` shows who's awaited. After the last game, the best totals take the titles of
match winner, match judgment and match luck.

A match counts as one running game, breaks included. Nobody can join it or is disconnected for
idling, and your code lasts until it ends. If you `leave` or `quit`, a bot plays your remaining
games, your row reads `ed (left)`, and you can take no title.

## What's proved

These rules are proved of the game, the table and the match themselves. What lies between them and
you is only tested: reading a command, knowing whose connection it came from, passing it to your
table, keeping the game that results, and printing and delivering what you're told.

The rules of play:

- Every unfilled place belongs to exactly one deed, held by someone in the game, and a filled place
  to none.
- A cut is accepted exactly when it's your turn, it divides a deed of yours in two, and you have the
  chips. Only the chooser can choose. A refused move leaves the game as it was.
- A choice moves the chosen part and its chips to the chooser. No other place changes hands, no chip
  is made or lost, and only the cutter can lose any.
- A roll fills one place for each six, and pays a chip for each place that's still unfilled, so a
  place pays nothing on the roll that fills it.
- After a roll, the cut goes to the next player who has a deed to divide, if anyone has. Their
  chooser is another seat in the game, and they offer to the others in turn.

The reckoning, whatever the expected values are:

- A trade is judged by its two parts and the number of dice that remained when it was made, and no
  roll changes that. Taking the part that's valued higher never counts against you.
- Your result is the chips that you gained less your bill, and your luck is your rent less what was
  expected. The result is exactly judgment plus luck. What you're billed for the deeds that you were
  dealt is only tested.

At a table:

- Each die is one draw from six equal chances, and the coin for a late chooser is one from two. That
  trusts the system's random numbers.
- Your `cut` or `take` makes only the move that it names, and only for your own seat.
- The server doesn't move for you until you've had the whole turn time. That holds even if you're
  absent, until a bot has taken over. That it does move then, so that every game ends, is only
  tested.
- A bot's seat gets just the move that the bot picked. If you run out of time, you get a cut with no
  chips, or a coin chooses. Those moves are always legal, and picking one never panics.
- A private table's word never changes. A `join` without it is refused, changes nothing there, and
  is told to nobody there. That the table is given the word that you opened it with, that the word
  lets you in, and that `tables` leaves the table out are only tested.
- While you have a seat, a new connection can only take your name with your code, and the message
  that gives you the code is addressed to you alone. That codes are random, work, and are spent when
  they should be, and that no other message has one in it, is only tested.
- A code that has an ending kept for it gets just that ending. It takes no seat or name, and changes
  nothing. That the ending is its own game's, and how long it's kept, are only tested.
- Once your seat is taken back, the old connection gets none of your news, and its commands and its
  closing change nothing. Knowing which connection is the latest is only tested.
- Leaving, dropping or returning changes nothing in the game, nor anyone else's seat or time, though
  leaving or dropping can end a break. Leaving makes no move later, and a return gives you at most
  what's left of your turn time.
- Closing a table is outside that rule, and is only tested. When the last connected person goes, the
  game ends at once if nobody could come back. If 1,000 other tables have everyone absent, one of
  the 1,001 closes, and which one is only tested too.
- The idle time never disconnects someone who sits in a running game or match, though a minute's
  silence partway through a line still does. When it disconnects the others is only tested.
- The sealed prices are only looked up for the reckoning, once the game is over. That wouldn't stop
  new code from publishing them as a constant, or working them out by a second formula, so it's only
  tested that no expected value is sent early.
- If a bug stops a game, abandoning it can't itself panic, and a public table with a free seat goes
  back on the list for `tables`. That the game's codes and its absent players' names are then freed
  is only tested.

In a match:

- Your totals begin at nothing. Each finished game is counted once, and adds the result, judgment
  and luck that its reckoning has for your seat, and a win if nobody's result was higher. Nothing
  else changes them. The order of the standings, and who takes the titles, are only tested.
- After each game the first player moves to the end, so in as many successive games as there are
  players, each has every seat once. That the table returns to the order of joining is only tested.
- A break is set to end one turn time after the reckoning, and nothing that anyone does in it moves
  that time. That the server does begin the next game then is only tested.
- Nobody is ready when a break begins, and your `ready` counts for nobody else. A `ready`, a drop or
  a `leave` ends the break exactly when no connected person is still unready. A refused `ready`
  changes nothing and sends no news. That `ready` is accepted when it should be is only tested.

Talk:

- What you say is addressed to just the connected people at your table, after your own name, and a
  refused `say` sends them nothing. That a `say` is accepted when it should be, and refused if it
  has a code in it, is only tested. That the text has no control character, line separator or
  direction override is checked on every call.
- A `say` changes nothing at any table but how much more may be said there. So it changes no deed,
  chip, turn or readiness, nor the time for a move or a break.
- A table has at most six allowances for talk, however many people come and go. You have one from
  when you sit down, and nobody else's `join` or `say` changes it while you're there. That each is
  4,096 bytes and then 100 a second, and that a newcomer gets the fullest spare one, is only tested.

## What's only tested

- The expected values themselves. They match a second formula to a hundredth of a chip, for every
  deed and every number of dice.
- That luck is just what the rolls did to your chips and deeds, and averages out.
- The deal, and the text that's sent. src/referee.tests plays a game for each mix of people and
  bots beside a plain model, which has to account for every byte before the reckoning from just the
  dice and the moves, while people talk, drop and return. It then checks the printed figures against
  the second formula. It does the same for matches, with their breaks, standings and titles, and
  for the ending that each code shows afterward.
- How well the bots play, and which deed the turn clock halves, and where.
- Names, tables, slow and silent clients, and commands that race with each other or the clock.
- That nobody can flood another player with news or talk, and that no command slows down as tables
  open.
- That a panic in a roll, or in sending its news, ends only that game and its match, and that one in
  a player's command ends only their connection.
- Load: test/full_tables.stet plays a game and a match at a hundred full tables at once, and checks the
  printed results. slow/longest_match.sh, which `stet test` doesn't run, makes that match 12 games.
  test/absent.stet leaves 1,002 tables unattended, and returns to each. test/flood.stet has
  everyone at a hundred full tables send the longest remarks as fast as they can. test/endings.stet
  finishes 1,001 games, and reads their endings.

Apart from picking the server's own moves and abandoning a game, it isn't proved that the code never
panics. Ranges and lookups are checked at run time. If one failed while a player was being signed
out, their name and seat would stay taken until a restart.

## The code

| In src/ | What it has |
|-|-|
| deeds, game | who holds each place, and the rules of play |
| sealed/odds, sealed/reckoning | expected values, prices, judgment and luck |
| matches | a match's totals, and who sits where in each game |
| bot | the moves that the server makes for a seat |
| command, refusal, guide, screen, report | what players type and read |
| room, hall, mail | one table, all the tables, and each player's outbox |
| airtime | how much may be said at a table |
| codes | the secret codes that take a seat back, and the endings that they show afterward |
| sorted_names | the index that `tables` reads |
| talk, clockwork, main | one connection, the timers, and startup |
