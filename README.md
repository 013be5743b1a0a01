# The Last Dice Standing

This is a server for a cut-and-choose wagering game. Two to six players, who may be people or bots,
play it by typing lines over TCP.

A hundred dice are rolled again and again, and each six leaves the table. You hold deeds to places
in the leaving order, and after each roll every place that's still unfilled pays you a chip. Between
rolls one player divides a deed and adds chips, and another takes a part. Deeds are bought at fair
prices, which stay sealed until the last die has left. Then the server shows what every part was
worth, and splits your result into judgment and luck:

               chips    bill  result  =  judgment  +    luck
      ada-bot    362  256.77   +5.23       +35.18     -29.95
      ann        290  243.23  -53.23       -35.18     -18.05

## Your first game

Build the server and start it:

    stet build
    tmp/main --listen 127.0.0.1:6666

In another terminal, connect with any line client, such as `nc 127.0.0.1 6666`. These four lines
give your name, sit you at a table called den, add a bot and start the game:

    ann
    join den
    bot
    start

A second later the dice are rolled, and a line that begins with `>` tells you that it's your move.
Your dice and chips will differ from these:

      ann      137 chips  14-25, 51-75
      ada-bot  150 chips  26-50, 76-100
    > Your cut, for ada-bot. Type e.g. 'cut 63', or 'cut 63 early 5' to add chips.

Type `cut 60`. That divides your deed to places 51-75 into 51-60 and 61-75, and the bot takes one of
the parts. After the next roll the bot cuts, and you type `take early` or `take late`. Every prompt
has an example that you can type, so follow them until the last die has left. The best result wins.

## Commands

| Type | To |
|-|-|
| `rules` | read the rules of the game |
| `help` | list these commands |
| `tables` | list the public tables that have a free seat |
| `join den` | sit at the table called den, or open it |
| `join den WORD` | do the same for a private table |
| `bot` | add a computer player to your table |
| `start` | begin a game |
| `match`, `match 4` | begin a match with a game for each player, or with 2 to 12 games |
| `cut 60` | divide your deed, so that its early part ends at place 60 |
| `cut 60 early 15` | do the same, and add 15 chips to the early (or `late`) part |
| `take early` | choose the early (or `late`) part |
| `ready` | say that you're ready for a match's next game |
| `standings` | show a match's totals so far |
| `say Good luck!` | talk to the people at your table |
| `look` | show the table again |
| `back CODE` | return to your seat, if you type it in place of your name |
| `leave` | give up your seat, after which a bot plays out your hand |
| `quit` | do the same, and disconnect |

## Playing with friends

Friends join the same table before anyone types `start`, since nobody can join during a game.

To keep strangers out, open the table with a word, as in `join den k7vq2mxw9rtb`. It's then left out
of `tables`, and joining it takes the same word. Make up a long one of your own, with all 12 of the
letters and digits that a word may have. Tries aren't limited, so a word such as `plum` can be
guessed in two seconds.

`say Good luck, Ed!` sends `ann says: Good luck, Ed!` to everyone who's connected at your table,
including you. It works before a game, during one and in a break. Talk isn't kept, so someone who is
absent or joins later never reads it. You can say 4,096 bytes at once, and after that 100 a second.

## Matches

One game says little about skill, and the seats aren't equal, so you can type `match` in place of
`start`. Each game of a match has fresh chips and deeds, and after each the first player moves to
the end. The totals follow each reckoning:

    STANDINGS after 2 of 4 games
               wins  result  =  judgment  +    luck
      ann         2  +12.30       +20.00      -7.70
      ada-bot     0  -31.05       -20.00     -11.05

Between games, type `ready`. The next game begins when everyone who's connected has, or after one
turn time, and `look` shows who's awaited. After the last game, the best totals take the titles of
match winner, match judgment and match luck. If you `leave` or `quit`, a bot plays your remaining
games, your row reads `ed (left)`, and you can take no title.

## If you lose your connection

When a game or a match starts, you alone are told a code. Reconnect, and type `back CODE` in place
of your name. The game waits one turn time for you, and then a bot plays until you're back. You
can't get a seat back after `leave` or `quit`.

If your game or match has been played to its end, `back CODE` shows you how it ended, and then asks
for your name.

## Running a server

| Option | Default | What it sets |
|-|-|-|
| `--listen` | none | the address that players connect to, which has to be given |
| `--turn-time` | `2m` | how long a player has for a move |
| `--pause` | `1s` | the wait before each roll and each bot's move, up to the turn time |
| `--idle-time` | `30m` | how long a player who isn't in a game may go without sending a line |

Give the server at least 64 MB of memory. With much less, a flood can end other people's games, and
leave names and tables taken until a restart. The server may use what its container or machine has,
unless you set a limit such as `STET_MEMORY=64M` in its environment.

Nothing is saved, and there are no accounts or encryption.

## Limits

- A line may have 256 bytes.
- A seat can be taken back three times in any ten seconds.
- The endings of the latest 1,000 games and matches are kept.
- At most 1,000 tables play on with all of their people absent. When there's one more, the one where
  people have typed the fewest moves closes, and among equals, the one that has been unattended
  longest. So someone who plays at 1,000 tables can still crowd others out.
- A client that keeps typing stays connected, even with blank lines, so such clients can fill the
  server. A full server can refuse `back CODE` too, from the address whose clients filled it. That
  matters if players share an address.
- A stranger can spoil a public table. A table takes 20 arrivals in any ten seconds, so one who
  keeps joining and leaving can keep your friends out. One who types `match 12` and leaves puts you
  in a match that you can only play or leave. Use a private table to avoid both.
- A remark that's padded with spaces can wrap so that it looks like a new line, from someone else.

## What's proved

These rules are proved of the game, the table and the match themselves. What lies between them and
you is only tested: reading a command, knowing whose connection it came from, passing it to your
table, keeping the game that results, and printing and delivering what you're told.

The rules of play:

- Every unfilled place belongs to exactly one deed, held by someone in the game, and a filled place
  to none.
- A cut is accepted exactly when it's your turn, it divides a deed of yours in two, and you have the
  chips. Only the chooser can choose. A refused move leaves the game as it was.
- A choice moves the chosen part and its chips to the chooser. No other place changes hands, no chip
  is made or lost, and only the cutter can lose any.
- A roll fills one place for each six, and pays a chip for each place that's still unfilled, so a
  place pays nothing on the roll that fills it.
- After a roll, the cut goes to the next player who has a deed to divide, if anyone has. Their
  chooser is another seat in the game, and they offer to the others in turn.

The reckoning, whatever the expected values are:

- A trade is judged by its two parts and the number of dice that remained when it was made, and no
  roll changes that. Taking the part that's valued higher never counts against you.
- Your result is the chips that you gained less your bill, and your luck is your rent less what was
  expected. The result is exactly judgment plus luck. What you're billed for the deeds that you were
  dealt is only tested.

At a table:

- Each die is one draw from six equal chances, and the coin for a late chooser is one from two. That
  trusts the system's random numbers.
- Your `cut` or `take` makes only the move that it names, and only for your own seat.
- The server doesn't move for you until you've had the whole turn time. That holds even if you're
  absent, until a bot has taken over. That it does move then, so that every game ends, is only
  tested.
- A bot's seat gets just the move that the bot picked. If you run out of time, you get a cut with no
  chips, or a coin chooses. Those moves are always legal, and picking one never panics.
- A private table's word never changes. A `join` without it is refused, changes nothing there, and
  is told to nobody there. That the table is given the word that you opened it with, that the word
  lets you in, and that `tables` leaves the table out are only tested.
- While you have a seat, a new connection can only take your name with your code, and the message
  that gives you the code is addressed to you alone. That codes are random, work, and are spent when
  they should be, and that no other message has one in it, is only tested.
- A code that has an ending kept for it gets just that ending. It takes no seat or name, and changes
  nothing. That the ending is its own game's, and how long it's kept, are only tested.
- Once your seat is taken back, the old connection gets none of your news, and its commands and its
  closing change nothing. Knowing which connection is the latest is only tested.
- Leaving, dropping or returning changes nothing in the game, nor anyone else's seat or time, though
  leaving or dropping can end a break. Leaving makes no move later, and a return gives you at most
  what's left of your turn time.
- Closing a table is outside that rule, and is only tested. When the last connected person goes, the
  game ends at once if nobody could come back. If 1,000 other tables have everyone absent, one of
  the 1,001 closes, and which one is only tested too.
- The idle time never disconnects someone who sits in a running game or match, though a minute's
  silence partway through a line still does. When it disconnects the others is only tested.
- The sealed prices are only looked up for the reckoning, once the game is over. That wouldn't stop
  new code from publishing them as a constant, or working them out by a second formula, so it's only
  tested that no expected value is sent early.
- If a bug stops a game, abandoning it can't itself panic, and a public table with a free seat goes
  back on the list for `tables`. That the game's codes and its absent players' names are then freed
  is only tested.

In a match:

- Your totals begin at nothing. Each finished game is counted once, and adds the result, judgment
  and luck that its reckoning has for your seat, and a win if nobody's result was higher. Nothing
  else changes them. The order of the standings, and who takes the titles, are only tested.
- After each game the first player moves to the end, so in as many successive games as there are
  players, each has every seat once. That the table returns to the order of joining is only tested.
- A break is set to end one turn time after the reckoning, and nothing that anyone does in it moves
  that time. That the server does begin the next game then is only tested.
- Nobody is ready when a break begins, and your `ready` counts for nobody else. A `ready`, a drop or
  a `leave` ends the break exactly when no connected person is still unready. A refused `ready`
  changes nothing and sends no news. That `ready` is accepted when it should be is only tested.

Talk:

- What you say is addressed to just the connected people at your table, after your own name, and a
  refused `say` sends them nothing. That a `say` is accepted when it should be, and refused if it
  has a code in it, is only tested. That the text has no control character, line separator or
  direction override is checked on every call.
- A `say` changes nothing at any table but how much more may be said there. So it changes no deed,
  chip, turn or readiness, nor the time for a move or a break.
- A table has at most six allowances for talk, however many people come and go. You have one from
  when you sit down, and nobody else's `join` or `say` changes it while you're there. That each is
  4,096 bytes and then 100 a second, and that a newcomer gets the fullest spare one, is only tested.

## What's only tested

- The expected values themselves. They match a second formula to a hundredth of a chip, for every
  deed and every number of dice.
- That luck is just what the rolls did to your chips and deeds, and averages out.
- The deal, and the text that's sent. src/referee.tests plays a game for each mix of people and
  bots beside a plain model, which has to account for every byte before the reckoning from just the
  dice and the moves, while people talk, drop and return. It then checks the printed figures against
  the second formula. It does the same for matches, with their breaks, standings and titles, and
  for the ending that each code shows afterward.
- How well the bots play, and which deed the turn clock halves, and where.
- Names, tables, slow and silent clients, and commands that race with each other or the clock.
- That nobody can flood another player with news or talk, and that no command slows down as tables
  open.
- That a panic in a roll, or in sending its news, ends only that game and its match, and that one in
  a player's command ends only their connection.
- Load: test/full_tables.stet plays a game and a match at a hundred full tables at once, and checks the
  printed results. slow/longest_match.sh, which `stet test` doesn't run, makes that match 12 games.
  test/absent.stet leaves 1,002 tables unattended, and returns to each. test/flood.stet has
  everyone at a hundred full tables send the longest remarks as fast as they can. test/endings.stet
  finishes 1,001 games, and reads their endings.

Apart from picking the server's own moves and abandoning a game, it isn't proved that the code never
panics. Ranges and lookups are checked at run time. If one failed while a player was being signed
out, their name and seat would stay taken until a restart.

## The code

| In src/ | What it has |
|-|-|
| deeds, game | who holds each place, and the rules of play |
| sealed/odds, sealed/reckoning | expected values, prices, judgment and luck |
| matches | a match's totals, and who sits where in each game |
| bot | the moves that the server makes for a seat |
| command, refusal, guide, screen, report | what players type and read |
| room, hall, mail | one table, all the tables, and each player's outbox |
| airtime | how much may be said at a table |
| codes | the secret codes that take a seat back, and the endings that they show afterward |
| sorted_names | the index that `tables` reads |
| talk, clockwork, main | one connection, the timers, and startup |
