# The Last Dice Standing

This is a server for a cut-and-choose wagering game. Two to six players, who may be people or bots,
play it by typing lines over TCP.

A hundred dice are rolled again and again, and each six leaves the table. You hold deeds to places
in the leaving order, and after each roll every place that's still unfilled pays you a chip. Between
rolls one player divides a deed and adds chips, and another takes a part. Deeds are bought at fair
prices, which stay sealed until the last die has left. Then the server shows what every part was
worth, and splits your result into judgment and luck:

               chips    bill  result  =  judgment  +    luck
      ada-bot    362  256.77   +5.23       +35.18     -29.95
      ann        290  243.23  -53.23       -35.18     -18.05

## Your first game

Build the server and start it:

    stet build
    tmp/main --listen 127.0.0.1:6666

In another terminal, connect with any line client, such as `nc 127.0.0.1 6666`. These four lines
give your name, sit you at a table called den, add a bot and start the game:

    ann
    join den
    bot
    start

A second later the dice are rolled, and a line that begins with `>` tells you that it's your move.
Your dice and chips will differ from these:

      ann      137 chips  14-25, 51-75
      ada-bot  150 chips  26-50, 76-100
    > Your cut, for ada-bot. Type e.g. 'cut 63', or 'cut 63 early 5' to add chips.

Type `cut 60`. That divides your deed to places 51-75 into 51-60 and 61-75, and the bot takes one of
the parts. After the next roll the bot cuts, and you type `take early` or `take late`. Every prompt
has an example that you can type, so follow them until the last die has left. The best result wins.

## Commands

| Type | To |
|-|-|
| `rules` | read the rules of the game |
| `help` | list these commands |
| `tables` | list the public tables that have a free seat |
| `join den` | sit at the table called den, or open it |
| `join den WORD` | do the same for a private table |
| `bot` | add a computer player to your table |
| `start` | begin a game |
| `match`, `match 4` | begin a match with a game for each player, or with 2 to 12 games |
| `cut 60` | divide your deed, so that its early part ends at place 60 |
| `cut 60 early 15` | do the same, and add 15 chips to the early (or `late`) part |
| `take early` | choose the early (or `late`) part |
| `ready` | say that you're ready for a match's next game |
| `standings` | show a match's totals so far |
| `say Good luck!` | talk to the people at your table |
| `look` | show the table again |
| `back CODE` | return to your seat, if you type it in place of your name |
| `leave` | give up your seat, after which a bot plays out your hand |
| `quit` | do the same, and disconnect |

## Playing with friends

Friends join the same table before anyone types `start`, since nobody can join during a game.

To keep strangers out, open the table with a word, as in `join den k7vq2mxw9rtb`. It's then left out
of `tables`, and joining it takes the same word. Make up a long one of your own, with all 12 of the
letters and digits that a word may have. Tries aren't limited, so a word such as `plum` can be
guessed in two seconds.

`say Good luck, Ed!` sends `ann says: Good luck, Ed!` to everyone who's connected at your table,
including you. It works before a game, during one and in a break. Talk isn't kept, so someone who is
absent or joins later never reads it. You can say 4,096 bytes at once, and after that 100 a second.

## Matches

One game says little about skill, and the seats aren't equal, so you can type `match` in place of
`start`. Each game of a match has fresh chips and deeds, and after each the first player moves to
the end. The totals follow each reckoning:

    STANDINGS after 2 of 4 games
               wins  result  =  judgment  +    luck
      ann         2  +12.30       +20.00      -7.70
      ada-bot     0  -31.05       -20.00     -11.05

Between games, type `ready`. The next game begins when everyone who's connected has, or after one
turn time, and `look` shows who's awaited. After the last game, the best totals take the titles of
match winner, match judgment and match luck. If you `leave` or `quit`, a bot plays your remaining
games, your row reads `ed (left)`, and you can take no title.

## If you lose your connection

When a game or a match starts, you alone are told a code. Reconnect, and type `back CODE` in place
of your name. The game waits one turn time for you, and then a bot plays until you're back. You
can't get a seat back after `leave` or `quit`.

If your game or match has been played to its end, `back CODE` shows you how it ended, and then asks
for your name.

## Running a server

| Option | Default | What it sets |
|-|-|-|
| `--listen` | none | the address that players connect to, which has to be given |
| `--turn-time` | `2m` | how long a player has for a move |
| `--pause` | `1s` | the wait before each roll and each bot's move, up to the turn time |
| `--idle-time` | `30m` | how long a player who isn't in a game may go without sending a line |

Give the server at least 64 MB of memory. With much less, a flood can end other people's games, and
leave names and tables taken until a restart. The server may use what its container or machine has,
unless you set a limit such as `STET_MEMORY=64M` in its environment.

Nothing is saved, and there are no accounts or encryption.

## Limits

- A line may have 256 bytes.
- A seat can be taken back three times in any ten seconds.
- The endings of the latest 1,000 games and matches are kept.
- At most 1,000 tables play on with all of their people absent. When there's one more, the one where
  people have typed the fewest moves closes, and among equals, the one that has been unattended
  longest. So someone who plays at 1,000 tables can still crowd others out.
- A client that keeps typing stays connected, even with blank lines, so such clients can fill the
  server. A full server can refuse `back CODE` too, from the address whose clients filled it. That
  matters if players share an address.
- A stranger can spoil a public table. A table takes 20 arrivals in any ten seconds, so one who
  keeps joining and leaving can keep your friends out. One who types `match 12` and leaves puts you
  in a match that you can only play or leave. Use a private table to avoid both.
- A remark that's padded with spaces can wrap so that it looks like a new line, from someone else.

## What's proved

These rules are proved of the code that keeps a game, a table and a match.

**Play**
- Every unfilled place belongs to exactly one deed, and a filled place to none.
- A cut is accepted exactly when it's your turn, it divides a deed of yours, and you have the chips.
  Only the chooser can choose, and just the chosen part and its chips change hands.
- Each die is one of the system's random draws from six. A roll fills a place for each six, and then
  pays a chip for each unfilled place.
- The cut goes round those who can divide a deed, and each offers to the others in turn.
- Your command makes only the move that it names, for your own seat. The server's own moves are
  legal, and are never made before they're due. Until a bot takes over for you, each of your moves
  is set to be due after the whole turn time.

**The reckoning**
- A trade is judged only by its parts and the dice that remained when it was made. Taking the part
  that's valued higher never counts against you.
- Your result is exactly your judgment plus your luck.
- The sealed prices are only looked up once the game is over.

**Seats**
- A `join` without a private table's word is refused, and changes nothing there.
- While you have a seat, a new connection can only take your name with your code. A code that has an
  ending shows it, and changes nothing.
- As long as the table doesn't close, leaving, dropping or returning during a game changes no deed,
  chip or turn, and gives nobody more than what's left of their turn time.
- The idle time never disconnects someone in a running game or match.
- Abandoning a game after a bug can't itself panic.

**Matches**
- Your totals are the sum of your own figures in the finished games, each counted once.
- In as many successive games as there are players, each has every seat once.
- A break is due to end after one turn time, and nothing in it moves that time. A `ready`, a drop or
  a `leave` ends it exactly when every connected person is ready.

**Talk**
- What you say is addressed to just the connected people at your table, under your own name.
- A `say` changes nothing at any table but an allowance for talk. A table has at most six of those,
  and nobody else's `join` or `say` changes yours while you sit there.

## What's only tested

- Everything between those rules and you is only tested: reading a command, knowing whose connection
  sent it, passing it to your table, keeping the result, and printing and delivering the news. A
  plain model accounts for every byte before a reckoning, so no expected value is sent early.
- The expected values match a second formula to a hundredth of a chip. The deal and its price, the
  order of the standings, the titles and the bots' skill are tested too.
- Tests show that the server acts when a move, a break or the idle time falls due.
- Tests show that codes work, stay secret, are spent in time and show their own game's ending.
- Tests cover names, the list of tables, a private table getting its word, and which table closes.
- Tests cover the size of an allowance and who gets which, floods, slow clients and races. A
  remark's characters are checked on every call.
- Tests show that a panic ends only its own game or connection. Most of the code isn't proved never
  to panic, and a panic while signing a player out would keep their name and seat taken.
- Scripts load the built server with a hundred full tables, floods of talk, 1,002 unattended tables
  and 1,001 endings.

## The code

| In src/ | What it has |
|-|-|
| deeds, game | who holds each place, and the rules of play |
| sealed/odds, sealed/reckoning | expected values, prices, judgment and luck |
| matches | a match's totals, and who sits where in each game |
| bot | the moves that the server makes for a seat |
| command, refusal, guide, screen, report | what players type and read |
| room | one table's state, and the rules that always hold of it |
| room/ | the room's parts: seating, presence, talk, play, own_moves, match_play and game_end |
| turn_clock, airtime | when play at a table moves on, and how much may be said there |
| hall, mail | all the tables, and each player's outbox |
| codes | the secret codes that take a seat back, and the endings that they show afterward |
| sorted_names | the index that `tables` reads |
| session, clockwork, main | one connection, the timers, and startup |

`stet prove --thorough` proves the claims, and `stet test --thorough --scripts` runs the tests. A
module's own tests are beside it, and the others are here:

| Where | What it has |
|-|-|
| src/scenes/ | what clients see on a simulated network, by subject, with helpers in clients.tests |
| src/hall/ | tests that drive the hall directly, by subject, with helpers in src/hall.tests |
| src/referee.tests | the plain model of games and matches |
| src/plays.tests | helpers that play a game, and the second formula for expected values |
| test/ | scripts that load the built server, with helpers in support/built.stet |
| slow/longest_match.sh | a hundred matches of 12 games, which `stet test` doesn't run |
