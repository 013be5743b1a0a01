# The Last Dice Standing

A cut-and-choose wagering game for two to six players, served over TCP a line at a time.

A hundred dice are rolled again and again, and each six leaves the table. You hold deeds to places
in the leaving order, and after each roll every place that's still unfilled pays you a chip. Between
rolls one player divides a deed and adds chips, and another takes a part. Deeds are bought at fair
prices, which stay sealed until the last die has left. Then the server shows what every part was
worth, and splits your result into judgment and luck:

               chips    bill  result  =  judgment  +    luck
      ada-bot    362  256.77   +5.23       +35.18     -29.95
      ann        290  243.23  -53.23       -35.18     -18.05

## Running it

    stet build
    tmp/main --listen 127.0.0.1:6666

`--turn-time 2m` is how long a player has for a move, and `--pause 1s` is the wait before each roll
and each move by a bot. Nothing is saved, and there are no passwords or encryption.

Connect with any line client, such as `nc 127.0.0.1 6666`. To play a bot, type:

    ann
    rules
    join den
    bot
    start

Friends join the same table before `start`. A line that begins with `>` means that it's your move:

| Type | To |
|-|-|
| `cut 60` | divide your deed, so that its early part ends at place 60 |
| `cut 60 early 15` | do the same, and add 15 chips to the early (or `late`) part |
| `take early` | choose the early (or `late`) part |

The other commands are `tables`, `look`, `leave`, `help` and `quit`.

## What's proved

- Every unfilled place belongs to exactly one deed, and a filled place to none.
- A cut is accepted only from the seat whose turn it is, for its own deed and chips, and every such
  cut is accepted. Only the chooser's seat can choose. A refused move changes nothing.
- A choice moves the chosen part and its chips to the chooser. No other place changes hands, and no
  chip is made or lost.
- A roll fills one place for each six, and pays a chip for each place that's still unfilled, so a
  place pays nothing on the roll that fills it.
- A trade is judged by its two parts and the number of dice that remained when it was made, and no
  roll changes that. Taking the part that's valued higher never counts against you.
- Every result is exactly judgment plus luck.
- The reckoning is only worked out for a game that's over. The compiler keeps the code outside
  src/sealed/ from getting an expected value any other way.

## What's only tested

- The expected values themselves. They match a second formula to a hundredth of a chip, for every
  deed and every number of dice.
- That luck is just what the rolls did to your chips and deeds, and averages out.
- The deal, the order of turns, the bots and the turn clock.
- Names, tables, matching a connection to its seat, reading commands, and all the text that's sent.
  test/run.stet plays a hundred full tables at once, and checks the printed results.

That the code never panics isn't proved. Ranges and lookups are checked at run time, and a failed
check in a game ends one connection or that game.

## The code

| In src/ | What it has |
|-|-|
| deeds, game | who holds each place, and the rules of play |
| sealed/odds, sealed/reckoning | expected values, prices, judgment and luck |
| bot | the moves that the server makes for a seat |
| command, refusal, guide, screen, report | what players type and read |
| room, hall, mail | one table, all the tables, and each player's outbox |
| talk, clockwork, main | one connection, the timers, and startup |
