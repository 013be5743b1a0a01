# Notes

## Open questions about the spec
SPEC.md is a brief, so these are decided here. The owner may want them otherwise.

- **What does the chooser pay for a part?** The brief doesn't say. If parts were free, a deed would
  be worth less than its expected rent, since its holder would soon have to give half of it away,
  and the server would judge good play as bad. So the chooser pays half of what the two parts are
  worth together, and everyone pays for the deeds that they're dealt. Those prices are expected
  values, so they stay on a sealed bill until the end. A result is then exactly judgment plus luck.
- **Whose deed, and whose chips?** The cutter's own, in both cases.
- **Does a place pay on the roll that fills it?** No. Rent is paid after the sixes have left.
- **Should a table be private?** None is. A stranger can sit down and start the game, fill the free
  seats with bots that nobody can remove, or use up the table's arrivals. Friends can only move to
  another table. The alternative is that whoever opens a table controls it.
- **Should a dropped player get their seat back?** They don't, so a brief network fault can cost
  them the game. The alternative is a secret code, given at the start, to rejoin with.
- **May someone stay connected for ever without playing?** Yes, once they've given a name, so idle
  clients can fill the server. The alternative is a time limit for those who aren't in a game.

## Rules that must always hold
1. Every unfilled place belongs to exactly one deed, and a filled place belongs to none.
2. Dividing a deed neither loses nor duplicates a place or a chip. The chooser gets the part that
   they chose, and the cutter keeps the other.
3. A place pays its holder one chip for each roll that leaves it unfilled, and nothing from the roll
   that fills it onward.
4. Each choice is judged only by the dice remaining when it was made. Taking the better part never
   counts against you.
5. My result is exactly my judgment plus my luck.
6. Nobody is shown an expected value until the last die has left.
7. No other player can move for me or spend my chips, and nobody can hold up my game for ever.
8. No other player can flood me with news, and so get me disconnected.

## Other rules
- Everyone starts with 100 chips and two deeds of about the same length, dealt round the table in
  the order of joining. The game opens with a roll.
- There's one cut between two rolls, and a cutter can't pass. Both parts have at least one place,
  and deeds never merge.
- The cut goes round the table, past anyone who has no deed of two places. When nobody has one, the
  dice roll on by themselves. Each cutter offers to the other players in turn.
- The chooser's judgment gains half of the amount by which their part was the better, and the
  cutter's loses the same. Values are in hundredths of a chip, and an odd one goes to the chooser.
- Luck is the rent that a player got, less what their places were expected to earn while they held
  them. The best result wins, and a tie is shared. A result may be negative.
- A cutter who runs out of time has their widest deed halved with no chips, and a coin chooses for a
  chooser. Those moves are judged as the player's own.
- A bot plays on for someone who leaves or is disconnected, and they can't get the seat back, since
  a name proves nothing. A table closes when its last person leaves.
- If a bug stops a roll or one of the server's own moves, that game ends with no reckoning. Its
  players keep their table, and can start again.
- Bots go by a rule of thumb, which they misjudge by up to a fifth. They stay for the next game.
- Anyone at a table may add a bot or start the game. Nobody can join during a game.
- A table takes at most 20 arrivals in any 10 seconds, and tells anyone else to try again.
- The name of a player or a table is 1 to 12 ASCII letters or digits, and is put in lower case. A
  player's name is theirs only while they're connected.
- `tables` lists the first 20 that have a free seat, by name.
- A line may have 256 bytes. A bad or longer one gets a reply that begins with `!`, but one that's
  too long before a name is given ends the connection.
- A client is disconnected if it's silent for a minute before giving a name or partway through a
  line, or if 64 KB of news piles up behind what it hasn't read.
