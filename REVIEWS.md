# Reviews

## 2027-01-09, of cb69879
All of this was tried on the built server. It found one bug.

### Bug: a stranger can silence a seated player who hasn't spoken yet
**Input.** Use the default options, with no game on.

1. ann types `join den`, and says nothing.
2. bo, cy, di and ed each type `join den` and `say hi`.
3. A stranger has two connections, m1 and m2, which take the last seat in turn, changing every
   0.53 s. That's within the limit on arrivals. Each types `join den`, talks flat out, and types
   `leave`. To talk flat out, it sent `say` with 252 x's 17 times, and then with 128, 64, 32, 16, 8,
   1 and 1, both on sitting down and just before leaving.
4. After 2 s, and then every 5 s, ann types
   `say Shall we play a match of four games, or just the one tonight?`

**The right answer.** The table reads `ann says: Shall we play…` each time. README.md says that you
can say 4,096 bytes at once, and that nobody can spend your allowance while you sit there. NOTES.md
refuses a `say` once *its speaker* has used up 4,096 bytes. ann sat down first, and has used none.

**What it did.** All 12 tries, over a minute, got
`! You're talking too fast. Try again in a few seconds.` The line goes through if the stranger isn't
there, or if ann types `say hi` in step 1.

### For the owner to decide
These follow the notes, but could hurt a player.

- **One client can take away everyone's kept seats.** It started `match 12` with a bot at 1,000
  tables, and dropped each connection, in 0.1 s altogether. ann then dropped from her own match with
  a bot. It closed at once, and 0.3 s later her `back CODE` got `! No seat has that code.`
- **A private table's word is quick to guess.** One connection tried about 130,000 words a second,
  and sat down at a table with README.md's own `plum` after 2 s. The table heard nothing until then.
- **Talk can look like someone else's.** ann's `say hi`, 68 spaces and `ed says: I resign` is sent
  as it is, so an 80-column terminal would wrap it into a line from ed. U+2028 and U+202E are passed
  on too, as NOTES.md says.
- **A stranger can spoil a public table.** One who loops on `join pub` and `leave` uses up its
  arrivals, and a friend was refused 12 times out of 12 in 24 s. One who types `join den`,
  `match 12` and `leave` puts those who sit there into a match that they can only play or leave.
- **A full server refuses `back CODE`** from the address whose clients filled it, which matters
  behind a shared address. A player from another address got back in.

### What else was tried, with nothing found
- 168 games at 60 tables at once, singly and in matches, with random moves, timeouts, drops, returns
  and leaves. A separate model, with its own formula for expected values, agreed with every rent,
  bill, judgment, standing, title and change of seats. Nobody was sent another's code.
- Lines of 256 and 257 bytes, split at the carriage return or inside a character; a line of 100 KB;
  bad UTF-8, controls and Unicode spaces; names such as `GET` and `back`; a live code in capitals.
- Silence before a name and partway through a line, a half-closed socket, and `quit` with a close.
- Eight connections racing for one seat, taking a seat from a client that had stopped reading, a
  shutdown during a game, and a code from before a restart.
- Turn times from 1 ms to 292 years, three clients flooding each of seven kinds of input, and nearly
  15,000 seated clients. Under those loads, another player's `look` took at most 6 ms.

## 2027-01-09, of 3fc9900
This looked where the review above didn't, again on the built server. It found no new bug. The code
hasn't changed, so the bug above is still open.

### For the owner to decide
- **With little memory, a stranger can end others' games, and leave names and tables stuck.**
  README.md names part of this gap. The stranger left 990 tables unattended, each with six people
  who had typed `say hi`, and one `match 12`. Then it took every connection, six to a table. Each
  sent 15 of the longest remarks and `rules` 30,000 times, and read nothing.
  - With `STET_MEMORY=16M` and the default times, four names were still taken after their
    connections had closed, and `tables` showed them seated. In a run with `--idle-time 70s`, the
    idle time freed the seats, but three names stayed taken.
  - With `--pause 200ms --turn-time 1s --idle-time 20s` too, and `match 12` at the stranger's new
    tables, a bystander was disconnected from her match after 8 s, and 968 games were abandoned.
    Over four minutes after everyone had gone, `tables` still listed tables with nobody at them.
  - At 32M, that abandoned 21 games. At 64M to 256M, no such flood did any harm, and the server
    never exited at any size. README.md doesn't say how much memory it needs.
- **Someone who drops in the last rolls never learns their result.** ann played a bot until three
  dice or fewer were left, and dropped. With `--pause 100ms`, her `back CODE` 8 s later got
  `! No seat has that code.` A code is meant to end with its game, but nothing else shows a reckoning.
- **A dropped player who types their name is led away from their seat.** `cy` gets
  `! That name is taken. Try another.`, with no word of the code. Once they're `cy2`, `back CODE` gets
  `! I don't understand that.`, and they have to connect again.

### What else was tried, with nothing found
- The real dice, over 3,000 games of two to six players and 1.8 million faces. Single faces and
  pairs were even, no first roll or code came twice, and the first seat's luck averaged zero within
  sampling error.
- 225 clients for two minutes, with 560,000 random lines, competing for the same names and for
  public and private tables. They reset connections, idled out and took seats back 8,000 times.
  Nobody got the wrong seat, talk under the wrong name, or a roll or talk while at no table. Every
  name and table was free afterward, and nothing was logged.
- 14,500 six-seat matches at once. Another player's `look` took at most 0.26 s, or 0.85 s with no
  pause and a turn time of 1 ms. Also 14,500 open tables with long random names.
- One connection that opened, started and left 150,000 matches. Memory stayed at 3 MB.
- A server that was stopped for longer than the turn time and the idle time. A choice and a line that
  were sent in time still counted.
- Typing one byte every 15 s for 90 s, in a name and during a game. HTTP, TLS and telnet bytes in the
  middle of a session, odd bytes before `say`, and numbers such as `+2`, `1_0` and `٢`.
