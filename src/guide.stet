// The fixed texts that explain the game.

pub const banner = "THE LAST DICE STANDING\nWhat's your name?"

pub const silent_too_long = "You were silent for too long."

pub const rules = """
  A hundred dice are rolled again and again, and each six leaves the table.
  The first die to leave fills place 1, and the last die standing fills 100.

  RENT   You hold deeds to runs of places, such as 40-60. After each roll, every
         place that's still unfilled pays its holder one chip. Early places are
         soon filled. The last few go on paying for a long time.
  CUT    Between rolls, one player divides a deed of their own into an early
         part and a late part, and may add some of their chips to either.
  CHOOSE Another player takes one part, with any chips on it. The cutter keeps
         the other. So cut evenly, and take the part that's worth more.
  BILLS  Nothing is free. You pay what your dealt deeds are worth, and a chooser
         pays the cutter half of what the two parts are worth together. The
         server works out these prices, and keeps them sealed until the end.

  When the last die leaves, the bills are opened and the best result wins. It's
  split into judgment, which is what your cuts and choices were worth with the
  dice that were left at the time, and luck, which is what the dice did next.

  MATCH  One game says little about skill, and the seats aren't equal. A match
         is several games, each with fresh chips and deeds. After each, the first
         player moves to the end, and the standings add up everyone's figures.
         The next game begins when everyone is ready, or after one turn time.
         The best total result wins, but whoever leaves can take no title.
  """

pub const help = """
  Commands:
    tables            list the public tables that have a free seat
    join NAME         sit at a table, or open a new one
    join NAME WORD    the same for a private table, which only that word opens
    bot               seat a computer player at your table
    start             begin a game at your table
    match             begin a match, with as many games as there are players
    match N           begin a match of N games, from 2 to 12
    ready             between a match's games, say that you're ready for the next
    standings         show the match's totals so far
    cut 60            divide your deed, so that its early part ends at place 60
    cut 60 early 15   the same, and add 15 chips to the early (or late) part
    take early        choose the early (or late) part
    say TEXT          say something to the people at your table
    look              show the table again
    leave             get up from your table
    back CODE         in place of your name, return to a game that you were cut off from
    rules             explain the game
    help              show this list
    quit              disconnect
  """
