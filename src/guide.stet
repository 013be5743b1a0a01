// The fixed texts that explain the game.

pub const banner = "THE LAST DICE STANDING\nWhat's your name?"

pub const help = """
  Commands:
    tables            list the tables that have a free seat
    join NAME         sit at a table, or open a new one
    bot               seat a computer player at your table
    start             begin a game at your table
    cut 60            divide your deed, so that its early part ends at place 60
    cut 60 early 15   the same, and add 15 chips to the early (or late) part
    take early        choose the early (or late) part
    look              show the table again
    leave             get up from your table
    help              show this list
    quit              disconnect
  """
