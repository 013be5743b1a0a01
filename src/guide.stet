// The fixed texts that explain the game.

pub const banner = "THE LAST DICE STANDING\nWhat's your name?"

pub const help = """
  Commands:
    tables            list the tables that have a free seat
    join NAME         sit at a table, or open a new one
    leave             get up from your table
    help              show this list
    quit              disconnect
  """
