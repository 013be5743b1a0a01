// The fixed texts that explain the game.

pub const banner = "THE LAST DICE STANDING\nWhat's your name?"

pub const help = """
  Commands:
    help              show this list
    quit              disconnect
  """
