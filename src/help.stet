// What the server tells players about the game.

pub const welcome: Str = """
  Welcome to Ice for the Summer.
  Freeze ponds in winter, stack the ice in a pit that you share, and sell it dear.
  Type `rules` to learn how, `help` for commands, or `join TABLE NAME` to play.
  """

pub const commands: Str = """
  join TABLE NAME     sit down at a table, which is opened if it's new
  invite NAME easy    seat a computer player, either easy or hard
  dismiss NAME        remove a computer player
  start               begin the game, once two to four are seated
  water POND DEPTH    fill a dry pond, 1 to 4 deep         water 1 3
  wall POND           raise the wall over a pond           wall 1
  cut POND COLUMN...  stack your ice, a column per block   cut 1 b c c
                      or all of it on one column           cut 1 c
  straw COLUMN        pack a column with a bale of straw   straw c
  sell COLUMN         sell your block from the top         sell c
  pass                give up the rest of this round
  undo                take back your latest move
  look                show the board
  resume TABLE KEY    get your seat back after being cut off,
                      or see how your last game ended
  rules, help, quit
  """

pub const rules: Str = """
  The most coins at the end of July win. There are five days of winter and six
  summer markets. In each, you have three workers, and place one at a turn.

  WINTER
  water  Draw 1 to 4 measures from the channel into a dry pond. The channel's
         supply is for everyone, and what's left at night runs away.
  wall   Raise a wall, up to height 2. It shades two ponds, whoever uses them.
  cut    Cut your frozen pond, a 30 kg block for each measure, and stack the
         blocks in the pit. Until then, the pond stays yours.
  straw  Pack a column of the pit with a bale, up to three. It protects all of
         that column's blocks, whoever owns them.

  Each night, one die is rolled for the frost. A pond freezes if
         frost + sky + 2 x wall height  is at least  2 x depth
  where a cloudy sky is 0, a hazy one 1 and a clear one 2. If it doesn't, its
  water is lost. The board shows the odds. On the last day the channel is dry.

  SUMMER
  sell   Sell one of your blocks, by weight, if nothing is on top of it.
  pass   Hold your ice until the next market, and so whatever is under it.

                      May      June     July
  coins for a kg      2   3    4   5    7   9
  buyers per player   1   2    2   2    3   3

  After each market, a block melts on its top, left and right, except where
  another block touches it. The pit's own walls give no cover. Each exposed side
  loses (5 - the column's bales) x the heat in kg, and the heat is 1 to 3.
  Ice in the heart of the pit keeps whole, but someone has to dig it out.
  What's unsold at the end is worth nothing.

  `undo` takes back your latest move, and any that computer players have made
  since. It's too late once another person or the steward has moved, a night has
  fallen, a second market has opened since your move, or the game has ended. The
  move that you make instead is final.

  A turn may take three minutes. If yours runs out, the steward moves for you
  until you type `look`: he passes in winter, and sells what he can in summer.
  """
