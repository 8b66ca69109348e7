# Ice for the Summer

This is a server for a game about Persian ice making. Two to four players reach it over TCP, and
computer players can fill the seats. In winter you freeze ponds and stack the ice, sharing one
channel, the shade walls and one pit. In summer the price rises as the ice melts, and the blocks
that keep best are the ones that are buried under your rivals'. Whoever earns the most coins wins.

## A first game
Build the server and start it:

    stet build
    tmp/main --listen 127.0.0.1:9000

In another terminal, connect with any line-by-line client:

    nc 127.0.0.1 9000

Here ann opens a table named yazd, and plays against the computer player zal. Type each line that
follows a `>`, without the `>`. Each `...` stands for output that is left out.

    Welcome to Ice for the Summer.
    ...
    > join yazd ann
    ann sits down. At the table: ann.
    Once two to four are seated, any of you can type: start
    If you're cut off during the game, type: resume yazd 90bf5f2779cea5f1de599a83c39bc376
    > invite zal easy
    zal sits down. At the table: ann, zal (easy).
    > start
    ...
    Day 1 of 5. Channel: 8 of 8 measures left. Tonight: clear.
    ...
    > water 1 2
    ann fills pond 1 to depth 2.
    zal fills pond 2 to depth 3.
    ...
    > wall 1
    ann raises the wall over pond 1 to height 1.
    zal fills pond 3 to depth 3.
    ...
    > wall 1
    ann raises the wall over pond 1 to height 2.
    zal raises the wall over pond 3 to height 1.

    == Night falls, and the frost is a 3.
      ann's pond 1 freezes: 2 blocks to cut.
      zal's pond 2 freezes: 3 blocks to cut.
      zal's pond 3 freezes: 3 blocks to cut.
    == Day 2 of 5. The channel brings 10 measures, and tonight will be hazy.
    zal cuts pond 2, and stacks it on a, b, c.
    ...
    > cut 1 c
    ann cuts pond 1, and stacks it on c, c.
    zal cuts pond 3, and stacks it on d, e, a.

    Day 2 of 5. Channel: 10 of 10 measures left. Tonight: hazy.
      Wall  Ponds                                 Freezes (in 6) at depth 1 2 3 4
      [##]  1: dry             2: dry                                     6 6 6 4
      [#.]  3: dry             4: dry                                     6 6 4 2

      |              [ann30]              |
      |[zal30]       [ann30]              |
      |[zal30][zal30][zal30][zal30][zal30]|
      +-----------------------------------+
          a      b      c      d      e
    Workers: ann 2, zal 1
    Your turn, ann.
      water POND DEPTH | wall POND | cut POND COLUMN... | straw COLUMN | pass

These commands work in any weather, and ann's pond always freezes. The channel's supply, the sky
and the frost are rolled for each game. So the odds, zal's moves after its first, whether its ponds
freeze, and its blocks in the pit will vary. The key on your `resume` line will differ too.

On the board, each `#` is a level of wall, and the numbers on the right are the chances in six that
a pond of each depth freezes behind it tonight. Below is the pit, seen from the side. Each block
shows its owner and its kilograms, and a `*` beside a column's letter is a bale of straw.

After five days of winter come six markets, where you can `sell c` to sell your block from the top
of column c, or `pass` to wait for a better price. Type `rules` for the whole game and `help` for
the commands. Both are in [src/help.stet](src/help.stet).

## Playing
**Other people** join the same table under their own names, and then any of you can type `start`.

**Computer players** come and go between games. Anyone seated can type `invite NAME easy`,
`invite NAME hard` or `dismiss NAME`, and one makes way if a person joins a full table. An easy
player follows a few fixed habits. A hard one weighs the odds of freezing, and plays its other
choices out in average weather. At the last market, it takes any outright win that it can reach
without a rival getting another turn. In tests it wins 93% of games against one easy player from the
first seat, 98% from the second, and 88% against three. It expects its rivals to play like easy
ones, so it may do less well against you.

**To take back your latest move,** even a `pass`, type `undo`, whoever has the turn. Any moves that
computer players have made since go too, and you get three minutes for a second try, which is final.
It's too late once another person or the steward has moved, a night has fallen, a second market has
opened since your move, or the game has ended.

**A turn may take three minutes.** If yours runs out, or you type `quit`, you are *away*, and the
*steward* moves for you. He passes in winter, and sells what he can in summer. If every person is
away, the game is *paused*. Typing `look`, a move or any other command for the table brings you
back, even if it's then refused. If your return lets anyone else move first, your move isn't played.

**If you quit or are cut off** during a game, connect again and type your `resume` line. It gets
your seat back until the game ends, and for 15 minutes after that it shows the result. A game with
nobody connected is *deserted*, and is kept as it is for 15 minutes.

## Limits
- Games and results are kept in memory, and end with the server.
- The connection isn't encrypted.
- A table has no password or host, so give yours a name that's hard to guess. Anyone who knows the
  name can join it between games, and then dismiss its computer players, start its game, or flood a
  slow reader off it.
- There's no quota for an address, so a flood of deserted or finished games can push out a deserted
  game or a result before its 15 minutes are up.
- With `STET_MEMORY=32M`, a flood of deserted games makes new connections fail. 64 MB was enough.
- Running out of time once can cost you several rounds at a stroke, or have the steward sell all of
  your ice at May's prices.
- Telnet's keepalive bytes count as part of a line. They spoil the next command, and enough of them
  pass the limit of 256 bytes, which closes the connection.
- A move arrives when the server reads its line. Lines that are sent together are taken one by one,
  so the second can be played on a board that you haven't seen.

## What is proved
`stet prove` shows that these hold in every game, counting a move that's taken back as never made.
- **Water and ice.** No more water is drawn than the channel supplied. Ponds freeze as `rules` says,
  and no ice comes from anywhere else.
- **Melting.** A block melts by its exposed sides, the heat and its column's straw, whoever owns it
  or its neighbors.
- **Sales.** A block is sold only by its owner, only once, and only with nothing on top of it. Only
  sales earn coins, at the market's price, and the most coins win.
- **Turns.** The game accepts a move just when it's legal and in turn, and reports what happened. A
  refused move changes nothing, though typing it still brings you back, and so can restart a paused
  game. No game has endless moves, even with `undo`.
- **Secrets.** The board, the prompts and the news of a move give away no frost before it falls. A
  computer player always chooses a legal move, and it never depends on unannounced weather.
- **Your seat.** Nobody moves for you unless you quit or run out of time, and a key resumes only its
  own seat. Neither the steward nor a computer player moves in a paused or deserted game.
- **The clock.** Each turn starts with three minutes, and only gets more if it runs out while the
  game is deserted.
- **Undo.** It restores the game exactly as it was before your own last move. It never goes back
  past a night, or past the opening of more than one market.
- **Results.** Of the stored results, a key finds only that of its own last game. A key that has no
  seat changes nothing at any table.

The proofs assume that a table is told the right connection and time, and that no two keys have the
same SHA-256 digest. They say nothing of what an answer's timing gives away. Only the game's moves
and the computer players are proved never to panic. A panic elsewhere is caught and its change is
undone, so a seat stays taken if that change was a disconnection.

## What is only tested
`stet test --scripts` checks the rest, and also plays whole games against a separate model.
- Commands are read correctly and reach the right table, and the board and messages say what's true.
- The prices, the buyers and the rolls of the weather are the right ones.
- Time limits are acted on and tables close. Slow or departed players hold up no game, and silence
  never costs a seat.
- A move is refused if its player's return lets anyone else move first.
- `undo` works whenever it should, and `resume` shows the result that the table heard.
- Nobody else is told your key, and a table's other messages give away no frost.
- An easy player keeps its habits. A hard one wins often, takes a sure win and answers quickly.

## The code
| In src/ | What it holds |
|-|-|
| `game`, `weather`, `yard`, `pit`, `market` | These are the rules, which do no input or output. |
| `computer`, `easy`, `hard` | These choose a computer player's move. |
| `command`, `refusal`, `board`, `narration`, `help` | These read and write the text. |
| `room`, with its parts in room/ | This is one table: its seats, turns, clock and `undo`. |
| `lobby`, `results`, `seat_key` | These keep all of the tables, how games ended, and the keys. |
| `main`, `talk`, `timekeeper` | These serve the connections and enforce the time limits. |
| `rulebook`, `room/terms`, `secrecy` | These are only for the proofs. |

A module's tests are beside it. Those in src/scenes/ run the whole server on a simulated network and
clock, and the scripts in test/ put the built server under load. [NOTES.md](NOTES.md) has the rules
that must always hold, and the finer points.
