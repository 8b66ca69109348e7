# Ice for the Summer

This is a server for a game about Persian ice making. Two to four players reach it over TCP, and
computer players can fill the seats. In winter you freeze ponds and stack the ice, sharing one
channel, the shade walls and one pit. In summer the price rises as the ice melts, and the blocks
that keep best are the ones that are buried under your rivals'. Whoever earns the most coins wins.

## A first game
Build the server and start it:

    stet build
    tmp/main --listen 127.0.0.1:9000

In another terminal, connect with any line-by-line client:

    nc 127.0.0.1 9000

Here ann opens a table named yazd, and plays against the computer player zal. Type each line that
follows a `>`, without the `>`. Each `...` stands for output that is left out.

    Welcome to Ice for the Summer.
    ...
    > join yazd ann
    ann sits down. At the table: ann.
    Once two to four are seated, any of you can type: start
    If you're cut off during the game, type: resume yazd 90bf5f2779cea5f1de599a83c39bc376
    > invite zal easy
    zal sits down. At the table: ann, zal (easy).
    > start
    ...
    Day 1 of 5. Channel: 8 of 8 measures left. Tonight: clear.
    ...
    > water 1 2
    ann fills pond 1 to depth 2.
    zal fills pond 2 to depth 3.
    ...
    > wall 1
    ann raises the wall over pond 1 to height 1.
    zal fills pond 3 to depth 3.
    ...
    > wall 1
    ann raises the wall over pond 1 to height 2.
    zal raises the wall over pond 3 to height 1.

    == Night falls, and the frost is a 3.
      ann's pond 1 freezes: 2 blocks to cut.
      zal's pond 2 freezes: 3 blocks to cut.
      zal's pond 3 freezes: 3 blocks to cut.
    == Day 2 of 5. The channel brings 10 measures, and tonight will be hazy.
    zal cuts pond 2, and stacks it on a, b, c.
    ...
    > cut 1 c
    ann cuts pond 1, and stacks it on c, c.
    zal cuts pond 3, and stacks it on d, e, a.

    Day 2 of 5. Channel: 10 of 10 measures left. Tonight: hazy.
      Wall  Ponds                                 Freezes (in 6) at depth 1 2 3 4
      [##]  1: dry             2: dry                                     6 6 6 4
      [#.]  3: dry             4: dry                                     6 6 4 2

      |              [ann30]              |
      |[zal30]       [ann30]              |
      |[zal30][zal30][zal30][zal30][zal30]|
      +-----------------------------------+
          a      b      c      d      e
    Workers: ann 2, zal 1
    Your turn, ann.
      water POND DEPTH | wall POND | cut POND COLUMN... | straw COLUMN | pass

These commands work in any weather, and ann's pond always freezes. The channel's supply, the sky
and the frost are rolled for each game. So the odds, zal's moves after its first, whether its ponds
freeze, and its blocks in the pit will vary. The key on your `resume` line will differ too.

On the board, each `#` is a level of wall, and the numbers on the right are the chances in six that
a pond of each depth freezes behind it tonight. Below is the pit, seen from the side. Each block
shows its owner and its kilograms, and a `*` beside a column's letter is a bale of straw.

After five days of winter come six markets, where you can `sell c` to sell your block from the top
of column c, or `pass` to wait for a better price. Type `rules` for the whole game and `help` for
the commands. Both are in [src/help.stet](src/help.stet).

## Playing
**Other people** join the same table under their own names, and then any of you can type `start`.

**Computer players** come and go between games. Anyone seated can type `invite NAME easy`,
`invite NAME hard` or `dismiss NAME`, and one makes way if a person joins a full table. An easy
player follows a few fixed habits. A hard one weighs the odds of freezing, and plays its other
choices out in average weather. At the last market, it takes any outright win that it can reach
without a rival getting another turn. In tests it wins 93% of games against one easy player from the
first seat, 98% from the second, and 88% against three. It expects its rivals to play like easy
ones, so it may do less well against you.

**To take back your latest move,** even a `pass`, type `undo`, whoever has the turn. Any moves that
computer players have made since go too, and you get three minutes for a second try, which is final.
It's too late once another person or the steward has moved, a night has fallen, a second market has
opened since your move, or the game has ended.

**A turn may take three minutes.** If yours runs out, or you type `quit`, you are *away*, and the
*steward* moves for you. He passes in winter, and sells what he can in summer. If every person is
away, the game is *paused*. Typing `look`, a move or any other command for the table brings you
back, even if it's then refused. If your return lets anyone else move first, your move isn't played.

**If you quit or are cut off** during a game, connect again and type your `resume` line to get your
seat back. A game with nobody connected is *deserted*, and is kept as it is for 15 minutes. For 15
minutes after your game ends, the same line shows its result.

## Limits
- Games and results are kept in memory, and end with the server.
- The connection isn't encrypted.
- A table has no password or host, so give yours a name that's hard to guess. Anyone who knows the
  name can join it between games, and then dismiss its computer players, start its game, or flood a
  slow reader off it.
- There's no quota for an address, so a flood of deserted or finished games can push out a deserted
  game or a result before its 15 minutes are up.
- With `STET_MEMORY=32M`, a flood of deserted games makes new connections fail. 64 MB was enough.
- Running out of time once can cost you several rounds at a stroke, or have the steward sell all of
  your ice at May's prices.
- Telnet's keepalive bytes count as part of a line. They spoil the next command, and enough of them
  pass the limit of 256 bytes, which closes the connection.
- A move arrives when the server reads its line. Lines that are sent together are taken one by one,
  so the second can be played on a board that you haven't seen.

## What's proved
These hold for every move of every game, as if one that's taken back had never been made. The claims
are on `Game` in src/game.stet, in the terms of src/rulebook.stet.
- **Water.** A day's supply is the weather's, and comes once. The water in the ponds and what's left
  in the channel always add up to it, so no more can be drawn than was supplied.
- **Ice.** Overnight, a pond's water becomes as much ice or drains, by the formula in `rules`.
  Cutting leaves the pond dry, and puts a 30 kg block for each measure where its owner said. No ice
  comes from anywhere else.
- **Melting.** The pit melts once after each market but the last, at that market's heat, and at no
  other time. Each block loses its exposed sides times a rate that depends only on the heat and its
  column's straw. Owners play no part. A column keeps its straw through sales and heat.
- **Sales.** A sale is of the seller's own block with nothing on top of it. That block leaves the
  pit, so it's sold only once. Only a sale earns coins, and it pays the seller the market's price
  for the block's weight.
- **Turns.** A move is accepted just when it's legal and its player has the turn, and a refused one
  changes nothing. The turn goes to the next player who can move, and a round ends when nobody can.
  No move panics, and a game ends after a limited number of moves.
- **Winning.** The winners are just the players who have the most coins.
- **News.** The facts that are reported of each move, night, market and melt are what happened.
- **The frost** (src/secrecy.stet). Two games that differ only in their frosts show the same boards,
  prompts, news and refusals, until a night falls whose frost differs.

These hold for both kinds of computer player, in src/computer.stet and src/secrecy.stet.
- Whenever it has the turn, it chooses a legal move, without panicking or thinking for ever.
- It chooses the same move in two games that stand the same and have the same forecast or heat
  ahead, whatever frosts, skies, supplies and heats are still to come.

These hold for a table, in src/room.stet, if it's told the right connection and the right time. A
person is *away* after they quit or run out of time, and the *steward* then moves for them. A game
is *paused* if every person is away, and *deserted* if none is connected.
- A move is made for a person only if their own connection sent it, or they're away. They're only
  marked away if they quit or their time runs out.
- Unless it's paused, a game only waits for a person who isn't away. Their clock runs while anyone
  is connected. Every turn starts with three minutes, and nothing adds to a running clock unless a
  move is made or taken back. The one exception is a turn that has run out in a deserted game, which
  gets three more minutes when anyone resumes, however soon.
- A game doesn't change while it's deserted. It's due to close 15 minutes after the last person
  went, and no table is due to close while anyone is connected to it.
- The steward and each computer player make their own choice of move, for their own seat. Their
  moves are never refused, and they never go on moving for ever.
- A computer player is never away, and never moves in a paused or deserted game. Computer players
  leave when the last person's seat is gone, and the table is then due to close.
- `join` and `invite` succeed just when there's no game, no clash of names and a seat to be had. A
  refused one changes nothing. Only the last computer player at a full table makes way, and only for
  a person. `dismiss` can only remove the computer player that it names.
- A game is left as it is unless a move is made or taken back, and keeps the same players in the
  same seats.
- `undo` puts the game back exactly as it was before the last move that a person typed, and only for
  that person. It's refused if that move was a second try, or if the steward has moved, a night has
  fallen, a second market has opened or the game has ended since. A refused one changes nothing.
  That it works in all other cases is only tested.
- Nothing takes a game back past a night, or past the opening of more than one market, and `undo`
  can't keep a game going for ever.
- A key resumes the seat that has that key and no other, and a wrong one changes nothing.
- A game that's played to its end leaves a result for just the people who played it.

These hold for the results, in src/results.stet and `Lobby.resume`.
- Of the stored results, a key finds only that of its own last game. It finds it for 15 minutes,
  given the table's name, unless so many later games have ended that there's no room for it.
- Resuming with a key that has no seat at the table gets no seat, changes no table and no result,
  and tells nobody else anything.

The compiler also refuses to print a seat's key once it's stored (src/seat_key.stet).

## Where the proofs stop
- "A refused one changes nothing" leaves out coming back. If you're away, a move, `undo` or any
  other command for the table first brings you back, even if it's then refused. That restarts a
  paused game, and so does `resume`. The steward may then move for someone else who is away, which
  makes it too late for your `undo`.
- The proofs take the markets' prices and buyers from the table in src/market.stet, and the weather
  as it was rolled. Those are only tested.
- They cover the game and the facts that it reports. Putting those into words, and drawing the
  board, is only tested.
- Code outside the rules and the computer players isn't proved free of panics, and a claim about a
  table's state covers the calls that return. A panic there is caught at run time, and its change is
  undone. If that change was a disconnection, the seat stays taken.
- The frost's proof covers the functions that src/secrecy.stet names, and says nothing of timing. A
  table's own messages are only tested, by playing two games whose frosts differ.
- Results are found by a key's SHA-256 digest, and it's assumed that no two keys share one.
- A new key is plain text in `Lobby.join`, which tells its owner. That nobody else hears it is only
  tested, by comparing two lobbies whose keys differ, and by searching a session for any part of it.

## What else is only tested
- Whole games against a separate model, and that each game gets its own weather.
- Reading commands, and passing each to the right table with the right connection.
- That the clock is looked at, opening and closing tables, and slow or silent clients. Players leave
  at every move of a whole game, and come and go at random. No game waits for one who has quit.
- That silence never costs a seat, even in the middle of a line or on a full server.
- That a move is refused if its player's return lets anyone else move first.
- What `undo` tells and shows the table, and that it brings back a player who is away.
- That a table keeps a game until its last move, and its computer players for the next game.
- An easy player's habits, and how well and how quickly a hard one plays, including that it takes a
  sure win at the last market.
- That each result is handed from its table to src/results.stet, that its words are those the table
  heard, and when `resume` shows it. Those are compared with a model, as players come and go.
- test/run.stet plays fifty games at once against the built server. test/flood.stet finishes 10,001,
  to see that the limit on results is 10,000.

## The code
In src/, `weather`, `yard`, `pit`, `market` and `game` are the rules, and do no input or output.
`computer` asks `easy` or `hard` for a move, and shows them only what has been announced.
`command`, `board`, `narration` and `help` are the text. `room` is one table of players, `lobby`
holds all of them, `talk` serves a connection, and `timekeeper` enforces the time limits.
`results` remembers how games ended, and `seat_key` guards the keys. `rulebook` and `secrecy` are
only for the proofs.
