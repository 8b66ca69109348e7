# Ice for the Summer

A worker-placement game about Persian ice making, for two to four players over TCP. In winter you
share one channel, the shade walls and one pit. In summer the price rises as the ice melts, and the
blocks that keep best are the ones that are buried under your rivals'. The most coins win.

    stet build
    tmp/main --listen 127.0.0.1:9000

Each player connects with any line-by-line client, such as `nc 127.0.0.1 9000`, and types
`join yazd ann` with a table's name and their own. Anyone seated can then type `start`.
`rules` explains the game and `help` lists the commands (both are in [src/help.stet](src/help.stet)).

    Day 2 of 5. Channel: 4 of 8 measures left. Tonight: clear.
      Wall  Ponds                                 Freezes (in 6) at depth 1 2 3 4
      [#.]  1: bo water ~~~~   2: dry                                     6 6 5 3
      [..]  3: dry             4: bo ICE x1                               6 5 3 1

      |              [ann30]              |
      |              [ann30]              |
      |       [ann30][bo 30][bo 30]       |
      +-----------------------------------+
          a      b      c**    d      e
    Workers: ann 2, bo 1

Each block shows its owner and its kilograms, and each `*` is a bale of straw. Here ann might play
`water 2 4` behind the wall, `wall 2` or `straw b`. In summer it's `sell c` or `pass`.

`undo` takes back your latest move, even a `pass`, along with any that computer players have made
since. You can type it whoever has the turn, and you get a full three minutes for one second try,
which is final. It's too late once another person has moved, even if they take that back, once the
steward has moved for anyone, or once the game has ended. It's also too late once a night has
fallen, since you then know its frost, or once a second market has opened since your move, so that
you see at most one heat early.

Joining gives you a `resume TABLE KEY` line. It gets your seat back if you're cut off, and for 15
minutes after your game ends, it shows the result.

If your three minutes run out, the steward moves for you until you're back. `look` brings you back,
and so does a move. But if your return lets anyone else move first, your move isn't played.

Games and results are kept in memory, and end with the server. The connection isn't encrypted. A
table has no password or host, so give yours a name that's hard to guess. There's no quota for an
address, so a flood of abandoned or finished games can push out a deserted game or a result before
its 15 minutes are up.

## Playing alone
Invite a computer player, or up to three:

    join yazd ann
    invite zal easy
    start

`invite NAME hard` seats a stronger one, and `dismiss NAME` removes one. Both work between games.
If a person joins a full table, the computer player in the latest seat makes way.

An easy player follows a few fixed habits. A hard one picks its winter work by the odds of freezing,
and decides where to stack and when to sell by playing each choice out in average weather. At the
last market, it takes any outright win that it can reach without a rival getting another turn. These
are its outright wins in the drawn years of src/computer.tests. It expects its rivals to play like
easy ones, so it may do less well against you.

| A hard player against | Wins |
|-|-|
| one easy player, from the first seat | 925 of 1,000 (93%) |
| one easy player, from the second seat | 976 of 1,000 (98%) |
| three easy players, 250 years in each seat | 875 of 1,000 (88%) |

Three hard players took at most 5 ms to answer a move, over the 200 games of test/computers.stet.

## What's proved
These hold for every move of every game, as if one that's taken back had never been made. The claims
are on `Game` in src/game.stet, in the terms of src/rulebook.stet.
- **Water.** A day's supply is the weather's, and comes once. The water in the ponds and what's left
  in the channel always add up to it, so no more can be drawn than was supplied.
- **Ice.** Overnight, a pond's water becomes as much ice or drains, by the formula in `rules`.
  Cutting leaves the pond dry, and puts a 30 kg block for each measure where its owner said. No ice
  comes from anywhere else.
- **Melting.** The pit melts once after each market but the last, at that market's heat, and at no
  other time. Each block loses its exposed sides times a rate that depends only on the heat and its
  column's straw. Owners play no part. A column keeps its straw through sales and heat.
- **Sales.** A sale is of the seller's own block with nothing on top of it. That block leaves the
  pit, so it's sold only once. Only a sale earns coins, and it pays the seller the market's price
  for the block's weight.
- **Turns.** A move is accepted just when it's legal and its player has the turn, and a refused one
  changes nothing. The turn goes to the next player who can move, and a round ends when nobody can.
  No move panics, and a game ends after a limited number of moves.
- **Winning.** The winners are just the players who have the most coins.
- **News.** The facts that are reported of each move, night, market and melt are what happened.
- **The frost** (src/secrecy.stet). Two games that differ only in their frosts show the same boards,
  prompts, news and refusals, until a night falls whose frost differs.

These hold for both kinds of computer player, in src/computer.stet and src/secrecy.stet.
- Whenever it has the turn, it chooses a legal move, without panicking or thinking for ever.
- It chooses the same move in two games that stand the same and have the same forecast or heat
  ahead, whatever frosts, skies, supplies and heats are still to come.

These hold for a table, in src/room.stet, if it's told the right connection and the right time. A
person is *away* after they quit or run out of time, and the *steward* then moves for them. A game
is *paused* if every person is away, and *deserted* if none is connected.
- A move is made for a person only if their own connection sent it, or they're away. They're only
  marked away if they quit or their time runs out.
- Unless it's paused, a game only waits for a person who isn't away. Their clock runs while anyone
  is connected. Every turn starts with three minutes, and nothing adds to a running clock unless a
  move is made or taken back. The one exception is a turn that has run out in a deserted game, which
  gets three more minutes when anyone resumes, however soon.
- A game doesn't change while it's deserted. It's due to close 15 minutes after the last person
  went, and no table is due to close while anyone is connected to it.
- The steward and each computer player make their own choice of move, for their own seat. Their
  moves are never refused, and they never go on moving for ever.
- A computer player is never away, and never moves in a paused or deserted game. Computer players
  leave when the last person's seat is gone, and the table is then due to close.
- `join` and `invite` succeed just when there's no game, no clash of names and a seat to be had. A
  refused one changes nothing. Only the last computer player at a full table makes way, and only for
  a person. `dismiss` can only remove the computer player that it names.
- A game is left as it is unless a move is made or taken back, and keeps the same players in the
  same seats.
- `undo` puts the game back exactly as it was before the last move that a person typed, and only for
  that person. It's refused if that move was a second try, or if the steward has moved, a night has
  fallen, a second market has opened or the game has ended since. A refused one changes nothing.
  That it works in all other cases is only tested.
- Nothing takes a game back past a night, or past the opening of more than one market, and `undo`
  can't keep a game going for ever.
- A key resumes the seat that has that key and no other, and a wrong one changes nothing.
- A game that's played to its end leaves a result for just the people who played it.

These hold for the results, in src/results.stet and `Lobby.resume`.
- Of the stored results, a key finds only that of its own last game. It finds it for 15 minutes,
  given the table's name, unless so many later games have ended that there's no room for it.
- Resuming with a key that has no seat at the table gets no seat, changes no table and no result,
  and tells nobody else anything.

The compiler also refuses to print a seat's key once it's stored (src/seat_key.stet).

## Where the proofs stop
- "A refused one changes nothing" leaves out coming back. If you're away, a move, `undo` or any
  other command for the table first brings you back, even if it's then refused. That restarts a
  paused game, and so does `resume`. The steward may then move for someone else who is away, which
  makes it too late for your `undo`.
- The proofs take the markets' prices and buyers from the table in src/market.stet, and the weather
  as it was rolled. Those are only tested.
- They cover the game and the facts that it reports. Putting those into words, and drawing the
  board, is only tested.
- Code outside the rules and the computer players isn't proved free of panics, and a claim about a
  table's state covers the calls that return. A panic there is caught at run time, and its change is
  undone. If that change was a disconnection, the seat stays taken.
- The frost's proof covers the functions that src/secrecy.stet names, and says nothing of timing. A
  table's own messages are only tested, by playing two games whose frosts differ.
- Results are found by a key's SHA-256 digest, and it's assumed that no two keys share one.
- A new key is plain text in `Lobby.join`, which tells its owner. That nobody else hears it is only
  tested, by comparing two lobbies whose keys differ, and by searching a session for any part of it.

## What else is only tested
- Whole games against a separate model, and that each game gets its own weather.
- Reading commands, and passing each to the right table with the right connection.
- That the clock is looked at, opening and closing tables, and slow or silent clients. Players leave
  at every move of a whole game, and come and go at random. No game waits for one who has quit.
- That silence never costs a seat, even in the middle of a line or on a full server.
- That a move is refused if its player's return lets anyone else move first.
- What `undo` tells and shows the table, and that it brings back a player who is away.
- That a table keeps a game until its last move, and its computer players for the next game.
- An easy player's habits, and how well and how quickly a hard one plays, including that it takes a
  sure win at the last market.
- That each result is handed from its table to src/results.stet, that its words are those the table
  heard, and when `resume` shows it. Those are compared with a model, as players come and go.
- test/run.stet plays fifty games at once against the built server. test/flood.stet finishes 10,001,
  to see that the limit on results is 10,000.

## The code
In src/, `weather`, `yard`, `pit`, `market` and `game` are the rules, and do no input or output.
`computer` asks `easy` or `hard` for a move, and shows them only what has been announced.
`command`, `board`, `narration` and `help` are the text. `room` is one table of players, `lobby`
holds all of them, `talk` serves a connection, and `timekeeper` enforces the time limits.
`results` remembers how games ended, and `seat_key` guards the keys. `rulebook` and `secrecy` are
only for the proofs.
