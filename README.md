# Ice for the Summer

A worker-placement game about Persian ice making, for two to four players over TCP. In winter you
share one channel, the shade walls and one pit. In summer the price rises as the ice melts, and the
blocks that keep best are the ones that are buried under your rivals'. The most coins win.

    stet build
    tmp/main --listen 127.0.0.1:9000

Each player connects with any line-by-line client, such as `nc 127.0.0.1 9000`, and types
`join yazd ann` with a table's name and their own. Anyone seated can then type `start`.
`rules` explains the game and `help` lists the commands (both are in [src/help.stet](src/help.stet)).

    Day 2 of 5. Channel: 4 of 8 measures left. Tonight: clear.
      Wall  Ponds                                 Freezes (in 6) at depth 1 2 3 4
      [#.]  1: bo water ~~~~   2: dry                                     6 6 5 3
      [..]  3: dry             4: bo ICE x1                               6 5 3 1

      |              [ann30]              |
      |              [ann30]              |
      |       [ann30][bo 30][bo 30]       |
      +-----------------------------------+
          a      b      c**    d      e
    Workers: ann 2, bo 1

Each block shows its owner and its kilograms, and each `*` is a bale of straw. Here ann might play
`water 2 4` behind the wall, `wall 2` or `straw b`. In summer it's `sell c` or `pass`.

Games are kept in memory, and end with the server. The connection isn't encrypted.

## What's proved
- The water in the ponds and what's left in the channel always add up to that day's supply, so no
  more can be drawn than was supplied. A dry pond can be filled whenever enough is left.
- Overnight, a pond's water either drains or becomes as much ice, with the same owner.
- When the pit melts, each block loses its exposed sides times a rate that depends only on the heat
  and its column's straw. Owners play no part. An enclosed block loses nothing, and any other loses
  something.
- A sale is always of the seller's own block with nothing on top of it, and taking that block
  disturbs no other. A move earns coins only if it's a sale, and then pays the seller the market's
  price for the block's weight.
- The game accepts a move only for the player whose turn it is, and a refused move changes nothing.

## What's only tested
- The rest of the rules, by examples and by whole games against a separate model: the size of the
  supply, which ponds freeze, that cutting gives a block for each measure, that a sold block leaves
  the game, when melting happens, and the order of turns.
- Reading commands, drawing the board, and keeping tonight's frost off it.
- Which connection plays which seat, resuming, the turn clock, the steward, and slow clients.
  test/run.stet also plays fifty games at once against the built server.

## The code
In src/, `weather`, `yard`, `pit`, `market` and `game` are the rules, and do no input or output.
`command`, `board`, `narration` and `help` are the text. `room` is one table of players, `lobby`
holds all of them, `talk` serves a connection, and `timekeeper` enforces the time limits.
