# Notes

## Open questions
None.

## What must always hold
1. We never draw more water than the channel supplied, and no ice comes from anywhere else.
2. My block melts by its exposed sides, whoever owns it or its neighbors.
3. A block is sold only when nothing is on top of it, only by its owner, and only once. A sale that's taken back doesn't count.
4. Nobody moves for me while I'm playing, or out of turn. My move is only ever played on the board as it stood when the server read its line, and a move that's refused costs me nothing.
5. Nobody knows the night's frost before it falls, and a computer player knows no more than I do. Its move never depends on a frost, sky, supply or heat that hasn't yet been announced.
6. Nobody can hold up my game for good, whether they leave, stall or stop reading, and a computer player never holds it up at all.
7. A computer player only makes legal moves, in its own turn and for itself, and never in a paused or deserted game. No table stays open for computer players alone.
8. `undo` puts the board back exactly as it was before my move, with its water, blocks, workers, buyers and coins. It never takes back another person's move, and never goes back past a night, or past the opening of more than one market.
9. Silence never costs me my seat, even in the middle of a line or on a full server.
10. A turn that runs out while everyone is cut off is never lost.
11. Nobody else is told my seat's key. Once my seat is gone, my key gets me no seat, shows me nothing of a later game, and changes nothing at any table.
12. The result that I'm shown is that of the last game that I finished, just as the table saw it.

## Other rules that a player would notice
These are the ones that SPEC.md, README.md and the `rules` command (src/help.stet) don't give.

### The game
- There's a wall and two ponds for each player. The pit is one row, with two columns for each player and one more. A stack can be any height.
- The channel supplies 3 to 5 measures a day for each player. The heat is 1 after the first market, 1 or 2 after the next two, and 2 or 3 after that.
- The first seat opens the first day, and each later day or market is opened by the next seat.
- A player who has nothing to sell is skipped, but gets a turn if a sale uncovers one of their blocks. One who has passed is out until the next round.
- When a block melts away, those above it settle. Straw lasts all summer.
- The game ends early if the pit is empty in summer. A tie is shared.

### Seats
- A name is 1 to 12 letters or digits, and capitals don't count. The board shows its first three, so those have to differ within a table.
- Seats are in the order of joining or being invited. At a full table, the computer player in the latest seat makes way, and the newcomer takes the last seat.
- A `join` that's refused removes nobody, and a name is taken even if it only clashes with the computer player that would leave.
- A person's seat is gone once they're disconnected and no game is under way. Everyone else stays seated for the next game, including computer players.

### Computer players
- `invite` has the announcement, the rules for names and the refusals of `join`, but gives no key. Only the "At the table" lists show a computer player's level.
- `dismiss` needs the whole name. Any other word is told that no computer player has that name, even if it couldn't be a name.
- A computer player counts as a player for `start`, the board, the water, the buyers and the result. It moves as soon as it has the turn, is never away, and can't tell people from computer rivals.
- In winter, an easy one does the first of these that it can. It cuts its lowest-numbered frozen pond, putting each block on the shortest column, the leftmost if they tie. It fills the lowest-numbered dry pond 3 deep, or with what's left. It raises the wall over the lowest-numbered pond that holds its own water and whose wall isn't finished. It passes.
- In summer, an easy one sells its leftmost uncovered block.
- A hard one uses walls and straw, and sometimes holds ice. It has to win outright 75% of games against one easy player, from either seat, and 40% against three. Three of them have to answer a person's move within a tenth of a second.

### Taking back a move
- After `undo`, everyone is told, and shown the board as `look` shows it.
- Another person's move makes it too late even if they take that back. Refused lines, `look` and resuming don't, unless coming back to a paused game lets the steward move.
- The second try is final even if the steward makes it, and a second `undo` reaches no further back. My later moves can be taken back as usual.
- A refused `undo` leaves the game and its clock alone unless it brings me back.

### Leaving and coming back
- A player who is cut off isn't away until their clock runs out, which it does as usual.
- One who types `quit` is away first and disconnected after. So unless that pauses the game, the steward and the computer players move until another person has the turn, even one who is cut off.
- `resume` closes any older connection to that seat.
- If the game moves on as my move brings me back, that move is refused, legal or not. I'm told what happened, and then I alone get "Sorry. The game has moved on while you were away.", even if the game has now ended.
- A turn that has run out in a deserted game gets three more minutes when anyone resumes, however soon. One that hasn't run out gets no more time.

### Results
- A result runs from "== The game is over" to the line that names the winner. Asking for it doesn't extend its 15 minutes, and it doesn't hold its table open or block the table's name.
- If the key's seat is gone, the player is told so after the result, and the connection stays open without a seat. Nobody else is told anything.
- If the key has a seat, the result comes first and then the seat is resumed. If a game is under way there, the seat is resumed with no result.
- A key is wrong if it has neither a seat nor a result at the table that's named. A deserted game that is closed unfinished has no result.
- Only the last 10,000 games to end have their results kept.

### Connections
- Anyone who is connected can open a table. If 10,000 deserted games are being kept, opening a table closes the one that has been deserted longest.
- A mistyped line is explained, and the connection stays open. It's closed after a wrong key, a line that's too long, 64 KB of unread output, a minute in which output can't be sent to it, or 30 silent minutes without a seat.
