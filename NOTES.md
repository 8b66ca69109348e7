# Notes

## Open questions
None.

## What must always hold
1. We never draw more water than the channel supplied, and no ice comes from anywhere else.
2. My block melts by its exposed sides, whoever owns it or its neighbors.
3. A block is sold only when nothing is on top of it, only by its owner, and only once. A sale that's taken back doesn't count, and its coins go back too.
4. Nobody moves for me while I'm playing, or out of turn, and a move that's refused costs me nothing.
5. Nobody knows the night's frost before it falls.
6. A player who leaves, stalls or stops reading can't hold up my game for good.
7. Nobody else is told my seat's key.
8. The result that I'm shown is that of the last game that I finished, just as the table saw it.
9. Once my seat is gone, my key gets me no seat, shows me nothing of a later game, and changes nothing at any table.
10. A computer player knows no more than I do. Its move never depends on a frost, sky, supply or heat that hasn't yet been announced.
11. A computer player only makes legal moves, in its own turn and for itself, and never holds up my game.
12. No computer player moves in a paused or deserted game, and no table stays open for computer players alone.
13. After `undo`, the board is exactly as it was before my move, with its water, blocks, workers, buyers and coins.
14. Nobody can take back another person's move.
15. My move is only ever played on the board as it stood when the move arrived.
16. Silence never costs me my seat, even in the middle of a line.
17. A turn that runs out while everyone is cut off is never lost.
18. `undo` never goes back past a night, or past the opening of more than one market.

## Other rules that a player would notice
The game's own rules are what the `rules` command prints (src/help.stet). Besides those:
- There's a wall and two ponds for each player. The pit is one row, with two columns for each player and one more. A stack can be any height.
- The channel supplies 3 to 5 measures a day for each player. The heat is 1 after the first market, 1 or 2 after the next two, and 2 or 3 after that.
- Seats are in the order of joining or being invited. The first seat opens the first day, and each later day or market is opened by the next seat.
- A player who has nothing to sell is skipped, but gets a turn if a sale uncovers one of their blocks. One who has passed is out until the next round.
- When a block melts away, those above it settle. Straw lasts all summer.
- The game ends early if the pit is empty in summer. A tie is shared, and the table can then play again.
- A name is 1 to 12 letters or digits, and capitals don't count. The board shows its first three, so those have to differ within a table.
- Anyone who knows a table's name can join it, until its game begins.
- Between games, any seated person can `invite` a computer player, with the announcement, the rules for names and the refusals of `join`. It has no key. Only the "At the table" lists show its level.
- Between games, any seated person can `dismiss` one by its whole name. Any other word is told that no computer player has that name, even if it couldn't be a name.
- Someone who joins a full table takes the last seat, after the computer player in the latest seat has left. A `join` that's refused removes nobody, and a name is taken even if it only clashes with the one that would leave.
- A computer player counts as a player for `start`, the board, the water, the buyers and the result. It moves as soon as it has the turn, is never away, and can't tell people from computer rivals. The next person gets a full three minutes.
  - In winter, an easy one does the first of these that it can. It cuts its lowest-numbered frozen pond, putting each block on the shortest column, the leftmost if they tie. It fills the lowest-numbered dry pond 3 deep, or with what's left. It raises the wall over the lowest-numbered pond that holds its own water and whose wall isn't finished. It passes.
  - In summer, an easy one sells its leftmost uncovered block.
  - A hard one weighs the odds of freezing, uses walls and straw, and sometimes holds ice. It has to win outright 75% of games against one easy player, from either seat, and 40% against three. Three of them answer a person's move within a tenth of a second.
  - At the last market, if a hard one can win outright by its own moves, with no rival getting another turn, it does.
- `undo` takes back the latest move that I typed, even a `pass`, and any that computer players have made since. I can type it whoever has the turn. Everyone is told, and shown the board as `look` shows it, and I get a full three minutes.
  - It's too late once another person has moved, even if they take that back, once the steward has moved for anyone, once a night has fallen, even if I play alone, or once a second market has opened since my move. A move that ends the game can't be taken back, since no game is then under way.
  - Refused lines, `look` and resuming don't make it too late. But coming back to a paused game lets the steward move for anyone else who is away and has the turn, and that does.
  - The move that's made instead is final, whether I make it or the steward does, and a second `undo` reaches no further back. My later moves can be taken back as usual.
  - A refused `undo` leaves the game and its clock alone, though like any command for the table it brings me back if I'm away.
- A player who is cut off during a game keeps their seat, and their clock runs as usual. One who types `quit` is replaced by the steward at once. Until the game ends, either can `resume` with the key that they got on joining, which closes any older connection to that seat.
- A person's seat is gone once they're disconnected and no game is under way. Computer players stay seated for the next game, until the last person's seat is gone and the table closes.
- For 15 minutes after a game ends, `resume` with the key of any of its players shows its result, from "== The game is over" to the line that names the winner. Asking doesn't extend that time, and a key that has finished several games shows only the last.
  - If the key's seat is gone, the player is told so, and the connection stays open without a seat. Nobody else is told anything, whatever has become of the table.
  - If the key has a seat and no game is under way, the result comes first, and then the seat is resumed.
  - If the key has a seat in a game that's under way, the seat is resumed with no result.
- A key is wrong if it has neither a seat nor a result at the table that's named. A deserted game that is closed unfinished has no result.
- Only the last 10,000 games to end have their results kept. A result doesn't hold its table open or block its name.
- If every person is away, the game pauses.
- A move that I type while I'm away brings me back. If that lets the steward or a computer player move, mine isn't played, legal or not. I'm told what happened, and then I alone get "Sorry. The game has moved on while you were away.", even if the game has now ended.
- A move arrives when the server reads its line. Lines that are sent together are read one by one, each after the last has taken effect.
- If every person is disconnected, the game is kept as it is for 15 minutes. A turn that runs out meanwhile isn't lost: it gets three more minutes when anyone resumes, however soon. One that hasn't run out gets no more time.
- One who types `quit` is away first and disconnected after. So unless that pauses the game, the steward and the computer players move until another person has the turn, even one who is cut off.
- Anyone who is connected can open a table. If 10,000 deserted games are being kept, that closes the one that has been deserted longest.
- A mistyped line is explained, and the connection stays open. It's closed after a wrong key, a line of over 256 bytes, 64 KB of unread output, a minute in which output can't be sent to it, or 30 silent minutes without a seat.
