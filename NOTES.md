# Notes

## Open questions
- **Do players choose anything in summer?** SPEC.md says that the server "runs the summer sales". Here it brings the buyers, sets the prices, pays and melts the ice, and each player chooses which block to sell and when to hold. A summer with no choices would leave no way to aim for July.
- **What shape is the pit?** SPEC.md doesn't say. It's one row of stacks, so that a line-by-line client can show all of it. A block's sides are its top, left and right.
- **Should a game outlive the server?** SPEC.md doesn't ask for it, so nothing is saved.
- **Should a player who is cut off when the game ends hear the result?** Their seat goes with the game, so their key is refused as a wrong one. The alternative is to keep the standings for them for a while.
- **Should one client be able to push out other people's deserted games?** Starting and leaving 10,000 games takes seconds, and closes older ones before their 15 minutes are up. A quota for each address would stop that, but would also limit players who share one.
- **Should a table be private?** Anyone who guesses its name can sit down and start the game, and nobody can be asked to leave. The alternative is a password, or a host who decides.

## What must always hold
1. We never draw more water than the channel supplied, and no ice comes from anywhere else.
2. My block melts by its exposed sides, whoever owns it or its neighbors.
3. A block is sold only when nothing is on top of it, only by its owner, and only once.
4. Nobody moves for me while I'm playing, or out of turn, and a move that's refused costs me nothing.
5. Nobody knows the night's frost before it falls.
6. A player who leaves, stalls or stops reading can't hold up my game for good.
7. Nobody else is told my seat's key.

## Other rules that a player would notice
The game's own rules are what the `rules` command prints (src/help.stet). Besides those:
- There's a wall and two ponds for each player, and the pit has two columns for each player and one more. A stack can be any height.
- The channel supplies 3 to 5 measures a day for each player. The heat is 1 after the first market, 1 or 2 after the next two, and 2 or 3 after that.
- Seats are in the order of joining. The first seat opens the first day, and each later day or market is opened by the next seat.
- A player who has nothing to sell is skipped, but gets a turn if a sale uncovers one of their blocks. One who has passed is out until the next round.
- When a block melts away, those above it settle. Straw lasts all summer.
- The game ends early if the pit is empty in summer. A tie is shared, and the table can then play again.
- A name is 1 to 12 letters or digits, and capitals don't count. The board shows its first three, so those have to differ within a table.
- Anyone who knows a table's name can join it, until its game begins.
- A player who is cut off during a game keeps their seat, and their clock runs as usual. One who types `quit` is replaced by the steward at once. Until the game ends, either can `resume` with the key that they got on joining, which closes any older connection to that seat.
- If every player is away, the game pauses.
- If every player is disconnected, the game is kept as it is for 15 minutes. A turn that runs out meanwhile isn't lost: it gets three more minutes when anyone resumes.
- Anyone who is connected can open a table. If 10,000 deserted games are being kept, that closes the one that has been deserted longest.
- A mistyped line is explained, and the connection stays open. It's closed after a wrong key, a line of over 256 bytes, 64 KB of unread output, a minute in which output can't be sent to it, or 30 silent minutes without a seat.
