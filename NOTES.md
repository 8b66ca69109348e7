# Notes

## Open questions
- **Do players choose anything in summer?** SPEC.md says that the server "runs the summer sales". Here it brings the buyers, sets the prices, pays and melts the ice, and each player chooses which block to sell and when to hold. A summer with no choices would leave no way to aim for July.
- **What shape is the pit?** SPEC.md doesn't say. It's one row of stacks, so that a line-by-line client can show all of it. A block's sides are its top, left and right.
- **Should a game outlive the server?** SPEC.md doesn't ask for it, so nothing is saved.

## What must always hold
1. We never draw more water than the channel supplied, and no ice comes from anywhere else.
2. My block melts by its exposed sides, whoever owns it or its neighbors.
3. A block is sold only when nothing is on top of it, only by its owner, and only once.
4. Nobody moves for me while I'm playing, or out of turn, and a move that's refused costs me nothing.
5. Nobody knows the night's frost before it falls.
6. A player who leaves, stalls or stops reading can't hold up my game for good.
