# Reviews

## 2027-01-07, at e11ca0b
One small bug, and five things for the owner to decide. All were seen on the built server.

### Bug: a turn that runs out in a deserted game can be lost
- **Input.** ann and bo join a table, ann types `start`, and both are cut off at once. ann types her
  `resume` line 180.1 or 180.5 seconds after the start, just after her turn has run out.
- **Right answer.** She has three more minutes. NOTES.md says of a game that everyone is cut off
  from: "A turn that runs out meanwhile isn't lost: it gets three more minutes when anyone resumes."
- **What it did.** She's shown "Your turn, ann.", and straight after it "ann has run out of time."
  and "ann passes." She loses all three of that day's workers, and her `wall 1` is out of turn.
- **How often.** 4 of 5 tries at 180.1 s, 3 of 5 at 180.5 s, and none of 5 at 181.2 s. So it takes
  bad luck: the window seems to be a second at most.

### For the owner to decide
README.md or NOTES.md allows each of these, but each could hurt a player.
1. **Playing alone, `undo` often can't mend a slip in winter.** After `join solo ann`,
   `invite zal easy`, `start` and `pass`, `undo` gets "You have no move that can be taken back."
   So it does after her third worker. Computer players finish the day at once, so on days 1 to 4
   those moves always bring the night. The ticket asks for `undo` of a `pass`, and when playing
   alone. This is what NOTES.md's first open question costs.
2. **`undo` can show the whole summer's heat,** and not just one market's, as NOTES.md's second open
   question has it. A player whose ice is all buried is skipped, market after market. In one game
   against three computer players, the person passed on day 5, next had the turn in Early July, and
   took the pass back, knowing all five heats. Of 3,777 moves taken back in random games, 33 went
   back past the opening of two or more markets.
3. **Resuming can make it too late to `undo`,** though the ticket says that it doesn't. ann plays
   `water 1 4` and quits, and bo runs out of time, which pauses the game. When ann resumes, the
   steward passes for bo at once. He loses the day, and her `undo` is refused.
4. **One stranger can wipe out every result and deserted game in seconds.** One connection finished
   10,000 games against an easy player in 1.2 s. A key that had just shown its result then got "No
   seat at that table has that key." Starting and dropping 10,300 games from one address took 2 s,
   and closed the oldest deserted games.
5. **A stranger who guesses a table's name can take it over.** ann had invited three computer
   players at `yazd`, the name in README.md. eve joined in place of one, dismissed another and
   started the game. Nobody can remove her.

### Tried, with nothing wrong
- 600 random games of two to four people and computer players, with 26,105 typed moves, and names
  such as `30`, `pass` and `undo`. The ponds, pit, melting, sales and results matched a model written
  from `rules`. Each `undo` put back every person's board, and 10,303 refused ones changed none.
- `undo` racing the next move 300 times, and seats resumed in mid-game from a second connection.
- In real time: the three minutes after `undo`, `undo` after running out of time alone, and both
  sides of the 15 minutes for a result and for a deserted game.
- Capitals, tabs, CR LF, stray bytes, huge numbers, lines of 256 and 257 bytes, half a line while
  others move, a half-closed connection, and a burst of 40,000 commands from a player at the table.
- A full server, a shutdown, and a restart, which forgets games as README.md says.

### What's called proved
README.md now says these three things. The rest of its list matches the claims.
- That `undo` works whenever it should is only tested. In a copy whose `Room.play` treated every
  move after a second try as another second try, all 250 claims were still proved.
- A refused command still brings back a player who is away, and so can restart a paused game.
- No claim gives three more minutes to a turn that ran out in a deserted game. That's the bug above.
