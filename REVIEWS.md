# Reviews

## 2027-01-07, at e11ca0b
One small bug, and five things for the owner to decide. All were seen on the built server.

### Bug: a turn that runs out in a deserted game can be lost
- **Input.** ann and bo join a table, ann types `start`, and both are cut off at once. ann types her
  `resume` line 180.1 or 180.5 seconds after the start, just after her turn has run out.
- **Right answer.** She has three more minutes. NOTES.md says of a game that everyone is cut off
  from: "A turn that runs out meanwhile isn't lost: it gets three more minutes when anyone resumes."
- **What it did.** She's shown "Your turn, ann.", and straight after it "ann has run out of time."
  and "ann passes." She loses all three of that day's workers, and her `wall 1` is out of turn.
- **How often.** 4 of 5 tries at 180.1 s, 3 of 5 at 180.5 s, and none of 5 at 181.2 s. So it takes
  bad luck: the window seems to be a second at most.

### For the owner to decide
README.md or NOTES.md allows each of these, but each could hurt a player.
1. **Playing alone, `undo` often can't mend a slip in winter.** After `join solo ann`,
   `invite zal easy`, `start` and `pass`, `undo` gets "You have no move that can be taken back."
   So it does after her third worker. Computer players finish the day at once, so on days 1 to 4
   those moves always bring the night. The ticket asks for `undo` of a `pass`, and when playing
   alone. This is what NOTES.md's first open question costs.
2. **`undo` can show the whole summer's heat,** and not just one market's, as NOTES.md's second open
   question has it. A player whose ice is all buried is skipped, market after market. In one game
   against three computer players, the person passed on day 5, next had the turn in Early July, and
   took the pass back, knowing all five heats. Of 3,777 moves taken back in random games, 33 went
   back past the opening of two or more markets.
3. **Resuming can make it too late to `undo`,** though the ticket says that it doesn't. ann plays
   `water 1 4` and quits, and bo runs out of time, which pauses the game. When ann resumes, the
   steward passes for bo at once. He loses the day, and her `undo` is refused.
4. **One stranger can wipe out every result and deserted game in seconds.** One connection finished
   10,000 games against an easy player in 1.2 s. A key that had just shown its result then got "No
   seat at that table has that key." Starting and dropping 10,300 games from one address took 2 s,
   and closed the oldest deserted games.
5. **A stranger who guesses a table's name can take it over.** ann had invited three computer
   players at `yazd`, the name in README.md. eve joined in place of one, dismissed another and
   started the game. Nobody can remove her.

### Tried, with nothing wrong
- 600 random games of two to four people and computer players, with 26,105 typed moves, and names
  such as `30`, `pass` and `undo`. The ponds, pit, melting, sales and results matched a model written
  from `rules`. Each `undo` put back every person's board, and 10,303 refused ones changed none.
- `undo` racing the next move 300 times, and seats resumed in mid-game from a second connection.
- In real time: the three minutes after `undo`, `undo` after running out of time alone, and both
  sides of the 15 minutes for a result and for a deserted game.
- Capitals, tabs, CR LF, stray bytes, huge numbers, lines of 256 and 257 bytes, half a line while
  others move, a half-closed connection, and a burst of 40,000 commands from a player at the table.
- A full server, a shutdown, and a restart, which forgets games as README.md says.

### What's called proved
README.md now says these three things. The rest of its list matches the claims.
- That `undo` works whenever it should is only tested. In a copy whose `Room.play` treated every
  move after a second try as another second try, all 250 claims were still proved.
- A refused command still brings back a player who is away, and so can restart a paused game.
- No claim gives three more minutes to a turn that ran out in a deserted game. That's the bug above.

## 2027-01-07, a second review, at d95729f
This one looked where the first didn't. It found two small bugs, and four more things for the owner
to decide. All were seen on the built server.

### Bug: a seated player is dropped for silence if they've sent part of a line
- **Input.** ann joins a table and invites zal. She sends `sta` with no newline, as a client that
  sends each keystroke would, and then waits 30 minutes for her friends.
- **Right answer.** She keeps her connection and her seat. The only silence for which NOTES.md
  closes a connection is "30 silent minutes without a seat".
- **What it did.** At 30 minutes it said "You were silent for too long." and hung up. Her seat was
  gone, and her key got "No seat at that table has that key." One telnet keepalive (the bytes
  FF F1) in place of `sta` did the same. In a paused game she was dropped too, but could resume.
  Seated players who had sent only whole lines stayed connected.

### Bug: a hard player can pass at the last market when a sale would win the game
- **Input.** ann plays against zal and sam, both hard. Late July opens with zal on 688 coins and sam
  on 660, and sam has the turn. The only ice is in column f. From the top, it's sam's 6 kg, sam's
  10 kg, and two of zal's at 10 kg.
- **Right answer.** `sell f` and then `pass`, which uncovers nothing of zal's and wins by 714 to
  688. The ticket for computer players says "A hard player plays to win". It leaves the method open,
  and the win rates that it asks for aren't in question, but here no chance or rival's choice is left.
- **What it did.** "sam passes." The game ended there, with "zal wins."
- **How often.** Against a person who played at random, a hard player passed at the last market, and
  lost by less than a sale that would have uncovered no rival's block, 19 times in 3,000 games with
  three hard players. It was 5 times in 3,000 with two, and never in 3,000 with one.

### For the owner to decide
1. **A move that brings a player back can be played in a round that they haven't seen.** ann and bo
   both run out of time on day 1, which pauses the game. ann, who has no workers left and was last
   told that it's bo's turn, types `pass`. The steward passes for bo on days 1 and 2, and her `pass`
   is then accepted for day 2. That one line takes the game to day 3, and `undo` is refused.
   README.md says that a move first brings her back, but not that it can land on another day.
2. **Running out of time once can cost far more than that round,** with no moment in which to type
   `look`. ann ran out on day 4, after bo had passed. She opens day 5, so the steward passed that day
   too, at once, and her two frozen ponds could never be cut. In another game she ran out in Early
   May, when bo had no ice and was cut off. The steward sold all of her ice at May's prices, over two
   markets, and ended the game. Playing alone, the game would have paused.
3. **Anyone at a table can throw another person out between games.** eve joins ann's table, and
   sends `invite z easy` and `dismiss z` 50,000 times. ann is told of each. Reading steadily at 1 or
   5 MB a second, she got "You fell too far behind." within a second, in 10 of 10 tries. Her seat
   and key were gone, and eve had the table. A reader at full loopback speed kept up. NOTES.md gives
   the limit of 64 KB, but not that someone else can fill it.
4. **With very little memory, deserted games lock everyone out for 15 minutes.** Under
   `STET_MEMORY=32M`, one stranger started and dropped about 6,500 games in 2 seconds. Until those
   expired, every new connection met a panic ("the shared state can't grow") and was reset without
   a word. A player who was cut off couldn't resume, and ran out of time. 64 MB was enough for
   10,000 deserted games and 10,000 results. README.md names no least amount of memory.

### Tried, with nothing wrong
- 2,000 games, four in a row at each table, with people quitting, dropping and resuming, and
  computer players invited, dismissed and displaced in between. The order of turns, 23,350 easy
  moves and 5,557 of the steward's matched a model written from NOTES.md and `rules`. Each of 2,143
  results that a key showed was just as the table saw it.
- Whether the sky, the supply or the last frost gives away the night's frost. Over those games'
  8,000 nights, none did.
- 14,000 games under way, beside 10,000 results and nearly as many deserted games, and then all
  14,000 dropped at once. Another table's game went on.
- Up to 200 connections playing against three hard players as fast as they could. Another table's
  `look` was still answered within 10 ms.
- A move that's cut short by a dropped connection or a moved seat, a `join` sent behind `quit`, an
  HTTP request, signed and padded numbers, bad options, a port in use, and IPv6.
- In real time, 30 silent minutes without a seat, with one, and in a paused game.
