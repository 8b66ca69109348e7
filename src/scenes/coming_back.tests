// What becomes of a move that brings back a player who was away.
import server/scenarios { wait }
import ../fixtures { movers_in }
import ./helpers {
  Person, look, pass_days, receive, seat_both, send, send_first, shared_win, start_game,
  with_server,
}

const moved_on: Str = "Sorry. The game has moved on while you were away.\n"

// Lets ann and bo both run out of time.
fn wait_for_pause() {
  wait(7m)
  for name in ["ann", "bo"] {
    expect receive(name).ends_with("Everyone is away, so the game is paused.\n")
  }
}

test "a move isn't played if the game moves on as it brings its player back" with scenarios {
  with_server(() => {
    start_game()
    wait_for_pause()
    heard = send("ann", each("pass", "wall 1", "sell a"))
    expect heard.starts_with("ann is back.\nbo passes.\n\n== Night falls")
    expect not receive("bo").contains("Sorry.")

    board = look("ann")
    expect heard.ends_with(".\nbo passes.\n{board}{moved_on}")
    expect board.starts_with("\nDay 2 of 5.")
    expect board.contains("Workers: ann 3, bo 0\nYour turn, ann.")
    expect send("ann", "wall 1").contains("Workers: ann 2, bo 0\n")
  })
}

test "of two moves that are sent together, the second is played on the new day" with scenarios {
  with_server(() => {
    start_game()
    wait_for_pause()
    (first, rest) = send("ann", "pass\nwall 1").cut_text(moved_on)
    expect first.starts_with("ann is back.\nbo passes.\n\n== Night falls")
    expect movers_in(first) == ["bo", "bo"]

    second = rest else panic("the pass is refused")
    expect second.starts_with("ann raises the wall over pond 1 to height 1.\n\nDay 2 of 5.")
    expect second.contains("Workers: ann 2, bo 0\n")
  })
}

test "a move that brings its player back is judged as usual if nobody else moves" with scenarios {
  with_server(() => {
    start_game()
    wait_for_pause()
    if each(true, false) {
      expect send("bo", "sell a").ends_with("| pass\nSorry. Nobody buys ice in winter.\n")
    }

    expect not send("bo", "wall 1").contains("Sorry.")
    board = look("bo")
    expect board.starts_with("\nDay 1 of 5.") and board.contains("Workers: ann 0, bo 2\n")
  })
}

test "a game has moved on even if coming back ends it, and its result is kept" with scenarios {
  with_server(() => {
    (resume, _) = start_game()
    pass_days(1, 4)
    wait_for_pause()
    invitation = "At the table: ann, bo. To play again, type: start\n"
    expect send("ann", "pass") == "ann is back.\nbo passes.\n\n{shared_win}{invitation}{moved_on}"
    expect send_first("again", resume).starts_with(shared_win)
  })
}

table Attempt | line: Str {
  pass        | "pass"
  water       | "water 1 1"
  wall        | "wall 1"
  cut         | "cut 1 a"
  straw       | "straw a"
  sell        | "sell a"
}

// Each move is typed once this many turns have run out. Two are enough to pause the game.
type Stalls = Int where 0 <= it <= 2
type Attempts = List<(Stalls, Person, Attempt)> where it.size <= 12

test "however long its player was away, a move is played before any other or not at all" (
  has_computer: Bool,
  attempts: Attempts,
) with scenarios {
  with_server(() => {
    seat_both()
    if has_computer { _ = send("ann", "invite zal easy") }
    _ = send("ann", "start")
    for (stalls, typist, attempt) in attempts {
      wait(181s * stalls)
      for person in Person.all { expect not receive(person.name).contains("Sorry.") }
      heard = send(typist.name, attempt.line)
      movers = movers_in(heard)
      is_overtaken = movers.first() is some(first) and first != typist.name
      expect heard.ends_with(moved_on) == is_overtaken
      expect movers.has(typist.name) != heard.contains("Sorry.")
    }
  })
}
