// Joining a table, and inviting and dismissing computer players.
import tasks
import server/scenarios { close }
import ./helpers { join, receive, seat_both, send, send_first, too_few, with_server }

const name_taken: Str =
  "Sorry. That name is taken, or begins with the same three letters as another.\n"

test "players at a table see each other come and go, and other tables don't" with scenarios {
  with_server(() => {
    expect join("ann").starts_with("Welcome to Ice for the Summer.")
    expect send("cy", "JOIN  Kerman Cy\r").contains("cy sits down. At the table: cy.\n")
    expect join("bo").contains("bo sits down. At the table: ann, bo.\n")
    expect receive("ann") == "bo sits down. At the table: ann, bo.\n"

    close("bo")
    expect receive("ann") == "bo leaves. At the table: ann.\n"
    expect receive("cy") == ""
  })
}

test "a badly written join or resume is explained, and can be tried again" with scenarios {
  with_server(() => {
    expect send_first("new", "join yazd") == "Sorry. Write it as: join TABLE NAME\n"
    expect send("new", "resume yazd") == "Sorry. Write it as: resume TABLE KEY\n"
    for line in ["resume y@zd 0", "join yazd abcdefghijklm"] {
      expect send("new", line) == "Sorry. A name is 1 to 12 letters or digits.\n"
    }

    expect send("new", "join yazd abcdefghijkl").starts_with("abcdefghijkl sits down.")
  })
}

test "of six players who join at once, four get a seat" with scenarios {
  with_server(() => {
    replies = simulate(only: [], () => tasks.map_index(6, i => join("p{i}")))
    expect replies.count(reply => reply.contains("sits down")) == 4
    expect replies.count(reply => reply.ends_with("Sorry. That table is full.\n")) == 2
  })
}

test "a game needs two players, and takes no more once it has begun" with scenarios {
  with_server(() => {
    expect send("cy", "start").ends_with("Sorry. Take a seat first: join TABLE NAME\n")
    _ = send("cy", "join kerman cy")
    expect send("cy", "start") == too_few
    expect send("cy", "pass") == "Sorry. No game is under way.\n"

    seat_both()
    expect send("ann", "start").contains("Your turn, ann.")
    _ = receive("bo")
    expect send("bo", "start") == "Sorry. That table's game has begun.\n"
    expect join("dara").ends_with("Sorry. That table's game has begun.\n")
  })
}

test "any seated person can invite or dismiss a computer player, between games" with scenarios {
  with_server(() => {
    _ = join("ann")
    for line in ["invite", "invite zal", "invite zal clever", "invite zal easy now"] {
      expect send("ann", line) == "Sorry. Write it as: invite NAME easy, or: invite NAME hard\n"
    }

    expect send("ann", "dismiss\ndismiss a b") == "Sorry. Write it as: dismiss NAME\n".repeat(2)
    expect send("ann", "invite z@l easy") == "Sorry. A name is 1 to 12 letters or digits.\n"
    expect send("ann", "invite anna hard") == name_taken
    expect send("ann", "INVITE Zal HARD") == "zal sits down. At the table: ann, zal (hard).\n"
    expect join("bo").contains("bo sits down. At the table: ann, zal (hard), bo.\n")
    _ = receive("ann")
    for name in ["ann", "bo", "za", "zale", "z@l"] {
      expect send("bo", "dismiss {name}") == "Sorry. No computer player has that name.\n"
    }

    expect send("bo", "dismiss zal") == "zal leaves. At the table: ann, bo.\n"
    expect receive("ann") == "zal leaves. At the table: ann, bo.\n"

    _ = send("ann", "start")
    both = "invite zal easy\ndismiss zal"
    expect send("ann", both) == "Sorry. That table's game has begun.\n".repeat(2)
    expect send_first("cy", both) == "Sorry. Take a seat first: join TABLE NAME\n".repeat(2)
  })
}

test "at a full table, the computer player in the latest seat makes way" with scenarios {
  with_server(() => {
    _ = join("ann")
    _ = send("ann", "invite zal hard\ninvite rostam easy\ninvite sam hard")
    expect send("ann", "invite kay easy") == "Sorry. That table is full.\n"
    expect send_first("samira", "join yazd samira") == name_taken
    expect receive("ann") == ""

    expect send_first("bo", "join yazd bo").starts_with("bo sits down.")
    expect receive("ann").lines() == [
      "sam leaves. At the table: ann, zal (hard), rostam (easy).",
      "bo sits down. At the table: ann, zal (hard), rostam (easy), bo.",
    ]

    _ = join("cy")
    _ = join("dara")
    expect send_first("eve", "join yazd eve") == "Sorry. That table is full.\n"
    expect receive("ann").lines() == [
      "rostam leaves. At the table: ann, zal (hard), bo.",
      "cy sits down. At the table: ann, zal (hard), bo, cy.",
      "zal leaves. At the table: ann, bo, cy.",
      "dara sits down. At the table: ann, bo, cy, dara.",
    ]
  })
}

test "people who join while computer players are being invited all get a seat" with scenarios {
  with_server(() => {
    _ = join("ann")
    connections = ["ann", "bo", "cy", "dara"]
    lines = [
      "invite zal easy\ninvite sam hard\ndismiss zal\ninvite kay hard\ninvite tus easy",
      "join yazd bo",
      "join yazd cy",
      "join yazd dara",
    ]
    _ = simulate(only: [], () => tasks.map_index(4, i => send(connections[i], lines[i])))
    _ = receive("ann")
    seated = send("ann", "look")
    expect connections.all(name => seated.contains(name)) and not seated.contains("(")
  })
}
