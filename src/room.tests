import ./fixtures { busy_move, movers_in, steady_year }
import ./weather { Frost }

type Step = join | start | move | pass | disconnect | resume | quit | look | stall | undo

const names: List<Name> = ["ann", "bob", "cy", "dara"]

// Each player's client has their number, and their key is their name.
fn Room.take_step(
  edit self,
  edit mail: List<Message>,
  who: Player,
  step: Step,
  now: MonotonicTime,
) {
  client = ClientId(who)
  is_seated = @seats.any(seat => seat.client == client)
  match step {
    :join if not is_seated => @join(edit mail, client, names[who], SeatKey(names[who]))
    :resume if not is_seated => _ = @resume(edit mail, client, SeatKey(names[who]), now)
    :stall => @enforce_deadline(edit mail, now)
    :start if is_seated => @start(edit mail, steady_year(6), now)
    :disconnect if is_seated => @disconnect(edit mail, client, now)
    :quit if is_seated => @quit(edit mail, client, now)
    :look if is_seated => @mark_present(edit mail, client, now)
    :move | :pass if is_seated => {
      @mark_present(edit mail, client, now)
      move: Move = if step is :move and @game is some(current) { busy_move(current) } else { :pass }
      @play(edit mail, client, move, now)
    }
    :undo if is_seated => {
      @mark_present(edit mail, client, now)
      @undo(edit mail, client, now)
    }
    else => {}
  }
}

// Starts a game for three, and has them make some moves.
fn room_after(moves: Int, now: MonotonicTime) -> Room {
  var room = Room.new(), mail = List<Message>()
  for who in 0..3 { room.take_step(edit mail, who, :join, now) }
  room.take_step(edit mail, 0, :start, now)
  room.play_on(moves, now)
  room
}

fn Room.play_on(edit self, moves: Int, now: MonotonicTime) {
  var mail = List<Message>()
  for _ in 0..moves { @take_step(edit mail, @game?.turn else return, :move, now) }
}

// The busy players' game lasts this many moves.
const whole_game = 74

type MoveCount = Int where 0 <= it < whole_game

expect room_after(whole_game - 1, Clock.monotonic()).game?.phase == :summer(:late_july)
expect room_after(whole_game, Clock.monotonic()).game is none

test "however players come and go, a game only waits for one who is here, and not for ever" (
  head_start: MoveCount,
  steps: List<(Player, Step)>,
) {
  var room = Room.new(), now = Clock.monotonic(), mail = List<Message>(), has_run_out = false
  opening: List<(Player, Step)> = [(0, :join), (1, :join), (2, :join), (0, :start)]
  for at, (who, step) in opening + steps {
    if at == opening.size { room.play_on(head_start, now) }
    if step is :stall { now += turn_time }
    mail.clear()
    room.take_step(edit mail, who, step, now) catch _ {}
    expect mail.all(message => room.seats.any(seat => seat.client == message.to))

    is_deserted = room.seats.all(seat => seat.client is none)
    has_run_out = is_deserted and (has_run_out or step is :stall)
    if room.game is some(current) and not room.seats.all(seat => seat.is_away) {
      expect not room.seats[current.turn].is_away and not room.is_overdue(now)
      expect room.clock.has_run_out(now) == has_run_out and room.clock.has_run_out(now + turn_time)
      expect room.is_overdue(now + turn_time) == not is_deserted
    } else {
      expect room.clock == if room.game is none { :no_game } else { :paused }
    }

    if is_deserted { expect room.should_close(now + 15m) }
  }
}

test "whenever two of three players leave, the third can finish the game" {
  var now = Clock.monotonic(), mail = List<Message>()
  var room = room_after(each(0..whole_game), now)
  room.take_step(edit mail, 0, :quit, now)
  room.take_step(edit mail, 1, :disconnect, now)

  var stalls = 0
  while room.game?.turn is some(turn) {
    if turn == 2 {
      room.take_step(edit mail, 2, :move, now)
    } else {
      stalls += 1
      now += 3m
      room.take_step(edit mail, turn, :stall, now)
    }

    expect stalls <= 1  // Only bob's clock has to run out, and only once.
  }

  expect heard_by(2, mail).contains("The game is over")
}

fn heard_by(who: Player, mail: [Message]) -> Text {
  mail.filter(message => message.to == ClientId(who)).map(message => message.text).join("\n")
}

test "however a game ends, it leaves the result that its table heard, for all who played" {
  var now = Clock.monotonic(), mail = List<Message>()
  var room = room_after(whole_game - 1, now)
  last = room.game?.turn else panic("a game is under way")
  room.take_step(edit mail, (last + 1) % 3, :disconnect, now)
  expect room.take_ending() is none

  room.take_step(edit mail, last, each(Step.move, :quit, :stall), now + 3m)
  ending = room.take_ending() else panic("the game has ended")
  expect ending.keys == [SeatKey("ann"), SeatKey("bob"), SeatKey("cy")]
  expect ending.text.starts_with("== The game is over") and ending.text.ends_with(" wins.")
  expect heard_by((last + 2) % 3, mail).contains("\n\n{ending.text}\nAt the table: ")
  expect room.take_ending() is none
}

test "the steward sells for a player who leaves on their turn in summer, and they get the coins" {
  var now = Clock.monotonic(), mail = List<Message>()
  var room = room_after(each(0..whole_game - 3), now)
  before = copy room.game else panic("a game is under way")
  if before.phase is not :summer(_) { return }

  leaver = before.turn
  if each(true, false) {
    room.take_step(edit mail, leaver, :quit, now)
  } else {
    room.take_step(edit mail, leaver, :stall, now + 3m)
  }

  expect heard_by((leaver + 1) % 3, mail).contains("\n{names[leaver]} sells ")
  expect room.game is some(after) and after.coins[leaver] > before.coins[leaver]
}

// Each of these is refused at some point of the game, or out of turn.
const probes: List<Move> = [
  :water(0, 4),
  :water(5, 4),
  :wall(0),
  :cut(0, [0]),
  :straw(0),
  :sell(0),
  :sell(9),
]

// Plays a game until a night falls, and returns all that was said before it. Before each move,
// every player looks, and finds out what would come of other moves, taking one back, leaving and
// coming back.
fn said_before_night(night: Int, year: Year, now: MonotonicTime) -> List<Text> {
  var room = Room.new(), mail = List<Message>(), said = List<Text>()
  for who in 0..3 { room.take_step(edit mail, who, :join, now) }
  room.start(edit mail, year, now)
  while room.game is some(current) and current.phase is :winter(day) and day <= night {
    for who in 0..3 {
      room.look(edit mail, ClientId(who))
      for move in probes {
        var trial = copy room, replies = List<Message>()
        trial.play(edit replies, ClientId(who), move, now) catch why { said.push(why.reason) }
        if trial.game?.phase != :winter(night + 1) { mail.append(replies) }
      }

      var trial = copy room, replies = List<Message>()
      trial.take_step(edit replies, who, :undo, now) catch why { said.push(why.reason) }
      for step in [Step.quit, :disconnect, :resume] {
        trial.take_step(edit replies, who, step, now)
      }

      if trial.game?.phase != :winter(night + 1) { mail.append(replies) }
    }

    room.take_step(edit mail, current.turn, :move, now)
  }

  nightfall = mail.find_last_where(
    message => message.to == ClientId(0) and message.text.contains("Night falls")
  ) else panic("the night has fallen")
  said + mail[..nightfall].map(message => "{Int(message.to)}: {message.text}")
}

test "until a night falls, nothing that a player is told depends on its frost or a later one" {
  night = each(0..4)
  frost: Frost = each(1, 4)
  var other_year = steady_year(6)
  for day in night..5 { other_year.days[day].frost = frost }

  now = Clock.monotonic()
  said = said_before_night(night, steady_year(6), now)
  expect said.any(text => text.contains("Day {night + 1} of 5. Channel"))
  expect said_before_night(night, other_year, now) == said
}

test "an easy player cuts its ponds in order, between a person's moves" {
  var room = Room.new(), now = Clock.monotonic(), mail = List<Message>()
  room.take_step(edit mail, 0, :join, now)
  room.invite(edit mail, "zal", :easy)
  room.start(edit mail, steady_year(6), now)
  for move in [Move.wall(0), :wall(0), :pass, :pass] {
    room.play(edit mail, ClientId(0), move, now)
  }

  heard = heard_by(0, mail)
  expect heard.contains("height 1.\nzal fills pond 1 to depth 3.\n")
  expect heard.contains("height 2.\nzal fills pond 2 to depth 3.\n")
  expect heard.contains("will be clear.\nzal cuts pond 1, and stacks it on a, b, c.\n")
  expect heard.contains("ann passes.\nzal cuts pond 2, and stacks it on d, e, a.\n")
}

type Change = person(Player, Step) | invite(Player, Level) | dismiss(Player)

const computer_names: List<Name> = ["zal", "sam", "kay", "tus"]

fn has_computer_moved(mail: [Message]) -> Bool {
  movers = mail.flat_map(message => movers_in(message.text))
  computer_names.any(name => movers.has(name))
}

test "however people come and go, computer players only play along" (
  level: Level,
  head_start: u8,
  changes: List<Change>,
) {
  var room = Room.new(), now = Clock.monotonic(), mail = List<Message>()
  opening: List<Change> = [
    :person(0, :join),
    :invite(0, level),
    :person(1, :join),
    :invite(1, :easy),
    :person(0, :start),
  ]
  for at, change in opening + changes {
    if at == opening.size { room.play_on(head_start % 64, now) }
    now += if change is :person(_, :stall) { turn_time } else { 1s }
    before = copy room
    mail.clear()
    _ = match change {
      :person(who, step) => room.take_step(edit mail, who, step, now)
      :invite(_, _) if room.seats.is_empty() => {}
      :invite(which, kind) => room.invite(edit mail, computer_names[which], kind)
      :dismiss(which) => room.dismiss(edit mail, computer_names[which])
    } catch _ {}

    people = room.seats.filter(seat => names.has(seat.name))
    is_deserted = people.all(seat => seat.client is none)
    is_paused = people.all(seat => seat.is_away)
    if room.game is some(current) {
      expect names.has(room.seats[current.turn].name)
      expect room.should_close(now + 15m) == is_deserted
      if is_deserted or is_paused { expect room.game == before.game }
      if has_computer_moved(mail) { expect room.clock == :running(now + 3m) }
    } else {
      expect room.should_close(now) == people.is_empty()
    }

    if before.game is not none {
      expect room.seats.filter(seat => seat.is_computer())
        == before.seats.filter(seat => seat.is_computer())
    }
  }
}

test "a computer player makes the same moves against a person as against a computer" {
  level = each(Level.all)
  now = Clock.monotonic()
  heard = [true, false].map(is_person => {
    var room = Room.new(), mail = List<Message>()
    room.take_step(edit mail, 0, :join, now)
    room.invite(edit mail, "zal", level)
    if is_person {
      room.take_step(edit mail, 1, :join, now)
    } else {
      room.invite(edit mail, "bob", :easy)
    }

    room.start(edit mail, steady_year(4), now)
    while room.game is some(current) {
      client = room.seats[current.turn].client else panic("a person has the turn")
      room.play(edit mail, client, computer.choose(:easy, current), now)
    }

    heard_by(0, mail).lines().filter(line => line.starts_with("zal ")).join("\n")
  })

  expect heard[0].contains("zal sells ") and heard[0] == heard[1]
}

test "any move of a game can be taken back, unless it brings a night or the end" {
  var now = Clock.monotonic(), mail = List<Message>()
  var room = room_after(each(0..whole_game), now)
  before = copy room.game else panic("a game is under way")
  client = ClientId(before.turn)
  room.play(edit mail, client, busy_move(before), now)
  heard = heard_by(0, mail)
  if heard.contains("The game is over") {
    expect room.undo(edit mail, client, now) fails :no_game
    room.start(edit mail, steady_year(6), now)
    expect room.undo(edit mail, client, now) fails :nothing_to_undo
  } else if heard.contains("Night falls") {
    expect room.undo(edit mail, client, now) fails :nothing_to_undo
  } else {
    room.undo(edit mail, client, now)
    expect room.game == before

    // The same move is told in the same way, with the board for all if it opens a market again.
    var again = List<Message>()
    room.play(edit again, client, busy_move(before), now)
    expect again == mail[..again.size] and heard_by(0, again) == heard
  }
}

test "a move can't be taken back once a second market has opened" {
  var room = Room.new(), now = Clock.monotonic(), mail = List<Message>()
  room.take_step(edit mail, 0, :join, now)
  room.invite(edit mail, "zal", :easy)
  room.start(edit mail, steady_year(6), now)
  for move in [Move.water(0, 1), :pass, :cut(0, [1]), :pass, :pass, :pass] {
    room.play(edit mail, ClientId(0), move, now)
  }

  // Her block is buried under zal's all through Early May.
  expect room.game?.phase == :winter(4)
  room.play(edit mail, ClientId(0), :pass, now)
  expect room.game?.phase == :summer(:late_may) and room.game?.turn == 0

  before = copy room
  expect room.undo(edit mail, ClientId(0), now + 1m) fails :nothing_to_undo
  expect room == before
}

// A plain model of `undo`, which keeps all that has happened in a game and reads it backwards.
type Happened =
  | typed(by: Player, before: Game)
  | steward(Player)
  | took_back(Player)
  | night
  | market

fn game_to_restore(history: [Happened], who: Player) -> Game? {
  latest = history.size - if history.last() == :market { 2 } else { 1 }
  some(:typed(typist, before)) = history.get(latest) else return none
  is_second_try = history.get(latest - 1) == :took_back(who)
  if typist == who and not is_second_try { before } else { none }
}

// Adds what a listener heard to the history. `typed` is the move that was typed, if there was one.
fn note_news(edit history: List<Happened>, heard: Str, typed: Happened?) {
  var untold = typed
  for line in heard.lines() {
    if line.starts_with("== Night falls") { history.push(:night) }
    if line.contains("buyers come to the dome") { history.push(:market) }
    movers = movers_in(line)
    for who, name in names {
      if line == "{name} takes back a move." { history.push(:took_back(who)) }
      if movers.has(name) { history.push(untold.take() else :steward(who)) }
    }
  }
}

// A step is taken by the player who has the turn, by the last to type a move, or by anyone.
type Action = move_on | take_back | by_anyone(Player, Step)

test "whatever happens in a game, just the moves that the model allows are taken back" (
  people: Player,
  has_computer: Bool,
  head_start: MoveCount,
  actions: List<Action>,
) {
  var room = Room.new(), now = Clock.monotonic(), mail = List<Message>()
  for who in 0..=people { room.take_step(edit mail, who, :join, now) }
  if people == 0 or (has_computer and people < 3) { room.invite(edit mail, "zal", :easy) }
  room.take_step(edit mail, 0, :start, now)

  var history = List<Happened>(), typist: Player = 0
  for action in List.filled(head_start * (people + 1) / 4, Action.move_on) + actions {
    turn = room.game?.turn else return
    (who, step) = match action {
      :move_on => (turn, Step.move)
      :take_back => (typist, Step.undo)
      :by_anyone(anyone, any_step) => (anyone, any_step)
    }

    // Coming back is a step of its own, since it can let the steward move.
    now += if step is :stall { turn_time } else { 1s }
    steps: List<Step> = if step is :move | :pass | :undo { [:look, step] } else { [step] }
    for next in steps {
      before = copy room
      current = before.game else return
      is_connected = room.seats.any(seat => seat.client == ClientId(who))
      mail.clear()
      _ = room.take_step(edit mail, who, next, now) catch _ {}

      if next is :undo and is_connected {
        if game_to_restore(history, who) is some(restored) {
          expect room.game == restored
            and room.clock == :running(now + 3m)
            and room.seats == before.seats
        } else {
          expect room == before and mail.is_empty()
        }
      }

      listener = mail.first()?.to else continue
      typed: Happened? = if next is :move | :pass { :typed(who, current) } else { none }
      if typed is not none { typist = who }
      note_news(edit history, heard_by(Int(listener), mail), typed)
    }
  }
}
