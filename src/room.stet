// One table of players. The code calls it a room, since `table` is a word of the language.
// Nothing here does any input or output: what the players should be told goes into a list.
// This file has a room's state and what always holds of it. Its methods are in the parts.
part room/seating, room/turns, room/automatic, room/timing, room/presence
part room/undo, room/display, room/terms

import ./board
import ./command { Name }
import ./computer { Level }
import ./game { Game, Move, Phase }
import ./labels
import ./narration
import ./players { Player, PlayerCount, max_players }
import ./refusal { Refusal }
import ./seat_key { SeatKey }
import ./weather { Year }

// Identifies one connection. It's never used for another.
pub type ClientId = distinct Int

pub data Message { to: ClientId, text: Text }

// How a game ended, in the words that its table was told, and the keys of the people who played it.
pub data Ending { text: Text, keys: List<SeatKey> }

// During a game, a seat's position is its player's number.
pub type Room {
  seats: List<Seat> = [],
  game: Game? = none,
  last_move: LastMove = :final,
  round_shown: Phase? = none,  // the round of this game in which everyone last got the board
  clock: TurnClock = :no_game,
  pub readonly deserted_since: MonotonicTime? = none,
  ending: Ending? = none,  // of the game that has just ended, until it's taken
}
  claim if @game is some(current) { game.is_playable(current) and current.players == @seats.size }
  claim @seats.size <= 4
  claim if @game is none { @last_move is :final and @clock is :no_game }
  // Only an earlier position of the game that's under way can be gone back to.
  claim if @last_move is :revocable(before) {
    @game is some(current)
      and game.is_under_way(before)
      and before.players == current.players
      and game.moves_left(before) > game.moves_left(current)
  }
  // Computer players never have a table to themselves.
  claim @seats.is_empty() or @seats.any(seat => seat.occupant is :person(_))
  // A game only waits for a person who isn't away, and their clock then runs.
  claim every pub method {
    if waits_fairly(old self) { waits_fairly(self) }
  }
  // Coming, going and looking neither add time to a turn nor take any away. `resume` claims this
  // and the next for itself, with an exception for a turn that ran out in a deserted game.
  claim every pub method except [start, play, undo, quit, enforce_deadline, resume] {
    old @clock is not :running(_) or @clock == old @clock
  }
  // Nor does anything else: a running clock is only set again once the game has changed.
  claim every pub method except [resume] {
    if @game == old @game and old @clock is :running(_) {
      @clock is not :running(_) or @clock == old @clock
    }
  }
  // Nobody moves for a person unless they're away, which takes quitting or running out of time.
  claim every pub method except [play, quit, enforce_deadline] {
    before Room.make_move(_, _, mover, _) { is_automatic(old self, mover) }
  }
  claim every pub method except [quit, enforce_deadline] {
    if waits_fairly(old self) {
      every player in 0..@seats.size { not is_away(self, player) or is_away(old self, player) }
    }
  }
  // A game only changes by a move or by taking one back, and nobody loses their place in it.
  claim every pub method except [undo] {
    if waits_fairly(old self) and old @game is not none {
      @game == old @game or Room.make_move called
    }
  }
  claim every pub method {
    if old @game is not none and @game is not none {
      @seats.size == (old @seats).size and every player, seat in @seats {
        seat.name == (old @seats)[player].name and seat.occupant == (old @seats)[player].occupant
      }
    }
  }
  // Only the steward's move, or a person's, makes it too late to take one back.
  claim every pub method except [play, undo] {
    if @game is not none {
      @last_move == if has_moved_for_person(old self) { :final } else { old @last_move }
    }
  }
  // Each `undo` lowers this limit and nothing raises it, so they can't keep a game going for ever.
  claim every pub method {
    if old @game is not none { undos_left(self) <= undos_left(old self) }
  }
  // A night that has fallen, and shown its frost, is never still to come.
  claim every pub method {
    if old @game is some(was) and @game is some(current) {
      game.nights_fallen(current) >= game.nights_fallen(was)
    }
  }
  // Each market shows a heat as it opens, and no game goes back past more than one.
  claim every pub method {
    if old @game is some(was) and @game is some(current) {
      not game.is_two_markets_ahead(was, current)
    }
  }
  // A game that everyone is cut off from stays as they left it, and the wait for them is timed from
  // when the last one went. `resume` ends that wait, and then may restart a paused game.
  claim every pub method except [resume] {
    if is_deserted(old self) {
      is_left_as_it_was(old self, self)
        and (not is_deserted(self) or @deserted_since == old @deserted_since)
    }
  }
  // No move is made in a game that is left paused. `play` says the same of computer players.
  claim every pub method except [play] {
    if waits_fairly(old self) and is_paused(self) { Room.make_move never called }
  }
  claim every pub method {
    if knows_if_deserted(old self) { knows_if_deserted(self) }
  }
  // Whenever a game leaves the table, there's an ending for just its players. Nothing else makes
  // one.
  claim every pub method except [take_ending] {
    if old @game is not none and @game is none {
      @ending is some(ending) and is_for_players_of(old self, ending)
    } else if waits_fairly(old self) {
      @ending == old @ending
    }
  }

pub fn Room.new() -> Room {
  claim waits_fairly(result) and knows_if_deserted(result)

  Room {}
}
