// Proves that nobody can learn a night's frost before it falls. Nothing calls this code.
// Each proof takes two games that differ only in their frosts, and shows that they look the same.
// If Game gets another public method, or another module turns a Game into text, add it here.
import ./board
import ./command { Name }
import ./computer { Level }
import ./game { Event, Game, Move, differ_only_in_frost }
import ./narration
import ./players { Player }
import ./refusal { Refusal }

pub proof fn questions_keep_the_secret(one: Game, other: Game, third: Game) {
  require differ_only_in_frost(one, other)

  claim one.forecast() == other.forecast()
  claim one.heat_ahead() == other.heat_ahead()
  claim one.leaders() == other.leaders()
  claim one.steward_move() == other.steward_move()
  claim one.as_announced() == other.as_announced()

  // These compare two positions, and the frosts of neither make any difference.
  claim one.has_night_fallen_since(third) == other.has_night_fallen_since(third)
  claim third.has_night_fallen_since(one) == third.has_night_fallen_since(other)
  claim one.has_second_market_opened_since(third) == other.has_second_market_opened_since(third)
  claim third.has_second_market_opened_since(one) == third.has_second_market_opened_since(other)
}

// A computer player's move depends on no frost, sky, supply or heat that's still to be announced.
pub proof fn computers_know_no_more(one: Game, other: Game, level: Level) {
  require game.look_the_same(one, other) and game.is_under_way(one) and game.is_under_way(other)

  claim computer.choose(level, one) == computer.choose(level, other)
}

pub proof fn text_keeps_the_secret(one: Game, other: Game, names: [Name], event: Event) {
  require differ_only_in_frost(one, other)

  claim board.draw(one, names) == board.draw(other, names)
  claim narration.prompt(one, names) == narration.prompt(other, names)
  claim narration.describe(event, one, names) == narration.describe(event, other, names)
  claim narration.describe_ending(one, names) == narration.describe_ending(other, names)
}

type Outcome = accepted(List<Event>) | refused(Refusal)

fn outcome_of(edit current: Game, player: Player, move: Move) -> Outcome {
  proved require game.is_playable(current)

  events = current.play(player, move) catch why { return :refused(why) }
  :accepted(events)
}

// A move has the same events or the same refusal in both games, and leaves them as alike as they
// were. The only exception is a move that ends a day whose frosts differ: that night has fallen.
pub fn moves_keep_the_secret(
  edit one: Game,
  edit other: Game,
  player: Player,
  move: Move,
) -> ProofOnly<Bool> fails nothing {
  proved require differ_only_in_frost(one, other)
    and game.is_playable(one)
    and game.is_playable(other)
  claim result

  spec is_tonight_different = game.frost_tonight(one) != game.frost_tonight(other)
  phase = one.phase
  outcome = outcome_of(edit one, player, move)
  other_outcome = outcome_of(edit other, player, move)
  prove (outcome is :refused(_)) == (other_outcome is :refused(_))
  prove if outcome is :refused(_) { outcome == other_outcome }
  prove (one.phase == phase) == (other.phase == phase)
  spec is_same_night = one.phase == phase or not is_tonight_different
  prove every at, stack in one.pit.stacks { stack == other.pit.stacks[at] }
  prove one.pit == other.pit
  prove one.phase == other.phase
  prove one.workers == other.workers and one.buyers == other.buyers
  prove one.turn == other.turn
  prove one.coins == other.coins
  prove one.yard.walls == other.yard.walls
  prove if is_same_night { one.yard.ponds == other.yard.ponds }
  prove if is_same_night { one.yard == other.yard }
  prove if is_same_night { differ_only_in_frost(one, other) }
  prove if is_same_night { outcome == other_outcome }
  proof_only(
    (outcome == other_outcome and differ_only_in_frost(one, other))
      or (is_tonight_different and one.phase != phase and other.phase != phase)
  )
}
