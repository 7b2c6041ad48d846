// The computer as a player. It only proposes moves, which are refereed like anyone else's.
import random
import ./act { Act, Move, hand_size }
import ./lookahead

pub table Level | turns_ahead: Int {
  easy          | 1
  normal        | 2
  hard          | 4
  perfect       | 2 * hand_size
}

// A move that gives the best lead in points, if both sides play well for as far as it looks.
// The seed decides between equals.
pub fn choose(act: Act, level: Level, seed: Int) -> Move {
  require not act.is_over()

  claim act.is_legal(result)

  var moves = act.legal_moves(), rng = random.stream(seed, act.cards_left())
  rng.shuffle(edit moves)
  lookahead.first_best(act, moves, level.turns_ahead)
}
