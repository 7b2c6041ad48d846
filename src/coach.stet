// The coach, who looks ahead to the end of the act whatever the computer's level.
import ./act { Act, Move }
import ./duel { Duel }
import ./rival { Level }

// A move that gives the mover the greatest lead at the act's end, if both sides go on playing best.
// Of equals, it has the lowest card number, and then the leftmost puppet.
pub fn best_move(act: Act) -> Move {
  require not act.is_over()

  rival.first_best(act, rival.legal_moves(act), Level.perfect.turns_ahead)
}

// Best play to the end of the act, and the duel as that would leave it.
pub data Hint { moves: List<Move>, ending: Duel }

pub fn hint(duel: Duel) -> Hint {
  var moves = List<Move>(), ending = copy duel
  while not ending.act.is_over() {
    move = best_move(ending.act)
    ending.play(move) catch _ { panic("a legal move is never refused") }
    moves.push(move)
  }

  Hint { moves, ending }
}
