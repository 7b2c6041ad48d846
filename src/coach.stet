// The coach, who looks ahead to the end of the act whatever the computer's level.
import ./act { Act, Deal, Move, Troupe }
import ./best_play { Game, game_of }
import ./duel { Duel, Player, player_in }
import ./rival { Level }

// A move that gives the mover the greatest lead at the act's end, if both sides go on playing best.
// Of equals, it has the lowest card number, and then the leftmost puppet.
pub fn best_move(act: Act) -> Move {
  require not act.is_over()

  claim act.is_legal(result) and game_of(act).is_best(result)

  proof best_play.the_act_agrees(act)
  rival.first_best(act, rival.legal_moves(act), Level.perfect.turns_ahead)
}

// The mover's lead at the act's end, if both sides play best.
fn best_lead(act: Act) -> Int {
  claim result == game_of(act).best_lead()

  rival.outlook(act, Level.perfect.turns_ahead)
}

// Best play to the end of the act, and the duel as that would leave it.
pub data Hint { moves: List<Move>, ending: Duel }

pub fn hint(duel: Duel) -> Hint {
  spec start = game_of(duel.act)
  claim every at, move in result.moves { start.after_all(result.moves[..at]).is_best(move) }
  claim game_of(result.ending.act) == start.after_all(result.moves)
  claim result.ending.act.is_over() and result.ending.first_act == duel.first_act
  claim result.ending.act.lead(duel.act.turn()) == start.best_lead()

  var moves = List<Move>(), ending = copy duel
  while not ending.act.is_over() {
    invariant every at, move in moves { start.after_all(moves[..at]).is_best(move) }
    invariant game_of(ending.act) == start.after_all(moves) and ending.first_act == duel.first_act
    invariant game_of(ending.act).best_lead_of(start.mover) == start.best_lead()

    move = best_move(ending.act)
    proof best_play.the_move_agrees(ending.act, move)
    ending.play(move) catch _ { panic("a legal move is never refused") }
    moves.push(move)
  }

  proof best_play.the_act_agrees(ending.act)
  Hint { moves, ending }
}

// A move that gave something away. The amount is the best move's final lead minus its own.
pub data Slip { act_number: Int, turn: Int, troupe: Troupe, played: Move, best: Move, amount: Int }

pub fn Slip.player(self) -> Player { player_in(@act_number, @troupe) }

pub fn given_away(slips: [Slip], player: Player) -> Int {
  slips.sum(slip => if slip.player() == player { slip.amount } else { 0 })
}

// All of a duel's slips, in the order they were made.
pub fn review(duel: Duel) -> List<Slip> {
  require duel.is_over()

  slips_in(1, duel.deal, duel.first_moves) + slips_in(2, duel.deal, duel.moves)
}

fn slips_in(act_number: Int, deal: Deal, moves: [Move]) -> List<Slip> {
  var slips = List<Slip>(), act = Act.new(deal), within_reach = best_lead(act)
  for at, played in moves {
    after = act.after(played) catch _ { panic("a move that was played is legal") }
    kept = -best_lead(after)
    if kept < within_reach {
      best = best_move(act)
      amount = within_reach - kept
      slips.push(Slip { act_number, turn: at + 1, troupe: act.turn(), played, best, amount })
    }

    act = after
    within_reach = -kept
  }

  slips
}
