// The coach, who looks ahead to the end of the act: a turn for each card that's left.
import ./act { Act, Deal, Move }
import ./best_play { game_of, opening_of }
import ./duel { Duel, Player, Turn, player_in }
import ./lookahead

// A move that gives the mover the greatest lead at the act's end, if both sides go on playing best.
// Of equals, it has the lowest card number, and then the leftmost puppet.
pub fn best_move(act: Act) -> Move {
  require not act.is_over()

  claim act.is_legal(result) and game_of(act).is_best(result)

  proof best_play.the_act_agrees(act)
  lookahead.first_best(act, act.legal_moves(), act.cards_left())
}

// The mover's lead at the act's end, if both sides play best.
fn best_lead(act: Act) -> Int {
  claim result == game_of(act).best_lead()

  lookahead.outlook(act, act.cards_left())
}

// Best play to the end of the act, and the duel as that would leave it.
pub data Hint { moves: List<Move>, ending: Duel }

pub fn hint(duel: Duel) -> Hint {
  spec start = game_of(duel.act)
  claim every at, move in result.moves { start.after_all(result.moves[..at]).is_best(move) }
  claim game_of(result.ending.act) == start.after_all(result.moves)
  claim result.ending.act.is_over() and result.ending.first_act == duel.first_act
  claim result.ending.act.lead(duel.act.turn()) == start.best_lead()

  var moves = List<Move>(), ending = copy duel
  while not ending.act.is_over() {
    // Each move so far was best in its turn.
    invariant every at, move in moves { start.after_all(moves[..at]).is_best(move) }
    invariant game_of(ending.act) == start.after_all(moves) and ending.first_act == duel.first_act
    invariant game_of(ending.act).best_lead_of(start.mover) == start.best_lead()

    move = best_move(ending.act)
    proof best_play.the_move_agrees(ending.act, move)
    ending.play(move) catch _ { panic("a legal move is never refused") }
    moves.push(move)
  }

  proof best_play.the_act_agrees(ending.act)
  Hint { moves, ending }
}

// A move that gave something away. The amount is the best move's final lead minus its own.
pub data Slip { turn: Turn, played: Move, best: Move, amount: Int }

pub fn given_away(slips: [Slip], player: Player) -> Int {
  claim result == sum_of(slips, player)

  slips.sum(slip => if slip.turn.player() == player { slip.amount } else { 0 })
}

spec fn sum_of(slips: [Slip], player: Player) -> Int {
  slips.sum(slip => if slip.turn.player() == player { slip.amount } else { 0 })
}

// Each slip is a move that was played and gave that much away, and no such move is left out.
spec fn are_the_slips(slips: [Slip], act_number: Int, deal: Deal, moves: [Move]) -> Bool {
  (every slip in slips {
    slip.turn.act_number == act_number and slip.is_true_of(deal, moves)
  })
    and (every at in 1..slips.size { slips[at - 1].turn.number < slips[at].turn.number })
    and every at, move in moves {
      opening_of(deal).after_all(moves[..at]).is_best(move)
        or any slip in slips { slip.turn.number == at + 1 }
    }
}

spec fn Slip.is_true_of(self, deal: Deal, moves: [Move]) -> Bool {
  if not (1 <= @turn.number <= moves.size) { return false }
  game = opening_of(deal).after_all(moves[..@turn.number - 1])
  @played == moves[@turn.number - 1]
    and @turn.troupe == game.mover
    and game.is_best(@best)
    and @amount == game.worth(@best) - game.worth(@played)
    and @amount > 0
}

// All of a duel's slips, in the order they were made.
pub fn review(duel: Duel) -> List<Slip> {
  require duel.is_over()

  claim any split in 0..=result.size {
    are_the_slips(result[..split], 1, duel.deal, duel.first_moves)
      and are_the_slips(result[split..], 2, duel.deal, duel.moves)
  }

  // The winner's margin is what the loser gave away minus what the winner did.
  claim duel.total(:one) - duel.total(:two) == sum_of(result, :two) - sum_of(result, :one)

  first = slips_in(1, duel.deal, duel.first_moves)
  second = slips_in(2, duel.deal, duel.moves)
  prove (first + second)[..first.size] == first and (first + second)[first.size..] == second
  proof best_play.the_act_agrees(duel.act)
  proof if duel.first_act is some(first_act) { best_play.the_act_agrees(first_act) }
  first + second
}

fn slips_in(act_number: Int, deal: Deal, moves: [Move]) -> List<Slip> {
  spec opening = opening_of(deal)
  spec red = player_in(act_number, :red)
  spec blue = player_in(act_number, :blue)
  claim are_the_slips(result, act_number, deal, moves)
  claim opening.after_all(moves).best_lead_of(:red)
    == opening.best_lead() - sum_of(result, red) + sum_of(result, blue)

  var slips = List<Slip>(), act = Act.new(deal), within_reach = best_lead(act)
  for at, played in moves {
    invariant game_of(act) == opening.after_all(moves[..at])
      and within_reach == game_of(act).best_lead()
    invariant are_the_slips(slips, act_number, deal, moves[..at])
    invariant game_of(act).best_lead_of(:red)
      == opening.best_lead() - sum_of(slips, red) + sum_of(slips, blue)

    after = act.after(played) catch _ { panic("a move that was played is legal") }
    proof best_play.the_act_agrees(act)
    proof best_play.the_move_agrees(act, played)
    kept = -best_lead(after)
    if kept < within_reach {
      best = best_move(act)
      amount = within_reach - kept
      turn = Turn { act_number, number: at + 1, troupe: act.turn() }
      slips.push(Slip { turn, played, best, amount })
    }

    act = after
    within_reach = -kept
  }

  slips
}
