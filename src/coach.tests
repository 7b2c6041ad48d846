import random
import ./act { Deal, hand_size }
import ./model { Model }
import ./puppets { seat_count }

// The mover's lead at the act's end, if this move is followed by best play.
fn worth(act: Act, move: Move) -> Int { -Model.of(act.after(move)).best_lead(2 * hand_size) }

// From the lowest card number, and then from the leftmost puppet.
fn moves_in_order(deal: Deal, act: Act) -> List<Move> {
  var moves = List<Move>()
  for card in deal.hand(act.turn()) {
    for seat in 0..seat_count { moves.push(:give(card, seat)) }
    moves.push(:burn(card))
  }

  moves.filter(move => act.is_legal(move))
}

test "each move of a hint is the first of the best, and they reach the lead that's guaranteed" {
  seed = each(0..100)
  var duel = Duel.new(Deal.shuffled(seed)), rng = random.new(seed)
  while not duel.act.is_over() {
    found = hint(duel)
    var act = copy duel.act
    for move in found.moves {
      moves = moves_in_order(duel.deal, act)
      worths = moves.map(other => worth(act, other))
      expect worths.find_where(lead => lead == worths.max()) == moves.find(move)
      act.play(move)
    }

    expect act.is_over() and act == found.ending.act
    expect act.lead(duel.act.turn()) == worth(duel.act, found.moves[0])
    duel.play(rng.choice(moves_in_order(duel.deal, duel.act)) else panic("stuck"))
  }
}
