import random
import ./act { Deal, hand_size }
import ./plain_act { PlainAct }
import ./puppets { seat_count }

const whole_act = 2 * hand_size

// Whether the mover can count on this lead at the act's end, after this move.
fn secures(act: Act, move: Move, lead: Int) -> Bool {
  not PlainAct.of(act.after(move)).can_lead_by(1 - lead, whole_act)
}

// From the lowest card number, and then from the leftmost puppet.
fn moves_in_order(deal: Deal, act: Act) -> List<Move> {
  var moves = List<Move>()
  for card in deal.hand(act.turn()) {
    for seat in 0..seat_count { moves.push(:give(card, seat)) }
    moves.push(:burn(card))
  }

  moves.filter(move => act.is_legal(move))
}

test "each move of a hint is the first of the best, and they reach the lead that's guaranteed" {
  seed = each(0..100)
  var duel = Duel.new(Deal.shuffled(seed)), rng = random.new(seed)
  while not duel.act.is_over() {
    found = hint(duel)
    var act = copy duel.act
    for move in found.moves {
      lead = PlainAct.of(act).best_lead(whole_act)
      expect moves_in_order(duel.deal, act).first_where(other => secures(act, other, lead)) == move
      act.play(move)
    }

    expect act.is_over() and act == found.ending.act
    expect act.lead(duel.act.turn()) == PlainAct.of(duel.act).best_lead(whole_act)
    duel.play(rng.choice(moves_in_order(duel.deal, duel.act)) else panic("stuck"))
  }
}
