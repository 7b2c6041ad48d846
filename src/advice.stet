// Puts what the coach finds into English.
import ./act { Deal, Move }
import ./coach { Hint }
import ./duel { Duel }
import ./puppets { name_of }

// `names` has player one's and then player two's.
pub fn hint(duel: Duel, found: Hint, names: [Text; 2]) -> List<Text> {
  mover = duel.act.turn()
  moves = found.moves.map(move => as_typed(move, duel.deal))
  lead = standing(found.ending.act.lead(mover))
  var lines: List<Text> = [
    "Best for {mover.title}: {moves[0]}. With best play, {mover.title} ends this act {lead}.",
    "  try {moves.join(", ")}",
  ]
  if found.ending.is_over() {
    lines.push(match found.ending.leader() {
      some(winner) => "Then the duel goes to {names[Int(winner)]}."
      none => "Then the duel is a draw."
    })
  }

  lines
}

fn as_typed(move: Move, deal: Deal) -> Text {
  match move {
    :give(card, seat) => "{deal.number_of(card)} {name_of(seat)}"
    :burn(card) => "burn {deal.number_of(card)}"
  }
}

fn standing(lead: Int) -> Text {
  if lead > 0 { "{lead} ahead" } else if lead < 0 { "{-lead} behind" } else { "level" }
}
