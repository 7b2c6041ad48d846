// Puts what the coach finds into English.
import ./act { Deal, Move }
import ./coach { Hint, Slip, given_away }
import ./duel { Duel, Player }
import ./puppets { name_of }

// `names` has player one's and then player two's.
pub fn hint(duel: Duel, found: Hint, names: [Text; 2]) -> List<Text> {
  mover = duel.act.turn()
  moves = found.moves.map(move => as_typed(move, duel.deal))
  lead = standing(found.ending.act.lead(mover))
  var lines: List<Text> = [
    "Best for {mover.title}: {moves[0]}. With best play, {mover.title} ends this act {lead}.",
    "  try {moves.join(", ")}",
  ]
  if found.ending.is_over() {
    lines.push(match found.ending.leader() {
      some(winner) => "Then the duel goes to {names[Int(winner)]}."
      none => "Then the duel is a draw."
    })
  }

  lines
}

fn as_typed(move: Move, deal: Deal) -> Text {
  match move {
    :give(card, seat) => "{deal.number_of(card)} {name_of(seat)}"
    :burn(card) => "burn {deal.number_of(card)}"
  }
}

fn standing(lead: Int) -> Text {
  if lead > 0 { "{lead} ahead" } else if lead < 0 { "{-lead} behind" } else { "level" }
}

pub fn review(slips: [Slip], names: [Text; 2]) -> List<Text> {
  var lines: List<Text> = [
    if slips.is_empty() { "Nobody gave anything away." } else { "Where the duel turned:" },
  ]
  for slip in slips {
    name = names[Int(slip.player())]
    lines.push("  Act {slip.act_number}, turn {slip.turn}: {name} gave away {slip.amount}.")
    lines.push(match slip.played {
      :give(card, seat) => "    {slip.troupe.title} gave {name_of(seat)} \"{card.words}.\""
      :burn(card) => "    {slip.troupe.title} burned \"{card.words}.\""
    })

    lines.push(match slip.best {
      :give(card, seat) => "    Best was to give {name_of(seat)} \"{card.words}.\""
      :burn(card) => "    Best was to burn \"{card.words}.\""
    })
  }

  sums = Player.all.map(player => "{names[Int(player)]} {given_away(slips, player)}")
  lines.push("Given away: {sums.join(", ")}.")
  lines
}
