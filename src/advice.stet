// Puts what the coach finds into English.
import ./act { Deal, Move }
import ./coach { Hint, Slip, given_away }
import ./duel { Duel, Player, Turn }
import ./lineup { Lineup }
import ./puppets { name_of }
import ./wording

pub fn hint(duel: Duel, found: Hint, lineup: Lineup) -> List<Text> {
  mover = duel.act.turn()
  moves = found.moves.map(move => as_typed(move, duel.deal))
  lead = standing(found.ending.act.lead(mover))
  var lines: List<Text> = [
    "Best for {mover.title}: {moves[0]}. With best play, {mover.title} ends this act {lead}.",
    "  try {moves.join(", ")}",
  ]
  if found.ending.is_over() {
    lines.push(match found.ending.leader() {
      some(winner) => "Then the duel goes to {lineup.name_of(winner)}."
      none => "Then the duel is a draw."
    })
  }

  lines
}

fn as_typed(move: Move, deal: Deal) -> Text {
  match move {
    :give(card, seat) => "{deal.number_of(card)} {name_of(seat)}"
    :burn(card) => "burn {deal.number_of(card)}"
  }
}

fn standing(lead: Int) -> Text {
  if lead > 0 { "{lead} ahead" } else if lead < 0 { "{-lead} behind" } else { "level" }
}

pub fn review(slips: [Slip], hinted_turns: [Turn], lineup: Lineup) -> List<Text> {
  var lines: List<Text> = [
    if slips.is_empty() { "Nobody gave anything away." } else { "Where the duel turned:" },
  ]
  for slip in slips {
    turn = slip.turn
    name = lineup.name_of(turn.player())
    lines.push("  Act {turn.act_number}, turn {turn.number}: {name} gave away {slip.amount}.")
    lines.push("    {turn.troupe.title} {wording.action(slip.played, :past)}")
    lines.push("    Best was {wording.action(slip.best, :infinitive)}")
  }

  sums = Player.all.map(player => "{lineup.name_of(player)} {given_away(slips, player)}")
  lines.push("Given away: {sums.join(", ")}.")
  if not hinted_turns.is_empty() { lines.push(count_of_hints(hinted_turns, lineup)) }
  lines
}

fn count_of_hints(hinted_turns: [Turn], lineup: Lineup) -> Text {
  counts = lineup.people().map(player => {
    "{lineup.name_of(player)} {hinted_turns.count(turn => turn.player() == player)}"
  })

  "Turns with a hint: {counts.join(", ")}."
}
