// What the players are shown of a duel as it stands.
import ./act
import ./drawing
import ./duel { Duel }
import ./explained_duel { ExplainedDuel }
import ./explanations
import ./lineup { Lineup }
import ./narration
import ./puppets { Fact, Nose, Seat, name_of }
import ./stage { Stage }
import ./wording

pub fn act_heading(duel: Duel, lineup: Lineup) -> List<Text> {
  red = lineup.name_of(duel.player_of(:red))
  blue = lineup.name_of(duel.player_of(:blue))
  ["=== Act {duel.act_number()} of 2 ===", "Red ({red}) leads against Blue ({blue})."]
}

// The puppets, their statements, the score and the hands, with the mover's last.
pub fn position(duel: Duel, lineup: Lineup) -> List<Text> {
  act = duel.act
  var lines = drawing.row_of_puppets(act.stage)
  if not act.stage.statements.is_empty() {
    lines.push("")
    lines.append(drawing.speeches(act.stage.statements))
  }

  totals = "{lineup.name_of(:one)} {duel.total(:one)}, {lineup.name_of(:two)} {duel.total(:two)}"
  lines.push("")
  lines.push("This act: {wording.score(act)}. In all: {totals}.")
  if act.is_over() { return lines }
  for troupe in [act.turn().rival(), act.turn()] {
    lines.push("{troupe.title}'s cards ({lineup.name_of(duel.player_of(troupe))}):")
    lines.append(drawing.hand(duel.deal, act, troupe))
  }

  lines
}

pub fn prompt(duel: Duel) -> Text {
  mover = duel.act.turn()
  if duel.is_at_interval() {
    "That's the end of act 1. Press Enter to change sides."
  } else if duel.act.hand(mover).all(card => duel.act.can_burn(card)) {
    "No puppet can take any of your cards, {mover.title}. Which will you burn?"
  } else {
    "Your move, {mover.title}?"
  }
}

pub fn outcome(duel: Duel, lineup: Lineup) -> Text {
  match duel.leader() {
    some(winner) => "The curtain falls, and the duel goes to {lineup.name_of(winner)}!"
    none => "The curtain falls on a draw."
  }
}

// The argument for a forced nose, or else a consistent assignment each way.
pub fn why(explained: ExplainedDuel, seat: Seat) -> List<Text> {
  stage = explained.duel.act.stage
  if stage.verdict(seat) is some(nose) {
    fact = Fact { seat, nose }
    argument = explanations.explain_nose(stage, explained.argument, fact)
    return ["Here's why {narration.clause([fact])}:"] + narration.narrate(argument)
  }

  var lines: List<Text> = ["{name_of(seat)} is undecided, since both of these are consistent:"]
  for nose in Nose.all {
    example = stage.example(seat, nose) else panic("an undecided nose can go either way")
    lines.push("  - {narration.clause(puppets.facts_of(example))}.")
  }

  lines
}

pub fn ways(stage: Stage) -> List<Text> {
  all = stage.consistent_assignments()
  count = all.size.with_noun("consistent assignment", "consistent assignments")
  ["{count}, from Ada to Fay (H is honest, L is lying):"] + drawing.assignments(all)
}
