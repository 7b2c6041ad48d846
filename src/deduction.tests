import ./cards { Card }
import ./conflicts
import ./helpers { ada, bo, cy, says, stage_with }
import ./narration
import ./puppets { Seat }
import ./reader { check, read_argument }

fn honest(seat: Seat) -> Fact { Fact { seat, nose: :honest } }

fn lying(seat: Seat) -> Fact { Fact { seat, nose: :lying } }

test "every forced nose and every refusal has a sound argument" (offers: List<(Seat, Card)>) {
  var stage = Stage.new(), known = List<Fact>(), argument = List<Step>()
  for (speaker, card) in offers {
    if not card.fits(speaker) { continue }
    statement = says(speaker, card)
    if stage.add(statement) {
      steps = explain_forced(stage, known)
      expect not check(steps, stage.statements, edit known)
      expect read_argument(narration.narrate(steps)) == steps
      argument.append(steps)
      for seat in 0..seat_count {
        expect known.first_where(fact => fact.seat == seat)?.nose == stage.verdict(seat)
      }
    } else {
      culprits = conflicts.culprits(stage.statements + [statement])
      var nothing = List<Fact>()
      steps = explain_conflict(culprits)
      expect check(steps, culprits, edit nothing)
      expect read_argument(narration.narrate(steps)) == steps
    }
  }

  // The steps behind one nose stand by themselves.
  for fact in known {
    var found = List<Fact>()
    steps = steps_behind(argument, fact, proof_only(stage.statements))
    expect not check(steps, stage.statements, edit found)
    expect found.has(fact)
  }
}

// Each way of knowing some noses and not the others.
fn all_states_of_knowledge() -> List<Worlds> {
  var states: List<Worlds> = [worlds.all]
  for seat in 0..seat_count {
    states =
      states.flat_map(known => [known, known.assuming(honest(seat)), known.assuming(lying(seat))])
  }

  states
}

test "each step that any card can ever give says in English just what it means" {
  card = each(Card.all)
  states = all_states_of_knowledge()
  expect states.size == 729
  for speaker in 0..seat_count {
    if not card.fits(speaker) { continue }
    clue = Search.new([says(speaker, card)]).clues[0]
    var steps = List<Step>()
    for known in states {
      if clue.step(known) is some(step) { steps.push_unique(step) }
    }

    expect not steps.is_empty()
    for step in steps { expect read_argument(narration.narrate([step])) == [step] }
  }
}

test "each step that counting cards can ever give says in English just what it means" {
  statements = [Card.most_honest, :most_lie, :half_lie].map(card => says(each(0..seat_count), card))
  states = all_states_of_knowledge()
  groups = groups_to_count(statements)
  expect groups.map(group => group.size) == [2, 2, 2, 3]
  for group in groups {
    clue = Clue.new(group)
    var steps = List<Step>()
    for known in states {
      if clue.step(known) is some(step) { steps.push_unique(step) }
    }

    expect not steps.is_empty()
    for step in steps { expect read_argument(narration.narrate([step])) == [step] }
  }
}

test "a nose that's already explained is built on, and not explained again" {
  stage = stage_with([says(bo, :trio_lies), says(ada, :right_lies)])
  expect explain_forced(stage, [lying(bo)])
    == [:infer([says(ada, :right_lies)], [lying(bo)], [honest(ada)])]
}

test "a step leaves out the noses that it doesn't need" {
  stage = stage_with([says(bo, :matches_left), says(cy, :trio_lies), says(cy, :left_lies)])
  expect explain_forced(stage, [honest(ada), lying(cy)])
    == [:infer([says(cy, :left_lies)], [lying(cy)], [honest(bo)])]
}
