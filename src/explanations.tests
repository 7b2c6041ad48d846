import random
import ./arguments { Deduction, found_by }
import ./cards { Card }
import ./conflicts
import ./helpers { ada, bo, cy, eli, fay, honest, lying, says, stage_with }
import ./narration
import ./puppets { Seat, seat_count }
import ./reader { expect_clash, expect_no_clash, read_argument }
import ./shortest { fewest_to_clash, fewest_to_find, steps_in }

// An act has only eight cards, and the search for the smallest conflict relies on there being few.
type Offers = List<(Seat, Card)> where it.size <= 40

test "every forced nose and every refusal has a sound argument" (offers: Offers) {
  var stage = Stage.new(), known = List<Fact>(), argument = List<Deduction>()
  for (speaker, card) in offers {
    if not card.fits(speaker) { continue }
    statement = says(speaker, card)
    if stage.add(statement) {
      deductions = explain_forced(stage, known)
      expect_no_clash(deductions, stage.statements, edit known)
      expect read_argument(narration.narrate(deductions)) == deductions
      argument.append(deductions)
      for seat in 0..seat_count {
        expect known.first_where(fact => fact.seat == seat)?.nose == stage.verdict(seat)
      }
    } else {
      culprits = conflicts.culprits(stage.statements + [statement])
      deductions = explain_conflict(culprits)
      expect_clash(deductions, culprits)
      expect read_argument(narration.narrate(deductions)) == deductions
    }
  }

  // The steps behind one nose stand by themselves.
  for fact in known {
    var found = List<Fact>()
    deductions = explain_nose(stage, argument, fact)
    expect_no_clash(deductions, stage.statements, edit found)
    expect found.has(fact)
  }
}

fn printed_steps(deductions: [Deduction]) -> Int { steps_in(narration.narrate(deductions)).size }

test "with any counting cards, every argument is as short as can be, and each why is sound" (
  seed: Int,
) {
  var rng = random.new(seed), deck = Card.all.filter(card => not card.is_counting())
  var counting = Card.all.filter(card => card.is_counting())
  rng.shuffle(edit deck)
  rng.shuffle(edit counting)
  for count in 0..=counting.size {
    var hands = deck[..8 - count] + counting[..count]
    rng.shuffle(edit hands)
    expect_shortest_arguments(hands, edit rng)
  }
}

// Offers each card to a random puppet.
fn expect_shortest_arguments(hands: [Card], edit rng: random.Rng) {
  var stage = Stage.new(), argument = List<Deduction>()
  for card in hands {
    speaker = rng.below(seat_count)
    if not card.fits(speaker) { continue }
    if not stage.add(says(speaker, card)) {
      culprits = conflicts.culprits(stage.statements + [says(speaker, card)])
      expect printed_steps(explain_conflict(culprits)) == fewest_to_clash(culprits)
      continue
    }

    before = found_by(argument)
    deductions = explain_forced(stage, before)
    argument.extend(deductions)
    expect printed_steps(deductions) == fewest_to_find(found_by(argument), stage.statements, before)
    for fact in found_by(argument) {
      why = explain_nose(stage, argument, fact)
      expect printed_steps(why) == fewest_to_find([fact], stage.statements, [])
      first_given = part_behind(argument, fact, proof_only(stage.statements))
      expect why == first_given or printed_steps(why) < printed_steps(first_given)
      var found = List<Fact>()
      expect_no_clash(read_argument(narration.narrate(why)), stage.statements, edit found)
      expect found.has(fact)
    }
  }
}

test "an easy step is passed over if it leads away from a count" {
  stage = stage_with([
    says(cy, :some_lie),
    says(eli, :most_lie),
    says(eli, :half_lie),
    says(bo, :both_lie),
  ])
  deductions = explain_forced(stage, [honest(ada), lying(eli), honest(fay)])
  expect deductions is [:infer([_], _, _), :infer([_, _], _, _)]
}

test "why counts a card that came after the nose was found, if that's shorter" {
  var stage = stage_with([says(ada, :half_lie), says(ada, :all_right_lie)])
  argument = explain_forced(stage, [])
  expect printed_steps(argument) == 4 and explain_nose(stage, argument, lying(ada)) == argument
  expect stage.add(says(ada, :most_lie))
  expect explain_nose(stage, argument, lying(ada)) is [:refute(_, [:clash([_, _], _)])]
}

test "a nose that's already explained is built on, and not explained again" {
  stage = stage_with([says(bo, :trio_lies), says(ada, :right_lies)])
  expect explain_forced(stage, [lying(bo)])
    == [:infer([says(ada, :right_lies)], [lying(bo)], [honest(ada)])]
}

test "a step leaves out the noses that it doesn't need" {
  stage = stage_with([says(bo, :matches_left), says(cy, :trio_lies), says(cy, :left_lies)])
  expect explain_forced(stage, [honest(ada), lying(cy)])
    == [:infer([says(cy, :left_lies)], [lying(cy)], [honest(bo)])]
}
