import random
import ./conflicts
import ./helpers { ada, bo, cy, eli, fay, says, stage_with }
import ./narration
import ./puppets { Seat }
import ./reader { check, read_argument }
import ./shortest { fewest_to_clash, fewest_to_find, steps_in }

fn honest(seat: Seat) -> Fact { Fact { seat, nose: :honest } }

fn lying(seat: Seat) -> Fact { Fact { seat, nose: :lying } }

// An act has only eight cards, and the search for the smallest conflict relies on there being few.
type Offers = List<(Seat, Card)> where it.size <= 40

test "every forced nose and every refusal has a sound argument" (offers: Offers) {
  var stage = Stage.new(), known = List<Fact>(), argument = List<Step>()
  for (speaker, card) in offers {
    if not card.fits(speaker) { continue }
    statement = says(speaker, card)
    if stage.add(statement) {
      steps = explain_forced(stage, known)
      expect not check(steps, stage.statements, edit known)
      expect read_argument(narration.narrate(steps)) == steps
      argument.append(steps)
      for seat in 0..seat_count {
        expect known.first_where(fact => fact.seat == seat)?.nose == stage.verdict(seat)
      }
    } else {
      culprits = conflicts.culprits(stage.statements + [statement])
      var nothing = List<Fact>()
      steps = explain_conflict(culprits)
      expect check(steps, culprits, edit nothing)
      expect read_argument(narration.narrate(steps)) == steps
    }
  }

  // The steps behind one nose stand by themselves.
  for fact in known {
    var found = List<Fact>()
    steps = explain_nose(stage, argument, fact)
    expect not check(steps, stage.statements, edit found)
    expect found.has(fact)
  }
}

// Each way of knowing some noses and not the others.
fn all_states_of_knowledge() -> List<Worlds> {
  var states: List<Worlds> = [worlds.all]
  for seat in 0..seat_count {
    states =
      states.flat_map(known => [known, known.assuming(honest(seat)), known.assuming(lying(seat))])
  }

  states
}

test "each step that any card can ever give says in English just what it means" {
  card = each(Card.all)
  states = all_states_of_knowledge()
  expect states.size == 729
  for speaker in 0..seat_count {
    if not card.fits(speaker) { continue }
    clue = Search.new([says(speaker, card)]).clues[0]
    var steps = List<Step>()
    for known in states {
      if clue.step(known) is some(step) { steps.push_unique(step) }
    }

    expect not steps.is_empty()
    for step in steps { expect read_argument(narration.narrate([step])) == [step] }
  }
}

test "each step that counting cards can ever give says in English just what it means" {
  statements = [Card.most_honest, :most_lie, :half_lie].map(card => says(each(0..seat_count), card))
  states = all_states_of_knowledge()
  groups = groups_to_count(statements)
  expect groups.map(group => group.size) == [2, 2, 2, 3]
  for group in groups {
    clue = Clue.new(group)
    var steps = List<Step>()
    for known in states {
      if clue.step(known) is some(step) { steps.push_unique(step) }
    }

    expect not steps.is_empty()
    for step in steps { expect read_argument(narration.narrate([step])) == [step] }
  }
}

// The game's search and the model both take each step as far as it goes. If a nose that's found
// could spoil a later step, an argument that held back might be shorter than any that they try.
test "knowing one more nose never spoils a step" {
  card = each(Card.all)
  for speaker in 0..seat_count {
    if not card.fits(speaker) { continue }
    clue = Clue.new([says(speaker, card)])
    for known in all_states_of_knowledge() {
      for seat in 0..seat_count {
        for more in [known.assuming(honest(seat)), known.assuming(lying(seat))] {
          if more.is_empty() { continue }
          expect left_after(clue, more).is_within(left_after(clue, known))
        }
      }
    }
  }
}

fn left_after(clue: Clue, known: Worlds) -> Worlds {
  match clue.read(known) {
    :nothing_new => known
    :narrows_to(narrowed) => narrowed
    :clashes => Worlds { bits: 0 }
  }
}

fn bullets(steps: [Step]) -> Int { steps_in(narration.narrate(steps)).size }

test "every argument is as short as can be, however many counting cards there are" (seed: Int) {
  var rng = random.new(seed), deck = Card.all.filter(card => not card.is_counting())
  var counting = Card.all.filter(card => card.is_counting())
  rng.shuffle(edit deck)
  rng.shuffle(edit counting)
  for count in 0..=counting.size {
    var hands = deck[..8 - count] + counting[..count]
    rng.shuffle(edit hands)
    expect_shortest_arguments(hands, edit rng)
  }
}

// Offers each card to a random puppet.
fn expect_shortest_arguments(hands: [Card], edit rng: random.Rng) {
  var stage = Stage.new(), argument = List<Step>()
  for card in hands {
    speaker = rng.below(seat_count)
    if not card.fits(speaker) { continue }
    if not stage.add(says(speaker, card)) {
      culprits = conflicts.culprits(stage.statements + [says(speaker, card)])
      expect bullets(explain_conflict(culprits)) == fewest_to_clash(culprits)
      continue
    }

    before = found_by(argument)
    steps = explain_forced(stage, before)
    argument.extend(steps)
    expect bullets(steps) == fewest_to_find(found_by(argument), stage.statements, before)
    for fact in found_by(argument) {
      why = explain_nose(stage, argument, fact)
      expect bullets(why) == fewest_to_find([fact], stage.statements, [])
      first_given = steps_behind(argument, fact, proof_only(stage.statements))
      expect why == first_given or bullets(why) < bullets(first_given)
      var found = List<Fact>()
      expect not check(read_argument(narration.narrate(why)), stage.statements, edit found)
      expect found.has(fact)
    }
  }
}

test "an easy step is passed over if it leads away from a count" {
  stage = stage_with([
    says(cy, :some_lie),
    says(eli, :most_lie),
    says(eli, :half_lie),
    says(bo, :both_lie),
  ])
  steps = explain_forced(stage, [honest(ada), lying(eli), honest(fay)])
  expect steps is [:infer([_], _, _), :infer([_, _], _, _)]
}

test "why counts a card that came after the nose was found, if that's shorter" {
  var stage = stage_with([says(ada, :half_lie), says(ada, :all_right_lie)])
  argument = explain_forced(stage, [])
  expect bullets(argument) == 4 and explain_nose(stage, argument, lying(ada)) == argument
  expect stage.add(says(ada, :most_lie))
  expect explain_nose(stage, argument, lying(ada)) is [:refute(_, [:clash([_, _], _)])]
}

test "a nose that's already explained is built on, and not explained again" {
  stage = stage_with([says(bo, :trio_lies), says(ada, :right_lies)])
  expect explain_forced(stage, [lying(bo)])
    == [:infer([says(ada, :right_lies)], [lying(bo)], [honest(ada)])]
}

test "a step leaves out the noses that it doesn't need" {
  stage = stage_with([says(bo, :matches_left), says(cy, :trio_lies), says(cy, :left_lies)])
  expect explain_forced(stage, [honest(ada), lying(cy)])
    == [:infer([says(cy, :left_lies)], [lying(cy)], [honest(bo)])]
}
