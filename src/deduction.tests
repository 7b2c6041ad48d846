import random
import ./conflicts
import ./helpers { ada, bo, cy, eli, fay, says, stage_with }
import ./narration
import ./puppets { Seat }
import ./reader { check, read_argument }

fn honest(seat: Seat) -> Fact { Fact { seat, nose: :honest } }

fn lying(seat: Seat) -> Fact { Fact { seat, nose: :lying } }

// An act has only eight cards, and the search for the smallest conflict relies on there being few.
type Offers = List<(Seat, Card)> where it.size <= 40

test "every forced nose and every refusal has a sound argument" (offers: Offers) {
  var stage = Stage.new(), known = List<Fact>(), argument = List<Step>()
  for (speaker, card) in offers {
    if not card.fits(speaker) { continue }
    statement = says(speaker, card)
    if stage.add(statement) {
      steps = explain_forced(stage, known)
      expect not check(steps, stage.statements, edit known)
      expect read_argument(narration.narrate(steps)) == steps
      argument.append(steps)
      for seat in 0..seat_count {
        expect known.first_where(fact => fact.seat == seat)?.nose == stage.verdict(seat)
      }
    } else {
      culprits = conflicts.culprits(stage.statements + [statement])
      var nothing = List<Fact>()
      steps = explain_conflict(culprits)
      expect check(steps, culprits, edit nothing)
      expect read_argument(narration.narrate(steps)) == steps
    }
  }

  // The steps behind one nose stand by themselves.
  for fact in known {
    var found = List<Fact>()
    steps = explain_nose(stage, argument, fact)
    expect not check(steps, stage.statements, edit found)
    expect found.has(fact)
  }
}

// Each way of knowing some noses and not the others.
fn all_states_of_knowledge() -> List<Worlds> {
  var states: List<Worlds> = [worlds.all]
  for seat in 0..seat_count {
    states =
      states.flat_map(known => [known, known.assuming(honest(seat)), known.assuming(lying(seat))])
  }

  states
}

test "each step that any card can ever give says in English just what it means" {
  card = each(Card.all)
  states = all_states_of_knowledge()
  expect states.size == 729
  for speaker in 0..seat_count {
    if not card.fits(speaker) { continue }
    clue = Search.new([says(speaker, card)]).clues[0]
    var steps = List<Step>()
    for known in states {
      if clue.step(known) is some(step) { steps.push_unique(step) }
    }

    expect not steps.is_empty()
    for step in steps { expect read_argument(narration.narrate([step])) == [step] }
  }
}

test "each step that counting cards can ever give says in English just what it means" {
  statements = [Card.most_honest, :most_lie, :half_lie].map(card => says(each(0..seat_count), card))
  states = all_states_of_knowledge()
  groups = groups_to_count(statements)
  expect groups.map(group => group.size) == [2, 2, 2, 3]
  for group in groups {
    clue = Clue.new(group)
    var steps = List<Step>()
    for known in states {
      if clue.step(known) is some(step) { steps.push_unique(step) }
    }

    expect not steps.is_empty()
    for step in steps { expect read_argument(narration.narrate([step])) == [step] }
  }
}

// A plain search for the fewest steps, with counting as the rules describe it. It shares with the
// game only what one card shows at a glance.
type Model {
  statements: List<Statement>,
  singles: List<Clue>,
  lengths: Map<(Worlds, Worlds?), Int> = Map(),
}

fn Model.new(statements: [Statement]) -> Model {
  Model { statements, singles: statements.map(statement => Clue.new([statement])) }
}

// What could be known after one step that supposes nothing. It's empty after a clash.
fn Model.next_states(self, known: Worlds) -> List<Worlds> {
  var states = List<Worlds>(), counted = known, card_count = 0
  for at, clue in @singles {
    match clue.read(known) {
      :nothing_new => {}
      :narrows_to(narrowed) => states.push(narrowed)
      :clashes => states.push(Worlds { bits: 0 })
    }

    statement = @statements[at]
    if statement.card.words.contains(" of us ")
        and known.agreed_nose(statement.speaker) is not none {
      counted = counted.intersection(clue.allowed)
      card_count += 1
    }
  }

  if card_count >= 2 and counted.size() <= 1 and counted != known { states.push(counted) }
  states
}

// With no goal, the steps have to end in a clash.
fn Model.fewest_steps(edit self, known: Worlds, goal: Worlds?) -> Int {
  if known.is_empty() or (goal is some(wanted) and known.is_within(wanted)) { return 0 }
  if @lengths.get((known, goal)) is some(length) { return length }
  var lengths = @next_states(known).map(next => 1 + @fewest_steps(next, goal))
  var possible = known
  for clue in @singles { possible = possible.intersection(clue.allowed) }
  for seat in 0..seat_count {
    for fact in [honest(seat), lying(seat)] {
      if known.agreed_nose(seat) is none and possible.assuming(fact).is_empty() {
        refutation = 2 + @fewest_steps(known.assuming(fact), none)
        lengths.push(refutation + @fewest_steps(known.assuming(fact.opposite()), goal))
      }
    }
  }

  length = lengths.min() else panic("there's no argument")
  @lengths[(known, goal)] = length
  length
}

fn bullets(steps: [Step]) -> Int {
  narration.narrate(steps).count(line => line.trim().starts_with("- "))
}

test "with counting cards in play, every argument is as short as can be" (seed: Int) {
  var rng = random.new(seed), deck = Card.all.filter(card => not card.is_counting())
  rng.shuffle(edit deck)
  var hands = deck[..5] + [Card.most_honest, :most_lie, :half_lie]
  rng.shuffle(edit hands)
  var stage = Stage.new(), argument = List<Step>()
  for card in hands {
    speaker = rng.below(seat_count)
    if not card.fits(speaker) { continue }
    if not stage.add(says(speaker, card)) {
      culprits = conflicts.culprits(stage.statements + [says(speaker, card)])
      var model = Model.new(culprits)
      expect bullets(explain_conflict(culprits)) == model.fewest_steps(worlds.all, none)
      continue
    }

    before = worlds.given(found_by(argument))
    steps = explain_forced(stage, found_by(argument))
    argument.extend(steps)
    if stage.statements.count(statement => statement.card.is_counting()) < 2 { continue }
    var model = Model.new(stage.statements)
    expect bullets(steps) == model.fewest_steps(before, worlds.given(found_by(argument)))
    for fact in found_by(argument) {
      why = explain_nose(stage, argument, fact)
      expect bullets(why) == model.fewest_steps(worlds.all, worlds.given([fact]))
      var found = List<Fact>()
      expect not check(read_argument(narration.narrate(why)), stage.statements, edit found)
      expect found.has(fact)
    }
  }
}

test "an easy step is passed over if it leads away from a count" {
  stage = stage_with([
    says(cy, :some_lie),
    says(eli, :most_lie),
    says(eli, :half_lie),
    says(bo, :both_lie),
  ])
  steps = explain_forced(stage, [honest(ada), lying(eli), honest(fay)])
  expect steps is [:infer([_], _, _), :infer([_, _], _, _)]
}

test "why counts a card that came after the nose was found, if that's shorter" {
  var stage = stage_with([says(ada, :half_lie), says(ada, :all_right_lie)])
  argument = explain_forced(stage, [])
  expect bullets(argument) == 4 and explain_nose(stage, argument, lying(ada)) == argument
  expect stage.add(says(ada, :most_lie))
  expect explain_nose(stage, argument, lying(ada)) is [:refute(_, [:clash([_, _], _)])]
}

test "a nose that's already explained is built on, and not explained again" {
  stage = stage_with([says(bo, :trio_lies), says(ada, :right_lies)])
  expect explain_forced(stage, [lying(bo)])
    == [:infer([says(ada, :right_lies)], [lying(bo)], [honest(ada)])]
}

test "a step leaves out the noses that it doesn't need" {
  stage = stage_with([says(bo, :matches_left), says(cy, :trio_lies), says(cy, :left_lies)])
  expect explain_forced(stage, [honest(ada), lying(cy)])
    == [:infer([says(cy, :left_lies)], [lying(cy)], [honest(bo)])]
}
