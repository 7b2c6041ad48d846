import ./helpers { honest, lying, says }
import ./narration
import ./puppets { seat_count }
import ./reader { read_argument }

// Each way of knowing some noses and not the others.
fn all_states_of_knowledge() -> List<Worlds> {
  var states: List<Worlds> = [worlds.all]
  for seat in 0..seat_count {
    states =
      states.flat_map(known => [known, known.assuming(honest(seat)), known.assuming(lying(seat))])
  }

  states
}

fn left_after(clue: Clue, known: Worlds) -> Worlds {
  match clue.read(known) {
    :nothing_new => known
    :narrows_to(narrowed) => narrowed
    :clashes => Worlds { bits: 0 }
  }
}

// Each step that the clue can give, whatever is known, is read back from its English.
fn expect_steps_to_read_back(clue: Clue) {
  states = all_states_of_knowledge()
  expect states.size == 729
  var steps = List<Deduction>()
  for known in states {
    if clue.deduce(known) is some(step) { steps.push_unique(step) }
  }

  expect not steps.is_empty()
  for step in steps { expect read_argument(narration.narrate([step])) == [step] }
}

test "each step that any card can ever give says in English just what it means" {
  card = each(Card.all)
  for speaker in 0..seat_count {
    if card.fits(speaker) { expect_steps_to_read_back(Clue.new([says(speaker, card)])) }
  }
}

test "each step that counting cards can ever give says in English just what it means" {
  statements = [Card.most_honest, :most_lie, :half_lie].map(card => says(each(0..seat_count), card))
  groups = groups_to_count(statements)
  expect groups.map(group => group.size) == [2, 2, 2, 3]
  for group in groups { expect_steps_to_read_back(Clue.new(group)) }
}

// The game's search and the model both take each step as far as it goes. If a nose that's found
// could spoil a later step, an argument that held back might be shorter than any that they try.
test "knowing one more nose never spoils a step" {
  card = each(Card.all)
  for speaker in 0..seat_count {
    if not card.fits(speaker) { continue }
    clue = Clue.new([says(speaker, card)])
    for known in all_states_of_knowledge() {
      for seat in 0..seat_count {
        for more in [known.assuming(honest(seat)), known.assuming(lying(seat))] {
          if more.is_empty() { continue }
          expect left_after(clue, more).is_within(left_after(clue, known))
        }
      }
    }
  }
}
