import ./helpers { honest, lying, says }
import ./narration
import ./puppets { seat_count }
import ./reader { read_argument }

// Each way of knowing some noses and not the others.
fn all_states_of_knowledge() -> List<Worlds> {
  var states: List<Worlds> = [worlds.all]
  for seat in 0..seat_count {
    states =
      states.flat_map(known => [known, known.assuming(honest(seat)), known.assuming(lying(seat))])
  }

  states
}

fn left_after(clue: Clue, known: Worlds) -> Worlds {
  match clue.read(known) {
    :nothing_new => known
    :narrows_to(narrowed) => narrowed
    :clashes => Worlds { bits: 0 }
  }
}

test "each step that any card can ever give says in English just what it means" {
  card = each(Card.all)
  states = all_states_of_knowledge()
  expect states.size == 729
  for speaker in 0..seat_count {
    if not card.fits(speaker) { continue }
    clue = Clue.new([says(speaker, card)])
    var deductions = List<Deduction>()
    for known in states {
      if clue.deduce(known) is some(deduction) { deductions.push_unique(deduction) }
    }

    expect not deductions.is_empty()
    for deduction in deductions {
      expect read_argument(narration.narrate([deduction])) == [deduction]
    }
  }
}

test "each step that counting cards can ever give says in English just what it means" {
  statements = [Card.most_honest, :most_lie, :half_lie].map(card => says(each(0..seat_count), card))
  states = all_states_of_knowledge()
  groups = groups_to_count(statements)
  expect groups.map(group => group.size) == [2, 2, 2, 3]
  for group in groups {
    clue = Clue.new(group)
    var deductions = List<Deduction>()
    for known in states {
      if clue.deduce(known) is some(deduction) { deductions.push_unique(deduction) }
    }

    expect not deductions.is_empty()
    for deduction in deductions {
      expect read_argument(narration.narrate([deduction])) == [deduction]
    }
  }
}

// The game's search and the model both take each step as far as it goes. If a nose that's found
// could spoil a later step, an argument that held back might be shorter than any that they try.
test "knowing one more nose never spoils a step" {
  card = each(Card.all)
  for speaker in 0..seat_count {
    if not card.fits(speaker) { continue }
    clue = Clue.new([says(speaker, card)])
    for known in all_states_of_knowledge() {
      for seat in 0..seat_count {
        for more in [known.assuming(honest(seat)), known.assuming(lying(seat))] {
          if more.is_empty() { continue }
          expect left_after(clue, more).is_within(left_after(clue, known))
        }
      }
    }
  }
}
