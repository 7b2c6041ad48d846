// Finds the statements to blame for a refusal.
import ./cards { Statement }
import ./puppets { assignment_count }
import ./stage { can_all_stand }

spec fn can_stand_without(statements: [Statement], left_out: Int) -> Bool {
  any assignment in 0..assignment_count {
    every at, statement in statements { at == left_out or statement.allows(assignment) }
  }
}

pub spec fn all_are_needed(statements: [Statement]) -> Bool {
  every at in 0..statements.size { can_stand_without(statements, at) }
}

// Whether the contradiction would go away without one of the statements.
fn is_needed(statements: [Statement], left_out: Int) -> Bool {
  claim result == can_stand_without(statements, left_out)

  for assignment in 0..assignment_count {
    if every at, statement in statements { at == left_out or statement.allows(assignment) } {
      return true
    }
  }

  false
}

// Narrows a contradiction down to the statements that cause it, in the order they were made.
pub fn culprits(statements: [Statement]) -> List<Statement> {
  proved require not can_all_stand(statements)

  claim every culprit in result { statements.has(culprit) }
  claim not can_all_stand(result)
  claim all_are_needed(result)

  var suspects = copy statements, checked = 0
  while checked < suspects.size {
    // A statement that was needed is still needed once others have been left out.
    invariant every at in 0..checked { can_stand_without(suspects, at) }

    if is_needed(suspects, checked) { checked += 1 } else { _ = suspects.remove(checked) }
  }

  suspects
}
