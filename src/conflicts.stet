// Finds the statements to blame for a refusal.
import ./cards { Statement }
import ./puppets { Assignment }
import ./stage { can_all_stand, is_among, rules_out }
import ./worlds { Worlds }

// Any set of these statements that's smaller than `size` can stand together.
pub spec fn no_conflict_is_under(size: Int, statements: [Statement]) -> Bool {
  every chosen: List<Statement> {
    if chosen.size < size and is_among(chosen, statements) { can_all_stand(chosen) }
  }
}

// The fewest statements that contradict each other, in the order they were made. Of equally few, it
// takes those whose oldest is the latest, and then whose next oldest is, and so on.
pub fn culprits(statements: [Statement]) -> List<Statement> {
  proved require not can_all_stand(statements)

  claim every culprit in result { statements.has(culprit) }
  claim not can_all_stand(result)
  claim no_conflict_is_under(result.size, statements)

  for limit in 0..statements.size {
    invariant no_conflict_is_under(limit, statements)

    if conflict_among(statements, worlds.all, limit) is some(found) { return found }
  }

  copy statements
}

// At most `limit` of the statements, which between them allow none of the possible assignments.
fn conflict_among(statements: [Statement], possible: Worlds, limit: Size) -> List<Statement>? {
  claim if result is some(found) {
    found.size <= limit and is_among(found, statements) and rules_out(found, possible)
  }

  claim if result is none { takes_more_than(limit, statements, possible) }

  if possible.is_empty() { return [] }
  if limit == 0 or statements.is_empty() { return none }

  // The oldest statement is only blamed if the later ones won't do.
  oldest = statements[0]
  later = statements[1..]
  if conflict_among(later, possible, limit) is some(found) { return found }
  left = possible.intersection(worlds.matching(world => oldest.allows(world)))
  if conflict_among(later, left, limit - 1) is some(found) { return [oldest] + found }
  proof with_or_without_the_oldest(statements, possible, left, limit)
  none
}

// No set of `limit` statements or fewer rules out all of the possible assignments.
spec fn takes_more_than(limit: Int, statements: [Statement], possible: Worlds) -> Bool {
  every chosen: List<Statement> {
    if chosen.size <= limit and is_among(chosen, statements) { not rules_out(chosen, possible) }
  }
}

proof fn with_or_without_the_oldest(
  statements: [Statement],
  possible: Worlds,
  left: Worlds,
  limit: Int,
) {
  require not statements.is_empty()
  require every world: Assignment {
    left.has(world) == (possible.has(world) and statements[0].allows(world))
  }

  require takes_more_than(limit, statements[1..], possible)
  require takes_more_than(limit - 1, statements[1..], left)

  claim takes_more_than(limit, statements, possible)

  prove every chosen: List<Statement> {
    if chosen.size <= limit and is_among(chosen, statements) { not rules_out(chosen, possible) }
  } by {
    others = chosen.filter(statement => statement != statements[0])

    // A set that has the oldest statement has one place fewer for the later ones.
    prove if chosen.has(statements[0]) { others.size < chosen.size and not rules_out(others, left) }
  }
}
