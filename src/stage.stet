// The referee. It keeps the statements made so far, and judges them by trying every assignment.
import ./cards { Statement }
import ./puppets { Assignment, Nose, Seat, assignment_count, nose_of }
import ./worlds { Worlds }

pub fn is_consistent(statements: [Statement], assignment: Assignment) -> Bool {
  statements.all(statement => statement.allows(assignment))
}

pub spec fn can_all_stand(statements: [Statement]) -> Bool {
  any assignment in 0..assignment_count {
    every statement in statements { statement.allows(assignment) }
  }
}

pub spec fn all_allow(statements: [Statement], assignment: Assignment) -> Bool {
  every statement in statements { statement.allows(assignment) }
}

pub spec fn is_among(chosen: [Statement], statements: [Statement]) -> Bool {
  every statement in chosen { statements.has(statement) }
}

// None of these assignments fits all of the statements.
pub spec fn rules_out(statements: [Statement], known: Worlds) -> Bool {
  every world: Assignment {
    if known.has(world) {
      any statement in statements { not statement.allows(world) }
    }
  }
}

pub type Stage { pub readonly statements: List<Statement> }
  // The stage never contradicts itself.
  claim can_all_stand(@statements)

pub fn Stage.new() -> Stage {
  claim result.statements.is_empty()
  claim every seat: Seat, nose: Nose { not result.forces(seat, nose) }

  Stage { statements: [] }
}

pub fn Stage.consistent_assignments(self) -> List<Assignment> {
  claim every assignment: Assignment {
    result.has(assignment) == is_consistent(@statements, assignment)
  }

  var found = List<Assignment>()
  for assignment in 0..assignment_count {
    if is_consistent(@statements, assignment) { found.push(assignment) }
  }

  found
}

// Every consistent assignment gives the puppet this nose.
pub spec fn Stage.forces(self, seat: Seat, nose: Nose) -> Bool {
  every assignment in 0..assignment_count {
    if is_consistent(@statements, assignment) { nose_of(assignment, seat) == nose }
  }
}

// A consistent assignment that gives the puppet this nose, if there is one.
pub fn Stage.example(self, seat: Seat, nose: Nose) -> Assignment? {
  claim if result is some(found) {
    is_consistent(@statements, found) and nose_of(found, seat) == nose
  }

  claim (result is none) == @forces(seat, nose.opposite())

  for assignment in 0..assignment_count {
    if nose_of(assignment, seat) == nose and is_consistent(@statements, assignment) {
      return assignment
    }
  }

  none
}

// The puppet's nose, or none while it's undecided.
pub fn Stage.verdict(self, seat: Seat) -> Nose? {
  claim (result == :honest) == @forces(seat, :honest)
  claim (result == :lying) == @forces(seat, :lying)

  if @example(seat, :lying) is none { return :honest }
  if @example(seat, :honest) is none { return :lying }
  none
}

pub fn Stage.accepts(self, statement: Statement) -> Bool {
  claim result == can_all_stand(@statements + [statement])

  for assignment in 0..assignment_count {
    if statement.allows(assignment) and is_consistent(@statements, assignment) { return true }
  }

  false
}

// Returns false if the statement is refused.
pub fn Stage.add(edit self, statement: Statement) -> Bool {
  claim result == can_all_stand(old @statements + [statement])
  claim @statements == if result { old @statements + [statement] } else { old @statements }

  // A nose that's decided stays decided.
  claim every seat: Seat, nose: Nose {
    if (old self).forces(seat, nose) { @forces(seat, nose) }
  }

  if not @accepts(statement) { return false }
  @statements.push(statement)
  true
}
