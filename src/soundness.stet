// What it takes for an argument to be sound. Only claims use this, and none of it is built.
import ./arguments { Deduction }
import ./cards { Statement }
import ./puppets { Assignment, Fact, all_hold }
import ./stage { all_allow, is_among }

// The noses that a deduction says it has found.
pub spec fn conclusions(deduction: Deduction) -> [Fact] {
  match deduction {
    :infer(_, _, found) => found
    :clash(_, _) => []
    :refute(supposed, _) => [supposed.opposite()]
  }
}

pub spec fn all_conclusions(argument: [Deduction]) -> [Fact] {
  argument.flat_map(deduction => conclusions(deduction))
}

pub spec fn ends_in_clash(argument: [Deduction]) -> Bool { argument.last() is some(:clash(_, _)) }

// The deduction quotes these statements and cites only known noses, and those alone bear it out.
pub spec fn follows_from(deduction: Deduction, statements: [Statement], known: [Fact]) -> Bool {
  match deduction {
    :infer(quoted, given, found) => {
      quoted == statements
        and can_be_one_step(quoted, given)
        and (every fact in given { known.has(fact) })
        and implies(statements, given, found)
    }
    :clash(quoted, given) => {
      quoted == statements
        and can_be_one_step(quoted, given)
        and (every fact in given { known.has(fact) })
        and is_impossible(statements, given)
    }
    :refute(_, _) => false
  }
}

// A step takes in one statement, or else counting cards whose speakers' noses it cites.
pub spec fn can_be_one_step(quoted: [Statement], given: [Fact]) -> Bool {
  quoted.size == 1
    or (are_countable(quoted) and every statement in quoted {
      any fact in given { fact.seat == statement.speaker }
    })
}

pub spec fn are_countable(statements: [Statement]) -> Bool {
  2 <= statements.size <= 3 and every statement in statements { statement.card.is_counting() }
}

pub spec fn implies(statements: [Statement], given: [Fact], found: [Fact]) -> Bool {
  every world: Assignment {
    if all_allow(statements, world) and all_hold(given, world) { all_hold(found, world) }
  }
}

pub spec fn is_impossible(statements: [Statement], given: [Fact]) -> Bool {
  every world: Assignment {
    not (all_allow(statements, world) and all_hold(given, world))
  }
}

pub spec fn follows(deduction: Deduction, statements: [Statement], known: [Fact]) -> Bool {
  match deduction {
    :infer(quoted, _, _) | :clash(quoted, _) => {
      is_among(quoted, statements) and follows_from(deduction, quoted, known)
    }
    :refute(supposed, argument) => {
      is_sound(argument, statements, known + [supposed]) and ends_in_clash(argument)
    }
  }
}

// Each deduction follows from some of the statements, what was known at the start, and the
// deductions before.
pub spec fn is_sound(argument: [Deduction], statements: [Statement], known: [Fact]) -> Bool {
  every at, deduction in argument {
    follows(deduction, statements, known + all_conclusions(argument[..at]))
  }
}

// Nothing that follows is lost when more is said, or more is known.
pub proof fn still_follows(
  deduction: Deduction,
  statements: [Statement],
  known: [Fact],
  more_statements: [Statement],
  more_known: [Fact],
) {
  require follows(deduction, statements, known)
  require every statement in statements { more_statements.has(statement) }
  require every fact in known { more_known.has(fact) }

  claim follows(deduction, more_statements, more_known)
}

pub proof fn still_sound(
  argument: [Deduction],
  statements: [Statement],
  known: [Fact],
  more_statements: [Statement],
  more_known: [Fact],
) {
  require is_sound(argument, statements, known)
  require every statement in statements { more_statements.has(statement) }
  require every fact in known { more_known.has(fact) }

  claim is_sound(argument, more_statements, more_known)

  prove every at, deduction in argument {
    follows(deduction, more_statements, more_known + all_conclusions(argument[..at]))
  } by {
    earlier = all_conclusions(argument[..at])
    still_follows(deduction, statements, known + earlier, more_statements, more_known + earlier)
  }
}

// A sound argument never misleads. In any assignment that fits the statements and what was known,
// all that it finds is so, and it doesn't end in a clash.
pub proof fn never_misleads(
  argument: [Deduction],
  statements: [Statement],
  known: [Fact],
  world: Assignment,
) {
  require is_sound(argument, statements, known) and all_hold(known, world)
  require every statement in statements { statement.allows(world) }

  claim all_hold(all_conclusions(argument), world) and not ends_in_clash(argument)

  last = argument.last() else return
  before = argument[..argument.size - 1]
  never_misleads(before, statements, known, world)
  so_far = known + all_conclusions(before)
  prove follows(last, statements, so_far)
  if last is :refute(supposed, inner) and all_hold([supposed], world) {
    never_misleads(inner, statements, so_far + [supposed], world)
  }
}

// An argument can go on with any deduction that follows from what it has found.
pub proof fn one_more_deduction(
  argument: [Deduction],
  statements: [Statement],
  known: [Fact],
  deduction: Deduction,
  so_far: [Fact],
) {
  require is_sound(argument, statements, known) and follows(deduction, statements, so_far)
  require every fact in so_far { known.has(fact) or all_conclusions(argument).has(fact) }

  claim is_sound(argument + [deduction], statements, known)
  claim all_conclusions(argument + [deduction])
    == all_conclusions(argument) + conclusions(deduction)

  still_follows(deduction, statements, so_far, statements, known + all_conclusions(argument))
}

// One argument can carry on from where another stopped.
pub proof fn joined(
  first: [Deduction],
  second: [Deduction],
  statements: [Statement],
  known: [Fact],
) {
  require is_sound(first, statements, known)
  require is_sound(second, statements, known + all_conclusions(first))

  claim is_sound(first + second, statements, known)

  last = second.last() else return
  before = second[..second.size - 1]
  joined(first, before, statements, known)
  so_far = known + all_conclusions(first) + all_conclusions(before)
  one_more_deduction(first + before, statements, known, last, so_far)
}

// The noses that a deduction, or any deduction inside it, gives as reasons.
pub spec fn cited(deduction: Deduction) -> [Fact] {
  match deduction {
    :infer(_, given, _) | :clash(_, given) => given
    :refute(_, argument) => argument.flat_map(inner => cited(inner))
  }
}

pub proof fn needs_only_what_it_cites(
  deduction: Deduction,
  statements: [Statement],
  known: [Fact],
  kept: [Fact],
) {
  require follows(deduction, statements, known)
  require every fact in cited(deduction) {
    if known.has(fact) { kept.has(fact) }
  }

  claim follows(deduction, statements, kept)

  :refute(supposed, argument) = deduction else return
  prove every at, inner in argument {
    follows(inner, statements, kept + [supposed] + all_conclusions(argument[..at]))
  } by {
    earlier = all_conclusions(argument[..at])
    needs_only_what_it_cites(
      inner,
      statements,
      known + [supposed] + earlier,
      kept + [supposed] + earlier,
    )
  }
}
