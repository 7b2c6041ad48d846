// The three kinds of explanation: of a move's new noses, of one nose for `why`, and of a refusal.
// Each is as short as any argument can be, in steps that a person would take.
import ./arguments { Deduction, step_count }
import ./cards { Statement }
import ./clash_search { ClashSearch }
import ./goal_search { GoalSearch }
import ./puppets { Assignment, Fact, all_hold, seat_count }
import ./soundness { all_conclusions, conclusions, ends_in_clash, is_sound }
import ./stage { Stage, can_all_stand, is_consistent }
import ./worlds { Worlds }

// Argues from the noses that are already explained to all the others that the stage forces.
pub fn explain_forced(stage: Stage, explained: [Fact]) -> List<Deduction> {
  proved require every fact in explained { stage.forces(fact.seat, fact.nose) }

  claim terminates
  claim never panics except ["deep recursion"]
  claim is_sound(result, stage.statements, explained)
  claim every fact: Fact {
    stage.forces(fact.seat, fact.nose) == (explained.has(fact) or all_conclusions(result).has(fact))
  }

  argue(stage, explained, forced_facts(stage))
}

// Argues from nothing to one forced nose, by the steps that first found it unless there's a
// shorter way.
pub fn explain_nose(stage: Stage, argument: [Deduction], fact: Fact) -> List<Deduction> {
  proved require is_sound(argument, stage.statements, []) and all_conclusions(argument).has(fact)
  proved require stage.forces(fact.seat, fact.nose)

  claim is_sound(result, stage.statements, []) and all_conclusions(result).has(fact)

  recalled = part_behind(argument, fact, proof_only(stage.statements))
  fresh = argue(stage, [], [fact])
  if step_count(fresh) < step_count(recalled) { fresh } else { recalled }
}

// Argues from nothing to a clash.
pub fn explain_conflict(statements: [Statement]) -> List<Deduction> {
  proved require not can_all_stand(statements)

  claim terminates
  claim never panics except ["deep recursion"]
  claim is_sound(result, statements, []) and ends_in_clash(result)

  var search = ClashSearch.new(statements)
  argument = search.argue_to_clash(worlds.given([]))
  proof soundness.still_sound(argument, search.statements, worlds.given([]).facts(), statements, [])
  argument
}

// The part of an argument that leads to one fact.
fn part_behind(
  argument: [Deduction],
  fact: Fact,
  statements: ProofOnly<List<Statement>>,
) -> List<Deduction> {
  proved require is_sound(argument, statements, []) and all_conclusions(argument).has(fact)

  claim is_sound(result, statements, []) and all_conclusions(result).has(fact)

  var wanted: List<Fact> = [fact], kept = List<Deduction>()
  for at, deduction in reverse argument {
    invariant is_sound(kept, statements, wanted_from(argument[..at], wanted))
    invariant wanted_from(argument[..at], wanted).has(fact) or all_conclusions(kept).has(fact)

    spec owed = wanted_from(argument[..at + 1], wanted)
    prove all_conclusions(argument[..at + 1])
      == all_conclusions(argument[..at]) + conclusions(deduction)
    if deduction.found().any(found => wanted.has(found)) {
      wanted.append(deduction.relies_on())
      spec known = wanted_from(argument[..at], wanted)
      proof soundness.needs_only_what_it_cites(
        deduction,
        statements,
        all_conclusions(argument[..at]),
        known,
      )
      proof soundness.still_sound(
        kept,
        statements,
        owed,
        statements,
        known + conclusions(deduction),
      )
      proof soundness.one_more_deduction([], statements, known, deduction, known)
      proof soundness.joined([deduction], kept, statements, known)
      kept.insert(0, deduction)
    } else {
      proof soundness.still_sound(
        kept,
        statements,
        owed,
        statements,
        wanted_from(argument[..at], wanted),
      )
    }
  }

  kept
}

spec fn wanted_from(argument: [Deduction], wanted: [Fact]) -> [Fact] {
  claim every fact: Fact {
    result.has(fact) == (all_conclusions(argument).has(fact) and wanted.has(fact))
  }

  all_conclusions(argument).filter(fact => wanted.has(fact))
}

// Argues from the noses that are already explained until it has all those that are wanted.
fn argue(stage: Stage, explained: [Fact], wanted: [Fact]) -> List<Deduction> {
  proved require every fact in explained { stage.forces(fact.seat, fact.nose) }
  proved require every fact in wanted { stage.forces(fact.seat, fact.nose) }

  claim terminates
  claim never panics except ["deep recursion"]
  claim is_sound(result, stage.statements, explained)
  claim every fact in wanted { explained.has(fact) or all_conclusions(result).has(fact) }
  claim every fact in all_conclusions(result) { stage.forces(fact.seat, fact.nose) }

  var search = GoalSearch.new(stage.statements, wanted, forced_facts(stage))
  var known = worlds.given(explained), argument = List<Deduction>()

  // Without this, the proof takes a long search.
  proof forced_noses_are_possible(stage, explained, known)
  while not search.is_reached(known) {
    decreases known.count()
    invariant is_sound(argument, stage.statements, explained) and known.is_list_of_facts()
    invariant every world: Assignment {
      if is_consistent(stage.statements, world) { known.has(world) }
    }

    invariant every fact: Fact {
      known.agree_on(fact) == (explained.has(fact) or all_conclusions(argument).has(fact))
    }

    deduction = search.next_deduction(known)
    proof soundness.one_more_deduction(
      argument,
      stage.statements,
      explained,
      deduction,
      known.facts(),
    )
    prove every world: Assignment {
      if is_consistent(stage.statements, world) {
        all_hold(conclusions(deduction), world) and deduction is not :clash(_, _)
      }
    } by {
      soundness.never_misleads(argument + [deduction], stage.statements, explained, world)
    }

    known = known.learn(deduction.found())
    argument.push(deduction)
  }

  // Each wanted puppet's nose is known, and it can't be the wrong one.
  proof forced_noses_are_possible(stage, wanted, known)
  argument
}

// The stage has a consistent assignment, so whatever keeps all of those keeps one with these noses.
proof fn forced_noses_are_possible(stage: Stage, facts: [Fact], known: Worlds) {
  require every fact in facts { stage.forces(fact.seat, fact.nose) }
  require every world: Assignment {
    if is_consistent(stage.statements, world) { known.has(world) }
  }

  claim not known.is_empty()
  claim every fact in facts { known.is_open(fact.seat) or known.agree_on(fact) }
}

fn forced_facts(stage: Stage) -> List<Fact> {
  claim every fact: Fact { result.has(fact) == stage.forces(fact.seat, fact.nose) }

  var facts = List<Fact>()
  for seat in 0..seat_count {
    if stage.verdict(seat) is some(nose) { facts.push(Fact { seat, nose }) }
  }

  facts
}
