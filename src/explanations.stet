// Finds the shortest argument, in steps that a person would take, for what the referee has decided.
part routes

import ./arguments { Deduction, step_count }
import ./cards { Statement }
import ./clues { Clue, are_clues_in, clues_in }
import ./puppets { Assignment, Fact, all_hold, assignment_count, nose_of, seat_count }
import ./soundness { all_conclusions, conclusions, ends_in_clash, follows, is_sound }
import ./stage { Stage, all_allow, can_all_stand, is_consistent, rules_out }
import ./worlds { Worlds }

// Argues from nothing to one forced nose, by the steps that first found it unless there's a
// shorter way.
pub fn explain_nose(stage: Stage, argument: [Deduction], fact: Fact) -> List<Deduction> {
  proved require is_sound(argument, stage.statements, []) and all_conclusions(argument).has(fact)
  proved require stage.forces(fact.seat, fact.nose)

  claim is_sound(result, stage.statements, []) and all_conclusions(result).has(fact)

  recalled = part_behind(argument, fact, proof_only(stage.statements))
  fresh = argue(stage, [], [fact])
  if step_count(fresh) < step_count(recalled) { fresh } else { recalled }
}

// The part of an argument that leads to one fact.
fn part_behind(
  argument: [Deduction],
  fact: Fact,
  statements: ProofOnly<List<Statement>>,
) -> List<Deduction> {
  proved require is_sound(argument, statements, []) and all_conclusions(argument).has(fact)

  claim is_sound(result, statements, []) and all_conclusions(result).has(fact)

  var wanted: List<Fact> = [fact], kept = List<Deduction>()
  for at, deduction in reverse argument {
    invariant is_sound(kept, statements, wanted_from(argument[..at], wanted))
    invariant wanted_from(argument[..at], wanted).has(fact) or all_conclusions(kept).has(fact)

    spec owed = wanted_from(argument[..at + 1], wanted)
    prove all_conclusions(argument[..at + 1])
      == all_conclusions(argument[..at]) + conclusions(deduction)
    if deduction.found().any(found => wanted.has(found)) {
      wanted.append(deduction.relies_on())
      spec known = wanted_from(argument[..at], wanted)
      proof soundness.needs_only_what_it_cites(
        deduction,
        statements,
        all_conclusions(argument[..at]),
        known,
      )
      proof soundness.still_sound(
        kept,
        statements,
        owed,
        statements,
        known + conclusions(deduction),
      )
      proof soundness.one_more_deduction([], statements, known, deduction, known)
      proof soundness.joined([deduction], kept, statements, known)
      kept.insert(0, deduction)
    } else {
      proof soundness.still_sound(
        kept,
        statements,
        owed,
        statements,
        wanted_from(argument[..at], wanted),
      )
    }
  }

  kept
}

spec fn wanted_from(argument: [Deduction], wanted: [Fact]) -> [Fact] {
  claim every fact: Fact {
    result.has(fact) == (all_conclusions(argument).has(fact) and wanted.has(fact))
  }

  all_conclusions(argument).filter(fact => wanted.has(fact))
}

// Argues from the noses that are already explained to all the others that the stage forces.
pub fn explain_forced(stage: Stage, explained: [Fact]) -> List<Deduction> {
  proved require every fact in explained { stage.forces(fact.seat, fact.nose) }

  claim terminates
  claim never panics except ["deep recursion"]
  claim is_sound(result, stage.statements, explained)
  claim every fact: Fact {
    stage.forces(fact.seat, fact.nose) == (explained.has(fact) or all_conclusions(result).has(fact))
  }

  argue(stage, explained, forced_facts(stage))
}

// Argues from the noses that are already explained until it has all those that are wanted.
fn argue(stage: Stage, explained: [Fact], wanted: [Fact]) -> List<Deduction> {
  proved require every fact in explained { stage.forces(fact.seat, fact.nose) }
  proved require every fact in wanted { stage.forces(fact.seat, fact.nose) }

  claim terminates
  claim never panics except ["deep recursion"]
  claim is_sound(result, stage.statements, explained)
  claim every fact in wanted { explained.has(fact) or all_conclusions(result).has(fact) }
  claim every fact in all_conclusions(result) { stage.forces(fact.seat, fact.nose) }

  var search = Search.new(stage.statements)
  var known = worlds.given(explained)
  var argument = List<Deduction>()
  var goal = Goal { wanted, forced: forced_facts(stage) }

  // Without this, the proof takes a long search.
  proof forced_noses_are_possible(stage, explained, known)
  while not goal.is_reached(known) {
    decreases known.count()
    invariant is_sound(argument, stage.statements, explained) and known.is_list_of_facts()
    invariant every world: Assignment {
      if is_consistent(stage.statements, world) { known.has(world) }
    }

    invariant every fact: Fact {
      known.agree_on(fact) == (explained.has(fact) or all_conclusions(argument).has(fact))
    }

    deduction = search.deduce_toward(edit goal, known)
    proof soundness.one_more_deduction(
      argument,
      stage.statements,
      explained,
      deduction,
      known.facts(),
    )
    prove every world: Assignment {
      if is_consistent(stage.statements, world) {
        all_hold(conclusions(deduction), world) and deduction is not :clash(_, _)
      }
    } by {
      soundness.never_misleads(argument + [deduction], stage.statements, explained, world)
    }

    known = learn(known, deduction.found())
    argument.push(deduction)
  }

  // Each wanted puppet's nose is known, and it can't be the wrong one.
  proof forced_noses_are_possible(stage, wanted, known)
  argument
}

// The stage has a consistent assignment, so whatever keeps all of those keeps one with these noses.
proof fn forced_noses_are_possible(stage: Stage, facts: [Fact], known: Worlds) {
  require every fact in facts { stage.forces(fact.seat, fact.nose) }
  require every world: Assignment {
    if is_consistent(stage.statements, world) { known.has(world) }
  }

  claim not known.is_empty()
  claim every fact in facts { known.is_open(fact.seat) or known.agree_on(fact) }
}

// Argues from nothing to a clash.
pub fn explain_conflict(statements: [Statement]) -> List<Deduction> {
  proved require not can_all_stand(statements)

  claim terminates
  claim never panics except ["deep recursion"]
  claim is_sound(result, statements, []) and ends_in_clash(result)

  var search = Search.new(statements)
  argument = search.argue_to_clash(worlds.given([]))
  proof soundness.still_sound(argument, search.statements, worlds.given([]).facts(), statements, [])
  argument
}

// What's known once these facts are too.
fn learn(known: Worlds, facts: [Fact]) -> Worlds {
  proved require known.is_list_of_facts()
  proved require any world: Assignment { known.has(world) and all_hold(facts, world) }

  claim result.is_list_of_facts()
  claim every world: Assignment {
    result.has(world) == (known.has(world) and all_hold(facts, world))
  }

  claim every fact: Fact {
    result.agree_on(fact) == (known.agree_on(fact) or facts.has(fact))
  }

  claim result.count() <= known.count()
  claim if any fact in facts { not known.agree_on(fact) } { result.count() < known.count() }

  learned = known.intersection(worlds.given(facts))
  proof worlds.learning(known, facts, learned)
  proof if learned != known { worlds.a_part_is_smaller(known, learned) }
  learned
}

fn forced_facts(stage: Stage) -> List<Fact> {
  claim every fact: Fact { result.has(fact) == stage.forces(fact.seat, fact.nose) }

  var facts = List<Fact>()
  for seat in 0..seat_count {
    if stage.verdict(seat) is some(nose) { facts.push(Fact { seat, nose }) }
  }

  facts
}

type Tactic = use_clue(Clue) | suppose(Fact)

// The first step of the shortest way to a clash or a goal, and the number of sentences in all of
// it.
type Plan { tactic: Tactic, length: Int }

// There are only 3^6 things that could be known, so it tries them all and remembers each plan.
type Search {
  statements: ProofOnly<List<Statement>>,
  clues: List<Clue>,
  plans: Map<Worlds, Plan> = Map(),
}
  claim are_clues_in(@clues, @statements)

  // A plan that's remembered is still good.
  claim every known, plan in @plans { plan.suits(@clues, known) }

// The limit on the length shows that adding lengths can't overflow.
spec fn Plan.suits(self, clues: [Clue], known: Worlds) -> Bool {
  1 <= @length <= 3 * known.count() - 2 and @tactic.suits(clues, known)
}

// The tactic can be used here.
spec fn Tactic.suits(self, clues: [Clue], known: Worlds) -> Bool {
  match self {
    :use_clue(clue) => clues.has(clue) and clue.read(known) != :nothing_new
    :suppose(fact) => known.is_open(fact.seat)
  }
}

// It can be used here, and if it's a supposition, that leads to a clash.
spec fn Tactic.works(self, statements: [Statement], clues: [Clue], known: Worlds) -> Bool {
  @suits(clues, known) and if self is :suppose(fact) { rules_out(statements, known.assuming(fact)) }
}

fn Search.new(statements: [Statement]) -> Search {
  claim result.statements == statements

  Search { statements: proof_only(statements), clues: clues_in(statements) }
}

fn Search.carry_out(edit self, known: Worlds, tactic: Tactic) -> Deduction {
  proved require known.is_list_of_facts() and tactic.works(@statements, @clues, known)
  decreases (known.count(), 1)

  claim @statements == old @statements and @clues == old @clues
  claim follows(result, @statements, known.facts()) and result.gets_further(known)
  claim any world: Assignment { known.has(world) and all_hold(conclusions(result), world) }

  match tactic {
    :use_clue(clue) => clue.deduce(known) else panic("a plan only uses a clue that helps")
    :suppose(fact) => @refute(known, fact)
  }
}

// Supposes a nose, and argues from it to a clash.
fn Search.refute(edit self, known: Worlds, supposed: Fact) -> Deduction {
  proved require known.is_list_of_facts() and known.is_open(supposed.seat)
  proved require rules_out(@statements, known.assuming(supposed))
  decreases (known.count(), 0)

  claim @statements == old @statements and @clues == old @clues
  claim follows(result, @statements, known.facts())
    and result is :refute(fact, _)
    and fact == supposed

  supposing = known.assuming(supposed)
  proof worlds.learning(known, [supposed], supposing)
  proof worlds.splitting(known, supposed.seat)
  argument = @argue_to_clash(supposing)
  proof soundness.still_sound(
    argument,
    @statements,
    supposing.facts(),
    @statements,
    known.facts() + [supposed],
  )
  :refute(supposed, argument)
}

fn Search.argue_to_clash(edit self, start: Worlds) -> List<Deduction> {
  proved require start.is_list_of_facts() and rules_out(@statements, start)
  decreases (start.count(), 2)

  claim @statements == old @statements and @clues == old @clues
  claim is_sound(result, @statements, start.facts()) and ends_in_clash(result)

  var known = start, argument = List<Deduction>()
  while argument.last() is not some(:clash(_, _)) {
    decreases if ends_in_clash(argument) { 0 } else { 1 + known.count() }

    // There's still a clash to be found.
    invariant known.count() <= start.count() and rules_out(@statements, known)
    invariant every fact: Fact {
      known.agree_on(fact) == (start.agree_on(fact) or all_conclusions(argument).has(fact))
    }

    deduction = @carry_out(known, @plan(known).tactic)
    proof soundness.one_more_deduction(
      argument,
      @statements,
      start.facts(),
      deduction,
      known.facts(),
    )
    known = learn(known, deduction.found())
    argument.push(deduction)
  }

  argument
}

fn Search.plan(edit self, known: Worlds) -> Plan {
  proved require known.is_list_of_facts() and rules_out(@statements, known)
  decreases known.count()

  claim @statements == old @statements and @clues == old @clues
  claim result.suits(@clues, known)

  if @plans.get(known) is some(plan) { return plan }
  if @clues.first_where(clue => clue.read(known) == :clashes) is some(clue) {
    return Plan { tactic: :use_clue(clue), length: 1 }
  }

  var options = List<Plan>()
  for clue in copy @clues {
    if clue.read(known) is :narrows_to(narrowed) {
      proof worlds.a_part_is_smaller(known, narrowed)
      options.push(Plan { tactic: :use_clue(clue), length: 1 + @plan(narrowed).length })
    }
  }

  for seat in 0..seat_count {
    invariant every option in options { option.suits(@clues, known) }

    // There's always an option while any nose is open.
    invariant not options.is_empty() or every earlier in 0..seat { not known.is_open(earlier) }

    if known.agreed_nose(seat) is not none { continue }

    // A supposition takes a sentence to make and one to withdraw. The shorter case is the one
    // that's supposed, to keep the argument shallow.
    honest = Fact { seat, nose: :honest }
    lying = honest.opposite()
    proof worlds.splitting(known, seat)
    if_honest = @plan(known.assuming(honest)).length
    if_lying = @plan(known.assuming(lying)).length
    supposed = if if_honest <= if_lying { honest } else { lying }
    options.push(Plan { tactic: :suppose(supposed), length: 2 + if_honest + if_lying })
  }

  proof if options.is_empty() { worlds.only_one_is_left(known) }
  prove if options.is_empty() {
    every clue in @clues {
      if clue.quoted.size == 1 {
        any world: Assignment { known.has(world) and clue.allowed.has(world) }
      }
    }
  }

  prove if options.is_empty() {
    every statement in @statements {
      any world: Assignment { known.has(world) and statement.allows(world) }
    }
  }

  best = options.min_by(plan => plan.length) else panic("no consistent assignment is left here")
  @plans[known] = best
  best
}
