// Finds the shortest argument, in steps that a person would take, for what the referee has decided.
part routes

import ./cards { Card, Statement }
import ./puppets { Assignment, Fact, Nose, all_hold, assignment_count, nose_of, seat_count }
import ./soundness { all_conclusions, are_countable, conclusions, ends_in_clash, follows, is_sound }
import ./stage { Stage, all_allow, can_all_stand, is_among, is_consistent, rules_out }
import ./worlds { Worlds }

// Each step quotes one statement, or counts the liars by two or three counting cards. It lists just
// the known noses that it needs.
pub type Step =
  | infer(quoted: List<Statement>, given: List<Fact>, found: List<Fact>)
  | clash(quoted: List<Statement>, given: List<Fact>)
  | refute(supposed: Fact, steps: List<Step>)  // The steps end in a clash.

// What's known after this step that wasn't before.
pub fn Step.found(self) -> List<Fact> {
  claim result == conclusions(self)

  match self {
    :infer(_, _, found) => found
    :clash(_, _) => []
    :refute(supposed, _) => [supposed.opposite()]
  }
}

pub fn found_by(steps: [Step]) -> List<Fact> {
  claim result == all_conclusions(steps)

  steps.flat_map(step => step.found())
}

fn Step.relies_on(self) -> List<Fact> {
  claim result == soundness.cited(self)

  match self {
    :infer(_, given, _) | :clash(_, given) => given
    :refute(_, steps) => steps.flat_map(step => step.relies_on())
  }
}

// The number of sentences that begin a line, where a supposition takes one to make and one to end.
fn length_of(steps: [Step]) -> Int {
  steps.sum(step => if step is :refute(_, inner) { 2 + length_of(inner) } else { 1 })
}

// Argues from nothing to one forced nose, by the steps that first found it unless there's a
// shorter way.
pub fn explain_nose(stage: Stage, argument: [Step], fact: Fact) -> List<Step> {
  proved require is_sound(argument, stage.statements, []) and all_conclusions(argument).has(fact)
  proved require stage.forces(fact.seat, fact.nose)

  claim is_sound(result, stage.statements, []) and all_conclusions(result).has(fact)

  recalled = steps_behind(argument, fact, proof_only(stage.statements))
  fresh = argue(stage, [], [fact])
  if length_of(fresh) < length_of(recalled) { fresh } else { recalled }
}

// The part of an argument that leads to one fact.
fn steps_behind(
  argument: [Step],
  fact: Fact,
  statements: ProofOnly<List<Statement>>,
) -> List<Step> {
  proved require is_sound(argument, statements, []) and all_conclusions(argument).has(fact)

  claim is_sound(result, statements, []) and all_conclusions(result).has(fact)

  var wanted: List<Fact> = [fact], steps = List<Step>()
  for at, step in reverse argument {
    invariant is_sound(steps, statements, wanted_from(argument[..at], wanted))
    invariant wanted_from(argument[..at], wanted).has(fact) or all_conclusions(steps).has(fact)

    spec owed = wanted_from(argument[..at + 1], wanted)
    prove all_conclusions(argument[..at + 1]) == all_conclusions(argument[..at]) + conclusions(step)
    if step.found().any(found => wanted.has(found)) {
      wanted.append(step.relies_on())
      spec known = wanted_from(argument[..at], wanted)
      proof soundness.needs_only_what_it_cites(
        step,
        statements,
        all_conclusions(argument[..at]),
        known,
      )
      proof soundness.still_sound(steps, statements, owed, statements, known + conclusions(step))
      proof soundness.one_more_step([], statements, known, step, known)
      proof soundness.joined([step], steps, statements, known)
      steps.insert(0, step)
    } else {
      proof soundness.still_sound(
        steps,
        statements,
        owed,
        statements,
        wanted_from(argument[..at], wanted),
      )
    }
  }

  steps
}

spec fn wanted_from(steps: [Step], wanted: [Fact]) -> [Fact] {
  claim every fact: Fact {
    result.has(fact) == (all_conclusions(steps).has(fact) and wanted.has(fact))
  }

  all_conclusions(steps).filter(fact => wanted.has(fact))
}

// Argues from the noses that are already explained to all the others that the stage forces.
pub fn explain_forced(stage: Stage, explained: [Fact]) -> List<Step> {
  proved require every fact in explained { stage.forces(fact.seat, fact.nose) }

  claim terminates
  claim never panics except ["deep recursion"]
  claim is_sound(result, stage.statements, explained)
  claim every fact: Fact {
    stage.forces(fact.seat, fact.nose) == (explained.has(fact) or all_conclusions(result).has(fact))
  }

  argue(stage, explained, forced_facts(stage))
}

// Argues from the noses that are already explained until it has all those that are wanted.
fn argue(stage: Stage, explained: [Fact], wanted: [Fact]) -> List<Step> {
  proved require every fact in explained { stage.forces(fact.seat, fact.nose) }
  proved require every fact in wanted { stage.forces(fact.seat, fact.nose) }

  claim terminates
  claim never panics except ["deep recursion"]
  claim is_sound(result, stage.statements, explained)
  claim every fact in wanted { explained.has(fact) or all_conclusions(result).has(fact) }
  claim every fact in all_conclusions(result) { stage.forces(fact.seat, fact.nose) }

  var search = Search.new(stage.statements), known = worlds.given(explained), steps = List<Step>()
  var goal = Goal { wanted, forced: forced_facts(stage) }

  // Without this, the proof takes a long search.
  proof forced_noses_are_possible(stage, explained, known)
  while not goal.is_reached(known) {
    decreases known.count()
    invariant is_sound(steps, stage.statements, explained) and known.is_list_of_facts()
    invariant every world: Assignment {
      if is_consistent(stage.statements, world) { known.has(world) }
    }

    invariant every fact: Fact {
      known.agree_on(fact) == (explained.has(fact) or all_conclusions(steps).has(fact))
    }

    step = search.step_toward(edit goal, known)
    proof soundness.one_more_step(steps, stage.statements, explained, step, known.facts())
    prove every world: Assignment {
      if is_consistent(stage.statements, world) {
        all_hold(conclusions(step), world) and step is not :clash(_, _)
      }
    } by {
      soundness.never_misleads(steps + [step], stage.statements, explained, world)
    }

    known = learn(known, step.found())
    steps.push(step)
  }

  // Each wanted puppet's nose is known, and it can't be the wrong one.
  proof forced_noses_are_possible(stage, wanted, known)
  steps
}

// The stage has a consistent assignment, so whatever keeps all of those keeps one with these noses.
proof fn forced_noses_are_possible(stage: Stage, facts: [Fact], known: Worlds) {
  require every fact in facts { stage.forces(fact.seat, fact.nose) }
  require every world: Assignment {
    if is_consistent(stage.statements, world) { known.has(world) }
  }

  claim not known.is_empty()
  claim every fact in facts { known.is_open(fact.seat) or known.agree_on(fact) }
}

// Argues from nothing to a clash.
pub fn explain_conflict(statements: [Statement]) -> List<Step> {
  proved require not can_all_stand(statements)

  claim terminates
  claim never panics except ["deep recursion"]
  claim is_sound(result, statements, []) and ends_in_clash(result)

  var search = Search.new(statements)
  steps = search.steps_to_clash(worlds.given([]))
  proof soundness.still_sound(steps, search.statements, worlds.given([]).facts(), statements, [])
  steps
}

// What's known once these facts are too.
fn learn(known: Worlds, facts: [Fact]) -> Worlds {
  proved require known.is_list_of_facts()
  proved require any world: Assignment { known.has(world) and all_hold(facts, world) }

  claim result.is_list_of_facts()
  claim every world: Assignment {
    result.has(world) == (known.has(world) and all_hold(facts, world))
  }

  claim every fact: Fact {
    result.agree_on(fact) == (known.agree_on(fact) or facts.has(fact))
  }

  claim result.count() <= known.count()
  claim if any fact in facts { not known.agree_on(fact) } { result.count() < known.count() }

  learned = known.intersection(worlds.given(facts))
  proof worlds.learning(known, facts, learned)
  proof if learned != known { worlds.a_part_is_smaller(known, learned) }
  learned
}

fn forced_facts(stage: Stage) -> List<Fact> {
  claim every fact: Fact { result.has(fact) == stage.forces(fact.seat, fact.nose) }

  var facts = List<Fact>()
  for seat in 0..seat_count {
    if stage.verdict(seat) is some(nose) { facts.push(Fact { seat, nose }) }
  }

  facts
}

// What one step can quote, with the assignments that it allows and those that make it true.
type Clue { quoted: List<Statement>, allowed: Worlds, true_in: Worlds }
  claim every world: Assignment { @allowed.has(world) == all_allow(@quoted, world) }
  claim @quoted.size == 1 or are_countable(@quoted)

fn Clue.new(quoted: [Statement]) -> Clue {
  proved require quoted.size == 1 or are_countable(quoted)

  claim result.quoted == quoted

  var allowed = worlds.all, true_in = worlds.all
  for statement in quoted {
    allowed = allowed.intersection(worlds.matching(world => statement.allows(world)))
    true_in = true_in.intersection(worlds.matching(world => statement.is_true(world)))
  }

  Clue { quoted, allowed, true_in }
}

type Reading = nothing_new | narrows_to(Worlds) | clashes

// Cards can only be counted together once it's known whether each is true.
fn Clue.is_usable(self, known: Worlds) -> Bool {
  @quoted.size == 1 or @quoted.all(statement => known.knows(statement.speaker))
}

// What a person can see at once from one clue.
fn Clue.read(self, known: Worlds) -> Reading {
  claim if known.is_list_of_facts() and result is :narrows_to(narrowed) {
    narrowed.is_list_of_facts() and narrowed.is_within(known) and narrowed != known
  }

  claim result == :nothing_new or @is_usable(known)
  claim (result == :clashes)
    == (@is_usable(known)
      and every world: Assignment { not (known.has(world) and @allowed.has(world)) })
  claim if result is :narrows_to(narrowed) {
    every world: Assignment {
      if known.has(world) and @allowed.has(world) { narrowed.has(world) }
    }
  }

  if not @is_usable(known) { return :nothing_new }
  left = known.intersection(@allowed)
  if left.is_empty() { return :clashes }

  // A speaker is only judged at a glance by words that are plainly true or plainly false. Finding
  // the nose of one who says "my neighbors and I all lie" takes a supposition.
  speaker = @quoted[0].speaker
  judges_speaker = known.agreed_nose(speaker) != left.agreed_nose(speaker)
  is_plain = known.is_within(@true_in) or known.intersection(@true_in).is_empty()
  if judges_speaker and not is_plain { return :nothing_new }

  narrowed = worlds.given(left.facts())
  proof worlds.summing_up(left, known)
  if narrowed == known { :nothing_new } else { :narrows_to(narrowed) }
}

fn Clue.step(self, known: Worlds) -> Step? {
  proved require known.is_list_of_facts()

  claim if result is some(step) { soundness.follows_from(step, @quoted, known.facts()) }
  claim if result is some(step) {
    any world: Assignment { known.has(world) and all_hold(conclusions(step), world) }
  }

  claim (result is none) == (@read(known) == :nothing_new)
  claim if result is some(step) { step.gets_further(known) }

  match @read(known) {
    :nothing_new => none
    :clashes => :clash(@quoted, @facts_needed(known, reading => reading == :clashes))
    :narrows_to(narrowed) => {
      found = narrowed.facts().filter(fact => known.agreed_nose(fact.seat) is none)

      // The prover can find this by itself, but only after a long search.
      prove any fact in found { not known.agree_on(fact) } by {
        prove every fact: Fact {
          narrowed.agree_on(fact) == (known.agree_on(fact) or found.has(fact))
        }

        prove if found.is_empty() { known.is_within(narrowed) }
      }

      given = @facts_needed(known, reading => {
        reading is :narrows_to(rest) and rest.is_within(worlds.given(found))
      })

      :infer(@quoted, given, found)
    }
  }
}

// Leaves out each known fact that the reading can do without, apart from a speaker's own nose.
fn Clue.facts_needed(self, known: Worlds, is_enough: fn(Reading) -> Bool) -> List<Fact> {
  proved require known.is_list_of_facts() and is_enough(@read(known))

  claim every fact in result { known.agree_on(fact) }
  claim is_enough(@read(worlds.given(result)))
  claim if @is_usable(known) { soundness.can_be_one_step(@quoted, result) }

  var needed = known.facts()
  proof worlds.rebuilt_from_facts(known)
  for fact in known.facts() {
    invariant every statement in @quoted, nose: Nose {
      own = Fact { seat: statement.speaker, nose }
      if known.agree_on(own) { needed.has(own) }
    }

    others = needed.filter(other => other != fact)
    is_speaker = @quoted.any(statement => statement.speaker == fact.seat)
    if not is_speaker and is_enough(@read(worlds.given(others))) { needed = others }
  }

  needed
}

spec fn Step.gets_further(self, known: Worlds) -> Bool {
  self is :clash(_, _) or any fact in conclusions(self) { not known.agree_on(fact) }
}

type Tactic = use_clue(Clue) | suppose(Fact)

// The first step of the shortest way to a clash or a goal, and the number of sentences in all of
// it.
type Plan { tactic: Tactic, length: Int }

// There are only 3^6 things that could be known, so it tries them all and remembers each plan.
type Search {
  statements: ProofOnly<List<Statement>>,
  clues: List<Clue>,
  plans: Map<Worlds, Plan> = Map(),
}
  // The clues stand for just these statements, and a plan that's remembered is still good.
  claim every clue in @clues { is_among(clue.quoted, @statements) }
  claim every statement in @statements {
    any clue in @clues { clue.quoted == [statement] }
  }
  claim every known, plan in @plans { plan.suits(@clues, known) }

// The limit on the length shows that adding lengths can't overflow.
spec fn Plan.suits(self, clues: [Clue], known: Worlds) -> Bool {
  1 <= @length <= 3 * known.count() - 2 and @tactic.suits(clues, known)
}

// The tactic can be used here.
spec fn Tactic.suits(self, clues: [Clue], known: Worlds) -> Bool {
  match self {
    :use_clue(clue) => clues.has(clue) and clue.read(known) != :nothing_new
    :suppose(fact) => known.is_open(fact.seat)
  }
}

// It can be used here, and if it's a supposition, that leads to a clash.
spec fn Tactic.works(self, statements: [Statement], clues: [Clue], known: Worlds) -> Bool {
  @suits(clues, known) and if self is :suppose(fact) { rules_out(statements, known.assuming(fact)) }
}

fn Search.new(statements: [Statement]) -> Search {
  claim result.statements == statements

  // The newest card comes first, so that an argument starts from it where it can. Counts come last,
  // so that they're never used where one card would do as well.
  singles = statements.reversed().map(statement => Clue.new([statement]))
  counts = groups_to_count(statements).map(group => Clue.new(group))
  Search { statements: proof_only(statements), clues: singles + counts }
}

// Each two or three different counting cards, with their speakers from left to right.
fn groups_to_count(statements: [Statement]) -> List<List<Statement>> {
  claim every group in result { are_countable(group) and is_among(group, statements) }

  counting = Card.all
    .filter(card => card.is_counting())
    .filter_map(card => statements.first_where(statement => statement.card == card))
  match counting.sorted_by(statement => statement.speaker) {
    [a, b] => [[a, b]]
    [a, b, c] => [[a, b], [a, c], [b, c], [a, b, c]]
    else => []
  }
}

fn Search.take_step(edit self, known: Worlds, tactic: Tactic) -> Step {
  proved require known.is_list_of_facts() and tactic.works(@statements, @clues, known)
  decreases (known.count(), 1)

  claim @statements == old @statements and @clues == old @clues
  claim follows(result, @statements, known.facts()) and result.gets_further(known)
  claim any world: Assignment { known.has(world) and all_hold(conclusions(result), world) }

  match tactic {
    :use_clue(clue) => clue.step(known) else panic("a plan only uses a clue that helps")
    :suppose(fact) => @refute(known, fact)
  }
}

// Supposes a nose, and argues from it to a clash.
fn Search.refute(edit self, known: Worlds, supposed: Fact) -> Step {
  proved require known.is_list_of_facts() and known.is_open(supposed.seat)
  proved require rules_out(@statements, known.assuming(supposed))
  decreases (known.count(), 0)

  claim @statements == old @statements and @clues == old @clues
  claim follows(result, @statements, known.facts())
    and result is :refute(fact, _)
    and fact == supposed

  supposing = known.assuming(supposed)
  proof worlds.learning(known, [supposed], supposing)
  proof worlds.splitting(known, supposed.seat)
  steps = @steps_to_clash(supposing)
  proof soundness.still_sound(
    steps,
    @statements,
    supposing.facts(),
    @statements,
    known.facts() + [supposed],
  )
  :refute(supposed, steps)
}

fn Search.steps_to_clash(edit self, start: Worlds) -> List<Step> {
  proved require start.is_list_of_facts() and rules_out(@statements, start)
  decreases (start.count(), 2)

  claim @statements == old @statements and @clues == old @clues
  claim is_sound(result, @statements, start.facts()) and ends_in_clash(result)

  var known = start, steps = List<Step>()
  while steps.last() is not some(:clash(_, _)) {
    decreases if ends_in_clash(steps) { 0 } else { 1 + known.count() }

    // There's still a clash to be found.
    invariant known.count() <= start.count() and rules_out(@statements, known)
    invariant every fact: Fact {
      known.agree_on(fact) == (start.agree_on(fact) or all_conclusions(steps).has(fact))
    }

    step = @take_step(known, @plan(known).tactic)
    proof soundness.one_more_step(steps, @statements, start.facts(), step, known.facts())
    known = learn(known, step.found())
    steps.push(step)
  }

  steps
}

fn Search.plan(edit self, known: Worlds) -> Plan {
  proved require known.is_list_of_facts() and rules_out(@statements, known)
  decreases known.count()

  claim @statements == old @statements and @clues == old @clues
  claim result.suits(@clues, known)

  if @plans.get(known) is some(plan) { return plan }
  if @clues.first_where(clue => clue.read(known) == :clashes) is some(clue) {
    return Plan { tactic: :use_clue(clue), length: 1 }
  }

  var options = List<Plan>()
  for clue in copy @clues {
    if clue.read(known) is :narrows_to(narrowed) {
      proof worlds.a_part_is_smaller(known, narrowed)
      options.push(Plan { tactic: :use_clue(clue), length: 1 + @plan(narrowed).length })
    }
  }

  for seat in 0..seat_count {
    invariant every option in options { option.suits(@clues, known) }

    // There's always an option while any nose is open.
    invariant not options.is_empty() or every earlier in 0..seat { not known.is_open(earlier) }

    if known.agreed_nose(seat) is not none { continue }

    // A supposition takes a sentence to make and one to withdraw. The shorter case is the one
    // that's supposed, to keep the argument shallow.
    honest = Fact { seat, nose: :honest }
    lying = honest.opposite()
    proof worlds.splitting(known, seat)
    if_honest = @plan(known.assuming(honest)).length
    if_lying = @plan(known.assuming(lying)).length
    supposed = if if_honest <= if_lying { honest } else { lying }
    options.push(Plan { tactic: :suppose(supposed), length: 2 + if_honest + if_lying })
  }

  proof if options.is_empty() { worlds.only_one_is_left(known) }
  prove if options.is_empty() {
    every clue in @clues {
      if clue.quoted.size == 1 {
        any world: Assignment { known.has(world) and clue.allowed.has(world) }
      }
    }
  }

  prove if options.is_empty() {
    every statement in @statements {
      any world: Assignment { known.has(world) and statement.allows(world) }
    }
  }

  best = options.min_by(plan => plan.length) else panic("no consistent assignment is left here")
  @plans[known] = best
  best
}
