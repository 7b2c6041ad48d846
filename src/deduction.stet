// Finds short arguments, of the kind that a person would give, for what the referee has decided.
import ./cards { Statement }
import ./puppets { Fact, Nose, seat_count }
import ./stage { Stage }
import ./worlds { Worlds }

// Each step uses one statement, and lists just the known noses that it needs.
pub type Step =
  | infer(statement: Statement, given: List<Fact>, found: List<Fact>)
  | clash(statement: Statement, given: List<Fact>)
  | refute(supposed: Fact, steps: List<Step>)  // The steps end in a clash.

// What's known after this step that wasn't before.
pub fn Step.found(self) -> List<Fact> {
  match self {
    :infer(_, _, found) => found
    :clash(_, _) => []
    :refute(supposed, _) => [supposed.opposite()]
  }
}

fn Step.relies_on(self) -> List<Fact> {
  match self {
    :infer(_, given, _) | :clash(_, given) => given
    :refute(_, steps) => steps.flat_map(step => step.relies_on())
  }
}

// The part of an argument that leads to one fact.
pub fn steps_behind(argument: [Step], fact: Fact) -> List<Step> {
  var wanted: List<Fact> = [fact], steps = List<Step>()
  for step in reverse argument {
    if step.found().any(found => wanted.has(found)) {
      wanted.append(step.relies_on())
      steps.push(step)
    }
  }

  steps.reversed()
}

// Argues from the noses that are already explained to all the others that the stage forces.
pub fn explain_forced(stage: Stage, explained: [Fact]) -> List<Step> {
  var search = Search.new(stage.statements), known = worlds.given(explained), steps = List<Step>()
  loop {
    pending = forced_facts(stage).filter(fact => known.agreed_nose(fact.seat) is none)
    step = search.easiest_step(known, pending) else return steps
    known = known.intersection(worlds.given(step.found()))
    steps.push(step)
  }
}

// Argues from nothing to a clash. The statements must have no consistent assignment.
pub fn explain_conflict(statements: [Statement]) -> List<Step> {
  var search = Search.new(statements)
  search.steps_to_clash(worlds.all)
}

fn forced_facts(stage: Stage) -> List<Fact> {
  var facts = List<Fact>()
  for seat in 0..seat_count {
    if stage.verdict(seat) is some(nose) { facts.push(Fact { seat, nose }) }
  }

  facts
}

// A statement, with the assignments that it allows and those that make it true.
type Clue { statement: Statement, allowed: Worlds, true_in: Worlds }

type Reading = nothing_new | narrows_to(Worlds) | clashes

// What a person can see at once from one statement. In this file, `known` always holds every
// assignment that fits some list of facts.
fn Clue.read(self, known: Worlds) -> Reading {
  left = known.intersection(@allowed)
  if left.is_empty() { return :clashes }

  // A speaker is only judged at a glance by words that are plainly true or plainly false. Finding
  // the nose of one who says "my neighbors and I all lie" takes a supposition.
  speaker = @statement.speaker
  judges_speaker = known.agreed_nose(speaker) != left.agreed_nose(speaker)
  is_plain = known.is_within(@true_in) or known.intersection(@true_in).is_empty()
  if judges_speaker and not is_plain { return :nothing_new }

  narrowed = worlds.given(left.facts())
  if narrowed == known { :nothing_new } else { :narrows_to(narrowed) }
}

fn Clue.step(self, known: Worlds) -> Step? {
  match @read(known) {
    :nothing_new => none
    :clashes => :clash(@statement, @facts_needed(known, reading => reading == :clashes))
    :narrows_to(narrowed) => {
      found = narrowed.facts().filter(fact => known.agreed_nose(fact.seat) is none)
      given = @facts_needed(known, reading => {
        reading is :narrows_to(rest) and rest.is_within(worlds.given(found))
      })

      :infer(@statement, given, found)
    }
  }
}

// Leaves out each known fact that the reading can do without, apart from the speaker's own nose.
fn Clue.facts_needed(self, known: Worlds, is_enough: fn(Reading) -> Bool) -> List<Fact> {
  var needed = known.facts()
  for fact in known.facts() {
    others = needed.filter(other => other != fact)
    if fact.seat != @statement.speaker and is_enough(@read(worlds.given(others))) {
      needed = others
    }
  }

  needed
}

type Tactic = use_clue(Clue) | suppose(Fact)

// The first step of the shortest way to a clash, and the number of sentences in all of it.
type Plan { tactic: Tactic, length: Int }

// There are only 3^6 things that could be known, so it tries them all and remembers each plan.
type Search { clues: List<Clue>, plans: Map<Worlds, Plan> = Map() }

fn Search.new(statements: [Statement]) -> Search {
  // The newest card comes first, so that an argument starts from it where it can.
  Search {
    clues: statements.reversed().map(statement => Clue {
      statement,
      allowed: worlds.matching(world => statement.allows(world)),
      true_in: worlds.matching(world => statement.is_true(world)),
    }),
  }
}

// A step that finds one of the pending facts, or none if there are none.
fn Search.easiest_step(edit self, known: Worlds, pending: [Fact]) -> Step? {
  for clue in @clues {
    if clue.step(known) is some(step) { return step }
  }

  lengths = pending.map(fact => @plan(known.assuming(fact.opposite())).length)
  supposed = pending[try lengths.find_min_by(length => length)].opposite()
  :refute(supposed, @steps_to_clash(known.assuming(supposed)))
}

fn Search.steps_to_clash(edit self, start: Worlds) -> List<Step> {
  var known = start, steps = List<Step>()
  while steps.last() is not some(:clash(_, _)) {
    step: Step = match @plan(known).tactic {
      :use_clue(clue) => clue.step(known) else panic("a plan only uses a clue that helps")
      :suppose(fact) => :refute(fact, @steps_to_clash(known.assuming(fact)))
    }

    known = known.intersection(worlds.given(step.found()))
    steps.push(step)
  }

  steps
}

fn Search.plan(edit self, known: Worlds) -> Plan {
  if @plans.get(known) is some(plan) { return plan }
  if @clues.first_where(clue => clue.read(known) == :clashes) is some(clue) {
    return Plan { tactic: :use_clue(clue), length: 1 }
  }

  var options = List<Plan>()
  for clue in copy @clues {
    if clue.read(known) is :narrows_to(narrowed) {
      options.push(Plan { tactic: :use_clue(clue), length: 1 + @plan(narrowed).length })
    }
  }

  for seat in 0..seat_count {
    if known.agreed_nose(seat) is not none { continue }

    // A supposition takes a sentence to make and one to withdraw. The shorter case is the one
    // that's supposed, to keep the argument shallow.
    cases = Nose.all.map(nose => Fact { seat, nose })
    lengths = cases.map(fact => @plan(known.assuming(fact)).length)
    supposed = if lengths[0] <= lengths[1] { cases[0] } else { cases[1] }
    options.push(Plan { tactic: :suppose(supposed), length: 2 + lengths.sum() })
  }

  best = options.min_by(plan => plan.length) else panic("no consistent assignment is left here")
  @plans[known] = best
  best
}
