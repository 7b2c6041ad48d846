// Finds the shortest argument from some known noses to a clash. A refusal is explained by one, and
// every supposition has one inside it.
import ./arguments { Deduction, supposition_steps }
import ./cards { Statement }
import ./clues { Clue, are_clues_in, clues_in }
import ./puppets { Assignment, Fact, all_hold, seat_count }
import ./soundness { all_conclusions, conclusions, ends_in_clash, follows, is_sound }
import ./stage { rules_out }
import ./worlds { Worlds }

// How to make the next deduction.
pub type Tactic = use_clue(Clue) | suppose(Fact)

// The clue tells something new, or the nose to suppose is still open.
spec fn Tactic.is_available(self, clues: [Clue], known: Worlds) -> Bool {
  match self {
    :use_clue(clue) => clues.has(clue) and clue.read(known) != :nothing_new
    :suppose(fact) => known.is_open(fact.seat)
  }
}

// It's available, and if it's a supposition, that leads to a clash.
pub spec fn Tactic.works(self, statements: [Statement], clues: [Clue], known: Worlds) -> Bool {
  @is_available(clues, known)
    and if self is :suppose(fact) { rules_out(statements, known.assuming(fact)) }
}

// How the shortest argument to a clash begins, and the number of steps in all of it.
type ClashPlan { first: Tactic, steps: Int }

spec fn ClashPlan.is_good(self, clues: [Clue], known: Worlds) -> Bool {
  1 <= @steps <= most_steps_to_clash(known) and @first.is_available(clues, known)
}

// At worst, an argument splits n assignments into a case for each. That takes n - 1 suppositions of
// two steps and n clashes of one, or 3n - 2 steps. The limit is only here to show that adding steps
// can't overflow.
pub spec fn most_steps_to_clash(known: Worlds) -> Int {
  supposition_steps * (known.count() - 1) + known.count()
}

// There are only 3^6 things that could be known, so it tries them all and remembers each plan.
pub type ClashSearch {
  pub readonly statements: ProofOnly<List<Statement>>,
  pub readonly clues: List<Clue>,
  plans: Map<Worlds, ClashPlan> = Map(),
}
  claim are_clues_in(@clues, @statements)

  // A plan that's remembered is still good.
  claim every known, plan in @plans { plan.is_good(@clues, known) }

pub fn ClashSearch.new(statements: [Statement]) -> ClashSearch {
  claim result.statements == statements

  ClashSearch { statements: proof_only(statements), clues: clues_in(statements) }
}

pub fn ClashSearch.argue_to_clash(edit self, start: Worlds) -> List<Deduction> {
  proved require start.is_list_of_facts() and rules_out(@statements, start)
  decreases (start.count(), 2)

  claim @statements == old @statements and @clues == old @clues
  claim is_sound(result, @statements, start.facts()) and ends_in_clash(result)

  var known = start, argument = List<Deduction>()
  while argument.last() is not some(:clash(_, _)) {
    decreases if ends_in_clash(argument) { 0 } else { 1 + known.count() }

    // There's still a clash to be found.
    invariant known.count() <= start.count() and rules_out(@statements, known)
    invariant every fact: Fact {
      known.agree_on(fact) == (start.agree_on(fact) or all_conclusions(argument).has(fact))
    }

    deduction = @carry_out(known, @plan(known).first)
    proof soundness.one_more_deduction(
      argument,
      @statements,
      start.facts(),
      deduction,
      known.facts(),
    )
    known = known.learn(deduction.found())
    argument.push(deduction)
  }

  argument
}

pub fn ClashSearch.carry_out(edit self, known: Worlds, tactic: Tactic) -> Deduction {
  proved require known.is_list_of_facts() and tactic.works(@statements, @clues, known)
  decreases (known.count(), 1)

  claim @statements == old @statements and @clues == old @clues
  claim follows(result, @statements, known.facts()) and result.gets_further(known)
  claim any world: Assignment { known.has(world) and all_hold(conclusions(result), world) }

  match tactic {
    :use_clue(clue) => clue.deduce(known) else panic("a plan only uses a clue that helps")
    :suppose(fact) => @refute(known, fact)
  }
}

// Supposes a nose, and argues from it to a clash.
fn ClashSearch.refute(edit self, known: Worlds, supposed: Fact) -> Deduction {
  proved require known.is_list_of_facts() and known.is_open(supposed.seat)
  proved require rules_out(@statements, known.assuming(supposed))
  decreases (known.count(), 0)

  claim @statements == old @statements and @clues == old @clues
  claim follows(result, @statements, known.facts())
    and result is :refute(fact, _)
    and fact == supposed

  supposing = known.assuming(supposed)
  proof worlds.learning(known, [supposed], supposing)
  proof worlds.splitting(known, supposed.seat)
  argument = @argue_to_clash(supposing)
  proof soundness.still_sound(
    argument,
    @statements,
    supposing.facts(),
    @statements,
    known.facts() + [supposed],
  )
  :refute(supposed, argument)
}

// The length of the argument that `argue_to_clash` would give.
pub fn ClashSearch.steps_to_clash(edit self, known: Worlds) -> Int {
  proved require known.is_list_of_facts() and rules_out(@statements, known)

  claim @statements == old @statements and @clues == old @clues
  claim 1 <= result <= most_steps_to_clash(known)

  @plan(known).steps
}

// Of equally short plans, it takes the first: the clues in their order, and then suppositions from
// left to right.
fn ClashSearch.plan(edit self, known: Worlds) -> ClashPlan {
  proved require known.is_list_of_facts() and rules_out(@statements, known)
  decreases known.count()

  claim @statements == old @statements and @clues == old @clues
  claim result.is_good(@clues, known)

  if @plans.get(known) is some(plan) { return plan }
  if @clues.first_where(clue => clue.read(known) == :clashes) is some(clue) {
    return ClashPlan { first: :use_clue(clue), steps: 1 }
  }

  var options = List<ClashPlan>()
  for clue in copy @clues {
    if clue.read(known) is :narrows_to(narrowed) {
      proof worlds.a_part_is_smaller(known, narrowed)
      options.push(ClashPlan { first: :use_clue(clue), steps: 1 + @plan(narrowed).steps })
    }
  }

  for seat in 0..seat_count {
    invariant every option in options { option.is_good(@clues, known) }

    // There's always an option while any nose is open.
    invariant not options.is_empty() or every earlier in 0..seat { not known.is_open(earlier) }

    if known.agreed_nose(seat) is not none { continue }

    // The shorter case is the one that's supposed, to keep the argument shallow.
    honest = Fact { seat, nose: :honest }
    lying = honest.opposite()
    proof worlds.splitting(known, seat)
    if_honest = @plan(known.assuming(honest)).steps
    if_lying = @plan(known.assuming(lying)).steps
    supposed = if if_honest <= if_lying { honest } else { lying }
    options.push(ClashPlan {
      first: :suppose(supposed),
      steps: supposition_steps + if_honest + if_lying,
    })
  }

  proof if options.is_empty() { worlds.only_one_is_left(known) }
  prove if options.is_empty() {
    every clue in @clues {
      if clue.quoted.size == 1 {
        any world: Assignment { known.has(world) and clue.allowed.has(world) }
      }
    }
  }

  prove if options.is_empty() {
    every statement in @statements {
      any world: Assignment { known.has(world) and statement.allows(world) }
    }
  }

  best = options.min_by(plan => plan.steps) else panic("no consistent assignment is left here")
  @plans[known] = best
  best
}
