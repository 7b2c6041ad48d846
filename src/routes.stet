// Looks ahead for the shortest argument that reaches some forced noses.
part of explanations

// The noses that an argument has to reach, and all those that it could find on the way. It
// remembers how many sentences are still needed from each thing that could be known.
type Goal { wanted: List<Fact>, forced: List<Fact>, distances: Map<Worlds, Int> = Map() }
  claim every fact in @wanted { @forced.has(fact) }
  claim every known, distance in @distances { 0 <= distance <= longest_step * known.count() }

const longest_step = 3 * assignment_count

fn Goal.is_reached(self, known: Worlds) -> Bool { @wanted.all(fact => known.knows(fact.seat)) }

fn Goal.pending(self, known: Worlds) -> List<Fact> {
  claim every fact: Fact {
    result.has(fact) == (@forced.has(fact) and known.is_open(fact.seat))
  }

  @forced.filter(fact => not known.knows(fact.seat))
}

// The statements rule out the opposite of each of these facts.
spec fn all_follow(facts: [Fact], statements: [Statement]) -> Bool {
  every fact in facts, world: Assignment {
    if all_allow(statements, world) { nose_of(world, fact.seat) == fact.nose }
  }
}

// A step that could be taken next, with its number of sentences and what's known after it.
type Opening { tactic: Tactic, length: Int, then_known: Worlds }

spec fn Opening.suits(self, statements: [Statement], clues: [Clue], known: Worlds) -> Bool {
  1 <= @length <= longest_step
    and @then_known.is_list_of_facts()
    and @then_known.count() < known.count()
    and @tactic.works(statements, clues, known)
}

spec fn Plan.is_route(self, statements: [Statement], clues: [Clue], known: Worlds) -> Bool {
  0 <= @length <= longest_step * known.count() and @tactic.works(statements, clues, known)
}

// The first step of the shortest argument that reaches the goal.
fn Search.deduce_toward(edit self, edit goal: Goal, known: Worlds) -> Deduction {
  proved require known.is_list_of_facts() and not goal.is_reached(known)
  proved require all_follow(goal.forced, @statements)

  claim @statements == old @statements and @clues == old @clues
  claim goal.wanted == old goal.wanted and goal.forced == old goal.forced
  claim follows(result, @statements, known.facts()) and result.gets_further(known)

  @carry_out(known, @route(edit goal, known).tactic)
}

// Of the openings that reach the goal soonest, it plans to take the easiest.
fn Search.route(edit self, edit goal: Goal, known: Worlds) -> Plan {
  proved require known.is_list_of_facts() and not goal.is_reached(known)
  proved require all_follow(goal.forced, @statements)
  decreases (known.count(), 0)

  claim @statements == old @statements and @clues == old @clues
  claim goal.wanted == old goal.wanted and goal.forced == old goal.forced
  claim result.is_route(@statements, @clues, known)

  var options = List<Plan>()
  for opening in @openings(known, goal.pending(known)).sorted_by(opening => opening.length) {
    length = opening.length + @distance(edit goal, opening.then_known)
    options.push(Plan { tactic: opening.tactic, length })
  }

  options.min_by(plan => plan.length) else panic("any forced nose can be found by a supposition")
}

fn Search.distance(edit self, edit goal: Goal, known: Worlds) -> Int {
  proved require known.is_list_of_facts() and all_follow(goal.forced, @statements)
  decreases (known.count(), 1)

  claim @statements == old @statements and @clues == old @clues
  claim goal.wanted == old goal.wanted and goal.forced == old goal.forced
  claim 0 <= result <= longest_step * known.count()

  if goal.is_reached(known) { return 0 }
  if goal.distances.get(known) is some(distance) { return distance }
  distance = @route(edit goal, known).length
  goal.distances[known] = distance
  distance
}

fn Search.openings(edit self, known: Worlds, pending: [Fact]) -> List<Opening> {
  proved require known.is_list_of_facts() and all_follow(pending, @statements)
  proved require every fact in pending { known.is_open(fact.seat) }

  claim @statements == old @statements and @clues == old @clues
  claim result.size >= pending.size
  claim every opening in result { opening.suits(@statements, @clues, known) }

  var openings = List<Opening>()
  for clue in @clues {
    if clue.read(known) is :narrows_to(then_known) {
      proof worlds.a_part_is_smaller(known, then_known)
      openings.push(Opening { tactic: :use_clue(clue), length: 1, then_known })
    }
  }

  for fact in pending {
    proof worlds.splitting(known, fact.seat)
    length = 2 + @plan(known.assuming(fact.opposite())).length
    openings.push(Opening {
      tactic: :suppose(fact.opposite()),
      length,
      then_known: known.assuming(fact),
    })
  }

  openings
}
