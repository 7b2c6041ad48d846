// Finds the shortest argument from some known noses to a goal, which is some more forced noses. It
// leaves what's inside each supposition to the search for a clash.
import ./arguments { Deduction, supposition_steps }
import ./cards { Statement }
import ./clash_search { ClashSearch, Tactic }
import ./puppets { Assignment, Fact, nose_of }
import ./soundness { follows }
import ./stage { all_allow }
import ./worlds { Worlds }

pub type GoalSearch {
  pub readonly clashes: ClashSearch,
  pub readonly wanted: List<Fact>,
  forced: List<Fact>,                    // These are all the noses that it could find on the way.
  steps_left: Map<Worlds, Int> = Map(),  // These are the answers of `steps_to_goal` so far.
}
  claim every fact in @wanted { @forced.has(fact) }
  claim all_follow(@forced, @clashes.statements)
  claim every known, steps in @steps_left { 0 <= steps <= most_steps_to_goal(known) }

// The statements rule out the opposite of each of these facts.
pub spec fn all_follow(facts: [Fact], statements: [Statement]) -> Bool {
  every fact in facts, world: Assignment {
    if all_allow(statements, world) { nose_of(world, fact.seat) == fact.nose }
  }
}

// An inference takes one step and rules out at least one assignment. A supposition that rules out n
// takes two, and at most 3n - 2 to reach its clash. So no assignment costs more than three steps.
// The limit is only here to show that adding steps can't overflow.
spec fn most_steps_to_goal(known: Worlds) -> Int { 3 * known.count() }

// How an argument to the goal begins, with the steps in its first deduction and in all of it.
type Route { first: Tactic, first_steps: Int, steps: Int }

spec fn Route.is_good(self, clashes: ClashSearch, known: Worlds) -> Bool {
  0 <= @steps <= most_steps_to_goal(known)
    and @first.works(clashes.statements, clashes.clues, known)
}

spec fn is_same_search(now: GoalSearch, then: GoalSearch) -> Bool {
  now.wanted == then.wanted
    and now.forced == then.forced
    and now.clashes.statements == then.clashes.statements
    and now.clashes.clues == then.clashes.clues
}

pub fn GoalSearch.new(statements: [Statement], wanted: [Fact], forced: [Fact]) -> GoalSearch {
  proved require (every fact in wanted { forced.has(fact) }) and all_follow(forced, statements)

  claim result.clashes.statements == statements and result.wanted == wanted

  GoalSearch { clashes: ClashSearch.new(statements), wanted, forced }
}

pub fn GoalSearch.is_reached(self, known: Worlds) -> Bool {
  @wanted.all(fact => known.knows(fact.seat))
}

// The first deduction of the shortest argument that reaches the goal.
pub fn GoalSearch.next_deduction(edit self, known: Worlds) -> Deduction {
  proved require known.is_list_of_facts() and not @is_reached(known)

  claim is_same_search(self, old self)
  claim follows(result, @clashes.statements, known.facts()) and result.gets_further(known)

  route = @best_route(known)
  @clashes.carry_out(known, route.first)
}

// Of equally short routes, it takes the one whose first deduction is shortest. If that's shared
// too, the clues come in their order, and then suppositions from left to right.
fn GoalSearch.best_route(edit self, known: Worlds) -> Route {
  proved require known.is_list_of_facts() and not @is_reached(known)
  decreases (known.count(), 0)

  claim is_same_search(self, old self)
  claim result.is_good(@clashes, known)

  var routes = List<Route>()
  for clue in copy @clashes.clues {
    if clue.read(known) is :narrows_to(narrowed) {
      proof worlds.a_part_is_smaller(known, narrowed)
      steps = 1 + @steps_to_goal(narrowed)
      routes.push(Route { first: :use_clue(clue), first_steps: 1, steps })
    }
  }

  for fact in @pending(known) {
    proof worlds.splitting(known, fact.seat)
    supposed = fact.opposite()
    first_steps = supposition_steps + @clashes.steps_to_clash(known.assuming(supposed))
    steps = first_steps + @steps_to_goal(known.assuming(fact))
    routes.push(Route { first: :suppose(supposed), first_steps, steps })
  }

  routes.min_by(route => (route.steps, route.first_steps))
    else panic("any forced nose can be found by a supposition")
}

fn GoalSearch.steps_to_goal(edit self, known: Worlds) -> Int {
  proved require known.is_list_of_facts()
  decreases (known.count(), 1)

  claim is_same_search(self, old self)
  claim 0 <= result <= most_steps_to_goal(known)

  if @is_reached(known) { return 0 }
  if @steps_left.get(known) is some(steps) { return steps }
  steps = @best_route(known).steps
  @steps_left[known] = steps
  steps
}

// The forced noses that aren't known yet.
fn GoalSearch.pending(self, known: Worlds) -> List<Fact> {
  claim every fact: Fact {
    result.has(fact) == (@forced.has(fact) and known.is_open(fact.seat))
  }

  @forced.filter(fact => not known.knows(fact.seat))
}
