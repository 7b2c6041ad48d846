// Sets of assignments, a bit for each, for searches that ask many questions about one stage.
import ./puppets {
  Assignment, Fact, Nose, Seat, all_hold, assignment_count, lies, nose_of, seat_count,
}

pub data Worlds { bits: u64 }

pub spec fn Worlds.has(self, assignment: Assignment) -> Bool {
  opaque
  ((@bits >> assignment) & 1) == 1
}

// All of these assignments give the puppet this nose.
pub spec fn Worlds.agree_on(self, fact: Fact) -> Bool {
  every world: Assignment {
    if @has(world) { nose_of(world, fact.seat) == fact.nose }
  }
}

pub spec fn Worlds.is_open(self, seat: Seat) -> Bool {
  not @agree_on(Fact { seat, nose: :honest }) and not @agree_on(Fact { seat, nose: :lying })
}

// A search ends because each of its steps makes this smaller.
pub spec fn Worlds.count(self) -> Int {
  opaque

  claim 0 <= result <= assignment_count
  claim (result == 0) == every world: Assignment { not @has(world) }

  range_list(0, assignment_count).count(world => @has(world))
}

// These are all the assignments that fit some list of facts, and there's at least one.
pub spec fn Worlds.is_list_of_facts(self) -> Bool {
  opaque
  @bits != 0 and every world: Assignment {
    @has(world) or any fact: Fact { @agree_on(fact) and nose_of(world, fact.seat) != fact.nose }
  }
}

pub const all = Worlds { bits: u64.max_value() }

pub fn matching(is_wanted: fn(Assignment) -> Bool) -> Worlds {
  claim every world: Assignment { result.has(world) == is_wanted(world) }

  var bits: u64 = 0
  for assignment in 0..assignment_count {
    invariant every world: Assignment {
      Worlds { bits }.has(world) == (world < assignment and is_wanted(world))
    }

    if is_wanted(assignment) { bits |= u64(1) << assignment }
  }

  Worlds { bits }
}

const where_lying = List.filled_by(seat_count, seat => matching(world => lies(world, seat)))

// The assignments in which all of these facts hold.
pub fn given(facts: [Fact]) -> Worlds {
  claim every world: Assignment { result.has(world) == all_hold(facts, world) }
  claim if not result.is_empty() {
    result.is_list_of_facts() and every fact: Fact { result.agree_on(fact) == facts.has(fact) }
  }

  var worlds = all
  for fact in facts { worlds = worlds.assuming(fact) }
  proof if not worlds.is_empty() { facts_imply_no_others(worlds, facts) }
  worlds
}

pub fn Worlds.size(self) -> Int { @bits.count_ones() }

pub fn Worlds.is_empty(self) -> Bool {
  claim result == every world: Assignment { not @has(world) }

  @bits == 0
}

pub fn Worlds.intersection(self, other: Worlds) -> Worlds {
  claim every world: Assignment { result.has(world) == (@has(world) and other.has(world)) }

  Worlds { bits: @bits & other.bits }
}

pub fn Worlds.is_within(self, other: Worlds) -> Bool {
  claim result == every world: Assignment {
    if @has(world) { other.has(world) }
  }

  @intersection(other) == self
}

pub fn Worlds.assuming(self, fact: Fact) -> Worlds {
  claim every world: Assignment {
    result.has(world) == (@has(world) and nose_of(world, fact.seat) == fact.nose)
  }

  lying = where_lying[fact.seat].bits
  Worlds { bits: @bits & if fact.nose == :lying { lying } else { ~lying } }
}

// What's known once these facts are too.
pub fn Worlds.learn(self, facts: [Fact]) -> Worlds {
  proved require @is_list_of_facts()
  proved require any world: Assignment { @has(world) and all_hold(facts, world) }

  claim result.is_list_of_facts()
  claim every world: Assignment {
    result.has(world) == (@has(world) and all_hold(facts, world))
  }

  claim every fact: Fact {
    result.agree_on(fact) == (@agree_on(fact) or facts.has(fact))
  }

  claim result.count() <= @count()
  claim if any fact in facts { not @agree_on(fact) } { result.count() < @count() }

  learned = @intersection(given(facts))
  proof learning(self, facts, learned)
  proof if learned != self { a_part_is_smaller(self, learned) }
  learned
}

pub fn Worlds.knows(self, seat: Seat) -> Bool {
  claim result == not @is_open(seat)

  @is_empty() or @agreed_nose(seat) is not none
}

// The nose that all of these assignments give the puppet, if they agree.
pub fn Worlds.agreed_nose(self, seat: Seat) -> Nose? {
  require not @is_empty()

  claim every nose: Nose { (result == nose) == @agree_on(Fact { seat, nose }) }

  if @assuming(Fact { seat, nose: :lying }).is_empty() { return :honest }
  if @assuming(Fact { seat, nose: :honest }).is_empty() { return :lying }
  none
}

// All that these assignments agree about, from left to right.
pub fn Worlds.facts(self) -> List<Fact> {
  require not @is_empty()

  claim never panics
  claim every fact: Fact { result.has(fact) == @agree_on(fact) }
  claim if @is_list_of_facts() {
    every world: Assignment { @has(world) == all_hold(result, world) }
  }

  var facts = List<Fact>()
  for seat in 0..seat_count {
    // The prover can find this by itself, but only after a long search.
    invariant every fact: Fact { facts.has(fact) == (fact.seat < seat and @agree_on(fact)) }

    if @agreed_nose(seat) is some(nose) { facts.push(Fact { seat, nose }) }
  }

  facts
}

// Knowing some noses says nothing about the rest, since any other could be turned round.
proof fn facts_imply_no_others(worlds: Worlds, facts: [Fact]) {
  require not worlds.is_empty()
  require every world: Assignment { worlds.has(world) == all_hold(facts, world) }

  claim worlds.is_list_of_facts()
  claim every fact: Fact { worlds.agree_on(fact) == facts.has(fact) }

  prove every fact: Fact, world: Assignment {
    if worlds.has(world) and worlds.agree_on(fact) { facts.has(fact) }
  } by {
    turned = world ^ (1 << fact.seat)
    prove every seat: Seat {
      (nose_of(turned, seat) == nose_of(world, seat)) == (seat != fact.seat)
    }
  }
}

// To learn some facts is to know those as well, and no others.
pub proof fn learning(before: Worlds, facts: [Fact], after: Worlds) {
  require before.is_list_of_facts() and not after.is_empty()
  require every world: Assignment {
    after.has(world) == (before.has(world) and all_hold(facts, world))
  }

  claim after.is_list_of_facts()
  claim every fact: Fact {
    after.agree_on(fact) == (before.agree_on(fact) or facts.has(fact))
  }

  facts_imply_no_others(after, before.facts() + facts)
}

pub proof fn rebuilt_from_facts(worlds: Worlds) {
  require worlds.is_list_of_facts()

  claim given(worlds.facts()) == worlds
}

pub proof fn counts_add_up(whole: Worlds, part: Worlds, rest: Worlds) {
  require every world: Assignment {
    whole.has(world) == (part.has(world) or rest.has(world))
      and not (part.has(world) and rest.has(world))
  }

  claim whole.count() == part.count() + rest.count()
}

pub proof fn a_part_is_smaller(whole: Worlds, part: Worlds) {
  require part.is_within(whole) and part != whole

  claim part.count() < whole.count()

  counts_add_up(whole, part, Worlds { bits: whole.bits & ~part.bits })
}

// An open nose splits the assignments into two cases.
pub proof fn splitting(known: Worlds, seat: Seat) {
  require known.is_list_of_facts() and known.is_open(seat)

  spec if_honest = known.assuming(Fact { seat, nose: :honest })
  spec if_lying = known.assuming(Fact { seat, nose: :lying })
  claim if_honest.is_list_of_facts() and if_lying.is_list_of_facts()
  claim if_honest.count() > 0 and if_lying.count() > 0
  claim known.count() == if_honest.count() + if_lying.count()

  learning(known, [Fact { seat, nose: :honest }], if_honest)
  learning(known, [Fact { seat, nose: :lying }], if_lying)
  counts_add_up(known, if_honest, if_lying)
}

// Two assignments that give every puppet the same nose are the same.
pub proof fn only_one_is_left(known: Worlds) {
  require every seat in 0..seat_count { not known.is_open(seat) }

  claim every one: Assignment, other: Assignment {
    if known.has(one) and known.has(other) { one == other }
  }
}

// To keep only what some assignments agree about loses none of them, and nothing that was known.
pub proof fn summing_up(left: Worlds, known: Worlds) {
  require not left.is_empty() and left.is_within(known)

  spec summary = given(left.facts())
  claim left.is_within(summary) and summary.is_list_of_facts()
  claim if known.is_list_of_facts() { summary.is_within(known) }

  prove every world: Assignment {
    if left.has(world) { all_hold(left.facts(), world) }
  }

  prove every fact: Fact {
    if known.agree_on(fact) { summary.agree_on(fact) }
  }
}

pub proof fn one_is_left_once_all_is_known(known: Worlds) {
  require not known.is_empty()

  claim (known.size() == 1) == every seat in 0..seat_count { not known.is_open(seat) }
}
