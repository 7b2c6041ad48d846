// Sets of assignments, a bit for each, for searches that ask many questions about one stage.
import ./puppets {
  Assignment, Fact, Nose, Seat, all_hold, assignment_count, lies, nose_of, seat_count,
}

pub data Worlds { bits: u64 }

pub spec fn Worlds.has(self, assignment: Assignment) -> Bool { ((@bits >> assignment) & 1) == 1 }

// All of these assignments give the puppet this nose.
pub spec fn Worlds.agree_on(self, fact: Fact) -> Bool {
  every world: Assignment {
    if @has(world) { nose_of(world, fact.seat) == fact.nose }
  }
}

pub const all = Worlds { bits: u64.max_value() }

pub fn matching(is_wanted: fn(Assignment) -> Bool) -> Worlds {
  claim every world: Assignment { result.has(world) == is_wanted(world) }

  var bits: u64 = 0
  for assignment in 0..assignment_count {
    invariant every world: Assignment {
      Worlds { bits }.has(world) == (world < assignment and is_wanted(world))
    }

    if is_wanted(assignment) { bits |= u64(1) << assignment }
  }

  Worlds { bits }
}

const where_lying = List.filled_by(seat_count, seat => matching(world => lies(world, seat)))

// The assignments in which all of these facts hold.
pub fn given(facts: [Fact]) -> Worlds {
  claim every world: Assignment { result.has(world) == all_hold(facts, world) }

  var worlds = all
  for fact in facts { worlds = worlds.assuming(fact) }
  worlds
}

pub fn Worlds.size(self) -> Int { @bits.count_ones() }

pub fn Worlds.is_empty(self) -> Bool {
  claim result == every world: Assignment { not @has(world) }

  @bits == 0
}

pub fn Worlds.intersection(self, other: Worlds) -> Worlds {
  claim every world: Assignment { result.has(world) == (@has(world) and other.has(world)) }

  Worlds { bits: @bits & other.bits }
}

pub fn Worlds.is_within(self, other: Worlds) -> Bool {
  claim result == every world: Assignment {
    if @has(world) { other.has(world) }
  }

  @intersection(other) == self
}

pub fn Worlds.assuming(self, fact: Fact) -> Worlds {
  claim every world: Assignment {
    result.has(world) == (@has(world) and nose_of(world, fact.seat) == fact.nose)
  }

  lying = where_lying[fact.seat].bits
  Worlds { bits: @bits & if fact.nose == :lying { lying } else { ~lying } }
}

// The nose that all of these assignments give the puppet, if they agree.
pub fn Worlds.agreed_nose(self, seat: Seat) -> Nose? {
  require not @is_empty()

  claim every nose: Nose { (result == nose) == @agree_on(Fact { seat, nose }) }

  if @assuming(Fact { seat, nose: :lying }).is_empty() { return :honest }
  if @assuming(Fact { seat, nose: :honest }).is_empty() { return :lying }
  none
}

// All that these assignments agree about, from left to right.
pub fn Worlds.facts(self) -> List<Fact> {
  claim every fact: Fact { result.has(fact) == @agree_on(fact) }

  var facts = List<Fact>()
  for seat in 0..seat_count {
    // The prover can find this by itself, but only after a long search.
    invariant every fact: Fact { facts.has(fact) == (fact.seat < seat and @agree_on(fact)) }

    if @agreed_nose(seat) is some(nose) { facts.push(Fact { seat, nose }) }
  }

  facts
}
