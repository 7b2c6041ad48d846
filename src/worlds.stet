// Sets of assignments, a bit for each, for searches that ask many questions about one stage.
import ./puppets { Assignment, Fact, Nose, Seat, assignment_count, lies, seat_count }

pub data Worlds { bits: u64 }

pub const all = Worlds { bits: u64.max_value() }

pub fn matching(is_wanted: fn(Assignment) -> Bool) -> Worlds {
  var bits: u64 = 0
  for assignment in 0..assignment_count {
    if is_wanted(assignment) { bits |= u64(1) << assignment }
  }

  Worlds { bits }
}

const where_lying = List.filled_by(seat_count, seat => matching(world => lies(world, seat)))

// The assignments in which all of these facts hold.
pub fn given(facts: [Fact]) -> Worlds {
  var worlds = all
  for fact in facts { worlds = worlds.assuming(fact) }
  worlds
}

pub fn Worlds.size(self) -> Int { @bits.count_ones() }

pub fn Worlds.is_empty(self) -> Bool { @bits == 0 }

pub fn Worlds.intersection(self, other: Worlds) -> Worlds { Worlds { bits: @bits & other.bits } }

pub fn Worlds.is_within(self, other: Worlds) -> Bool { @intersection(other) == self }

pub fn Worlds.assuming(self, fact: Fact) -> Worlds {
  lying = where_lying[fact.seat].bits
  Worlds { bits: @bits & if fact.nose == :lying { lying } else { ~lying } }
}

// The nose that all of these assignments give the puppet, if they agree.
pub fn Worlds.agreed_nose(self, seat: Seat) -> Nose? {
  require not @is_empty()

  if @assuming(Fact { seat, nose: :lying }).is_empty() { return :honest }
  if @assuming(Fact { seat, nose: :honest }).is_empty() { return :lying }
  none
}

// All that these assignments agree about, from left to right.
pub fn Worlds.facts(self) -> List<Fact> {
  var facts = List<Fact>()
  for seat in 0..seat_count {
    if @agreed_nose(seat) is some(nose) { facts.push(Fact { seat, nose }) }
  }

  facts
}
