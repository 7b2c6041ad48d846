// The row of puppets, and the ways that their noses could turn out.

pub const seat_count = 6

// A place in the row, counted from the audience's left.
pub type Seat = Int where 0 <= it < seat_count

const names: [Str; seat_count] = ["Ada", "Bo", "Cy", "Dot", "Eli", "Fay"]

pub fn name_of(seat: Seat) -> Str { names[seat] }

// All that an honest puppet says is true, and all that a lying puppet says is false.
pub type Nose = honest | lying

pub fn Nose.opposite(self) -> Nose {
  claim result != self

  if self == :honest { :lying } else { :honest }
}

pub const assignment_count = 1 << seat_count

// A nose for every puppet. Bit n is set if the puppet in seat n lies.
pub type Assignment = Int where 0 <= it < assignment_count

pub fn lies(assignment: Assignment, seat: Seat) -> Bool { ((assignment >> seat) & 1) == 1 }

pub fn nose_of(assignment: Assignment, seat: Seat) -> Nose {
  if lies(assignment, seat) { :lying } else { :honest }
}

// Whatever the six noses are, an Assignment stands for them, so trying each of those misses
// nothing.
pub proof fn no_row_is_missed(noses: [Nose; seat_count]) {
  claim any assignment in 0..assignment_count {
    every seat in 0..seat_count { nose_of(assignment, seat) == noses[seat] }
  }
}

expect nose_of(0b000010, 1) == :lying and nose_of(0b000010, 0) == :honest

// That one puppet has a certain nose.
pub data Fact { seat: Seat, nose: Nose }

pub fn Fact.opposite(self) -> Fact {
  claim result.seat == @seat and result.nose != @nose

  Fact { seat: @seat, nose: @nose.opposite() }
}

pub spec fn all_hold(facts: [Fact], assignment: Assignment) -> Bool {
  every fact in facts { nose_of(assignment, fact.seat) == fact.nose }
}

pub fn facts_of(assignment: Assignment) -> List<Fact> {
  List.filled_by(seat_count, seat => Fact { seat, nose: nose_of(assignment, seat) })
}
