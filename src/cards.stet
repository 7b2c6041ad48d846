// The deck, and what each card means when a puppet says it.
import ./puppets { Assignment, Seat, lies, seat_count }

// The neighbors that a speaker must have for a card to make sense.
pub type Needs = nobody | left | right | both

pub table Card    | needs: Needs | words: Str {
  own_nose_grows  | :nobody      | "My own nose will grow"
  left_honest     | :left        | "My left neighbor is honest"
  left_lies       | :left        | "My left neighbor lies"
  right_honest    | :right       | "My right neighbor is honest"
  right_lies      | :right       | "My right neighbor lies"
  both_honest     | :both        | "Both my neighbors are honest"
  both_lie        | :both        | "Both my neighbors lie"
  one_lies        | :both        | "Exactly one of my neighbors lies"
  some_lie        | :both        | "At least one of my neighbors lies"
  neighbors_match | :both        | "My two neighbors' noses match"
  trio_lies       | :both        | "My neighbors and I all lie"
  matches_left    | :left        | "My nose matches my left neighbor's"
  unlike_right    | :right       | "My nose differs from my right neighbor's"
  all_left_honest | :left        | "Everyone to my left is honest"
  all_right_lie   | :right       | "Everyone to my right lies"
  ends_match      | :nobody      | "The noses at the two ends match"
  most_honest     | :nobody      | "At least four of us are honest"
  most_lie        | :nobody      | "At least four of us lie"
  half_lie        | :nobody      | "Exactly three of us lie"
  some_right_lie  | :right       | "Someone to my right lies"
}

pub fn Card.fits(self, speaker: Seat) -> Bool {
  match @needs {
    :nobody => true
    :left => speaker > 0
    :right => speaker < seat_count - 1
    :both => 0 < speaker < seat_count - 1
  }
}

// Whether all that matters to the card is how many of the six lie.
pub fn Card.is_counting(self) -> Bool { self is :most_honest | :most_lie | :half_lie }

// A card in a puppet's mouth.
pub data Statement { speaker: Seat, card: Card } where card.fits(speaker)

pub fn Statement.is_true(self, assignment: Assignment) -> Bool {
  seat = @speaker
  match @card {
    :own_nose_grows => lies(assignment, seat)
    :left_honest => not lies(assignment, seat - 1)
    :left_lies => lies(assignment, seat - 1)
    :right_honest => not lies(assignment, seat + 1)
    :right_lies => lies(assignment, seat + 1)
    :both_honest => not lies(assignment, seat - 1) and not lies(assignment, seat + 1)
    :both_lie => lies(assignment, seat - 1) and lies(assignment, seat + 1)
    :one_lies => lies(assignment, seat - 1) != lies(assignment, seat + 1)
    :some_lie => lies(assignment, seat - 1) or lies(assignment, seat + 1)
    :neighbors_match => lies(assignment, seat - 1) == lies(assignment, seat + 1)
    :trio_lies => liars_in(assignment, seat - 1, seat + 1) == 3
    :matches_left => lies(assignment, seat) == lies(assignment, seat - 1)
    :unlike_right => lies(assignment, seat) != lies(assignment, seat + 1)
    :all_left_honest => liars_in(assignment, 0, seat - 1) == 0
    :all_right_lie => liars_in(assignment, seat + 1, seat_count - 1) == seat_count - 1 - seat
    :ends_match => lies(assignment, 0) == lies(assignment, seat_count - 1)
    :most_honest => seat_count - liars_on_stage(assignment) >= 4
    :most_lie => liars_on_stage(assignment) >= 4
    :half_lie => liars_on_stage(assignment) == 3
    :some_right_lie => liars_in(assignment, seat + 1, seat_count - 1) > 0
  }
}

// Whether the speaker's nose is the right one for what it said.
pub fn Statement.allows(self, assignment: Assignment) -> Bool {
  @is_true(assignment) != lies(assignment, @speaker)
}

fn liars_in(assignment: Assignment, first: Seat, last: Seat) -> Int {
  var count = 0
  for seat in first..=last {
    if lies(assignment, seat) { count += 1 }
  }

  count
}

fn liars_on_stage(assignment: Assignment) -> Int { liars_in(assignment, 0, seat_count - 1) }

// No nose is right for a puppet who says that its own will grow.
claim every speaker: Seat, assignment: Assignment {
  not Statement { speaker, card: :own_nose_grows }.allows(assignment)
}
