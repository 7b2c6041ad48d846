// Ways for tests to set a stage, and some deals and duels that several files use.
import ./act { Deal }
import ./cards { Card, Statement }
import ./puppets { Fact, Seat }
import ./stage { Stage }

pub const ada = 0
pub const bo = 1
pub const cy = 2
pub const dot = 3
pub const eli = 4
pub const fay = 5

pub fn says(speaker: Seat, card: Card) -> Statement { Statement { speaker, card } }

pub fn honest(seat: Seat) -> Fact { Fact { seat, nose: :honest } }

pub fn lying(seat: Seat) -> Fact { Fact { seat, nose: :lying } }

pub fn stage_with(statements: [Statement]) -> Stage {
  var stage = Stage.new()
  for statement in statements { expect stage.add(statement) }
  stage
}

pub const sample_deal = Deal {
  red: [:right_lies, :own_nose_grows, :half_lie, :ends_match],
  blue: [:both_honest, :left_honest, :matches_left, :most_lie],
}

// This seed deals Red:                    and Blue:
//   1  My neighbors and I all lie           1  My own nose will grow
//   2  My left neighbor is honest           2  My right neighbor lies
//   3  At least four of us lie              3  Exactly one of my neighbors lies
//   4  At least one of my neighbors lies    4  Everyone to my right lies
pub const sample_seed = 3

// These moves leave Red ahead by 3 to 2, with only Fay undecided and one card in each hand.
pub const opening: List<Text> = ["1 b", "4 b", "2 d", "2 a", "4 b", "3 d"]

// With seed 30, these leave Blue one move from the end of the duel.
pub const almost_drawn: List<Text> = [
  "4 Eli", "1 Eli", "3 Dot", "3 Ada", "", "2 Bo", "1 Cy", "4 Ada",
]
