// Ways for tests to set a stage.
import ./act { Deal }
import ./cards { Card, Statement }
import ./puppets { Seat }
import ./stage { Stage }

pub const ada = 0
pub const bo = 1
pub const cy = 2
pub const dot = 3
pub const eli = 4
pub const fay = 5

pub fn says(speaker: Seat, card: Card) -> Statement { Statement { speaker, card } }

pub fn stage_with(statements: [Statement]) -> Stage {
  var stage = Stage.new()
  for statement in statements { expect stage.add(statement) }
  stage
}

pub const sample_deal = Deal {
  red: [:right_lies, :own_nose_grows, :half_lie, :ends_match],
  blue: [:both_honest, :left_honest, :matches_left, :most_lie],
}
