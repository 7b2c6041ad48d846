// Reads the lines that a player types.
import ./act { Move, hand_size }
import ./duel { Duel }
import ./puppets { Seat, name_of, seat_count }

// A card keeps the number that it was dealt with, however many others have been played.
pub type CardNumber = Int where 1 <= it <= hand_size

// A move as it's typed. Which card it means depends on whose turn it is.
pub type TypedMove = give(CardNumber, Seat) | burn(CardNumber)

pub fn TypedMove.number(self) -> CardNumber {
  match self {
    :give(number, _) | :burn(number) => number
  }
}

pub fn TypedMove.move_in(self, duel: Duel) -> Move {
  dealt = duel.deal.hand(duel.act.turn())
  match self {
    :give(number, seat) => :give(dealt[number - 1], seat)
    :burn(number) => :burn(dealt[number - 1])
  }
}

pub type Command =
  | move(TypedMove)
  | undo
  | rehearse(List<TypedMove>)
  | hint
  | why(Seat)
  | ways
  | next
  | stage
  | help
  | quit

pub table Mistake | advice: Str {
  unknown_command | "I didn't follow that. Type a card and a puppet, as in \"2 Cy\", or \"help\"."
  no_such_card    | "The cards are numbered 1 to 4."
  no_such_puppet  | "The puppets are Ada, Bo, Cy, Dot, Eli and Fay, or A to F for short."
  try_what        | "List the moves to rehearse, as in \"try 3 Cy, 2 Bo\"."
  why_whom        | "Name a puppet, as in \"why Cy\"."
}

// Fails with a Mistake.
pub fn parse(line: Str) -> Command {
  lowered = line.lower_ascii()
  match lowered.words().list() {
    [] | ["next"] => :next
    ["why", puppet] => :why(parse_puppet(puppet))
    ["why"] => fail Mistake.why_whom
    ["oops"] => :undo
    ["hint"] => :hint
    ["ways"] => :ways
    ["stage"] => :stage
    ["help"] | ["?"] => :help
    ["quit"] => :quit
    ["try", ..] => {
      parts = lowered.trim().trim_prefix("try").split(',').list()
      :rehearse(parts.map(part => parse_move(part, :try_what)))
    }
    else => :move(parse_move(lowered, :unknown_command))
  }
}

fn parse_move(text: Str, if_not_a_move: Mistake) -> TypedMove {
  match text.words().list() {
    ["burn", card] => :burn(parse_card(card))
    ["give", card, puppet] | ["give", card, "to", puppet] => {
      :give(parse_card(card), parse_puppet(puppet))
    }
    [card, puppet] if card.to_int() is not none => :give(parse_card(card), parse_puppet(puppet))
    else => fail if_not_a_move
  }
}

fn parse_card(word: Str) -> CardNumber {
  number = word.to_int() else fail Mistake.no_such_card
  CardNumber.of(number) else fail Mistake.no_such_card
}

// Any beginning of a name will do, since each has its own initial.
fn parse_puppet(word: Str) -> Seat {
  for seat in 0..seat_count {
    if name_of(seat).lower_ascii().starts_with(word) { return seat }
  }

  fail Mistake.no_such_puppet
}
