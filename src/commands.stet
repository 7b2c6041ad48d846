// Reads the lines that a player types.
import ./act { hand_size }
import ./puppets { Seat, name_of, seat_count }

// A card keeps the number that it was dealt with, however many others have been played.
pub type CardNumber = Int where 1 <= it <= hand_size

pub type Command =
  | give(CardNumber, Seat)
  | burn(CardNumber)
  | why(Seat)
  | ways
  | next
  | stage
  | help
  | quit

pub table Mistake | advice: Str {
  unknown_command | "I didn't follow that. Type a card and a puppet, as in \"2 Cy\", or \"help\"."
  no_such_card    | "The cards are numbered 1 to 4."
  no_such_puppet  | "The puppets are Ada, Bo, Cy, Dot, Eli and Fay, or A to F for short."
  why_whom        | "Name a puppet, as in \"why Cy\"."
}

// Fails with a Mistake.
pub fn parse(line: Str) -> Command {
  lowered = line.lower_ascii()
  match lowered.words().list() {
    [] | ["next"] => :next
    ["why", puppet] => :why(parse_puppet(puppet))
    ["why"] => fail Mistake.why_whom
    ["ways"] => :ways
    ["stage"] => :stage
    ["help"] | ["?"] => :help
    ["quit"] => :quit
    ["burn", card] => :burn(parse_card(card))
    ["give", card, puppet] | ["give", card, "to", puppet] => {
      :give(parse_card(card), parse_puppet(puppet))
    }
    [card, puppet] if card.to_int() is not none => :give(parse_card(card), parse_puppet(puppet))
    else => fail Mistake.unknown_command
  }
}

fn parse_card(word: Str) -> CardNumber {
  number = word.to_int() else fail Mistake.no_such_card
  CardNumber.of(number) else fail Mistake.no_such_card
}

// Any beginning of a name will do, since each has its own initial.
fn parse_puppet(word: Str) -> Seat {
  for seat in 0..seat_count {
    if name_of(seat).lower_ascii().starts_with(word) { return seat }
  }

  fail Mistake.no_such_puppet
}
