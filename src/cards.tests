import ./puppets { assignment_count, nose_of }

// The row as letters, such as "HLHHHL".
fn letters(assignment: Assignment) -> Text {
  var row = ""
  for seat in 0..seat_count {
    row.add(if nose_of(assignment, seat) == :honest { "H" } else { "L" })
  }

  row
}

// Reads a card's printed words against a row of letters. It's none if they name a missing neighbor.
fn read_aloud(words: Str, row: Str, seat: Seat) -> Bool? {
  me = row[seat]
  left = row.get(seat - 1)
  right = row.get(seat + 1)
  match words {
    "My own nose will grow" => me == 'L'
    "My left neighbor is honest" => (try left) == 'H'
    "My left neighbor lies" => (try left) == 'L'
    "My right neighbor is honest" => (try right) == 'H'
    "My right neighbor lies" => (try right) == 'L'
    "Both my neighbors are honest" => [try left, try right].all(nose => nose == 'H')
    "Both my neighbors lie" => [try left, try right].all(nose => nose == 'L')
    "Exactly one of my neighbors lies" => [try left, try right].count(nose => nose == 'L') == 1
    "At least one of my neighbors lies" => [try left, try right].has('L')
    "My two neighbors' noses match" => (try left) == (try right)
    "My neighbors and I all lie" => [try left, me, try right].all(nose => nose == 'L')
    "My nose matches my left neighbor's" => me == (try left)
    "My nose differs from my right neighbor's" => me != (try right)
    "Everyone to my left is honest" => left.map(_ => not row[..seat].has('L'))
    "Everyone to my right lies" => right.map(_ => not row[seat + 1..].has('H'))
    "The noses at the two ends match" => row.bytes.first() == row.bytes.last()
    "At least four of us are honest" => row.count("H") >= 4
    "At least four of us lie" => row.count("L") >= 4
    "Exactly three of us lie" => row.count("L") == 3
    "Someone to my right lies" => right.map(_ => row[seat + 1..].has('L'))
    else => panic("the model can't read this card")
  }
}

test "every card means what it says, in every seat and every assignment" {
  for card in Card.all {
    for speaker in 0..seat_count {
      for assignment in 0..assignment_count {
        row = letters(assignment)
        meaning = read_aloud(card.words, row, speaker)
        expect card.fits(speaker) == (meaning is not none)
        if meaning is some(is_true) {
          statement = Statement { speaker, card }
          expect statement.is_true(assignment) == is_true
          expect statement.allows(assignment) == (row[speaker] == if is_true { 'H' } else { 'L' })
        }
      }
    }
  }
}
