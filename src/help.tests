import ./act { Deal }
import ./cards { Card }
import ./helpers { sample_deal, sample_seed }
import ./puppets { Seat, name_of, seat_count }
import ./session { Session, session_with }
import ./typing { Typist }

// What's printed before anything is typed, and the reply to `help`.
fn screens_with_rules(seed: Int) -> List<List<Text>> {
  [Session.new(seed, none).take_output(), Typist.new(seed, none).reply_to("help")]
}

// Whether the printed rules keep a card from a puppet, going by their words and the card's alone.
fn is_forbidden_by(printed: Str, seat: Seat, card: Card) -> Bool {
  ["left", "right"].any(side => {
    (card.words.contains(side) or card.words.contains("neighbors"))
      and ["can't take a card", "one"].any(phrase => {
        printed.contains("{name_of(seat)} {phrase} that speaks of her {side}")
      })
  })
}

test "a question mark prints just what help does" {
  var typist = Typist.new(12, :normal)
  expect typist.reply_to("?") == typist.reply_to("help")
}

test "the opening screen and the help both list try, hint and oops, and fit the page" {
  for printed in screens_with_rules(12) {
    expect printed.any(line => line.starts_with("  try "))
    expect printed.any(line => line.starts_with("  hint "))
    expect printed.any(line => line.starts_with("  oops "))
    expect printed.all(line => line.size < 80)
  }
}

test "the ends of the row don't meet, as the opening screen and the help both say" {
  rule = "The ends of the row don't meet, so Ada can't take a card that speaks of her left, "
    + "nor Fay one that speaks of her right."
  for printed in screens_with_rules(27) { expect printed.join(" ").contains(rule) }
  expect Typist.new(27, none).reply_to("1 a")
    == ["That card speaks of a neighbor that this puppet doesn't have.", "Your move, Red?"]
}

test "a card is only refused for a reason that the rules on the screen give" {
  card = each(Card.all)
  deal = Deal { ..sample_deal, red: [card; 4] }
  for seat in 0..seat_count {
    reply = Typist { session: session_with(deal) }.reply_to("1 {name_of(seat)}")
    is_taken = reply[1].starts_with("Red gives")
    is_contradiction = reply[1].starts_with("Refused! No assignment")
    for printed in screens_with_rules(sample_seed).map(lines => lines.join(" ")) {
      expect printed.contains("a contradiction is refused")
      expect is_forbidden_by(printed, seat, card) == not (is_taken or is_contradiction)
    }
  }
}
