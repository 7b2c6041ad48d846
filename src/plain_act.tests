// A plain model of best play, which shares no code with the game's search.
import ./act { Act, Troupe, scorer }
import ./cards { Card, Statement }
import ./puppets { Assignment, nose_of, seat_count }

// An act as its mover sees it. Unlike the referee, it's quick enough to search from the first turn.
pub data PlainAct { ways: List<Assignment>, mover: Troupe, mine: List<Card>, theirs: List<Card> }

pub fn PlainAct.of(act: Act) -> PlainAct {
  PlainAct {
    ways: act.stage.consistent_assignments(),
    mover: act.turn(),
    mine: act.hand(act.turn()),
    theirs: act.hand(act.turn().rival()),
  }
}

fn PlainAct.lead(self) -> Int {
  var lead = 0
  for seat in 0..seat_count {
    nose = nose_of(@ways[0], seat)
    if @ways.all(way => nose_of(way, seat) == nose) {
      lead += if scorer(seat, nose) == @mover { 1 } else { -1 }
    }
  }

  lead
}

// The assignments that are left by each way of using a card.
fn PlainAct.outcomes(self, card: Card) -> List<List<Assignment>> {
  var outcomes = List<List<Assignment>>()
  for speaker in 0..seat_count {
    if not card.fits(speaker) { continue }
    left = @ways.filter(way => Statement { speaker, card }.allows(way))
    if not left.is_empty() { outcomes.push(left) }
  }

  if outcomes.is_empty() { [@ways] } else { outcomes }
}

// Whether the mover can be this far ahead after some more turns, whatever the rival does.
pub fn PlainAct.can_lead_by(self, goal: Int, turns: Int) -> Bool {
  if turns == 0 or @mine.is_empty() or @ways.size == 1 { return @lead() >= goal }
  @mine.any(card => {
    kept = @mine.filter(other => other != card)
    @outcomes(card).any(ways => {
      next = PlainAct { ways, mover: @mover.rival(), mine: @theirs, theirs: kept }
      not next.can_lead_by(1 - goal, turns - 1)
    })
  })
}

pub fn PlainAct.best_lead(self, turns: Int) -> Int {
  var lead = -seat_count
  while @can_lead_by(lead + 1, turns) { lead += 1 }
  lead
}
