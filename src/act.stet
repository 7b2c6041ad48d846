// One act of a duel: two troupes take turns to use up their cards, and score for the forced noses.
import random
import ./cards { Card, Statement }
import ./conflicts
import ./puppets { Nose, Seat, seat_count }
import ./stage { Stage, can_all_stand }

pub table Troupe | title: Str {
  red            | "Red"
  blue           | "Blue"
}

pub fn Troupe.rival(self) -> Troupe {
  claim result != self

  if self == :red { :blue } else { :red }
}

pub fn owner_of(seat: Seat) -> Troupe {
  claim (result == :red) == (seat is 0 | 2 | 4)

  if seat % 2 == 0 { :red } else { :blue }
}

// The troupe that gets the point when this puppet is forced to have this nose.
pub fn scorer(seat: Seat, nose: Nose) -> Troupe {
  if nose == :honest { owner_of(seat) } else { owner_of(seat).rival() }
}

pub const hand_size = 4

pub data Deal { red: [Card; hand_size], blue: [Card; hand_size] }

pub fn Deal.shuffled(seed: Int) -> Deal {
  var rng = random.new(seed), deck = Card.all
  rng.shuffle(edit deck)
  Deal { red: [deck[0], deck[1], deck[2], deck[3]], blue: [deck[4], deck[5], deck[6], deck[7]] }
}

pub fn Deal.hand(self, troupe: Troupe) -> [Card; hand_size] {
  if troupe == :red { @red } else { @blue }
}

// The number that a player types for a card. No card is dealt twice.
pub fn Deal.number_of(self, card: Card) -> Int {
  1 + (@red.find(card) else @blue.find(card) else panic("that card wasn't dealt"))
}

pub type Move = give(Card, Seat) | burn(Card)

pub fn Move.card(self) -> Card {
  match self {
    :give(card, _) | :burn(card) => card
  }
}

pub type Refusal =
  | act_is_over
  | not_in_hand
  | missing_neighbor
  | contradiction(culprits: List<Statement>)
  | still_playable  // Only a card that no puppet can take may be burned.

pub type Act { pub readonly stage: Stage, red_hand: List<Card>, blue_hand: List<Card> }
  // Red leads, and every turn uses one card.
  claim @red_hand.size <= @blue_hand.size <= @red_hand.size + 1
  claim @blue_hand.size <= hand_size

pub fn Act.new(deal: Deal) -> Act {
  claim result.stage.statements.is_empty() and result.turn() == :red
  claim result.hand(:red) == deal.red[..] and result.hand(:blue) == deal.blue[..]
  claim every troupe: Troupe { result.points(troupe) == 0 }

  Act { stage: Stage.new(), red_hand: copy deal.red[..], blue_hand: copy deal.blue[..] }
}

pub fn Act.turn(self) -> Troupe {
  if @red_hand.size == @blue_hand.size { :red } else { :blue }
}

pub fn Act.hand(self, troupe: Troupe) -> [Card] {
  if troupe == :red { @red_hand } else { @blue_hand }
}

pub fn Act.cards_left(self) -> Int { @red_hand.size + @blue_hand.size }

pub fn Act.is_over(self) -> Bool {
  claim result
    == ((@red_hand.is_empty() and @blue_hand.is_empty()) or every seat in 0..seat_count {
      @stage.forces(seat, :honest) or @stage.forces(seat, :lying)
    })

  @cards_left() == 0 or every seat in 0..seat_count { @stage.verdict(seat) is not none }
}

pub fn Act.can_give(self, card: Card, seat: Seat) -> Bool {
  claim result
    == (card.fits(seat) and can_all_stand(@stage.statements + [Statement { speaker: seat, card }]))

  card.fits(seat) and @stage.accepts(Statement { speaker: seat, card })
}

pub fn Act.can_burn(self, card: Card) -> Bool {
  claim result == not any seat in 0..seat_count { @can_give(card, seat) }

  every seat in 0..seat_count { not @can_give(card, seat) }
}

pub fn Act.is_legal(self, move: Move) -> Bool {
  if @is_over() or not @hand(@turn()).has(move.card()) { return false }
  match move {
    :give(card, seat) => @can_give(card, seat)
    :burn(card) => @can_burn(card)
  }
}

// They're in the order of the cards' numbers, and then of the puppets from left to right. The coach
// takes the first of equally good moves, and a seed shuffles them for the computer, so a change to
// this order would change how both play.
pub fn Act.legal_moves(self) -> List<Move> {
  claim every move: Move { result.has(move) == @is_legal(move) }

  var moves = List<Move>()
  for at, card in @hand(@turn()) {
    invariant every move: Move {
      if @hand(@turn())[..at].has(move.card()) { moves.has(move) }
    }

    moves.push(:burn(card))
    for seat in 0..seat_count { moves.push(:give(card, seat)) }
  }

  moves.filter(move => @is_legal(move))
}

// Whoever is to move can use any card in their hand, one way or the other, so nobody gets stuck.
pub proof fn there_is_always_a_move(act: Act) {
  require not act.is_over()

  claim act.hand(act.turn()).size > 0
  claim every card in act.hand(act.turn()) {
    act.is_legal(:burn(card)) or any seat in 0..seat_count { act.is_legal(:give(card, seat)) }
  }
}

// Takes a turn, or fails with a Refusal.
pub fn Act.play(edit self, move: Move) {
  claim succeeds == (old self).is_legal(move)
  claim if fails { identical(self, old self) }

  // A move is refused for the first rule that it breaks, and for nothing else.
  claim if (old self).is_over() {
    fails Refusal.act_is_over
  } else if not (old self).hand((old self).turn()).has(move.card()) {
    fails Refusal.not_in_hand
  } else {
    match move {
      :give(card, seat) if not card.fits(seat) => fails Refusal.missing_neighbor
      :give(card, seat) if not (old self).can_give(card, seat) => fails Refusal.contradiction(_)
      :burn(card) if not (old self).can_burn(card) => fails Refusal.still_playable
      else => succeeds
    }
  }

  // The card that was played leaves the mover's hand, and every other card stays where it was.
  claim if succeeds { @cards_left() == (old self).cards_left() - 1 }
  claim if succeeds {
    played_by = (old self).turn()
    every troupe: Troupe, card: Card {
      used = if troupe == played_by and card == move.card() { 1 } else { 0 }
      @hand(troupe).count_of(card) == (old self).hand(troupe).count_of(card) - used
    }
  }

  claim if succeeds { @turn() == (old self).turn().rival() }
  claim if succeeds {
    match move {
      :give(card, speaker) => {
        @stage.statements == old @stage.statements + [Statement { speaker, card }]
      }
      :burn(_) => @stage.statements == old @stage.statements
    }
  }

  // What's shown as a conflict is one, and it comes from the stage and the refused card alone.
  claim if fails Refusal.contradiction(culprits) {
    not can_all_stand(culprits) and every culprit in culprits {
      @stage.statements.has(culprit) or move == :give(culprit.card, culprit.speaker)
    }
  }

  // No smaller set of the stage's statements and the refused card is a conflict.
  claim if fails Refusal.contradiction(culprits) {
    move is :give(card, speaker)
      and conflicts.no_conflict_is_under(
        culprits.size,
        @stage.statements + [Statement { speaker, card }],
      )
  }

  // The refused card is always among the statements that are blamed.
  claim if fails Refusal.contradiction(culprits) {
    any culprit in culprits { move == :give(culprit.card, culprit.speaker) }
  }

  // A point that's won is never taken back.
  claim every troupe: Troupe { @points(troupe) >= (old self).points(troupe) }

  if @is_over() { fail Refusal.act_is_over }
  mover = @turn()
  position = @hand(mover).find(move.card()) else fail Refusal.not_in_hand
  match move {
    :give(card, speaker) => {
      if not card.fits(speaker) { fail Refusal.missing_neighbor }
      statement = Statement { speaker, card }
      if not @stage.add(statement) {
        fail Refusal.contradiction(conflicts.culprits(@stage.statements + [statement]))
      }
    }
    :burn(card) => if not @can_burn(card) { fail Refusal.still_playable }
  }

  _ = if mover == :red { @red_hand.remove(position) } else { @blue_hand.remove(position) }
}

// The act as a move would leave it. It fails as `play` does.
pub fn Act.after(self, move: Move) -> Act {
  var next = copy self
  next.play(move)
  next
}

pub fn Act.points(self, troupe: Troupe) -> Int {
  claim result == range_list(0, seat_count).count(seat => {
    @stage.forces(seat, if owner_of(seat) == troupe { :honest } else { :lying })
  })

  var points = 0
  for seat in 0..seat_count {
    if @stage.verdict(seat) is some(nose) and scorer(seat, nose) == troupe { points += 1 }
  }

  points
}

pub fn Act.lead(self, troupe: Troupe) -> Int { @points(troupe) - @points(troupe.rival()) }
