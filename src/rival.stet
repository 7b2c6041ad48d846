// The computer as a player. It only proposes moves, which are refereed like anyone else's.
import random
import ./act { Act, Move, Troupe, hand_size, scorer }
import ./cards { Card, Statement }
import ./puppets { seat_count }
import ./stage
import ./worlds { Worlds }

pub table Level | turns_ahead: Int {
  easy          | 1
  normal        | 2
  hard          | 4
  perfect       | 2 * hand_size
}

const unreachable_lead = seat_count + 1

// A move that gives the best lead in points, if both sides play well for as far as it looks.
// The seed decides between equals.
pub fn choose(act: Act, level: Level, seed: Int) -> Move {
  require not act.is_over()

  claim act.is_legal(result)

  var moves = legal_moves(act), rng = random.stream(seed, act.cards_left())
  rng.shuffle(edit moves)
  first_best(act, moves, level.turns_ahead)
}

// The first of these legal moves that gives the best lead after some turns, counting its own.
pub fn first_best(act: Act, moves: [Move], turns: Int) -> Move {
  claim moves.has(result)

  var best = moves[0], best_lead = -unreachable_lead
  for move in moves {
    after = act.after(move) catch _ { panic("a legal move is never refused") }
    lead = -outlook(after, turns - 1, -best_lead)
    if lead > best_lead {
      best = move
      best_lead = lead
    }
  }

  best
}

// They're in the order of the cards' numbers, and then of the puppets from left to right.
pub fn legal_moves(act: Act) -> List<Move> {
  var moves = List<Move>()
  for card in act.hand(act.turn()) {
    moves.push(:burn(card))
    for seat in 0..seat_count { moves.push(:give(card, seat)) }
  }

  moves.filter(move => act.is_legal(move))
}

// The lead that whoever is to move can count on after some more turns. It stops looking once it has
// found a lead of `enough`.
pub fn outlook(act: Act, turns: Int, enough: Int = unreachable_lead) -> Int {
  var cards = List<HeldCard>()
  for holder in Troupe.all {
    for card in act.hand(holder) { cards.push(HeldCard { holder, effects: effects_of(card) }) }
  }

  possible = worlds.matching(world => stage.is_consistent(act.stage.statements, world))
  start = Position { possible, mover: act.turn(), used: 0 }
  search(cards, start, min(turns, cards.size), -unreachable_lead, enough)
}

// `effects` has the assignments that the card allows, for each seat that it fits.
type HeldCard { holder: Troupe, effects: List<Worlds> }

fn effects_of(card: Card) -> List<Worlds> {
  var effects = List<Worlds>()
  for speaker in 0..seat_count {
    if card.fits(speaker) {
      effects.push(worlds.matching(world => Statement { speaker, card }.allows(world)))
    }
  }

  effects
}

// `used` has a bit for each HeldCard that the search has played.
type Position { possible: Worlds, mover: Troupe, used: Int }

fn Position.after(self, card_index: Int, possible: Worlds) -> Position {
  Position { possible, mover: @mover.rival(), used: @used | (1 << card_index) }
}

fn Position.lead(self) -> Int {
  var lead = 0
  for seat in 0..seat_count {
    if @possible.agreed_nose(seat) is some(nose) {
      lead += if scorer(seat, nose) == @mover { 1 } else { -1 }
    }
  }

  lead
}

// Negamax with alpha-beta pruning. The answer is exact if it's between `assured` and `enough`.
fn search(cards: [HeldCard], position: Position, turns: Int, assured: Int, enough: Int) -> Int {
  if turns == 0 or position.possible.size() == 1 { return position.lead() }

  var best = assured
  for index, card in cards {
    if card.holder != position.mover or ((position.used >> index) & 1) == 1 { continue }

    var must_burn = true
    for effect in card.effects {
      left = position.possible.intersection(effect)
      if left.is_empty() { continue }
      must_burn = false
      best = max(best, -search(cards, position.after(index, left), turns - 1, -enough, -best))
      if best >= enough { return best }
    }

    if must_burn {
      burned = position.after(index, position.possible)
      best = max(best, -search(cards, burned, turns - 1, -enough, -best))
      if best >= enough { return best }
    }
  }

  best
}
