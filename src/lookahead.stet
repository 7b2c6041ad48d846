// Searches the turns ahead for the best lead in points. The computer and the coach both use it, and
// each says how far to look.
part lookahead_proofs

import ./act { Act, Move, Troupe, hand_size, scorer }
import ./best_play { Game, game_of }
import ./cards { Card, Statement }
import ./puppets { Assignment, Fact, Nose, Seat, seat_count }
import ./stage
import ./worlds { Worlds }

const unreachable_lead = seat_count + 1

// The first of these legal moves that gives the best lead after some turns, counting its own.
pub fn first_best(act: Act, moves: [Move], turns: Int) -> Move {
  proved require every move in moves { act.is_legal(move) }

  claim moves.has(result)
  claim if turns >= act.cards_left() {
    every move in moves { game_of(act).worth(move) <= game_of(act).worth(result) }
  }

  var best = moves[0], best_lead = -unreachable_lead
  for at, move in moves {
    invariant if turns >= act.cards_left() {
      best_lead == if at == 0 { -unreachable_lead } else { game_of(act).worth(best) }
        and every tried in moves[..at] { game_of(act).worth(tried) <= best_lead }
    }

    proof best_play.the_move_agrees(act, move)
    after = act.after(move) catch _ { panic("a legal move is never refused") }
    lead = -outlook(after, turns - 1, -best_lead)
    if lead > best_lead {
      best = move
      best_lead = lead
    }
  }

  best
}

// The lead that whoever is to move can count on after some more turns. It stops looking once it has
// found a lead of `enough`.
pub fn outlook(act: Act, turns: Int, enough: Int = unreachable_lead) -> Int {
  claim if turns >= act.cards_left() and enough > -unreachable_lead {
    is_estimate(result, game_of(act).best_lead(), -unreachable_lead, enough)
  }

  cards = held_by(act, :red) + held_by(act, :blue)
  possible = worlds.matching(world => stage.is_consistent(act.stage.statements, world))
  start = Position { possible, mover: act.turn(), used: 0 }
  proof the_start_agrees(act, held_by(act, :red), held_by(act, :blue), start)
  search(cards, start, min(turns, cards.size), -unreachable_lead, enough, proof_only(game_of(act)))
}

fn held_by(act: Act, holder: Troupe) -> List<HeldCard> {
  claim is_hand(result, act, holder)

  act.hand(holder).map(card => HeldCard { holder, card, effects: effects_of(card) })
}

// `effects` has the assignments that the card allows, for each seat that it fits.
type HeldCard { holder: Troupe, card: Card, effects: List<Effect> }
  claim are_effects(@effects, @card)

type Effect { speaker: ProofOnly<Seat>, allowed: Worlds }

fn effects_of(card: Card) -> List<Effect> {
  claim are_effects(result, card)

  var effects = List<Effect>()
  for speaker in 0..seat_count {
    if card.fits(speaker) {
      allowed = worlds.matching(world => Statement { speaker, card }.allows(world))
      effects.push(Effect { speaker: proof_only(speaker), allowed })
    }
  }

  effects
}

// `used` has a bit for each HeldCard that the search has played.
type Position { possible: Worlds, mover: Troupe, used: Int }

fn Position.after(self, card_index: Int, possible: Worlds) -> Position {
  Position { possible, mover: @mover.rival(), used: @used | (1 << card_index) }
}

fn Position.lead(self) -> Int {
  claim if not @possible.is_empty() {
    result == points_in(@possible, @mover) - points_in(@possible, @mover.rival())
  }

  var lead = 0
  for seat in 0..seat_count {
    if @possible.agreed_nose(seat) is some(nose) {
      lead += if scorer(seat, nose) == @mover { 1 } else { -1 }
    }
  }

  lead
}

// Negamax with alpha-beta pruning. The answer is exact if it's between `assured` and `enough`.
fn search(
  cards: [HeldCard],
  position: Position,
  turns: Int,
  assured: Int,
  enough: Int,
  game: ProofOnly<Game>,
) -> Int {
  proved require position.stands_for(game, cards)

  spec is_exact = turns == game.cards_left() and assured < enough
  claim if is_exact { is_estimate(result, game.best_lead(), assured, enough) }

  proof the_position_agrees(position, game, cards)
  if turns == 0 or position.possible.size() == 1 { return position.lead() }

  var best = assured
  for index, card in cards {
    invariant if is_exact { is_reachable(best, game, assured, enough) }
    invariant if is_exact { position.no_card_beats(best, game, cards, index) }

    if card.holder != position.mover or ((position.used >> index) & 1) == 1 { continue }

    spec best_before = best
    proof the_card_is_in_hand(position, game, cards, index)
    var must_burn = true
    for at, effect in card.effects {
      invariant best >= best_before and if is_exact { is_reachable(best, game, assured, enough) }
      invariant must_burn == are_all_refused(game, card.card, card.effects[..at])
      invariant if is_exact { no_effect_beats(best, game, card.card, card.effects[..at]) }

      left = position.possible.intersection(effect.allowed)
      proof giving(position, game, cards, index, effect, left)
      if left.is_empty() { continue }
      must_burn = false
      given = position.after(index, left)
      spec then = game.after(:give(card.card, effect.speaker))
      best = max(best, -search(cards, given, turns - 1, -enough, -best, proof_only(then)))
      if best >= enough { return best }
    }

    proof every_seat_was_tried(best, game, card)
    if must_burn {
      burned = position.after(index, position.possible)
      proof burning(position, game, cards, index)
      spec then = game.after(:burn(card.card))
      best = max(best, -search(cards, burned, turns - 1, -enough, -best, proof_only(then)))
      if best >= enough { return best }
    }

    prove if is_exact { none_beats(best, game, card.card) }
  }

  proof if is_exact { every_card_was_tried(best, position, game, cards) }
  best
}
