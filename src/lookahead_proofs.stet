// Why the search, with its bit sets and its pruning, finds the lead that best_play.stet defines.
part of lookahead

// The estimate is exact between the two limits, and otherwise beyond the same one.
spec fn is_estimate(estimate: Int, lead: Int, assured: Int, enough: Int) -> Bool {
  max(assured, min(estimate, enough)) == max(assured, min(lead, enough))
}

spec fn Effect.is_of(self, card: Card) -> Bool {
  card.fits(@speaker) and every world: Assignment {
    @allowed.has(world) == Statement { speaker: @speaker, card }.allows(world)
  }
}

spec fn are_effects(effects: [Effect], card: Card) -> Bool {
  (every effect in effects { effect.is_of(card) }) and every seat in 0..seat_count {
    if card.fits(seat) {
      any effect in effects { effect.speaker == seat }
    }
  }
}

spec fn Position.holds(self, cards: [HeldCard], index: Int, troupe: Troupe) -> Bool {
  0 <= index < cards.size <= 2 * hand_size
    and cards[index].holder == troupe
    and ((@used >> index) & 1) == 0
}

spec fn Position.copies(self, cards: [HeldCard], troupe: Troupe, card: Card) -> Int {
  opaque
  range_list(0, cards.size)
    .count(index => @holds(cards, index, troupe) and cards[index].card == card)
}

spec fn Position.stands_for(self, game: Game, cards: [HeldCard]) -> Bool {
  cards.size <= 2 * hand_size
    and @mover == game.mover
    and not @possible.is_empty()
    and game.theirs.size <= game.mine.size <= game.theirs.size + 1
    and (every world: Assignment {
      @possible.has(world) == stage.all_allow(game.statements, world)
    })
    and (every card: Card { @copies(cards, @mover, card) == game.mine.count_of(card) })
    and every card: Card {
      @copies(cards, @mover.rival(), card) == game.theirs.count_of(card)
    }
}

spec fn points_in(possible: Worlds, troupe: Troupe) -> Int {
  range_list(0, seat_count).count(seat => {
    possible.agree_on(Fact {
      seat,
      nose: if act.owner_of(seat) == troupe { :honest } else { :lying },
    })
  })
}

// No use of this card is worth more than that lead.
spec fn none_beats(lead: Int, game: Game, card: Card) -> Bool {
  every move: Move {
    if move.card() == card and game.is_legal(move) { game.worth(move) <= lead }
  }
}

spec fn Position.no_card_beats(self, lead: Int, game: Game, cards: [HeldCard], tried: Int) -> Bool {
  every index in 0..tried {
    if @holds(cards, index, @mover) { none_beats(lead, game, cards[index].card) }
  }
}

spec fn no_effect_beats(lead: Int, game: Game, card: Card, effects: [Effect]) -> Bool {
  every effect in effects {
    if game.can_give(card, effect.speaker) { game.worth(:give(card, effect.speaker)) <= lead }
  }
}

spec fn are_all_refused(game: Game, card: Card, effects: [Effect]) -> Bool {
  every effect in effects { not game.can_give(card, effect.speaker) }
}

// The best lead that's been found so far can be had, and isn't yet enough.
spec fn is_reachable(best: Int, game: Game, assured: Int, enough: Int) -> Bool {
  assured <= best < enough and best <= max(assured, game.best_lead())
}

spec fn is_hand(cards: [HeldCard], act: Act, holder: Troupe) -> Bool {
  cards.size == act.hand(holder).size
    and every at, held in cards { held.holder == holder and held.card == act.hand(holder)[at] }
}

proof fn every_seat_was_tried(lead: Int, game: Game, held: HeldCard) {
  claim are_all_refused(game, held.card, held.effects)
    == every seat in 0..seat_count { not game.can_give(held.card, seat) }
  claim if no_effect_beats(lead, game, held.card, held.effects) {
    every seat: Seat {
      if game.can_give(held.card, seat) { game.worth(:give(held.card, seat)) <= lead }
    }
  }
}

proof fn every_card_was_tried(lead: Int, position: Position, game: Game, cards: [HeldCard]) {
  require position.stands_for(game, cards) and not game.is_over()
  require position.no_card_beats(lead, game, cards, cards.size)

  claim game.best_lead() <= lead

  prove every card in game.mine { none_beats(lead, game, card) } by {
    prove position.copies(cards, position.mover, card) > 0
    count_range(
      range_list(0, cards.size),
      index => position.holds(cards, index, position.mover) and cards[index].card == card,
    )
  }
}

proof fn the_start_agrees(act: Act, red: [HeldCard], blue: [HeldCard], start: Position) {
  require is_hand(red, act, :red) and is_hand(blue, act, :blue)
  require start.used == 0 and start.mover == act.turn()
  require every world: Assignment {
    start.possible.has(world) == stage.is_consistent(act.stage.statements, world)
  }

  claim start.stands_for(game_of(act), red + blue)

  prove every world in 0..puppets.assignment_count {
    if every statement in act.stage.statements { statement.allows(world) } {
      start.possible.has(world)
    }
  }

  prove every troupe: Troupe, card: Card {
    start.copies(red + blue, troupe, card) == act.hand(troupe).count_of(card)
  } by {
    prove start.copies(red + blue, troupe, card)
      == (red + blue).count(held => held.holder == troupe and held.card == card)
    prove red.count(held => held.holder == troupe and held.card == card)
      == if troupe == :red { act.hand(:red).count_of(card) } else { 0 }
    prove blue.count(held => held.holder == troupe and held.card == card)
      == if troupe == :blue { act.hand(:blue).count_of(card) } else { 0 }
  }
}

proof fn the_position_agrees(position: Position, game: Game, cards: [HeldCard]) {
  require position.stands_for(game, cards)

  claim game.is_over() == (game.cards_left() == 0 or position.possible.size() == 1)
  claim game.lead()
    == points_in(position.possible, position.mover)
      - points_in(position.possible, position.mover.rival())

  prove every seat: Seat, nose: Nose {
    game.forces(seat, nose) == position.possible.agree_on(Fact { seat, nose })
  }

  prove every troupe: Troupe { game.points(troupe) == points_in(position.possible, troupe) }

  worlds.one_is_left_once_all_is_known(position.possible)
}

proof fn the_card_is_in_hand(position: Position, game: Game, cards: [HeldCard], index: Int) {
  require position.stands_for(game, cards) and position.holds(cards, index, position.mover)

  claim game.mine.has(cards[index].card)
}

proof fn using_a_card(position: Position, cards: [HeldCard], index: Int, left: Worlds) {
  require position.holds(cards, index, position.mover)

  claim every troupe: Troupe, card: Card {
    used = if troupe == position.mover and card == cards[index].card { 1 } else { 0 }
    position.after(index, left).copies(cards, troupe, card)
      == position.copies(cards, troupe, card) - used
  }

  prove every other in 0..cards.size, troupe: Troupe {
    position.after(index, left).holds(cards, other, troupe)
      == (other != index and position.holds(cards, other, troupe))
  }

  spec next = position.after(index, left)
  prove every troupe: Troupe, card: Card {
    used = if troupe == position.mover and card == cards[index].card { 1 } else { 0 }
    next.copies(cards, troupe, card) == position.copies(cards, troupe, card) - used
  } by {
    count_differs_at(
      range_list(0, cards.size),
      index,
      at => next.holds(cards, at, troupe) and cards[at].card == card,
      at => position.holds(cards, at, troupe) and cards[at].card == card,
    )
  }
}

proof fn giving(
  position: Position,
  game: Game,
  cards: [HeldCard],
  index: Int,
  effect: Effect,
  left: Worlds,
) {
  require position.stands_for(game, cards) and position.holds(cards, index, position.mover)
  require effect.is_of(cards[index].card) and left == position.possible.intersection(effect.allowed)

  claim game.can_give(cards[index].card, effect.speaker) == not left.is_empty()
  claim left.is_empty()
    or position.after(index, left)
      .stands_for(game.after(:give(cards[index].card, effect.speaker)), cards)

  the_card_is_in_hand(position, game, cards, index)
  using_a_card(position, cards, index, left)
  spec statement = Statement { speaker: effect.speaker, card: cards[index].card }
  prove game.after(:give(statement.card, statement.speaker)).statements
    == game.statements + [statement]
  prove every world: Assignment {
    left.has(world) == stage.all_allow(game.statements + [statement], world)
  }
}

proof fn burning(position: Position, game: Game, cards: [HeldCard], index: Int) {
  require position.stands_for(game, cards) and position.holds(cards, index, position.mover)

  claim position.after(index, position.possible)
    .stands_for(game.after(:burn(cards[index].card)), cards)

  the_card_is_in_hand(position, game, cards, index)
  using_a_card(position, cards, index, position.possible)
}
