// What "best play" means, for the claims about the coach. None of this is ever run.
import ./act { Act, Deal, Move, Troupe, owner_of }
import ./cards { Card, Statement }
import ./puppets { Assignment, Nose, Seat, nose_of, seat_count }
import ./stage { all_allow, can_all_stand }

// An act as its mover sees it.
pub spec data Game { statements: [Statement], mover: Troupe, mine: [Card], theirs: [Card] }

pub spec fn game_of(act: Act) -> Game {
  Game {
    statements: act.stage.statements,
    mover: act.turn(),
    mine: act.hand(act.turn()),
    theirs: act.hand(act.turn().rival()),
  }
}

pub spec fn opening_of(deal: Deal) -> Game {
  Game { statements: [], mover: :red, mine: deal.red, theirs: deal.blue }
}

pub spec fn Game.cards_left(self) -> Int { @mine.size + @theirs.size }

pub spec fn Game.forces(self, seat: Seat, nose: Nose) -> Bool {
  every world: Assignment {
    if all_allow(@statements, world) { nose_of(world, seat) == nose }
  }
}

pub spec fn Game.is_over(self) -> Bool {
  @mine.is_empty()
    or every seat in 0..seat_count { @forces(seat, :honest) or @forces(seat, :lying) }
}

pub spec fn Game.points(self, troupe: Troupe) -> Int {
  range_list(0, seat_count).count(seat => {
    @forces(seat, if owner_of(seat) == troupe { :honest } else { :lying })
  })
}

pub spec fn Game.lead(self) -> Int {
  claim -seat_count <= result <= seat_count

  @points(@mover) - @points(@mover.rival())
}

pub spec fn Game.can_give(self, card: Card, speaker: Seat) -> Bool {
  card.fits(speaker) and can_all_stand(@statements + [Statement { speaker, card }])
}

pub spec fn Game.is_legal(self, move: Move) -> Bool {
  not @is_over() and @mine.has(move.card()) and match move {
    :give(card, seat) => @can_give(card, seat)
    :burn(card) => every seat in 0..seat_count { not @can_give(card, seat) }
  }
}

// The rival's game after a legal move. What it gives for any other move doesn't matter.
pub spec fn Game.after(self, move: Move) -> Game {
  claim if @is_legal(move) { result.cards_left() == @cards_left() - 1 }

  at = @mine.find(move.card()) else return self
  said: [Statement] = match move {
    :give(card, speaker) if card.fits(speaker) => [Statement { speaker, card }]
    else => []
  }

  Game {
    statements: @statements + said,
    mover: @mover.rival(),
    mine: @theirs,
    theirs: @mine.without(at),
  }
}

spec fn ways_to_use(card: Card) -> [Move] {
  opaque

  claim every move: Move { result.has(move) == (move.card() == card) }

  [
    :give(card, 0),
    :give(card, 1),
    :give(card, 2),
    :give(card, 3),
    :give(card, 4),
    :give(card, 5),
    :burn(card),
  ]
}

spec fn Game.candidates(self) -> [Move] {
  opaque

  claim every move: Move {
    if @mine.has(move.card()) { result.has(move) }
  }

  @mine.flat_map(card => ways_to_use(card))
}

// The mover's lead at the act's end, if both sides play best.
pub spec fn Game.best_lead(self) -> Int {
  decreases @cards_left()

  claim -seat_count <= result <= seat_count
  claim if @is_over() { result == @lead() }
  claim every move: Move {
    if @is_legal(move) { -@after(move).best_lead() <= result }
  }

  claim @is_over() or any move: Move { @is_legal(move) and -@after(move).best_lead() == result }

  if @is_over() { return @lead() }
  prove @is_legal(:burn(@mine[0])) or any seat in 0..seat_count { @is_legal(:give(@mine[0], seat)) }
  moves = @candidates()
  var best = -seat_count
  for at, move in moves {
    invariant -seat_count <= best <= seat_count
    invariant every tried in moves[..at] {
      if @is_legal(tried) { -@after(tried).best_lead() <= best }
    }

    invariant best == -seat_count
      or any tried: Move { @is_legal(tried) and -@after(tried).best_lead() == best }

    if @is_legal(move) { best = max(best, -@after(move).best_lead()) }
  }

  best
}

// The mover's lead at the act's end, if this move is followed by best play.
pub spec fn Game.worth(self, move: Move) -> Int { -@after(move).best_lead() }

pub spec fn Game.best_lead_of(self, troupe: Troupe) -> Int {
  if troupe == @mover { @best_lead() } else { -@best_lead() }
}

// The move is legal, and no other guarantees more.
pub spec fn Game.is_best(self, move: Move) -> Bool {
  claim result == (@is_legal(move) and @worth(move) == @best_lead())

  @is_legal(move) and every other: Move {
    if @is_legal(other) { @worth(other) <= @worth(move) }
  }
}

pub spec fn Game.after_all(self, moves: [Move]) -> Game {
  last = moves.last() else return self
  @after_all(moves[..moves.size - 1]).after(last)
}

// These moves are legal one after another, and leave the act as it is.
pub spec fn is_record_of(act: Act, deal: Deal, moves: [Move]) -> Bool {
  game_of(act) == opening_of(deal).after_all(moves)
    and every at, move in moves { opening_of(deal).after_all(moves[..at]).is_legal(move) }
}

pub proof fn the_act_agrees(act: Act) {
  claim game_of(act).is_over() == act.is_over()
  claim game_of(act).lead() == act.lead(act.turn())
  claim every move: Move { game_of(act).is_legal(move) == act.is_legal(move) }
}

pub proof fn the_move_agrees(act: Act, move: Move) {
  require act.is_legal(move)

  claim game_of(act.after(move)) == game_of(act).after(move)
}
