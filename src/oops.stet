// `oops`, which goes back to the checkpoint that a person's move left.
part of session

type UndoRefusal = act_is_over | no_move | already_undone(Troupe) | point_was_won

fn UndoRefusal.reason(self) -> Text {
  match self {
    :act_is_over => wording.act_is_over
    :no_move => "There's no move to undo."
    :already_undone(troupe) => "{troupe.title} has already undone a move in this act."
    :point_was_won => "That move led to a point, and a point is never taken back."
  }
}

spec fn comes_before(earlier: Duel, later: Duel) -> Bool {
  earlier.deal == later.deal
    and earlier.first_act == later.first_act
    and earlier.first_moves == later.first_moves
    and earlier.moves.size < later.moves.size
    and earlier.moves == later.moves[..earlier.moves.size]
}

// An `oops` brings back the position that was kept and spends the mover's, or changes nothing.
spec fn is_after_oops(now: Session, then: Session) -> Bool {
  kept = then.checkpoint else return only_spoke(now, then)
  mover = kept.duel.act.turn()
  has_scored = any troupe: Troupe {
    then.current.duel.act.points(troupe) > kept.duel.act.points(troupe)
  }

  if then.current.duel.act.is_over() or then.have_undone.has(mover) or has_scored {
    return only_spoke(now, then)
  }

  now.have_undone == then.have_undone + [mover] and identical(now, Session {
    ..then,
    current: kept,
    checkpoint: none,
    have_undone: now.have_undone,
    output: now.output,
  })
}

fn Session.attempt_undo(edit self) {
  claim is_after_oops(self, old self)

  undone = @undo() catch refusal { return @answer([refusal.reason()]) }

  mover = @current.duel.act.turn()
  for at, move in reverse undone {
    troupe = if at == 0 { mover } else { mover.rival() }
    @say("{troupe.title} picks up \"{move.card().words}.\"")
  }

  @show_position()
}

// Returns the person's move and any reply by the computer, or fails with an UndoRefusal.
fn Session.undo(edit self) -> List<Move> {
  // The cards that are picked up are those of just the moves that the duel forgets.
  claim if succeeds { @current.duel.moves + result == old @current.duel.moves }

  if @current.duel.act.is_over() { fail UndoRefusal.act_is_over }
  before = @checkpoint else fail UndoRefusal.no_move
  mover = before.duel.act.turn()
  if @have_undone.has(mover) { fail UndoRefusal.already_undone(mover) }
  if Player.all.any(player => before.duel.total(player) < @current.duel.total(player)) {
    fail UndoRefusal.point_was_won
  }

  undone = copy @current.duel.moves[before.duel.moves.size..]
  @current = before
  @checkpoint = none
  @have_undone.push(mover)
  undone
}
