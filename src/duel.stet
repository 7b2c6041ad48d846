// A duel is two acts on one deal. The players change sides between them, so luck cancels out.
import ./act { Act, Deal, Move, Refusal, Troupe, hand_size }
import ./best_play { is_record_of }

pub type Player = one | two

pub type Duel {
  pub readonly deal: Deal,
  pub readonly act: Act,
  pub readonly first_act: Act?,         // It's kept here once the second has begun.
  pub readonly moves: List<Move> = [],  // These are the moves of this act.
  pub readonly first_moves: List<Move> = [],
}
  // The first act is played to its end.
  claim if @first_act is some(first) { first.is_over() }

  // Playing the moves that are kept would bring each act to where it is.
  claim is_record_of(@act, @deal, @moves)
  claim if @first_act is some(first) { is_record_of(first, @deal, @first_moves) }

pub fn Duel.new(deal: Deal) -> Duel {
  claim result.deal == deal and result.act == Act.new(deal) and result.first_act is none
  claim result.player_of(:red) == :one and result.player_of(:blue) == :two

  Duel { deal, act: Act.new(deal), first_act: none }
}

pub fn Duel.act_number(self) -> Int {
  if @first_act is none { 1 } else { 2 }
}

pub fn Duel.troupe_of(self, player: Player) -> Troupe {
  claim @player_of(result) == player

  if @player_of(:red) == player { :red } else { :blue }
}

pub fn Duel.player_of(self, troupe: Troupe) -> Player {
  // Player one is Red in the first act, and Blue in the second.
  claim (result == :one) == (troupe == if @first_act is none { :red } else { :blue })

  player_in(@act_number(), troupe)
}

pub fn player_in(act_number: Int, troupe: Troupe) -> Player {
  if (troupe == :red) == (act_number == 1) { :one } else { :two }
}

// Each act numbers its turns from 1, counting both sides'. One that's played again after an `oops`
// is the same turn.
pub data Turn { act_number: Int, number: Int, troupe: Troupe }

pub fn Turn.player(self) -> Player { player_in(@act_number, @troupe) }

pub fn Duel.current_turn(self) -> Turn {
  Turn { act_number: @act_number(), number: @moves.size + 1, troupe: @act.turn() }
}

pub fn Duel.is_at_interval(self) -> Bool { @act.is_over() and @first_act is none }

pub fn Duel.is_over(self) -> Bool { @act.is_over() and @first_act is not none }

// A duel is never cut short or left stuck: the end of the first act brings the interval, and only
// the end of the second ends the duel.
pub proof fn both_acts_are_played_out(duel: Duel) {
  claim duel.act.is_over() == (duel.is_at_interval() or duel.is_over())
  claim if duel.is_at_interval() { duel.first_act is none }
  claim if duel.is_over() { duel.first_act is some(first) and first.is_over() }
}

// The most that can still happen: a turn for each card, and the change of sides.
spec fn Duel.turns_left(self) -> Int {
  claim result >= 0

  @act.cards_left() + if @first_act is none { 1 + 2 * hand_size } else { 0 }
}

// Takes a turn, or fails with a Refusal.
pub fn Duel.play(edit self, move: Move) {
  claim @deal == old @deal and @first_act == old @first_act
  claim if fails { identical(self, old self) }

  // A move is accepted or refused just as the act would have it, and has the same effect.
  claim succeeds == (old @act).is_legal(move)
  claim if succeeds { @act == (old @act).after(move) }
  claim if succeeds {
    @moves == old @moves + [move] and @first_moves == old @first_moves
  }

  claim if fails Refusal(reason) {
    (old @act).after(move) fails Refusal(same) and same == reason
  }

  claim every player: Player { @total(player) >= (old self).total(player) }
  claim if succeeds { @turns_left() < (old self).turns_left() }

  proof best_play.the_act_agrees(@act)
  proof if @act.is_legal(move) { best_play.the_move_agrees(@act, move) }
  @act.play(move)
  @moves.push(move)
}

pub fn Duel.begin_second_act(edit self) {
  require @is_at_interval()

  // Each player starts from exactly the position that the other had, and keeps their points.
  claim @act == Act.new(old @deal)
  claim every troupe: Troupe { @player_of(troupe) != (old self).player_of(troupe) }
  claim every player: Player { @total(player) == (old self).total(player) }
  claim @deal == old @deal and @first_act == old @act
  claim @first_moves == old @moves and @moves.is_empty()
  claim @turns_left() < (old self).turns_left()

  @first_act = replace(edit @act, Act.new(@deal))
  @first_moves = replace(edit @moves, [])
}

pub fn Duel.total(self, player: Player) -> Int {
  claim result == match (player, @first_act) {
    (:one, none) => @act.points(:red)
    (:two, none) => @act.points(:blue)
    (:one, some(first)) => first.points(:red) + @act.points(:blue)
    (:two, some(first)) => first.points(:blue) + @act.points(:red)
  }

  troupe = @troupe_of(player)
  earlier = if @first_act is some(first) { first.points(troupe.rival()) } else { 0 }
  earlier + @act.points(troupe)
}

// The player with more points, or none if they're level.
pub fn Duel.leader(self) -> Player? {
  claim (result == :one) == (@total(:one) > @total(:two))
  claim (result == :two) == (@total(:two) > @total(:one))

  if @total(:one) == @total(:two) { return none }
  if @total(:one) > @total(:two) { :one } else { :two }
}

// Neither player gets the better deal: if both acts are played alike, they finish level.
pub proof fn the_same_play_is_a_draw(duel: Duel) {
  require duel.first_act == duel.act

  claim duel.is_over() and duel.leader() is none
}
