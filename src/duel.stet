// A duel is two acts on one deal. The players change sides between them, so luck cancels out.
import ./act { Act, Deal, Move, Troupe }

pub type Player = one | two

pub type Duel {
  pub readonly deal: Deal,
  pub readonly act: Act,
  pub readonly first_act: Act?,  // It's kept here once the second has begun.
}

pub fn Duel.new(deal: Deal) -> Duel {
  claim result.deal == deal and result.act == Act.new(deal) and result.first_act is none
  claim result.player_of(:red) == :one and result.player_of(:blue) == :two

  Duel { deal, act: Act.new(deal), first_act: none }
}

pub fn Duel.act_number(self) -> Int {
  if @first_act is none { 1 } else { 2 }
}

pub fn Duel.troupe_of(self, player: Player) -> Troupe {
  claim @player_of(result) == player

  if @player_of(:red) == player { :red } else { :blue }
}

pub fn Duel.player_of(self, troupe: Troupe) -> Player {
  if (troupe == :red) == (@act_number() == 1) { :one } else { :two }
}

pub fn Duel.is_at_interval(self) -> Bool { @act.is_over() and @first_act is none }

pub fn Duel.is_over(self) -> Bool { @act.is_over() and @first_act is not none }

// Takes a turn, or fails with an act.Refusal.
pub fn Duel.play(edit self, move: Move) {
  claim @deal == old @deal and @first_act == old @first_act
  claim if fails { identical(self, old self) }

  @act.play(move)
}

pub fn Duel.begin_second_act(edit self) {
  require @is_at_interval()

  // Each player starts from exactly the position that the other had, and keeps their points.
  claim @act == Act.new(old @deal)
  claim every troupe: Troupe { @player_of(troupe) != (old self).player_of(troupe) }
  claim every player: Player { @total(player) == (old self).total(player) }

  @first_act = replace(edit @act, Act.new(@deal))
}

pub fn Duel.total(self, player: Player) -> Int {
  troupe = @troupe_of(player)
  earlier = if @first_act is some(first) { first.points(troupe.rival()) } else { 0 }
  earlier + @act.points(troupe)
}

// The player with more points, or none if they're level.
pub fn Duel.leader(self) -> Player? {
  if @total(:one) == @total(:two) { return none }
  if @total(:one) > @total(:two) { :one } else { :two }
}
