import ./act { Deal }
import ./duel { Duel, Player }
import ./plain_act { PlainAct }

// The mover's lead after a move, found by playing out every line under the referee.
fn plain_lead(act: Act, move: Move, turns: Int) -> Int {
  var after = copy act
  after.play(move)
  if turns == 1 or after.is_over() {
    return after.points(act.turn()) - after.points(act.turn().rival())
  }

  -(after.legal_moves().map(reply => plain_lead(after, reply, turns - 1)).max() else panic("stuck"))
}

expect [Level.easy, :normal, :hard, :perfect].map(level => level.turns_ahead) == [1, 2, 4, 8]

test "its move is as good as a plain search's" {
  var rng = random.new(1)
  for seed in 0..25 {
    var act = Act.new(Deal.shuffled(seed))
    while not act.is_over() {
      for level in Level.all {
        // The plain search is too slow to look far ahead early in an act.
        if level.turns_ahead > 2 and act.cards_left() > 5 { continue }
        leads = act.legal_moves().map(move => plain_lead(act, move, level.turns_ahead))
        expect plain_lead(act, choose(act, level, seed), level.turns_ahead) == leads.max()
      }

      act.play(rng.choice(act.legal_moves()) else panic("stuck"))
    }
  }
}

test "from the first turn on, no move is better than its own for as far as it looks" {
  level = each(Level.all)
  var rng = random.new(1)
  for seed in 0..20 {
    var act = Act.new(Deal.shuffled(seed))
    while not act.is_over() {
      chosen = PlainAct.of(act.after(choose(act, level, seed)))
      expect -chosen.best_lead(level.turns_ahead - 1)
        == PlainAct.of(act).best_lead(level.turns_ahead)
      act.play(rng.choice(act.legal_moves()) else panic("stuck"))
    }
  }
}

fn winner(seed: Int, one: Level, two: Level) -> Player? {
  var duel = Duel.new(Deal.shuffled(seed))
  while not duel.is_over() {
    if duel.is_at_interval() { duel.begin_second_act() }
    level = if duel.player_of(duel.act.turn()) == :one { one } else { two }
    duel.play(choose(duel.act, level, seed))
  }

  duel.leader()
}

test "each level wins more duels than the one below" {
  step = each(1..Level.all.size)
  winners = List.filled_by(30, seed => winner(seed, Level.all[step], Level.all[step - 1]))
  expect winners.count(player => player == :one) > 2 * winners.count(player => player == :two)
}

test "perfect play never loses, and draws with itself" {
  seed = each(0..10)
  expect winner(seed, :hard, :perfect) != :one
  expect winner(seed, :perfect, :perfect) is none
}
