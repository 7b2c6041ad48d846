import ./helpers { ada, bo, eli, sample_deal }

// Every nose is forced but Eli's, for two points to Red and three to Blue.
fn play_opening(edit duel: Duel) {
  duel.play(:give(:right_lies, ada))
  duel.play(:give(:both_honest, bo))
  duel.play(:give(:ends_match, ada))
  duel.play(:give(:matches_left, eli))
}

fn score(duel: Duel) -> (Int, Int, Player?) { (duel.total(:one), duel.total(:two), duel.leader()) }

test "the players change sides, and their points add up over both acts" {
  var duel = Duel.new(sample_deal)
  play_opening(edit duel)
  expect score(duel) == (2, 3, :two)
  duel.play(:give(:half_lie, ada))
  expect duel.is_at_interval() and not duel.is_over()
  expect score(duel) == (2, 4, :two)

  duel.begin_second_act()
  expect duel.troupe_of(:two) == :red and duel.act_number() == 2
  play_opening(edit duel)
  expect score(duel) == (5, 6, :two)
  duel.play(:give(:half_lie, ada))
  expect duel.is_over() and not duel.is_at_interval()
  expect score(duel) == (6, 6, none)
}
