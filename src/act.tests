import ./helpers { ada, bo, cy, dot, eli, fay, sample_deal, says }

test "a troupe scores for its honest puppets and the rival's liars, and not for the undecided" {
  var act = Act.new(sample_deal)
  act.play(:give(:right_lies, ada))
  expect act.points(:red) == 0 and act.points(:blue) == 0

  // Red's Ada is honest and Blue's Bo lies, but Red's Cy lies too.
  act.play(:give(:both_honest, bo))
  expect act.points(:red) == 2 and act.points(:blue) == 1
}

test "a refused move keeps the card and the turn" {
  var act = Act.new(sample_deal)
  act.play(:give(:right_lies, ada))
  before = copy act
  expect act.play(:give(:left_honest, bo)) fails :contradiction([
    Statement { speaker: 0, .. },
    Statement { speaker: 1, .. },
  ])
  expect act.play(:give(:both_honest, fay)) fails :missing_neighbor
  expect act.play(:give(:half_lie, cy)) fails :not_in_hand
  expect act.play(:burn(:left_honest)) fails :still_playable
  expect act == before
}

test "the paradox can only be burned" {
  var act = Act.new(sample_deal)
  expect act.play(:give(:own_nose_grows, each(0..seat_count))) fails :contradiction([_])
  act.play(:burn(:own_nose_grows))
  expect act.turn() == :blue and act.hand(:red) == [:right_lies, :half_lie, :ends_match]
}

test "the legal moves are in the order of the cards, and then of the puppets" {
  expect Act.new(sample_deal).legal_moves()[..7] == [
    :give(:right_lies, ada),
    :give(:right_lies, bo),
    :give(:right_lies, cy),
    :give(:right_lies, dot),
    :give(:right_lies, eli),
    :burn(:own_nose_grows),
    :give(:half_lie, ada),
  ]
}

test "an act ends as soon as every nose is decided" {
  var act = Act.new(sample_deal)
  act.play(:give(:right_lies, ada))
  act.play(:give(:both_honest, bo))
  act.play(:give(:ends_match, ada))
  act.play(:give(:matches_left, eli))
  expect not act.is_over()
  act.play(:give(:half_lie, ada))
  expect act.is_over() and act.stage.verdict(dot) == :honest
  expect act.play(:give(:left_honest, cy)) fails :act_is_over
}

test "a deal has eight different cards, and a seed repeats it" (seed: Int) {
  deal = Deal.shuffled(seed)
  expect Set.of(deal.red[..] + deal.blue).size == 8
  expect Deal.shuffled(seed) == deal
}

test "any of the twenty cards can be dealt to either side" {
  troupe = each(Troupe.all)
  hands = List.filled_by(100, seed => Deal.shuffled(seed).hand(troupe))
  expect Set.of(hands.flat_map(hand => copy hand[..])).size == 20
}
