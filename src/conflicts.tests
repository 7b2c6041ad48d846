import ./helpers { ada, bo, cy, dot, eli, fay, says }

test "a paradox is its own culprit" {
  paradox = says(bo, :own_nose_grows)
  expect culprits([says(ada, :right_lies), paradox]) == [paradox]
}

test "bystanders aren't blamed" {
  expect culprits([
    says(ada, :right_lies),
    says(cy, :right_lies),
    says(fay, :left_honest),
    says(dot, :left_honest),
  ]) == [says(cy, :right_lies), says(dot, :left_honest)]
}

test "a conflict can run through a chain of statements" {
  chain: List<Statement> = [says(cy, :right_honest), says(eli, :left_honest), says(cy, :trio_lies)]
  last = says(fay, :matches_left)
  expect culprits(chain + [says(ada, :right_lies), last]) == chain + [last]
}

test "a tie goes by the oldest statement in each conflict, and not by the newest" {
  // Each pair makes Cy a liar, and the last card makes Cy honest.
  outer = [says(bo, :right_honest), says(bo, :trio_lies)]
  inner = [says(dot, :left_honest), says(dot, :trio_lies)]
  last = says(dot, :matches_left)
  expect culprits([outer[0], inner[0], inner[1], outer[1], last]) == [inner[0], inner[1], last]
  expect culprits([inner[0], outer[0], outer[1], inner[1], last]) == [outer[0], outer[1], last]
}
