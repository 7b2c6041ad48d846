import ./helpers { ada, bo, cy, dot, eli, fay, says }

test "a paradox is its own culprit" {
  paradox = says(bo, :own_nose_grows)
  expect culprits([says(ada, :right_lies), paradox]) == [paradox]
}

test "bystanders aren't blamed" {
  expect culprits([
    says(ada, :right_lies),
    says(cy, :right_lies),
    says(fay, :left_honest),
    says(dot, :left_honest),
  ]) == [says(cy, :right_lies), says(dot, :left_honest)]
}

test "a conflict can run through a chain of statements" {
  chain: List<Statement> = [says(cy, :right_honest), says(eli, :left_honest), says(cy, :trio_lies)]
  last = says(fay, :matches_left)
  expect culprits(chain + [says(ada, :right_lies), last]) == chain + [last]
}
