import ./explanations
import ./helpers { ada, bo, cy, dot, eli, says, stage_with }

fn why_forced(statements: [Statement]) -> List<Text> {
  narrate(explanations.explain_forced(stage_with(statements), []))
}

test "a supposition is followed to a clash, and then withdrawn" {
  expect why_forced([says(ada, :right_lies), says(bo, :both_honest)]) == [
    `  - Suppose Ada lies.`,
    `      - Ada lies, so Bo's "Both my neighbors are honest" is false. So Bo lies.`,
    `      - Ada lies, so "My right neighbor lies" has to be false. But Bo lies, so`,
    `        it's true.`,
    `  - That's impossible, so Ada is honest.`,
    `  - Ada is honest, so "My right neighbor lies" is true. So Bo lies.`,
    `  - Bo lies, so "Both my neighbors are honest" is false. As Ada is honest, Cy`,
    `    lies.`,
  ]
}

test "a speaker's own nose can be what's wrong" {
  expect why_forced([says(cy, :trio_lies)]) == [
    `  - Suppose Cy is honest.`,
    `      - Cy is honest, so "My neighbors and I all lie" has to be true. But Cy's`,
    `        own nose makes it false.`,
    `  - That's impossible, so Cy lies.`,
  ]
}

test "a card can force a neighbor whichever nose its speaker has" {
  expect why_forced([says(cy, :matches_left)]) == [
    `  - If Cy is honest, "My nose matches my left neighbor's" is true, and if not,`,
    `    it's false. Either way, Bo is honest.`,
  ]
}

test "a card can leave its speaker no nose at all" {
  given: List<Fact> = [Fact { seat: bo, nose: :lying }]
  expect narrate([:clash([says(cy, :matches_left)], given)]) == [
    `  - Bo lies, so Cy's "My nose matches my left neighbor's" is false if Cy is`,
    `    honest, and true if Cy lies. Neither nose fits.`,
  ]
}

test "noses are grouped, and named from left to right" {
  liars = [eli, ada, cy].map(seat => Fact { seat, nose: :lying })
  honest = [dot, bo].map(seat => Fact { seat, nose: :honest })
  expect clause(liars + honest) == "Bo and Dot are honest, while Ada, Cy and Eli lie"
  expect clause([liars[0], honest[0]]) == "Dot is honest and Eli lies"
}

test "a count can clash with the noses that are known" {
  given = [ada, bo, dot].map(seat => Fact { seat, nose: :lying })
  expect narrate([:clash([says(ada, :most_lie), says(bo, :half_lie)], given)]) == [
    `  - Ada lies, so Ada's "At least four of us lie" is false. Bo lies, so Bo's`,
    `    "Exactly three of us lie" is false. So at most two of the six lie. But Ada,`,
    `    Bo and Dot lie, so no number of liars fits.`,
  ]
}
