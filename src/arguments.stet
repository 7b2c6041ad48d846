// What an argument is made of, and how long it is.
import ./cards { Statement }
import ./puppets { Fact }
import ./soundness { all_conclusions, conclusions }
import ./worlds { Worlds }

// Each step quotes one statement, or counts the liars by two or three counting cards. It lists just
// the known noses that it needs.
pub type Step =
  | infer(quoted: List<Statement>, given: List<Fact>, found: List<Fact>)
  | clash(quoted: List<Statement>, given: List<Fact>)
  | refute(supposed: Fact, steps: List<Step>)  // The steps end in a clash.

// What's known after this step that wasn't before.
pub fn Step.found(self) -> List<Fact> {
  claim result == conclusions(self)

  match self {
    :infer(_, _, found) => found
    :clash(_, _) => []
    :refute(supposed, _) => [supposed.opposite()]
  }
}

pub fn found_by(steps: [Step]) -> List<Fact> {
  claim result == all_conclusions(steps)

  steps.flat_map(step => step.found())
}

pub fn Step.relies_on(self) -> List<Fact> {
  claim result == soundness.cited(self)

  match self {
    :infer(_, given, _) | :clash(_, given) => given
    :refute(_, steps) => steps.flat_map(step => step.relies_on())
  }
}

// The number of sentences that begin a line, where a supposition takes one to make and one to end.
pub fn length_of(steps: [Step]) -> Int {
  steps.sum(step => if step is :refute(_, inner) { 2 + length_of(inner) } else { 1 })
}

pub spec fn Step.gets_further(self, known: Worlds) -> Bool {
  self is :clash(_, _) or any fact in conclusions(self) { not known.agree_on(fact) }
}
