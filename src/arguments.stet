// An argument is a list of deductions. Its length is measured in steps, which are the items that
// begin with "- " on the screen.
import ./cards { Statement }
import ./puppets { Fact }
import ./soundness { all_conclusions, conclusions }
import ./worlds { Worlds }

// An inference or a clash is one step. It quotes one statement, or counts the liars by two or three
// counting cards, and lists just the known noses that it needs. A refutation is a whole
// supposition, with an argument of its own.
pub type Deduction =
  | infer(quoted: List<Statement>, given: List<Fact>, found: List<Fact>)
  | clash(quoted: List<Statement>, given: List<Fact>)
  | refute(supposed: Fact, argument: List<Deduction>)  // The argument ends in a clash.

// What's known after this deduction that wasn't before.
pub fn Deduction.found(self) -> List<Fact> {
  claim result == conclusions(self)

  match self {
    :infer(_, _, found) => found
    :clash(_, _) => []
    :refute(supposed, _) => [supposed.opposite()]
  }
}

pub fn found_by(argument: [Deduction]) -> List<Fact> {
  claim result == all_conclusions(argument)

  argument.flat_map(deduction => deduction.found())
}

pub fn Deduction.relies_on(self) -> List<Fact> {
  claim result == soundness.cited(self)

  match self {
    :infer(_, given, _) | :clash(_, given) => given
    :refute(_, argument) => argument.flat_map(deduction => deduction.relies_on())
  }
}

// "Suppose" and "That's impossible" are a step each.
pub const supposition_steps = 2

pub fn step_count(argument: [Deduction]) -> Int {
  argument.sum(deduction => if deduction is :refute(_, inner) {
    supposition_steps + step_count(inner)
  } else {
    1
  })
}

pub spec fn Deduction.gets_further(self, known: Worlds) -> Bool {
  self is :clash(_, _) or any fact in conclusions(self) { not known.agree_on(fact) }
}
