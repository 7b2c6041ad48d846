// What a person can see at once from one card, or by counting with two or three.
import ./arguments { Deduction }
import ./cards { Card, Statement }
import ./puppets { Assignment, Fact, Nose, all_hold }
import ./soundness { are_countable, conclusions }
import ./stage { all_allow, is_among }
import ./worlds { Worlds }

// What one step can quote, with the assignments that it allows and those that make it true.
pub type Clue {
  pub readonly quoted: List<Statement>,
  pub readonly allowed: Worlds,
  true_in: Worlds,
}
  claim every world: Assignment { @allowed.has(world) == all_allow(@quoted, world) }
  claim @quoted.size == 1 or are_countable(@quoted)

fn Clue.new(quoted: [Statement]) -> Clue {
  proved require quoted.size == 1 or are_countable(quoted)

  claim result.quoted == quoted

  var allowed = worlds.all, true_in = worlds.all
  for statement in quoted {
    allowed = allowed.intersection(worlds.matching(world => statement.allows(world)))
    true_in = true_in.intersection(worlds.matching(world => statement.is_true(world)))
  }

  Clue { quoted, allowed, true_in }
}

// The searches take the first of equally good clues. The newest card comes first, so that an
// argument starts from it where it can. Counts come last, so that they're never used where one card
// would do as well.
pub fn clues_in(statements: [Statement]) -> List<Clue> {
  claim are_clues_in(result, statements)

  singles = statements.reversed().map(statement => Clue.new([statement]))
  counts = groups_to_count(statements).map(group => Clue.new(group))
  singles + counts
}

// The clues stand for just these statements.
pub spec fn are_clues_in(clues: [Clue], statements: [Statement]) -> Bool {
  (every clue in clues { is_among(clue.quoted, statements) }) and every statement in statements {
    any clue in clues { clue.quoted == [statement] }
  }
}

// Each two or three different counting cards, with their speakers from left to right.
fn groups_to_count(statements: [Statement]) -> List<List<Statement>> {
  claim every group in result { are_countable(group) and is_among(group, statements) }

  counting = Card.all
    .filter(card => card.is_counting())
    .filter_map(card => statements.first_where(statement => statement.card == card))
  match counting.sorted_by(statement => statement.speaker) {
    [a, b] => [[a, b]]
    [a, b, c] => [[a, b], [a, c], [b, c], [a, b, c]]
    else => []
  }
}

pub type Reading = nothing_new | narrows_to(Worlds) | clashes

// Cards can only be counted together once it's known whether each is true.
fn Clue.is_usable(self, known: Worlds) -> Bool {
  @quoted.size == 1 or @quoted.all(statement => known.knows(statement.speaker))
}

// What a person can see at once from one clue.
pub fn Clue.read(self, known: Worlds) -> Reading {
  claim if known.is_list_of_facts() and result is :narrows_to(narrowed) {
    narrowed.is_list_of_facts() and narrowed.is_within(known) and narrowed != known
  }

  claim result == :nothing_new or @is_usable(known)
  claim (result == :clashes)
    == (@is_usable(known)
      and every world: Assignment { not (known.has(world) and @allowed.has(world)) })
  claim if result is :narrows_to(narrowed) {
    every world: Assignment {
      if known.has(world) and @allowed.has(world) { narrowed.has(world) }
    }
  }

  if not @is_usable(known) { return :nothing_new }
  left = known.intersection(@allowed)
  if left.is_empty() { return :clashes }

  // A speaker is only judged at a glance by words that are plainly true or plainly false. Finding
  // the nose of one who says "my neighbors and I all lie" takes a supposition.
  speaker = @quoted[0].speaker
  judges_speaker = known.agreed_nose(speaker) != left.agreed_nose(speaker)
  is_plain = known.is_within(@true_in) or known.intersection(@true_in).is_empty()
  if judges_speaker and not is_plain { return :nothing_new }

  narrowed = worlds.given(left.facts())
  proof worlds.summing_up(left, known)
  if narrowed == known { :nothing_new } else { :narrows_to(narrowed) }
}

pub fn Clue.deduce(self, known: Worlds) -> Deduction? {
  proved require known.is_list_of_facts()

  claim if result is some(deduction) { soundness.follows_from(deduction, @quoted, known.facts()) }
  claim if result is some(deduction) {
    any world: Assignment { known.has(world) and all_hold(conclusions(deduction), world) }
  }

  claim (result is none) == (@read(known) == :nothing_new)
  claim if result is some(deduction) { deduction.gets_further(known) }

  match @read(known) {
    :nothing_new => none
    :clashes => :clash(@quoted, @facts_needed(known, reading => reading == :clashes))
    :narrows_to(narrowed) => {
      found = narrowed.facts().filter(fact => known.agreed_nose(fact.seat) is none)

      // The prover can find this by itself, but only after a long search.
      prove any fact in found { not known.agree_on(fact) } by {
        prove every fact: Fact {
          narrowed.agree_on(fact) == (known.agree_on(fact) or found.has(fact))
        }

        prove if found.is_empty() { known.is_within(narrowed) }
      }

      given = @facts_needed(known, reading => {
        reading is :narrows_to(rest) and rest.is_within(worlds.given(found))
      })

      :infer(@quoted, given, found)
    }
  }
}

// Leaves out each known fact that the reading can do without, apart from a speaker's own nose.
fn Clue.facts_needed(self, known: Worlds, is_enough: fn(Reading) -> Bool) -> List<Fact> {
  proved require known.is_list_of_facts() and is_enough(@read(known))

  claim every fact in result { known.agree_on(fact) }
  claim is_enough(@read(worlds.given(result)))
  claim if @is_usable(known) { soundness.can_be_one_step(@quoted, result) }

  var needed = known.facts()
  proof worlds.rebuilt_from_facts(known)
  for fact in known.facts() {
    invariant every statement in @quoted, nose: Nose {
      own = Fact { seat: statement.speaker, nose }
      if known.agree_on(own) { needed.has(own) }
    }

    others = needed.filter(other => other != fact)
    is_speaker = @quoted.any(statement => statement.speaker == fact.seat)
    if not is_speaker and is_enough(@read(worlds.given(others))) { needed = others }
  }

  needed
}
