// A plain search for the fewest steps that an argument can have. It goes by the sentences that the
// game can print, and shares no code with the game's search.
import ./cards { Statement }
import ./puppets { Fact, Nose, seat_count }
import ./worlds { Worlds }

pub fn fewest_to_find(wanted: [Fact], statements: [Statement], known: [Fact]) -> Int {
  var search = PlainSearch.new(statements)
  search.fewest_steps(worlds.given(known), worlds.given(wanted))
}

pub fn fewest_to_clash(statements: [Statement]) -> Int {
  var search = PlainSearch.new(statements)
  search.fewest_steps(worlds.all, none)
}

// A step is an item that begins with "- ".
pub fn steps_in(lines: [Text]) -> List<Text> { lines.filter(line => line.trim().starts_with("- ")) }

type Said { statement: Statement, allowed: Worlds, true_in: Worlds }
type PlainSearch { said: List<Said>, lengths: Map<(Worlds, Worlds?), Int> = Map() }

fn PlainSearch.new(statements: [Statement]) -> PlainSearch {
  PlainSearch {
    said: statements.map(statement => Said {
      statement,
      allowed: worlds.matching(world => statement.allows(world)),
      true_in: worlds.matching(world => statement.is_true(world)),
    }),
  }
}

// What could be known after one step that supposes nothing. It's empty after a clash.
fn PlainSearch.next_states(self, known: Worlds) -> List<Worlds> {
  var states = List<Worlds>(), counted = known, card_count = 0
  for said in @said {
    left = known.intersection(said.allowed)
    if left.is_empty() { return [left] }

    // A step starts from the speaker's nose or from the truth of the words, or goes "either way".
    speaker = said.statement.speaker
    is_truth_known = known.is_within(said.true_in) or known.intersection(said.true_in).is_empty()
    if known.knows(speaker) or is_truth_known or not left.knows(speaker) {
      states.push(worlds.given(left.facts()))
    }

    if known.knows(speaker) and said.statement.card.words.contains(" of us ") {
      counted = counted.intersection(left)
      card_count += 1
    }
  }

  if card_count >= 2 and counted.size() <= 1 { states.push(counted) }
  states.filter(state => state != known)
}

// With no goal, the steps have to end in a clash.
fn PlainSearch.fewest_steps(edit self, known: Worlds, goal: Worlds?) -> Int {
  if known.is_empty() or (goal is some(wanted) and known.is_within(wanted)) { return 0 }
  if @lengths.get((known, goal)) is some(length) { return length }
  var lengths = @next_states(known).map(next => 1 + @fewest_steps(next, goal))
  var possible = known
  for said in @said { possible = possible.intersection(said.allowed) }
  for seat in 0..seat_count {
    for nose in Nose.all {
      fact = Fact { seat, nose }
      if not known.knows(seat) and possible.assuming(fact).is_empty() {
        refutation = 2 + @fewest_steps(known.assuming(fact), none)
        lengths.push(refutation + @fewest_steps(known.assuming(fact.opposite()), goal))
      }
    }
  }

  length = lengths.min() else panic("there's no argument")
  @lengths[(known, goal)] = length
  length
}
