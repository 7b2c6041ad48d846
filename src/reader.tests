// Reads an explanation as a doubting player would. It shares no code with narration.stet.
import ./arguments { Deduction }
import ./cards { Card, Statement }
import ./puppets { Assignment, Fact, Nose, Seat, assignment_count, facts_of, nose_of }

pub const names: List<Text> = ["Ada", "Bo", "Cy", "Dot", "Eli", "Fay"]

const all_rows: List<Assignment> = List.filled_by(assignment_count, row => row)

// The argument has to be sound and to end without a clash. What it finds is added to `known`.
pub fn expect_no_clash(argument: [Deduction], statements: [Statement], edit known: List<Fact>) {
  expect follow(argument, statements, edit known) == :no_clash
}

// The argument has to be sound and to end in a clash.
pub fn expect_clash(argument: [Deduction], statements: [Statement], known: [Fact] = []) {
  var so_far = copy known
  expect follow(argument, statements, edit so_far) == :clash
}

type Ending = clash | no_clash

// Checks each deduction by brute force, and adds what it finds to `known`.
fn follow(argument: [Deduction], statements: [Statement], edit known: List<Fact>) -> Ending {
  for at, deduction in argument {
    match deduction {
      :infer(quoted, given, found) => {
        expect quoted.all(statement => statements.has(statement))
        expect given.all(fact => known.has(fact))
        expect not found.is_empty()
        for fact in found {
          expect not can_say(quoted, given + [fact.opposite()])
          expect not known.any(other => other.seat == fact.seat)
          known.push(fact)
        }
      }
      :clash(quoted, given) => {
        expect quoted.all(statement => statements.has(statement))
        expect given.all(fact => known.has(fact))
        expect not can_say(quoted, given) and at == argument.size - 1
        return :clash
      }
      :refute(supposed, inner) => {
        expect not known.any(other => other.seat == supposed.seat)
        expect_clash(inner, statements, known + [supposed])
        known.push(supposed.opposite())
      }
    }
  }

  :no_clash
}

fn can_say(quoted: [Statement], facts: [Fact]) -> Bool {
  any assignment in 0..assignment_count {
    quoted.all(statement => statement.allows(assignment)) and fits(facts, assignment)
  }
}

// The argument that these lines spell out. The test fails if it has a false remark along the way.
pub fn read_argument(lines: [Text]) -> List<Deduction> {
  var steps = List<Text>()
  for line in lines {
    if line.trim().starts_with("- ") {
      steps.push(line)
    } else {
      steps[steps.size - 1].add(" {line.trim()}")
    }
  }

  read_steps(steps, "  - ")
}

fn read_steps(steps: [Text], margin: Str) -> List<Deduction> {
  var argument = List<Deduction>(), at = 0
  while at < steps.size {
    text = steps[at].strip_prefix(margin) else panic("wrongly indented: {steps[at]}")
    at += 1
    if blanks(text, "Suppose _.") is some([clause]) {
      [supposed] = read_clause(clause) else panic("one nose is supposed at a time")
      size = steps[at..].find_where(line => line.starts_with(margin)) else panic("left supposed")
      argument.push(:refute(supposed, read_steps(steps[at..at + size], "    {margin}")))
      some([ending]) = blanks(steps[at + size], "{margin}That's impossible, so _.") else {
        panic("not withdrawn: {text}")
      }

      expect read_clause(ending) == [supposed.opposite()]
      at += size + 1
    } else {
      argument.push(read_step(without_list_commas(text)))
    }
  }

  argument
}

fn read_step(text: Str) -> Deduction {
  if text.contains(" of the six lie") { return read_count(text) }

  either_way = `If _ is honest, "_" is true, and if not, it's false. Either way,`
  if blanks(text, "{either_way} as _, _.") is some([name, words, given, found]) {
    return :infer([quote(seat_of(name), words)], read_clause(given), read_clause(found))
  }

  if blanks(text, "{either_way} _.") is some([name, words, found]) {
    return :infer([quote(seat_of(name), words)], [], read_clause(found))
  }

  if blanks(text, `_, so "_" is _. So _.`) is some([own, words, truth, found]) {
    return :infer([judged_by_nose(own, words, truth)], read_clause(own), read_clause(found))
  }

  if blanks(text, `_, so "_" is _. As _, _.`) is some([own, words, truth, others, found]) {
    given = read_clause("{own} and {others}")
    return :infer([judged_by_nose(own, words, truth)], given, read_clause(found))
  }

  if blanks(text, `_, so _'s "_" is _. So _.`) is some([given, name, words, truth, found]) {
    statement = quote(seat_of(name), words)
    expect_truth(statement, read_clause(given), truth)
    return :infer([statement], read_clause(given), read_clause(found))
  }

  has_to_be = `_, so "_" has to be _. But`
  if blanks(text, "{has_to_be} _, so it's _.") is some([own, words, owed, others, truth]) {
    statement = judged_by_nose(own, words, owed)
    given = read_clause("{own} and {others}")
    expect_truth(statement, given, truth)
    return :clash([statement], given)
  }

  if blanks(text, "{has_to_be} _'s own nose makes it _.") is some([own, words, owed, name, truth]) {
    statement = judged_by_nose(own, words, owed)
    expect seat_of(name) == statement.speaker
    expect_truth(statement, read_clause(own), truth)
    return :clash([statement], read_clause(own))
  }

  (given, rest) = if text.cut_text(", so ") is (reason, some(rest)) {
    (read_clause(reason), rest)
  } else {
    (List<Fact>(), text)
  }

  no_nose = `_'s "_" is false if _ is honest, and true if _ lies. Neither nose fits.`
  some([name, words, second, third]) = blanks(rest, no_nose) else panic("can't read: {text}")
  expect second == name and third == name
  :clash([quote(seat_of(name), words)], given)
}

// A counting step has a sentence on each speaker's cards, one on the count, and its ending.
fn read_count(text: Str) -> Deduction {
  (verdicts, some(rest)) = text.cut_text(". So ") else panic("no count: {text}")
  (count, some(ending)) = rest.cut_text(". ") else panic("no ending: {text}")
  var quoted = List<Statement>(), speakers = List<Fact>()
  for verdict in verdicts.split_text(". ") {
    (own, cards) = read_verdict(verdict)
    speakers.push(own)
    quoted.append(cards)
  }

  expect quoted.size is 2 | 3 and quoted.all(statement => statement.card.words.contains(" of us "))
  limits = count.replace(" of the six", "").replace(" and ", ", ").split_text(", ").map(read_limit)
  if ending == "No number of liars fits." {
    expect limits == quoted.map(statement => numbers_left_by([statement], speakers))
    expect numbers_left_by(quoted, speakers).is_empty()
    return :clash(quoted, merged(speakers, []))
  }

  // From here on, the number and the noses that are named have to be enough by themselves.
  expect limits == [numbers_left_by(quoted, speakers)]
  if blanks(ending, "But _, so no number of liars fits.") is some([named]) {
    expect rows_with(limits[0], read_clause(named)).is_empty()
    return :clash(quoted, merged(speakers, read_clause(named)))
  }

  some([named, found]) = blanks(ending, "As _, _.") else panic("can't read: {text}")
  [row] = rows_with(limits[0], read_clause(named)) else panic("not just one way: {text}")
  expect fits(read_clause(found), row)
    and Set.of(read_clause(found).map(fact => fact.nose)).size == 1
  :infer(quoted, merged(speakers, read_clause(named)), read_clause(found))
}

// The nose and the cards in a remark such as `Bo lies, so Bo's "…" and "…" are both false`.
fn read_verdict(text: Str) -> (Fact, List<Statement>) {
  pieces = text.split('"').list()
  some([own, name]) = blanks(pieces[0], "_, so _'s ") else panic("can't read: {text}")
  (verb, some(truth)) = pieces[pieces.size - 1].cut_last(' ') else panic("can't read: {text}")
  var cards = List<Statement>()
  for at in 1..pieces.size by 2 { cards.push(judged_by_nose(own, pieces[at], truth)) }
  expect seat_of(name) == cards[0].speaker
  expect verb == [" is", " are both", " are all"][cards.size - 1]
  (read_clause(own)[0], cards)
}

const number_words: List<Text> = ["none", "one", "two", "three", "four", "five", "six"]

// The numbers of liars that words such as "at most two lie" allow.
fn read_limit(words: Str) -> Set<Int> {
  (relation, some(word)) = words.trim_suffix(" lie").cut_last(' ') else panic("no limit: {words}")
  limit = number_words.find(word) else panic("no number: {words}")
  Set.of([0, 1, 2, 3, 4, 5, 6].filter(number => match relation {
    "at most" => number <= limit
    "at least" => number >= limit
    "exactly" => number == limit
    "not exactly" => number != limit
    else => panic("can't read: {words}")
  }))
}

fn liars(assignment: Assignment) -> Int { facts_of(assignment).count(fact => fact.nose == :lying) }

fn rows_with(numbers: Set<Int>, facts: [Fact]) -> List<Assignment> {
  all_rows.filter(row => numbers.has(liars(row)) and fits(facts, row))
}

// How many can lie, going only by whether each card is true.
fn numbers_left_by(quoted: [Statement], speakers: [Fact]) -> Set<Int> {
  rows = all_rows.filter(row => quoted.all(statement => {
    statement.is_true(row) == speakers.has(Fact { seat: statement.speaker, nose: :honest })
  }))

  Set.of(rows.map(liars))
}

fn merged(some_facts: [Fact], others: [Fact]) -> List<Fact> {
  Set.of(some_facts + others).keys().sorted_by(fact => fact.seat)
}

// The statement in a remark such as `Bo lies, so "…" is false`.
fn judged_by_nose(clause: Str, words: Str, truth: Str) -> Statement {
  [own] = read_clause(clause) else panic("more than a speaker: {clause}")
  expect truth == if own.nose == :honest { "true" } else { "false" }
  quote(own.seat, words)
}

fn expect_truth(statement: Statement, given: [Fact], truth: Str) {
  for assignment in 0..assignment_count {
    if fits(given, assignment) { expect "{statement.is_true(assignment)}" == truth }
  }
}

pub fn fits(facts: [Fact], assignment: Assignment) -> Bool {
  facts.all(fact => nose_of(assignment, fact.seat) == fact.nose)
}

// The noses in words such as "Cy and Dot are honest and Bo lies", from left to right.
pub fn read_clause(clause: Str) -> List<Fact> {
  var facts = List<Fact>(), seats = List<Seat>()
  for word in clause.replace(",", "").words() {
    match word {
      "and" | "while" => {}
      "is" | "are" => expect (word == "is") == (seats.size == 1)
      "honest" | "lies" | "lie" => {
        expect not seats.is_empty() and (word == "honest" or (word == "lies") == (seats.size == 1))
        nose: Nose = if word == "honest" { :honest } else { :lying }
        for seat in seats { facts.push(Fact { seat, nose }) }
        seats.clear()
      }
      else => seats.push(seat_of(word))
    }
  }

  expect seats.is_empty() and not facts.is_empty()
  facts.sorted_by(fact => fact.seat)
}

// Leaves only the commas that come between clauses.
fn without_list_commas(text: Str) -> Text {
  var plain = text.replace(", while ", " and ")
  for name in names { plain = plain.replace("{name}, ", "{name} and ") }
  plain
}

pub fn seat_of(name: Str) -> Seat { names.find(name) else panic("no such puppet: {name}") }

pub fn quote(speaker: Seat, words: Str) -> Statement {
  card = Card.all.first_where(card => card.words == words) else panic("no such card: {words}")
  Statement { speaker, card }
}

// What the text has in place of each _ in the form, or none if it has some other form.
pub fn blanks(text: Str, form: Str) -> List<Text>? {
  pieces = form.split('_').list()
  var rest = try (try text.strip_prefix(pieces[0])).strip_suffix(pieces[pieces.size - 1])
  var found = List<Text>()
  for piece in pieces[1..pieces.size - 1] {
    (blank, after) = rest.cut_text(piece)
    rest = try after
    found.push(blank)
  }

  found.push(rest)
  found
}
