// Puts arguments into English.
import unicode/wrapping
import ./arguments { Deduction }
import ./cards { Statement }
import ./puppets { Fact, Nose, name_of, seat_count }

pub const page_width = 79

// Each step begins a line, and what's only supposed is indented further.
pub fn narrate(argument: [Deduction], indent: Str = "  ") -> List<Text> {
  var lines = List<Text>()
  for deduction in argument {
    match deduction {
      :infer([statement], given, found) => {
        lines.append(step_lines(inference(statement, given, found), indent))
      }
      :infer(statements, given, found) => {
        lines.append(step_lines(counted_inference(statements, given, found), indent))
      }
      :clash([statement], given) => lines.append(step_lines(clash(statement, given), indent))
      :clash(statements, given) =>
        lines.append(step_lines(counted_clash(statements, given), indent))
      :refute(supposed, inner) => {
        lines.append(step_lines("Suppose {clause([supposed])}.", indent))
        lines.append(narrate(inner, "{indent}    "))
        lines.append(step_lines("That's impossible, so {clause(deduction.found())}.", indent))
      }
    }
  }

  lines
}

pub type Mood = real | rehearsed

// Such as "Ada and Cy are honest and Bo lies".
pub fn clause(facts: [Fact], mood: Mood = :real) -> Text {
  var parts = List<Text>()
  for nose in Nose.all {
    seats = facts.filter(fact => fact.nose == nose).map(fact => fact.seat)
    names = seats.sorted().map(seat => Text(name_of(seat)))
    if not names.is_empty() { parts.push("{listed(names)} {verb(mood, nose, names.size)}") }
  }

  parts.join(if facts.size > 2 { ", while " } else { " and " })
}

table verb(mood: Mood, nose: Nose, puppet_count: Int) -> Str {
  :real      | :honest | 1 => "is honest"
  :real      | :honest | _ => "are honest"
  :real      | :lying  | 1 => "lies"
  :real      | :lying  | _ => "lie"
  :rehearsed | :honest | _ => "would be honest"
  :rehearsed | :lying  | _ => "would lie"
}

fn listed(names: [Text]) -> Text {
  last = names.size - 1
  if last == 0 { names[0] } else { "{names[..last].join(", ")} and {names[last]}" }
}

fn inference(statement: Statement, given: [Fact], found: [Fact]) -> Text {
  speaker = name_of(statement.speaker)
  words = quoted(statement)
  others = given.filter(fact => fact.seat != statement.speaker)
  if about_speaker(statement, given) is some(own) {
    link = if others.is_empty() { "So" } else { "As {clause(others)}," }
    return "{clause([own])}, so {words} is {truth(own.nose)}. {link} {clause(found)}."
  }

  if about_speaker(statement, found) is some(own) {
    return "{clause(given)}, so {speaker}'s {words} is {truth(own.nose)}. So {clause(found)}."
  }

  since = if given.is_empty() { Text("") } else { "as {clause(given)}, " }
  "If {speaker} is honest, {words} is true, and if not, it's false. "
    + "Either way, {since}{clause(found)}."
}

fn clash(statement: Statement, given: [Fact]) -> Text {
  speaker = name_of(statement.speaker)
  words = quoted(statement)
  others = given.filter(fact => fact.seat != statement.speaker)
  if about_speaker(statement, given) is some(own) {
    actually = truth(own.nose.opposite())
    objection = if others.is_empty() {
      "{speaker}'s own nose makes it {actually}"
    } else {
      "{clause(others)}, so it's {actually}"
    }

    return "{clause([own])}, so {words} has to be {truth(own.nose)}. But {objection}."
  }

  since = if given.is_empty() { Text("") } else { "{clause(given)}, so " }
  "{since}{speaker}'s {words} is false if {speaker} is honest, and true if {speaker} lies. "
    + "Neither nose fits."
}

fn counted_inference(statements: [Statement], given: [Fact], found: [Fact]) -> Text {
  // The puppets that remain all have one nose, since there's no room for more with the other.
  others = given.filter(fact => fact.nose != found[0].nose)
  "{card_verdicts(statements, given)} So {in_words(liar_counts(statements, given))} of the six lie. "
    + "As {clause(others)}, {clause(found)}."
}

fn counted_clash(statements: [Statement], given: [Fact]) -> Text {
  verdicts = card_verdicts(statements, given)
  counts = liar_counts(statements, given)
  if counts.last() is some(most) {
    liars = given.filter(fact => fact.nose == :lying)
    too_many = if liars.size > most { liars } else { given.filter(fact => fact.nose == :honest) }
    return "{verdicts} So {in_words(counts)} of the six lie. "
      + "But {clause(too_many)}, so no number of liars fits."
  }

  limits = statements.map(statement => in_words(liar_counts([statement], given)))
  parts = ["{limits[0]} of the six lie"] + limits[1..].map(limit => "{limit} lie")
  "{verdicts} So {listed(parts)}. No number of liars fits."
}

// Says whose each card is, and whether it's true.
fn card_verdicts(statements: [Statement], given: [Fact]) -> Text {
  var sentences = List<Text>()
  for held in statements.chunks_by(statement => statement.speaker) {
    own = speaker_of(held[0], given)
    cards = listed(held.map(statement => quoted(statement)))
    are = ["is", "are both", "are all"][held.size - 1]
    sentences.push("{clause([own])}, so {name_of(own.seat)}'s {cards} {are} {truth(own.nose)}.")
  }

  sentences.join(" ")
}

// The numbers of liars that make each of these counting cards as true or false as its speaker's
// nose says, from the least.
fn liar_counts(statements: [Statement], given: [Fact]) -> List<Int> {
  List.filled_by(seat_count + 1, count => count).filter(count => {
    row = (1 << count) - 1  // Any assignment with that many liars would do.
    statements.all(statement => {
      statement.is_true(row) == (speaker_of(statement, given).nose == :honest)
    })
  })
}

table in_words(liar_counts: [Int]) -> Str {
  [0, 1, 2]          => "at most two"
  [0, 1, 2, 3]       => "at most three"
  [3]                => "exactly three"
  [0, 1, 2, 4, 5, 6] => "not exactly three"
  [3, 4, 5, 6]       => "at least three"
  [4, 5, 6]          => "at least four"
  else               => panic("no counting cards leave just these numbers")
}

fn speaker_of(statement: Statement, given: [Fact]) -> Fact {
  about_speaker(statement, given)
    else panic("a card is only counted if its speaker's nose is given")
}

fn about_speaker(statement: Statement, facts: [Fact]) -> Fact? {
  facts.first_where(fact => fact.seat == statement.speaker)
}

fn quoted(statement: Statement) -> Text { "\"{statement.card.words}\"" }

// What a puppet with this nose says.
fn truth(nose: Nose) -> Str {
  if nose == :honest { "true" } else { "false" }
}

fn step_lines(sentences: Str, indent: Str) -> List<Text> {
  width = F64(page_width - indent.size - "- ".size)
  var lines = List<Text>()
  for row in wrapping.at_spaces(sentences, width, word => F64(word.size)) {
    lines.push("{indent}{if lines.is_empty() { "-" } else { " " }} {row}")
  }

  lines
}
