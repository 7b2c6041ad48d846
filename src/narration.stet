// Puts arguments into English.
import unicode/wrapping
import ./cards { Statement }
import ./deduction { Step }
import ./puppets { Fact, Nose, name_of }

const page_width = 79

// Each step begins a line, and what's only supposed is indented further.
pub fn narrate(steps: [Step], indent: Str = "  ") -> List<Text> {
  var lines = List<Text>()
  for step in steps {
    match step {
      :infer(statements, given, found) => {
        lines.append(bullet(inference(statements[0], given, found), indent))
      }
      :clash(statements, given) => lines.append(bullet(clash(statements[0], given), indent))
      :refute(supposed, inner) => {
        lines.append(bullet("Suppose {clause([supposed])}.", indent))
        lines.append(narrate(inner, "{indent}    "))
        lines.append(bullet("That's impossible, so {clause(step.found())}.", indent))
      }
    }
  }

  lines
}

// Such as "Ada and Cy are honest and Bo lies".
pub fn clause(facts: [Fact]) -> Text {
  var parts = List<Text>()
  for nose in Nose.all {
    seats = facts.filter(fact => fact.nose == nose).map(fact => fact.seat)
    names = seats.sorted().map(seat => Text(name_of(seat)))
    if not names.is_empty() { parts.push("{listed(names)} {verb(nose, names.size)}") }
  }

  parts.join(if facts.size > 2 { ", while " } else { " and " })
}

table verb(nose: Nose, puppet_count: Int) -> Str {
  :honest | 1 => "is honest"
  :honest | _ => "are honest"
  :lying  | 1 => "lies"
  :lying  | _ => "lie"
}

fn listed(names: [Text]) -> Text {
  last = names.size - 1
  if last == 0 { names[0] } else { "{names[..last].join(", ")} and {names[last]}" }
}

fn inference(statement: Statement, given: [Fact], found: [Fact]) -> Text {
  speaker = name_of(statement.speaker)
  words = quoted(statement)
  others = given.filter(fact => fact.seat != statement.speaker)
  if about_speaker(statement, given) is some(own) {
    link = if others.is_empty() { "So" } else { "As {clause(others)}," }
    return "{clause([own])}, so {words} is {truth(own.nose)}. {link} {clause(found)}."
  }

  if about_speaker(statement, found) is some(own) {
    return "{clause(given)}, so {speaker}'s {words} is {truth(own.nose)}. So {clause(found)}."
  }

  since = if given.is_empty() { Text("") } else { "as {clause(given)}, " }
  "If {speaker} is honest, {words} is true, and if not, it's false. "
    + "Either way, {since}{clause(found)}."
}

fn clash(statement: Statement, given: [Fact]) -> Text {
  speaker = name_of(statement.speaker)
  words = quoted(statement)
  others = given.filter(fact => fact.seat != statement.speaker)
  if about_speaker(statement, given) is some(own) {
    actually = truth(own.nose.opposite())
    objection = if others.is_empty() {
      "{speaker}'s own nose makes it {actually}"
    } else {
      "{clause(others)}, so it's {actually}"
    }

    return "{clause([own])}, so {words} has to be {truth(own.nose)}. But {objection}."
  }

  since = if given.is_empty() { Text("") } else { "{clause(given)}, so " }
  "{since}{speaker}'s {words} is false if {speaker} is honest, and true if {speaker} lies. "
    + "Neither nose fits."
}

fn about_speaker(statement: Statement, facts: [Fact]) -> Fact? {
  facts.first_where(fact => fact.seat == statement.speaker)
}

fn quoted(statement: Statement) -> Text { "\"{statement.card.words}\"" }

// What a puppet with this nose says.
fn truth(nose: Nose) -> Str {
  if nose == :honest { "true" } else { "false" }
}

fn bullet(sentences: Str, indent: Str) -> List<Text> {
  width = F64(page_width - indent.size - "- ".size)
  var lines = List<Text>()
  for row in wrapping.at_spaces(sentences, width, word => F64(word.size)) {
    lines.push("{indent}{if lines.is_empty() { "-" } else { " " }} {row}")
  }

  lines
}
