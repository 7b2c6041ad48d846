// Some sample rehearsals, and then generated ones, which are compared with real duels.
import random
import ./helpers { opening, sample_seed }
import ./reader { blanks }
import ./rival { Level }
import ./session { duel_of }
import ./typing { Typist, all_moves, all_whys, headlines }

test "a rehearsal says what each move would do, and leaves the game as it was" {
  var typist = Typist.new(12, each(none, some(Level.normal)))
  before = copy typist
  expect typist.reply_to("try 3 Cy, give 2 to b") == [
    "",
    `Red would give Cy "My nose matches my left neighbor's."`,
    "Then Bo would be honest:",
    `  - If Cy is honest, "My nose matches my left neighbor's" is true, and if not,`,
    `    it's false. Either way, Bo is honest.`,
    "That would make it Red 0, Blue 1.",
    "",
    `Blue would give Bo "Everyone to my right lies."`,
    "Then Cy, Dot, Eli and Fay would lie:",
    `  - Bo is honest, so "Everyone to my right lies" is true. So Cy, Dot, Eli and`,
    `    Fay lie.`,
    "That would make it Red 2, Blue 3.",
    "",
    "That was only a rehearsal.",
    "Your move, Red?",
  ]
  expect typist == before and duel_of(typist.session).act.hand(:red).size == 4
  expect typist.reply_to("ways")[0].starts_with("64 consistent assignments")
  expect typist.reply_to("why Bo")[0].starts_with("Bo is undecided")
}

test "a rehearsal stops at a conflict, which counts its statements as played" {
  var typist = Typist.new(27, none).after(["2 a"])
  reply = typist.reply_to("try 1 a, 3 a, 2 b")
  expect headlines(reply) == [
    `Blue would give Ada "At least four of us lie."`,
    "Then Ada would lie:",
    "That would make it Red 0, Blue 1.",
    "Refused! No assignment of noses is consistent with:",
    "Here's why:",
    "That was only a rehearsal.",
    "Your move, Blue?",
  ]
  expect reply.filter(line => line.starts_with("  Ada:")) == [
    `  Ada: "At least four of us are honest."`,
    `  Ada: "At least four of us lie."`,
    `  Ada: "Exactly three of us lie."`,
  ]
  expect duel_of(typist.session).act.stage.statements.size == 1
}

test "a rehearsal's refusal is a paragraph of its own" {
  var typist = Typist.new(12, :normal)
  expect typist.reply_to("try 2 Ada") == [
    "",
    "That card speaks of a neighbor that this puppet doesn't have.",
    "",
    "That was only a rehearsal.",
    "Your move, Red?",
  ]
}

test "a rehearsed move is refused for its usual reason, or because the act would be over" {
  ending: List<Text> = ["That was only a rehearsal.", "Your move, Red?"]
  expect headlines(Typist.new(12, none).reply_to("try burn 1"))
    == ["A puppet could still take card 1, so Red can't burn it."] + ending
  expect headlines(Typist.new(12, none).reply_to("try 3 Cy, 2 Bo, 3 Bo"))[5..]
    == ["That would make it Red 2, Blue 3.", "Red would already have used card 3."] + ending
  expect headlines(Typist.new(12, none).reply_to("try 3 Cy, 2 Bo, 1 Ada, 1 Bo"))[8..]
    == ["That would make it Red 3, Blue 3.", "The act would be over by then."] + ending
}

test "a rehearsal's refusals name the side whose turn it would be, and a real move's say you" {
  var typist = Typist.new(12, :normal).after(["1 Ada"])  // The computer replies with its card 4.
  ending: List<Text> = ["That was only a rehearsal.", "Your move, Red?"]
  expect headlines(typist.reply_to("try 2 Bo, 4 Eli")).last_items(3)
    == ["Blue has already used card 4."] + ending
  expect headlines(typist.reply_to("try 2 Bo, 1 Eli, 2 Fay")).last_items(3)
    == ["Red would already have used card 2."] + ending
  expect headlines(typist.reply_to("try 1 Bo")) == ["Red has already used card 1."] + ending
  expect headlines(typist.reply_to("try 2 Bo, burn 1")).last_items(3)
    == ["A puppet could still take card 1, so Blue can't burn it."] + ending
  expect typist.reply_to("1 Bo") == ["You've already used card 1.", "Your move, Red?"]
  expect typist.reply_to("burn 2")
    == ["A puppet could still take card 2, so you can't burn it.", "Your move, Red?"]
}

test "a rehearsal can burn a card, but doesn't advise it" {
  expect headlines(Typist.new(sample_seed, none).after(["3 f"]).reply_to("try 1 d")) == [
    "Refused! No assignment of noses is consistent with:",
    "Here's why:",
    "That was only a rehearsal.",
    "Your move, Blue?",
  ]
  expect Typist.new(sample_seed, none).after(["3 f"]).reply_to("try burn 1")[1..4] == [
    `Blue would burn "My own nose will grow."`,
    "No new nose would be forced.",
    "That would make it Red 0, Blue 0.",
  ]
}

test "a try that isn't all moves gets advice, and rehearses nothing" {
  expect Typist.new(12, none).reply_to(each("try", "try 3 Cy,", "try why Cy"))
    == [`List the moves to rehearse, as in "try 3 Cy, 2 Bo".`, "Your move, Red?"]
  expect Typist.new(12, none).reply_to("try 3 Cy, 9 Bo")
    == ["The cards are numbered 1 to 4.", "Your move, Red?"]
}

test "there's nothing to rehearse at the interval" {
  expect Typist.new(sample_seed, none).after(opening + ["3 f"]).reply_to("try 3 a")
    == ["This act is over.", "That's the end of act 1. Press Enter to change sides."]
}

test "a rehearsal of the duel's last move doesn't end it" {
  var typist = Typist.new(sample_seed, none).after(opening + ["3 f", ""] + opening)
  expect typist.reply_to("try 3 f").last_items(2)
    == ["That was only a rehearsal.", "Your move, Red?"]
  expect not typist.session.is_finished()
}

fn score_in(reply: [Text]) -> Text? {
  found = try reply.filter_map(line => blanks(line, "This act: _. In all: _")).first()
  found[0]
}

fn ends_the_act(reply: [Text]) -> Bool {
  reply.any(line => line.starts_with("That's the end of act 1") or line.starts_with("The curtain"))
}

// Moves that are mostly allowed, and may run past the end of the act.
fn draw_moves(start: Typist, edit rng: random.Rng) -> List<Text> {
  var typist = copy start, moves = List<Text>(), choices = all_moves()
  for _ in 0..=rng.below(9) {
    rng.shuffle(edit choices)
    allowed = choices.first_where(move => {
      var trial = copy typist
      not trial.session.is_finished() and score_in(trial.reply_to(move)) is not none
    })

    move = if rng.below(6) == 0 { choices[0] } else { allowed else choices[0] }
    if not typist.session.is_finished() { _ = typist.reply_to(move) }
    moves.push(move)
  }

  moves
}

fn as_rehearsed(line: Str) -> Text {
  if line == "No new nose is forced." { return "No new nose would be forced." }
  if blanks(line, "_ gives _") is some([side, rest]) { return "{side} would give {rest}" }
  if blanks(line, "_ burns _") is some([side, rest]) { return "{side} would burn {rest}" }
  some([noses]) = blanks(line, "Now we know that _:") else return line
  words = noses.replace("lies", "lie").replace("lie", "would lie")
  "Then {words.replace(" is ", " would be ").replace(" are ", " would be ")}:"
}

// The side that the prompt at the end of a reply is for.
fn side_to_move(reply: [Text]) -> Text {
  if reply[reply.size - 1].contains("Red") { "Red" } else { "Blue" }
}

fn is_shown_holding(typist: Typist, side: Str, number: Str) -> Bool {
  var viewer = copy typist
  position = viewer.reply_to("stage")
  heading = position.find_where(line => line.starts_with("{side}'s cards")) else panic("no hand")
  hand = position[heading + 1..].split_where(line => not line.starts_with("  "))[0]
  hand.any(line => line.starts_with("  {number}  "))
}

// A real refusal is said to whoever is moving. A rehearsed one has to name that side, and can only
// say that a card has been used if it's missing from the hand that the screen really shows.
fn as_rehearsed_refusal(line: Str, side: Str, start: Typist) -> Text {
  some([number]) =
    blanks(line, "You've already used card _.") else return line.replace(" you ", " {side} ")

  verb = if is_shown_holding(start, side, number) { "would already have" } else { "has already" }
  "{side} {verb} used card {number}."
}

// Plays the moves between two people, and rewords what that prints.
fn really_played(start: Typist, moves: [Text]) -> List<Text> {
  var typist = copy start, lines = List<Text>(), is_over = false
  for move in moves {
    if is_over { return lines + ["", "The act would be over by then."] }
    reply = typist.reply_to(move)
    score = score_in(reply) else {
      reason = reply[..reply.size - 1].filter(line => line != "" and not line.contains("may pass"))
      return lines
        + [""]
        + reason.map(line => as_rehearsed_refusal(line, side_to_move(reply), start))
    }

    lines.push("")
    lines.append(reply.split_where(line => line == "")[1].map(line => as_rehearsed(line)))
    lines.push("That would make it {score}.")
    is_over = ends_the_act(reply)
  }

  lines
}

test "a rehearsal tells what its moves really do, fits the page and never says you" (seed: Int) {
  var typist = Typist.new(seed, none), rng = random.new(seed)
  while not typist.session.is_finished() {
    moves = draw_moves(typist, edit rng)
    expected = really_played(typist, moves) + ["", "That was only a rehearsal."]
    reply = typist.reply_to("try {moves.join(", ")}")
    expect reply == expected + typist.reply_to("")
    expect reply.all(line => line.size < 80)

    // Both sides move in a rehearsal, so only the prompt after it can speak to "you".
    expect not reply[..reply.size - 1].any(line => line.lower_ascii().contains("you"))
    if ends_the_act(typist.reply_to(moves[0])) and not typist.session.is_finished() {
      _ = typist.reply_to("")
    }
  }
}

test "trying and hinting change nothing that's printed later, but for the count of hints" (
  seed: Int,
  computer: Level?,
) {
  var plain = Typist.new(seed, computer), coached = copy plain, rng = random.new(seed)
  moves = all_moves()
  lines = moves + all_whys() + ["", "ways", "stage", "oops"]
  while not plain.session.is_finished() {
    if rng.below(8) == 0 { _ = coached.reply_to("hint") }
    _ = coached.reply_to("try {List.filled_by(3, _ => moves[rng.below(moves.size)]).join(", ")}")
    line = lines[rng.below(lines.size)]
    expect coached.reply_to(line).filter(row => not row.starts_with("Turns with a hint:"))
      == plain.reply_to(line)
  }
}
