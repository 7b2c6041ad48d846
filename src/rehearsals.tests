// Compares what a rehearsal says with what the same moves do in a real duel.
import random
import ./reader { blanks }
import ./rival { Level }
import ./typing { Typist, all_moves, all_whys }

fn score_in(reply: [Text]) -> Text? {
  found = try reply.filter_map(line => blanks(line, "This act: _. In all: _")).first()
  found[0]
}

fn ends_the_act(reply: [Text]) -> Bool {
  reply.any(line => line.starts_with("That's the end of act 1") or line.starts_with("The curtain"))
}

// Moves that are mostly allowed, and may run past the end of the act.
fn draw_moves(start: Typist, edit rng: random.Rng) -> List<Text> {
  var typist = copy start, moves = List<Text>(), choices = all_moves()
  for _ in 0..=rng.below(9) {
    rng.shuffle(edit choices)
    allowed = choices.first_where(move => {
      var trial = copy typist
      not trial.session.is_finished() and score_in(trial.reply_to(move)) is not none
    })

    move = if rng.below(6) == 0 { choices[0] } else { allowed else choices[0] }
    if not typist.session.is_finished() { _ = typist.reply_to(move) }
    moves.push(move)
  }

  moves
}

fn as_rehearsed(line: Str) -> Text {
  if line == "No new nose is forced." { return "No new nose would be forced." }
  if blanks(line, "_ gives _") is some([side, rest]) { return "{side} would give {rest}" }
  if blanks(line, "_ burns _") is some([side, rest]) { return "{side} would burn {rest}" }
  some([noses]) = blanks(line, "Now we know that _:") else return line
  words = noses.replace("lies", "lie").replace("lie", "would lie")
  "Then {words.replace(" is ", " would be ").replace(" are ", " would be ")}:"
}

// The side that the prompt at the end of a reply is for.
fn side_to_move(reply: [Text]) -> Text {
  if reply[reply.size - 1].contains("Red") { "Red" } else { "Blue" }
}

fn is_shown_holding(typist: Typist, side: Str, number: Str) -> Bool {
  var viewer = copy typist
  position = viewer.reply_to("stage")
  heading = position.find_where(line => line.starts_with("{side}'s cards")) else panic("no hand")
  hand = position[heading + 1..].split_where(line => not line.starts_with("  "))[0]
  hand.any(line => line.starts_with("  {number}  "))
}

// A real refusal is said to whoever is moving. A rehearsed one has to name that side, and can only
// say that a card has been used if it's missing from the hand that the screen really shows.
fn as_rehearsed_refusal(line: Str, side: Str, start: Typist) -> Text {
  some([number]) =
    blanks(line, "You've already used card _.") else return line.replace(" you ", " {side} ")

  verb = if is_shown_holding(start, side, number) { "would already have" } else { "has already" }
  "{side} {verb} used card {number}."
}

// Plays the moves between two people, and rewords what that prints.
fn really_played(start: Typist, moves: [Text]) -> List<Text> {
  var typist = copy start, lines = List<Text>(), is_over = false
  for move in moves {
    if is_over { return lines + ["", "The act would be over by then."] }
    reply = typist.reply_to(move)
    score = score_in(reply) else {
      reason = reply[..reply.size - 1].filter(line => line != "" and not line.contains("may pass"))
      return lines
        + [""]
        + reason.map(line => as_rehearsed_refusal(line, side_to_move(reply), start))
    }

    lines.push("")
    lines.append(reply.split_where(line => line == "")[1].map(line => as_rehearsed(line)))
    lines.push("That would make it {score}.")
    is_over = ends_the_act(reply)
  }

  lines
}

test "a rehearsal tells what its moves really do" (seed: Int) {
  var typist = Typist.new(seed, none), rng = random.new(seed)
  while not typist.session.is_finished() {
    moves = draw_moves(typist, edit rng)
    expected = really_played(typist, moves) + ["", "That was only a rehearsal."]
    reply = typist.reply_to("try {moves.join(", ")}")
    expect reply == expected + typist.reply_to("")
    expect reply.all(line => line.size < 80)

    // Both sides move in a rehearsal, so only the prompt after it can speak to "you".
    expect not reply[..reply.size - 1].any(line => line.lower_ascii().contains("you"))
    if ends_the_act(typist.reply_to(moves[0])) and not typist.session.is_finished() {
      _ = typist.reply_to("")
    }
  }
}

test "trying and hinting change nothing that's printed later, but for the count of hints" (
  seed: Int,
  computer: Level?,
) {
  var plain = Typist.new(seed, computer), coached = copy plain, rng = random.new(seed)
  moves = all_moves()
  lines = moves + all_whys() + ["", "ways", "stage", "oops"]
  while not plain.session.is_finished() {
    if rng.below(8) == 0 { _ = coached.reply_to("hint") }
    _ = coached.reply_to("try {List.filled_by(3, _ => moves[rng.below(moves.size)]).join(", ")}")
    line = lines[rng.below(lines.size)]
    expect coached.reply_to(line).filter(row => not row.starts_with("Turns with a hint:"))
      == plain.reply_to(line)
  }
}
