// What hints and reviews say in some sample duels. spectator.tests checks them in generated ones.
import ./helpers { almost_drawn, opening, sample_seed }
import ./rival { Level }
import ./typing { Typist, headlines, review_in }

test "a hint is the same at every level, and its moves are ready to type" {
  computer = each(none, some(Level.easy), some(:normal), some(:hard), some(:perfect))
  var typist = Typist.new(12, computer)
  hint = typist.reply_to("hint")
  expect hint == [
    "Best for Red: 2 Bo. With best play, Red ends this act 2 ahead.",
    "  try 2 Bo, 1 Dot, 1 Fay, 2 Ada, 3 Fay, burn 3, 4 Cy",
    "Your move, Red?",
  ]
  rehearsal = headlines(typist.reply_to(hint[1]))
  expect rehearsal.count(line => line.starts_with("That would make it")) == 7
  expect rehearsal.last_items(3)
    == ["That would make it Red 4, Blue 2.", "That was only a rehearsal.", "Your move, Red?"]
}

test "a hint says so when even best play ends behind" {
  expect Typist.new(27, none).reply_to("hint") == [
    "Best for Red: 1 Bo. With best play, Red ends this act 2 behind.",
    "  try 1 Bo, 4 Cy, 2 Ada, 1 Ada, 3 Bo, 2 Ada, 4 Fay, 3 Bo",
    "Your move, Red?",
  ]
}

test "a hint can be to burn the act's last card" {
  var typist = Typist.new(sample_seed, none).after(opening)
  position = typist.reply_to("3 Bo")
  expect position.join("\n").contains("Red's cards (Player One):\n  (none left)\n")
  expect typist.reply_to("hint") == [
    "Best for Blue: burn 1. With best play, Blue ends this act 1 behind.",
    "  try burn 1",
    "No puppet can take any of your cards, Blue. Which will you burn?",
  ]
}

test "there's no hint at the interval, and one in act 2 says who would win" {
  var typist = Typist.new(12, :normal).after(["3 Fay"])
  for _ in 0..2 {
    expect typist.reply_to("hint") == [
      "Best for Red: 1 Bo. With best play, Red ends this act level.",
      "  try 1 Bo, 1 Dot, 2 Bo",
      "Your move, Red?",
    ]
  }

  typist = typist.after(["1 Bo", "2 Bo"])
  expect typist.reply_to("hint")
    == ["This act is over.", "That's the end of act 1. Press Enter to change sides."]
  _ = typist.reply_to("")
  expect typist.reply_to("hint") == [
    "Best for Blue: 1 Bo. With best play, Blue ends this act 2 behind.",
    "  try 1 Bo, 1 Dot, 2 Cy, 2 Eli, burn 3, 4 Eli",
    "Then the duel goes to the computer.",
    "Your move, Blue?",
  ]
}

test "a hint counts in the first act's points" {
  expect Typist.new(30, none).after(almost_drawn).reply_to("hint") == [
    "Best for Blue: 3 Eli. With best play, Blue ends this act 2 ahead.",
    "  try 3 Eli",
    "Then the duel is a draw.",
    "Your move, Blue?",
  ]
}

test "the review lists each move that gave something away, and the best one" {
  var typist = Typist.new(12, :normal)
    .after(["3 Fay", "hint", "hint", "1 Bo", "2 Bo", "hint", ""])
    .after(["hint", "2 Cy", "4 Cy", "burn 3"])
  reply = typist.reply_to("1 Eli")
  expect reply.any(line => line.ends_with("In all: you 4, the computer 8."))
  expect review_in(reply) == [
    "Where the duel turned:",
    "  Act 1, turn 1: you gave away 2.",
    `    Red gave Fay "My nose matches my left neighbor's."`,
    `    Best was to give Bo "My left neighbor lies."`,
    "  Act 2, turn 2: you gave away 2.",
    `    Blue gave Cy "Everyone to my right lies."`,
    `    Best was to give Bo "At least one of my neighbors lies."`,
    "Given away: you 4, the computer 0.",
    "Turns with a hint: you 2.",
  ]
}

test "the review follows two players through the change of sides" {
  expect review_in(Typist.new(30, none).after(almost_drawn + ["hint"]).reply_to("3 Eli")) == [
    "Where the duel turned:",
    "  Act 1, turn 2: Player Two gave away 1.",
    `    Blue gave Eli "My neighbors and I all lie."`,
    `    Best was to give Cy "My neighbors and I all lie."`,
    "  Act 1, turn 3: Player One gave away 2.",
    `    Red gave Dot "Exactly one of my neighbors lies."`,
    `    Best was to give Bo "Both my neighbors lie."`,
    "  Act 2, turn 1: Player Two gave away 1.",
    `    Red gave Bo "Both my neighbors lie."`,
    `    Best was to give Eli "My nose differs from my right neighbor's."`,
    "Given away: Player One 2, Player Two 2.",
    "Turns with a hint: Player One 1, Player Two 0.",
  ]
}

test "the review can say that a burn was best" {
  var typist = Typist.new(44, none)
    .after(["2 Ada", "1 Ada", "burn 1", "2 Cy", ""])
    .after(["burn 1", "1 Ada", "2 Bo"])
  reply = typist.reply_to("2 Bo")
  expect reply.any(line => line.ends_with("In all: Player One 4, Player Two 8."))
  expect reply.has("The curtain falls, and the duel goes to Player Two!")
  expect review_in(reply) == [
    "Where the duel turned:",
    "  Act 1, turn 1: Player One gave away 4.",
    `    Red gave Ada "Exactly three of us lie."`,
    `    Best was to burn "My own nose will grow."`,
    "Given away: Player One 4, Player Two 0.",
  ]
}

test "the review can say that a burn gave something away" {
  var typist = Typist.new(15, none)
    .after(["1 Ada", "1 Dot", "burn 3", "2 Ada", "2 Bo", "4 Dot", ""])
    .after(["1 Ada", "1 Dot", "4 Ada", "2 Ada"])
  reply = typist.reply_to("2 Bo")
  expect reply.any(line => line.ends_with("In all: Player One 5, Player Two 7."))
  expect reply.has("The curtain falls, and the duel goes to Player Two!")
  expect review_in(reply) == [
    "Where the duel turned:",
    "  Act 1, turn 3: Player One gave away 2.",
    `    Red burned "My own nose will grow."`,
    `    Best was to give Ada "Exactly three of us lie."`,
    "Given away: Player One 2, Player Two 0.",
  ]
}

test "a move that's as good as the hint's gives nothing away" {
  var typist = Typist.new(27, :normal).after(["4 Bo", "1 Bo", "", "4 Cy"])
  expect typist.reply_to("3 Cy").last_items(5) == [
    "This act: Red 2, Blue 4. In all: you 6, the computer 6.",
    "Nobody gave anything away.",
    "Given away: you 0, the computer 0.",
    "The curtain falls on a draw.",
    "To play this deal again, use --seed 27.",
  ]
}

test "a hint counts once in a turn, whatever else is typed, and again on that turn of act 2" {
  asked_twice: List<Text> = ["hint", "2 a", "try 1 b", "hint"]
  first_act = asked_twice + opening + ["3 f"]
  second_act = ["hint"] + opening[..1] + ["hint"] + opening[1..]
  expect review_in(
    Typist.new(sample_seed, none).after(first_act + [""] + second_act).reply_to("3 f")
  ).last() == "Turns with a hint: Player One 2, Player Two 1."
}
