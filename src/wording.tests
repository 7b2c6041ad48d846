// What moves and refusals print in some sample duels. Rehearsed ones are in rehearsals.tests.
import ./helpers { sample_seed }
import ./typing { Typist }

test "a move is followed by the reasons for the noses that it forced" {
  var typist = Typist.new(sample_seed, none).after(["1 b"])
  expect typist.reply_to("2 a").first_items(4) == [
    "",
    `Blue gives Ada "My right neighbor lies."`,
    "Now we know that Ada is honest:",
    `  - Bo lies, so Ada's "My right neighbor lies" is true. So Ada is honest.`,
  ]
  expect typist.reply_to("2 f")[2] == "No new nose is forced."
}

test "a move that breaks a rule is answered, and the turn stays" {
  var typist = Typist.new(sample_seed, none).after(["1 c", "burn 1"])
  expect typist.reply_to("1 b") == ["You've already used card 1.", "Your move, Red?"]
  expect typist.reply_to("2 a")
    == ["That card speaks of a neighbor that this puppet doesn't have.", "Your move, Red?"]
  expect typist.reply_to("burn 2")
    == ["A puppet could still take card 2, so you can't burn it.", "Your move, Red?"]
  expect typist.reply_to("9 a") == ["The cards are numbered 1 to 4.", "Your move, Red?"]
  expect typist.reply_to("") == ["Your move, Red?"]
}

test "a refusal shows the statements that conflict, and no others" {
  var typist = Typist.new(sample_seed, none).after(["3 f", "2 a"])
  expect typist.reply_to("2 b") == [
    "",
    "Refused! No assignment of noses is consistent with:",
    `  Ada: "My right neighbor lies."`,
    `  Bo:  "My left neighbor is honest."`,
    "Here's why:",
    `  - Suppose Ada is honest.`,
    `      - Ada is honest, so Bo's "My left neighbor is honest" is true. So Bo is`,
    `        honest.`,
    `      - Ada is honest, so "My right neighbor lies" has to be true. But Bo is`,
    `        honest, so it's false.`,
    `  - That's impossible, so Ada lies.`,
    `  - Ada lies, so Bo's "My left neighbor is honest" is false. So Bo lies.`,
    `  - Ada lies, so "My right neighbor lies" has to be false. But Bo lies, so it's`,
    `    true.`,
    "Your move, Red?",
  ]
}

test "a refusal shows the smallest conflict, even if a larger one is more recent" {
  expect Typist.new(445, none)
      .after(["3 e", "3 a", "4 e", "1 c", "2 b", "2 e", "1 d"])
      .reply_to("4 d")[1..5]
    == [
      "Refused! No assignment of noses is consistent with:",
      `  Eli: "My left neighbor is honest."`,
      `  Dot: "My right neighbor lies."`,
      "Here's why:",
    ]
}

test "of two conflicts that are equally small, a refusal shows the more recent" {
  expect Typist.new(129, none).after(["3 a", "4 f", "1 c", "1 a", "2 b"]).reply_to("2 b")[1..6] == [
    "Refused! No assignment of noses is consistent with:",
    `  Ada: "Everyone to my right lies."`,
    `  Ada: "At least four of us are honest."`,
    `  Bo:  "My nose matches my left neighbor's."`,
    "Here's why:",
  ]
}

test "the paradox is refused, and its holder is told how to pass" {
  var typist = Typist.new(sample_seed, none).after(["3 f"])
  expect typist.reply_to("1 d") == [
    "",
    "Refused! No assignment of noses is consistent with:",
    `  Dot: "My own nose will grow."`,
    "Here's why:",
    `  - Dot's "My own nose will grow" is false if Dot is honest, and true if Dot`,
    `    lies. Neither nose fits.`,
    `No puppet can take this card, so you may pass with "burn 1".`,
    "Your move, Blue?",
  ]
}
