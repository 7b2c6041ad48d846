// Explanations that whole duels print: first those that count cards, and then the long ones.
import ./shortest { steps_in }
import ./typing { Typist }

// With seed -229, these force Ada's nose the long way round. Then `1 Bo` forces it by itself.
const roundabout: List<Text> = ["3 Ada", "3 Bo", "4 Bo", "1 Fay", "2 Eli", "4 Eli"]

test "two true counting cards clash in one step, after a move and in why" {
  argument: List<Text> = [
    `  - Suppose Ada is honest.`,
    `      - Ada is honest, so Ada's "At least four of us are honest" and "At least`,
    `        four of us lie" are both true. So at most two of the six lie and at`,
    `        least four lie. No number of liars fits.`,
    `  - That's impossible, so Ada lies.`,
  ]
  expect Typist.new(27, none).after(["2 a"]).reply_to("1 a")[2..9]
    == ["Now we know that Ada lies:"] + argument + [""]
  expect Typist.new(27, none).after(["2 a", "1 a"]).reply_to("why Ada")
    == ["Here's why Ada lies:"] + argument + ["Your move, Red?"]
}

test "a refusal counts three cards together" {
  expect Typist.new(27, none).after(["2 a", "1 a"]).reply_to("3 a") == [
    "",
    "Refused! No assignment of noses is consistent with:",
    `  Ada: "At least four of us are honest."`,
    `  Ada: "At least four of us lie."`,
    `  Ada: "Exactly three of us lie."`,
    "Here's why:",
    `  - Suppose Ada is honest.`,
    `      - Ada is honest, so Ada's "At least four of us are honest" and "At least`,
    `        four of us lie" are both true. So at most two of the six lie and at`,
    `        least four lie. No number of liars fits.`,
    `  - That's impossible, so Ada lies.`,
    `  - Ada lies, so Ada's "At least four of us are honest", "At least four of us`,
    `    lie" and "Exactly three of us lie" are all false. So at least three of the`,
    `    six lie, at most three lie and not exactly three lie. No number of liars`,
    `    fits.`,
    "Your move, Red?",
  ]
}

test "a count decides all the remaining noses at once" {
  expect Typist.new(27, none).after(["3 a", "1 a", "4 c"]).reply_to("4 e")[2..11] == [
    "Now we know that Cy, Dot and Fay are honest, while Eli lies:",
    `  - Suppose Eli is honest.`,
    `      - Eli is honest, so "My neighbors and I all lie" has to be true. But`,
    `        Eli's own nose makes it false.`,
    `  - That's impossible, so Eli lies.`,
    `  - Ada lies, so Ada's "At least four of us lie" and "Exactly three of us lie"`,
    `    are both false. So at most two of the six lie. As Ada and Eli lie, Cy, Dot`,
    `    and Fay are honest.`,
    "",
  ]
}

test "a count can use the cards of two speakers" {
  expect Typist.new(27, none).after(["2 a", "1 b"]).reply_to("4 b")[2..11] == [
    "Now we know that Ada is honest and Bo lies:",
    `  - If Bo is honest, "My nose matches my left neighbor's" is true, and if not,`,
    `    it's false. Either way, Ada is honest.`,
    `  - Suppose Bo is honest.`,
    `      - Ada is honest, so Ada's "At least four of us are honest" is true. Bo is`,
    `        honest, so Bo's "At least four of us lie" is true. So at most two of`,
    `        the six lie and at least four lie. No number of liars fits.`,
    `  - That's impossible, so Bo lies.`,
    "",
  ]
}

test "why takes the shortest way, even by a card that came after the nose was found" {
  var typist = Typist.new(-229, none).after(roundabout + ["1 Bo"])
  expect typist.reply_to("why Ada") == [
    "Here's why Ada is honest:",
    `  - If Bo is honest, "My nose matches my left neighbor's" is true, and if not,`,
    `    it's false. Either way, Ada is honest.`,
    "No puppet can take any of your cards, Blue. Which will you burn?",
  ]
  expect steps_in(typist.reply_to("why Bo")).size == 2
  expect steps_in(typist.reply_to("why Cy")).size == 3
  expect steps_in(typist.reply_to("why Dot")).size == 7
}

test "why doesn't take a shorter way by a card that was picked up" {
  reply = Typist.new(-229, none).after(roundabout + ["1 Bo", "why Ada", "oops"]).reply_to("why Ada")
  expect steps_in(reply).size == 20 and not reply.join(" ").contains("My nose matches")
  expect reply == Typist.new(-229, none).after(roundabout).reply_to("why Ada")
}

test "a move's explanation passes over an easy step that leads the long way round" {
  reply = Typist.new(1865, none).after(["1 Fay", "1 Ada"]).reply_to("4 Eli")
  expect reply[2] == "Now we know that Eli is honest, while Bo, Cy, Dot and Fay lie:"
  steps = steps_in(reply)
  expect steps.size == 5
  expect steps[0] == "  - Suppose Eli lies."
  expect steps[3] == "  - That's impossible, so Eli is honest."
  expect steps[4].contains(`"At least four of us lie"`)
  expect steps_in(Typist.new(1865, none).reply_to("try 1 Fay, 1 Ada, 4 Eli")).last_items(5) == steps
}

test "an explanation that's long even at its shortest is printed whole" {
  var typist = Typist.new(524, none).after(["1 Dot", "3 Dot", "2 Fay"])
  reply = typist.reply_to("2 Bo")
  expect reply[2] == "Now we know that Ada, Bo, Cy and Fay lie:"
  expect steps_in(reply).size == 32
  expect steps_in(typist.reply_to("why Cy")).size == 18
  expect steps_in(typist.reply_to("why Fay")).size == 14
}

test "a refusal is only argued from the statements that it shows, however long that takes" {
  reply =
    Typist.new(2000989, none).after(["4 Dot", "1 Eli", "1 Ada", "3 Bo", "3 Cy"]).reply_to("4 Cy")
  expect reply[1..7] == [
    "Refused! No assignment of noses is consistent with:",
    `  Eli: "Exactly one of my neighbors lies."`,
    `  Bo:  "My left neighbor lies."`,
    `  Cy:  "Everyone to my right lies."`,
    `  Cy:  "Exactly three of us lie."`,
    "Here's why:",
  ]
  expect steps_in(reply).size == 31
}

test "the longest explanations are as long as the README says" {
  after_move = Typist.new(53, none).after(["1 Cy", "1 Cy", "4 Bo"]).reply_to("3 Eli")
  expect steps_in(after_move).size == 36
  expect after_move.split_where(line => line == "")[1].count(line => line.starts_with("  ")) == 60
  expect steps_in(Typist.new(17, none).after(["2 Ada", "1 Bo", "3 Dot"]).reply_to("why Eli")).size
    == 31
  expect steps_in(Typist.new(210, none).after(["1 Eli", "3 Cy", "4 Bo"]).reply_to("2 Cy")).size
    == 33
}
