import random
import ./helpers { opening, sample_seed }
import ./puppets { seat_count }
import ./shortest { steps_in }
import ./typing { Typist, all_moves, all_whys, review_in }

// A session for two people, on a deal that needn't come from any seed.
pub fn session_with(deal: Deal) -> Session {
  Session { seed: sample_seed, computer: none, current: ExplainedDuel.new(deal) }
}

pub fn duel_of(session: Session) -> read Duel { session.current.duel }

test "the interval waits for Enter, and then the players change sides" {
  var typist = Typist.new(sample_seed, none).after(opening + ["3 f"])
  expect typist.reply_to("3 a")
    == ["This act is over.", "That's the end of act 1. Press Enter to change sides."]
  expect typist.reply_to("").has("Red (Player Two) leads against Blue (Player One).")
}

test "a duel can end on a burned card, with a puppet undecided" {
  var typist = Typist.new(sample_seed, none).after(opening + ["3 f", ""] + opening)
  expect typist.reply_to("3 b").last()
    == "No puppet can take any of your cards, Blue. Which will you burn?"
  reply = typist.reply_to("burn 1")
  expect reply.filter(line => not review_in(reply).has(line)).last_items(3) == [
    "This act: Red 3, Blue 2. In all: Player One 6, Player Two 5.",
    "The curtain falls, and the duel goes to Player One!",
    "To play this deal again, use --seed 3.",
  ]
  expect typist.session.is_finished()
}

test "the same play on both sides is a draw" {
  var typist = Typist.new(sample_seed, none).after(opening + ["3 f", ""] + opening)
  expect typist.reply_to("3 f").has("The curtain falls on a draw.")
}

test "quit ends a duel with no review, even one move from its end" {
  var typist = Typist.new(27, :normal).after(["4 Bo", "1 Bo", "", "4 Cy"])
  expect typist.reply_to("quit")
    == ["The curtain falls early. To play this deal again, use --seed 27."]
}

test "why goes back through earlier turns, and leaves out other noses" {
  var typist = Typist.new(sample_seed, none).after(opening)
  expect typist.reply_to("why ada") == [
    "Here's why Ada is honest:",
    `  - Suppose Bo is honest.`,
    `      - Bo is honest, so "My neighbors and I all lie" has to be true. But Bo's`,
    `        own nose makes it false.`,
    `  - That's impossible, so Bo lies.`,
    `  - Bo lies, so Ada's "My right neighbor lies" is true. So Ada is honest.`,
    "Your move, Red?",
  ]
}

test "an undecided puppet is shown both ways" {
  var typist = Typist.new(sample_seed, none).after(opening)
  expect typist.reply_to("why fay") == [
    "Fay is undecided, since both of these are consistent:",
    "  - Ada, Cy, Dot and Fay are honest, while Bo and Eli lie.",
    "  - Ada, Cy and Dot are honest, while Bo, Eli and Fay lie.",
    "Your move, Red?",
  ]
  expect typist.reply_to("ways") == [
    "2 consistent assignments, from Ada to Fay (H is honest, L is lying):",
    "  HLHHLH   HLHHLL",
    "Your move, Red?",
  ]
}

// Tries the moves in a shuffled order until the duel is over.
test "in any duel, the noses that were explained are the ones that are forced" (
  seed: Int,
  is_solo: Bool,
) {
  var typist = Typist.new(seed, if is_solo { :easy } else { none })
  var rng = random.new(seed), lines = all_moves() + all_whys() + ["next", "ways", "hint", "oops"]

  // Each pass has a move that's allowed: sixteen turns at most, four that are undone, and the
  // interval.
  for _ in 0..21 {
    rng.shuffle(edit lines)
    for line in lines {
      if typist.session.is_finished() { break }
      expect typist.reply_to(line).all(row => row.size < 80)
      if is_solo and not typist.session.current.duel.act.is_over() {
        expect typist.session.current.duel.player_of(typist.session.current.duel.act.turn()) == :one
      }

      explained = typist.session.current.argument.flat_map(step => step.found())
      for seat in 0..seat_count {
        expect explained.first_where(fact => fact.seat == seat)?.nose
          == typist.session.current.duel.act.stage.verdict(seat)
      }
    }
  }

  expect typist.session.is_finished()
}

test "two true counting cards clash in one step, after a move and in why" {
  argument: List<Text> = [
    `  - Suppose Ada is honest.`,
    `      - Ada is honest, so Ada's "At least four of us are honest" and "At least`,
    `        four of us lie" are both true. So at most two of the six lie and at`,
    `        least four lie. No number of liars fits.`,
    `  - That's impossible, so Ada lies.`,
  ]
  expect Typist.new(27, none).after(["2 a"]).reply_to("1 a")[2..9]
    == ["Now we know that Ada lies:"] + argument + [""]
  expect Typist.new(27, none).after(["2 a", "1 a"]).reply_to("why Ada")
    == ["Here's why Ada lies:"] + argument + ["Your move, Red?"]
}

test "a refusal counts three cards together" {
  expect Typist.new(27, none).after(["2 a", "1 a"]).reply_to("3 a") == [
    "",
    "Refused! No assignment of noses is consistent with:",
    `  Ada: "At least four of us are honest."`,
    `  Ada: "At least four of us lie."`,
    `  Ada: "Exactly three of us lie."`,
    "Here's why:",
    `  - Suppose Ada is honest.`,
    `      - Ada is honest, so Ada's "At least four of us are honest" and "At least`,
    `        four of us lie" are both true. So at most two of the six lie and at`,
    `        least four lie. No number of liars fits.`,
    `  - That's impossible, so Ada lies.`,
    `  - Ada lies, so Ada's "At least four of us are honest", "At least four of us`,
    `    lie" and "Exactly three of us lie" are all false. So at least three of the`,
    `    six lie, at most three lie and not exactly three lie. No number of liars`,
    `    fits.`,
    "Your move, Red?",
  ]
}

test "a count decides all the remaining noses at once" {
  expect Typist.new(27, none).after(["3 a", "1 a", "4 c"]).reply_to("4 e")[2..11] == [
    "Now we know that Cy, Dot and Fay are honest, while Eli lies:",
    `  - Suppose Eli is honest.`,
    `      - Eli is honest, so "My neighbors and I all lie" has to be true. But`,
    `        Eli's own nose makes it false.`,
    `  - That's impossible, so Eli lies.`,
    `  - Ada lies, so Ada's "At least four of us lie" and "Exactly three of us lie"`,
    `    are both false. So at most two of the six lie. As Ada and Eli lie, Cy, Dot`,
    `    and Fay are honest.`,
    "",
  ]
}

test "a count can use the cards of two speakers" {
  expect Typist.new(27, none).after(["2 a", "1 b"]).reply_to("4 b")[2..11] == [
    "Now we know that Ada is honest and Bo lies:",
    `  - If Bo is honest, "My nose matches my left neighbor's" is true, and if not,`,
    `    it's false. Either way, Ada is honest.`,
    `  - Suppose Bo is honest.`,
    `      - Ada is honest, so Ada's "At least four of us are honest" is true. Bo is`,
    `        honest, so Bo's "At least four of us lie" is true. So at most two of`,
    `        the six lie and at least four lie. No number of liars fits.`,
    `  - That's impossible, so Bo lies.`,
    "",
  ]
}

// With seed -229, these force Ada's nose the long way round. Then `1 Bo` forces it by itself.
const roundabout: List<Text> = ["3 Ada", "3 Bo", "4 Bo", "1 Fay", "2 Eli", "4 Eli"]

test "why takes the shortest way, even by a card that came after the nose was found" {
  var typist = Typist.new(-229, none).after(roundabout + ["1 Bo"])
  expect typist.reply_to("why Ada") == [
    "Here's why Ada is honest:",
    `  - If Bo is honest, "My nose matches my left neighbor's" is true, and if not,`,
    `    it's false. Either way, Ada is honest.`,
    "No puppet can take any of your cards, Blue. Which will you burn?",
  ]
  expect steps_in(typist.reply_to("why Bo")).size == 2
  expect steps_in(typist.reply_to("why Cy")).size == 3
  expect steps_in(typist.reply_to("why Dot")).size == 7
}

test "why doesn't take a shorter way by a card that was picked up" {
  reply = Typist.new(-229, none).after(roundabout + ["1 Bo", "why Ada", "oops"]).reply_to("why Ada")
  expect steps_in(reply).size == 20 and not reply.join(" ").contains("My nose matches")
  expect reply == Typist.new(-229, none).after(roundabout).reply_to("why Ada")
}

test "a move's explanation passes over an easy step that leads the long way round" {
  reply = Typist.new(1865, none).after(["1 Fay", "1 Ada"]).reply_to("4 Eli")
  expect reply[2] == "Now we know that Eli is honest, while Bo, Cy, Dot and Fay lie:"
  steps = steps_in(reply)
  expect steps.size == 5
  expect steps[0] == "  - Suppose Eli lies."
  expect steps[3] == "  - That's impossible, so Eli is honest."
  expect steps[4].contains(`"At least four of us lie"`)
  expect steps_in(Typist.new(1865, none).reply_to("try 1 Fay, 1 Ada, 4 Eli")).last_items(5) == steps
}

test "an explanation that's long even at its shortest is printed whole" {
  var typist = Typist.new(524, none).after(["1 Dot", "3 Dot", "2 Fay"])
  reply = typist.reply_to("2 Bo")
  expect reply[2] == "Now we know that Ada, Bo, Cy and Fay lie:"
  expect steps_in(reply).size == 32
  expect steps_in(typist.reply_to("why Cy")).size == 18
  expect steps_in(typist.reply_to("why Fay")).size == 14
}

test "a refusal is only argued from the statements that it shows, however long that takes" {
  reply =
    Typist.new(2000989, none).after(["4 Dot", "1 Eli", "1 Ada", "3 Bo", "3 Cy"]).reply_to("4 Cy")
  expect reply[1..7] == [
    "Refused! No assignment of noses is consistent with:",
    `  Eli: "Exactly one of my neighbors lies."`,
    `  Bo:  "My left neighbor lies."`,
    `  Cy:  "Everyone to my right lies."`,
    `  Cy:  "Exactly three of us lie."`,
    "Here's why:",
  ]
  expect steps_in(reply).size == 31
}

test "the longest explanations are as long as the README says" {
  after_move = Typist.new(53, none).after(["1 Cy", "1 Cy", "4 Bo"]).reply_to("3 Eli")
  expect steps_in(after_move).size == 36
  expect after_move.split_where(line => line == "")[1].count(line => line.starts_with("  ")) == 60
  expect steps_in(Typist.new(17, none).after(["2 Ada", "1 Bo", "3 Dot"]).reply_to("why Eli")).size
    == 31
  expect steps_in(Typist.new(210, none).after(["1 Eli", "3 Cy", "4 Bo"]).reply_to("2 Cy")).size
    == 33
}

test "why needs the name of a puppet" {
  var typist = Typist.new(12, :normal)
  expect typist.reply_to("why") == [`Name a puppet, as in "why Cy".`, "Your move, Red?"]
  expect typist.reply_to("why Gus")
    == ["The puppets are Ada, Bo, Cy, Dot, Eli and Fay, or A to F for short.", "Your move, Red?"]
}

test "questions and mistakes are still answered at the interval" {
  var typist = Typist.new(12, none).after(["3 Cy", "2 Bo", "1 Ada"])
  prompt = "That's the end of act 1. Press Enter to change sides."
  expect typist.reply_to("ways")
    == ["1 consistent assignment, from Ada to Fay (H is honest, L is lying):", "  HHLLLL", prompt]
  why = typist.reply_to("why Ada")
  expect steps_in(why).size == 3 and why.last() == prompt
  expect typist.reply_to("try") == [`List the moves to rehearse, as in "try 3 Cy, 2 Bo".`, prompt]
}
