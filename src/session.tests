import random
import ./helpers { almost_drawn, opening, sample_seed }
import ./puppets { name_of, seat_count }
import ./shortest { steps_in }
import ./typing { Typist, all_moves, all_whys, review_in }

// A session for two people, on a deal that needn't come from any seed.
pub fn session_with(deal: Deal) -> Session {
  Session { seed: sample_seed, computer: none, current: ExplainedDuel.new(deal) }
}

pub fn duel_of(session: Session) -> read Duel { session.current.duel }

test "the interval waits for Enter, and then the players change sides" {
  var typist = Typist.new(sample_seed, none).after(opening + ["3 f"])
  expect typist.reply_to("3 a")
    == ["This act is over.", "That's the end of act 1. Press Enter to change sides."]
  expect typist.reply_to("").has("Red (Player Two) leads against Blue (Player One).")
}

test "a duel can end on a burned card, with a puppet undecided" {
  var typist = Typist.new(sample_seed, none).after(opening + ["3 f", ""] + opening)
  expect typist.reply_to("3 b").last()
    == "No puppet can take any of your cards, Blue. Which will you burn?"
  reply = typist.reply_to("burn 1")
  expect reply.filter(line => not review_in(reply).has(line)).last_items(3) == [
    "This act: Red 3, Blue 2. In all: Player One 6, Player Two 5.",
    "The curtain falls, and the duel goes to Player One!",
    "To play this deal again, use --seed 3.",
  ]
  expect typist.session.is_finished()
}

test "the same play on both sides is a draw" {
  var typist = Typist.new(sample_seed, none).after(opening + ["3 f", ""] + opening)
  expect typist.reply_to("3 f").has("The curtain falls on a draw.")
}

test "quit ends a duel with no review, even one move from its end" {
  var typist = Typist.new(27, :normal).after(["4 Bo", "1 Bo", "", "4 Cy"])
  expect typist.reply_to("quit")
    == ["The curtain falls early. To play this deal again, use --seed 27."]
}

test "why goes back through earlier turns, and leaves out other noses" {
  var typist = Typist.new(sample_seed, none).after(opening)
  expect typist.reply_to("why ada") == [
    "Here's why Ada is honest:",
    `  - Suppose Bo is honest.`,
    `      - Bo is honest, so "My neighbors and I all lie" has to be true. But Bo's`,
    `        own nose makes it false.`,
    `  - That's impossible, so Bo lies.`,
    `  - Bo lies, so Ada's "My right neighbor lies" is true. So Ada is honest.`,
    "Your move, Red?",
  ]
}

test "an undecided puppet is shown both ways" {
  var typist = Typist.new(sample_seed, none).after(opening)
  expect typist.reply_to("why fay") == [
    "Fay is undecided, since both of these are consistent:",
    "  - Ada, Cy, Dot and Fay are honest, while Bo and Eli lie.",
    "  - Ada, Cy and Dot are honest, while Bo, Eli and Fay lie.",
    "Your move, Red?",
  ]
  expect typist.reply_to("ways") == [
    "2 consistent assignments, from Ada to Fay (H is honest, L is lying):",
    "  HLHHLH   HLHHLL",
    "Your move, Red?",
  ]
}

// Tries the moves in a shuffled order until the duel is over.
test "in any duel, the noses that were explained are the ones that are forced" (
  seed: Int,
  is_solo: Bool,
) {
  var typist = Typist.new(seed, if is_solo { :easy } else { none })
  var rng = random.new(seed), lines = all_moves() + all_whys() + ["next", "ways", "hint", "oops"]

  // Each pass has a move that's allowed: sixteen turns at most, four that are undone, and the
  // interval.
  for _ in 0..21 {
    rng.shuffle(edit lines)
    for line in lines {
      if typist.session.is_finished() { break }
      expect typist.reply_to(line).all(row => row.size < 80)
      if is_solo and not typist.session.current.duel.act.is_over() {
        expect typist.session.current.duel.player_of(typist.session.current.duel.act.turn()) == :one
      }

      explained = typist.session.current.argument.flat_map(step => step.found())
      for seat in 0..seat_count {
        expect explained.first_where(fact => fact.seat == seat)?.nose
          == typist.session.current.duel.act.stage.verdict(seat)
      }
    }
  }

  expect typist.session.is_finished()
}

test "two true counting cards clash in one step, after a move and in why" {
  argument: List<Text> = [
    `  - Suppose Ada is honest.`,
    `      - Ada is honest, so Ada's "At least four of us are honest" and "At least`,
    `        four of us lie" are both true. So at most two of the six lie and at`,
    `        least four lie. No number of liars fits.`,
    `  - That's impossible, so Ada lies.`,
  ]
  expect Typist.new(27, none).after(["2 a"]).reply_to("1 a")[2..9]
    == ["Now we know that Ada lies:"] + argument + [""]
  expect Typist.new(27, none).after(["2 a", "1 a"]).reply_to("why Ada")
    == ["Here's why Ada lies:"] + argument + ["Your move, Red?"]
}

test "a refusal counts three cards together" {
  expect Typist.new(27, none).after(["2 a", "1 a"]).reply_to("3 a") == [
    "",
    "Refused! No assignment of noses is consistent with:",
    `  Ada: "At least four of us are honest."`,
    `  Ada: "At least four of us lie."`,
    `  Ada: "Exactly three of us lie."`,
    "Here's why:",
    `  - Suppose Ada is honest.`,
    `      - Ada is honest, so Ada's "At least four of us are honest" and "At least`,
    `        four of us lie" are both true. So at most two of the six lie and at`,
    `        least four lie. No number of liars fits.`,
    `  - That's impossible, so Ada lies.`,
    `  - Ada lies, so Ada's "At least four of us are honest", "At least four of us`,
    `    lie" and "Exactly three of us lie" are all false. So at least three of the`,
    `    six lie, at most three lie and not exactly three lie. No number of liars`,
    `    fits.`,
    "Your move, Red?",
  ]
}

test "a count decides all the remaining noses at once" {
  expect Typist.new(27, none).after(["3 a", "1 a", "4 c"]).reply_to("4 e")[2..11] == [
    "Now we know that Cy, Dot and Fay are honest, while Eli lies:",
    `  - Suppose Eli is honest.`,
    `      - Eli is honest, so "My neighbors and I all lie" has to be true. But`,
    `        Eli's own nose makes it false.`,
    `  - That's impossible, so Eli lies.`,
    `  - Ada lies, so Ada's "At least four of us lie" and "Exactly three of us lie"`,
    `    are both false. So at most two of the six lie. As Ada and Eli lie, Cy, Dot`,
    `    and Fay are honest.`,
    "",
  ]
}

test "a count can use the cards of two speakers" {
  expect Typist.new(27, none).after(["2 a", "1 b"]).reply_to("4 b")[2..11] == [
    "Now we know that Ada is honest and Bo lies:",
    `  - If Bo is honest, "My nose matches my left neighbor's" is true, and if not,`,
    `    it's false. Either way, Ada is honest.`,
    `  - Suppose Bo is honest.`,
    `      - Ada is honest, so Ada's "At least four of us are honest" is true. Bo is`,
    `        honest, so Bo's "At least four of us lie" is true. So at most two of`,
    `        the six lie and at least four lie. No number of liars fits.`,
    `  - That's impossible, so Bo lies.`,
    "",
  ]
}

test "oops puts a card back, and the turn is played again" {
  var typist = Typist.new(12, none)
  start = typist.reply_to("stage")
  _ = typist.reply_to("2 Cy")
  expect typist.reply_to("oops") == [`Red picks up "My left neighbor lies."`] + start
  expect start.has("  2  My left neighbor lies.") and start.last() == "Your move, Red?"
  expect typist.reply_to("ways")[0].starts_with("64 consistent assignments")
  expect typist.reply_to("2 Bo")[1] == `Red gives Bo "My left neighbor lies."`
}

test "oops puts back the computer's reply too, and it replies the same way again" {
  var typist = Typist.new(12, :normal)
  start = typist.reply_to("stage")
  played = typist.reply_to("1 Ada")
  expect played.has(`Blue gives Cy "Both my neighbors are honest."`)
  expect typist.reply_to("oops")
    == [`Blue picks up "Both my neighbors are honest."`, `Red picks up "At least four of us lie."`]
      + start
  expect typist.reply_to("1 Ada") == played
}

test "oops needs a move since the last one, and goes back no further" {
  var typist = Typist.new(12, none)
  expect typist.reply_to("oops") == ["There's no move to undo.", "Your move, Red?"]
  _ = typist.reply_to("2 Bo")
  position = typist.reply_to("stage")
  _ = typist.reply_to("1 Cy")
  expect typist.reply_to("oops")
    == [`Blue picks up "At least one of my neighbors lies."`] + position
  expect typist.reply_to("oops") == ["There's no move to undo.", "Your move, Blue?"]
  expect typist.reply_to("stage") == position and position.has(`  Bo:  "My left neighbor lies."`)
}

test "each person has one oops in an act, which is charged to the one who moved" {
  var typist = Typist.new(12, none).after(["2 Cy", "oops", "2 Bo"])
  for _ in 0..2 {
    expect typist.reply_to("oops")
      == ["Red has already undone a move in this act.", "Your move, Blue?"]
  }

  _ = typist.reply_to("1 Cy")
  expect typist.reply_to("OOPS")[0] == `Blue picks up "At least one of my neighbors lies."`
  _ = typist.reply_to("1 Cy")
  expect typist.reply_to("oops")
    == ["Blue has already undone a move in this act.", "Your move, Red?"]
}

test "oops undoes a burn, whatever was asked or refused since" {
  var typist = Typist.new(12, none).after(["3 Fay"])
  position = typist.reply_to("stage")
  typist = typist.after(["burn 3", "why Eli", "try 1 Bo"])
  expect typist.reply_to("2 Ada")[0].starts_with("That card speaks of a neighbor")
  expect typist.reply_to("oops") == [`Blue picks up "My own nose will grow."`] + position
  expect typist.session.current.duel.act.hand(:blue).size == 4
    and position.last() == "Your move, Blue?"
  expect position.has(`  Fay: "My nose matches my left neighbor's."`)
  expect typist.reply_to("why Eli")[0] == "Here's why Eli is honest:"
}

test "oops doesn't reach into a finished act, and a turn that's played again has one hint" {
  var typist = Typist.new(12, :normal)
  hint = typist.reply_to("hint")
  typist = typist.after(["1 Ada", "oops"])
  expect typist.reply_to("hint") == hint
  typist = typist.after(["3 Fay", "1 Bo", "2 Bo"])
  expect typist.reply_to("oops")
    == ["This act is over.", "That's the end of act 1. Press Enter to change sides."]
  _ = typist.reply_to("")
  expect typist.reply_to("oops") == ["There's no move to undo.", "Your move, Blue?"]
  typist = typist.after(["2 Cy", "4 Cy", "burn 3"])
  expect review_in(typist.reply_to("1 Eli")) == [
    "Where the duel turned:",
    "  Act 1, turn 1: you gave away 2.",
    `    Red gave Fay "My nose matches my left neighbor's."`,
    `    Best was to give Bo "My left neighbor lies."`,
    "  Act 2, turn 2: you gave away 2.",
    `    Blue gave Cy "Everyone to my right lies."`,
    `    Best was to give Bo "At least one of my neighbors lies."`,
    "Given away: you 4, the computer 0.",
    "Turns with a hint: you 1.",
  ]
}

test "each act brings a new oops, and the review leaves out what was undone" {
  var typist = Typist.new(30, none)
  for lines in [almost_drawn[..5], almost_drawn[5..]] {
    _ = typist.reply_to("1 Ada")
    expect typist.reply_to("oops")[0] == `Red picks up "Exactly three of us lie."`
    typist = typist.after(lines)
  }

  reply = typist.reply_to("3 Eli")
  expect reply == Typist.new(30, none).after(almost_drawn).reply_to("3 Eli")
  expect reply.any(line => line.ends_with("In all: Player One 6, Player Two 6."))
  expect review_in(reply).filter(line => not line.starts_with("    ")) == [
    "Where the duel turned:",
    "  Act 1, turn 2: Player Two gave away 1.",
    "  Act 1, turn 3: Player One gave away 2.",
    "  Act 2, turn 1: Player Two gave away 1.",
    "Given away: Player One 2, Player Two 2.",
  ]
}

const point_stays = "That move led to a point, and a point is never taken back."

test "oops never takes back a point, and isn't spent by trying" {
  var typist = Typist.new(12, none).after(["3 Fay"])
  before = copy typist
  expect typist.reply_to("oops") == [point_stays, "Your move, Blue?"]
  expect typist == before
  typist = typist.after(["burn 3", "1 Ada"])
  expect typist.reply_to("oops")[0] == `Red picks up "At least four of us lie."`
}

test "a spent oops is the reason that's given, even if the move scored" {
  expect Typist.new(12, none).after(["2 Cy", "oops", "3 Fay"]).reply_to("oops")
    == ["Red has already undone a move in this act.", "Your move, Blue?"]
}

test "a point from the computer's reply stays too, whoever won it" {
  var typist = Typist.new(12, :normal).after([each("2 Cy", "1 Bo")])
  before = copy typist
  expect typist.reply_to("oops") == [point_stays, "Your move, Red?"]
  expect typist == before
}

test "a hint on a turn that's then undone still counts, and only once if that turn comes again" {
  first_turns: List<Text> = ["2 Cy", "hint", "oops", "2 Bo", each("stage", "hint")]
  var typist = Typist.new(12, none).after(first_turns), reply = List<Text>()
  while not typist.session.is_finished() {
    reply = typist.reply_to(
      if typist.session.current.duel.act.is_over() { "" } else { first_legal(typist.session) }
    )
  }

  expect review_in(reply).last() == "Turns with a hint: Player One 0, Player Two 1."
}

fn first_legal(session: Session) -> Text {
  match rival.legal_moves(session.current.duel.act)[0] {
    :give(card, seat) => "{session.current.duel.deal.number_of(card)} {name_of(seat)}"
    :burn(card) => "burn {session.current.duel.deal.number_of(card)}"
  }
}

test "moves that are undone, and an oops that's refused, change nothing that's printed later" (
  seed: Int,
  computer: Level?,
) {
  var plain = Typist.new(seed, computer), clumsy = copy plain, rng = random.new(seed)
  moves = all_moves()
  lines = moves + all_whys() + ["", "ways", "stage", "hint"]
  while not plain.session.is_finished() {
    // A mistyped move is only kept in this duel if it was made and then undone.
    var trial = clumsy.after([moves[rng.below(moves.size)]])
    if trial.session.current.duel != clumsy.session.current.duel
        and not trial.session.is_finished() {
      before = copy trial
      if trial.reply_to("oops")[0].contains("picks up") {
        clumsy = trial
      } else {
        expect trial == before
      }
    }

    line = lines[rng.below(lines.size)]
    expect clumsy.reply_to(line) == plain.reply_to(line)
  }
}

// With seed -229, these force Ada's nose the long way round. Then `1 Bo` forces it by itself.
const roundabout: List<Text> = ["3 Ada", "3 Bo", "4 Bo", "1 Fay", "2 Eli", "4 Eli"]

test "why takes the shortest way, even by a card that came after the nose was found" {
  var typist = Typist.new(-229, none).after(roundabout + ["1 Bo"])
  expect typist.reply_to("why Ada") == [
    "Here's why Ada is honest:",
    `  - If Bo is honest, "My nose matches my left neighbor's" is true, and if not,`,
    `    it's false. Either way, Ada is honest.`,
    "No puppet can take any of your cards, Blue. Which will you burn?",
  ]
  expect steps_in(typist.reply_to("why Bo")).size == 2
  expect steps_in(typist.reply_to("why Cy")).size == 3
  expect steps_in(typist.reply_to("why Dot")).size == 7
}

test "why doesn't take a shorter way by a card that was picked up" {
  reply = Typist.new(-229, none).after(roundabout + ["1 Bo", "why Ada", "oops"]).reply_to("why Ada")
  expect steps_in(reply).size == 20 and not reply.join(" ").contains("My nose matches")
  expect reply == Typist.new(-229, none).after(roundabout).reply_to("why Ada")
}

test "a move's explanation passes over an easy step that leads the long way round" {
  reply = Typist.new(1865, none).after(["1 Fay", "1 Ada"]).reply_to("4 Eli")
  expect reply[2] == "Now we know that Eli is honest, while Bo, Cy, Dot and Fay lie:"
  steps = steps_in(reply)
  expect steps.size == 5
  expect steps[0] == "  - Suppose Eli lies."
  expect steps[3] == "  - That's impossible, so Eli is honest."
  expect steps[4].contains(`"At least four of us lie"`)
  expect steps_in(Typist.new(1865, none).reply_to("try 1 Fay, 1 Ada, 4 Eli")).last_items(5) == steps
}

test "an explanation that's long even at its shortest is printed whole" {
  var typist = Typist.new(524, none).after(["1 Dot", "3 Dot", "2 Fay"])
  reply = typist.reply_to("2 Bo")
  expect reply[2] == "Now we know that Ada, Bo, Cy and Fay lie:"
  expect steps_in(reply).size == 32
  expect steps_in(typist.reply_to("why Cy")).size == 18
  expect steps_in(typist.reply_to("why Fay")).size == 14
}

test "a refusal is only argued from the statements that it shows, however long that takes" {
  reply =
    Typist.new(2000989, none).after(["4 Dot", "1 Eli", "1 Ada", "3 Bo", "3 Cy"]).reply_to("4 Cy")
  expect reply[1..7] == [
    "Refused! No assignment of noses is consistent with:",
    `  Eli: "Exactly one of my neighbors lies."`,
    `  Bo:  "My left neighbor lies."`,
    `  Cy:  "Everyone to my right lies."`,
    `  Cy:  "Exactly three of us lie."`,
    "Here's why:",
  ]
  expect steps_in(reply).size == 31
}

test "the longest explanations are as long as the README says" {
  after_move = Typist.new(53, none).after(["1 Cy", "1 Cy", "4 Bo"]).reply_to("3 Eli")
  expect steps_in(after_move).size == 36
  expect after_move.split_where(line => line == "")[1].count(line => line.starts_with("  ")) == 60
  expect steps_in(Typist.new(17, none).after(["2 Ada", "1 Bo", "3 Dot"]).reply_to("why Eli")).size
    == 31
  expect steps_in(Typist.new(210, none).after(["1 Eli", "3 Cy", "4 Bo"]).reply_to("2 Cy")).size
    == 33
}

test "why needs the name of a puppet" {
  var typist = Typist.new(12, :normal)
  expect typist.reply_to("why") == [`Name a puppet, as in "why Cy".`, "Your move, Red?"]
  expect typist.reply_to("why Gus")
    == ["The puppets are Ada, Bo, Cy, Dot, Eli and Fay, or A to F for short.", "Your move, Red?"]
}

test "questions and mistakes are still answered at the interval" {
  var typist = Typist.new(12, none).after(["3 Cy", "2 Bo", "1 Ada"])
  prompt = "That's the end of act 1. Press Enter to change sides."
  expect typist.reply_to("ways")
    == ["1 consistent assignment, from Ada to Fay (H is honest, L is lying):", "  HHLLLL", prompt]
  why = typist.reply_to("why Ada")
  expect steps_in(why).size == 3 and why.last() == prompt
  expect typist.reply_to("try") == [`List the moves to rehearse, as in "try 3 Cy, 2 Bo".`, prompt]
}
