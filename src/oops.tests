import random
import ./helpers { almost_drawn }
import ./puppets { name_of }
import ./typing { Typist, all_moves, all_whys, review_in }

const point_stays = "That move led to a point, and a point is never taken back."

// A line that makes a legal move.
fn first_legal(session: Session) -> Text {
  match session.current.duel.act.legal_moves()[0] {
    :give(card, seat) => "{session.current.duel.deal.number_of(card)} {name_of(seat)}"
    :burn(card) => "burn {session.current.duel.deal.number_of(card)}"
  }
}

test "oops puts a card back, and the turn is played again" {
  var typist = Typist.new(12, none)
  start = typist.reply_to("stage")
  _ = typist.reply_to("2 Cy")
  expect typist.reply_to("oops") == [`Red picks up "My left neighbor lies."`] + start
  expect start.has("  2  My left neighbor lies.") and start.last() == "Your move, Red?"
  expect typist.reply_to("ways")[0].starts_with("64 consistent assignments")
  expect typist.reply_to("2 Bo")[1] == `Red gives Bo "My left neighbor lies."`
}

test "oops puts back the computer's reply too, and it replies the same way again" {
  var typist = Typist.new(12, :normal)
  start = typist.reply_to("stage")
  played = typist.reply_to("1 Ada")
  expect played.has(`Blue gives Cy "Both my neighbors are honest."`)
  expect typist.reply_to("oops")
    == [`Blue picks up "Both my neighbors are honest."`, `Red picks up "At least four of us lie."`]
      + start
  expect typist.reply_to("1 Ada") == played
}

test "oops undoes a burn, whatever was asked or refused since" {
  var typist = Typist.new(12, none).after(["3 Fay"])
  position = typist.reply_to("stage")
  typist = typist.after(["burn 3", "why Eli", "try 1 Bo"])
  expect typist.reply_to("2 Ada")[0].starts_with("That card speaks of a neighbor")
  expect typist.reply_to("oops") == [`Blue picks up "My own nose will grow."`] + position
  expect typist.session.current.duel.act.hand(:blue).size == 4
    and position.last() == "Your move, Blue?"
  expect position.has(`  Fay: "My nose matches my left neighbor's."`)
  expect typist.reply_to("why Eli")[0] == "Here's why Eli is honest:"
}

test "oops needs a move since the last one, and goes back no further" {
  var typist = Typist.new(12, none)
  expect typist.reply_to("oops") == ["There's no move to undo.", "Your move, Red?"]
  _ = typist.reply_to("2 Bo")
  position = typist.reply_to("stage")
  _ = typist.reply_to("1 Cy")
  expect typist.reply_to("oops")
    == [`Blue picks up "At least one of my neighbors lies."`] + position
  expect typist.reply_to("oops") == ["There's no move to undo.", "Your move, Blue?"]
  expect typist.reply_to("stage") == position and position.has(`  Bo:  "My left neighbor lies."`)
}

test "each person has one oops in an act, which is charged to the one who moved" {
  var typist = Typist.new(12, none).after(["2 Cy", "oops", "2 Bo"])
  for _ in 0..2 {
    expect typist.reply_to("oops")
      == ["Red has already undone a move in this act.", "Your move, Blue?"]
  }

  _ = typist.reply_to("1 Cy")
  expect typist.reply_to("OOPS")[0] == `Blue picks up "At least one of my neighbors lies."`
  _ = typist.reply_to("1 Cy")
  expect typist.reply_to("oops")
    == ["Blue has already undone a move in this act.", "Your move, Red?"]
}

test "oops doesn't reach into a finished act, and a turn that's played again has one hint" {
  var typist = Typist.new(12, :normal)
  hint = typist.reply_to("hint")
  typist = typist.after(["1 Ada", "oops"])
  expect typist.reply_to("hint") == hint
  typist = typist.after(["3 Fay", "1 Bo", "2 Bo"])
  expect typist.reply_to("oops")
    == ["This act is over.", "That's the end of act 1. Press Enter to change sides."]
  _ = typist.reply_to("")
  expect typist.reply_to("oops") == ["There's no move to undo.", "Your move, Blue?"]
  typist = typist.after(["2 Cy", "4 Cy", "burn 3"])
  expect review_in(typist.reply_to("1 Eli")) == [
    "Where the duel turned:",
    "  Act 1, turn 1: you gave away 2.",
    `    Red gave Fay "My nose matches my left neighbor's."`,
    `    Best was to give Bo "My left neighbor lies."`,
    "  Act 2, turn 2: you gave away 2.",
    `    Blue gave Cy "Everyone to my right lies."`,
    `    Best was to give Bo "At least one of my neighbors lies."`,
    "Given away: you 4, the computer 0.",
    "Turns with a hint: you 1.",
  ]
}

test "each act brings a new oops, and the review leaves out what was undone" {
  var typist = Typist.new(30, none)
  for lines in [almost_drawn[..5], almost_drawn[5..]] {
    _ = typist.reply_to("1 Ada")
    expect typist.reply_to("oops")[0] == `Red picks up "Exactly three of us lie."`
    typist = typist.after(lines)
  }

  reply = typist.reply_to("3 Eli")
  expect reply == Typist.new(30, none).after(almost_drawn).reply_to("3 Eli")
  expect reply.any(line => line.ends_with("In all: Player One 6, Player Two 6."))
  expect review_in(reply).filter(line => not line.starts_with("    ")) == [
    "Where the duel turned:",
    "  Act 1, turn 2: Player Two gave away 1.",
    "  Act 1, turn 3: Player One gave away 2.",
    "  Act 2, turn 1: Player Two gave away 1.",
    "Given away: Player One 2, Player Two 2.",
  ]
}

test "oops never takes back a point, and isn't spent by trying" {
  var typist = Typist.new(12, none).after(["3 Fay"])
  before = copy typist
  expect typist.reply_to("oops") == [point_stays, "Your move, Blue?"]
  expect typist == before
  typist = typist.after(["burn 3", "1 Ada"])
  expect typist.reply_to("oops")[0] == `Red picks up "At least four of us lie."`
}

test "a point from the computer's reply stays too, whoever won it" {
  var typist = Typist.new(12, :normal).after([each("2 Cy", "1 Bo")])
  before = copy typist
  expect typist.reply_to("oops") == [point_stays, "Your move, Red?"]
  expect typist == before
}

test "a spent oops is the reason that's given, even if the move scored" {
  expect Typist.new(12, none).after(["2 Cy", "oops", "3 Fay"]).reply_to("oops")
    == ["Red has already undone a move in this act.", "Your move, Blue?"]
}

test "a hint on a turn that's then undone still counts, and only once if that turn comes again" {
  first_turns: List<Text> = ["2 Cy", "hint", "oops", "2 Bo", each("stage", "hint")]
  var typist = Typist.new(12, none).after(first_turns), reply = List<Text>()
  while not typist.session.is_finished() {
    reply = typist.reply_to(
      if typist.session.current.duel.act.is_over() { "" } else { first_legal(typist.session) }
    )
  }

  expect review_in(reply).last() == "Turns with a hint: Player One 0, Player Two 1."
}

test "moves that are undone, and an oops that's refused, change nothing that's printed later" (
  seed: Int,
  computer: Level?,
) {
  var plain = Typist.new(seed, computer), clumsy = copy plain, rng = random.new(seed)
  moves = all_moves()
  lines = moves + all_whys() + ["", "ways", "stage", "hint"]
  while not plain.session.is_finished() {
    // A mistyped move is only kept in this duel if it was made and then undone.
    var trial = clumsy.after([moves[rng.below(moves.size)]])
    if trial.session.current.duel != clumsy.session.current.duel
        and not trial.session.is_finished() {
      before = copy trial
      if trial.reply_to("oops")[0].contains("picks up") {
        clumsy = trial
      } else {
        expect trial == before
      }
    }

    line = lines[rng.below(lines.size)]
    expect clumsy.reply_to(line) == plain.reply_to(line)
  }
}
