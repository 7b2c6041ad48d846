// The flow of a duel, from its first prompt to its end.
import random
import ./helpers { opening, sample_seed }
import ./puppets { seat_count }
import ./shortest { steps_in }
import ./typing { Typist, all_moves, all_whys, review_in }

// A session for two people, on a deal that needn't come from any seed.
pub fn session_with(deal: Deal) -> Session {
  Session { seed: sample_seed, computer: none, current: ExplainedDuel.new(deal) }
}

pub fn duel_of(session: Session) -> read Duel { session.current.duel }

// Types every line in a shuffled order, again and again until the duel is over. It passes each
// reply to `inspect`, and returns the session as it's left.
fn play_at_random(seed: Int, is_solo: Bool, inspect: fn(Session, [Text])) -> Session {
  var typist = Typist.new(seed, if is_solo { :easy } else { none })
  var rng = random.new(seed), lines = all_moves() + all_whys() + ["next", "ways", "hint", "oops"]

  // Each pass has a move that's allowed: sixteen turns at most, four that are undone, and the
  // interval.
  for _ in 0..21 {
    rng.shuffle(edit lines)
    for line in lines {
      if typist.session.is_finished() { break }
      reply = typist.reply_to(line)
      inspect(typist.session, reply)
    }
  }

  typist.session
}

test "why needs the name of a puppet" {
  var typist = Typist.new(12, :normal)
  expect typist.reply_to("why") == [`Name a puppet, as in "why Cy".`, "Your move, Red?"]
  expect typist.reply_to("why Gus")
    == ["The puppets are Ada, Bo, Cy, Dot, Eli and Fay, or A to F for short.", "Your move, Red?"]
}

test "the interval waits for Enter, and then the players change sides" {
  var typist = Typist.new(sample_seed, none).after(opening + ["3 f"])
  expect typist.reply_to("3 a")
    == ["This act is over.", "That's the end of act 1. Press Enter to change sides."]
  expect typist.reply_to("").has("Red (Player Two) leads against Blue (Player One).")
}

test "questions and mistakes are still answered at the interval" {
  var typist = Typist.new(12, none).after(["3 Cy", "2 Bo", "1 Ada"])
  prompt = "That's the end of act 1. Press Enter to change sides."
  expect typist.reply_to("ways")
    == ["1 consistent assignment, from Ada to Fay (H is honest, L is lying):", "  HHLLLL", prompt]
  why = typist.reply_to("why Ada")
  expect steps_in(why).size == 3 and why.last() == prompt
  expect typist.reply_to("try") == [`List the moves to rehearse, as in "try 3 Cy, 2 Bo".`, prompt]
}

test "a duel can end on a burned card, with a puppet undecided" {
  var typist = Typist.new(sample_seed, none).after(opening + ["3 f", ""] + opening)
  expect typist.reply_to("3 b").last()
    == "No puppet can take any of your cards, Blue. Which will you burn?"
  reply = typist.reply_to("burn 1")
  expect reply.filter(line => not review_in(reply).has(line)).last_items(3) == [
    "This act: Red 3, Blue 2. In all: Player One 6, Player Two 5.",
    "The curtain falls, and the duel goes to Player One!",
    "To play this deal again, use --seed 3.",
  ]
  expect typist.session.is_finished()
}

test "the same play on both sides is a draw" {
  var typist = Typist.new(sample_seed, none).after(opening + ["3 f", ""] + opening)
  expect typist.reply_to("3 f").has("The curtain falls on a draw.")
}

test "quit ends a duel with no review, even one move from its end" {
  var typist = Typist.new(27, :normal).after(["4 Bo", "1 Bo", "", "4 Cy"])
  expect typist.reply_to("quit")
    == ["The curtain falls early. To play this deal again, use --seed 27."]
}

test "any duel ends" (seed: Int, is_solo: Bool) {
  expect play_at_random(seed, is_solo, (_, _) => {}).is_finished()
}

test "in any duel, no line is wider than 79 columns" (seed: Int, is_solo: Bool) {
  _ = play_at_random(seed, is_solo, (_, reply) => { expect reply.all(line => line.size < 80) })
}

test "in any duel, the computer takes its turn before the person is asked again" (seed: Int) {
  _ = play_at_random(seed, true, (session, _) => {
    duel = duel_of(session)
    expect duel.act.is_over() or duel.player_of(duel.act.turn()) == :one
  })
}

test "in any duel, the noses that were explained are the ones that are forced" (
  seed: Int,
  is_solo: Bool,
) {
  _ = play_at_random(seed, is_solo, (session, _) => {
    explained = session.current.argument.flat_map(deduction => deduction.found())
    for seat in 0..seat_count {
      expect explained.first_where(fact => fact.seat == seat)?.nose
        == duel_of(session).act.stage.verdict(seat)
    }
  })
}
