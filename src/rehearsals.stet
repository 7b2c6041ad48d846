// `try`: the moves are really played, but in a copy of the duel, of which only the words are kept.
import ./commands { TypedMove }
import ./explained_duel { ExplainedDuel }
import ./wording

pub fn rehearse(real: ExplainedDuel, moves: [TypedMove]) -> List<Text> {
  if real.duel.act.is_over() { return [wording.act_is_over] }

  var trial = copy real, paragraphs = List<List<Text>>()
  for typed in moves {
    move = typed.move_in(trial.duel)
    side = trial.duel.act.turn()
    argument = trial.play(move) catch refusal {
      is_really_held = real.duel.act.hand(side).has(move.card())
      paragraphs.push(wording.refuse(refusal, typed.number(), :rehearsed(side, is_really_held)))
      break
    }

    score = "That would make it {wording.score(trial.duel.act)}."
    paragraphs.push(wording.announce(side, move, argument, :rehearsed) + [score])
  }

  paragraphs.push(["That was only a rehearsal."])
  paragraphs.flat_map(lines => [""] + lines)
}
