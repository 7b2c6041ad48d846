// A duel, with the reasons that have been given for its forced noses.
import ./act { Deal, Move, Refusal }
import ./arguments { Deduction }
import ./duel { Duel, Player }
import ./explanations
import ./puppets { Fact }
import ./soundness { all_conclusions, is_sound }
import ./stage { Stage, can_all_stand }

pub type ExplainedDuel { pub readonly duel: Duel, pub readonly argument: List<Deduction> = [] }
  claim explains(@argument, @duel.act.stage)

// The argument explains just the noses that are forced, from what's on the stage.
spec fn explains(argument: [Deduction], stage: Stage) -> Bool {
  is_sound(argument, stage.statements, []) and every fact: Fact {
    all_conclusions(argument).has(fact) == stage.forces(fact.seat, fact.nose)
  }
}

pub fn ExplainedDuel.new(deal: Deal) -> ExplainedDuel { ExplainedDuel { duel: Duel.new(deal) } }

// Returns the argument for the noses that the move forces, or fails with a Refusal.
pub fn ExplainedDuel.play(edit self, move: Move) -> List<Deduction> {
  claim if fails Refusal.contradiction(culprits) { not can_all_stand(culprits) }
  claim every player: Player { @duel.total(player) >= (old @duel).total(player) }

  spec before = @duel.act.stage.statements
  @duel.play(move)
  explained = arguments.found_by(@argument)
  added = explanations.explain_forced(@duel.act.stage, explained)
  proof soundness.still_sound(@argument, before, [], @duel.act.stage.statements, [])
  proof soundness.joined(@argument, added, @duel.act.stage.statements, [])
  @argument.extend(added)
  added
}

pub fn ExplainedDuel.begin_second_act(edit self) {
  require @duel.is_at_interval()

  @duel.begin_second_act()
  @argument.clear()
}
