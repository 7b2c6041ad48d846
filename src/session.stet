// The conversation with the players: each line that's typed gets some lines in reply.
part oops

import ./act { Deal, Move, Refusal, Troupe }
import ./advice
import ./coach
import ./commands { Command, TypedMove }
import ./duel { Duel, Player, Turn }
import ./explained_duel { ExplainedDuel }
import ./help
import ./lineup { Lineup }
import ./narration
import ./rehearsals
import ./rival { Level }
import ./screen
import ./stage { can_all_stand }
import ./wording

pub type Session {
  seed: Int,
  computer: Level?,  // It's player two, unless two people are playing.
  current: ExplainedDuel,
  checkpoint: ExplainedDuel? = none,  // `oops` would go back here, to before a person's move.
  have_undone: List<Troupe> = [],     // These sides have spent their `oops` in this act.
  hinted_turns: List<Turn> = [],
  has_quit: Bool = false,
  output: List<Text> = [],
}
  // An `oops` only ever goes back to an earlier turn of this act.
  claim if @checkpoint is some(before) { comes_before(before.duel, @current.duel) }

pub fn Session.new(seed: Int, computer: Level?) -> Session {
  claim result.checkpoint is none and result.have_undone.is_empty()

  var session = Session { seed, computer, current: ExplainedDuel.new(Deal.shuffled(seed)) }
  session.say("THE PUPPETS WHO LIE")
  session.say_lines(help.lines())
  session.say_paragraph([session.how_to_replay()])
  session.begin_act()
  session
}

pub fn Session.is_finished(self) -> Bool { @has_quit or @current.duel.is_over() }

// The lines that have been said since this was last called.
pub fn Session.take_output(edit self) -> List<Text> { replace(edit @output, []) }

pub fn Session.respond(edit self, line: Str) {
  require not @is_finished()

  claim if commands.parse(line) fails { only_spoke(self, old self) }

  // Nothing that's typed takes back a point.
  claim no_total_fell(self, old self)

  command = commands.parse(line) catch mistake { return @answer([mistake.advice]) }
  @obey(command)
}

pub fn Session.quit(edit self) {
  @has_quit = true
  sentences: List<Text> = ["The curtain falls early.", @how_to_replay()]
  line = sentences.join(" ")
  if line.size <= narration.page_width { @say(line) } else { @say_lines(sentences) }
}

fn Session.obey(edit self, command: Command) {
  // Trying and hinting change nothing but what's said, and the tally of hints.
  claim if command is :rehearse(_) { identical(self, Session { ..old self, output: @output }) }
  claim if command is :hint {
    identical(self, Session { ..old self, output: @output, hinted_turns: @hinted_turns })
  }

  claim if command is :move(typed) { is_after_move(self, old self, typed) }
  claim if command is :undo { is_after_oops(self, old self) }

  // Whatever is asked between a move and its `oops`, there's the same position to go back to.
  claim if command is not :move(_) | :undo
      and not (command is :next and (old @current.duel).is_at_interval()) {
    @current == old @current and @checkpoint == old @checkpoint and @have_undone == old @have_undone
  }

  // Each act begins with no move to undo, and an `oops` for each side.
  claim if command is :next and (old @current.duel).is_at_interval() {
    @checkpoint is none and @have_undone.is_empty()
  }

  claim no_total_fell(self, old self)

  match command {
    :move(typed) => @attempt(typed)
    :undo => @attempt_undo()
    :rehearse(moves) => @answer(rehearsals.rehearse(@current, moves))
    :hint => @give_hint()
    :why(seat) => @answer(screen.why(@current, seat))
    :ways => @answer(screen.ways(@current.duel.act.stage))
    :next if @current.duel.is_at_interval() => {
      @current.begin_second_act()
      @checkpoint = none
      @have_undone.clear()
      @begin_act()
    }
    :next => @prompt()
    :stage => @show_position()
    :help => @answer(help.lines())
    :quit => @quit()
  }
}

fn Session.begin_act(edit self) {
  @say_paragraph(screen.act_heading(@current.duel, @lineup()))
  @let_computer_move()
  @show_position()
}

// A move keeps the position that it was made in, and one that's refused changes nothing.
spec fn is_after_move(now: Session, then: Session, typed: TypedMove) -> Bool {
  if not then.current.duel.act.is_legal(typed.move_in(then.current.duel)) {
    return only_spoke(now, then)
  }

  kept = now.checkpoint else return false
  kept == then.current and identical(now, Session {
    ..then,
    current: now.current,
    checkpoint: kept,
    output: now.output,
  })
}

spec fn only_spoke(now: Session, then: Session) -> Bool {
  identical(now, Session { ..then, output: now.output })
}

spec fn no_total_fell(now: Session, then: Session) -> Bool {
  every player: Player {
    now.current.duel.total(player) >= then.current.duel.total(player)
  }
}

fn Session.attempt(edit self, typed: TypedMove) {
  claim is_after_move(self, old self, typed)
  claim no_total_fell(self, old self)

  move = typed.move_in(@current.duel)
  before = @current
  @play(move) catch refusal {
    reason = wording.refuse(refusal, typed.number(), :real)
    if refusal is :contradiction(_) {
      @say_paragraph(reason)
      if @current.duel.act.can_burn(move.card()) {
        @say("No puppet can take this card, so you may pass with \"burn {typed.number()}\".")
      }
    } else {
      @say_lines(reason)
    }

    @prompt()
    return
  }

  @checkpoint = before
  @let_computer_move()
  @show_position()
}

fn Session.let_computer_move(edit self) {
  claim no_total_fell(self, old self)

  level = @computer else return
  if @current.duel.act.is_over() or @current.duel.current_turn().player() == :one { return }

  @play(rival.choose(@current.duel.act, level, @seed)) catch _ {
    panic("the computer's move was refused")
  }
}

fn Session.play(edit self, move: Move) {
  claim if fails Refusal.contradiction(culprits) { not can_all_stand(culprits) }
  claim no_total_fell(self, old self)

  mover = @current.duel.act.turn()
  argument = @current.play(move)
  @say_paragraph(wording.announce(mover, move, argument, :real))
}

fn Session.give_hint(edit self) {
  if @current.duel.act.is_over() { return @answer([wording.act_is_over]) }
  @hinted_turns.push_unique(@current.duel.current_turn())
  @answer(advice.hint(@current.duel, coach.hint(@current.duel), @lineup()))
}

fn Session.show_position(edit self) {
  @say_paragraph(screen.position(@current.duel, @lineup()))
  if not @current.duel.is_over() { return @prompt() }
  @say_lines(advice.review(coach.review(@current.duel), @hinted_turns, @lineup()))
  @say(screen.outcome(@current.duel, @lineup()))
  @say(@how_to_replay())
}

// Says these lines, and then asks for the next command.
fn Session.answer(edit self, take lines: List<Text>) {
  @say_lines(lines)
  @prompt()
}

fn Session.prompt(edit self) { @say(screen.prompt(@current.duel)) }

fn Session.how_to_replay(self) -> Text { "To play this deal again, use --seed {@seed}." }

fn Session.lineup(self) -> Lineup {
  if @computer is none { :two_people } else { :against_computer }
}

fn Session.say(edit self, line: Str) { @output.push(line) }

fn Session.say_lines(edit self, take lines: List<Text>) { @output.append(lines) }

fn Session.say_paragraph(edit self, take lines: List<Text>) {
  @say("")
  @say_lines(lines)
}
