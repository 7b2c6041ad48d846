// A spectator follows duels from what's typed and what's printed, and checks every line against a
// tally of its own. It shares only the deal and the cards' meanings with the game.
import random
import ./act { Act, Deal, Move }
import ./arguments { Deduction }
import ./cards { Card, Statement }
import ./plain_act { PlainAct }
import ./puppets { Assignment, Fact, Nose, Seat, assignment_count, nose_of, seat_count }
import ./reader {
  blanks, expect_clash, expect_no_clash, names, quote, read_argument, read_clause, seat_of,
}
import ./rival { Level }
import ./session { Session }
import ./shortest { fewest_to_clash, fewest_to_find, steps_in }
import ./typing { all_moves, all_whys }

// The lines of a reply that haven't been checked yet.
type Screen { lines: List<Text> }

fn Screen.next(edit self) -> Text {
  expect not @lines.is_empty()
  @lines.remove(0)
}

fn Screen.shows(edit self, wanted: [Text]) {
  for line in wanted { expect @next() == line }
}

// Reads a line of this form, which has one blank.
fn Screen.fills_in(edit self, form: Str) -> Text {
  line = @next()
  some([blank]) = blanks(line, form) else panic("expected `{form}`, but read `{line}`")
  blank
}

fn Screen.indented(edit self) -> List<Text> {
  var found = List<Text>()
  while @lines.first() is some(line) and line.starts_with("  ") { found.push(@next()) }
  found
}

fn Screen.argument(edit self, step_count: Int) -> List<Deduction> {
  lines = @indented()
  expect steps_in(lines).size == step_count
  read_argument(lines)
}

fn Screen.speeches(edit self) -> List<Statement> {
  @indented().map(line => {
    some([name, _, words]) = blanks(line, `  _: _"_."`) else panic("not a speech: {line}")
    quote(seat_of(name), words)
  })
}

// Sides and players are both numbered 0 and 1. Player 0 takes side 0 in the first act.
const sides: List<Text> = ["Red", "Blue"]

type Tally {
  seed: Int,
  is_solo: Bool,
  statements: List<Statement> = [],
  moves: List<Move> = [],
  explained: List<Fact> = [],
  first_act_points: List<Int>? = none,
  first_act_moves: List<Move> = [],
  has_moved_since_oops: Bool = false,  // The computer's moves don't count.
  sides_that_undid: List<Int> = [],
  hinted_turns: List<Int> = [],  // These are in the current act.
  turns_with_hint: List<Int> = [0, 0],
}

fn ways(statements: [Statement]) -> List<Assignment> {
  var found = List<Assignment>()
  for way in 0..assignment_count {
    if statements.all(statement => statement.allows(way)) { found.push(way) }
  }

  found
}

// Tries every set of the statements, and ranks those that conflict by size and then by age.
fn smallest_conflict(statements: [Statement]) -> List<Statement> {
  var sets: List<List<Int>> = [[]]
  for turn in 0..statements.size { sets = sets.flat_map(set => [set, set + [turn]]) }
  conflicts = sets.filter(set => ways(set.map(turn => statements[turn])).is_empty())
  best = conflicts.max_by(set => (-set.size, set)) else panic("these can all stand")
  best.map(turn => statements[turn])
}

fn Tally.forced(self) -> List<Fact> {
  possible = ways(@statements)
  puppets.facts_of(possible[0])
    .filter(fact => possible.all(way => nose_of(way, fact.seat) == fact.nose))
}

fn side_that_scores(fact: Fact) -> Int {
  (fact.seat + if fact.nose == :lying { 1 } else { 0 }) % 2
}

fn Tally.points(self, side: Int) -> Int { @forced().count(fact => side_that_scores(fact) == side) }

fn Tally.total(self, player: Int) -> Int {
  earlier = @first_act_points else return @points(player)
  earlier[player] + @points(1 - player)
}

fn Tally.name(self, player: Int) -> Text {
  if @is_solo { ["you", "the computer"][player] } else { ["Player One", "Player Two"][player] }
}

fn Tally.name_of_side(self, side: Int) -> Text {
  @name(if @first_act_points is none { side } else { 1 - side })
}

fn Tally.mover(self) -> Int { @moves.size % 2 }

fn Tally.has_used(self, card: Card) -> Bool { @moves.any(move => move.card() == card) }

fn Tally.dealt(self, side: Int) -> [Card; 4] {
  deal = Deal.shuffled(@seed)
  if side == 0 { deal.red } else { deal.blue }
}

fn Tally.act_is_over(self) -> Bool { @moves.size == 8 or ways(@statements).size == 1 }

fn Tally.is_at_interval(self) -> Bool { @act_is_over() and @first_act_points is none }

fn Tally.duel_is_over(self) -> Bool { @act_is_over() and @first_act_points is not none }

fn Tally.can_take(self, speaker: Seat, card: Card) -> Bool {
  card.fits(speaker) and not ways(@statements + [Statement { speaker, card }]).is_empty()
}

fn Tally.is_useless(self, card: Card) -> Bool {
  every seat in 0..seat_count { not @can_take(seat, card) }
}

fn Tally.see_prompt(self, edit screen: Screen) {
  side = sides[@mover()]
  expect screen.next()
    == if @is_at_interval() {
      "That's the end of act 1. Press Enter to change sides."
    } else if @dealt(@mover()).all(card => @has_used(card) or @is_useless(card)) {
      "No puppet can take any of your cards, {side}. Which will you burn?"
    } else {
      "Your move, {side}?"
    }
}

fn Tally.see_puppets(self, rows: [Text]) {
  forced = @forced()
  expect rows.size == if forced.is_empty() { 7 } else { 8 }
  for seat in 0..seat_count {
    column = rows.map(row => Text(row.pad_end(80)[13 * seat..13 * (seat + 1)].trim()))
    expect column[5] == "{names[seat]} ({sides[seat % 2]})"
    if forced.first_where(fact => fact.seat == seat) is some(fact) {
      expect column[6] == if fact.nose == :lying { "LYING" } else { "honest" }
      expect column[2] == if fact.nose == :lying { "(  ======>" } else { "(  >  )" }
      expect column[7] == "+1 {sides[side_that_scores(fact)]}"
    } else {
      expect column[2] == "(  ?  )" and column[6..].join("") == "undecided"
    }
  }
}

fn Tally.see_hand(self, edit screen: Screen, side: Int) {
  screen.shows(["{sides[side]}'s cards ({@name_of_side(side)}):"])
  for at, card in @dealt(side) {
    if not @has_used(card) { screen.shows(["  {at + 1}  {card.words}."]) }
  }

  if @dealt(side).all(card => @has_used(card)) { screen.shows(["  (none left)"]) }
}

// The tally as a legal move would leave it.
fn Tally.after(self, move: Move) -> Tally {
  var next = copy self
  next.moves.push(move)
  if move is :give(card, speaker) { next.statements.push(Statement { speaker, card }) }
  next
}

fn Tally.hand(self, side: Int) -> List<Card> { @dealt(side).filter(card => not @has_used(card)) }

fn Tally.plain_act(self) -> PlainAct {
  PlainAct {
    ways: ways(@statements),
    mover: if @mover() == 0 { :red } else { :blue },
    mine: @hand(@mover()),
    theirs: @hand(1 - @mover()),
  }
}

// The mover's lead at the act's end, with best play.
fn Tally.best_lead(self) -> Int { @plain_act().best_lead(8) }

fn Tally.best_move(self) -> Move {
  var moves = List<Move>()
  for card in @hand(@mover()) {
    if @is_useless(card) { moves.push(:burn(card)) }
    for seat in 0..seat_count {
      if @can_take(seat, card) { moves.push(:give(card, seat)) }
    }
  }

  lead = @best_lead()
  moves.first_where(move => not @after(move).plain_act().can_lead_by(1 - lead, 8))
    else panic("stuck")
}

// Such as `give Bo "My left neighbor lies."`, with one of these verbs.
fn spelled_out(move: Move, give: Str, burn: Str) -> Text {
  start = if move is :give(_, seat) { "{give} {names[seat]}" } else { Text(burn) }
  "{start} \"{move.card().words}.\""
}

fn Tally.see_review(self, edit screen: Screen) {
  var listed = List<Text>(), given = [0, 0]
  for act, moves in [@first_act_moves, @moves] {
    var replay = Tally { seed: @seed, is_solo: @is_solo }
    for turn, move in moves {
      amount = replay.best_lead() + replay.after(move).best_lead()
      player = (act + turn) % 2
      given[player] += amount
      if amount != 0 {
        listed.append([
          "  Act {act + 1}, turn {turn + 1}: {@name(player)} gave away {amount}.",
          "    {sides[turn % 2]} {spelled_out(move, "gave", "burned")}",
          "    Best was to {spelled_out(replay.best_move(), "give", "burn")}",
        ])
      }

      replay = replay.after(move)
    }
  }

  screen.shows([
    if listed.is_empty() { "Nobody gave anything away." } else { "Where the duel turned:" },
  ])
  screen.shows(listed + ["Given away: {@name(0)} {given[0]}, {@name(1)} {given[1]}."])
  expect @total(0) - @total(1) == given[1] - given[0]
  if @turns_with_hint != [0, 0] {
    second = if @is_solo { Text("") } else { ", Player Two {@turns_with_hint[1]}" }
    screen.shows(["Turns with a hint: {@name(0)} {@turns_with_hint[0]}{second}."])
  }
}

fn Tally.see_position(self, edit screen: Screen) {
  screen.shows([""])
  @see_puppets(screen.indented())
  if not @statements.is_empty() {
    screen.shows([""])
    expect screen.speeches() == @statements
  }

  totals = "{@name(0)} {@total(0)}, {@name(1)} {@total(1)}"
  screen.shows(["", "This act: Red {@points(0)}, Blue {@points(1)}. In all: {totals}."])
  if not @act_is_over() {
    @see_hand(edit screen, 1 - @mover())
    @see_hand(edit screen, @mover())
  }

  if not @duel_is_over() { return @see_prompt(edit screen) }
  @see_review(edit screen)
  winner = @name(if @total(0) > @total(1) { 0 } else { 1 })
  expect screen.next()
    == if @total(0) == @total(1) {
      "The curtain falls on a draw."
    } else {
      "The curtain falls, and the duel goes to {winner}!"
    }

  screen.shows(["To play this deal again, use --seed {@seed}."])
}

// The move has to be legal, and to be followed by the reasons for just the noses that it forces.
fn Tally.see_move(edit self, edit screen: Screen) -> Move {
  screen.shows([""])
  said = screen.fills_in("{sides[@mover()]} _")
  move: Move = if blanks(said, `gives _ "_."`) is some([name, words]) {
    statement = quote(seat_of(name), words)
    expect @can_take(statement.speaker, statement.card)
    @statements.push(statement)
    :give(statement.card, statement.speaker)
  } else {
    card = Card.all.first_where(card => said == "burns \"{card.words}.\"") else panic("{said}")
    expect @is_useless(card)
    :burn(card)
  }

  expect @dealt(@mover()).has(move.card()) and not @has_used(move.card())
  @moves.push(move)
  news = @forced().filter(fact => not @explained.has(fact))
  if news.is_empty() {
    screen.shows(["No new nose is forced."])
  } else {
    expect read_clause(screen.fills_in("Now we know that _:")) == news
    argument = screen.argument(fewest_to_find(news, @statements, @explained))
    expect_no_clash(argument, @statements, edit @explained)
    expect @explained.sorted_by(fact => fact.seat) == @forced()
  }

  move
}

fn Tally.see_play_go_on(edit self, edit screen: Screen) {
  if not @act_is_over() and @name_of_side(@mover()) == "the computer" { _ = @see_move(edit screen) }
  @see_position(edit screen)
}

fn Tally.see_act_begin(edit self, edit screen: Screen) {
  screen.shows([
    "",
    "=== Act {if @first_act_points is none { 1 } else { 2 }} of 2 ===",
    "Red ({@name_of_side(0)}) leads against Blue ({@name_of_side(1)}).",
  ])
  @see_play_go_on(edit screen)
}

fn Tally.see_contradiction(self, edit screen: Screen, refused: Statement, number: Int) {
  screen.shows(["", "Refused! No assignment of noses is consistent with:"])
  culprits = screen.speeches()
  expect culprits.last() == refused and culprits == smallest_conflict(@statements + [refused])
  screen.shows(["Here's why:"])
  expect_clash(screen.argument(fewest_to_clash(culprits)), culprits)
  if @is_useless(refused.card) {
    screen.shows(["No puppet can take this card, so you may pass with \"burn {number}\"."])
  }
}

// With no seat, the card is to be burned.
fn Tally.see_attempt(edit self, edit screen: Screen, number: Int, seat: Seat?) {
  card = @dealt(@mover())[number - 1]
  if @act_is_over() {
    screen.shows(["This act is over."])
  } else if @has_used(card) {
    screen.shows(["You've already used card {number}."])
  } else if seat is none and not @is_useless(card) {
    screen.shows(["A puppet could still take card {number}, so you can't burn it."])
  } else if seat is some(speaker) and not card.fits(speaker) {
    screen.shows(["That card speaks of a neighbor that this puppet doesn't have."])
  } else if seat is some(speaker) and not @can_take(speaker, card) {
    @see_contradiction(edit screen, Statement { speaker, card }, number)
  } else {
    wanted: Move = if seat is some(speaker) { :give(card, speaker) } else { :burn(card) }
    expect @see_move(edit screen) == wanted
    @has_moved_since_oops = true
    return @see_play_go_on(edit screen)
  }

  @see_prompt(edit screen)
}

fn Tally.see_why(self, edit screen: Screen, seat: Seat) {
  if @forced().first_where(fact => fact.seat == seat) is some(fact) {
    expect read_clause(screen.fills_in("Here's why _:")) == [fact]
    var found = List<Fact>()
    argument = screen.argument(fewest_to_find([fact], @statements, []))
    expect_no_clash(argument, @statements, edit found)
    expect found.has(fact)
    return
  }

  screen.shows(["{names[seat]} is undecided, since both of these are consistent:"])
  for nose in Nose.all {
    example = read_clause(screen.fills_in("  - _."))
    expect example.size == seat_count and example[seat].nose == nose
    expect ways(@statements).any(way => reader.fits(example, way))
  }
}

fn Tally.see_ways(self, edit screen: Screen) {
  spelled = ways(@statements).map(way => {
    List
      .filled_by(seat_count, seat => if nose_of(way, seat) == :honest { "H" } else { "L" })
      .join("")
  })

  noun = if spelled.size == 1 { "assignment" } else { "assignments" }
  screen.shows(["{spelled.size} consistent {noun}, from Ada to Fay (H is honest, L is lying):"])
  expect screen.indented().join("").words().map(word => Text(word)) == spelled.sorted()
}

fn Tally.as_typed(self, move: Move) -> Text {
  number = 1 + (@dealt(@mover()).find(move.card()) else panic("that card wasn't dealt"))
  if move is :give(_, seat) { "{number} {names[seat]}" } else { "burn {number}" }
}

fn Tally.see_hint(edit self, edit screen: Screen) {
  if @act_is_over() { return screen.shows(["This act is over."]) }

  var ending = copy self, typed = List<Text>()
  while not ending.act_is_over() {
    move = ending.best_move()
    typed.push(ending.as_typed(move))
    ending = ending.after(move)
  }

  side = sides[@mover()]
  lead = @best_lead()
  expect lead == ending.points(@mover()) - ending.points(1 - @mover())
  standing: List<Text> = ["{-lead} behind", "level", "{lead} ahead"]
  screen.shows([
    "Best for {side}: {typed[0]}. With best play, {side} ends this act {standing[lead.sign() + 1]}.",
    "  try {typed.join(", ")}",
  ])
  if ending.duel_is_over() {
    results: List<Text> = ["goes to {@name(1)}", "is a draw", "goes to {@name(0)}"]
    screen.shows(["Then the duel {results[(ending.total(0) - ending.total(1)).sign() + 1]}."])
  }

  player = if @first_act_points is none { @mover() } else { 1 - @mover() }
  if not @hinted_turns.has(@moves.size) { @turns_with_hint[player] += 1 }
  @hinted_turns.push(@moves.size)
}

// Takes the last move off the tally, and returns the line that announces that.
fn Tally.pick_up(edit self) -> Text {
  move = @moves.pop() else panic("nobody has moved")
  @statements.retain(statement => statement.card != move.card())
  "{sides[@mover()]} picks up \"{move.card().words}.\""
}

fn Tally.see_oops(edit self, edit screen: Screen) {
  if @act_is_over() {
    screen.shows(["This act is over."])
  } else if not @has_moved_since_oops {
    screen.shows(["There's no move to undo."])
  } else {
    var earlier = copy self
    lines = List.filled_by(if @is_solo { 2 } else { 1 }, _ => earlier.pick_up())
    side = earlier.mover()
    if @sides_that_undid.has(side) {
      screen.shows(["{sides[side]} has already undone a move in this act."])
    } else if earlier.forced() != @forced() {
      screen.shows(["That move led to a point, and a point is never taken back."])
    } else {
      screen.shows(lines)
      self = Tally { ..earlier, has_moved_since_oops: false }
      @sides_that_undid.push(side)
      return @see_position(edit screen)
    }
  }

  @see_prompt(edit screen)
}

fn Tally.see_reply(edit self, edit screen: Screen, typed: Str) {
  match typed.words().list() {
    ["next"] if @is_at_interval() => {
      self = Tally {
        ..self,
        statements: [],
        moves: [],
        explained: [],
        first_act_points: [@points(0), @points(1)],
        first_act_moves: @moves,
        has_moved_since_oops: false,
        sides_that_undid: [],
        hinted_turns: [],
      }

      return @see_act_begin(edit screen)
    }
    ["next"] => {}
    ["stage"] => return @see_position(edit screen)
    ["oops"] => return @see_oops(edit screen)
    ["help"] => screen.skip_help()
    ["hint"] => @see_hint(edit screen)
    ["ways"] => @see_ways(edit screen)
    ["why", name] => @see_why(edit screen, seat_of(name))
    ["burn", number] => return @see_attempt(edit screen, Int(number[0] - '0'), none)
    [number, name] => return @see_attempt(edit screen, Int(number[0] - '0'), seat_of(name))
    else => expect screen.next().starts_with("I didn't follow that.")
  }

  @see_prompt(edit screen)
}

fn Screen.skip_help(edit self) {
  while @next() != "  quit     leave the theater" {}
}

// Every command that can be typed, apart from `quit`, and `try`, which rehearsals.tests covers.
fn all_commands() -> List<Text> {
  var commands: List<Text> = ["next", "stage", "help", "hint", "ways", "dance"]
  commands.grow_by(8, "oops")  // It has to come soon after a move to do anything.
  commands + all_whys() + all_moves()
}

// What a person would type to play as well as the computer does at this level.
fn Tally.typed_at_level(self, level: Level) -> Text {
  if @act_is_over() { return "next" }
  var act = Act.new(Deal.shuffled(@seed))
  for move in @moves { act.play(move) }
  @as_typed(rival.choose(act, level, @seed))
}

fn watch_duel(seed: Int, computer: Level?, type_line: fn(Tally) -> Text) -> Tally {
  var session = Session.new(seed, computer), screen = Screen { lines: session.take_output() }
  var tally = Tally { seed, is_solo: computer is not none }
  screen.skip_help()
  screen.shows(["", "To play this deal again, use --seed {seed}."])
  tally.see_act_begin(edit screen)
  loop {
    expect screen.lines == [] and session.is_finished() == tally.duel_is_over()
    if session.is_finished() { return tally }
    typed = type_line(tally)
    session.respond(typed)
    screen.lines = session.take_output()
    tally.see_reply(edit screen, typed)
  }
}

test "all that's printed in a duel is so, whatever is typed" (seed: Int, is_solo: Bool) {
  commands = all_commands()
  var rng = random.new(seed)
  _ = watch_duel(seed, if is_solo { :easy } else { none }, _ => commands[rng.below(commands.size)])
}

// A person who types at random hardly ever beats the computer.
test "a win for either player and a draw are each announced rightly" {
  set_time_limit(120s)  // The spectator reviews twenty duels with the plain model.
  computer = each(none, some(Level.normal))
  var outcomes = Set<Int>()
  for seed in 0..10 {
    for skill in [Level.easy, :hard] {
      tally = watch_duel(seed, computer, so_far => {
        so_far.typed_at_level(
          if so_far.name_of_side(so_far.mover()) == "Player Two" { :normal } else { skill }
        )
      })

      outcomes.add((tally.total(0) - tally.total(1)).sign())
    }
  }

  expect outcomes == Set.of([-1, 0, 1])
}
