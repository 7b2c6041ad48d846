// Draws the stage and the hands as lines of text.
import ./act { Act, Deal, Troupe, owner_of, scorer }
import ./cards { Statement }
import ./puppets { Assignment, Nose, Seat, lies, name_of, seat_count }
import ./stage { Stage }

const puppet_width = 13
const puppet_height = 8
const assignments_per_row = 8

table face(verdict: Nose?) -> (Str, Str, Str) {
  none          => ("o o", "?  )", "undecided")
  some(:honest) => ("^ ^", ">  )", "honest")
  some(:lying)  => ("O O", "======>", "LYING")
}

fn puppet(seat: Seat, verdict: Nose?) -> [Text; puppet_height] {
  (eyes, nose, label) = face(verdict)
  [
    "   .-'-.",
    "  ( {eyes} )",
    "  (  {nose}",
    "   '-+-'",
    "    /|\\",
    "  {name_of(seat)} ({owner_of(seat).title})",
    "  {label}",
    if verdict is some(forced) { "  +1 {scorer(seat, forced).title}" } else { "" },
  ]
}

pub fn row_of_puppets(stage: Stage) -> List<Text> {
  var rows = List.filled(puppet_height, Text(""))
  for seat in 0..seat_count {
    for at, part in puppet(seat, stage.verdict(seat)) { rows[at].add(part.pad_end(puppet_width)) }
  }

  rows.filter(row => not row.is_blank()).map(row => copy row.trim_end())
}

pub fn speeches(statements: [Statement]) -> List<Text> {
  statements.map(statement => {
    "  {"{name_of(statement.speaker)}:".pad_end(4)} \"{statement.card.words}.\""
  })
}

// Each is spelled from left to right, with H for honest and L for lying.
pub fn assignments(all: [Assignment]) -> List<Text> {
  spelled = all.map(assignment => {
    List.filled_by(seat_count, seat => if lies(assignment, seat) { "L" } else { "H" }).join("")
  })

  spelled.sorted().chunks(assignments_per_row).map(row => "  {row.join("   ")}")
}

// The cards that a troupe has left, under the numbers that they were dealt with.
pub fn hand(deal: Deal, act: Act, troupe: Troupe) -> List<Text> {
  var lines = List<Text>()
  for at, card in deal.hand(troupe) {
    if act.hand(troupe).has(card) { lines.push("  {at + 1}  {card.words}.") }
  }

  if lines.is_empty() { ["  (none left)"] } else { lines }
}
