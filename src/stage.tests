import ./helpers { ada, bo, cy, dot, says, stage_with }
import ./puppets { seat_count }

// The verdicts as letters, with ? for an undecided puppet.
fn verdicts(stage: Stage) -> Text {
  var row = ""
  for seat in 0..seat_count {
    row.add(match stage.verdict(seat) {
      some(:honest) => "H"
      some(:lying) => "L"
      none => "?"
    })
  }

  row
}

test "an accusation alone decides nobody" {
  expect verdicts(Stage.new()) == "??????"
  expect verdicts(stage_with([says(ada, :right_lies)])) == "??????"
}

test "two cards can force three noses" {
  expect verdicts(stage_with([says(ada, :right_lies), says(bo, :both_honest)])) == "HLL???"
}

test "a card that speaks of its speaker can force a nose alone" {
  expect verdicts(stage_with([says(cy, :trio_lies)])) == "??L???"
  expect verdicts(stage_with([says(cy, :matches_left)])) == "?H????"
  expect verdicts(stage_with([says(cy, :unlike_right)])) == "???L??"
}

test "a contradiction is refused, and leaves the stage as it was" {
  before = stage_with([says(cy, :right_lies)])
  var stage = copy before
  expect not stage.add(says(dot, :left_honest))
  expect not stage.add(says(each(0..seat_count), :own_nose_grows))
  expect stage == before
}
