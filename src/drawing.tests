import ./helpers { ada, bo, sample_deal, says, stage_with }

test "a liar's nose grows, and each point is shown under its puppet" {
  stage = stage_with([says(ada, :right_lies), says(bo, :both_honest)])
  expect row_of_puppets(stage) == [
    `   .-'-.        .-'-.        .-'-.        .-'-.        .-'-.        .-'-.`,
    `  ( ^ ^ )      ( O O )      ( O O )      ( o o )      ( o o )      ( o o )`,
    `  (  >  )      (  ======>   (  ======>   (  ?  )      (  ?  )      (  ?  )`,
    `   '-+-'        '-+-'        '-+-'        '-+-'        '-+-'        '-+-'`,
    `    /|\          /|\          /|\          /|\          /|\          /|\`,
    `  Ada (Red)    Bo (Blue)    Cy (Red)     Dot (Blue)   Eli (Red)    Fay (Blue)`,
    `  honest       LYING        LYING        undecided    undecided    undecided`,
    `  +1 Red       +1 Red       +1 Blue`,
  ]
  expect speeches(stage.statements)
    == [`  Ada: "My right neighbor lies."`, `  Bo:  "Both my neighbors are honest."`]
}

test "cards keep their numbers" {
  var act = Act.new(sample_deal)
  act.play(:burn(:own_nose_grows))
  expect hand(sample_deal, act, :red) == [
    "  1  My right neighbor lies.",
    "  3  Exactly three of us lie.",
    "  4  The noses at the two ends match.",
  ]
}
