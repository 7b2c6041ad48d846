// What `why` and `ways` show in a sample duel.
import ./helpers { opening, sample_seed }
import ./typing { Typist }

test "why goes back through earlier turns, and leaves out other noses" {
  var typist = Typist.new(sample_seed, none).after(opening)
  expect typist.reply_to("why ada") == [
    "Here's why Ada is honest:",
    `  - Suppose Bo is honest.`,
    `      - Bo is honest, so "My neighbors and I all lie" has to be true. But Bo's`,
    `        own nose makes it false.`,
    `  - That's impossible, so Bo lies.`,
    `  - Bo lies, so Ada's "My right neighbor lies" is true. So Ada is honest.`,
    "Your move, Red?",
  ]
}

test "an undecided puppet is shown both ways" {
  var typist = Typist.new(sample_seed, none).after(opening)
  expect typist.reply_to("why fay") == [
    "Fay is undecided, since both of these are consistent:",
    "  - Ada, Cy, Dot and Fay are honest, while Bo and Eli lie.",
    "  - Ada, Cy and Dot are honest, while Bo, Eli and Fay lie.",
    "Your move, Red?",
  ]
  expect typist.reply_to("ways") == [
    "2 consistent assignments, from Ada to Fay (H is honest, L is lying):",
    "  HLHHLH   HLHHLL",
    "Your move, Red?",
  ]
}
