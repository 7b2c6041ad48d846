test "a move can be long or short, in any case" {
  expect parse(each("2 c", " 2\tCY ", "give 2 Cy", "Give 2 to cy")) == :move(:give(2, 2))
  expect parse("Why Fay") == :why(5)
  expect parse("Hint") == :hint
  expect parse(each("oops", " OOPS ")) == :undo
  expect parse("burn 4") == :move(:burn(4))
  expect parse(each("", "  ", "next")) == :next
}

test "each mistake is named" {
  expect parse(
    each("0 a", "5 a", "-1 a", "burn x", "burn 99999999999999999999")
  ) fails :no_such_card
  expect parse("why") fails :why_whom
  expect parse(each("1 g", "1 adam", "1 2", "1 é")) fails :no_such_puppet
  expect parse(each("1", "burn", "1 a b", "ada 1", "dance")) fails :unknown_command
}

test "a rehearsal lists moves in any form that a real one takes" {
  expect parse("try 3 Cy") == :rehearse([:give(3, 2)])
  expect parse(" TRY\t3 c,give 2 to B , Burn 1,  give 4 fay ")
    == :rehearse([:give(3, 2), :give(2, 1), :burn(1), :give(4, 5)])
}

test "one part that isn't a move spoils the whole rehearsal" {
  expect parse(
    each("try", "try ,", "try 3 Cy,", "try , 3 Cy", "try 3 Cy 2 Bo", "try why Cy", "try try 3 Cy")
  ) fails :try_what
  expect parse("try 3 Cy, 9 Bo") fails :no_such_card
  expect parse("try 3 Cy, 2 Gus") fails :no_such_puppet
  expect parse("try3 Cy") fails :unknown_command
}
