test "a move can be long or short, in any case" {
  expect parse(each("2 c", " 2\tCY ", "give 2 Cy", "Give 2 to cy")) == :give(2, 2)
  expect parse("Why Fay") == :why(5)
  expect parse("burn 4") == :burn(4)
  expect parse(each("", "  ", "next")) == :next
}

test "each mistake is named" {
  expect parse(
    each("0 a", "5 a", "-1 a", "burn x", "burn 99999999999999999999")
  ) fails :no_such_card
  expect parse("why") fails :why_whom
  expect parse(each("1 g", "1 adam", "1 2", "1 é")) fails :no_such_puppet
  expect parse(each("1", "burn", "1 a b", "ada 1", "dance")) fails :unknown_command
}
