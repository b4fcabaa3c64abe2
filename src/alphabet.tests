fn marks(typed: Str) -> List<Mark> { marks_in(typed.char_list()) }

test "each printed character is read as its own symbol, in either case" {
  symbol = each(0..radix)
  char = Char(printed(symbol))
  expect mark_of(char) == some(:symbol(symbol))
  expect mark_of(char.lower_ascii()) == some(:symbol(symbol))
}

test "a look-alike is read as the character that it resembles" {
  expect marks("OILZSBU") == marks("011258V")
  expect marks("oilzsbu") == marks("011258V")
}

test "every letter and digit stands for a symbol" {
  expect marks("0123456789ABCDEFGHIJKLMNOPQRSTUVWXYZ").all(mark => mark is :symbol(_))
}

test "spaces and hyphens take up no place" {
  expect marks(" 7\t-A\u{a0}Y\r\n") == [:symbol(7), :symbol(10), :symbol(28)]
}

test "any other character takes up one place" {
  expect marks("?#é\u{0}😀") == [:unreadable, :stray, :stray, :stray, :stray]
}
