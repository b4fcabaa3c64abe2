import ./helpers { marks }

test "each printed character is read as its own symbol, in either case" {
  symbol = each(0..radix)
  char = Char(printed(symbol))
  expect mark_of(char) == :symbol(symbol)
  expect mark_of(char.lower_ascii()) == :symbol(symbol)
}

test "a look-alike is read as the character that it resembles" {
  expect marks("OILZSBU") == marks("011258V")
  expect marks("oilzsbu") == marks("011258V")
}

test "every letter and digit stands for a symbol" {
  expect marks("0123456789ABCDEFGHIJKLMNOPQRSTUVWXYZ").all(mark => mark is :symbol(_))
}

test "a question mark is unreadable, and any other character is a stray" {
  expect marks("?#-é\u{0}😀") == [:unreadable, :stray, :stray, :stray, :stray, :stray]
}
