import ./helpers { tokenize }

test "each printed character is read as its own symbol, in either case" {
  symbol = each(0..radix)
  char = Char(printed(symbol))
  expect token_of(char) == :symbol(symbol)
  expect token_of(char.lower_ascii()) == :symbol(symbol)
}

test "a look-alike is read as the character that it resembles" {
  expect tokenize("OILZSBU") == tokenize("011258V")
  expect tokenize("oilzsbu") == tokenize("011258V")
}

test "every letter and digit stands for a symbol" {
  expect tokenize("0123456789ABCDEFGHIJKLMNOPQRSTUVWXYZ").all(token => token is :symbol(_))
}

test "a question mark is unreadable, and any other character is a stray" {
  expect tokenize("?#-é\u{0}😀") == [:unreadable, :stray, :stray, :stray, :stray, :stray]
}
