expect parse(",") == ',' and parse(";") == ';' and parse("|") == '|' and parse("!") == '!'
expect parse("comma") == ',' and parse("COMMA") == ',' and parse("Tab") == '\t'

test "other delimiters are refused" {
  expect parse(each("", " ", "#", "\t", ",,", "semicolon", "é", "\u{7f}")) is none
}
