test parse {
  ","     => :accepted(',')
  ";"     => :accepted(';')
  "|"     => :accepted('|')
  "!"     => :accepted('!')
  "comma" => :accepted(',')
  "COMMA" => :accepted(',')
  "Tab"   => :accepted('\t')
}

test "other delimiters are refused" {
  expect parse(each("", " ", "#", "\t", ",,", "semicolon", "é", "\u{7f}")) is :invalid
}
