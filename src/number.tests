// The proofs take parse's word for what a number is, so it's compared with a plain grammar here.
fn is_decimal(text: Str) -> Bool {
  unsigned = if text.starts_with("+") or text.starts_with("-") { text[1..] } else { text }
  unsigned.bytes.all(byte => byte is '0'..='9' | '.')
    and unsigned.bytes.any(byte => byte is '0'..='9')
    and unsigned.count(".") <= 1
}

test "a short text is a number exactly when it's a plain decimal" {
  symbols = ["0", "7", ".", "+", "-", "e", "<", " "]
  var texts: List<Text> = [""]
  for _ in 0..5 {
    texts = texts.flat_map(text => symbols.map(symbol => "{text}{symbol}"))
    expect texts.filter(text => (parse(text) is not none) != is_decimal(text)) == []
  }
}

test "a decimal is read as its value" (thousandths: u32) {
  text = "{thousandths / 1000}.{(thousandths % 1000).zero_pad(3)}"
  expect parse(text) == F64(thousandths) / 1000.0
  expect parse("-{text}") == -F64(thousandths) / 1000.0
}

test "a number may have any count of digits, if an F64 can hold it" {
  expect parse("{"0".repeat(400)}14.5{"0".repeat(400)}") == 14.5
  expect parse("9".repeat(400)) is none
}

test "short numbers have the same canonical text exactly when they're equal" {
  symbols = ["0", "1", ".", "+", "-"]
  var texts: List<Text> = [""], numbers = List<Text>()
  for _ in 0..4 {
    texts = texts.flat_map(text => symbols.map(symbol => "{text}{symbol}"))
    numbers += texts.filter(text => is_decimal(text))
  }

  for a in numbers {
    expect numbers.filter(b => (canonical(a) == canonical(b)) != (parse(a) == parse(b))) == []
  }
}

expect canonical("2460702.12000000000000000001") != canonical("2460702.12")

test rounded {
  "11.1004"                    => 11.100
  "11.1005"                    => 11.101
  "11.10049999999999999999999" => 11.100
  "-7.0005"                    => -7.001
  "-.0004"                     => 0.000
  "+9.9995"                    => 10.000
  "000000000000000000000012."  => 12.000
}

test "every half is rounded away from zero" (thousandths: u16) {
  below = Thousandths.units(Int(thousandths))
  expect rounded("{below}5") == below + 0.001 and rounded("-{below}5") == -below - 0.001
  expect rounded("{below}49") == below and rounded("-{below}49") == -below
}
