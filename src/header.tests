import ./helpers { described, severities }

fn problems_at_top(text: Str) -> List<Problem> {
  var header = Header()
  header.read_line(text, is_among_rows: false)
}

test "valid parameters are accepted in any case" {
  line = each(
    "TYPE=Extended",
    "obscode=TST01",
    "SOFTWARE=a=b, 2",
    "DELIM = ; ",
    "DELIM==",
    "DATE=hjd",
    "OBSTYPE=dslr",
  )
  expect problems_at_top(line).is_empty()
}

test "invalid values are errors" {
  line = each(
    "TYPE=Visual",
    "OBSCODE=",
    "OBSCODE=A B",
    "SOFTWARE= ",
    "DELIM=\t",
    "DELIM=#",
    "DATE=MJD",
    "OBSTYPE=eye",
  )
  expect severities(problems_at_top(line)) == [:error]
}

test "a character that magnitudes are written with is refused as a delimiter" {
  for char in "<.+-0123456789".chars {
    expect described(problems_at_top("DELIM= {char} "))
      == ["error: #DELIM can't be \"{char}\", since magnitudes are written with it"]
  }
}

test "comments declare nothing" {
  var header = Header()
  comment = each("", "NAME,DATE,MAG", " DELIM=;", "zero point=21.3", "=====")
  expect header.read_line(comment, is_among_rows: false).is_empty()
  expect header == Header()
}

expect described(problems_at_top("OBSTYP=DSLR"))
  == [`warning: "OBSTYP" isn't a known parameter, so the line is taken as a comment`]

const ascii_letters = "ABCDEFGHIJKLMNOPQRSTUVWXYZabcdefghijklmnopqrstuvwxyz"
const name_chars = ascii_letters + "0123456789_-"

test "a parameter with a stray character after its first letter is never passed over in silence" {
  key = each(Parameter.all).key
  at = each(1..=key.size)
  for char in name_chars.chars {
    name = "{key[..at]}{char}{key[at..]}"
    expect described(problems_at_top("{name}=1"))
      == ["warning: \"{name}\" isn't a known parameter, so the line is taken as a comment"]
  }
}

test "each character is tried at the start of an unknown name, and inside it" {
  for code in 0..256 {
    char = "{Char(u8(code))}"
    if char == "=" { continue }
    expect problems_at_top("{char}x =1").size == Int(ascii_letters.contains(char))
    expect problems_at_top("x{char}x =1").size == Int(name_chars.contains(char))
  }
}

test "every parameter but OBSTYPE is required" {
  var header = Header()
  expect header.missing_parameters().size == 5
  for line in ["TYPE=EXTENDED", "OBSCODE=A", "SOFTWARE=B", "DATE=JD"] {
    _ = header.read_line(line, is_among_rows: false)
  }

  expect described(header.missing_parameters())
    == ["error: a #DELIM= line is needed before the first row"]
}

test "only OBSCODE and DATE belong among the rows" {
  var header = Header()
  expect header.read_line(each("OBSCODE=B", "DATE=EXCEL"), is_among_rows: true).is_empty()
  expect severities(header.read_line("OBSTYPE=PEP", is_among_rows: true)) == [:warning]
}

test "the latest delimiter holds, and a refused one leaves none" {
  var header = Header()
  _ = header.read_line("DELIM=,", is_among_rows: false)
  expect severities(header.read_line("DELIM=;", is_among_rows: false)) == [:warning]
  expect header.delimiter == ';'
  _ = header.read_line("DELIM=;;", is_among_rows: false)
  expect header.delimiter is none
}

test "a parameter that can't change is a warning if it's late or repeated" {
  line = each("TYPE=EXTENDED", "SOFTWARE=A", "DELIM=,", "OBSTYPE=CCD")
  doubt = "warning: #{line.cut('=').0} should be given once, before the first row"
  var late = Header(), repeated = Header()
  expect described(late.read_line(line, is_among_rows: true)) == [doubt]
  expect repeated.read_line(line, is_among_rows: false).is_empty()
  expect described(repeated.read_line(line, is_among_rows: false)) == [doubt]
}

test "the latest observer code holds, and a refused one leaves none" {
  var header = Header()
  expect header.observer is none
  _ = header.read_line("OBSCODE=TST01", is_among_rows: false)
  _ = header.read_line("obscode = tst02 ", is_among_rows: true)
  expect header.observer == "tst02"
  _ = header.read_line(each("OBSCODE=", "OBSCODE=A B"), is_among_rows: true)
  expect header.observer is none
}
