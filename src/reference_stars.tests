import ./helpers { described, row_of, severities }
import ./options/compare/check_values { check_value }
import ./problem { Severity }

fn problems_in(line: Str) -> List<Problem> { problems(Row.split(line, ',')) }

// `stars` is CNAME, CMAG, KNAME and KMAG.
fn star_severities(stars: Str, mtype: Str = "STD", variable: Str = "SS CYG") -> List<Severity> {
  severities(problems_in(row_of(name: variable, mtype: mtype, stars: stars)))
}

test "an ensemble row passes with a check star and no comparison magnitude" {
  expect star_severities("{each("ENSEMBLE", " Ensemble ")},{each("na", "NA", "")},110,11.090")
    .is_empty()
}

test "an ensemble row can't have a comparison magnitude" {
  expect star_severities("ENSEMBLE,{each("10.593", "0", "x")},110,11.090") == [:error]
}

test "an ensemble row needs its check star's name and magnitude" {
  expect star_severities("ENSEMBLE,na,{each("na", "", "N/A", "--", "\u{a0}", "ENSEMBLE")},11.090")
    == [:error]
  expect star_severities("ENSEMBLE,na,110,{each("na", "", "nan", "<11.0")}") == [:error]
  expect star_severities("ENSEMBLE,10.593,na,na") == [:error, :error, :error]
}

test "a single-star row passes with its comparison star" {
  expect star_severities("{each("105", "000-BCP-306")},{each("10.593", "-7.2")},110,11.090")
    .is_empty()
}

test "a single-star row must identify its comparison star" {
  expect star_severities("{each("na", "NA", "", "None", "?")},{each("10.593", "na")},110,11.090")
    == [:error]
}

test "a placeholder names neither a comparison star nor a check star" {
  name = each("na", "N/A", "NaN", "none", "NULL")
  expect star_severities("{name},10.593,110,11.090") == [:error]
  expect star_severities("ENSEMBLE,na,{name},11.090") == [:error]
  expect star_severities("105,10.593,{name},11.090") == [:warning]
}

test "marks around a placeholder don't make it a star's name" {
  name = each("#N/A", `"na"`, "<NA>", "-nan", "(null)", "na\u{a0}", `"ENSEMBLE"`, "ENSEMBLE\u{a0}")
  expect star_severities("{name},10.593,110,11.090") == [:error]
  expect star_severities("ENSEMBLE,na,{name},11.090") == [:error]
}

test "a spreadsheet's error, or another way to say none, isn't a star's name" {
  name = each("#REF!", "#VALUE!", "#NAME?", "Err:502", "N.A.", "unknown")
  expect star_severities("{name},10.593,110,11.090") == [:error]
  expect star_severities("ENSEMBLE,na,{name},11.090") == [:error]
}

test "no marks, wherever they are, make a placeholder a star's name" (insertions: List<(u8, u8)>) {
  words = "na NaN nil None NULL Unknown undefined missing INDEF ENSEMBLE".words().list()
  marks = "./\\-_ #*?!:<>()[]'\"\u{a0}\u{2013}".char_list()
  var chars = words[each(0..words.size)].char_list()
  for (at, mark) in insertions {
    chars.insert(Int(at) % (chars.size + 1), marks[Int(mark) % marks.size])
  }

  name = chars.map(char => "{char}").join("")
  expect star_severities("{name},10.593,110,11.090") == [:error]
  expect star_severities("ENSEMBLE,na,{name},11.090") == [:error]
}

test "no spreadsheet's error, in any language, is a star's name" (letters: List<u8>) {
  code = letters.map(letter => "{Char('A' + letter % 26)}").join("")
  name = each("#{code}!", "#{code}?", "#{code}/0!", "\"#{code}!\"", "Err:5{letters.size}")
  expect star_severities("{name},10.593,110,11.090") == [:error]
  expect star_severities("ENSEMBLE,na,{name},11.090") == [:error]
}

test "every star that's named by a label or a catalog's number is accepted" (number: u16) {
  prefix = each("", "#", "C", "#C", "NA ", "HD ", "BD+43 ", "V", "000-BCP-", "TYC 3196-")
  expect star_severities("{prefix}{number},10.593,A,11.090").is_empty()
  expect star_severities("ENSEMBLE,na,{prefix}{number},11.090").is_empty()
}

test "a name may have marks around it, or a placeholder inside it" {
  name = each("#1", "A", "[HH95] SS Cyg-2", "NA 1", "Nanto", "α Lyr")
  expect star_severities("{name},10.593,110,11.090").is_empty()
  expect star_severities("ENSEMBLE,na,{name},11.090").is_empty()
}

test "ENSEMBLE with anything around it never passes for a comparison star" {
  word = each("ENSEMBLE", "ensemble", "eNsEmBlE")
  extra = each("5", "s", " of 5 ", "_", "é")
  name = each(word + extra, extra + word, extra + word + extra, word + word)
  expect star_severities("{name},{each("10.593", "na")},110,11.090") == [:error]
}

test "a near miss of ENSEMBLE is otherwise judged like any CNAME that names no star" {
  rest = "{each("10.593", "na", "x")},{each("110", "na")},{each("11.090", "na", "x")}"
  magnitude_type = each("STD", "DIF")
  expect star_severities("ENSEMBLE 5,{rest}", magnitude_type)
    == star_severities("na,{rest}", magnitude_type)
}

test "a KNAME with anything around ENSEMBLE is treated and worded as the word alone is" {
  word = each("ENSEMBLE", "ensemble", "eNsEmBlE")
  extra = each("5", "s", "of 5", "_", "é")
  name = each(word + extra, extra + word, extra + word + extra, word + word)
  stars = "{each("ENSEMBLE,na", "105,10.593")},KNAME,{each("11.090", "na")}"
  for variable in ["SS CYG", name[..]] {
    line = row_of(name: variable, stars: stars)
    (near, alone) = (line.replace("KNAME", name), line.replace("KNAME", "ENSEMBLE"))
    expect described(problems_in(near))
      == described(problems_in(alone)).map(it => it.replace("ENSEMBLE", name))
    expect check_value(Row.split(near, ',')) is none
  }
}

test "the variable counts as no star in each role, and any other star as one" {
  spellings = [["SS CYG", " ss Cyg "], ["SS CYG B"], ["105"], ["α Ori", "Α ORI"], ["β Ori"]]
  (first, second) = (each(0..spellings.size), each(0..spellings.size))
  magnitude = each("11.090", "na")
  for variable in spellings[first] {
    for name in spellings[second] {
      stand_in = if first == second { "na" } else { "107" }
      for stars in [
        "?,{magnitude},110,11.090",
        "ENSEMBLE,na,?,{magnitude}",
        "106,10.5,?,{magnitude}",
      ] {
        expect star_severities(stars.replace("?", name), variable: variable)
          == star_severities(stars.replace("?", stand_in))
      }
    }
  }
}

test "one name for all three stars gets the messages that fit it best" {
  (name, for_comparison, for_check) = each(
    ("U GEM", `"U GEM" is the variable star itself`, `"U GEM" is the variable star itself`),
    (
      "ENSEMBLE 5",
      `must be the word ENSEMBLE alone, not "ENSEMBLE 5"`,
      "names no check star, so nothing confirms this magnitude",
    ),
    (
      "nan",
      `must name the comparison star or say ENSEMBLE, not "nan"`,
      "names no check star, so nothing confirms this magnitude",
    ),
  )
  line = row_of(name: name, stars: "{name},10.593,{name},11.090")
  expect described(problems_in(line))
    == ["error: CNAME {for_comparison}", "warning: KNAME {for_check}"]
}

test "the rest of a single-star row's doubts are warnings" {
  stars = each("105,na,110,11.090", "105,10.593,na,na", "105,10.593,110,na", "105,10.5,105,10.5")
  expect star_severities(stars) == [:warning]
}

test "the magnitudes of comparison and check stars are plain numbers" {
  expect star_severities(each("105,<10.5,110,11.0", "105,10.5,110,<11.0", "105,x,110,11.0"))
    == [:error]
}

test "a star's magnitude is doubted just when it's more than 50 from zero" (drawn: u32) {
  thousandths = each(Int(drawn), 0, 49_999, 50_000, 50_001)
  text = "{each("", "+", "-")}{thousandths / 1000}.{(thousandths % 1000).zero_pad(3)}"
  stars = each("105,{text},110,11.090", "105,10.593,110,{text}", "ENSEMBLE,na,110,{text}")
  expect star_severities(stars) == if thousandths > 50_000 { [:warning] } else { [] }
  expect star_severities("ENSEMBLE,{text},110,11.090") == [:error]
}

test "a differential magnitude suits only a single comparison star" {
  expect star_severities("105,10.593,110,11.090", "DIF").is_empty()
  expect star_severities("ENSEMBLE,na,110,11.090", "DIF") == [:warning]
}

test "the doubts are found in any case" {
  expect star_severities("hd 1,10.5,HD 1,10.5") == [:warning]
  expect star_severities("ensemble,na,110,11.090", "dif") == [:warning]
}
