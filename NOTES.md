# Notes

## Rules that must always hold
1. My rows are split on the delimiter that I declared, and never on a guessed one.
2. A magnitude such as `<14.5` is accepted, and stays a limit. It never becomes a measurement.
3. An ensemble row passes only with no comparison magnitude, and with a check star.
4. A single-star row passes only if it identifies its comparison star.
5. Each row is judged by its own method, whatever the rows around it use.
6. Each problem is listed with the number of its line, and one bad row doesn't hide the next.
7. I'm never told that a report passed if it has an error, or a row that couldn't be checked.
8. Under every delimiter that's accepted, a limit such as `<14.5` can be written, and is kept as a
   limit.
9. A row whose CNAME contains ENSEMBLE passes only if it keeps the ensemble rules.
10. A row never passes with the variable as its comparison star, or as its ensemble's check star.
11. `--compare` never changes whether my report passes, or hides or alters a problem that's listed
    without it.
12. Fewer than half of a series' rows are ever called outliers.
13. A row's check value is only compared with those of its own method, comparison star and check
    star.
14. `--range` only adds its own lines. It never changes another line, or whether my report passes.
15. A range's brightest is never fainter than its faintest, and each comes from the line that it
    names.
16. A # line that seems to hold a row, by the rule in README.md, always gets a warning, under every
    accepted delimiter.
17. A limit never changes a range's brightest, faintest or span, and is never shown without its `<`.
18. A row whose CNAME is ENSEMBLE never passes with a KNAME that contains ENSEMBLE.

## Other rules
- Keywords, filter codes and `na` may be in any case, and spaces around a field or value are ignored.
- There's no quoting: a delimiter inside NOTES, or at the end of a row, makes an extra field.
- A parameter's name comes right after a # in the first column. `# DELIM=;` is a comment.
- An unknown parameter gets its warning if its name begins with an ASCII letter, and has only ASCII
  letters, digits, `_` and `-`. Others, such as `#2+2=4` and `#air mass=1.5`, are plain comments.
- #DELIM and #DATE govern the rows below them, even when they're late or repeated.
- A delimiter can't be a space or #, or a character that magnitudes are written with: `<`, `.`, `+`,
  `-` or a digit. A tab has to be declared by the word `tab`. `|` is accepted.
- A header that a spreadsheet has padded, as in `#DATE=JD,,,,`, is an error.
- Without a valid #DELIM, each row is an error. Without a valid #DATE, dates go unchecked, and the
  report fails for its header.
- Without a valid #DELIM, no # line seems to hold a row. That includes a #DELIM line that a row has
  run into, which is an error and leaves no delimiter.
- A name, in NAME, FILT, CNAME, KNAME or CHART, is missing if it has no ASCII letter or digit, or is
  a placeholder: na, nan, nil, none, null, unknown, undefined, missing, INDEF or ENSEMBLE. Marks and
  spaces, as in `#N/A` or `N.A.`, don't make one a name.
- Nor is a spreadsheet's error a name. That's text with `Err:`, or with a # and a ! or ?.
- A CNAME that has ENSEMBLE along with anything else names no star. The rest of its row is judged,
  and worded for `--rows`, as a single-star row.
- A CNAME or KNAME that equals NAME names no star. The case of any letter, even a Greek one, is
  ignored, and bytes that aren't UTF-8 all count as the same letter.
- An ensemble's check star needs a magnitude as well as a name, since it confirms nothing without
  one.
- A single-star row only has to identify its comparison star, so lacking CMAG or a check star is a
  warning. So is a KNAME that equals CNAME, since two stars on a chart can share a label.
- CMAG and KMAG can't be fainter-than limits, since a star that wasn't seen can't be compared with.
- An empty field counts as `na`.
- A number is a plain decimal, with no exponent. A space may follow a limit's `<`.
- A Julian date has seven digits before the point, so a modified Julian date is an error.
- An EXCEL date is M/D/YYYY H:MM, with optional seconds and AM or PM, in UT. Minutes and seconds
  have two digits each.
- A date is in the future if it's more than an hour ahead of this computer's clock.
- The longest fields without a warning are NAME 30; CNAME, KNAME and CHART 20; MAG, CMAG and KMAG 8;
  AMASS 7; MERR 6; and GROUP 5.
- The summary counts a row as unreadable if it can't be split or its MAG is invalid. `--rows` shows
  only the problems of such a row. Any other row is a measurement or a limit, even if it has errors.
- Lines end with LF or CR LF, and a UTF-8 byte-order mark at the start of the input is ignored.
- If the output's reader leaves early, as `head` does, the program ends quietly with 141.
- If a report can't be read to its end, the exit code is 2, even if output was lost too.
- For `--compare`, times and MAGs are equal only if they're the same number to the last digit. Zeros
  at either end, a `+` and the sign of zero make no difference.
- For `--compare` and `--range`, names match byte for byte apart from the case of ASCII letters. So
  `α Ori` isn't `Α Ori`, and names that differ in bytes which aren't UTF-8 are kept apart.
- A CMAG or KMAG is a stand-in, and KNAME names no star or equals CNAME, just when the row's own
  warning says so. So 50.0004 gives no check value, though it rounds to 50.000.
- A repeat is left out of every series, even if its comparison or check star isn't that of the row
  that it repeats.
- What the header lacks is an error on the first row's line, so `--compare` and `--range` leave that
  row out.
- Unlike `--compare`, `--range` counts a row below an invalid #OBSCODE or #DATE, since the error
  isn't on the row's own line.
