# Notes

## Rules that must always hold
1. My rows are split on the delimiter that I declared, and never on a guessed one.
2. Under every delimiter that's accepted, a magnitude such as `<14.5` is accepted, and stays a limit.
   It never becomes a measurement, is never shown as one, and never changes a range's brightest,
   faintest or span.
3. A row whose CNAME contains ENSEMBLE passes only with no comparison magnitude, and with a check
   star, whose KNAME doesn't contain ENSEMBLE.
4. A single-star row passes only if it identifies its comparison star.
5. A row never passes with the variable as its comparison star, or as its ensemble's check star.
6. Each row is judged by its own method, whatever the rows around it use.
7. Each problem is listed with the number of its line, and one bad row doesn't hide the next.
8. I'm never told that a report passed if it has an error, or a row that couldn't be checked.
9. Under every delimiter that's accepted, a # line that seems to hold a row, by the rule in
   README.md, gets a warning.
10. `--compare` and `--range` only add their own lines, and the count of any warnings among them.
    They never change whether my report passes, or hide or alter anything else that's printed.
11. A row's check value is only compared with those of its own method, comparison star and check
    star.
12. Fewer than half of a series' rows are ever called outliers.
13. A range's brightest is never fainter than its faintest, and each comes from the line that it
    names.

## Other rules
### Lines and the header
- Lines end with LF or CR LF, and a UTF-8 byte-order mark at the start of the input is ignored.
- Keywords, filter codes and `na` may be in any case. Spaces and tabs around a field or a value are
  ignored.
- Any other padding is part of a parameter's value. So `#DATE=JD,,,,` is an error, while #SOFTWARE,
  which may be any text, still passes.
- A parameter's name comes right after a # in the first column. `# DELIM=;` is a comment.
- An unknown parameter gets its warning if its name begins with an ASCII letter, and has only ASCII
  letters, digits, `_` and `-`. Others, such as `#2+2=4` and `#air mass=1.5`, are plain comments.
- What the header lacks is an error on the first row's line, so `--compare` and `--range` leave that
  row out.
- Without a valid #DELIM, each row is an error, and no # line seems to hold a row. That includes a
  #DELIM line that a row has run into, which is an error and leaves no delimiter.
- Without a valid #DATE, dates go unchecked, and the report fails for its header.

### Fields
- There's no quoting: a delimiter inside NOTES, or at the end of a row, makes an extra field.
- An empty field counts as `na`.
- A number is a plain decimal, with no exponent. A space may follow a limit's `<`. Only MAG can be a
  limit.
- A name, in NAME, FILT, CNAME, KNAME or CHART, is missing if it has no ASCII letter or digit, or is
  a placeholder: na, nan, nil, none, null, unknown, undefined, missing, INDEF or ENSEMBLE. Marks and
  spaces, as in `#N/A` or `N.A.`, don't make one a name. Nor is a spreadsheet's error a name, which
  is text with `Err:`, or with a # and a ! or ?.
- A row whose CNAME has ENSEMBLE along with anything else is worded for `--rows` as a single-star row.
- When CNAME or KNAME is matched with NAME, the case of any letter, even a Greek one, is ignored, and
  bytes that aren't UTF-8 all count as the same letter.
- A Julian date has seven digits before the point, so a modified Julian date is an error.
- An EXCEL date is M/D/YYYY H:MM, with optional seconds and AM or PM, in UT. Minutes and seconds
  have two digits each.
- A date is in the future if it's more than an hour ahead of this computer's clock.
- The longest fields without a warning are NAME 30; CNAME, KNAME and CHART 20; MAG, CMAG and KMAG 8;
  AMASS 7; MERR 6; and GROUP 5.

### The summary and the exit code
- The summary counts a row as unreadable if it can't be split or its MAG is invalid. `--rows` shows
  only the problems of such a row. Any other row is a measurement or a limit, even if it has errors.
- If a report can't be read to its end, the exit code is 2, even if output was lost too.

### `--compare` and `--range`
- Names match byte for byte apart from the case of ASCII letters. So `α Ori` isn't `Α Ori`, and names
  that differ in bytes which aren't UTF-8 are kept apart.
- For `--compare`, times and MAGs are equal only if they're the same number to the last digit. Zeros
  at either end, a `+` and the sign of zero make no difference.
- A CMAG or KMAG is a stand-in, and KNAME names no star or equals CNAME, just when the row's own
  warning says so. So 50.0004 gives no check value, though it rounds to 50.000.
