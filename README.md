# starcheck

Checks a variable star report in the AAVSO Extended File Format before you submit it, and lists its
problems by line.

    $ stet build -o tmp/starcheck
    $ tmp/starcheck examples/report.txt
    line 10: error: CMAG must be na in an ensemble row, not "10.593"
    line 11: warning: KNAME names no check star, so nothing confirms this magnitude
    4 rows: 3 measurements, 1 fainter-than limit
    Failed: 1 error, 1 warning

With no file, or `-`, it reads standard input. `--rows` also prints how each row was understood:

    line 9: "U GEM" was fainter than 14.5, compared with an ensemble

It exits with 0 if the report passed, even with warnings, with 1 if it has errors, and with 2 if it
can't be read or the command line is wrong. If its output can't be written, it says so on standard
error and exits with 101, whether or not the report passed.

## What it checks
A row has 15 fields: NAME, DATE, MAG, MERR, FILT, TRANS, MTYPE, CNAME, CMAG, KNAME, KMAG, AMASS,
GROUP, CHART and NOTES. CNAME and CMAG are the comparison star's, and KNAME and KMAG the check star's.
A CNAME or KNAME that equals NAME, or a KNAME that contains ENSEMBLE, counts as naming no star. Case
is ignored in both.

| Part | Errors | Warnings |
|-|-|-|
| Header | #TYPE, #OBSCODE, #SOFTWARE, #DELIM or #DATE is missing or invalid; #OBSTYPE isn't CCD, DSLR or PEP | An unknown parameter; a late or repeated one, except #OBSCODE and #DATE |
| Rows | There are none; a row doesn't have 15 fields when split on #DELIM, which is `comma`, `tab` or a visible character other than `#`, `<`, `.`, `+`, `-` or a digit | A field is too long; an optional one is empty instead of `na`; a # line seems to hold a row |
| MAG | It isn't a number, or `<` and a number | It has no decimal point, or is outside -5 to 25 |
| Ensemble row (CNAME is ENSEMBLE) | It has a CMAG; KNAME names no star; KMAG isn't a number | MTYPE is DIF; KMAG is outside -50 to 50, like the 99.999 of a failed measurement |
| Single-star row | CNAME names no star, or contains ENSEMBLE, as `ENSEMBLE 5` does; CMAG or KMAG isn't a number or `na` | CMAG, KNAME or KMAG is missing; KNAME equals CNAME; CMAG or KMAG is outside -50 to 50 |
| DATE | It doesn't fit #DATE, which is JD, HJD or EXCEL | It's in the future or before 1900, or has no fraction of a day |
| Other fields | NAME or FILT is missing; TRANS isn't YES or NO; MTYPE isn't STD, DIF or ABS; MERR or AMASS isn't a number or `na`; MERR is negative | An unknown filter, or O without NOTES; ABS; MERR is 0 or above 1; AMASS is outside 1 to 40; CHART is missing |
| Any line | ASCII control characters other than tab, as in UTF-16 | It's blank, or isn't ASCII |

## Rows that are lost in a # line
A line that begins with # is never checked as a row. That hides an observation if its NAME is a
spreadsheet's `#N/A` or `#REF!`, or if it has run into the headings or a parameter for want of a line
break. So a # line is split on the declared delimiter too, and gets one of these after its other
problems:

    line 7: warning: the line looks like a row whose NAME is "#N/A", but its # makes it a comment
    line 8: warning: the line seems to hold a row, but its # keeps that from being checked

The first is for a line of exactly 15 fields that has a digit, and whose first field names no star.
Any other line gets the second if it has ten or more fields, with a digit after the first field.

The exception is a line of exactly 15 fields whose first has no `=`, which is taken for a row that
you commented out on purpose. **So a whole row whose NAME is `#NV` still looks deliberate,** and gets
no warning. So does a whole row that has run into a comment such as `# clouds`, and a `#REF!` row
without NOTES under `#DELIM=!`. A line above #DELIM isn't split, so a row that has run into one isn't
found either.

## Comparing the rows
`--compare` also finds rows that were pasted in twice, and frames in which the check star jumped. It
only adds warnings, so it never changes whether the report passes. They come after the other
problems, by line, and are followed by a line for each series of two or more rows:

    line 8: warning: the check star is 1.298 fainter than usual in the series from line 6
    line 11: warning: the row repeats line 8
    line 12: warning: MAG "<14.5" conflicts with "14.5" on line 7
    series from line 6: "SS CYG" in "V", check star "110" against "105": 6 rows, median 0.502, scatter 0.004

- **Which rows.** A row takes part, even a limit, if its line has no error and the latest #OBSCODE
  and #DATE are valid. Observer codes, names and filters match ignoring the case of ASCII letters.
- **Repeats.** Rows with the same observer, NAME, FILT, #DATE format and time are one observation. A
  row *repeats* the first of them that has its MAG, or else *conflicts* with the first of all. `11.2`
  is the same as `11.20`, but a limit is never the same as a measurement.
- **Check values.** An ensemble row's is KMAG, and a single-star row's is KMAG minus CMAG. Each is
  first rounded to three decimals, with halves away from zero. A row has none if a magnitude that
  it needs is missing or outside -50 to 50, or if KNAME names no star or equals CNAME.
- **Series.** The rows that have a check value and the same observer, NAME, FILT, CNAME and KNAME
  are a series, leaving out repeats. Its *median* is the middle check value, and its *scatter* is
  the middle distance from that. Of two middle values, the higher is taken.
- **Outliers.** A row gets a warning if it's more than 0.100 from the median, and also more than
  five times the scatter. A scatter above 0.100 gets one on the series' first line.

**A check star that's wrong all night isn't noticed,** since it's only compared with itself. If it's
wrong in most of the frames, the good ones may be called the outliers.

The option keeps what it needs of each row in memory. A million rows take 2 or 3 seconds, and up
to about 700 MB.

## Each star's range
`--range` prints a line for each star and filter, in which a mistyped MAG stands out. The lines come
in the order of their first rows, just before the summary. It works with or without `--rows` and
`--compare`, and changes no other line, nor whether the report passes.

    range of "SS CYG" in "V": 300 rows, brightest 1.235 on line 106, faintest 11.480 on line 12, span 10.245
    range of "U GEM" in "V": 2 rows, brightest 14.100 on line 306, faintest 14.300 on line 308, span 0.200; also 1 limit, from <13.000 on line 307 to <13.000 on line 307
    range of "Z CAM" in "V": no measurements; 2 limits, from <13.500 on line 310 to <14.500 on line 309

- **Which rows.** A row counts unless its line has an error, or it's warned that its MAG is outside
  -5 to 25. A repeated row counts each time. Where no row counts, there's no line.
- **Stars and filters.** Rows go together if their NAME and FILT match, ignoring the case of ASCII
  letters, whatever their observer, method or MTYPE. The names are as the first of them wrote them.
- **Figures.** Each MAG is first rounded to three decimals, with halves away from zero. The
  *brightest* is the lowest, the *faintest* is the highest, and the *span* is their difference. Of
  equal ones, the first line is named.
- **Limits.** The count of rows, the brightest, the faintest and the span come from measurements
  alone. Any limits follow, with their count, and their lowest and highest. They count, round and tie
  by the same rules, and a limit that's a line's first row still gives it its names and its place.

A million rows take 1 or 2 seconds. The option's memory grows only with the number of stars and
filters, by about 250 bytes for each line that it prints.

## What's left out
This isn't AAVSO's own validator, and a report that passes may still be refused.
- The format's details were written from memory, without AAVSO's document. The filter codes and
  field lengths may be out of date, so breaking either is only a warning. `|` is accepted as a
  delimiter, though AAVSO may reserve it for use inside NOTES.
- Nothing is looked up, so star names, AUIDs, observer codes and charts needn't exist.
- Only the placeholders that NOTES.md lists are refused, so `TBD`, `0`, `-999` and a German
  spreadsheet's `#NV` pass as names.
- A row that's lost in a # line is a comment, as the format says, or part of a parameter. Its warning
  doesn't fail the report, so that observation is left out unless you mend it.
- A misspelling of ENSEMBLE, such as `ENSAMBLE`, is taken as one star's name, so its row escapes the
  ensemble rules.
- The variable is only known by how NAME spells it. As a comparison or check star, `SS  CYG` or its
  AUID passes for another star than `SS CYG`, and `u Her` is taken for `U Her`.
- The photometry isn't recomputed, and a check star isn't compared with its catalog magnitude.
- Rows are only checked against each other under `--compare`, and never for what a GROUP holds.
  `--range` shows a wide span, but doesn't warn of it.
- `--compare` doesn't look at CHART, so two stars that have one label on different charts are taken
  for the same. Nor does it split a series by night, or match a time in JD with one in HJD or EXCEL.
- Structure inside NOTES isn't read, and the lengths of DATE, NOTES and header values aren't checked.
- AAVSO's Visual and Exoplanet formats aren't covered.

## What's proved, and what's tested
These rules are proved for every report and with any options, provided that the program gets to the
end. It may not if it's stopped, runs out of memory or can't print. That `--compare` and `--range`
never crash it, with exit code 101, is only tested.

A line that begins with # is never a row in these rules, even if it was meant as one. So a report
can pass with such an observation left out.

- **Errors.** A line gets an error exactly when the table's Errors column says so. So a good row gets
  none, whether its MAG is a measurement or a limit. The placeholders that NOTES.md lists, such as
  `nan`, `N.A.` and `#REF!`, never pass for a star that the row has to name. Other ones may.
- **The delimiter.** A row is split on the character that the latest #DELIM line wrote or named.
  There's none before that line, and no other line changes it. #DATE governs dates in the same way.
- **Limits.** If a row can be split and its MAG is `<` and a number, it's read, counted and worded
  for `--rows` as a limit, digit for digit, and never as a measurement, even if the row has errors.
- **Methods.** A row is judged, and worded for `--rows`, by the method that its own CNAME gives.
  Apart from what `--compare` adds, its errors and warnings don't depend on the rows above it,
  except that the first row is also told what the header lacks. A row whose CNAME contains ENSEMBLE,
  ignoring case, passes only if it keeps the ensemble rules, and never with a KNAME that contains
  ENSEMBLE.
- **The variable.** A row never passes if its comparison star, or its ensemble's check star, has the
  variable's NAME, ignoring case.
- **Lost rows.** Under any delimiter, a # line gets a warning as its last problem if it has ten or
  more fields and a digit after the first, unless it has exactly 15 and the first has no `=`.
- **Line numbers.** Every problem that's found in a line by itself is printed, with that line's
  number.
- **The terminal.** No problem's message holds an ASCII control character, such as an escape,
  whatever the report says.
- **The verdict.** A report passes only if its header is whole and valid, it has a row, every row's
  magnitude was read, and no line got an error. It only fails for an error, and never for a warning.
  The last line begins with "Passed" exactly when it passes. The exit code is 0 for a pass, 1 for a
  failure, and 2 if the report can't be read. But a pass or a failure only gets its code if the
  system says that all the output was written. If not, the code is 101, or 141 for a closed pipe.
- **`--compare`.** All that it finds is a warning, so it can't change the verdict. A line with an
  error takes no part. A series never mixes rows with different CNAMEs or KNAMEs, and so never mixes
  methods. Fewer than half of a series' rows are outliers. Given a series' check values, its median
  and scatter are worked out as described above.
- **`--range`.** It can't change the verdict or hide a line's problem. A line with an error doesn't
  count. A limit never changes a range's count of rows, brightest, faintest or span, and is never
  shown without its `<`. The brightest is never a higher number than the faintest, and the span is
  their difference. Each is the rounded MAG of the measurement on the line that it names. The lowest
  and highest limits are in order too, and come from limits in the same way. All four come from rows
  of one star and filter.

Where the proofs stop, these are only tested:
- What counts as a number and as a date, which the proofs take as given. Both are compared with
  plain models.
- That no accepted delimiter takes a limit apart. Each one is tried.
- Reading the input and handing each of its lines to the checker, and reading the command line.
- Which other doubts get a warning, including a row of 15 fields whose NAME is `#N/A`. Also which
  warning a lost row gets, and that a plain comment gets none.
- How a problem is worded, including its "error" or "warning" label.
- That lost output gets its message, and that a closed pipe gets none.
- Printing the summary's counts and the problems at the end of a report.
- That a report's text can't control the terminal through `--rows` or the line of a series or a
  range, or by a control or a direction mark outside ASCII, and that a message cuts long text short.
- The rest of `--compare`: that every row which should take part does, finding repeats and conflicts,
  working out check values, keeping observers, variables and filters apart, which rows are named as
  outliers, and the lines that are printed, with their figures and order. Its whole output is
  compared with a plain model's.
- The rest of `--range`: that every other line stays exactly as it is, that the right rows count, and
  that none of them is brighter or fainter than the ends. Also the rounding, which line is named in
  a tie, and that each range is printed, in order, with the right names and counts. Its whole
  output is compared with a plain model's too.

The tests also compare generated reports with a simple model, damage reports at random, and run
200,000 rows through the built program, or a million with `--compare` or `--range`. No rule relies on
a check at run time.
