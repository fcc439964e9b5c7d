# starcheck

starcheck is a command for amateur astronomers who measure variable stars. It reads a report in the
AAVSO Extended File Format and lists its problems by line, so that you can mend them before you
submit it. It isn't AAVSO's own validator, so a report that passes may still be refused.

## Checking a report
Build the program once, from this folder:

    $ stet build -o tmp/starcheck

This report is in examples/report.txt:

    #TYPE=EXTENDED
    #OBSCODE=TST01
    #SOFTWARE=Example 1.0
    #DELIM=;
    #DATE=JD
    #OBSTYPE=CCD
    #NAME;DATE;MAG;MERR;FILT;TRANS;MTYPE;CNAME;CMAG;KNAME;KMAG;AMASS;GROUP;CHART;NOTES
    SS CYG;2460702.1234;11.235;0.003;V;NO;STD;105;10.593;110;11.090;1.561;na;X16382L;moon, haze
    U GEM;2460702.2345;<14.5;na;V;NO;STD;ENSEMBLE;na;120;12.012;1.102;na;X16390A;na
    SS CYG;2460703.1234;11.301;0.004;V;NO;STD;ENSEMBLE;10.593;110;11.088;1.498;na;X16382L;na
    SS CYG;2460704.1234;11.412;0.004;V;NO;STD;105;10.601;na;na;1.475;na;X16382L;na

Give its name to the program:

    $ tmp/starcheck examples/report.txt
    line 10: error: CMAG must be na in an ensemble row, not "10.593"
    line 11: warning: KNAME names no check star, so nothing confirms this magnitude
    4 rows: 3 measurements, 1 fainter-than limit
    Failed: 1 error, 1 warning

An *error* fails the report. A *warning* is a doubt for you to settle, and the report can still pass.
Here line 10 gives a comparison magnitude though it was measured against an ensemble, and line 11 has
no check star. Line 9 is fine: `<14.5` is a *limit*, which says that the star was fainter than 14.5.

With no file, or with `-`, the program reads standard input. It has three options, which can be used
together, and which never change whether a report passes.

| Option | What it adds |
|-|-|
| `--rows` | It prints how each row was understood, as in `line 9: "U GEM" was fainter than 14.5, compared with an ensemble`. |
| `--compare` | It warns of rows that were pasted in twice, and of frames in which the check star jumped. |
| `--range` | It prints each star's brightest and faintest magnitude, where a mistyped one stands out. |

| Exit code | What it means |
|-|-|
| 0 | The report passed, perhaps with warnings. |
| 1 | The report has errors. |
| 2 | The report can't be read, or the command line is wrong. |
| 101 | The output can't be written, whether or not the report passed. Standard error says so. |
| 141 | The output's reader left early, as `head` does. There's no message. |

## What it checks
A row has 15 fields: NAME, DATE, MAG, MERR, FILT, TRANS, MTYPE, CNAME, CMAG, KNAME, KMAG, AMASS,
GROUP, CHART and NOTES. NAME and MAG are the variable star's name and magnitude. CNAME and CMAG are
those of the comparison star, from which MAG was derived, and KNAME and KMAG are those of the check
star, which confirms it. A row that was derived from a group of stars says ENSEMBLE for CNAME.

A CNAME or KNAME that equals NAME, or a KNAME that contains ENSEMBLE, counts as naming no star. Case
is ignored in both. [NOTES.md](NOTES.md) has the finer rules, such as what counts as a name or a date.

| Part | Errors | Warnings |
|-|-|-|
| Header | #TYPE, #OBSCODE, #SOFTWARE, #DELIM or #DATE is missing or invalid; #OBSTYPE isn't CCD, DSLR or PEP | An unknown parameter; a late or repeated one, except #OBSCODE and #DATE |
| Rows | There are none; a row doesn't have 15 fields when split on #DELIM, which is `comma`, `tab` or a visible ASCII character other than `#`, `<`, `.`, `+`, `-` or a digit | A field is too long; an optional one is empty instead of `na`; a # line seems to hold a row |
| MAG | It isn't a number, or `<` and a number | It has no decimal point, or is outside -5 to 25 |
| Ensemble row (CNAME is ENSEMBLE) | It has a CMAG; KNAME names no star; KMAG isn't a number | MTYPE is DIF; KMAG is outside -50 to 50, like the 99.999 of a failed measurement |
| Single-star row | CNAME names no star, or contains ENSEMBLE, as `ENSEMBLE 5` does; CMAG or KMAG isn't a number or `na` | CMAG, KNAME or KMAG is missing; KNAME equals CNAME; CMAG or KMAG is outside -50 to 50 |
| DATE | It doesn't fit #DATE, which is JD, HJD or EXCEL | It's in the future or before 1900, or has no fraction of a day |
| Other fields | NAME or FILT is missing; TRANS isn't YES or NO; MTYPE isn't STD, DIF or ABS; MERR or AMASS isn't a number or `na`; MERR is negative | An unknown filter, or O without NOTES; ABS; MERR is 0 or above 1; AMASS is outside 1 to 40; CHART is missing |
| Any line | ASCII control characters other than tab, as in UTF-16 | It's blank, or isn't ASCII |

### Rows that are lost in a # line
A line that begins with # is never checked as a row. That hides an observation if its NAME is a
spreadsheet's `#N/A` or `#REF!`, or if it has run into the headings or a parameter for want of a line
break. So a # line is split on the declared delimiter too, and gets one of these after its other
problems:

    line 7: warning: the line looks like a row whose NAME is "#N/A", but its # makes it a comment
    line 8: warning: the line seems to hold a row, but its # keeps that from being checked

The first is for a line of exactly 15 fields that has a digit, and whose first field names no star.
Any other line gets the second if it has ten or more fields, with a digit after the first field.

The exception is a line of exactly 15 fields whose first has no `=`, which is taken for a row that
you commented out on purpose.

## What's left out, and what it can miss
**Reading the report**
- The format's details were written from memory, without AAVSO's document. The filter codes and
  field lengths may be out of date, so breaking either is only a warning. `|` is accepted as a
  delimiter, though AAVSO may reserve it for use inside NOTES.
- AAVSO's Visual and Exoplanet formats aren't covered.
- A report that's saved over while it's being read can pass, even if both versions would fail.
- A header that's padded with tabs passes, and so does `#SOFTWARE=,,,,`.
- A date that has lost its time gets no warning if it's written `2460702.0000`.
- Structure inside NOTES isn't read, and the lengths of DATE, NOTES and header values aren't checked.

**Lost rows**
- A lost row's warning doesn't fail the report, so that observation is left out unless you mend it.
- Some lost rows look as if they were commented out on purpose, and get no warning. These are a whole
  row whose NAME is a German spreadsheet's `#NV`, a whole row that has run into a comment such as
  `# clouds`, and a `#REF!` row without NOTES under `#DELIM=!`.
- A line above #DELIM isn't split, so a row that has run into one isn't found.

**Stars**
- Nothing is looked up, so star names, AUIDs, observer codes and charts needn't exist.
- Only the placeholders that NOTES.md lists are refused, so `TBD`, `0`, `-999` and `#NV` pass as names.
- A misspelling of ENSEMBLE, such as `ENSAMBLE`, is taken as one star's name, so its row escapes the
  ensemble rules.
- The variable is only known by how NAME spells it. So quotes, a no-break space or a doubled space let
  it pass as its own comparison star or check star, and so does its AUID. On the other hand, `u Her`
  is taken for `U Her`.
- An ensemble row whose KMAG is 99.999 passes with a warning, though its check star wasn't measured.
- The photometry isn't recomputed, and a check star isn't compared with its catalog magnitude.

**Several rows together**
- Rows are only checked against each other under `--compare`, and never for what a GROUP holds.
- `--compare` doesn't notice a check star that's wrong all night, since it's only compared with
  itself. If it's wrong in most of the frames, the good ones may be called the outliers.
- `--compare` doesn't look at CHART, so two stars that have one label on different charts are taken
  for the same. Nor does it split a series by night, or match a time in JD with one in HJD or EXCEL.
- `--range` shows a wide span, but doesn't warn of it.
- A mistyped NAME gets a range of its own, where a mistyped MAG doesn't stand out.

## Comparing the rows
This report is in examples/night.txt. Without an option, it passes with no warning.

    #TYPE=EXTENDED
    #OBSCODE=TST01
    #SOFTWARE=Example 1.0
    #DELIM=,
    #DATE=JD
    SS CYG,2460702.1201,11.235,0.003,V,NO,STD,105,10.593,110,11.093,1.561,na,X16382L,na
    SS CYG,2460702.1202,1.241,0.003,V,NO,STD,105,10.593,110,11.089,1.560,na,X16382L,na
    SS CYG,2460702.1203,11.238,0.003,V,NO,STD,105,10.593,110,12.393,1.559,na,X16382L,na
    SS CYG,2460702.1204,11.244,0.003,V,NO,STD,105,10.593,110,11.095,1.558,na,X16382L,na
    SS CYG,2460702.1204,11.244,0.003,V,NO,STD,105,10.593,110,11.095,1.558,na,X16382L,na
    U GEM,2460702.2345,14.5,0.020,V,NO,STD,ENSEMBLE,na,120,12.012,1.102,na,X16390A,na
    U GEM,2460702.2345,<14.5,na,V,NO,STD,ENSEMBLE,na,120,12.012,1.102,na,X16390A,na
    Z CAM,2460702.3456,<13.5,na,V,NO,STD,ENSEMBLE,na,114,11.402,1.310,na,X16401C,na

`--compare` lists its warnings by line, after any other problems. Then it prints a line for each
series of two or more rows.

    $ tmp/starcheck --compare examples/night.txt
    line 8: warning: the check star is 1.298 fainter than usual in the series from line 6
    line 10: warning: the row repeats line 9
    line 12: warning: MAG "<14.5" conflicts with "14.5" on line 11
    series from line 6: "SS CYG" in "V", check star "110" against "105": 4 rows, median 0.502, scatter 0.006
    series from line 11: "U GEM" in "V", check star "120" against an ensemble: 2 rows, median 12.012, scatter 0.000
    8 rows: 6 measurements, 2 fainter-than limits
    Passed: 0 errors, 3 warnings

- **Which rows.** A row takes part, even a limit, if its line has no error and the latest #OBSCODE
  and #DATE are valid. Observer codes, names and filters match ignoring the case of ASCII letters.
- **Repeats.** Rows with the same observer, NAME, FILT, #DATE format and time are one observation. A
  row *repeats* the first of them that has its MAG, or else *conflicts* with the first of all. `11.2`
  is the same as `11.20`, but a limit is never the same as a measurement.
- **Check values.** An ensemble row's is KMAG, and a single-star row's is KMAG minus CMAG. Each is
  first rounded to three decimals, with halves away from zero. A row has none if a magnitude that
  it needs is missing or outside -50 to 50, or if KNAME names no star or equals CNAME.
- **Series.** The rows that have a check value and the same observer, NAME, FILT, CNAME and KNAME
  are a series, leaving out repeats. Its *median* is the middle check value, and its *scatter* is
  the middle distance from that. Of two middle values, the higher is taken.
- **Outliers.** A row gets a warning if it's more than 0.100 from the median, and also more than
  five times the scatter. A scatter above 0.100 gets one on the series' first line.

## Each star's range
`--range` prints a line for each star and filter, in the order of their first rows, just before the
summary. In the same report, it shows that line 7 has lost a digit.

    $ tmp/starcheck --range examples/night.txt
    range of "SS CYG" in "V": 5 rows, brightest 1.241 on line 7, faintest 11.244 on line 9, span 10.003
    range of "U GEM" in "V": 1 row, brightest 14.500 on line 11, faintest 14.500 on line 11, span 0.000; also 1 limit, from <14.500 on line 12 to <14.500 on line 12
    range of "Z CAM" in "V": no measurements; 1 limit, from <13.500 on line 13 to <13.500 on line 13
    8 rows: 6 measurements, 2 fainter-than limits
    Passed: 0 errors, 0 warnings

- **Which rows.** A row counts unless its line has an error, or it's warned that its MAG is outside
  -5 to 25. A repeated row counts each time, and so does one below an invalid #OBSCODE or #DATE. Where
  no row counts, there's no line.
- **Stars and filters.** Rows go together if their NAME and FILT match, ignoring the case of ASCII
  letters, whatever their observer, method or MTYPE. The names are as the first of them wrote them.
- **Figures.** Each MAG is first rounded to three decimals, with halves away from zero. The
  *brightest* is the lowest, the *faintest* is the highest, and the *span* is their difference. Of
  equal ones, the first line is named.
- **Limits.** The count of rows, the brightest, the faintest and the span come from measurements
  alone. Any limits follow, with their count, and their lowest and highest. They count, round and tie
  by the same rules, and a limit that's a line's first row still gives it its names and its place.

## Time and memory
A million rows take a few seconds, with or without the options. Without `--compare` and `--range`,
memory doesn't grow with the number of rows. `--compare` keeps something of each row, and `--range`
keeps something of each star and filter. Their memory also grows with the length of names, and that of
`--compare` with the length of observer codes. A million stars with 28-character names take about
765 MB with `--compare`, and up to about 320 MB with `--range`.

## What's proved
The compiler proves the rules in this section for every report, and with any options. They have two
conditions:
- The program has to get to the end. It may not if it's stopped, runs out of memory or can't print.
- A line that begins with # is never a row, even if it was meant as one. So a report can pass with
  such an observation left out.

**The verdict**
- A report passes only if its header is whole and valid, it has a row, every row's magnitude was read,
  and no line got an error.
- A report only fails for an error, and never for a warning.
- The last line begins with "Passed" exactly when the report passes.
- The exit code is 0 for a pass, 1 for a failure, and 2 if the report can't be read. A pass or a
  failure only gets its code if the system says that all the output was written. Otherwise the code
  is 101, or 141 for a closed pipe.

**Problems**
- A line gets an error exactly when the Errors column above says so. A good row gets none, whether its
  MAG is a measurement or a limit.
- Every problem that's found in a line by itself is printed, with that line's number.
- A # line that has ten or more fields, and a digit after the first, gets a warning as its last
  problem, unless it has exactly 15 and the first has no `=`. This holds under any delimiter.
- No problem's message holds an ASCII control character, such as an escape, whatever the report says.

**Delimiters and limits**
- A row is split on the character that the latest #DELIM line wrote or named. There's no delimiter
  before that line, and no other line changes it. #DATE governs dates in the same way.
- If a row can be split and its MAG is `<` and a number, it's read, counted and worded for `--rows` as
  a limit, digit for digit, even if the row has errors. It's never taken as a measurement.

**Comparison stars and check stars**
- A row is judged, and worded for `--rows`, by the method that its own CNAME gives.
- A row's problems don't depend on the rows above it, apart from what `--compare` adds. The first row
  is also told what the header lacks.
- A row whose CNAME contains ENSEMBLE, ignoring case, passes only if it keeps the ensemble rules, and
  never with a KNAME that contains ENSEMBLE.
- A row never passes if its comparison star, or its ensemble's check star, has the variable's NAME,
  ignoring case.
- The placeholders that NOTES.md lists never pass for a star that the row has to name.

**`--compare` and `--range`**
- Neither option can change the verdict or hide a line's problem, and neither is given a line that has
  an error. All that `--compare` finds is a warning.
- A series never mixes rows with different CNAMEs or KNAMEs, and so never mixes methods.
- Given a series' check values, its median and scatter are worked out as described above, and fewer
  than half of its rows are outliers.
- A limit never changes a range's count of rows, brightest, faintest or span, and is never shown
  without its `<`.
- A range's brightest is never a higher number than its faintest, and the span is their difference.
  Its lowest and highest limits are in order too.
- Each of those four ends is the rounded MAG of the line that it names. That line has the range's star
  and filter, and is a limit just if the end is one.

None of these rules relies on a check at run time.

## What's only tested
**Input**
- The proofs take as given what counts as a number and as a date. The tests compare both with plain
  models.
- The tests try every accepted delimiter, to see that none takes a limit apart.
- Reading the command line, reading the input and handing each line to the checker are only tested.

**Warnings and output**
- Which doubts get a warning is only tested, apart from the rule for # lines above. That includes
  which warning a lost row gets, that a row of 15 fields whose NAME is `#N/A` gets one, and that a
  plain comment gets none.
- So is the wording of each problem, with its "error" or "warning" label, and the printing of the
  summary's counts and of the problems at the end of a report.
- The tests check that lost output gets its message, and that a closed pipe gets none.
- They check that a message cuts long text short, and that a report can't control the terminal in the
  ways that the proof leaves out. Those are through `--rows`, through the line of a series or a range,
  and by a control or a direction mark outside ASCII.

**`--compare` and `--range`**
- That neither option crashes the program, with exit code 101, is only tested.
- The whole output of `--compare` is compared with a plain model's. Only tests cover that every row
  which should take part does, the repeats and conflicts, the check values, and that observers,
  variables and filters are kept apart. The same goes for which rows are named as outliers, and for the
  lines that are printed, with their figures and their order.
- The whole output of `--range` is compared with a plain model's too. Only tests cover that the right
  rows count, that none of them lies beyond the ends, the rounding, and which line is named in a tie.
  The same goes for printing each range in order, with the right names and counts, and for leaving
  every other line exactly as it is.

The tests also compare generated reports' errors with a simple model, and damage reports at random.
They run 200,000 rows through the built program, or a million with `--compare` or `--range`.

## Working on the code
Run `stet prove --thorough` for the proofs, and `stet test --thorough --scripts` for the tests.

| Where | What's there |
|-|-|
| src/main.stet | It reads the command line and the report, and prints. |
| src/checker.stet | It checks a line at a time, by the rules in the modules beside it. |
| src/options/ | These modules serve only `--compare` and `--range`, each of which has a folder. |
| src/scenes/ | Each file runs the whole command on one feature's examples. |
| src/models/ | These compare the command with plain models, on generated reports. |
| src/helpers.tests | It builds the good header and row that the tests vary. |
| test/run.sh | It tries the built program on large reports and on lost output. |

A module's own tests are beside it, in a .tests file of the same name.
