# Reviews

## 2027-01-06, of 79f5697
Two bugs, both small. None was found in splitting rows, limits, the methods, `--compare` or `--range`.

### What was tried
- The edges of numbers, dates and names, and odd delimiters. Reports that are empty, cut short, joined
  together, in UTF-16 or with other line ends. A link, a folder, a full disk, and the program's own output.
- 2,500 generated reports against a new model of `--compare` and `--range`, in exact decimals. All agreed.
- 4,000 damaged reports. None caused a panic, put a control on the terminal, or had its verdict
  changed by an option.
- A million rows, in four shapes, and a line of 100 MB. The slowest took 6 seconds, with all three options.
  With a million stars of 28-character names, `--compare` took about 810 MB, where README.md says "up to
  about 700".

### Bugs
**1. A row whose NAME is `#N/A` or `#REF!` vanishes without a warning, if it doesn't have 15 fields.**

    #TYPE=EXTENDED
    #OBSCODE=TST01
    #SOFTWARE=x
    #DELIM=,
    #DATE=JD
    SS CYG,2460702.1234,11.235,0.003,V,NO,STD,105,10.593,110,11.090,1.561,na,X16382L,na
    #N/A,2460702.1234,11.235,0.003,V,NO,STD,105,10.593,110,11.090,1.561,na,X16382L,"moon, haze"

- Right answer: a warning on line 7. README.md says of such a row that "it gets a warning", with no
  exception, and the warning is all that tells the observer that an observation will be left out.
  Line 7 is how a spreadsheet saves a failed lookup beside a note with a comma.
- The program prints `1 row: 1 measurement, 0 fainter-than limits` and `Passed: 0 errors, 0 warnings`,
  and exits with 0. It does the same for a `#REF!` row that lacks its NOTES. Either fault alone is
  pointed out, but the two together aren't.

**2. If a failing report's output can't be written, the exit code is 1, and nothing says that it was lost.**

    $ tmp/main examples/report.txt > /dev/full; echo $?
    1

- Right answer: 101. README.md says, "If its output can't be written, it exits with 101." A report that
  passes does get 101, and "The program couldn't write its standard output."
- The program exits with 1 and writes nothing to standard error, so on a full disk a lost list of
  problems looks like an ordinary failure. It never turns a failure into a pass.

### For the owner to decide
Each of these follows README.md or NOTES.md, but could hurt a user. Each was tried.
1. **A translated `#N/A` in NAME loses its row in silence.** A whole row whose NAME is `#NV` or `#N/D` is
   a comment, and the report passes with no warning. README.md only says that `#NV` passes as a name.
2. **A limit can hide the typo that `--range` is for.** With 11.2, a mistyped 14.235 and `<14.5`, the
   ends are 11.200 and `<14.500`, and 14.235 isn't shown. This bears on the open question in NOTES.md.
3. **A span can look exact though a limit makes it wider.** 14.5 and then `<14.5` give `span 0.000`,
   although the star was fainter in the second row. In the other order they give `span unknown`.
4. **A typo in NAME hides one in MAG.** 1.235 under `SS  CYG`, with two spaces, gets a range of its own.
5. **An ensemble row passes, with a warning, though its check star wasn't measured** (KMAG 99.999).
   With KMAG `na`, it fails.
6. **A CNAME that names no other star can pass in silence:** `ENSAMBLE` with a CMAG, `#NV`, `-999`, and
   for the variable SS CYG, `SS  CYG` or `"SS CYG"` in quotes.
7. **`--compare` can blame good frames after a change of chart.** If label 110 is another star on the
   second chart, that chart's two rows are called outliers of the first chart's three.

## 2027-01-06, of 7936027
A second look at the same code, where the review above didn't look. Two small bugs, each a missing
warning. The two bugs above haven't been fixed yet.

### What was tried
- A file that's cut short, added to, saved over, renamed over or deleted while it's read. Input that comes
  a byte at a time or from a terminal, pipes that don't block, signals, and output appended to the report.
- Odd command lines and file names, and the one-hour edge of "in the future" in three time zones.
- Headers that are mistyped, padded or run into a row, and spreadsheet errors under eleven delimiters.
  Unicode spaces and direction marks, numbers of 400 digits, and dates that overflow.
- A million rows that all have errors, are all `#N/A`, each have their own observer or star, or end in CR.
  None took more than about 2 seconds, and `--range` kept to the memory that README.md gives.

### Bugs
**1. Under `#DELIM=!`, a whole row whose NAME is `#REF!` vanishes without a warning.**

    #TYPE=EXTENDED
    #OBSCODE=TST01
    #SOFTWARE=x
    #DELIM=!
    #DATE=JD
    SS CYG!2460702.1234!11.235!0.003!V!NO!STD!105!10.593!110!11.090!1.561!na!X16382L!na
    #REF!!2460702.1234!11.235!0.003!V!NO!STD!105!10.593!110!11.090!1.561!na!X16382L!na

- Right answer: a warning on line 7, as under `#DELIM=;`. README.md accepts `!` as a delimiter, and says
  that a row whose NAME is `#REF!` "gets a warning".
- The program prints `1 row: 1 measurement, 0 fainter-than limits` and `Passed: 0 errors, 0 warnings`,
  and exits with 0. `#VALUE!` and `#DIV/0!` vanish too, and so does `#N/A` under `#DELIM=/`.
- This is close to the first bug above, but here nothing is wrong with the row apart from its NAME.

**2. An unknown parameter gets no warning if its name has `_`, `-` or a digit.**

    #TYPE=EXTENDED
    #OBSCODE=TST01
    #SOFTWARE=x
    #DELIM=,
    #DATE=JD
    SS CYG,2460702.1234,11.235,0.003,V,NO,STD,105,10.593,110,11.090,1.561,na,X16382L,na
    #OBS_CODE=TST02
    SS CYG,2460702.2,11.235,0.003,V,NO,STD,105,10.593,110,11.090,1.561,na,X16382L,na

- Right answer: a warning on line 7, as `#OBSCOD=TST02` gets. README.md lists "An unknown parameter" as a
  warning, and NOTES.md says that a parameter's name comes right after the #. The warning is all that
  would tell the observer that line 8 still belongs to TST01.
- The program prints `Passed: 0 errors, 0 warnings`, and exits with 0. It says nothing of
  `#DATE_FORMAT=HJD`, `#OBS-TYPE=DSLR` or `#OBSCODE2=A` either.

### For the owner to decide
Each of these could be what you want, but could hurt a user. Each was tried.
1. **A row that's run into a # line is lost in silence.** If a header ends with the `#NAME,DATE,...`
   headings and no line break, `cat header rows` makes the first row part of that comment. The report
   passes with no warning. The same happens after `#SOFTWARE=`.
2. **A report that's saved over while it's read can pass, though both versions fail.** With `--rows`
   waiting on its reader, as it would in a pager, the bad row of 5,001 was moved from last to first, and the
   verdict was `Passed`. A bad row that's appended meanwhile isn't seen either. A file that was emptied
   did get exit code 2.
3. **A no-break space lets the variable be its own comparison star.** For SS CYG, a CNAME of `SS CYG` and
   then U+00A0 passes. Its only warning is that the line isn't ASCII, and the two names look the same.
4. **`ENSEMBLE 5` passes in silence as an ensemble's check star,** though `ENSEMBLE` is refused there, and
   `ENSEMBLE 5` is refused as CNAME.
5. **A date that has lost its time passes in silence if it's written `2460702.0000`.** `2460702` is warned
   that it has no fraction of a day.
6. **A header that a spreadsheet has padded with tabs passes,** where NOTES.md says that a padded header is
   an error. So does `#SOFTWARE=,,,,`, which names no software.
