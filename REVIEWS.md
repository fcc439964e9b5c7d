# Reviews

## 2027-01-06, of 79f5697
Two bugs, both small. None was found in splitting rows, limits, the methods, `--compare` or `--range`.

### What was tried
- The edges of numbers, dates and names, and odd delimiters. Reports that are empty, cut short, joined
  together, in UTF-16 or with other line ends. A link, a folder, a full disk, and the program's own output.
- 2,500 generated reports against a new model of `--compare` and `--range`, in exact decimals. All agreed.
- 4,000 damaged reports. None caused a panic, put a control on the terminal, or had its verdict
  changed by an option.
- A million rows, in four shapes, and a line of 100 MB. The slowest took 6 seconds, with all three options.
  With a million stars of 28-character names, `--compare` took about 810 MB, where README.md says "up to
  about 700".

### Bugs
**1. A row whose NAME is `#N/A` or `#REF!` vanishes without a warning, if it doesn't have 15 fields.**

    #TYPE=EXTENDED
    #OBSCODE=TST01
    #SOFTWARE=x
    #DELIM=,
    #DATE=JD
    SS CYG,2460702.1234,11.235,0.003,V,NO,STD,105,10.593,110,11.090,1.561,na,X16382L,na
    #N/A,2460702.1234,11.235,0.003,V,NO,STD,105,10.593,110,11.090,1.561,na,X16382L,"moon, haze"

- Right answer: a warning on line 7. README.md says of such a row that "it gets a warning", with no
  exception, and the warning is all that tells the observer that an observation will be left out.
  Line 7 is how a spreadsheet saves a failed lookup beside a note with a comma.
- The program prints `1 row: 1 measurement, 0 fainter-than limits` and `Passed: 0 errors, 0 warnings`,
  and exits with 0. It does the same for a `#REF!` row that lacks its NOTES. Either fault alone is
  pointed out, but the two together aren't.

**2. If a failing report's output can't be written, the exit code is 1, and nothing says that it was lost.**

    $ tmp/main examples/report.txt > /dev/full; echo $?
    1

- Right answer: 101. README.md says, "If its output can't be written, it exits with 101." A report that
  passes does get 101, and "The program couldn't write its standard output."
- The program exits with 1 and writes nothing to standard error, so on a full disk a lost list of
  problems looks like an ordinary failure. It never turns a failure into a pass.

### For the owner to decide
Each of these follows README.md or NOTES.md, but could hurt a user. Each was tried.
1. **A translated `#N/A` in NAME loses its row in silence.** A whole row whose NAME is `#NV` or `#N/D` is
   a comment, and the report passes with no warning. README.md only says that `#NV` passes as a name.
2. **A limit can hide the typo that `--range` is for.** With 11.2, a mistyped 14.235 and `<14.5`, the
   ends are 11.200 and `<14.500`, and 14.235 isn't shown. This bears on the open question in NOTES.md.
3. **A span can look exact though a limit makes it wider.** 14.5 and then `<14.5` give `span 0.000`,
   although the star was fainter in the second row. In the other order they give `span unknown`.
4. **A typo in NAME hides one in MAG.** 1.235 under `SS  CYG`, with two spaces, gets a range of its own.
5. **An ensemble row passes, with a warning, though its check star wasn't measured** (KMAG 99.999).
   With KMAG `na`, it fails.
6. **A CNAME that names no other star can pass in silence:** `ENSAMBLE` with a CMAG, `#NV`, `-999`, and
   for the variable SS CYG, `SS  CYG` or `"SS CYG"` in quotes.
7. **`--compare` can blame good frames after a change of chart.** If label 110 is another star on the
   second chart, that chart's two rows are called outliers of the first chart's three.
