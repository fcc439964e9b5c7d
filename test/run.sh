#!/bin/sh
# Tests the output and exit codes of the built program, $PROGRAM. It runs in an empty folder.
set -eu

# Usage: expect EXIT_CODE TEXT ARGUMENT...
expect() {
  expected_code=$1
  expected_text=$2
  shift 2
  code=0
  "$PROGRAM" "$@" > out 2>&1 || code=$?
  if [ "$code" != "$expected_code" ] || ! grep -qF -- "$expected_text" out; then
    echo "$*: expected exit code $expected_code and '$expected_text', but got $code and:"
    tail out
    exit 1
  fi
}

printf '#\n#\007\n' > bell.txt
expect 1 'line 2: error: the line has a control character' bell.txt
expect 2 'no such file or folder' missing.txt
expect 0 usage --help

# A season of time series, with one mistake in its last row.
printf '#TYPE=EXTENDED\n#OBSCODE=TST01\n#SOFTWARE=Test\n#DELIM=,\n#DATE=JD\n' > large.txt
row='SS CYG,2450702.1234,<14.5,na,V,NO,STD,ENSEMBLE,na,110,11.090,1.561,na,X16382L,na'
awk -v row="$row" 'BEGIN { for (i = 0; i < 200000; i++) print row }' >> large.txt
expect 0 '200,000 rows: 0 measurements, 200,000 fainter-than limits' large.txt
echo "$row" | sed 's/,110,/,na,/' >> large.txt
expect 1 'line 200006: error: KNAME must name a check star' < large.txt

# Usage: expect_lost ARGUMENT... > OUTPUT_THAT_CAN'T_BE_WRITTEN
expect_lost() {
  code=0
  "$PROGRAM" "$@" 2> err || code=$?
  if [ "$code" != 101 ] || [ "$(cat err)" != "The program couldn't write its standard output." ]; then
    echo "$*: expected exit code 101 and a message for lost output, but got $code and:" >&2
    cat err >&2
    exit 1
  fi
}

# Lost output is reported whatever the verdict, and whether it's lost early or only at the end.
head -n 6 large.txt > passing.txt
: > empty.txt
for report in passing.txt bell.txt empty.txt large.txt; do
  expect_lost "$report" > /dev/full
  expect_lost --rows --compare --range "$report" > /dev/full
  expect_lost "$report" >&-
done

expect_quiet_end() {
  if [ "$(cat code)" != 141 ] || [ -s err ]; then
    echo "expected exit code 141 and no message when the reader left, but got $(cat code err)"
    exit 1
  fi
  rm code
}

# A reader that leaves ends the program quietly, whether or not SIGPIPE is ignored. The second one
# has left before the report arrives, so only the last write finds that out.
mkfifo left
for action in - ''; do
  { trap "$action" PIPE; "$PROGRAM" --rows large.txt 2> err || echo $? > code; } | head -n 1 > out
  expect_quiet_end
  { trap "$action" PIPE; cat left bell.txt | "$PROGRAM" 2> err || echo $? > code; } |
    { exec <&-; : > left; }
  expect_quiet_end
done

# A million rows for --compare and --range. $1 and $2 are awk's expressions for row i's star and
# time. Each row has a MAG of its own, and the check star jumps in the last one.
million_rows() {
  head -n 5 large.txt
  awk 'BEGIN {
    for (i = 0; i < 1000000; i++)
      printf "V%d,2450702.%06d,1.%06d,na,V,NO,STD,ENSEMBLE,na,110,%s,na,na,X1,na\n",
        '"$1, $2"', i, (i < 999999 ? "11.090" : "12.397")
  }'
}

million_rows 1 i | expect 0 '1,000,000 rows, median 11.090, scatter 0.000' --compare
million_rows 'i / 2' i | expect 0 'line 1000004: warning: the check star scatters by 1.307' --compare
million_rows 1 1 | expect 0 'Passed: 0 errors, 1,000,000 warnings' --compare

ends='brightest 1.000 on line 6, faintest 2.000 on line 999506'
million_rows 1 i | expect 0 "1,000,000 rows, $ends, span 1.000" --range
million_rows i i | expect 0 '"V999999" in "V": 1 row, brightest 2.000 on line 1000005' --range

limits='500,000 limits, from <1.000 on line 6 to <2.000 on line 999506'
million_rows 1 i | sed '/[02468],na,V,/s/,1\./,<1./' | expect 0 "span 1.000; also $limits" --range
