#!/bin/sh
# Tests the output and exit codes of the built program, $PROGRAM. It runs in an empty folder.
set -eu

# Usage: expect EXIT_CODE TEXT ARGUMENT...
expect() {
  expected_code=$1
  expected_text=$2
  shift 2
  code=0
  "$PROGRAM" "$@" > out 2>&1 || code=$?
  if [ "$code" != "$expected_code" ] || ! grep -qF -- "$expected_text" out; then
    echo "$*: expected exit code $expected_code and '$expected_text', but got $code and:"
    tail out
    exit 1
  fi
}

printf '#\n#\007\n' > bell.txt
expect 1 'line 2: error: the line has a control character' bell.txt
expect 2 'no such file or folder' missing.txt
expect 0 usage --help

# A season of time series, with one mistake in its last row.
printf '#TYPE=EXTENDED\n#OBSCODE=TST01\n#SOFTWARE=Test\n#DELIM=,\n#DATE=JD\n' > large.txt
row='SS CYG,2450702.1234,<14.5,na,V,NO,STD,ENSEMBLE,na,110,11.090,1.561,na,X16382L,na'
awk -v row="$row" 'BEGIN { for (i = 0; i < 200000; i++) print row }' >> large.txt
expect 0 '200,000 rows: 0 measurements, 200,000 fainter-than limits' large.txt
echo "$row" | sed 's/,110,/,na,/' >> large.txt
expect 1 'line 200006: error: KNAME must name a check star' < large.txt
