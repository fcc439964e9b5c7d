#!/bin/sh
# Tests the output and exit codes of the built program, $PROGRAM. It runs in an empty folder.
set -eu

# Usage: expect EXIT_CODE TEXT ARGUMENT...
expect() {
  expected_code=$1
  expected_text=$2
  shift 2
  code=0
  "$PROGRAM" "$@" > out 2>&1 || code=$?
  if [ "$code" != "$expected_code" ] || ! grep -qF -- "$expected_text" out; then
    echo "$*: expected exit code $expected_code and '$expected_text', but got $code and:"
    tail out
    exit 1
  fi
}

printf '#\n#\007\n' > bell.txt
expect 1 'line 2: error: the line has a control character' bell.txt
expect 2 'no such file or folder' missing.txt
expect 0 usage --help
