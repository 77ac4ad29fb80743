#!/bin/sh
# Tests the messages and exit codes of the built program, $PROGRAM. It runs in an empty folder.
set -eu

# Runs a command, and checks its exit code and a part of what it prints.
expect() {
  expected_code=$1
  expected_text=$2
  shift 2
  code=0
  "$PROGRAM" "$@" > printed 2>&1 || code=$?
  if [ "$code" != "$expected_code" ] || ! grep -qF -- "$expected_text" printed; then
    echo "$*: expected $expected_code and '$expected_text', but got $code and: $(cat printed)"
    exit 1
  fi
}

echo 'not sound at all' > notes.txt
mkfifo pipe.wav
expect 0 usage --help
expect 1 'no such file or folder' pack -o film missing.wav
expect 1 "isn't a WAV file" pack -o film notes.txt
expect 1 pipe.wav pack -o film pipe.wav
expect 1 "isn't an archive" unpack notes.txt out
test ! -e film
test ! -e out
