#!/bin/sh
# Tests the output and exit codes of the built program, $PROGRAM. It runs in an empty folder.
set -eu

# Runs a command, saves what it prints in the files out and err, and checks its exit code.
expect_exit() {
  expected_code=$1
  shift
  code=0
  "$@" > out 2> err || code=$?
  if [ "$code" != "$expected_code" ]; then
    echo "$*: expected exit code $expected_code, but got $code: $(cat err)"
    exit 1
  fi
}

expect_text() {
  grep -qF -- "$2" "$1" || { echo "expected '$2' in $1, but got: $(cat "$1")"; exit 1; }
}

printf 'begin ann\nwrite ann okafor Quick feet\ncommit ann\n' > write
expect_exit 0 "$PROGRAM" clubs/rovers write
expect_text out 'ann committed'

printf 'begin bo\nread bo okafor\n' | expect_exit 0 "$PROGRAM" clubs/rovers/
expect_text out 'bo read okafor: Quick feet'

# Vacuum's new file is as private as the one that it replaces.
chmod 600 clubs/rovers/reports.log
{ cat write; echo vacuum; } | expect_exit 0 "$PROGRAM" clubs/rovers
expect_text out 'vacuum removed 1 version'
expect_exit 0 ls -l clubs/rovers/reports.log
expect_text out -rw-------

echo 'sign okafor' | expect_exit 1 "$PROGRAM" clubs/rovers
expect_text err "line 1: there's no step called sign"

expect_exit 2 "$PROGRAM" clubs/rovers missing
expect_text err 'no such file or folder'

# The script and the store were given in the wrong order.
expect_exit 2 "$PROGRAM" write clubs/rovers

expect_exit 0 "$PROGRAM" --help
expect_text out usage
