#!/bin/sh
# Tests the output and exit codes of the built program, $PROGRAM. It runs in an empty folder.
set -eu

# Runs a command, saves what it prints in the files out and err, and checks its exit code.
expect_exit() {
  expected_code=$1
  shift
  code=0
  "$@" > out 2> err || code=$?
  if [ "$code" != "$expected_code" ]; then
    echo "$*: expected exit code $expected_code, but got $code: $(cat err)"
    exit 1
  fi
}

expect_text() {
  grep -qF -- "$2" "$1" || { echo "expected '$2' in $1, but got: $(cat "$1")"; exit 1; }
}

expect_exit 0 "$PROGRAM" lab init --size 1M --cluster 4K
expect_exit 0 "$PROGRAM" lab create base
expect_exit 1 "$PROGRAM" lab create base
expect_text err 'already a disk named base'

# One disk can be piped into another, though there's more data than a pipe holds.
head -c 600000 /dev/urandom > image
truncate -s 1M image
expect_exit 0 "$PROGRAM" lab write base < image
expect_exit 0 "$PROGRAM" lab create copy
timeout 20 "$PROGRAM" lab read base | timeout 20 "$PROGRAM" lab write copy
"$PROGRAM" lab read copy | cmp - image

# Endless input is refused at the end of the disk, and leaves nothing behind.
yes | expect_exit 1 "$PROGRAM" lab write copy
expect_text err 'past the end'
"$PROGRAM" lab read copy | cmp - image
[ "$(ls -A lab | wc -l)" -eq 3 ]

# A file in /proc has more bytes than its size says.
if [ -r /proc/version ]; then
  cat /proc/version > version
  expect_exit 0 "$PROGRAM" lab write copy /proc/version
  "$PROGRAM" lab read copy --length $(($(wc -c < version))) | cmp - version
fi

# A disk's own data file is refused as its input, even if it comes as standard input.
expect_exit 1 "$PROGRAM" lab write base < lab/0.clusters
expect_text err 'which this write changes'

# The folder can be named in any way, and a link to it can be changed during a read.
expect_exit 0 "$PROGRAM" lab/. create top --on base
head -c 500000 image | expect_exit 0 "$PROGRAM" lab/. write top
expect_exit 0 "$PROGRAM" other init --size 1M --cluster 4K
ln -s lab current
"$PROGRAM" current read top | { dd bs=1 count=1 status=none; ln -sfn other current; cat; } > out
cmp out image

expect_exit 0 "$PROGRAM" --help
expect_text out usage
