#!/bin/sh
# Writes thin images with the built program, $PROGRAM.
set -eu

vdisk() { "$PROGRAM" "$@"; }

head -c 1M /dev/urandom > data
cp data thin
if ! truncate -s 1T thin || [ "$(du -k thin | cut -f 1)" -gt 2048 ]; then
  echo "this file system has no thin files of 1T" > "$SKIP_FILE"
  exit 0
fi

vdisk lab init --size 1T
for disk in named redirected; do vdisk lab create $disk; done
timeout 20 "$PROGRAM" lab write named thin
timeout 20 "$PROGRAM" lab write redirected < thin
for disk in named redirected; do
  vdisk lab read $disk --length 1M | cmp - data
  vdisk lab list | grep -Eq "^$disk +- +16 +16777200$"
done
