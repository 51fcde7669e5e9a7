#!/bin/sh
# Backs up and restores a family of the built program, $PROGRAM, as README.md says to.
set -eu

vdisk() { "$PROGRAM" "$@"; }

head -c $((250 * 65536)) /dev/urandom > image
vdisk lab init --size $((250 * 65536))
vdisk lab create vm
vdisk lab write vm image

# The disk never changes, but its clusters keep moving to other slots.
rewrite() {
  for cluster in $(shuf -r -n 20000 -i 0-249); do
    [ -e rewriting ] || break
    dd if=image bs=64K skip="$cluster" count=1 status=none | vdisk lab write vm --at $((cluster * 64))K
  done
}

touch rewriting
trap 'rm -f rewriting; wait' EXIT
rewrite &
writer=$!
for _ in $(seq 50); do
  rm -rf bak
  flock -s lab cp -a lab bak
  vdisk bak read vm | cmp - image
done
rm rewriting
wait $writer

# A change is still waiting when its time runs out, and a read isn't held up.
code=0
flock -s lab timeout 1 "$PROGRAM" lab zero vm --length 1M || code=$?
[ $code -eq 124 ]
flock -s lab timeout 20 "$PROGRAM" lab read vm | cmp - image

vdisk lab zero vm --length 1M
cp -a bak lab.new && mv lab lab.old && mv lab.new lab
vdisk lab read vm | cmp - image

# A copy by hard links stops changes to both folders, until it's gone.
cp -al lab linked
for folder in lab linked; do
  code=0
  vdisk $folder zero vm --length 1 2> err || code=$?
  [ $code -eq 1 ]
  grep -q 'catalog has a second hard link' err
  vdisk $folder read vm | cmp - image
done
rm -r linked
vdisk lab zero vm --length 1
