#!/bin/sh
# Writes thin images with the built program, $PROGRAM.
set -eu

vdisk() { "$PROGRAM" "$@"; }

head -c 1M /dev/urandom > data
cp data thin
if ! truncate -s 1T thin || [ "$(du -k thin | cut -f 1)" -gt 2048 ]; then
  echo "this file system has no thin files of 1T" > "$SKIP_FILE"
  exit 0
fi

vdisk lab init --size 1T
for disk in named redirected; do vdisk lab create $disk; done
timeout 20 "$PROGRAM" lab write named thin
timeout 20 "$PROGRAM" lab write redirected < thin
for disk in named redirected; do
  vdisk lab read $disk --length 1M | cmp - data
  vdisk lab list | grep -Eq "^$disk +- +16 +16777200$"
done

# Without perl the holes have to be read, and other commands go on meanwhile.
PATH=/nowhere "$PROGRAM" lab write named thin &
writer=$!
trap 'kill $writer' EXIT
sleep 1
timeout 20 "$PROGRAM" lab create other
timeout 20 "$PROGRAM" lab read other --length 1 > /dev/null
kill $writer
trap - EXIT
wait $writer 2> /dev/null || true

# Prints all that shows of `top`, once `write_top` has run in a copy of the family.
outcome() {
  rm -rf lab
  cp -r start lab
  write_top "$1"
  vdisk lab list
  vdisk lab map top
  vdisk lab read top | cksum
}

write_top() {
  case $1 in
    dense) vdisk lab write top dense --at "$at" ;;
    named) vdisk lab write top thin --at "$at" ;;
    redirected) { vdisk lab write top --at "$at"; wc -c; } < thin | grep -qx 0 ;;
    piped) cat thin | vdisk lab write top --at "$at" ;;
    without_perl) PATH=/nowhere "$PROGRAM" lab write top thin --at "$at" ;;
  esac
}

# Draws a number below $1, from the seed in $drawn.
draw() {
  drawn=$(((drawn * 1103515245 + 12345) % 2147483648))
  number=$((drawn / 16 % $1))
}

# Wherever the holes are, the disk ends up as it does from a copy of the image that has none.
yes base | head -c 16M > base
drawn=1
for cluster in 1s 3s 64K 300K; do
  rm -rf start
  vdisk start init --size 16M --cluster $cluster
  vdisk start create base
  vdisk start write base base
  vdisk start create top --on base
  vdisk start write top data --at 3M
  for pieces in 0 1 3 20; do
    rm thin
    draw 4000000
    size=$((10000000 + number))
    truncate -s $size thin
    for _ in $(seq $pieces); do
      draw 70000
      length=$((number + 1))
      draw $size
      head -c $length data | dd of=thin bs=1M seek=$number oflag=seek_bytes conv=notrunc status=none
    done
    cp --sparse=never thin dense
    draw 2000000
    at=$((pieces == 1 ? 0 : number))
    outcome dense > expected
    for way in named redirected piped without_perl; do outcome $way | cmp - expected; done
  done
done
