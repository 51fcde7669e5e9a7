#!/bin/sh
# Tries the built program, $PROGRAM, on data of many batches, a deep chain, a crowded layer, a
# year of checkpoints and the largest disk.
set -eu

vdisk() { "$PROGRAM" "$lab" "$@"; }

# Writes a file at an offset, both to a disk and to the plain file `expected`.
write_both() {
  vdisk write "$1" "$2" --at "$3"
  dd if="$2" of=expected bs=1M seek="$3" oflag=seek_bytes conv=notrunc status=none
}

check() { vdisk read "$1" | cmp - expected; }

head -c 30000000 /dev/urandom > first
head -c 9000001 /dev/urandom > second
head -c 5000003 /dev/zero > zeros

# The clusters are smaller than a batch, no divisor of one, and larger than one.
for cluster in 64K 3s 1M; do
  lab=wide-$cluster
  rm -f expected
  truncate -s 32M expected
  vdisk init --size 32M --cluster $cluster
  vdisk create base
  write_both base first 7
  vdisk create other
  vdisk write other first --at 7
  vdisk write other second --at 24000000
  vdisk create middle --on base
  write_both middle second 1234567
  write_both middle second 3000001
  vdisk create top --on middle
  write_both top zeros 9999999
  check top
  vdisk rebase middle --onto other > /dev/null
  check top
  vdisk merge top --through other | grep -q 'down into'
  check top
  rm -r "$lab"
done

# The tables have enough extents for many windows.
lab=striped
{ head -c 1024 first; head -c 512 zeros; } > expected
for _ in $(seq 14); do cat expected expected > doubled && mv doubled expected; done
vdisk init --size 24M --cluster 1s
vdisk create base
vdisk write base < expected
vdisk create near
cat expected | vdisk write near
vdisk write near second --at 5000
vdisk create top --on base
write_both top second 15000000
vdisk create copy --on top
vdisk detach copy > /dev/null
check copy
vdisk rebase top --onto near | grep -q 'copied 11720 clusters and zeroed 5859'
check top
vdisk merge top > /dev/null
check top
truncate -s 10M striped/0.clusters
code=0
vdisk read base > /dev/null 2> err || code=$?
[ $code -eq 3 ]
grep -q 'too short' err

# The chain has more layers than the program may have open files.
lab=deep
head -c 4194304 first > expected
vdisk init --size 4M --cluster 4K
vdisk create d0
vdisk write d0 expected
for depth in $(seq 400); do
  vdisk create "d$depth" --on "d$((depth - 1))"
  echo "layer $depth" > note
  write_both "d$depth" note $((depth * 7919 % 1024 * 4096 + depth))
done
ulimit -n 200
check d400
[ "$(vdisk map d400 | grep -cv -e ' d0$' -e LAYER)" -eq 400 ]
vdisk merge d400 --through d0 | grep -q 'down into d0, and copied 400 clusters'
check d400
[ "$(ls deep | wc -l)" -eq 2 ]

# More disks stand on one layer than the program may have open files.
lab=crowded
head -c 65536 first > image
vdisk init --size 64K --cluster 4K
vdisk create golden
vdisk write golden image
vdisk snapshot golden clean
for number in $(seq 499); do
  vdisk create "vm$number" --on clean
  echo "machine $number" | vdisk write "vm$number" --at $((number * 100))
done
vdisk drop clean --dry-run > foretold
vdisk drop clean > printed
echo 'dry run: nothing changed' | cat printed - | cmp - foretold
[ "$(head -n 1 printed)" = 'merged golden down into clean, and copied 0 clusters instead of 16' ]
[ "$(grep -c '^merged up into' printed)" -eq 499 ]
vdisk read golden | cmp - image
for number in $(seq 499); do
  cp image expected
  echo "machine $number" | dd of=expected bs=100 seek="$number" conv=notrunc status=none
  check "vm$number"
done

# A year of checkpoints goes in one command, oldest or newest first, as it would one by one.
lab=year
head -c 4194304 first > expected
vdisk init --size 4M --cluster 1s
vdisk create vm
vdisk write vm expected
for night in $(seq 365); do
  vdisk snapshot vm "n$night"
  if [ "$night" -eq 200 ]; then vdisk create side --on n200 && cp expected side; fi
  dd if=second of=note bs=20000 skip="$night" count=1 status=none
  write_both vm note $((night * 7919 % 4000 * 1000))
done
for nights in "$(seq -f n%g 365)" "$(seq -f n%g 365 -1 1)"; do
  cp -r year singly
  cp -r year together
  lab=singly
  for night in $nights; do vdisk drop "$night"; done > printed
  vdisk list > listed
  lab=together
  vdisk drop $nights --dry-run > foretold
  echo 'dry run: nothing changed' | cat printed - | cmp - foretold
  vdisk drop $nights | cmp - printed
  vdisk list | cmp - listed
  check vm
  vdisk read side | cmp - side
  [ "$(ls together | wc -l)" -eq 3 ]
  rm -r singly together
done

# The work depends on the data, and not on the size of the disk.
lab=huge
end=$(((1 << 60) - 5))
vdisk init --size 1E --cluster 3s
vdisk create base
printf hello | vdisk write base --at $end
vdisk create top --on base
vdisk zero top --at 1 --length 1023P
vdisk detach top > /dev/null
[ "$(vdisk read top --at $end)" = hello ]
[ "$(vdisk map top | wc -l)" -eq 4 ]
vdisk snapshot top saved
vdisk zero top --length 1E
vdisk revert top | grep -q 'discarded 750599937895083 clusters'
vdisk drop saved | grep -q 'down into saved, and copied 0 clusters instead of 1'
[ "$(vdisk read top --at $end)" = hello ]
