#!/bin/sh
# Runs the examples in README.md in order with the built program, $PROGRAM, and checks that they
# print what's shown.
set -eu

vdisk() { "$PROGRAM" "$@"; }

sed -n 's/^    //p' "$(dirname "$0")/../README.md" > shown
sed -n 's/^\$ //p' shown > commands
[ -s commands ]

while IFS= read -r command; do
  printf '$ %s\n' "$command"
  eval "$command" < /dev/null || { echo "this example failed: $command" >&2; exit 1; }
done < commands > printed
diff shown printed
