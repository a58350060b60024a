#!/bin/sh
# An ownership check, a read and a write have to take exactly as many instructions on a large
# machine as on a tiny one. They're counted and not timed, so neither the cache nor a busy computer
# affects the answer.
set -eu

if ! command -v valgrind > /dev/null; then
  echo "it needs valgrind to count instructions" > "$SKIP_FILE"
  exit 0
fi

work=$(mktemp -d)
trap 'rm -rf "$work"' EXIT
stet build bench/checks.stet -o "$work/checks"

instructions() {
  valgrind --tool=callgrind --callgrind-out-file="$work/counts" --log-file="$work/log" \
    "$work/checks" "$@" || return
  sed -n 's/^summary: //p' "$work/counts"
}

# Takes away the cost of filling the machine, which does depend on its size.
per_round() {
  setup=$(instructions "$1" "$2" 0000) || return
  total=$(instructions "$1" "$2" 1000) || return
  echo $(((total - setup + 500) / 1000))
}

tiny=$(per_round 4 2)
echo "4 units, 2 applications: $tiny instructions for ten checks, a write and a read"
[ "$tiny" -ge 10 ] || { echo "that's too few, so the checks weren't counted"; exit 1; }

# The sizes rise, so that a check that searches is caught before it gets slow.
for size in "1024 8" "1048576 2" "1048576 65536"; do
  set -- $size
  count=$(per_round "$1" "$2")
  echo "$1 units, $2 applications: $count"
  [ "$count" -eq "$tiny" ] || { echo "a call depends on the size of the machine"; exit 1; }
done
