#!/bin/sh
# Checks that offers which can't match a list that has ended don't use up memory.
#
# Each search has a process of its own, since the allocator keeps some of what an earlier one freed.
set -eu

folder=$(mktemp -d)
trap 'rm -rf "$folder"' EXIT
stet build measure/memory.stet -o "$folder/memory"

check() {
  peak=$("$folder/memory" "$1")
  echo "flood $1: $peak MB"
  test "$peak" -lt "$2"
}

# These keep up to 80,000 offers, among eight million.
for seed in $(seq 0 59); do check "$seed" 50; done

# These have 500,000 flights, and then 50 million rooms.
check closed 100
check past_budget 100
