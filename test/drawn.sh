#!/bin/sh
# Whichever rules a class writes, a short search finds just what running every short word does.
set -eu
. "$(dirname "$0")/common.sh"

sounds="$(sed -n 's/^[VC] = //p' "$french") h"
for a in $sounds; do
  echo "$a"
  for b in $sounds; do
    echo "$a$b"
    for c in $sounds; do echo "$a$b$c"; done
  done
done > words
echo ∅ >> words

for seed in 1 2 3; do
  grep '>' "$french" | awk -v x="$seed" '
    { rules[NR] = $0 }
    END { for (i = 0; i < 200; i++) { x = (x * 75 + 74) % 65537; print rules[1 + x % NR] } }
  ' | compile_to drawn.scm
  "$PROGRAM" forward drawn.scm < words | paste words - > pairs
  word=$("$PROGRAM" forward drawn.scm ral)
  LC_ALL=C awk -v word="$word" '$2 == word { print $1 }' pairs | LC_ALL=C sort > expected
  backward drawn.scm "$word" -n 3
  LC_ALL=C sort ancestors | diff expected -
done
