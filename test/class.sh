#!/bin/sh
# Searches files as large as a whole class's, with the built program.
set -eu
french=$(dirname "$0")/french.rules

# Each search takes about a second. The limit allows for a much slower machine.
backward() { timeout 30 "$PROGRAM" backward "$@" > ancestors 2> note; }

cat "$french" "$french" > twice.rules
"$PROGRAM" compile twice.rules -o twice.scm

backward twice.scm pɔr -n 3
test "$(cat ancestors)" = pɔr

backward twice.scm pɔr -n 4
printf '%s\n' pɔr hpɔr phɔr pðɔr pɔhr pɔrh pɔrk pɔrm pɔrp pɔrs pɔrt pɔrt͡s pɔrz pɔrð pɔrɣ pɔrθ pɔsr \
  pɔt͡sr pɔðr pɔər pɔɣr pɔθr pəɔr pɣɔr pθɔr ðpɔr ɣpɔr θpɔr | diff - ancestors
grep -q longer note

backward twice.scm pɔr -n 5
test "$(wc -l < ancestors)" -eq 724
test "$("$PROGRAM" forward twice.scm < ancestors | LC_ALL=C sort -u)" = pɔr

backward twice.scm pɔr -n 7
test "$(wc -l < ancestors)" -eq 367567

# An empty list doesn't pass for a word with no ancestors.
backward twice.scm pɔr -n 0
test ! -s ancestors
test "$(cat note)" = "soundchange: longer ancestors weren't looked for"

# Compiles this line of rules, and then so many of the last rules in twice.rules.
compile_last() {
  { grep = "$french"; echo "$1"; grep '>' twice.rules | tail -n "$2"; } > last.rules
  "$PROGRAM" compile last.rules -o last.scm
}

# A search of every length that takes half a second isn't given up, so its note is exact.
compile_last '{V C} > q' 52
backward last.scm pɔr -n 1
test "$(cat note)" = 'soundchange: this word has no ancestors of any length'

# One that takes a few turns still finishes, if the length is too great for the short search.
compile_last '{V C} > q' 56
backward last.scm pɔr -n 1000000000000
test "$(cat note)" = 'soundchange: this word has no ancestors of any length'

# Whichever rules a class writes, a short search finds just what running every short word does.
sounds="$(sed -n 's/^[VC] = //p' "$french") h"
for a in $sounds; do
  echo "$a"
  for b in $sounds; do
    echo "$a$b"
    for c in $sounds; do echo "$a$b$c"; done
  done
done > words
echo ∅ >> words

for seed in 1 2 3; do
  grep = "$french" > drawn.rules
  grep '>' "$french" | awk -v x="$seed" '
    { rules[NR] = $0 }
    END { for (i = 0; i < 200; i++) { x = (x * 75 + 74) % 65537; print rules[1 + x % NR] } }
  ' >> drawn.rules
  "$PROGRAM" compile drawn.rules -o drawn.scm
  "$PROGRAM" forward drawn.scm < words | paste words - > pairs
  word=$("$PROGRAM" forward drawn.scm ral)
  LC_ALL=C awk -v word="$word" '$2 == word { print $1 }' pairs | LC_ALL=C sort > expected
  backward drawn.scm "$word" -n 3
  LC_ALL=C sort ancestors | diff expected -
done
