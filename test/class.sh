#!/bin/sh
# Searches files as large as a whole class's, with the built program.
set -eu
. "$(dirname "$0")/common.sh"

the_84_rules | compile_to twice.scm

backward twice.scm pɔr -n 3
test "$(cat ancestors)" = pɔr

backward twice.scm pɔr -n 4
printf '%s\n' pɔr hpɔr phɔr pðɔr pɔhr pɔrh pɔrk pɔrm pɔrp pɔrs pɔrt pɔrt͡s pɔrz pɔrð pɔrɣ pɔrθ pɔsr \
  pɔt͡sr pɔðr pɔər pɔɣr pɔθr pəɔr pɣɔr pθɔr ðpɔr ɣpɔr θpɔr | diff - ancestors
grep -q longer note

backward twice.scm pɔr -n 5
test "$(wc -l < ancestors)" -eq 724
test "$("$PROGRAM" forward twice.scm < ancestors | LC_ALL=C sort -u)" = pɔr

backward twice.scm pɔr -n 7
test "$(wc -l < ancestors)" -eq 367567

# An empty list doesn't pass for a word with no ancestors.
backward twice.scm pɔr -n 0
test ! -s ancestors
test "$(cat note)" = "soundchange: longer ancestors weren't looked for"

# Compiles this line of rules, and then so many of the last of the 84.
compile_last() { { echo "$1"; the_84_rules | tail -n "$2"; } | compile_to last.scm; }

# A search of every length that takes half a second isn't given up, so its note is exact.
compile_last '{V C} > q' 52
backward last.scm pɔr -n 1
test "$(cat note)" = 'soundchange: this word has no ancestors of any length'

# One that takes a few turns still finishes, if the length is too great for the short search.
compile_last '{V C} > q' 56
backward last.scm pɔr -n 1000000000000
test "$(cat note)" = 'soundchange: this word has no ancestors of any length'
