#!/bin/sh
# Searches files as large as a whole class's, with the built program.
set -eu
french=$(dirname "$0")/french.rules

# Each search takes about a second. The limit allows for a much slower machine.
backward() { timeout 30 "$PROGRAM" backward "$@" > ancestors 2> note; }

cat "$french" "$french" > twice.rules
"$PROGRAM" compile twice.rules -o twice.scm

backward twice.scm pɔr -n 3
test "$(cat ancestors)" = pɔr

backward twice.scm pɔr -n 4
printf '%s\n' pɔr hpɔr phɔr pðɔr pɔhr pɔrh pɔrk pɔrm pɔrp pɔrs pɔrt pɔrt͡s pɔrz pɔrð pɔrɣ pɔrθ pɔsr \
  pɔt͡sr pɔðr pɔər pɔɣr pɔθr pəɔr pɣɔr pθɔr ðpɔr ɣpɔr θpɔr | diff - ancestors
grep -q longer note

backward twice.scm pɔr -n 5
test "$(wc -l < ancestors)" -eq 724
test "$("$PROGRAM" forward twice.scm < ancestors | LC_ALL=C sort -u)" = pɔr

backward twice.scm pɔr -n 7
test "$(wc -l < ancestors)" -eq 367567
