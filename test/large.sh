#!/bin/sh
# Runs large inputs through each command of the built program.
set -eu

# Five hundred files each hand a sound on to the next, and each numbers it differently.
files=
for i in $(seq 500); do
  echo "[s$((i - 1))] > [s$i] / a _ a" > rules
  "$PROGRAM" compile rules -o "$i.scm"
  files="$files $i.scm"
done
"$PROGRAM" combine $files -o class.scm
test "$("$PROGRAM" forward class.scm 'a[s0]a[s0]')" = 'a[s500]a[s0]'
test "$("$PROGRAM" backward class.scm 'a[s500]a' -n 3 | wc -l)" -eq 501
test "$("$PROGRAM" show class.scm | grep -c 'left to right')" -eq 500

# A word of 100,000 sounds goes there and back.
echo '{p b} > {b p} / a _' > rules
"$PROGRAM" compile rules -o swap.scm
word=$(yes ap | head -n 50000 | tr -d '\n')
descendant=$("$PROGRAM" forward swap.scm "$word")
test "$descendant" = "$(echo "$word" | tr p b)"
test "$("$PROGRAM" backward swap.scm "$descendant" -n 100000)" = "$word"

# The empty word has a million ancestors of up to 19 sounds. Longer lists start at once.
echo '{h x} > 0' > rules
"$PROGRAM" compile rules -o loss.scm
test "$("$PROGRAM" backward loss.scm 0 -n 19 | wc -l)" -eq 1048575
test "$("$PROGRAM" backward loss.scm a -n 1000000000 | head -n 3 | tr '\n' ' ')" = 'a ah ax '
