#!/bin/sh
# Searches large files with a description of the proto-language, with the built program.
set -eu
. "$(dirname "$0")/common.sh"
latin=$(dirname "$0")/../examples/latin.proto

# Leaves in `expected` the lines of the last list that fit this description.
expect_those_that_fit() { "$PROGRAM" fits "$1" < ancestors | sed -n 's/: fits$//p' > expected; }

"$PROGRAM" compile "$french" -o french.scm
the_84_rules | compile_to twice.scm

# The many millions of ancestors that don't fit aren't waited for.
printf '%s\n' 'V = a e i o u' 'C = p t k s m n' 'syllable: # C V (C)' 'syllable: C u {s m} #' > short.proto
backward french.scm tã -n 40 --proto short.proto
printf '%s\n' tan ten tamum tamus tanum tanus tamkum tamkus tammus tamnus tampum tampus tamsum \
  tamsus tamtum tamtus tankum tankus tanmus tannus tanpum tanpus tantum tantus tasmum \
  tasnum temkum temkus temmus temnus tempum tempus temsum temsus temtum temtus tenkum \
  tenkus tenmus tennus tenpum tenpus tentum tentus tesmum tesnum | diff - ancestors
test ! -s note

# Nor are they where a plain search of that length would never finish. No word that fits is longer than 6.
backward twice.scm ʃã -n 6
expect_those_that_fit short.proto
grep -qx kantum expected
backward twice.scm ʃã -n 1000000000000 --proto short.proto
diff expected ancestors

# On the 84 rules, the list is just the lines of the plain one that fit.
backward twice.scm por -n 7
expect_those_that_fit "$latin"
grep -qx portam expected
backward twice.scm por -n 7 --proto "$latin"
diff expected ancestors
backward twice.scm por -n 10 --proto "$latin"
head -n "$(wc -l < expected)" ancestors | diff expected -

# A description with millions of states doesn't stop a short search.
{ grep '^[VC] =' "$french"; echo 'X = V C h'; } > vast.proto
for sound in p t k b d g f s m n l r; do echo "never: $sound (X) (X) (X) (X) $sound"; done >> vast.proto
for search in 'french.scm tã -n 5' 'twice.scm pɔr -n 6'; do
  backward $search
  expect_those_that_fit vast.proto
  backward $search --proto vast.proto
  diff expected ancestors
done

# A word of 100,000 sounds is judged, and is its own ancestor.
echo 'b > p' > rules
"$PROGRAM" compile rules -o devoice.scm
word=$(yes ta | head -n 50000 | tr -d '\n')
test "$("$PROGRAM" fits "$latin" "$word")" = "$word: fits"
backward devoice.scm "$word" -n 100000 --proto "$latin"
test "$(cat ancestors)" = "$word"
