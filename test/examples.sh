#!/bin/sh
# Takes the rules in examples/ from Latin to Spanish and back, with the built program.
set -eu
examples=$(dirname "$0")/../examples

"$PROGRAM" compile "$examples/vulgar-latin.rules" -o latin.scm
"$PROGRAM" compile "$examples/spanish.rules" -o spanish.scm
"$PROGRAM" combine latin.scm spanish.scm -o both.scm

printf '%s\n' lupum wiːtam noktem fokum fiːlium skolam annum okulum klaːwem paːkem petram > words
printf '%s\n' lobo βida not͡ʃe fwego ixo eskwela aɲo oxo ʎaβe paθ pjedra > expected
"$PROGRAM" forward both.scm < words | diff expected -
"$PROGRAM" forward latin.scm < words | "$PROGRAM" forward spanish.scm | diff expected -

# The real ancestor is listed, and all that are listed give the word.
paste words expected | while read -r latin spanish; do
  "$PROGRAM" backward both.scm "$spanish" -n 7 > ancestors
  grep -qxF "$latin" ancestors
  test "$("$PROGRAM" forward both.scm < ancestors | LC_ALL=C sort -u)" = "$spanish"
done

# With a description, the list is just the lines of the plain one that fit.
for word in $(cat expected); do
  "$PROGRAM" backward both.scm "$word" -n 7 | "$PROGRAM" fits "$examples/latin.proto" > verdicts
  "$PROGRAM" backward both.scm "$word" -n 7 --proto "$examples/latin.proto" > ancestors
  sed -n 's/: fits$//p' verdicts | diff - ancestors
done
test "$("$PROGRAM" backward both.scm not͡ʃe -n 6 | wc -l)" -eq 864
test "$("$PROGRAM" backward both.scm not͡ʃe -n 6 --proto "$examples/latin.proto" | wc -l)" -eq 18
