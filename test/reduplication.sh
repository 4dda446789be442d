#!/bin/sh
# Searches the 84 rules with one more that repeats or reorders sounds, with the built program.
set -eu
. "$(dirname "$0")/common.sh"

# Compiles the 84 rules, with this one after so many of them.
compile_with() {
  the_84_rules > twice
  { head -n "$2" twice; echo "$1"; tail -n "+$(($2 + 1))" twice; } | compile_to more.scm
}

compile_with 'C V C V > 1 2 3 4 1 2 3 4 / # _' 0
backward more.scm por -n 4
printf '%s\n' por hpor pawr phor pohr porh pork porm porp pors port port͡s porz porð porɣ porθ posr \
  pot͡sr poðr poər poɣr poθr pðor pəor pɣor pθor ðpor ɣpor θpor | diff - ancestors

backward more.scm por -n 7
test "$(wc -l < ancestors)" -eq 388907

# Whatever such a rule's shape and place, a word is found among its descendant's ancestors, and all
# that are listed give that descendant.
place=0
for change in 'C V C V > 1 2 3 4 1 2 3 4' 'C V C > 1 2 3 1 2 3' 'C V C V > 4 3 2 1'; do
  for environment in '_ #' '_' '# _'; do
    place=$(((place + 7) % 25))
    compile_with "$change / $environment" "$place"
    word=$("$PROGRAM" forward more.scm lamar)
    backward more.scm "$word" -n 6
    grep -qx lamar ancestors
    test "$("$PROGRAM" forward more.scm < ancestors | LC_ALL=C sort -u)" = "$word"
  done
done
