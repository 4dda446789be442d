#!/bin/sh
# Searches the 84 rules with one more that repeats or reorders sounds, with the built program.
set -eu
french=$(dirname "$0")/french.rules

# Each search takes a second or two. The limit allows for a much slower machine.
backward() { timeout 30 "$PROGRAM" backward "$@" > ancestors 2> note; }

cat "$french" "$french" | grep '>' > twice

# Compiles the 84 rules, with this one after so many of them.
compile_with() {
  { grep = "$french"; head -n "$2" twice; echo "$1"; tail -n "+$(($2 + 1))" twice; } > more.rules
  "$PROGRAM" compile more.rules -o more.scm
}

compile_with 'C V C V > 1 2 3 4 1 2 3 4 / # _' 0
backward more.scm por -n 4
printf '%s\n' por hpor pawr phor pohr porh pork porm porp pors port port͡s porz porð porɣ porθ posr \
  pot͡sr poðr poər poɣr poθr pðor pəor pɣor pθor ðpor ɣpor θpor | diff - ancestors

backward more.scm por -n 7
test "$(wc -l < ancestors)" -eq 388907
