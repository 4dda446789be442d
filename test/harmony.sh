#!/bin/sh
# Runs rules with several long environments both ways, with the built program.
set -eu
french=$(dirname "$0")/french.rules
run='(X) (X) (X) (X) (X) (X) (X) (X) (X) (X)'

# Each command takes a few milliseconds. The limit allows for a much slower machine.
quickly() { timeout 10 "$PROGRAM" "$@"; }

# Compiles a rule of vowel harmony, with this environment for each front sound, which @ stands for.
compile_harmony() {
  environments=
  for sound in e i ɛ ø y j; do
    environments="$environments, $(echo "$1" | sed "s/@/$sound/g")"
  done
  { grep '^[VC] =' "$french"; echo 'X = V C'; echo "{a o u} > {e ø y} /${environments#,}"; } > rules
  quickly compile rules -o harmony.scm
  test "$(wc -c < harmony.scm)" -lt 1000000
}

compile_harmony "@ $run _"
test "$(quickly forward harmony.scm pitaka putaki jtatatatatata | xargs)" = 'piteke putaki jteteteteteta'
test "$(quickly backward harmony.scm piteke -n 6 2>&1 | xargs)" = 'pitaka pitake piteka piteke'

compile_harmony "_ $run @"
test "$(quickly forward harmony.scm pitaka putaki atatatatatatj | xargs)" = 'pitaka pyteki atetetetetetj'
test "$(quickly backward harmony.scm pyteki -n 6 2>&1 | xargs)" = 'putaki puteki pytaki pyteki'

compile_harmony "@ $run _, _ $run @"
test "$(quickly forward harmony.scm atika atoka | xargs)" = 'etike atoka'
test "$(quickly backward harmony.scm etike -n 5 2>&1 | xargs)" = 'atika atike etika etike'
