#!/bin/sh
# Points -o at links, pipes and devices, which only the built program meets.
set -eu

echo 'a > e' > a.rules
"$PROGRAM" compile a.rules -o a.scm
echo 'p > b' > kept
cp kept expected
ln -s kept soft
ln kept hard

# However a file of rules is reached, it's left as it was.
for command in 'compile a.rules' 'combine a.scm'; do
  for out in kept soft hard /dev/stdout; do
    status=0
    "$PROGRAM" $command -o "$out" >> kept 2> message || status=$?
    cmp expected kept
    test "$status" -eq 1
    grep -q "$out: not a machine file" message
  done
done

# A link to a machine is followed, even to a damaged one.
echo 'SCMF and then damage' > damaged.scm
ln -s damaged.scm link.scm
"$PROGRAM" compile a.rules -o link.scm
test -L link.scm
cmp a.scm damaged.scm

# Pipes and devices are written, and never read.
"$PROGRAM" compile a.rules -o /dev/null
"$PROGRAM" compile a.rules -o /dev/stdout > new.scm
cmp a.scm new.scm
"$PROGRAM" compile a.rules -o /dev/stdout | cmp a.scm -
mkfifo pipe
timeout 30 "$PROGRAM" combine a.scm -o pipe &
timeout 30 cmp a.scm pipe
wait $!
