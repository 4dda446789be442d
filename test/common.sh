# What the scripts that search large files share. They read it with `.`, so it isn't run by itself.

# 42 rules, below the classes that they use.
french=$(dirname "$0")/french.rules

french_classes() { grep = "$french"; }

# Prints the 42 twice over, without the classes. That's about as many as a whole class writes.
the_84_rules() { cat "$french" "$french" | grep '>'; }

# Compiles the rules on standard input, below the classes, to the file that's named.
compile_to() {
  { french_classes; cat; } > "$1.rules"
  "$PROGRAM" compile "$1.rules" -o "$1"
}

# Leaves the list in `ancestors`, and any note in `note`. Each search takes a second or two at most,
# and the limit allows for a much slower machine.
backward() { timeout 30 "$PROGRAM" backward "$@" > ancestors 2> note; }
