# soundchange

Compiles ordered sound changes into binary state machines, combines them, and runs them forward to
a word's descendant or backward to its possible ancestors.
