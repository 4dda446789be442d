// Classical Latin, much simplified.
V = a e i o u aː eː iː oː uː
C = p t k kʷ b d g f s m n l r w j h
Coda = p k s m n l r
syllable: (C) V (Coda)
syllable: {p t k b d g f} {l r} V (Coda)
syllable: # s {p t k} (r) V (Coda)
never: {p k n l} #
never: {t d} l
never: C h
never: V (h) V
never: m {t k kʷ d g f s l r w j}
