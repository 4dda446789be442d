// From Classical to Vulgar Latin, much simplified. Words are written as they sounded: lupum, wiːtam.
V = a e i o u aː eː iː oː uː
C = p t k kʷ b d g f s m n l r

m > 0 / _ #
h > 0
n > 0 / _ s
w > β
{e i} > j / C _ V
{e i o u} > 0 / V (C) C _ {l r} V (s) #  // oculum loses its middle vowel
0 > i / # _ s C

// Length gives way to quality.
{e o i u} > {ɛ ɔ e o}
{aː eː iː oː uː} > {a e i o u}
a ɛ > ɛ
a o > o
