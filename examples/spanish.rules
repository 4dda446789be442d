// From Vulgar Latin to Spanish, much simplified.
V = a e ɛ i o ɔ u
Front = e ɛ i j

{t k} j > t͡s
k > t͡s / _ Front
k t > t͡ʃ
{ɛ ɔ a} > {e o e} / _ t͡ʃ
k l > ʎ / V _
l j > ʎ
ɔ > o / _ ʎ
n {n j} > ɲ

// Lenition is a chain, so the order of these three matters.
{b d g} > {β ð ɣ} / V _ (r) V
{p t k kʷ} > {b d g gʷ} / V _ (r) V
{p t k} {p t k} > 2

ʎ > x
l l > ʎ
{p k f} l > ʎ / # _
ɛ > e / _ (s) #
ɛ > j e
ɔ > w e
f > 0 / # _ V
e > 0 / V {l r n s d t͡s} _ #
t͡s > θ
