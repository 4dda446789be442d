// From Latin to French, much simplified. Its deletions feed one another, as a class's rules do.
V = a e i o u ɛ ɔ y ø ə ã ɛ̃ ɔ̃
C = p t k b d g f v s z ʃ ʒ m n ɲ l r j w ð θ β ɣ t͡s t͡ʃ d͡ʒ ʎ
N = m n ɲ
m > 0 / _ #
h > 0
n > 0 / _ s
{e i} > j / C _ V
{e i o u} > 0 / V (C) C _ C V (s) #
0 > e / # _ s C
k > t͡s / _ {e i ɛ j}
g > d͡ʒ / _ {e i ɛ j}
k > t͡ʃ / # _ a, C _ a
g > d͡ʒ / # _ a, C _ a
k > j / _ {t s}
{n l} j > {ɲ ʎ}
{b d g} > {β ð ɣ} / V _ (r) V
{p t k s} > {b d g z} / V _ (r) V
{b d g} > {β ð ɣ} / V _ (r) V
ɛ > j ɛ / _ C V
ɔ > w ɛ / _ C V
e > e j / _ C V
o > o w / _ C V
{e i o u ɛ ɔ} > 0 / V (C) (C) (C) _ (s) #
a > ə / V (C) (C) (C) _ (s) #
0 > ə / C {r l} _ #
0 > b / m _ {r l}
0 > d / {n l z} _ r
ɣ > 0
β > v
{ð v z} > {θ f s} / _ #
{ð θ} > 0
C > 0 / C _ {p t k b d m n s}
l > w / V _ C
u > y
o w > u
w ɛ > ø
e j > w a
a w > o
{t͡s t͡ʃ d͡ʒ} > {s ʃ ʒ}
s > 0 / V _ C
{a e ɛ i o ɔ} N > {ã ã ɛ̃ ɛ̃ ɔ̃ ɔ̃} / _ C, _ #
{p t k s z} > 0 / _ (s) #
ə > 0 / V _, _ V
ə > 0 / _ #
ʎ > j
