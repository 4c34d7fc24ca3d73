# A green tree and an autumn one, on either side of a pond.
# 1 and 2 are greens, 3 is brown, 4 and 5 are oranges, and 6 and 7 are blues.

pin 0 at 2,2 3,2  # The game ripples the pond by rewriting tile 0.

. . . . . . 2 2  2 2 . . . . . .  . . . . . . . .  . . . . . . . .  . . . . . . 5 5  5 5 . . . . . .
. . . . 2 2 2 2  2 2 2 2 . . . .  . . . . . . . .  . . . . . . . .  . . . . 5 5 5 5  5 5 5 5 . . . .
. . . 2 2 1 2 2  2 2 1 2 2 . . .  . . . . . . . .  . . . . . . . .  . . . 5 5 4 5 5  5 5 4 5 5 . . .
. . 2 2 2 2 2 1  1 2 2 2 2 2 . .  . . . . . . . .  . . . . . . . .  . . 5 5 5 5 5 4  4 5 5 5 5 5 . .
. 2 2 1 2 2 2 2  2 2 2 2 1 2 2 .  . . . . . . . .  . . . . . . . .  . 5 5 4 5 5 5 5  5 5 5 5 4 5 5 .
. 2 2 2 2 2 1 2  2 1 2 2 2 2 2 .  . . . . . . . .  . . . . . . . .  . 5 5 5 5 5 4 5  5 4 5 5 5 5 5 .
2 2 2 2 1 2 2 2  2 2 2 1 2 2 2 2  . . . . . . . .  . . . . . . . .  5 5 5 5 4 5 5 5  5 5 5 4 5 5 5 5
2 2 1 2 2 2 2 1  1 2 2 2 2 1 2 2  . . . . . . . .  . . . . . . . .  5 5 4 5 5 5 5 4  4 5 5 5 5 4 5 5

2 2 2 2 2 1 2 2  2 2 1 2 2 2 2 2  . . . . . . . .  . . . . . . . .  5 5 5 5 5 4 5 5  5 5 4 5 5 5 5 5
. 2 2 1 2 2 2 1  1 2 2 2 1 2 2 .  . . . . . . . .  . . . . . . . .  . 5 5 4 5 5 5 4  4 5 5 5 4 5 5 .
. . 2 2 2 2 2 2  2 2 2 2 2 2 . .  . . . . . . . .  . . . . . . . .  . . 5 5 5 5 5 5  5 5 5 5 5 5 . .
. . . . 2 2 2 3  3 2 2 2 . . . .  . . . . . . . .  . . . . . . . .  . . . . 5 5 5 3  3 5 5 5 . . . .
. . . . . . 3 3  3 3 . . . . . .  . . . . . . . .  . . . . . . . .  . . . . . . 3 3  3 3 . . . . . .
. . . . . . 3 3  3 3 . . . . . .  . . . . . . . .  . . . . . . . .  . . . . . . 3 3  3 3 . . . . . .
. . . . . 3 3 3  3 3 3 . . . . .  . . . . . . . .  . . . . . . . .  . . . . . 3 3 3  3 3 3 . . . . .
. . . . 3 3 3 3  3 3 3 3 . . . .  . . . . . . . .  . . . . . . . .  . . . . 3 3 3 3  3 3 3 3 . . . .

2 2 2 2 2 2 2 2  2 2 2 2 2 2 2 2  7 7 7 7 7 7 7 7  7 7 7 7 7 7 7 7  5 5 5 5 5 5 5 5  5 5 5 5 5 5 5 5
2 1 2 2 2 1 2 2  2 1 2 2 2 1 2 2  7 6 6 7 7 7 7 7  7 6 6 7 7 7 7 7  5 4 5 5 5 4 5 5  5 4 5 5 5 4 5 5
2 2 1 2 2 2 1 2  2 2 1 2 2 2 1 2  7 7 7 7 7 6 6 7  7 7 7 7 7 6 6 7  5 5 4 5 5 5 4 5  5 5 4 5 5 5 4 5
3 3 3 3 3 3 3 3  3 3 3 3 3 3 3 3  7 7 7 7 7 7 7 7  7 7 7 7 7 7 7 7  3 3 3 3 3 3 3 3  3 3 3 3 3 3 3 3
3 3 3 3 3 3 3 3  3 3 3 3 3 3 3 3  7 7 6 6 7 7 7 7  7 7 6 6 7 7 7 7  3 3 3 3 3 3 3 3  3 3 3 3 3 3 3 3
3 3 1 3 3 3 3 3  3 3 1 3 3 3 3 3  7 7 7 7 7 7 7 6  7 7 7 7 7 7 7 6  3 3 4 3 3 3 3 3  3 3 4 3 3 3 3 3
3 3 3 3 3 1 3 3  3 3 3 3 3 1 3 3  6 7 7 7 7 7 7 7  6 7 7 7 7 7 7 7  3 3 3 3 3 4 3 3  3 3 3 3 3 4 3 3
3 3 3 3 3 3 3 3  3 3 3 3 3 3 3 3  7 7 7 7 6 6 7 7  7 7 7 7 6 6 7 7  3 3 3 3 3 3 3 3  3 3 3 3 3 3 3 3
