# Two torches. The left one flares up, and then burns down to embers.

. . . . . . . .  . . . . . . . .
. . . 1 . . . .  . . . 1 . . . .
. . . 1 1 . . .  . . . 1 1 . . .
. . 1 1 1 . . .  . . 1 1 1 . . .
. . 1 1 1 1 . .  . . 1 1 1 1 . .
. 1 1 1 1 1 1 .  . 1 1 1 1 1 1 .
. 1 1 1 1 1 1 .  . 1 1 1 1 1 1 .
. . 1 1 1 1 . .  . . 1 1 1 1 . .

pin 0 at 0,0

frame 0 0
. . . . 1 . . .  . . . . . . . .
. . . . 1 . . .  . . . . . . . .
. . . 1 1 . . .  . . 2 . . . . .
. . . 1 1 1 . .  . . 2 2 . . . .
. . 1 1 2 1 . .  . . 2 3 2 . . .
. 1 1 2 2 1 1 .  . 2 2 3 3 2 . .
. 1 1 2 2 1 1 .  . 2 3 3 3 3 2 .
. . 1 1 1 1 . .  . . 2 2 2 2 . .
