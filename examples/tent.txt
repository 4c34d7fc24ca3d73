# A tent, with empty sky beside it. 1 is the canvas, and 2 is the doorway.
. . . . . . . 1  1 . . . . . . .  . . . . . . . .
. . . . . . 1 1  1 1 . . . . . .  . . . . . . . .
. . . . . 1 1 1  1 1 1 . . . . .  . . . . . . . .
. . . . 1 1 1 1  1 1 1 1 . . . .  . . . . . . . .
. . . 1 1 1 1 2  2 1 1 1 1 . . .  . . . . . . . .
. . 1 1 1 1 1 2  2 1 1 1 1 1 . .  . . . . . . . .
. 1 1 1 1 1 2 2  2 2 1 1 1 1 1 .  . . . . . . . .
1 1 1 1 1 1 2 2  2 2 1 1 1 1 1 1  . . . . . . . .
