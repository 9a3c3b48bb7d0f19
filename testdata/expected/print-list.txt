PRINT LIST
The desk chart says which voices go in each part. Copies include the spares.

== Opening night ==

-- serenade --
Section      Part   Desks  Spares  Copies
Violin I     A      1-2         1       3
Violin I     B      3           1       2
Violin I     C      4           0       1
Violin I     D      5-6         0       2
             total              2       8
Violin II    A      1-5         0       5
Viola        A      1-2         1       3
Viola        B      3-4         0       2
             total              1       5
Cello        A      1-2         0       2
Cello        B      3           0       1
             total              0       3
Double bass  A      1-2         0       2

-- air.musicxml --
Section      Part   Desks  Spares  Copies
Violin I     A      1-6         2       8
Violin II    A      1-5         0       5
Viola        A      1-4         1       5
Cello        A      1           0       1
Cello        B      2           0       1
Cello        C      3           0       1
             total              0       3
Double bass  tacet  1-2         0       2
Staves in no string section: Oboe
