DESK CHART
Each passage shows the voice to read. Desk 1 is at the front, and voice 1 is on top.

== Opening night ==

-- serenade --
Violin I, 6 desks (staves: Violin I)
                     Desks  1-2  3  4  5-6
                     Part   A    B  C  D
1-prelude  bars 2-3  in 2   1    1  2  2
2-elegy    bar 1     in 3   1    2  2  3

Violin II, 5 desks (staves: Violin II)
No divisi. Every desk reads part A.

Viola, 4 desks (staves: Viola)
                  Desks  1-2  3-4
                  Part   A    B
1-prelude  bar 3  in 2   1    2

Cello, 3 desks (staves: Violoncello e Basso, Violoncello)
                Desks  1-2  3
                Part   A    B
2-elegy  bar 2  in 2   1    2

Double bass, 2 desks (staves: Violoncello e Basso)
No divisi. Every desk reads part A.

-- air.musicxml --
Violin I, 6 desks (staves: Violini I)
No divisi. Every desk reads part A.

Violin II, 5 desks (staves: Violini II)
No divisi. Every desk reads part A.

Viola, 4 desks (staves: Viole)
No divisi. Every desk reads part A.

Cello, 3 desks (staves: Violoncelli)
            Desks  1  2  3
            Part   A  B  C
air  bar 1  in 3   1  2  3

Double bass, 2 desks: tacet
