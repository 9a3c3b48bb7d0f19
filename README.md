# Divisi Part Planner

Plans the string parts for an orchestra's season. It reads MusicXML scores, works out which voice each desk reads in every divisi passage, and writes a print list for the librarian and a desk chart for the section leaders.

## Running it
Building needs Python 3.11 or later and a C compiler. The program needs the folder main.foreign that's built beside it.

    stet build
    tmp/main testdata/season.json --library testdata/scores --out tmp/plan

That writes print-list.txt and desk-chart.txt in tmp/plan. The chart has a table like this for each section that divides:

    Violin I, 6 desks (staves: Violin I)
                         Desks  1-2  3  4  5-6
                         Part   A    B  C  D
    1-prelude  bars 2-3  in 2   1    1  2  2
    2-elegy    bar 1     in 3   1    2  2  3

The season file gives each concert's desks, spares and works. A count that's left out is 0.

    {"concerts": [
      {"name": "Opening night",
       "desks": {"violin1": 6, "violin2": 5, "viola": 4, "cello": 3, "bass": 2},
       "spares": {"violin1": 2, "viola": 1},
       "works": ["serenade", "air.musicxml"]}
    ]}

A work is a file in the library folder (.musicxml, .xml or .mxl), or a folder of such files there. A folder is NOT PLANNED if a subfolder holds a score, or if two scores' names differ only in their endings. Where a file's bar numbers go back to 0 or 1, a new movement begins, and they're named "symphony (1)", "symphony (2)" and so on. Staves are matched to sections by their names, in English, Italian, German or French. The chart names each section's staves and the print list names the rest, so look at those for a new score. A staff that may be a section's, such as "Bassi" below the violas, is doubtful. One whose name isn't understood in full, such as "Violoncelles et C.B.", keeps the sections that are known and is doubtful for the others. A section that has desks, and no staff in a movement with one that's doubtful for it, is NOT PLANNED. NOTES.md says how voices are counted.

| Exit code | Meaning |
|-|-|
| 0 | Everything was planned. |
| 1 | A work couldn't be read or has a correction that doesn't fit, or a section has too few desks or may be on a doubtful staff. Both documents say NOT PLANNED there, and have the rest of the season. |
| 2 | The command line, the season file or the library folder is wrong, or the library couldn't start. Nothing was written. |
| 3 | The documents couldn't be written. |

If the library crashes, it's started again and the work gets a second try. After a second crash that work is NOT PLANNED, and the run goes on. Opening the folder gets a second try too. A crash before that, as the library first starts, stops the run with exit code 2 or 101 and writes nothing, so run it again.

## Playing a work with fewer desks
A concert may have "reduced" beside "works". Only that many desks, from the front, play that work in that concert. A section that's left out plays in full.

    "reduced": [{"work": "concerto.xml", "desks": {"violin1": 6, "bass": 2}}]

The desks that sit out get a tacet sheet each, and the chart names them under the section's heading. The spares go to the playing desks' parts. With 8 desks and 3 spares, the print list has:

    Section   Part   Desks  Spares  Copies
    Violin I  A      1-3         2       5
    Violin I  B      4-6         1       4
    Violin I  tacet  7-8         0       2
              total              3      11

A reduction never drops written music. A section is NOT PLANNED if it's reduced to fewer desks than a passage has voices, or to 0 when it has notes or may be on a doubtful staff. To leave out a section that has notes, correct its staves to no section, which applies in every concert. NOTES.md says what's an error in the season file.

## Correcting how a score is read
The season file may have "corrections" beside "concerts". Each applies wherever a concert lists its work, spelled the same. Either list may be left out.

    "corrections": [{"work": "concerto",
      "staves": [{"name": "Bassi", "sections": ["cello", "bass"]},
                 {"name": "Violoncello", "nth": 1, "sections": []}],
      "passages": [{"movement": "allegro", "section": "violin1",
                    "from": "1", "to": "2", "voices": 3, "solos": 1}]}]

**Staves.** Every staff with exactly that name, as the documents show it, belongs to just those sections, or to none. It's never doubtful, or refused for its name. The optional "nth" picks one, counting from the top, and only in files with several staves of that name.

**Passages** apply after the staves. The section has that many written voices in all, in each of those bars. Movements and bars are named as in the chart. "From" is the movement's first bar with that number, and "to" is the first with its number from there on. So where a movement has two bars of one number, a correction can't begin at the second. The first "solos" voices, 0 by default, get one desk each from the front, and the other voices share the remaining desks:

                       Desks             1  2-4  5  6-8
                       Part              A  B    C  D
    allegro  bars 1-2  in 3 (corrected)  1  2    2  3
    allegro  bar 3     in 2              1  1    2  2

A shared staff with too many voices is accepted in bars that are corrected for each of its sections. A correction that doesn't fit its score makes the work NOT PLANNED, with a reason such as `staff correction 2: no staff is named "Basso"`. NOTES.md says what doesn't fit, and what's an error in the season file.

## Where a score can be misread
A score can't always settle what's meant, so each of these has one simple rule, which NOTES.md gives in full. A correction can mend a staff's sections or a passage's voices.
- **Doubtful staves.** A name that isn't known, such as a guitar's or a narrator's, is doubtful too, so it can refuse a section that really is silent. Correct that staff to no sections. A section isn't in doubt in a movement where it has a staff, even a silent one, so music for it on "Bassi" or "Continuo" is missed. So is a string staff that's given a wind's or a singer's sound. One with a keyboard's or a drum's is doubtful.
- **Names that are partly understood.** Only sections' names, labels, "div." and known instruments are understood, and no other spelling is guessed. So a harmless word, as in "Violas (outside)" or "Violoncello obbligato", also refuses every section that has desks and no staff. Correct that staff to its sections. A single letter beside a name is a label, so "Vc. B." misses the basses. If they have a staff of their own, their music on "Violoncelles et C.B." is missed too, unless theirs is empty all through the work, and then they're NOT PLANNED. That exception needs an "and" or a "with", which "Vc. (C.B.)" lacks.
- **A wind's size.** "Bass Clarinet" and "Clarinet (Contrabass)" are winds, and so is "Kontrabass" over "Tuba" on two lines. An instrument in brackets is a name of its own, so "Contrabass (Clarinet)" is the basses'.
- **Two violin numbers with no "and".** "Violins 1-2" and "Violin I 2" are the firsts', and are doubtful only for the seconds. "Violins I-II" and "Violin I (II)" are shared.
- **Soloists.** "Violoncelles seuls" and "Viole sole" are read as soloists, even where they mean the section alone. "Altos" or "Basses" just below a soloist's staff is doubtful, unless it has a string sound.
- **A bare "a 3"** counts only while a div. is in force on its own staff. There, an "a 2" that means "together" is read as "div. a 2". "In 3" and "a tre" aren't read.
- **Div. and unis. at once.** They have to be on the same beat, and the sections that they name aren't read. So a later "Cb. unis." also ends the cellos' div. On a shared staff, a div.'s number is ignored, and two voices are always one for each section.
- **A unison staff** has to be the top one of three or more. If it plays in even one bar with another, it counts all through that movement, and the front desks sit on its rests. Where the lowest of three staves rests, the bar is "in 2", and some desks change lines for it.
- **Movements in one file** are found only by their bar numbers. If those run on, or start again at 2, it's one movement, and a div. carries over. A trio that's numbered from 1 is a new movement, and a pickup that's numbered "X1" stays with the movement before.
- **A work's folder.** Any .xml, .musicxml or .mxl file counts as a score, so a subfolder of old versions or of parts refuses the work, unless its name begins with a dot. A copy under another name, such as "1 old.xml", is charted as a further movement.

## What's proved
The proofs cover the planning, and take the library's reading of each score as true. **A misread score can still give a wrong plan with exit code 0.** These jobs are only tested, so every rule below depends on them:
- Reading the scores and the season file, and looking up a section's counts there.
- Putting each work's plan under the right work and concert.
- Writing the plans out as the two documents, and saving them.

The proofs also say nothing about a run that ends in a panic.

In a section that has a plan (src/parts.stet and src/planner.stet):
- Each desk gets exactly one part, or one tacet sheet if it sits out. No two parts are the same.
- In every passage, every voice is read by at least one desk.
- Desks that read the same voice are adjacent.
- Each solo is read by just one desk, the first by the front desk and so on.
- A desk's voice in a passage depends only on how many desks play, and on that passage's voices and solos.
- The copies, tacet sheets included, add up to the concert's desks plus the spares. Each part has a copy for each of its desks.
- In a reduced work, the desks that play get the same parts as in a concert with only that many desks.

In a work (src/planner.stet):
- Each section that plays or has desks is listed once, and no other is.
- A section is planned for all of its own passages and no others. Each keeps its movement's name, its voices and its solos.
- A section that has desks is in doubt exactly when some movement has a staff that's doubtful for it and none of its own, or when it has no notes or passages and a staff may name it. Which sections a staff is doubtful for, or may name, is only tested.
- A section is tacet exactly when it has no notes or passages, and isn't in doubt.
- A section is NOT PLANNED exactly when it's in doubt, or it has notes and no desk plays, or fewer desks play than a passage has voices.
- Once a work is read and has passed the checks below, the whole of it is NOT PLANNED only if it has no string staff or passage.

In a run (src/main.stet, src/season.stet, src/reading.stet and src/report.stet):
- Every concert and work in the season file gets an entry, in order.
- Each work is planned from the library's reading of that work.
- Every corrected work is in some concert, and the library is given each work's own corrections and no others. Applying them is checked and tested, as below.
- Every reduction is for a work in its own concert, and sets how many desks play that work there. Every other section and work is played in full.
- Apart from `--help`, exit code 0 means that every work and section has a plan, and that saving reported no error.

## What's checked as it runs
A work is NOT PLANNED unless the library's answer passes these checks:
- Every passage has at least one voice, and fewer solos than voices.
- Every correction is in it. A staff correction has a staff with just its sections, which isn't doubtful. A passage correction has a passage with its section, voices and solos. That they're the right staves and bars is only tested.

## What's only tested
- **Counting a score's voices and passages, and finding its movements and its silent staves.** test/drawn.py runs the program on 1,500 drawn works, with chords, harmonics, div. marks, rests, cues, unison and shared staves, and several movements to a file, and compares both documents with a plain model of NOTES.md. All the scores are made up, so a convention that NOTES.md doesn't know would be missed by both.
- **Fitting corrections to a score, leaving every other bar as it was, and which misfit is reported.** test/drawn.py plans each of its works again with drawn corrections, and compares every desk's voice with the model. test/works.py has the odd cases, such as bar numbers that repeat.
- **Showing a reduction in the documents.** test/drawn.py plans each of its works once more with drawn reductions, and compares the voices, tacet rows, spares and totals with the model. test/works.py has the exact text.
- **Matching staves to sections, telling which are doubtful, and reading the files,** on combinations of hand-picked names, joints, groups and sounds, and on damaged files (test/reader.py). So it's only tested that a section which a staff names reads it or is in doubt, and that a staff named for one section goes to no other.
- **Finding a folder's scores,** with pairs of stray files and with links (test/works.py).
- **Recovering from a crash.** test/crash.py kills the library as it reads. test/opening.py crashes it as it loads, opens, reads and shuts down, at the start and after an earlier crash.
- The other jobs named at the top of "What's proved", refusing a work that's reduced twice, the order of sections and passages, the names of the staves, which movement a doubt names, and sharing the voices and spares evenly.
