# Divisi Part Planner

This program helps an orchestra's librarian to prepare the string parts for a season. It reads the scores, and works out which parts have to be printed, how many copies of each, and who reads them.

String players sit in pairs, and each pair shares a music stand and one printed part. Such a pair is a **desk**, and a section's desks are numbered from the front. In a **divisi**, a section divides to play two or more lines at once, which are called voices. Each desk reads one of those voices, so the desks of one section may need different parts. A desk that has nothing to play in a work gets a **tacet** sheet, which tells it so.

## Running it
You need Stet, Python 3.11 or later and a C compiler. From the top of the project, these commands build the program and plan the sample season:

    stet build
    tmp/main testdata/season.json --library testdata/scores --out tmp/plan

The program needs the folder main.foreign that's built beside it, so keep the two together.

The season file gives each concert's works, its desks, and the spare copies to print of each work. A count that's left out is 0. This is the sample:

    {"concerts": [
      {"name": "Opening night",
       "desks": {"violin1": 6, "violin2": 5, "viola": 4, "cello": 3, "bass": 2},
       "spares": {"violin1": 2, "viola": 1},
       "works": ["serenade", "air.musicxml"]}
    ]}

A work is a MusicXML file in the library folder (.musicxml, .xml or .mxl), or a folder of such files there.

The run writes two documents in tmp/plan. The desk chart, desk-chart.txt, is for the section leaders. It shows which voice each desk reads in each passage, counting from the top voice:

    Violin I, 6 desks (staves: Violin I)
                         Desks  1-2  3  4  5-6
                         Part   A    B  C  D
    1-prelude  bars 2-3  in 2   1    1  2  2
    2-elegy    bar 1     in 3   1    2  2  3

Desk 3 reads the top voice in the prelude and the middle one in the elegy. No other desk does both, so it needs a part of its own. The print list, print-list.txt, says how many copies to make of each part:

    Section      Part   Desks  Spares  Copies
    Violin I     A      1-2         1       3
    Violin I     B      3           1       2
    Violin I     C      4           0       1
    Violin I     D      5-6         0       2
                 total              2       8

### Checking a new score
The program matches staves to sections by their names, in English, Italian, German or French. It also looks at the playback sound that the file gives a staff. The chart names each section's staves, and the print list names the rest. Look over both for a new score, since **a misread score can give a wrong plan with no error.** "Limits", below, says where that happens.

A staff is **doubtful** for a section that doesn't read it, but may have music on it. A staff named "Bassi" below the violas is an example. If a section has desks, and no staff of its own in a movement with such a staff, the program doesn't guess, and marks the section NOT PLANNED. A correction settles it.

### When something can't be planned
| Exit code | Meaning |
|-|-|
| 0 | Everything was planned. |
| 1 | A work couldn't be read or has a correction that doesn't fit, or a section has too few desks or may be on a doubtful staff. Both documents say NOT PLANNED there, and have the rest of the season. |
| 2 | The command line, the season file or the library folder is wrong, or the Python library couldn't start. Nothing was written. |
| 3 | The documents couldn't be written. |

The scores are read by a library of Python code. If it crashes, it's started again and the work gets a second try. After a second crash that work is NOT PLANNED, and the run goes on. Opening the folder gets a second try too, and after a second crash there the run doesn't start. A crash before that, as the library first starts, stops the run with exit code 2 or 101 and writes nothing, so run it again.

### Playing a work with fewer desks
A concert may have "reduced" beside "works". Only that many desks, from the front, play that work in that concert. A section that's left out plays in full.

    "reduced": [{"work": "serenade", "desks": {"violin1": 3, "bass": 1}}]

The desks that sit out get a tacet sheet each, and the chart names them under the section's heading. The spares go only to the playing desks' parts. With that line in the sample, the print list has:

    Section      Part   Desks  Spares  Copies
    Violin I     A      1           1       2
    Violin I     B      2           1       2
    Violin I     C      3           0       1
    Violin I     tacet  4-6         0       3
                 total              2       8

A reduction never drops written music. A section is NOT PLANNED if it's reduced to fewer desks than a passage has voices, or to 0 when it has notes or may be on a doubtful staff. To leave out a section that has notes, correct its staves to no section, which applies in every concert.

### Correcting how a score is read
The season file may have "corrections" beside "concerts". Each applies wherever a concert lists its work, spelled the same. Either of its two lists may be left out.

    "corrections": [{"work": "serenade",
      "staves": [{"name": "Violoncello e Basso", "sections": ["cello", "bass"]}],
      "passages": [{"movement": "1-prelude", "section": "violin1",
                    "from": "2", "to": "3", "voices": 3, "solos": 1}]}]

**A staff correction** gives every staff with exactly that name, as the documents show it, to just those sections. An empty list gives it to none. Such a staff is never doubtful, or refused for its name. To pick one of several staves with the same name, add `"nth": 1` for the top one, and so on. That only applies in files that have several.

**A passage correction** applies after the staff corrections. It says that the section has that many written voices in all, in each of those bars. Movements and bars are named as in the chart. "From" is the movement's first bar with that number, and "to" is the first with its number from there on. The first "solos" voices, 0 by default, get one desk each from the front, and the other voices share the remaining desks. With those corrections in the sample, the chart has:

                         Desks             1  2  3-4  5-6
                         Part              A  B  C    D
    1-prelude  bars 2-3  in 3 (corrected)  1  2  2    3
    2-elegy    bar 1     in 3              1  1  2    3

A correction that doesn't fit its score makes the work NOT PLANNED, with a reason such as `staff correction 2: no staff is named "Basso"`. NOTES.md says what doesn't fit, what's an error in the season file, and how names are read and voices are counted.

## What's proved
The proofs cover the planning, and take the library's reading of each score as true. These jobs are only tested, so every rule below depends on them:
- Reading the scores and the season file, and looking up a section's counts there.
- Putting each work's plan under the right work and concert.
- Writing the plans out as the two documents, and saving them.

The proofs also say nothing about a run that ends in a panic.

These are proved of a section that has a plan (src/parts.stet and src/planner.stet):
- Each desk gets exactly one part, or one tacet sheet if it sits out. No two parts are the same.
- In every passage, every voice is read by at least one desk.
- Desks that read the same voice are adjacent.
- Each solo is read by just one desk, the first by the front desk and so on.
- A desk's voice in a passage depends only on how many desks play, and on that passage's voices and solos.
- The copies, tacet sheets included, add up to the concert's desks plus the spares. Each part has a copy for each of its desks.
- In a reduced work, the desks that play get the same parts as in a concert with only that many desks.

These are proved of a work (src/planner.stet):
- Each section that plays or has desks is listed once, and no other is.
- A section is planned for all of its own passages and no others. Each keeps its movement's name, its voices and its solos.
- A section that has desks is in doubt exactly when some movement has a staff that's doubtful for it and none of its own, or when it has no notes or passages and a staff may name it. Which sections a staff is doubtful for, or may name, is only tested.
- A section is tacet exactly when it has no notes or passages, and isn't in doubt.
- A section is NOT PLANNED exactly when it's in doubt, or it has notes and no desk plays, or fewer desks play than a passage has voices.
- Once a work is read and has passed the checks below, the whole of it is NOT PLANNED only if it has no string staff or passage.

These are proved of a run (src/main.stet, src/season.stet, src/reading.stet and src/report.stet):
- Every concert and work in the season file gets an entry, in order.
- Each work is planned from the library's reading of that work.
- Every corrected work is in some concert, and the library is given each work's own corrections and no others. Applying them is checked and tested, as below.
- Every reduction is for a work in its own concert, and sets how many desks play that work there. Every other section and work is played in full.
- Apart from `--help`, exit code 0 means that every work and section has a plan, and that saving reported no error.

## What's checked as it runs
A work is NOT PLANNED unless the library's answer passes these checks:
- Every passage has at least one voice, and fewer solos than voices.
- Every correction is in it. A staff correction has a staff with just its sections, which isn't doubtful. A passage correction has a passage with its section, voices and solos. That they're the right staves and bars is only tested.

## What's only tested
- **Counting a score's voices and passages, and finding its movements and its silent staves.** test/voices.py tries each rule on small scores. test/drawn.py runs the program on 1,500 drawn works, with chords, harmonics, div. marks, rests, cues, unison and shared staves, and several movements to a file. It compares both documents with a plain model of the rules. All the scores are made up, so a convention that the rules don't know would be missed by both.
- **Fitting corrections to a score, leaving every other bar as it was, and which misfit is reported.** test/drawn.py plans each of its works again with drawn corrections, and compares every desk's voice with the model. test/works.py has the odd cases, such as bar numbers that repeat.
- **Showing a reduction in the documents.** test/drawn.py plans each of its works once more with drawn reductions, and compares the voices, tacet rows, spares and totals with the model. test/works.py has the exact text.
- **Matching staves to sections, and telling which are doubtful.** test/staff_names.py tries combinations of hand-picked names, joints, groups and sounds. So it's only tested that a section which a staff names reads it or is in doubt, and that a staff named for one section goes to no other.
- **Finding and opening the scores.** test/works.py tries stray files and links in a work's folder, and test/score_files.py tries damaged files.
- **Recovering from a crash.** test/crash.py kills the library as it reads. test/opening.py crashes it as it loads, opens, reads and shuts down, at the start and after an earlier crash.
- **Some smaller jobs.** These are the others named at the top of "What's proved", refusing a work that's reduced twice, the order of sections and passages, the names of the staves, which movement a doubt names, and sharing the voices and spares evenly.

`stet prove` checks the proofs, and `stet test --scripts` runs all of the tests.

## Limits
A score can't always settle what's meant, and some of these are known faults. Unless a line says that something is refused or NOT PLANNED, the run gives no warning. A correction can mend a staff's sections or a passage's voices.

### A section that plays may get tacet sheets
- **A bare "Bassi", "Alto" or "Viol. I" names no section.** Such a staff is doubtful unless its place or a string sound gives it one. The sound of a keyboard, a drum or another known instrument lifts that doubt.
- **A staff of a section's own lifts a doubt, even if it's empty.** So the section's music is missed on "Bassi", "Alto", "Viol. I", "Continuo", "Bassi (Fagotti)", "Violins 1-2", "Vc. (C.B.)" or a soloist's staff.
- **The basses' music on "Violoncelles et C.B." is missed** if they have a staff of their own too. If theirs is empty all through the work, they're NOT PLANNED instead.
- **A wind's or a singer's sound hides a string staff,** even one named "Viola".
- **A single letter beside a name is a label,** so "Vc. B." misses the basses.
- **A bass's name may be taken for a wind's size.** "Kontrabass" over "Tuba" on two lines is a wind, as "Bass Clarinet" and "Clarinet (Contrabass)" are.

### A silent section may be refused
- **A name that isn't known is doubtful,** such as a guitar's or a narrator's. Correct that staff to no sections.
- **So is a harmless word beside a section's name,** as in "Violas (outside)" or "Violoncello obbligato". It refuses every section that has desks and no staff. Correct that staff to its sections.

### Desks may be seated on the wrong staff
- **Singers just below the strings are taken for strings.** "Soprano & Alto", "Alto (Coro)" and "Alto Voice" just below the violins go to the violas. "Tenor & Bass" and "Bass-Baritone" just below the cellos go to the basses. A singer's sound prevents that.
- **A string sound beats most known names,** so a "Harp" or a "Tenor" with a cello's sound is the cellos'. An electric bass's sound doesn't keep "Bass", below the cellos, from the basses.
- **A wind's size may be taken for the basses.** "Contrabass (Clarinet)" and "Clarinet, Contrabass" are theirs, unless they have a wind's sound.
- **A soloist's staff has to say so.** Otherwise it counts as one of the section's voices, as "Viola" does in a group "Solo Quartet".
- **"Violoncelles seuls" and "Viole sole" are read as soloists,** even where they mean the section alone. "Altos" or "Basses" just below a soloist's staff is doubtful, unless it has a string sound.
- **Two violin numbers with no "and" are unclear.** "Violin I (II)" and "Violins I-II" are shared by both sections. "Violins 1-2" and "Violin I 2" are the firsts', and are doubtful for the seconds.
- **A silent upper staff keeps its desks.** With a "Violoncello" that rests all through a movement above "Violoncello e Basso", half of the cellos get only rests.
- **A staff for the unisons has to be the top one of three or more.** If it plays in even one bar with another, it counts all through that movement, and the front desks sit on its rests. Where the lowest of three staves rests, the bar is "in 2", and some desks change lines for it.

### A divisi may be missed
- **A section's second staff needs a known name or a string sound.** A staff that's just "div." below "Viola" is only listed at the end of the work's print list.
- **Two voices on a shared staff are always one for each section.** That holds under "Vc. div., Cb. tacet", and where both are on the upper of two five-line staves. A div.'s number is ignored there.
- **The sections that a mark names aren't read.** After "Vc. div.", a "Cb. unis." on a later beat also ends the cellos' div.
- **Other words can end a div. or change its number,** such as "a 1/4 tone flat", "in unison rhythm with the horns" or "ritmo a 2 battute". An "a 2" that means "together" is read as "div. a 2".
- **A plain note and a natural harmonic in one chord are one voice,** even under a div.

### A divisi may be invented, or have too many voices
- **Some words pass for a div.,** and split the double stops. "Gradually get louder", "don't divide" and "n. div." all do.
- **"Tutti", "réunis" and "non più div." don't end a div.,** so later double stops are split.
- **A div.'s number may be lost,** and then a four-note chord is "in 4". That happens with "div. pizz. a 2", "a 2 div.", "div. a due" and "2-fach geteilt". A bare "in 3" or "a tre" isn't read.
- **A cue staff, an ossia staff or a hidden staff counts as a voice.** So do notes that are only printed small, without being marked as cues, and a harmonic's diamond that's entered as a second voice.

### Bars and movements may be misnamed
- **The chart uses the file's own bar numbers.** If the file gives other numbers to print, in a bar's `text`, those are ignored.
- **Movements in one file are found only by those numbers.** If they run on, or start again at 2, it's one movement, and a div. carries over. A pickup that's numbered "X1" stays with the movement before.
- **Any return to bar 0 or 1 begins a movement,** and ends a div. That includes a trio that's numbered from 1, and an uncounted bar 0 in the middle of a movement.
- **Files that are named by Roman numerals** are charted in the order I, II, IV, IX, V, X.
- **A correction can't begin at the second of two bars with the same number.**
- **A correction's accents have to be encoded as the file name's are.** "élégie" doesn't match a name whose accents are separate characters, as a Mac may write it, and the work is NOT PLANNED.

### A work's folder may lose or gain a movement
- **Only .xml, .musicxml and .mxl files count.** A "2.mscz" beside "1.xml" is skipped, and so is a link whose folder is gone.
- **Every such file counts.** A copy such as "1 old.xml" is charted as a further movement. A subfolder of old versions or of parts refuses the work, unless its name begins with a dot.

### Running and saving
- **A work is read again for each concert,** and nothing is printed meanwhile. A ballet that took 9 seconds for one concert took 5 minutes for 30.
- **There's no time limit,** so a read that never ends holds up the whole season.
- **Don't make the two documents links.** The print list is written through its link, but the chart's link is replaced by a plain file. So the folder that they led to has a new list beside the old chart. The chart also loses any permissions that you gave it.

## Finding your way in the code
src/main.stet runs the season, src/planner.stet plans one work, and src/report.stet writes the documents. src/library.stet declares what the Python library reports, and src/library.py answers it. There, src/assigning.py decides whose each staff is, and src/divisi.py counts the voices. The scripts in test/ share their helpers, which are the files that don't begin with `#!`.
