# Reviews

## 2027-01-07, at 6f6776a

I ran the built program on about 100 made-up scores and seasons: staff and group names, words that resemble marks, reductions with solos and spares, repeated JSON fields, files cut short, UTF-16 and .mxl, links, two runs at once, 2^56 desks, 100,000 bars (11 s), and test/crash.py. There were no real exports to try. I found nothing wrong in the seating, the copies, the season file, saving or crash recovery. All six bugs are in reading a score.

### Bugs, worst first
Each exits with 0 and prints no error. Every staff below has notes in each bar, in one voice unless it says otherwise, and every section named has desks.

1. **A bass staff that names another instrument without an "and" gets its players tacet sheets.**
   - Input: staves "Viola" and "Bassi (Fagotti)". The same happens with "Basso (Cembalo)", "Basso (Organo)", "Bassi (senza Fagotti)", and "Fagotti" over "Bassi" on two lines.
   - Right: the cellos and basses are NOT PLANNED, as they are for "Fagotti e Bassi". NOTES.md says that "Bassi" isn't known by name "even beside an instrument that is", and rule 7 forbids the tacet.
   - Seen: "Cello, 4 desks: tacet" and "Double bass, 2 desks: tacet".
   - Also: below "Violoncello", a staff "Contrabasso (Fagotto ad lib.)" or "Double Bass or Tuba", with the sound strings.contrabass. NOTES.md gives a string staff that also names a wind to its section, as happens for "Contrabasso e Fagotto". Seen: "Double bass, 2 desks: tacet".

2. **A staff that names both violin sections goes to the firsts alone, and the seconds get tacet sheets.**
   - Input: one staff, "1st Violins & 2nd Violins", with two voices in bar 1. The same happens with "1. Violine und 2. Violine", "1ers et 2ds Violons", "Violini 1º e 2º", and "Violino I" over "Violino II" on two lines.
   - Right: a shared staff, with one voice for each section, as for "1st & 2nd Violins" or "Violin I & Violin II". Failing that, NOT PLANNED. The seconds are named on a staff with notes, so they aren't silent.
   - Seen: "Violin II, 5 desks: tacet", and bar 1 "in 2" for Violin I, whose back desks read the seconds' line.

3. **"Vc." or "Va." in a group that's named for two sections goes to both, which loses a real divisi and invents another.**
   - Input: a group "Violoncelli e Bassi" around staves "Vc." and "Cb.", of two bars. "Vc." has two voices in bar 1.
   - Right: the cellos are in 2 in bar 1, and the basses don't divide, as when the staff is "Vlc.". "Vc." is an instrument's name, and only a label such as "II" or "b" takes its group's.
   - Seen: the cellos have "No divisi", against rule 2. The basses are in 2 in bars 1-2, with desk 1 on the cellos' staff. With a group "Violas & Cellos" around "Va." and "Vc.", both sections are in 2 throughout.

4. **The firsts' second staff also goes to the seconds, if it's labeled "II".**
   - Input: a group "Violino I" around staves "I" and "II", of two bars, and then a staff "Violino II". "II" has two voices in bar 1. Staves named "Violin I (I)" and "Violin I (II)" are shared out the same way.
   - Right: the firsts are in 3 in bar 1 and in 2 in bar 2, and the seconds don't divide. Both staves are inside the firsts' group, and the labels "1." and "2." are read that way.
   - Seen: the firsts are in 2 in bars 1-2, so a voice has no reader. The seconds are in 2 too, and their desks 1-3 read the firsts' lower staff.

5. **A desk's number is taken for the violin section's.**
   - Input: a staff "Violine I", and then a group "Violine II" around "1. Pult" and "2. Pult", both with the sound strings.violin.
   - Right: the seconds are in 2 and the firsts don't divide, or else NOT PLANNED, which NOTES.md gives for a violin staff that isn't named as I, II or a solo.
   - Seen: "Violin I, 6 desks (staves: Violine I, 1. Pult)" in 2, with desks 4-6 on the seconds' top line. The seconds have "No divisi".

6. **Some words that aren't a div. mark split the double stops.**
   - Input: a "Viola" with "gradually get louder" over a two-note chord in bar 1, and a three-note chord in bar 2. The same happens with "don't divide" and "n. div.".
   - Right: no divisi. A chord is a double stop without a div. mark, and "non div." and its like say only unis.
   - Seen: bar 1 "in 2" and bar 2 "in 3", in three parts.

### For the owner to decide
These follow README.md or NOTES.md, but could hurt. I tried each.

- **Should a reduction to 0 sit out a section that has notes?** The ticket says that 0 sits the whole section out. With "bass": 0 on a work with a bass line, the run exits with 1, says "Double bass plays, but has no desks", and lists no tacet sheets for them. A silent section is tacet anyway, so 0 never sits anyone out. This is NOTES.md's open question.

The rest give a wrong plan with exit 0:
- **Tacet sheets for a section that plays.** A staff "Violins 1-2" or "Violins 1.2" is the firsts' alone, so the seconds are tacet. So are the violas if "Viola" has a singer's sound, which the owner has accepted.
- **A section's second staff is missed** if its name isn't known, such as "div." below "Viola". The chart says "No divisi", and only the print list's last line names the staff.
- **Two voices on a shared staff are always one for each section.** The cellos' divisi is lost under "Vc. div., Cb. tacet", and even where both voices are on the upper of two five-line staves and the lower rests. After "Vc. div.", a later "Cb. unis." makes a three-note chord pass as no divisi.
- **Other words change a div.** After "div.", "a 1/4 tone flat" or "in unison rhythm with the horns" ends the divisi, and "ritmo a 2 battute" makes three-note chords "in 2".
- **A div. chord of a plain note and a natural harmonic,** written at its sounding pitch, is one voice.
- **Desks are seated on a line that isn't theirs.** A "Viola" in a group "Solo Quartet" counts as one of the section's voices, so half of the desks read it. A unison staff that plays in one bar with another seats the front desks on its rests in other bars.
- **A work's folder may lose or gain a movement.** "2.mscz" beside "1.xml" is skipped without a word, and so is a link "act2" whose folder is gone. "1 old.xml" is charted as a further movement.

## 2027-01-07, second review, at ee400e5

The code is the same as in the review above, so its six bugs stand and aren't repeated here. I ran the built program on about 110 more made-up scores and seasons: soloists' and singers' names in the four languages, MusicXML's own markup for cue staves and bar numbers, corrections that meet other rules, encodings, links in the library and in `--out`, a piped season file, signals, a score or the library replaced during a run, and a long run of one large work. There were no real exports to try. I found nothing wrong in the corrections or in reading the season file. A signal left the last documents alone, and a score that was cut short or replaced during a run was NOT PLANNED.

### Bugs, worst first
Each exits with 0 and prints no error. Every staff below has notes in each bar, in one voice unless it says otherwise, and every section named has desks. No staff has a sound unless one is given.

1. **A soloist's staff is given to half of the section, unless it has one of a few spellings.**
   - Input: staves "Viola sola" and "Viole", of two bars. "Sola" is the usual Italian for a viola. The same happens with "Viola solista", "Violoncelle seul", "Violoncelle soliste", "1er Violon seul" and "Cello soloists", each above its section's staff. It happens with "Solocello" and "Solobratsche" if they have their instruments' sounds.
   - Right: no divisi, as with "Viola solo". NOTES.md says that a staff that's named as a solo belongs to no section, and README.md that names are read in Italian, French and German.
   - Seen: the violas are "in 2" in bars 1-2. Desks 1-2 of 4 read the soloist's staff, even where it rests.

2. **A section gets tacet sheets when it shares a staff and only the other section's name is known.**
   - Input: one staff, "Violoncelles et C.B.". The same happens with "Violoncello e C.B.", "Cellos & D.B.", "Violoncelli e Violoni", "Vcl. u. K.-B." and "Violoncello e Continuo".
   - Right: the basses read the staff, or are NOT PLANNED, as they are with "C.B." on a staff of its own. The staff names them and has notes. NOTES.md doubts only a staff that's in no section, but this is the harm that rule 7 is for.
   - Seen: "Double bass, 2 desks: tacet". With "V.C. e Contrabasso" the cellos are tacet, and with "Viole e Bassi" both the cellos and the basses are.

3. **"2 Violini" is taken for the second violins, and the firsts get tacet sheets.**
   - Input: one staff, "2 Violini" or "2 Violins".
   - Right: a shared staff, or NOT PLANNED, which NOTES.md gives for a violin staff that isn't named as I, II or a solo. The number counts the violin parts.
   - Seen: "Violin I, 6 desks: tacet".
   - Also: with staves "Orch. I Violin I", "Orch. I Violin II", "Orch. II Violin I" and "Orch. II Violin II", the firsts get both of Orch. I's and the seconds both of Orch. II's. The orchestra's number is taken for the section's, much as in bug 5 above.

4. **Staves "I" and "II" in a group that's named for both violin sections each go to both.**
   - Input: a group "Violini I e II" or "Violins 1 & 2" around staves "I" and "II", of two bars.
   - Right: "I" is the firsts' and "II" the seconds', with no divisi, as in a group "Violini". Unlike in bug 3 above, these are true labels.
   - Seen: both sections are "in 2" throughout. The firsts' desks 4-6 read the seconds' line, and the seconds' desks 1-3 read the firsts'. If "I" has two voices in bar 1, the chart is the same, so that divisi is lost.

5. **"Senza Bassi" gives the staff to the basses.**
   - Input: staves "Violoncelli (senza Bassi)" and "Contrabassi", of two bars. The first has two voices in bar 1.
   - Right: the cellos are in 2 in bar 1, and the basses don't divide, as when the staff is "Violoncelli". The name says that the basses don't read it.
   - Seen: the cellos have "No divisi", against rule 2. The basses are in 2 in bars 1-2, with desk 1 on the cellos' staff.

6. **A staff that's named for singers goes to the violas or the basses, if it's just below the violins or the cellos.**
   - Input: "Soprano & Alto", in two voices, below "Violin II" in a score with no violas. Or "Tenor & Bass" between "Violoncello" and "Contrabasso". The same happens in those places with "Alto (Coro)", "Alto Voice" and "Bass-Baritone".
   - Right: the violas are tacet, and the basses don't divide. NOTES.md says "Beside a singer, as in "Tenor & Bass", they sing."
   - Seen: "Viola, 4 desks (staves: Soprano & Alto)", in 2. The basses are in 2, with desk 1 on the choir's staff.

7. **A run of performances takes minutes, since each costs as much as the first.**
   - Input: a ballet of three 45 MB files, each with 30 staves of 1,000 bars and six notes to a bar. The season lists it in 30 concerts, with the same desks.
   - Right: about as long as for one concert, which takes 9 s. The score and the plan are the same in all 30.
   - Seen: 310 s, with nothing printed meanwhile. The documents were written.

8. **The chart doesn't use the bar numbers that the score prints, where the file gives those separately.**
   - Input: a "Viola" whose bars have `number` 1, 2 and 3, and `text` 0, 1 and 2, as for a pickup. In MusicXML, `text` is the number that's displayed. The last bar has two voices.
   - Right: "bar 2", which is what the section leader sees on the page.
   - Seen: "bar 3". Where `text` starts again at 1 for a second movement, the chart has one movement with "bars 1-4", and the div. carries over.

9. **A cue staff or a hidden staff counts as a voice.**
   - Input: a "Viola" with two five-line staves, one of which has `<staff-type>cue</staff-type>` or `print-object="no"` in its `<staff-details>`.
   - Right: no divisi. NOTES.md says that cues and hidden notes don't count.
   - Seen: "in 2", with half of the desks on the cue staff, or on the one that isn't printed. A staff of type `ossia` counts too.

10. **A div.'s number is lost unless it comes straight after "div.".**
    - Input: a "Viola" with "div." over a two-note chord in bar 1, and "div. pizz. a 2" or "a 2 div." over a four-note chord in bar 2.
    - Right: bars 1-2 are in 2, as with "pizz. a 2". NOTES.md says that while a div. is in force, "a 2" counts even among other words.
    - Seen: bar 2 is "in 4", and there are four parts in place of two.

11. **If the documents are links, a new print list ends up beside the old chart.**
    - Input: in `--out`, print-list.txt and desk-chart.txt are links to files of those names in its subfolder "pub".
    - Right: both files in "pub" are replaced, or neither. NOTES.md says that the chart never stands beside another run's print list.
    - Seen: "pub" has the new print list and the old chart. The chart's link is gone, and a plain file is in its place. Likewise, after `chmod 600` on two plain documents, the next run keeps the list's mode and makes the chart 644.

### For the owner to decide
These follow README.md or NOTES.md, or aren't settled there, but could hurt. I tried each, and all but the last exit with 0.

- **A staff that rests for a whole movement still takes the front desks.** With a silent "Violoncello" above "Violoncello e Basso", the cellos are "in 2" all through that movement, and half of them get only rests. That can happen when one file holds several movements, and just one of them needs the upper staff.
- **A bar numbered 0 in the middle of a movement ends a div.,** even if the file marks it as uncounted (`implicit="yes"`). With bars 7, 8, 0 and 9, the divided chords after bar 8 are lost.
- **Small notes count as a voice** if they're only cue-sized (`<type size="cue">`), with no `<cue/>`. So does a harmonic's diamond, if it's entered as a second voice. Each makes a false "in 2".
- **Some common marks aren't read.** "Tutti", "réunis" and "non più div." don't end a div., so later double stops are split. "Div. a due" and "2-fach geteilt" lose their numbers, so a four-note chord is "in 4".
- **A string sound beats a name that's known.** A "Harp" or a "Tenor" with a cello's sound takes half of the cellos' desks. But an electric bass's sound doesn't keep "Bass", below the cellos, from the basses.
- **Movements named by Roman numerals** are charted in the order I, II, IV, IX, V, X.
- **A correction's accents must be encoded as the file name's are.** "élégie" doesn't match a file whose name has its accents as separate characters, as a Mac may write it. The work is NOT PLANNED with `no movement is named "élégie"`, though the chart shows just that name.
