# Reviews

## 2027-01-07, at 6f6776a

I ran the built program on about 100 made-up scores and seasons: staff and group names, words that resemble marks, reductions with solos and spares, repeated JSON fields, files cut short, UTF-16 and .mxl, links, two runs at once, 2^56 desks, 100,000 bars (11 s), and test/crash.py. There were no real exports to try. I found nothing wrong in the seating, the copies, the season file, saving or crash recovery. All six bugs are in reading a score.

### Bugs, worst first
Each exits with 0 and prints no error. Every staff below has notes in each bar, in one voice unless it says otherwise, and every section named has desks.

1. **A bass staff that names another instrument without an "and" gets its players tacet sheets.**
   - Input: staves "Viola" and "Bassi (Fagotti)". The same happens with "Basso (Cembalo)", "Basso (Organo)", "Bassi (senza Fagotti)", and "Fagotti" over "Bassi" on two lines.
   - Right: the cellos and basses are NOT PLANNED, as they are for "Fagotti e Bassi". NOTES.md says that "Bassi" isn't known by name "even beside an instrument that is", and rule 7 forbids the tacet.
   - Seen: "Cello, 4 desks: tacet" and "Double bass, 2 desks: tacet".
   - Also: below "Violoncello", a staff "Contrabasso (Fagotto ad lib.)" or "Double Bass or Tuba", with the sound strings.contrabass. NOTES.md gives a string staff that also names a wind to its section, as happens for "Contrabasso e Fagotto". Seen: "Double bass, 2 desks: tacet".

2. **A staff that names both violin sections goes to the firsts alone, and the seconds get tacet sheets.**
   - Input: one staff, "1st Violins & 2nd Violins", with two voices in bar 1. The same happens with "1. Violine und 2. Violine", "1ers et 2ds Violons", "Violini 1º e 2º", and "Violino I" over "Violino II" on two lines.
   - Right: a shared staff, with one voice for each section, as for "1st & 2nd Violins" or "Violin I & Violin II". Failing that, NOT PLANNED. The seconds are named on a staff with notes, so they aren't silent.
   - Seen: "Violin II, 5 desks: tacet", and bar 1 "in 2" for Violin I, whose back desks read the seconds' line.

3. **"Vc." or "Va." in a group that's named for two sections goes to both, which loses a real divisi and invents another.**
   - Input: a group "Violoncelli e Bassi" around staves "Vc." and "Cb.", of two bars. "Vc." has two voices in bar 1.
   - Right: the cellos are in 2 in bar 1, and the basses don't divide, as when the staff is "Vlc.". "Vc." is an instrument's name, and only a label such as "II" or "b" takes its group's.
   - Seen: the cellos have "No divisi", against rule 2. The basses are in 2 in bars 1-2, with desk 1 on the cellos' staff. With a group "Violas & Cellos" around "Va." and "Vc.", both sections are in 2 throughout.

4. **The firsts' second staff also goes to the seconds, if it's labeled "II".**
   - Input: a group "Violino I" around staves "I" and "II", of two bars, and then a staff "Violino II". "II" has two voices in bar 1. Staves named "Violin I (I)" and "Violin I (II)" are shared out the same way.
   - Right: the firsts are in 3 in bar 1 and in 2 in bar 2, and the seconds don't divide. Both staves are inside the firsts' group, and the labels "1." and "2." are read that way.
   - Seen: the firsts are in 2 in bars 1-2, so a voice has no reader. The seconds are in 2 too, and their desks 1-3 read the firsts' lower staff.

5. **A desk's number is taken for the violin section's.**
   - Input: a staff "Violine I", and then a group "Violine II" around "1. Pult" and "2. Pult", both with the sound strings.violin.
   - Right: the seconds are in 2 and the firsts don't divide, or else NOT PLANNED, which NOTES.md gives for a violin staff that isn't named as I, II or a solo.
   - Seen: "Violin I, 6 desks (staves: Violine I, 1. Pult)" in 2, with desks 4-6 on the seconds' top line. The seconds have "No divisi".

6. **Some words that aren't a div. mark split the double stops.**
   - Input: a "Viola" with "gradually get louder" over a two-note chord in bar 1, and a three-note chord in bar 2. The same happens with "don't divide" and "n. div.".
   - Right: no divisi. A chord is a double stop without a div. mark, and "non div." and its like say only unis.
   - Seen: bar 1 "in 2" and bar 2 "in 3", in three parts.

### For the owner to decide
These follow README.md or NOTES.md, but could hurt. I tried each.

- **Should a reduction to 0 sit out a section that has notes?** The ticket says that 0 sits the whole section out. With "bass": 0 on a work with a bass line, the run exits with 1, says "Double bass plays, but has no desks", and lists no tacet sheets for them. A silent section is tacet anyway, so 0 never sits anyone out. This is NOTES.md's open question.

The rest give a wrong plan with exit 0:
- **Tacet sheets for a section that plays.** A staff "Violins 1-2" or "Violins 1.2" is the firsts' alone, so the seconds are tacet. So are the violas if "Viola" has a singer's sound, which the owner has accepted.
- **A section's second staff is missed** if its name isn't known, such as "div." below "Viola". The chart says "No divisi", and only the print list's last line names the staff.
- **Two voices on a shared staff are always one for each section.** The cellos' divisi is lost under "Vc. div., Cb. tacet", and even where both voices are on the upper of two five-line staves and the lower rests. After "Vc. div.", a later "Cb. unis." makes a three-note chord pass as no divisi.
- **Other words change a div.** After "div.", "a 1/4 tone flat" or "in unison rhythm with the horns" ends the divisi, and "ritmo a 2 battute" makes three-note chords "in 2".
- **A div. chord of a plain note and a natural harmonic,** written at its sounding pitch, is one voice.
- **Desks are seated on a line that isn't theirs.** A "Viola" in a group "Solo Quartet" counts as one of the section's voices, so half of the desks read it. A unison staff that plays in one bar with another seats the front desks on its rests in other bars.
- **A work's folder may lose or gain a movement.** "2.mscz" beside "1.xml" is skipped without a word, and so is a link "act2" whose folder is gone. "1 old.xml" is charted as a further movement.
