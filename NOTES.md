# Notes

## Rules that must always hold
1. Each desk gets exactly one part of each work, or one tacet sheet.
2. Every written voice is read by at least one desk, or both documents say NOT PLANNED. In a corrected passage, the written voices are those that the correction gives, solos included.
3. Desks that read the same voice sit next to each other, with or without solos.
4. A section's copies add up to its desks plus the spares that were asked for.
5. No two of a section's parts are the same, with or without solos.
6. Once the library has started and opened its folder, a crash of it costs at most the work that it was reading. A work that couldn't be planned is never left out silently.
7. A section isn't called tacet while a staff with notes may be its own. It gets parts or is NOT PLANNED if such a staff names it, or is doubtful for it. The exceptions are these:
   - A corrected staff is only for the sections that it's corrected to, and a wind's or a singer's sound hides a section's name.
   - A bare "Bassi", "Alto" or "Viol. I" names no section, so a keyboard's, a drum's or any other known sound lifts its doubt.
   - An empty staff of the section's own lifts the doubt about a staff that doesn't name it in the sense given under "Doubts". That covers those bare names, "Bassi (Fagotti)", "Violins 1-2", "Vc. (C.B.)" and a soloist's staff.
8. A staff that's named for just one section, by its own name or else by its group's, is never given to another. "Violin I (II)" counts as named for both violin sections, so it's shared.
9. Movements in one file get the same parts as in separate files.
10. Every correction is applied, or its work is NOT PLANNED. None is ignored.
11. A passage correction changes nobody's voice outside its own section and bars.
12. In a reduced work, the playing desks read the same voices as in a concert with only that many desks, solos included. No other section, work or concert changes.

## Other rules
README.md gives the rest, and its limits say where these go wrong.

### The season file
- An unknown field or section is an error anywhere in it. So are spares for a section with no desks.
- In a reduction, these are errors: no "desks", a count above the concert's, and a work that this concert doesn't list, spelled the same, or reduces twice.
- In the corrections, these are errors: a section twice on one staff, a work that's corrected twice or is in no concert, "nth" or "voices" below 1, and "solos" not below "voices".

### Planning
- A passage's voices go from the top one at the front to the lowest at the back, and their shares differ by at most one desk. Behind the solos, the other voices share the remaining desks as if those were the whole section.
- A desk's two players are never split between voices.
- A part covers all of a work's movements. A work that's in two concerts is planned and printed for each.
- Spares are dealt to a section's parts in turn, starting at the front.
- A section is silent in a work if it has no staff, or only rests, cues and grace notes. It has one tacet row for all of its desks and spares, however it's reduced.
- A section has a total in the print list if it has more than one row, and that counts its tacet sheets.
- A work that a concert lists twice is reduced both times.
- If a reduction leaves too few desks, the reason counts the playing desks only, and none of the section's desks gets a tacet sheet.
- A doubt is reported before too few desks, and a missing staff before an empty one. The message names the first such movement and its doubtful staves.
- A work with no string staves is NOT PLANNED, whether or not it has doubtful ones.

### Files and movements
- Only partwise MusicXML is read. One unreadable movement makes its whole work NOT PLANNED.
- A link that leads out of the library folder isn't followed, so its work is NOT PLANNED.
- A work is NOT PLANNED if a subfolder holds a score at any depth, or can't be listed, and the message names the subfolder. Failing that, it's NOT PLANNED if two scores' names differ only in their endings, and both are named. Names that begin with a dot are skipped at every depth.
- Movements are named by their files, and are in the order of those names, with numbers compared by value.
- The top string staff gives a file's bars their numbers. Where those go back to 0 or 1, the movements are named "symphony (1)", "symphony (2)" and so on. "1a" counts as 1, and "X1" is outside the count. A number that only repeats hasn't gone back.

### Staves' names
- A staff or a group that's named only by a label, such as "II" or "b", takes the name of the group around it too. "Vc.", "Va." and "Vl." are shown that way as well, but go by their own names, and are doubtful for the other sections that the group names. "V.C." in a group such as "Violoncelli e Bassi" is in no section, and is doubtful.
- A label never takes a staff out of its group's section, so "II" in a group "Violino I" is the firsts'. In a group such as "Violini I e II" or "Violins 1-2", the label's number picks the section.
- A staff that only its sound makes a string staff goes to its group's section, if the group names one. So "1. Pult" in a group "Violine II" is the seconds'. "Bass" and "Alto" go by their sounds even there.
- A staff that's named as a solo belongs to no section, since it may be a guest's. The words are "solo", "solista", "soliste", "seul" and "soloist", with their feminines and plurals, and compounds such as "Solocello". "Principale", "concertante", "d'amore" and "da gamba" count too.
- "Bass" and "Alto" are strings only just below the cellos or the violins, on one staff with those, or if the score gives them a string sound. A further staff counts too, such as "Altos" below "Altos", or "Bass 2" below "Double Bass".
- A viola, cello or bass staff that also names a wind, such as "Violoncello e Fagotto", is the string section's, with all of its voices. A bass's name needs an "and" between the two.
- A known instrument in brackets counts as one after an "and", so "Contrabasso (Fagotto ad lib.)" is the basses', and "Bassi (Fagotti)" below the violas is doubtful.
- A section that's named after "senza", "without", "ohne" or "sans" doesn't read the staff. Such a name isn't understood in full.

### The violins' numbers
- A work is NOT PLANNED if a violin staff isn't named as I, II or a solo. So is one whose violin staff also names a wind, a drum or a guitar, as "Violino I e Oboe I" does, though most abbreviations and compounds don't count.
- A staff is both violin sections' if a word or a sign for "and" joins their numbers, as in "1st Violins & 2nd Violins" or "Violins 1/2", or if "II" comes straight after "I".
- Otherwise the first number decides, and the staff is doubtful only for the violins that it leaves out. So "Violin I/2" and "Violin 1, 2nd desk" are the firsts', and doubtful for the seconds. "Violin II/1" and "2 Violini" are the seconds', and doubtful for the firsts.
- A number that belongs to something else isn't the violins', so "Orch. I Violin II" and "Viola 1 & Violin II" are the seconds'.

### Doubts
- A staff is only doubtful in a movement where it has notes.
- One that's in no string section is doubtful for them all, unless it's known by name or sound as a singer, wind, brass, percussion, harp or keyboard.
- "Bass", "Bassi" and "Alto" aren't known by name, even beside an instrument that is, as in "Fagotti e Bassi". Beside a singer, as in "Tenor & Bass", they raise no doubt.
- A bassoon, a harpsichord and an organ have no bass size, so "Fagotti Bassi" is doubtful, and so is "Cembalo (Basso)" below the violas. "Double Bass or Tuba" is doubtful too.
- A string soloist's staff and "Continuo" are doubtful whatever their sound.
- A string staff whose name isn't understood in full keeps the sections that are known, and is doubtful for the others. That includes one that only its sound gives to a section, such as "Continuo" with a cello's. Besides its sections' names, these are understood: numbers, a desk's number, "div.", a known instrument with its size, key or "ad lib.", and a letter beside any of those. So "Viola b" raises no doubt, but "Vc. C.B." and "Vc. e B." do.
- A staff that would be a string section's but for a keyboard's or a drum's sound is doubtful. That includes "Basso" below "Violoncello" when both have such a sound. Nor does such a sound settle the rest of a name that has a known instrument in it, such as "Basso (Cembalo)".
- A string staff may name any other section if something unknown is joined to its own sections by an "and" or a "with", as in "Violoncelles et C.B.". A doubtful staff in no section names those whose names are in it, other than as soloists, and those that only a keyboard's or a drum's sound keeps from it.

### Counting voices
- A bar's voices are the most that are written at once, added up over the section's staves. Notes that are marked as cues, grace notes or hidden don't count. A printed rest counts while another voice on its staff plays.
- A voice that a file starts before the bar line is taken to start on it.
- If a section has three or more staves in a movement, and the top one never plays in the same bar as another, that's a unison staff, which isn't counted while it rests. Each five-line staff is one of the three, but a staff that two sections share is just one, however it's laid out.
- Any other silent staff counts as a voice only if a lower staff of the section plays. So a bar in which only the top staff plays is unison. An empty staff is silent, as one with rests is.
- A chord is a double stop, except from a "div." mark until "unis." or "non div.". After "div. a 2", chords make at most two voices. A mark over a held chord counts from its own beat.
- While a div. is in force on its staff, a bare "a" or "à" with a number counts as "div. a" that number. It may be among other words, as in "pizz. a 3", unless one of those is "div.". With no div. in force it's ignored, and so is the number in "sul A 3", "unis. a 2" or "a 2 unis.".
- Where one mark, or several on one beat of a staff, say both div. and unis., the div. wins. Of several divs. on a beat, the last in the file wins. A div. straight after "non", "no", "not", "nicht", "sans", "pas" or "senza" says only unis.
- A harmonic is one note, though its chord may show a stopped, a touched and a sounding pitch. So a plain note with one diamond is one voice, and two diamonds can be two.
- A work is NOT PLANNED if a shared staff has more voices than sections, except in bars that are corrected for each of its sections. That includes a three-note chord after "Vc. div. a 2" on a staff of two sections.
- A work is NOT PLANNED if a string part has a duration or a mark's offset that isn't a number, or a staff that's numbered outside 1 to 99.
- A passage is a run of whole bars with the same number of voices. It ends where the bar numbers go back, to any number.

### Corrections
- A staff correction decides its staff whatever its sound. Other staves keep the guesses that they'd have with no corrections. So "Bassi" is still the basses' below a "Violoncello" that's corrected to no section, and doesn't become theirs below a staff that's corrected to the cellos.
- If two movements have the same name, a passage correction is for the first.
- A name with a character that can't be printed matches as the documents show it, or as the score has it.
- A corrected passage is one row, even with one voice or where its bar numbers go back. It's never joined to a neighbor, and what's left of an overlapped passage keeps its voices.
- A staff correction doesn't fit if it matches no staff in the whole work, or one that an earlier correction matched.
- A passage correction doesn't fit if it names a missing movement or bar, has no notes of its section, or shares a bar with an earlier one for its section. Rests, cues and grace notes aren't notes there, but hidden notes are.
- The first correction that doesn't fit is the reason given, with staves before passages. It also comes before what a correction might have cured: a staff correction before a staff that's refused for its name, and either kind before a shared staff that divides. A file that can't be read comes before both, and a staff that's refused for its name comes before a passage correction.

### Crashes and saving
- If the library can't be started again after a crash, that uses up one of the current work's two tries.
- The run stops, at any point, if the runtime's own process that starts the library is killed.
- Each run replaces both documents. If it's cut off while saving, the chart may be missing. So long as they're plain files, it never stands beside another run's print list.
