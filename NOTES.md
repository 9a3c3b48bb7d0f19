# Notes

## Rules that must always hold
1. Each desk gets exactly one part of each work.
2. In every divisi passage, every written voice is read by at least one desk.
3. Desks that read the same voice sit next to each other.
4. A section's copies add up to its desks plus the spares that were asked for.
5. No two of a section's parts are the same.
6. A crash of the library costs at most the work that it was reading, and a work that couldn't be planned is never left out silently.
7. No section is called tacet when a doubtful staff may be its own.
8. Every written voice has a reader, or both documents say NOT PLANNED.
9. Movements in one file get the same parts as in separate files.
10. Every correction is applied, or its work is NOT PLANNED. None is ignored.
11. A passage correction changes nobody's voice outside its own section and bars.
12. Rules 2, 3 and 5 hold with solos too. In a corrected passage, the written voices are those that the correction gives.
13. In a reduced work, the playing desks read the same voices as in a concert with only that many desks, solos included.
14. A reduction changes no other section, work or concert.
15. A section that's named on a staff with notes gets parts or is NOT PLANNED, never tacet sheets, unless that staff is corrected, or has a wind's or a singer's sound. A bare "Bassi", "Alto" or "Viol. I" names no section, so a keyboard's or a drum's sound lifts its doubt. An empty staff of the section's own lifts that doubt too, and the doubt about "Bassi (Fagotti)", "Violins 1-2", "Vc. (C.B.)" or a soloist's staff.
16. A staff that's named for just one section, by its own name or else by its group's, is never given to another. "Violin I (II)" counts as named for both violin sections, so it's shared.
17. The name that the documents show for a staff doesn't change, so a staff correction that fits keeps fitting, and decides its staff.

## Other rules
Planning
- A passage's voices go from the top one at the front to the lowest at the back, and their shares differ by at most one desk. Solos come first, with one desk each, and the other voices share the remaining desks as if those were the whole section.
- A desk reads one voice, and its two players are never split. So a section with fewer desks than a passage has voices is NOT PLANNED for that work, and the rest of the season is planned.
- A part covers all of a work's movements. A work that's in two concerts is planned and printed for each.
- Spares are per section and per work. They're dealt to the parts in turn, starting at the front.
- A section with no desks is left out of a work in which it doesn't play. Asking for spares for a section with no desks is an error in the season file, and so is an unknown field.
- A section is silent in a work if it has no staff, or only rests, cues and grace notes. Each of its desks gets a tacet sheet, and its spares are tacet sheets too.
- A section that has desks is NOT PLANNED for a work if some movement has a staff that's doubtful for it, and none of the section's own, not even a silent one. The message names the first such movement and those staves. This reason comes before too few desks.
- A section that has desks, and would be tacet in the whole work, is NOT PLANNED if a staff with notes may name it, even though it has an empty staff of its own. A staff may name any other section if something unknown is joined to its own sections by an "and" or a "with", as in "Violoncelles et C.B.". A doubtful staff in no section names those whose names are in it, other than as soloists.
- A work with no string staves is NOT PLANNED, whether or not it has doubtful ones.

Reductions
- These are errors in the season file: an unknown field or section, no "desks", a count above the concert's, and a work that this concert doesn't list, spelled the same, or reduces twice.
- A work that a concert lists twice is reduced both times.
- Spares are dealt only to the playing desks' parts. A section with one part and a tacet row has a total, which counts the tacet sheets.
- A reduction changes nothing for a section that's silent in the work. It has one tacet row for all of its desks and spares.
- A reduction never drops written music. A section that plays, and is reduced to 0 or to fewer desks than a passage has voices, is NOT PLANNED. The reason counts the playing desks only, and none of its desks gets a tacet sheet.
- A section that has desks in the concert is still in doubt when it's reduced, even to 0.

Reading scores
- Only partwise MusicXML is read. One unreadable movement makes its whole work NOT PLANNED.
- A link that leads out of the library folder isn't followed, so its work is NOT PLANNED.
- A work is NOT PLANNED if a subfolder holds a score at any depth, or can't be listed, and the message names the subfolder. Failing that, it's NOT PLANNED if two scores' names differ only in their endings, and both are named. Names that begin with a dot, and other kinds of file, are skipped at every depth.
- Movements are named by their files, and are in the order of those names, with numbers compared by value.
- Where the bar numbers of a file's top string staff go back to 0 or 1, a new movement begins, with no div. in force. They're then named "symphony (1)", "symphony (2)" and so on. "1a" counts as 1, and "X1" is outside the count. A number that only repeats hasn't gone back.
- A staff or a group that's named only by a label, such as "II" or "b", takes the name of the group around it too. "Vc.", "Va." and "Vl." are shown that way as well, but go by their own names, and are doubtful for the other sections that the group names. "V.C." in a group such as "Violoncelli e Bassi" is in no section, and is doubtful.
- A label never takes a staff out of its group's section, so "II" in a group "Violino I" is the firsts'. In a group such as "Violini I e II" or "Violins 1-2", the label's number picks the section.
- A staff that only its sound makes a string staff goes to its group's section, if the group names one. So "1. Pult" in a group "Violine II" is the seconds'.
- A staff that's named as a solo belongs to no section, since it may be a guest's. The words are "solo", "solista", "soliste", "seul" and "soloist", with their feminines and plurals, and compounds such as "Solocello". The print list names it, so that the librarian can add a leader's solo to the front desk's part. A viola, cello or bass soloist's staff has to say so, or it counts as one of the section's voices.
- A work is NOT PLANNED if a violin staff isn't named as I, II or a solo, or if it also names a wind, as "Violino I e Oboe I" does.
- Any other string staff that also names a wind, such as "Violoncello e Fagotto", is the string section's, with all of its voices. So "Clarinet, Contrabass" is the basses', unless the score gives it a wind's sound.
- A known instrument in brackets counts as one after an "and", so "Contrabasso (Fagotto ad lib.)" is the basses' and "Bassi (Fagotti)" below the violas is doubtful. A size in brackets names no section, so "Clarinet (Contrabass)" is a wind. A bassoon, a harpsichord and an organ have no bass size, so "Fagotti Bassi" and "Cembalo (Basso)" are doubtful. So is "Double Bass or Tuba".
- A staff is both violin sections' if a word or a sign for "and" joins their numbers, as in "1st Violins & 2nd Violins" or "Violins 1/2". So is "Violins I-II". Otherwise the first number decides, and the staff is doubtful only for the violins that it leaves out. So "Violin 1-2", "Violin I 2", "Violin I/2" and "Violin 1, 2nd desk" are the firsts', and doubtful for the seconds. "Violin II/1" and "2 Violini" are the seconds', and doubtful for the firsts.
- A number that belongs to something else isn't the violins', so "Orch. I Violin II" and "Viola 1 & Violin II" are the seconds'.
- A section that's named after "senza", "without", "ohne" or "sans" doesn't read the staff. Such a name isn't understood in full.
- "Bass" and "Alto" are strings only just below the cellos or the violins, or if the score gives them a string sound. A further staff counts too, such as "Altos" below "Altos", or "Bass 2" below "Double Bass".
- A staff is doubtful in a movement if it has notes there, is in no string section, and isn't known by name or sound as a singer, wind, brass, percussion, harp or keyboard. "Bass", "Bassi" and "Alto" aren't known by name, even beside an instrument that is, as in "Fagotti e Bassi". Beside a singer, as in "Tenor & Bass", they sing.
- A string soloist's staff and "Continuo" are doubtful whatever their sound.
- A string staff whose name isn't understood in full keeps the sections that are known, and is doubtful for the others. That includes one that only its sound gives to a section, such as "Continuo" with a cello's. Besides its sections' names, these are understood: numbers, a desk's number, "div.", a known instrument with its size, key or "ad lib.", and a letter beside any of those. So "Viola b" raises no doubt, but "Vc. C.B." and "Vc. e B." do.
- A staff that would be a string section's but for a keyboard's or a drum's sound is doubtful. That includes "Basso" below "Violoncello" when both have such a sound. Nor does such a sound settle the rest of a name that has a known instrument in it, such as "Basso (Cembalo)". With a wind's or a singer's sound it's known by that sound, and isn't doubtful.
- A bar's voices are the most that are written at once, added up over the section's staves. Cues, grace notes and hidden notes don't count. A printed rest counts while another voice on its staff plays.
- A voice that a file starts before the bar line is taken to start on it.
- If a section has three or more staves in a movement, and the top one never plays in the same bar as another, that's a unison staff, which isn't counted while it rests. Each five-line staff is one of the three, but a staff that two sections share is just one, however it's laid out.
- Any other silent staff counts as a voice only if a lower staff of the section plays. So a bar in which only the top staff plays is unison. An empty staff is silent, as one with rests is.
- A chord is a double stop, except from a "div." mark until "unis." or "non div.". After "div. a 2", chords make at most two voices. A mark over a held chord counts from its own beat.
- While a div. is in force on its staff, a bare "a" or "à" with a number counts as "div. a" that number, even among other words, as in "pizz. a 3". Otherwise it's ignored, and so is the number in "sul A 3", "unis. a 2" or "a 2 unis.".
- Where one mark, or several on one beat of a staff, say both div. and unis., the div. wins. Of several divs. on a beat, the last in the file wins. "Non div." and its like say only unis.
- On a shared staff, a div.'s number is ignored. So after "Vc. div. a 2", a three-note chord is three voices.
- A harmonic is one note, though it may show a stopped, a touched and a sounding pitch. So a plain note with one diamond or one sounding pitch is one voice, and two diamonds can be two.
- A work is NOT PLANNED if a string part has a duration or a mark's offset that isn't a number, or a staff that's numbered outside 1 to 99.
- A passage is a run of whole bars with the same number of voices. It ends where the bar numbers go back, to any number.
- A staff that two sections share is one voice for each. If it has more voices than sections, the work is NOT PLANNED, except in bars that are corrected for each of its sections.

Corrections
- These are errors in the season file: an unknown field or section, a section twice on one staff, a work that's corrected twice or is in no concert, "nth" or "voices" below 1, and "solos" not below "voices".
- The rules above for a staff's name, sound and doubt don't apply to a corrected staff. Other staves keep the guesses that they'd have with no corrections. So "Bassi" is still the basses' below a "Violoncello" that's corrected to no section, and doesn't become theirs below a staff that's corrected to the cellos.
- If two movements have the same name, a passage correction is for the first.
- A name with a character that can't be printed matches as the documents show it, or as the score has it.
- A corrected passage is one row, even with one voice or where its bar numbers go back. It's never joined to a neighbor, and what's left of an overlapped passage keeps its voices.
- A work is NOT PLANNED if a staff correction matches no staff in the whole work, or one that an earlier correction matched. So is one with a passage correction that names a missing movement or bar, has no notes of its section, or shares a bar with an earlier one for its section. Rests, cues and grace notes aren't notes there, but hidden notes are.
- The first correction that doesn't fit is the reason given, with staves before passages. It also comes before what a correction might have cured: a staff correction before a staff that's refused for its name, and either kind before a shared staff that divides. A file that can't be read comes before both, and a staff that's refused for its name comes before a passage correction.

Crashes
- A crash as the library first starts is outside rule 6. The run stops with an error before any work is read, and leaves the last documents alone. It also stops, at any point, if the runtime's own process that starts the library is killed.
- There's no time limit, so a read that never ends holds up the whole season.
- Opening the library's folder gets a second try, as a work does. After a second crash the run doesn't start.
- If the library can't be started again after a crash, that uses up one of the current work's two tries.

Saving
- Each run replaces both documents. If it's cut off while saving, the chart may be missing, but it never stands beside another run's print list.
