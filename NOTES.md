# Notes

## Open questions
- **Which library, and which files?** The spec names neither. The library is written here, in Python, and reads MusicXML, which every notation program exports.
- **What if a passage has more voices than the section has desks?** A desk reads one voice, so no plan can cover them. That section gets no parts for that work, both documents say why, and the rest of the season is planned. The two players at a desk are never split.
- **Does a section that is silent in a work get parts?** The spec gives every desk a part, so each gets a tacet sheet, and the spares are tacet sheets too.

## Rules that must always hold
1. Each desk gets exactly one part of each work.
2. In every divisi passage, every written voice is read by at least one desk.
3. Desks that read the same voice sit next to each other.
4. A section's copies add up to its desks plus the spares that were asked for.
5. No two of a section's parts are the same.
6. A crash of the library costs at most the work that it was reading, and a work that couldn't be planned is never left out silently.
