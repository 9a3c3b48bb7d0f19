// Returns what's wrong with a season file.
fn mistake(source: Str) -> Text {
  _ = Season.parse(source) catch e { return "{e}" }
  "accepted"
}

fn with_concert(fields: Str) -> Text {
  `{"concerts": [{"name": "Gala", "works": ["air.mxl"], ` + fields + "}]}"
}

test "each section has its own counts, and spares may be left out" {
  desks = `"desks": {"violin1": 7, "violin2": 6, "viola": 5, "cello": 4, "bass": 3}`
  concert = Season.parse(with_concert(desks)).concerts[0]
  expect concert.name == "Gala" and concert.works == ["air.mxl"]
  expect Section.all.map(section => concert.desks.in_section(section)) == [7, 6, 5, 4, 3]
  expect concert.spares == Counts {}
}

test "a mistake is refused, with its place" {
  expect mistake(with_concert(`"desks": {"violas": 5}`))
    == `"concerts[0].desks": line 1: violas isn't allowed here. Did you mean viola?`
  expect mistake(with_concert(`"desks": {"viola": -1}`))
    == `"concerts[0].desks.viola": must be at least 0, and not too large`
  expect mistake(with_concert(`"desks": {"viola": 2.5}`))
    == `"concerts[0].desks.viola": must be a whole number`
  expect mistake(with_concert(`"desks": {"viola": 5, "viola": 4}`))
    == `"concerts[0].desks.viola": appears twice`
  expect mistake(with_concert(`"spares": {"viola": 1}`)) == `"concerts[0].desks": is needed`
  expect mistake(with_concert(`"desks": {"viola": 5}, "spares": {"bass": 1}`))
    == `"concerts[0]": has spares for a section with no desks`
}

fn with_reductions(entries: Str) -> Text {
  desks = `"desks": {"violin1": 9, "violin2": 8, "viola": 7, "cello": 6, "bass": 5}`
  gala = `{"name": "Gala", "works": ["air", "suite"], ` + desks + `, "reduced": [` + entries + "]}"
  matinee = `{"name": "Matinee", "works": ["air", "march"], ` + desks + "}"
  `{"concerts": [` + "{matinee}, {gala}]}"
}

fn playing(concert: Concert, work: Str) -> List<Size> {
  Section.all.map(section => concert.playing_desks(work, section))
}

test "a reduction is for its own sections, work and concert" {
  air = `{"work": "air", "desks": {"violin1": 6, "viola": 7, "bass": 0}}`
  suite = `"desks": {"violin1": 5, "violin2": 4, "viola": 3, "cello": 2, "bass": 1}`
  season = Season.parse(with_reductions(`{"work": "suite", ` + "{suite}}, {air}"))
  expect playing(season.concerts[1], "air") == [6, 8, 7, 6, 0]
  expect playing(season.concerts[1], "suite") == [5, 4, 3, 2, 1]
  expect playing(season.concerts[1], each("Air", "./air")) == [9, 8, 7, 6, 5]
  expect playing(season.concerts[0], "air") == [9, 8, 7, 6, 5]
}

test "a work is reduced once, and only if that concert lists it" {
  air = `{"work": "air", "desks": {}}`
  expect mistake(with_reductions(air)) == "accepted"
  expect mistake(with_reductions(air + `, {"work": "suite", "desks": {}}, ` + air))
    == `"air" is reduced twice in Gala`
  work = each("march", "Air")
  expect mistake(with_reductions(air.replace("air", work)))
    == "\"{work}\" is reduced in Gala, but isn't one of its works"
}

test "a section can't be reduced to more desks than the concert has" {
  section = each(Section.all)
  full = 9 - Int(section)
  entry = `{"work": "suite", "desks": {}}, {"work": "air", "desks": {"` + "{section.name}\": "
  expect mistake(with_reductions("{entry}{full}}}")) == "accepted"
  expect mistake(with_reductions("{entry}{full + 1}}}"))
    == `"concerts[1]": reduces a section to more desks than it has`
  expect mistake(
    with_concert(`"desks": {}, "reduced": [{"work": "air.mxl", "desks": {"bass": 1}}]`)
  ) == `"concerts[0]": reduces a section to more desks than it has`
}

test "a mistake in a reduction is refused, with its place" {
  expect mistake(with_reductions(`{"work": "air"}`)) == `"concerts[1].reduced[0].desks": is needed`
  expect mistake(with_reductions(`{"work": "air", "desk": {}}`))
    == `"concerts[1].reduced[0]": line 1: desk isn't allowed here. Did you mean desks?`
  expect mistake(with_reductions(`{"work": "air", "desks": {"violas": 2}}`))
    == `"concerts[1].reduced[0].desks": line 1: violas isn't allowed here. Did you mean viola?`
  expect mistake(with_reductions(`{"work": "air", "desks": {"viola": -1}}`))
    == `"concerts[1].reduced[0].desks.viola": must be at least 0, and not too large`
}

fn with_corrections(entries: Str) -> Text {
  `{"concerts": [{"name": "Gala", "desks": {}, "works": ["air", "suite"]}], "corrections": [`
    + entries
    + "]}"
}

fn with_staff(fields: Str) -> Text {
  with_corrections(`{"work": "air", "staves": [{` + fields + "}]}")
}

test "each work has its own corrections, or none" {
  staves = `"staves": [{"name": "Bassi", "nth": 2, "sections": ["cello", "bass"]}]`
  season = Season.parse(with_corrections(`{"work": "suite"}, {"work": "air", ` + staves + "}"))
  expect season.corrections_for("air").staves
    == [corrections.StaffCorrection { name: "Bassi", nth: 2, sections: [:cello, :bass] }]
  work = each("suite", "Air", "air/")
  expect season.corrections_for(work) == Corrections { work }
}

test "a work is corrected once, and only if a concert lists it" {
  expect mistake(with_corrections(`{"work": "air"}, {"work": "suite"}, {"work": "air"}`))
    == `"air" is corrected twice`
  expect mistake(with_corrections(`{"work": "Air"}`)) == `"Air" is corrected, but is in no concert`
  expect mistake(with_corrections(`{"work": "air", "stave": []}`))
    == `"corrections[0]": line 1: stave isn't allowed here. Did you mean staves?`
}

test "a mistake in a staff correction is refused, with its place" {
  expect mistake(with_staff(`"name": "Bassi", "sections": ["cello", "bass", "cello"]`))
    == `"corrections[0].staves[0]": has a section twice`
  expect mistake(with_staff(`"name": "Bassi", "nth": 0, "sections": []`))
    == `"corrections[0].staves[0].nth": must be at least 1`
  expect mistake(with_staff(`"name": "Bassi"`)) == `"corrections[0].staves[0].sections": is needed`
  expect mistake(with_staff(`"name": "Bassi", "sections": ["basses"]`))
    == `"corrections[0].staves[0].sections[0]": must be violin1, violin2, viola, cello or bass`
  expect mistake(with_staff(`"name": "Bassi", "sections": [], "number": 1`))
    == `"corrections[0].staves[0]": line 1: the name at column 151 isn't allowed here`
}

fn with_passage(fields: Str) -> Text {
  with_corrections(
    `{"work": "air", "passages": [{"movement": "air", "from": "1", "to": "2", ` + fields + "}]}"
  )
}

test "a mistake in a passage correction is refused, with its place" {
  expect mistake(with_passage(`"section": "viola", "voices": 1`)) == "accepted"
  expect mistake(with_passage(`"section": "viola", "voices": 0`))
    == `"corrections[0].passages[0].voices": must be at least 1`
  expect mistake(with_passage(`"section": "viola", "voices": 2, "solos": 1`)) == "accepted"
  expect mistake(with_passage(`"section": "viola", "voices": 2, "solos": 2`))
    == `"corrections[0].passages[0]": has to have fewer solos than voices`
  expect mistake(with_passage(`"section": "viola", "voices": 2, "solos": -1`))
    == `"corrections[0].passages[0].solos": must be at least 0, and not too large`
  expect mistake(with_passage(`"section": "violas", "voices": 2`))
    == `"corrections[0].passages[0].section": must be violin1, violin2, viola, cello or bass`
  expect mistake(with_passage(`"section": "viola", "voice": 2`))
    == `"corrections[0].passages[0]": line 1: voice isn't allowed here. Did you mean voices?`
}
