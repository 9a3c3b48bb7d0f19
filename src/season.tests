fn with_concert(fields: Str) -> Text {
  `{"concerts": [{"name": "Gala", "works": ["air.mxl"], ` + fields + "}]}"
}

fn complaint(fields: Str) -> Text {
  _ = Season.parse(with_concert(fields)) catch e { return "{e}" }
  "accepted"
}

test "each section has its own counts, and spares may be left out" {
  desks = `"desks": {"violin1": 7, "violin2": 6, "viola": 5, "cello": 4, "bass": 3}`
  concert = Season.parse(with_concert(desks)).concerts[0]
  expect concert.name == "Gala" and concert.works == ["air.mxl"]
  expect Section.all.map(section => concert.desks.in_section(section)) == [7, 6, 5, 4, 3]
  expect concert.spares == Counts {}
}

test "a mistake is refused, with its place" {
  expect complaint(`"desks": {"violas": 5}`)
    == `"concerts[0].desks": line 1: violas isn't allowed here. Did you mean viola?`
  expect complaint(`"desks": {"viola": -1}`)
    == `"concerts[0].desks.viola": must be at least 0, and not too large`
  expect complaint(`"desks": {"viola": 2.5}`) == `"concerts[0].desks.viola": must be a whole number`
  expect complaint(`"desks": {"viola": 5, "viola": 4}`)
    == `"concerts[0].desks.viola": appears twice`
  expect complaint(`"spares": {"viola": 1}`) == `"concerts[0].desks": is needed`
  expect complaint(`"desks": {"viola": 5}, "spares": {"bass": 1}`)
    == `"concerts[0]": has spares for a section with no desks`
}

fn with_corrections(entries: Str) -> Text {
  `{"concerts": [{"name": "Gala", "desks": {}, "works": ["air", "suite"]}], "corrections": [`
    + entries
    + "]}"
}

fn mistake(entries: Str) -> Text {
  _ = Season.parse(with_corrections(entries)) catch e { return "{e}" }
  "accepted"
}

fn staff_mistake(fields: Str) -> Text { mistake(`{"work": "air", "staves": [{` + fields + "}]}") }

test "each work has its own corrections, or none" {
  staves = `"staves": [{"name": "Bassi", "nth": 2, "sections": ["cello", "bass"]}]`
  season = Season.parse(with_corrections(`{"work": "suite"}, {"work": "air", ` + staves + "}"))
  expect season.corrections_for("air").staves
    == [corrections.StaffCorrection { name: "Bassi", nth: 2, sections: [:cello, :bass] }]
  work = each("suite", "Air", "air/")
  expect season.corrections_for(work) == Corrections { work }
}

test "a work is corrected once, and only if a concert lists it" {
  expect mistake(`{"work": "air"}, {"work": "suite"}, {"work": "air"}`)
    == `"air" is corrected twice`
  expect mistake(`{"work": "Air"}`) == `"Air" is corrected, but is in no concert`
  expect mistake(`{"work": "air", "stave": []}`)
    == `"corrections[0]": line 1: stave isn't allowed here. Did you mean staves?`
}

test "a mistake in a staff correction is refused, with its place" {
  expect staff_mistake(`"name": "Bassi", "sections": ["cello", "bass", "cello"]`)
    == `"corrections[0].staves[0]": has a section twice`
  expect staff_mistake(`"name": "Bassi", "nth": 0, "sections": []`)
    == `"corrections[0].staves[0].nth": must be at least 1`
  expect staff_mistake(`"name": "Bassi"`) == `"corrections[0].staves[0].sections": is needed`
  expect staff_mistake(`"name": "Bassi", "sections": ["basses"]`)
    == `"corrections[0].staves[0].sections[0]": must be violin1, violin2, viola, cello or bass`
  expect staff_mistake(`"name": "Bassi", "sections": [], "number": 1`)
    == `"corrections[0].staves[0]": line 1: the name at column 151 isn't allowed here`
}

fn passage_mistake(fields: Str) -> Text {
  mistake(
    `{"work": "air", "passages": [{"movement": "air", "from": "1", "to": "2", ` + fields + "}]}"
  )
}

test "a mistake in a passage correction is refused, with its place" {
  expect passage_mistake(`"section": "viola", "voices": 1`) == "accepted"
  expect passage_mistake(`"section": "viola", "voices": 0`)
    == `"corrections[0].passages[0].voices": must be at least 1`
  expect passage_mistake(`"section": "viola", "voices": 2, "solos": 1`) == "accepted"
  expect passage_mistake(`"section": "viola", "voices": 2, "solos": 2`)
    == `"corrections[0].passages[0]": has to have fewer solos than voices`
  expect passage_mistake(`"section": "viola", "voices": 2, "solos": -1`)
    == `"corrections[0].passages[0].solos": must be at least 0, and not too large`
  expect passage_mistake(`"section": "violas", "voices": 2`)
    == `"corrections[0].passages[0].section": must be violin1, violin2, viola, cello or bass`
  expect passage_mistake(`"section": "viola", "voice": 2`)
    == `"corrections[0].passages[0]": line 1: voice isn't allowed here. Did you mean voices?`
}
