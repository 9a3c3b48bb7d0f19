fn with_concert(fields: Str) -> Text {
  `{"concerts": [{"name": "Gala", "works": ["air.mxl"], ` + fields + "}]}"
}

fn complaint(fields: Str) -> Text {
  _ = Season.parse(with_concert(fields)) catch e { return "{e}" }
  "accepted"
}

test "each section has its own counts, and spares may be left out" {
  desks = `"desks": {"violin1": 7, "violin2": 6, "viola": 5, "cello": 4, "bass": 3}`
  concert = Season.parse(with_concert(desks)).concerts[0]
  expect concert.name == "Gala" and concert.works == ["air.mxl"]
  expect Section.all.map(section => concert.desks.in_section(section)) == [7, 6, 5, 4, 3]
  expect concert.spares == Counts {}
}

test "a mistake is refused, with its place" {
  expect complaint(`"desks": {"violas": 5}`)
    == `"concerts[0].desks": line 1: violas isn't allowed here. Did you mean viola?`
  expect complaint(`"desks": {"viola": -1}`)
    == `"concerts[0].desks.viola": must be at least 0, and not too large`
  expect complaint(`"desks": {"viola": 2.5}`) == `"concerts[0].desks.viola": must be a whole number`
  expect complaint(`"desks": {"viola": 5, "viola": 4}`)
    == `"concerts[0].desks.viola": appears twice`
  expect complaint(`"spares": {"viola": 1}`) == `"concerts[0].desks": is needed`
  expect complaint(`"desks": {"viola": 5}, "spares": {"bass": 1}`)
    == `"concerts[0]": has spares for a section with no desks`
}
