// These tests call the real Python code, in its sandbox. test/reader.py tries its finer points.

fn sample(work: Str) -> List<Movement> {
  Library.open(grants.readable("testdata/scores")).movements(work, Corrections { work })
}

test "a file is a work of one movement" {
  [movement] = sample("air.musicxml") else panic("there's one movement")
  expect movement.name == "air"
  expect movement.staves == [
    Staff { name: "Oboe", sections: [] },
    Staff { name: "Violini I", sections: [:violin1] },
    Staff { name: "Violini II", sections: [:violin2] },
    Staff { name: "Viole", sections: [:viola] },
    Staff { name: "Violoncelli", sections: [:cello] },
  ]
}

test "a folder is a work of several movements" {
  expect sample("serenade").map(movement => movement.name) == ["1-prelude", "2-elegy"]
}

test "each section's splits are reported, and the oboes' aren't" {
  expect sample("air.musicxml")[0].passages
    == [Passage { section: :cello, first_bar: "1", last_bar: "1", voices: 3 }]

  // Bar 2 has two voices on the staff of the cellos and basses, which is one for each.
  expect sample("serenade")[0].passages == [
    Passage { section: :violin1, first_bar: "2", last_bar: "3", voices: 2 },
    Passage { section: :viola, first_bar: "3", last_bar: "3", voices: 2 },
  ]
}

test "a missing or damaged score is unreadable" {
  expect sample("lost.mxl") fails Unreadable { reason: "lost.mxl: no such file or directory" }

  expect sample("torn.musicxml") fails Unreadable {
    reason: "torn.musicxml: it isn't valid XML (no element found: line 2, column 0)",
  }
}

test "a work's name can't leave the library" {
  expect sample(each("../scores/air.musicxml", "/usr", "", ".", "a\0b")) fails Unreadable {
    reason: "that isn't a name inside the library",
  }
}
