import ./season { Counts }

fn concert(desks: Counts, spares: Counts = Counts {}) -> Concert {
  Concert { name: "Gala", desks, spares, works: [] }
}

fn movement(name: Str, viola_voices: Size) -> Movement {
  Movement {
    name,
    staves: [
      Staff { name: "Horn", sections: [] },
      Staff { name: "Viole", sections: [:viola] },
      Staff { name: "Celli", sections: [:cello] },
    ],
    passages: [Passage { section: :viola, first_bar: "1", last_bar: "4", voices: viola_voices }],
  }
}

fn planned(desks: Counts, spares: Counts = Counts {}) -> WorkPlan {
  plan_work(concert(desks, spares), "suite", [movement("I", 2), movement("II", 3)])
    else panic("it has strings")
}

test "a section's parts cover all of the movements" {
  work = planned(Counts { viola: 6, cello: 3 }, Counts { cello: 2 })
  expect work.other_staves == ["Horn"]
  expect work.sections.map(section => section.staves) == [["Viole"], ["Celli"]]
  expect work.sections[0].divisi.map(divisi => divisi.movement) == ["I", "II"]
  expect work.sections[0].plan?.copies == [2, 1, 1, 2]
  expect work.sections[1].plan?.copies == [5]
}

test "a section that has desks and no staff is tacet" {
  bass = planned(Counts { viola: 3, cello: 1, bass: 2 }, Counts { bass: 1 }).sections[2]
  expect bass.section == :bass and bass.is_tacet and bass.plan?.copies == [3]
}

test "too few desks leave only that section without a plan" {
  expect planned(Counts { viola: 2, cello: 1 }).sections.map(s => s.plan is none) == [true, false]
  expect planned(Counts { viola: 3 }).sections.map(s => s.plan is none) == [false, true]
}

test "a section is tacet only if it's silent in every movement" {
  silent = Movement {
    name: "I",
    staves: [Staff { name: "Celli", sections: [:cello], is_silent: true }],
    passages: [],
  }

  gala = concert(Counts { viola: 2, cello: 1 })
  alone = plan_work(gala, "suite", [silent]) else panic("it has a string staff")
  expect alone.sections.map(section => section.is_tacet) == [true, true]
  whole = plan_work(gala, "suite", [silent, movement("II", 2)]) else panic("it has string staves")
  expect whole.sections.map(section => section.is_tacet) == [false, false]
}

test "a staff leaves in doubt only the sections that it's doubtful for" {
  staff = Staff { name: "Violins 1-2", sections: [:violin1], doubtful_for: [:violin2] }
  air = Movement { name: "air", staves: [staff], passages: [] }
  work = plan_work(concert(Counts { violin1: 2, violin2: 2, viola: 2 }), "air", [air])
    else panic("it has a string staff")
  expect work.sections.map(section => section.doubt is not none) == [false, true, false]
  expect work.sections.map(section => section.is_tacet) == [false, false, true]
}

test "a missing staff is reported before an empty one in an earlier movement" {
  shared = Staff { name: "Vc. e B.", sections: [:cello], doubtful_for: [:bass], may_name: [:bass] }
  guitar = Staff { name: "Guitar", sections: [], doubtful_for: [:bass] }
  empty = Staff { name: "Cb.", sections: [:bass], is_silent: true }
  first = Movement { name: "I", staves: [guitar, shared, empty], passages: [] }
  second = Movement { name: "II", staves: [guitar], passages: [] }
  expect doubt_about(:bass, [first], true)
    == Doubt { kind: :no_notes, movement: "I", staves: ["Vc. e B."] }
  expect doubt_about(:bass, [first, second], true)
    == Doubt { kind: :no_staff, movement: "II", staves: ["Guitar"] }
}

test "a work without strings isn't planned" {
  fanfare = Movement { name: "I", staves: [Staff { name: "Horn", sections: [] }], passages: [] }
  expect plan_work(concert(Counts { viola: 3 }), "fanfare", [fanfare]) is none
}

type Few = Int where 0 <= it <= 3
type Written = own_staff(Section) | other_staff | passage(Section, Few)

// The claims leave out the order of the sections and passages, and the names of the staves.
test "sections, staves and passages keep their order" (
  desks: [Few; 5],
  drawn: List<List<Written>>,
) {
  var movements = List<Movement>(), other_staves = List<Text>()
  var staves = List.filled(5, List<Text>()), places = List.filled(5, List<Text>())
  for number, items in drawn {
    var next = Movement { name: "{number}", staves: [], passages: [] }
    for at, item in items {
      label = "{at}"  // It comes up again in later movements, as a staff's name or a bar's does.
      match item {
        :own_staff(section) => {
          next.staves.push(Staff { name: label, sections: [section] })
          _ = staves[Int(section)].push_unique(label)
        }
        :other_staff => {
          next.staves.push(Staff { name: label, sections: [] })
          _ = other_staves.push_unique(label)
        }
        :passage(section, more) => {
          voices = Size(more + 1)
          next.passages.push(Passage { section, first_bar: label, last_bar: label, voices })
          places[Int(section)].push("{number} {label}")
        }
      }
    }

    movements.push(next)
  }

  counts = Counts {
    violin1: desks[0],
    violin2: desks[1],
    viola: desks[2],
    cello: desks[3],
    bass: desks[4],
  }

  playing = Section.all.filter(section => staves[Int(section)].size + places[Int(section)].size > 0)
  work = plan_work(concert(counts), "suite", movements) else {
    expect playing.is_empty()
    return
  }

  expect work.other_staves == other_staves
  expect work.sections.map(listed => listed.section)
    == Section.all.filter(section => playing.has(section) or desks[Int(section)] > 0)
  for listed in work.sections {
    expect listed.staves == staves[Int(listed.section)]
    expect listed.divisi.map(divisi => "{divisi.movement} {divisi.passage.first_bar}")
      == places[Int(listed.section)]
  }
}
