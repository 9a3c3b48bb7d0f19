import ./library { Staff }
import ./season { Counts }

fn concert(desks: Counts, spares: Counts = Counts {}) -> Concert {
  Concert { name: "Gala", desks, spares, works: [] }
}

fn movement(name: Str, viola_voices: Size) -> Movement {
  Movement {
    name,
    staves: [
      Staff { name: "Horn", sections: [] },
      Staff { name: "Viole", sections: [:viola] },
      Staff { name: "Celli", sections: [:cello] },
    ],
    passages: [Passage { section: :viola, first_bar: "1", last_bar: "4", voices: viola_voices }],
  }
}

fn planned(desks: Counts, spares: Counts = Counts {}) -> WorkPlan {
  plan_work(concert(desks, spares), [movement("I", 2), movement("II", 3)])
    else panic("it has strings")
}

test "a section's parts cover all of the movements" {
  work = planned(Counts { viola: 6, cello: 3 }, Counts { cello: 2 })
  expect work.other_staves == ["Horn"]
  expect work.sections.map(section => section.staves) == [["Viole"], ["Celli"]]
  expect work.sections[0].divisi.map(divisi => divisi.movement) == ["I", "II"]
  expect work.sections[0].plan?.copies == [2, 1, 1, 2]
  expect work.sections[1].plan?.copies == [5]
}

test "a section that has desks and no staff is tacet" {
  bass = planned(Counts { viola: 3, cello: 1, bass: 2 }, Counts { bass: 1 }).sections[2]
  expect bass.section == :bass and bass.is_tacet() and bass.plan?.copies == [3]
}

test "too few desks leave only that section without a plan" {
  expect planned(Counts { viola: 2, cello: 1 }).sections.map(s => s.plan is none) == [true, false]
  expect planned(Counts { viola: 3 }).sections.map(s => s.plan is none) == [false, true]
}

test "a work without strings isn't planned" {
  fanfare = Movement { name: "I", staves: [Staff { name: "Horn", sections: [] }], passages: [] }
  expect plan_work(concert(Counts { viola: 3 }), [fanfare]) is none
}
