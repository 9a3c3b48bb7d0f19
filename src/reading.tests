// test/crash.py kills the library's real process.
import sim
import ./corrections { PassageCorrection, StaffCorrection }
import ./library { Passage, Staff }

test "a passage with no voices is refused, and the handle still works" {
  sim.allow_panics(1)
  scores = open_library("testdata/scores")
  passage = Passage { section: :viola, first_bar: "1", last_bar: "1", voices: 0 }
  Scores.movements.answer_next([Movement { name: "I", staves: [], passages: [passage] }])
  expect read_work(scores, "serenade", Corrections { work: "serenade" }) fails Unreadable {
    reason: "the library reported a passage with no voices",
  }

  expect read_work(scores, "serenade", Corrections { work: "serenade" }).size == 2
}

test "an answer that lacks a correction is refused" {
  scores = open_library("testdata/scores")
  given = Corrections {
    work: "air.musicxml",
    staves: [StaffCorrection { name: "Oboe", sections: [:bass] }],
    passages: [
      PassageCorrection {
        movement: "air",
        section: :bass,
        first_bar: "1",
        last_bar: "1",
        voices: 3,
        solos: 1,
      },
    ],
  }

  var answer = read_work(scores, "air.musicxml", given)
  edit air = answer[0]
  expect air.staves[0] == Staff { name: "Oboe", sections: [:bass], correction: 1 }
  expect air.passages[0]
    == Passage { section: :bass, first_bar: "1", last_bar: "1", voices: 3, solos: 1, correction: 1 }
  match each(1..=8) {
    1 => air.staves[0].correction = none
    2 => air.staves[0].sections.push(:cello)
    3 => air.staves[0].doubtful_for.push(:cello)
    4 => air.passages[0].correction = 2
    5 => air.passages[0].section = :cello
    6 => air.passages[0].voices = 2
    7 => air.staves[0].may_name.push(:cello)
    else => air.passages[0].solos = 0
  }

  Scores.movements.answer_next(answer)
  expect read_work(scores, "air.musicxml", given) fails Unreadable {
    reason: "the library left out a correction",
  }
}
