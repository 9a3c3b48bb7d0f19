// test/crash.py kills the library's real process.
import sim
import ./library { Passage }

test "a passage with no voices is refused, and the handle still works" {
  sim.allow_panics(1)
  scores = open_library("testdata/scores")
  passage = Passage { section: :viola, first_bar: "1", last_bar: "1", voices: 0 }
  Scores.movements.answer_next([Movement { name: "I", staves: [], passages: [passage] }])
  expect read_work(scores, "serenade", Corrections { work: "serenade" }) fails Unreadable {
    reason: "the library reported a passage with no voices",
  }

  expect read_work(scores, "serenade", Corrections { work: "serenade" }).size == 2
}
