// Reads works through the library, and carries on if it crashes.
import grants
import reopen
import runtime
import tasks
import ./corrections { Corrections }
import ./library { Library, Movement, Scores, Unreadable }

// A crash may have had nothing to do with what was asked, so each call gets a second try.
const tries = 2

// The handle lasts for the whole run, since it's opened again after each crash.
//
// Only main's own task may make such a handle, and there a crash ends the program. So making it
// does no work, and the folder is first looked at in a call that can be isolated.
pub fn open_library(folder: Path) -> Library {
  scores = reopen.after_crash(() => Library.open(grants.readable(folder)))
  for _ in 0..tries {
    tasks.isolated(() => scores.check_folder()) catch tasks.StopReport(_) { continue }
    return scores
  }

  fail Unreadable { reason: "the library crashed each time that it opened this folder" }
}

// A crash, an exception in Python and an answer that breaks the port's claim are all panics here.
// Each call is isolated, so that they end only that call.
pub fn read_work(scores: Library, work: Str, corrections: Corrections) -> List<Movement> {
  claim if succeeds {
    any Scores.movements(_, name, given) returned movements {
      name == work and given == corrections and movements == result
    }
  }

  claim if succeeds { has_every_correction(result, corrections) }

  for _ in 0..tries {
    movements = tasks.isolated(
      () => scores.movements(work, corrections)
    ) catch tasks.StopReport(_) {
      if runtime.last_stop()?.kind == "Ensures" {
        fail Unreadable { reason: "the library reported a passage with no voices" }
      }

      continue
    }

    if not has_every_correction(movements, corrections) {
      fail Unreadable { reason: "the library left out a correction" }
    }

    return movements
  }

  fail Unreadable { reason: "the library crashed each time that it read this work" }
}

fn has_every_correction(movements: [Movement], corrections: Corrections) -> Bool {
  has_staves = every index, given in corrections.staves {
    movements.any(movement => movement.staves.any(staff => staff.follows(given, index)))
  }

  has_staves and every index, given in corrections.passages {
    movements.any(movement => movement.passages.any(passage => passage.follows(given, index)))
  }
}
