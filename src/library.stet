// The music library's metadata interface. library.py answers the port.
import grants
import ./corrections { Corrections, PassageCorrection, StaffCorrection }
import ./sections { Section }

// A named staff, or several under one name. Most belong to no string section, and a staff such as
// "Violoncello e Basso" belongs to two. It's silent if it has nothing to play in this movement.
// It's doubtful for the other sections that its notes here may be meant for. `may_name` has
// those of them that may be in its name, as the basses are in "Violoncelles et C.B.".
// `correction` is the number of the staff correction that matched it, counting from 1.
pub data Staff {
  name: Text,
  sections: List<Section>,
  is_silent: Bool = false,
  doubtful_for: List<Section> = [],
  may_name: List<Section> = [],
  correction: Size? = none,
}

pub fn Staff.follows(self, given: StaffCorrection, index: Size) -> Bool {
  @correction is some(number)
    and number - 1 == index
    and @sections == given.sections
    and @doubtful_for.is_empty()
    and @may_name.is_empty()
}

// A run of bars in which a section has the same number of written voices. Bar numbers are as the
// score writes them, such as "12a". `correction` is the number of the passage correction that
// gave it, counting from 1. Only such a passage has solos.
pub data Passage {
  section: Section,
  first_bar: Text,
  last_bar: Text,
  voices: Size,
  solos: Size = 0,
  correction: Size? = none,
}

pub fn Passage.follows(self, given: PassageCorrection, index: Size) -> Bool {
  @correction is some(number)
    and number - 1 == index
    and @section == given.section
    and @voices == given.voices
    and @solos == given.solos
}

// Each section's passages are in the order of their bars.
pub data Movement { name: Text, staves: List<Staff>, passages: List<Passage> }

pub data Unreadable { reason: Text }

// A handle to a folder of scores.
pub foreign type Library

pub port Scores {
  // This only notes the folder, and has to stay that simple: see reading.open_library.
  Library.open(folder: grants.Readable) -> Library

  Library.check_folder(self) readonly fails Unreadable

  // `work` names a score file, or a folder of them. A file may hold several movements. It also
  // fails if a correction doesn't fit.
  Library.movements(self, work: Str, corrections: Corrections) readonly -> List<Movement>
    fails Unreadable
    guarded claim if succeeds {
      every movement in result {
        every passage in movement.passages {
          passage.voices >= 1 and passage.solos < passage.voices
        }
      }
    }
}
