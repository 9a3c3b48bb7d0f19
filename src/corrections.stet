// The librarian's corrections to how a score is read. correcting.py fits them to the score.
import json { Json }
import ./sections { Section }

pub type Positive = Size where it >= 1, "must be at least 1"

// Every staff with this name belongs to just these sections. `nth` picks one of them, counting from
// the top, and only in files that have several.
pub data StaffCorrection is Json { name: Text, nth: Positive? = none, sections: List<Section> }
  where Set.of(sections).size == sections.size, "has a section twice"

// The section has this many written voices in all, in each of these bars. The first `solos` of
// them get one desk each.
pub data PassageCorrection {
  movement: Text,
  section: Section,
  first_bar: Text,
  last_bar: Text,
  voices: Positive,
  solos: Size = 0,
} where solos < voices, "has to have fewer solos than voices"

pub PassageCorrection is Json { first_bar as "from", last_bar as "to" }

pub data Corrections is Json {
  work: Text,
  staves: List<StaffCorrection> = [],
  passages: List<PassageCorrection> = [],
}
