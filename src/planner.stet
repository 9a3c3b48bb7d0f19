// Plans one work for one concert, from what the library reported about it.
import ./library { Movement, Passage }
import ./parts { Plan }
import ./season { Concert }
import ./sections { Section }

pub data Divisi { movement: Text, passage: Passage }

// `staves` has the names of the section's staves. `plan` is none if there are too few desks.
pub data SectionPlan {
  section: Section,
  desks: Size,
  staves: List<Text>,
  divisi: List<Divisi>,
  plan: Plan?,
}

pub fn SectionPlan.is_tacet(self) -> Bool { @staves.is_empty() and @divisi.is_empty() }

// `other_staves` are those that no string section reads.
pub data WorkPlan { sections: List<SectionPlan>, other_staves: List<Text> }

spec fn all_have_voices(movements: [Movement]) -> Bool {
  every movement in movements {
    every passage in movement.passages { passage.voices >= 1 }
  }
}

// Returns none if the work has no string staves, which may mean that their names weren't
// understood.
pub fn plan_work(concert: Concert, movements: [Movement]) -> WorkPlan? {
  proved require all_have_voices(movements)

  var sections = Section.all.map(section => plan_section(section, concert, movements))
  if sections.all(section => section.is_tacet()) { return none }

  sections.retain(section => section.desks > 0 or not section.is_tacet())
  WorkPlan { sections, other_staves: staff_names(movements, readers => readers.is_empty()) }
}

fn plan_section(section: Section, concert: Concert, movements: [Movement]) -> SectionPlan {
  proved require all_have_voices(movements)

  // The plan is for this section's desks and spares, and for every passage in which it divides.
  claim every movement in movements {
    every passage in movement.passages {
      if passage.section == section {
        any divisi in result.divisi { divisi.passage == passage }
      }
    }
  }

  claim if result.plan is some(plan) {
    plan.desks == concert.desks.in_section(section)
      and plan.spares == concert.spares.in_section(section)
      and plan.splits == result.divisi.map(divisi => divisi.passage.voices)
  }

  claim (result.plan is none)
    == (concert.desks.in_section(section) == 0
      or any divisi in result.divisi { divisi.passage.voices > concert.desks.in_section(section) })

  desks = concert.desks.in_section(section)
  found = divisi_of(section, movements)
  splits = found.map(divisi => divisi.passage.voices)
  SectionPlan {
    section,
    desks,
    staves: staff_names(movements, readers => readers.has(section)),
    divisi: found,
    plan: Plan.of(desks, concert.spares.in_section(section), splits),
  }
}

fn divisi_of(section: Section, movements: [Movement]) -> List<Divisi> {
  movements.flat_map(movement => {
    movement.passages
      .filter(passage => passage.section == section)
      .map(passage => Divisi { movement: movement.name, passage })
  })
}

fn staff_names(movements: [Movement], is_wanted: fn([Section]) -> Bool) -> List<Text> {
  var names = Set<Text>()
  for movement in movements {
    for staff in movement.staves {
      if is_wanted(staff.sections) { names.add(staff.name) }
    }
  }

  names.keys()
}

pub type Outcome = planned(WorkPlan) | not_planned(reason: Text)
pub data Entry { work: Text, outcome: Outcome }
pub data ConcertPlan { name: Text, entries: List<Entry> }
