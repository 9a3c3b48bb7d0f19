// Plans one work for one concert, from what the library reported about it.
import ./library { Movement, Passage, Staff }
import ./parts { Part, Plan }
import ./season { Concert }
import ./seating { Split }
import ./sections { Section }

pub data Divisi { movement: Text, passage: Passage }

// What a section lacks, if its music may be on a staff that it doesn't read.
pub type DoubtKind =
  | no_staff  // in a movement where another staff is doubtful for it
  | no_notes  // in the whole work, though another staff may name it

// The first movement that leaves a section in doubt, and the names of the staves there that may
// have its music.
pub data Doubt { kind: DoubtKind, movement: Text, staves: List<Text> }

// `staves` has the names of the section's staves. `plan` is for the first `planned_desks` of the
// concert's `desks`, which is all of them unless a reduction has some sit out. It's none if there's
// a doubt, or those desks are too few.
pub data SectionPlan {
  section: Section,
  desks: Size,
  planned_desks: Size,
  is_tacet: Bool,
  staves: List<Text>,
  divisi: List<Divisi>,
  doubt: Doubt?,
  plan: Plan?,
}

// Returns the tacet sheet of the desks that sit out, if any do. Each gets one copy.
pub fn SectionPlan.sitting_out(self) -> Part? {
  if @planned_desks >= @desks { return none }
  Part { first_desk: @planned_desks + 1, last_desk: @desks, voices: [] }
}

// `other_staves` are those that no string section reads.
pub data WorkPlan { sections: List<SectionPlan>, other_staves: List<Text> }

spec fn all_have_voices(movements: [Movement]) -> Bool {
  every movement in movements {
    every passage in movement.passages { passage.solos < passage.voices }
  }
}

spec fn has_staff(section: Section, movements: [Movement]) -> Bool {
  any movement in movements {
    any staff in movement.staves { staff.sections.has(section) }
  }
}

spec fn divides(section: Section, movements: [Movement]) -> Bool {
  any movement in movements {
    any passage in movement.passages { passage.section == section }
  }
}

spec fn is_in_score(section: Section, movements: [Movement]) -> Bool {
  has_staff(section, movements) or divides(section, movements)
}

spec fn plays(section: Section, movements: [Movement]) -> Bool {
  divides(section, movements) or any movement in movements {
    any staff in movement.staves { staff.sections.has(section) and not staff.is_silent }
  }
}

// The movement has no staff for the section, and has one that may be its own.
spec fn may_lack_its_staff(section: Section, movement: Movement) -> Bool {
  (every staff in movement.staves { not staff.sections.has(section) })
    and any staff in movement.staves { staff.doubtful_for.has(section) }
}

spec fn may_be_named(section: Section, movements: [Movement]) -> Bool {
  any movement in movements {
    any staff in movement.staves { staff.may_name.has(section) }
  }
}

// Some movement may lack its staff, or it would be tacet though a staff may name it.
spec fn is_in_doubt(section: Section, movements: [Movement]) -> Bool {
  (any movement in movements { may_lack_its_staff(section, movement) })
    or (not plays(section, movements) and may_be_named(section, movements))
}

// It has a doubt exactly if it has desks and is in doubt. Otherwise it's tacet exactly if it
// doesn't play.
spec fn SectionPlan.knows_if_it_plays(self, movements: [Movement]) -> Bool {
  (@doubt is not none) == (@desks > 0 and is_in_doubt(@section, movements))
    and @is_tacet == (@doubt is none and not plays(@section, movements))
}

// It has all of the section's passages and no others, each with the name of its own movement.
spec fn SectionPlan.lists_passages_of(self, movements: [Movement]) -> Bool {
  opaque
  (every movement in movements {
    every passage in movement.passages {
      if passage.section == @section {
        any divisi in @divisi {
          divisi.movement == movement.name and divisi.passage == passage
        }
      }
    }
  })
    and (every divisi in @divisi {
      divisi.passage.section == @section and any movement in movements {
        movement.name == divisi.movement and movement.passages.has(divisi.passage)
      }
    })
    and @divisi.size
      == movements.sum(movement => movement.passages.count(passage => passage.section == @section))
}

// Its plan is for the desks that play this work, this concert's spares and the listed passages, and
// is only missing if there's a doubt or too few desks play. A tacet section's is for all its desks.
spec fn SectionPlan.is_seated_for(self, concert: Concert, work: Str) -> Bool {
  @desks == concert.desks.in_section(@section)
    and @planned_desks == (if @is_tacet { @desks } else { concert.playing_desks(work, @section) })
    and (@plan is none)
      == (@doubt is not none
        or @planned_desks == 0
        or any divisi in @divisi { divisi.passage.voices > @planned_desks })
    and if @plan is some(plan) {
      plan.desks == @planned_desks
        and plan.spares == concert.spares.in_section(@section)
        and plan.splits.map(split => split.voices) == @divisi.map(divisi => divisi.passage.voices)
        and plan.splits.map(split => split.solos) == @divisi.map(divisi => divisi.passage.solos)
    }
}

// Each of the concert's desks gets one part or one tacet sheet, and no other desk gets any. Those
// and the spares are all the copies.
spec fn SectionPlan.supplies(self, desks: Size, spares: Size) -> Bool {
  if @plan is some(plan) {
    sheet = @sitting_out()
    (every desk: Int {
      plan.parts.count(part => part.is_on(desk))
          + (if sheet is some(tacet) and tacet.is_on(desk) { 1 } else { 0 })
        == if 1 <= desk <= desks { 1 } else { 0 }
    })
      and plan.copies.sum() + (if sheet is some(tacet) { tacet.desk_count() } else { 0 })
        == desks + spares
  }
}

spec fn SectionPlan.has_readers_for(self, movement: Str, passage: Passage) -> Bool {
  @plan is some(plan) and any index, divisi in @divisi {
    divisi.movement == movement
      and divisi.passage == passage
      and every voice in 1..=passage.voices {
        any part in plan.parts { part.voices.get(index) == voice }
      }
  }
}

// Returns none if the work has no string staves, which may mean that their names weren't
// understood.
pub fn plan_work(concert: Concert, work: Str, movements: [Movement]) -> WorkPlan? {
  proved require all_have_voices(movements)
  claim (result is none) == every section: Section { not is_in_score(section, movements) }

  // Each section that plays or has desks is there once, and no other is.
  claim if result is some(whole) {
    every section: Section {
      whole.sections.count(listed => listed.section == section)
        == if plays(section, movements) or concert.desks.in_section(section) > 0 { 1 } else { 0 }
    }
  }

  claim if result is some(whole) {
    every listed in whole.sections {
      listed.lists_passages_of(movements)
        and listed.is_seated_for(concert, work)
        and listed.knows_if_it_plays(movements)
    }
  }

  // The harm to rule out: a voice that the library reported has no reader, and nothing says so.
  claim every movement in movements {
    every passage in movement.passages {
      result is some(whole) and any listed in whole.sections {
        listed.section == passage.section
          and (listed.plan is none or listed.has_readers_for(movement.name, passage))
      }
    }
  }

  // Another: players get tacet sheets, or parts that lack a movement, though it may have their
  // music.
  claim if result is some(whole) {
    every listed in whole.sections {
      every movement in movements {
        if may_lack_its_staff(listed.section, movement) {
          listed.plan is none and not listed.is_tacet
        }
      }
    }
  }

  // Another: players get tacet sheets, though a staff with notes may name them.
  claim if result is some(whole) {
    every listed in whole.sections {
      every movement in movements {
        every staff in movement.staves {
          if staff.may_name.has(listed.section) { not listed.is_tacet }
        }
      }
    }
  }

  // Another: a desk that sits out is forgotten, or gets both a part and a tacet sheet.
  claim if result is some(whole) {
    every listed in whole.sections {
      listed.supplies(
        concert.desks.in_section(listed.section),
        concert.spares.in_section(listed.section),
      )
    }
  }

  var sections = Section.all.map(section => plan_section(section, concert, work, movements))
  spec all_five = sections
  prove every listed in all_five {
    listed.lists_passages_of(movements)
      and listed.is_seated_for(concert, work)
      and listed.knows_if_it_plays(movements)
  }

  if sections.all(section => section.staves.is_empty() and section.divisi.is_empty()) {
    return none
  }

  sections.retain(section => section.desks > 0 or not section.is_tacet)
  proof kept_once(all_five, section => section.desks > 0 or not section.is_tacet)
  prove every movement in movements {
    every passage in movement.passages {
      own = all_five[Int(passage.section)]
      sections.has(own) and (own.plan is none or own.has_readers_for(movement.name, passage))
    }
  }

  WorkPlan { sections, other_staves: staff_names(movements, staff => staff.sections.is_empty()) }
}

// If a list has a plan for each section in order, a filter leaves each section once or not at all.
proof fn kept_once(plans: [SectionPlan], is_kept: fn(SectionPlan) -> Bool) {
  require plans.size == 5, every index, listed in plans { listed.section == Section.all[index] }
  claim every section: Section { plans[Int(section)].section == section }
  claim every section: Section {
    plans.filter(is_kept).count(listed => listed.section == section)
      == if is_kept(plans[Int(section)]) { 1 } else { 0 }
  }
}

fn plan_section(
  section: Section,
  concert: Concert,
  work: Str,
  movements: [Movement],
) -> SectionPlan {
  proved require all_have_voices(movements)
  claim result.section == section
  claim result.lists_passages_of(movements)
  claim result.is_seated_for(concert, work)
  claim result.knows_if_it_plays(movements)
  claim result.supplies(concert.desks.in_section(section), concert.spares.in_section(section))
  claim (result.staves.is_empty() and result.divisi.is_empty())
    == not is_in_score(section, movements)
  claim every movement in movements {
    every passage in movement.passages {
      if passage.section == section and result.plan is not none {
        result.has_readers_for(movement.name, passage)
      }
    }
  }

  desks = concert.desks.in_section(section)
  found = divisi_of(section, movements)
  splits = found.map(divisi => Split { voices: divisi.passage.voices, solos: divisi.passage.solos })
  has_notes = movements.any(movement => {
    movement.staves.any(staff => staff.sections.has(section) and not staff.is_silent)
  })

  is_silent = found.is_empty() and not has_notes
  doubt = if desks > 0 { doubt_about(section, movements, is_silent) } else { none }
  is_tacet = doubt is none and is_silent

  // A silent section's desks all get the same sheet, so a reduction mustn't make two parts of it.
  planned_desks = if is_tacet { desks } else { concert.playing_desks(work, section) }
  SectionPlan {
    section,
    desks,
    planned_desks,
    is_tacet,
    staves: staff_names(movements, staff => staff.sections.has(section)),
    divisi: found,
    doubt,
    plan: if doubt is none {
      Plan.of(planned_desks, concert.spares.in_section(section), splits)
    } else {
      none
    },
  }
}

// A section that plays gets the same parts as in a concert that has only its playing desks and no
// reductions, whatever the other sections and works have in either.
pub proof fn same_as_in_a_smaller_concert(
  section: Section,
  concert: Concert,
  smaller: Concert,
  work: Str,
  movements: [Movement],
) {
  require all_have_voices(movements), plays(section, movements), smaller.reduced.is_empty()
  require smaller.desks.in_section(section) == concert.playing_desks(work, section)
  require smaller.spares.in_section(section) == concert.spares.in_section(section)

  claim plan_section(section, concert, work, movements).plan
    == plan_section(section, smaller, work, movements).plan
}

// A missing staff is reported first, whichever movement it's in.
fn doubt_about(section: Section, movements: [Movement], is_silent: Bool) -> Doubt? {
  proved require is_silent == not plays(section, movements)
  claim (result is not none) == is_in_doubt(section, movements)

  if first_doubt(:no_staff, section, movements) is some(doubt) { return doubt }
  if is_silent { first_doubt(:no_notes, section, movements) } else { none }
}

fn first_doubt(kind: DoubtKind, section: Section, movements: [Movement]) -> Doubt? {
  claim (result is not none) == match kind {
    :no_staff => any movement in movements { may_lack_its_staff(section, movement) }
    :no_notes => may_be_named(section, movements)
  }

  first = try movements.first_where(movement => {
    movement.staves.any(staff => raises_doubt(kind, section, staff))
      and (kind is :no_notes or not movement.staves.any(staff => staff.sections.has(section)))
  })

  staves = first.staves.filter(staff => raises_doubt(kind, section, staff)).map(staff => staff.name)
  Doubt { kind, movement: first.name, staves }
}

fn raises_doubt(kind: DoubtKind, section: Section, staff: Staff) -> Bool {
  match kind {
    :no_staff => staff.doubtful_for.has(section)
    :no_notes => staff.may_name.has(section)
  }
}

fn divisi_of(section: Section, movements: [Movement]) -> List<Divisi> {
  claim result.size
    == movements.sum(movement => movement.passages.count(passage => passage.section == section))

  movements.flat_map(movement => {
    movement.passages
      .filter(passage => passage.section == section)
      .map(passage => Divisi { movement: movement.name, passage })
  })
}

fn staff_names(movements: [Movement], is_wanted: fn(Staff) -> Bool) -> List<Text> {
  claim result.is_empty() == not any movement in movements {
    any staff in movement.staves { is_wanted(staff) }
  }

  var names = Set<Text>()
  for done, movement in movements {
    invariant (names.size > 0) == any earlier in movements[..done] {
      any staff in earlier.staves { is_wanted(staff) }
    }

    spec had_names = names.size > 0
    for seen, staff in movement.staves {
      invariant (names.size > 0)
        == (had_names or any above in movement.staves[..seen] { is_wanted(above) })

      if is_wanted(staff) { names.add(staff.name) }
    }
  }

  names.keys()
}
