// The season's program, as the librarian enters it.
import json { Json }
import ./corrections { Corrections }
import ./sections { Section }

// A number of desks or of spares for each section.
pub data Counts is Json {
  violin1: Size = 0,
  violin2: Size = 0,
  viola: Size = 0,
  cello: Size = 0,
  bass: Size = 0,
}

pub fn Counts.in_section(self, section: Section) -> Size {
  match section {
    :violin1 => @violin1
    :violin2 => @violin2
    :viola => @viola
    :cello => @cello
    :bass => @bass
  }
}

// How many desks of each section play a work. One that's left out plays in full.
pub data ReducedDesks is Json {
  violin1: Size? = none,
  violin2: Size? = none,
  viola: Size? = none,
  cello: Size? = none,
  bass: Size? = none,
}

fn ReducedDesks.in_section(self, section: Section) -> Size? {
  match section {
    :violin1 => @violin1
    :violin2 => @violin2
    :viola => @viola
    :cello => @cello
    :bass => @bass
  }
}

pub data Reduction is Json { work: Text, desks: ReducedDesks }

// Each work is the name of a file or a folder in the library.
pub data Concert is Json {
  name: Text,
  desks: Counts,
  spares: Counts = Counts {},
  works: List<Text>,
  reduced: List<Reduction> = [],
}
  where has_desks_for_spares(desks, spares), "has spares for a section with no desks",
    has_desks_for_reductions(desks, reduced), "reduces a section to more desks than it has"

fn has_desks_for_spares(desks: Counts, spares: Counts) -> Bool {
  Section.all.all(section => desks.in_section(section) > 0 or spares.in_section(section) == 0)
}

fn has_desks_for_reductions(desks: Counts, reduced: [Reduction]) -> Bool {
  reduced.all(listed => Section.all.all(section => {
    listed.desks.in_section(section) is not some(count) or count <= desks.in_section(section)
  }))
}

// Returns how many of a section's desks, from the front, play a work.
pub fn Concert.playing_desks(self, work: Str, section: Section) -> Size {
  claim result <= @desks.in_section(section)

  // Nobody sits out unless this concert gives that count for this work and section.
  claim result == @desks.in_section(section) or any listed in @reduced {
    listed.work == work and listed.desks.in_section(section) == result
  }

  reduction = @reduced.first_where(listed => listed.work == work)
  reduction?.desks.in_section(section) else @desks.in_section(section)
}

// Each reduction is for one of the concert's works, and its counts are the desks that play it.
spec fn Concert.follows_reductions(self) -> Bool {
  every listed in @reduced {
    @works.has(listed.work) and every section: Section {
      if listed.desks.in_section(section) is some(count) {
        @playing_desks(listed.work, section) == count
      }
    }
  }
}

fn Concert.check_reduced_works(self) {
  claim if succeeds { @follows_reductions() }

  for index, listed in @reduced {
    if @reduced[..index].any(earlier => earlier.work == listed.work) {
      fail Mistake { reason: "{listed.work} is reduced twice in {@name}" }
    }

    if not @works.has(listed.work) {
      fail Mistake { reason: "{listed.work} is reduced in {@name}, but isn't one of its works" }
    }
  }
}

pub data Season is Json { concerts: List<Concert>, corrections: List<Corrections> = [] }

// A work that isn't corrected gets empty lists.
pub fn Season.corrections_for(self, work: Str) -> Corrections {
  claim result.work == work
  claim @corrections.has(result) or result.staves.is_empty() and result.passages.is_empty()

  @corrections.first_where(listed => listed.work == work) else Corrections { work }
}

pub data Mistake { reason: LogLine }

pub Mistake is Shown {
  fn text(self) -> LogLine { @reason }
}

// This is strict, since a misspelled section would otherwise get no desks or no spares.
pub fn Season.parse(source: [u8]) -> Season {
  // No corrections go unused: some concert lists their work, and they're the ones found for it.
  claim if succeeds {
    every listed in result.corrections {
      result.corrections_for(listed.work) == listed
        and any concert in result.concerts { concert.works.has(listed.work) }
    }
  }

  // Nor do any reductions.
  claim if succeeds {
    every concert in result.concerts { concert.follows_reductions() }
  }

  season = json.decode_strict<Season>(source)
  for concert in season.concerts { concert.check_reduced_works() }

  for index, listed in season.corrections {
    if season.corrections[..index].any(earlier => earlier.work == listed.work) {
      fail Mistake { reason: "{listed.work} is corrected twice" }
    }

    if not season.concerts.any(concert => concert.works.has(listed.work)) {
      fail Mistake { reason: "{listed.work} is corrected, but is in no concert" }
    }
  }

  season
}
