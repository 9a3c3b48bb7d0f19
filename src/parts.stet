// Works out the distinct parts that one section needs for one work.
import ./seating { Split, seated_voice }

// One version of the music, and the neighboring desks that read it. `voices` has the voice that
// they read in each passage.
pub data Part { first_desk: Size, last_desk: Size, voices: List<Size> }

pub fn Part.desk_count(self) -> Int { @last_desk - @first_desk + 1 }

pub spec fn Part.is_on(self, desk: Int) -> Bool { @first_desk <= desk <= @last_desk }

// The part's desks all read its voices, and the next desk doesn't, though it skips no voice.
spec fn Part.is_run(self, desks: Int, splits: [Split]) -> Bool {
  1 <= @first_desk <= @last_desk <= desks
    and @voices.size == splits.size
    and (every passage, split in splits {
      1 <= @voices[passage] <= split.voices
        and seated_voice(@first_desk, desks, split) == @voices[passage]
        and seated_voice(@last_desk, desks, split) == @voices[passage]
        and seated_voice(@last_desk + 1, desks, split) <= @voices[passage] + 1
    })
    and (@last_desk == desks or any passage, split in splits {
      seated_voice(@last_desk + 1, desks, split) > @voices[passage]
    })
}

// `splits` has the written voices of each passage. The parts are in seating order, and
// `copies` says how many to print of each.
pub type Plan {
  pub readonly desks: Size,
  pub readonly spares: Size,
  pub readonly splits: List<Split>,
  pub readonly parts: List<Part>,
  pub readonly copies: List<Int>,
}
  // Every part is for desks that exist, and has one of the written voices for every passage.
  claim every part in @parts {
    1 <= part.first_desk <= part.last_desk <= @desks
      and part.voices.size == @splits.size
      and every passage, split in @splits { 1 <= part.voices[passage] <= split.voices }
  }

  // Each desk gets exactly one part.
  claim every desk in 1..=@desks { @parts.count(part => part.is_on(desk)) == 1 }

  // Every written voice is read.
  claim every passage, split in @splits {
    every voice in 1..=split.voices {
      any part in @parts { part.voices[passage] == voice }
    }
  }

  // Whoever sits between two desks that read the same voice reads it too.
  claim every passage in 0..@splits.size {
    every front in @parts {
      every back in @parts {
        every between in @parts {
          if front.first_desk <= between.first_desk <= back.first_desk
              and front.voices[passage] == back.voices[passage] {
            between.voices[passage] == front.voices[passage]
          }
        }
      }
    }
  }

  // A desk's voice in a passage follows from that passage alone, so no other can change it.
  claim every passage, split in @splits {
    every part in @parts {
      every desk in part.first_desk..=part.last_desk {
        part.voices[passage] == seated_voice(desk, @desks, split)
      }
    }
  }

  // A solo is read by one desk and no more. The first is the front desk's, and so on.
  claim every passage, split in @splits {
    every part in @parts {
      if part.voices[passage] <= split.solos {
        part.first_desk == part.voices[passage] and part.last_desk == part.first_desk
      }
    }
  }

  // No two parts are the same.
  claim every later in 0..@parts.size {
    every earlier in 0..later { @parts[earlier].voices != @parts[later].voices }
  }

  // The copies add up to the desks and the spares, and there's one for each desk of each part.
  claim @copies.sum() == @desks + @spares
  claim @copies.size == @parts.size
    and every index, part in @parts { @copies[index] > part.last_desk - part.first_desk }

// Returns none if there are no desks, or some passage has more voices than there are desks.
pub fn Plan.of(desks: Size, spares: Size, splits: [Split]) -> Plan? {
  claim (result is none) == (desks == 0 or any split in splits { split.voices > desks })
  claim if result is some(plan) {
    plan.desks == desks and plan.spares == spares and plan.splits == splits
  }

  if desks == 0 or splits.any(split => split.voices > desks) { return none }

  prove every split in splits { seating.is_in_order(desks, split) } by {
    seating.always_in_order(desks, split)
  }

  var parts = List<Part>(), seated: Size = 0
  while seated < desks {
    invariant seated <= desks and parts.sum(part => part.desk_count()) == seated
    invariant every part in parts { part.last_desk <= seated and part.is_run(desks, splits) }

    // The desks that are seated so far have one part each, and the rest have none.
    invariant every desk in 1..=desks {
      parts.count(part => part.is_on(desk)) == if desk <= seated { 1 } else { 0 }
    }

    // Every voice above the next desk's is already read.
    invariant every passage, split in splits {
      every voice in 1..seated_voice(seated + 1, desks, split) {
        any part in parts { part.voices[passage] == voice }
      }
    }

    part = part_from(seated + 1, desks, splits)
    seated = part.last_desk
    parts.push(part)
  }

  copies = count_copies(parts, spares)
  Plan { desks, spares, splits, parts, copies }
}

// Deals the spares to the parts in turn from the front, so that as many parts as possible have one.
fn count_copies(parts: [Part], spares: Size) -> List<Int> {
  require parts.size > 0
  claim result.sum() == parts.sum(part => part.desk_count()) + spares
  claim result.size == parts.size
    and every index, part in parts { result[index] >= part.desk_count() }

  var copies = List<Int>()
  rounds = spares / parts.size
  left_over = spares % parts.size
  for done, part in parts {
    invariant copies.sum()
      == parts[..done].sum(dealt => dealt.desk_count()) + done * rounds + min(done, left_over)

    copies.push(part.desk_count() + rounds + if done < left_over { 1 } else { 0 })
  }

  copies
}

// Returns the part for this desk. It's shared by the desks behind, until one of them reads another
// voice in some passage.
fn part_from(first_desk: Size, desks: Size, splits: [Split]) -> Part {
  require 1 <= first_desk <= desks, every split in splits { split.voices <= desks }
  claim result.first_desk == first_desk and result.is_run(desks, splits)

  prove every split in splits { seating.is_in_order(desks, split) } by {
    seating.always_in_order(desks, split)
  }

  var voices = List<Size>(), last_desk = desks
  for done, split in splits {
    // The run only shrinks, and is never empty.
    invariant voices.size == done and first_desk <= last_desk <= desks

    // Both of its ends read the same voice in each passage so far, and the next desk skips none.
    invariant every passage in 0..done {
      1 <= voices[passage] <= splits[passage].voices
        and seated_voice(first_desk, desks, splits[passage]) == voices[passage]
        and seated_voice(last_desk, desks, splits[passage]) == voices[passage]
        and seated_voice(last_desk + 1, desks, splits[passage]) <= voices[passage] + 1
    }

    // It's as long as it can be.
    invariant last_desk == desks or any passage in 0..done {
      seated_voice(last_desk + 1, desks, splits[passage]) > voices[passage]
    }

    voice = seating.voice_at(first_desk, desks, split)
    voices.push(voice)
    last_desk = min(last_desk, seating.last_desk_on(voice, desks, split))
  }

  Part { first_desk, last_desk, voices }
}
