// Shares the voices of one passage among a section's desks. Desks count from 1 at the front, and
// voices count from 1 at the top.
//
// The voices take equal lengths of the row of desks, and each desk reads the voice in whose length
// it begins. So a split in four divides the same halves as a split in two, and needs fewer parts.

// A passage's written voices. The first `solos` of them get one desk each, from the front, and the
// others share the remaining desks as if those were the whole section.
pub data Split { voices: Size, solos: Size = 0 } where solos < voices

// The rule itself. The place behind the last desk comes out as the voice after the last one.
pub spec fn seated_voice(desk: Int, desks: Int, split: Split) -> Int {
  opaque
  solos = split.solos
  if desk <= solos {
    desk
  } else {
    solos + shared_voice(desk - solos, desks - solos, split.voices - solos)
  }
}

spec fn shared_voice(desk: Int, desks: Int, voices: Int) -> Int {
  if desks < 1 { 0 } else { (desk - 1) * voices / desks + 1 }
}

// The voices go from the first to the last along the row and never back, which is why each one's
// desks are adjacent. The solos come first, with one desk each.
pub spec fn is_in_order(desks: Int, split: Split) -> Bool {
  seated_voice(1, desks, split) == 1
    and seated_voice(desks + 1, desks, split) == split.voices + 1
    and (every front in 1..=desks + 1 {
      every back in front..=desks + 1 {
        seated_voice(front, desks, split) <= seated_voice(back, desks, split)
      }
    })
    and every desk in 1..=desks {
      if seated_voice(desk, desks, split) <= split.solos {
        seated_voice(desk, desks, split) == desk
      }
    }
}

pub proof fn always_in_order(desks: Size, split: Split) {
  require split.voices <= desks
  claim is_in_order(desks, split)
}

// Returns the voice that a desk reads.
pub fn voice_at(desk: Size, desks: Size, split: Split) -> Size {
  require 1 <= desk <= desks, split.voices <= desks
  claim 1 <= result <= split.voices
  claim result == seated_voice(desk, desks, split)

  solos = split.solos
  if desk <= solos { return desk }
  solos + Size(i128(desk - solos - 1) * (split.voices - solos) / (desks - solos) + 1)
}

// Returns the desk furthest back that reads a voice.
pub fn last_desk_on(voice: Size, desks: Size, split: Split) -> Size {
  require 1 <= voice <= split.voices <= desks
  claim 1 <= result <= desks
  claim seated_voice(result, desks, split) == voice
  claim seated_voice(result + 1, desks, split) == voice + 1

  solos = split.solos
  if voice <= solos { return voice }
  solos + Size((i128(voice - solos) * (desks - solos) - 1) / (split.voices - solos) + 1)
}
