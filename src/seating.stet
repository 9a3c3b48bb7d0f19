// Shares the voices of one passage among a section's desks. Desks count from 1 at the front, and
// voices count from 1 at the top.
//
// The voices take equal lengths of the row of desks, and each desk reads the voice in whose length
// it begins. So a split in four divides the same halves as a split in two, and needs fewer parts.

// The rule itself. The place behind the last desk comes out as the voice after the last one.
pub spec fn seated_voice(desk: Int, desks: Int, voices: Int) -> Int {
  if desks < 1 { 0 } else { (desk - 1) * voices / desks + 1 }
}

// Returns the voice that a desk reads when the section splits into this many.
pub fn voice_at(desk: Size, desks: Size, voices: Size) -> Size {
  require 1 <= desk <= desks, 1 <= voices <= desks
  claim 1 <= result <= voices
  claim result == seated_voice(desk, desks, voices)

  Size(i128(desk - 1) * voices / desks + 1)
}

// Returns the desk furthest back that reads a voice.
pub fn last_desk_on(voice: Size, desks: Size, voices: Size) -> Size {
  require 1 <= voice <= voices <= desks
  claim 1 <= result <= desks
  claim seated_voice(result, desks, voices) == voice
  claim seated_voice(result + 1, desks, voices) == voice + 1

  Size((i128(voice) * desks - 1) / voices + 1)
}
