import json { Json }

// The string sections, in score order.
pub table Section | title: Str {
  violin1         | "Violin I"
  violin2         | "Violin II"
  viola           | "Viola"
  cello           | "Cello"
  bass            | "Double bass"
}

pub Section is Json
