fn row(desks: Size, voices: Size, solos: Size = 0) -> List<Size> {
  List.filled_by(desks, index => voice_at(index + 1, desks, Split { voices, solos }))
}

test "the top voice goes to the front, with the odd desk" {
  expect row(3, 1) == [1, 1, 1]
  expect row(5, 2) == [1, 1, 1, 2, 2]
  expect row(7, 3) == [1, 1, 1, 2, 2, 3, 3]
  expect row(4, 4) == [1, 2, 3, 4]
}

test "a split in four divides the halves of a split in two" {
  desks = each(4..=20)
  expect row(desks, 4).map(voice => (voice + 1) / 2) == row(desks, 2)
}

test "the voices' shares differ by at most one desk" {
  desks = each(1..=20)
  for voices in 1..=desks {
    seats = row(desks, voices)
    for voice in 1..=voices {
      expect desks / voices <= seats.count(read => read == voice) <= desks.ceil_div(voices)
      expect seats.find_last_where(read => read == voice)
        == last_desk_on(voice, desks, Split { voices }) - 1
    }
  }
}

test "solos get a desk each, and the other voices share the rest" {
  expect row(8, 3, solos: 1) == [1, 2, 2, 2, 2, 3, 3, 3]
  expect row(5, 3, solos: 2) == [1, 2, 3, 3, 3]
  expect row(3, 3, solos: 2) == [1, 2, 3]
}

test "the largest counts don't overflow" {
  most = 1 << 56
  split = Split { voices: most, solos: each(0, 1, most - 1) }
  expect voice_at(most, most, split) == most and last_desk_on(most, most, split) == most
}
