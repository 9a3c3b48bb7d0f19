fn row(desks: Size, voices: Size) -> List<Size> {
  List.filled_by(desks, index => voice_at(index + 1, desks, voices))
}

test "the top voice goes to the front, with the odd desk" {
  expect row(3, 1) == [1, 1, 1]
  expect row(5, 2) == [1, 1, 1, 2, 2]
  expect row(7, 3) == [1, 1, 1, 2, 2, 3, 3]
  expect row(4, 4) == [1, 2, 3, 4]
}

test "a split in four divides the halves of a split in two" {
  desks = each(4..=20)
  expect row(desks, 4).map(voice => (voice + 1) / 2) == row(desks, 2)
}

test "the voices' shares differ by at most one desk" {
  desks = each(1..=20)
  for voices in 1..=desks {
    seats = row(desks, voices)
    for voice in 1..=voices {
      expect desks / voices <= seats.count(read => read == voice) <= desks.ceil_div(voices)
      expect seats.find_last_where(read => read == voice) == last_desk_on(voice, desks, voices) - 1
    }
  }
}

test "the largest counts don't overflow" {
  most = 1 << 56
  expect voice_at(most, most, most) == most and last_desk_on(most, most, most) == most
}
