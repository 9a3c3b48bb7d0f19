type Desks = Int where 1 <= it <= 24
type Split = Int where 1 <= it <= 8

fn planned(desks: Size, splits: [Size]) -> Plan {
  Plan.of(desks, splits) else panic("there are enough desks")
}

test "a section that never divides has one part" {
  expect planned(4, []).parts == [Part { first_desk: 1, last_desk: 4, voices: [] }]
  expect planned(4, [1]).parts == [Part { first_desk: 1, last_desk: 4, voices: [1] }]
}

test "a split in two and a split in three make four parts" {
  expect planned(6, [2, 3]).parts == [
    Part { first_desk: 1, last_desk: 2, voices: [1, 1] },
    Part { first_desk: 3, last_desk: 3, voices: [1, 2] },
    Part { first_desk: 4, last_desk: 4, voices: [2, 2] },
    Part { first_desk: 5, last_desk: 6, voices: [2, 3] },
  ]
}

test "more voices than desks can't be planned" {
  expect Plan.of(2, [2, 3]) is none
  expect Plan.of(0, [1]) is none
}

test "the work doesn't grow with the number of desks" {
  expect planned(1 << 56, [2, 3, 4]).parts.size == 6
}

// Cuts the row into equal lengths, and counts the cuts at or before the front of this desk.
fn model_voice(desk: Int, desks: Int, split: Int) -> Int {
  List.filled_by(split, cut => cut * desks).count(cut => cut <= (desk - 1) * split)
}

test "matches a model that goes desk by desk" (desks: Desks, drawn: List<Split>) {
  splits = drawn.map(split => Size(split))
  plan = Plan.of(desks, splits) else {
    expect drawn.any(split => split > desks)
    return
  }

  var distinct = Set<List<Int>>()
  for desk in 1..=desks {
    expected = drawn.map(split => model_voice(desk, desks, split))
    given = plan.parts.filter(part => part.first_desk <= desk <= part.last_desk)
    expect given.map(part => part.voices.map(voice => Int(voice))) == [expected]
    distinct.add(expected)
  }

  expect plan.parts.size == distinct.size
}
