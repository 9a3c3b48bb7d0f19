type Desks = Int where 1 <= it <= 24
type Split = Int where 1 <= it <= 8

fn planned(desks: Size, splits: [Size], spares: Size = 0) -> Plan {
  Plan.of(desks, spares, splits) else panic("there are enough desks")
}

test "a section that never divides has one part" {
  expect planned(4, []).parts == [Part { first_desk: 1, last_desk: 4, voices: [] }]
  expect planned(4, [1]).parts == [Part { first_desk: 1, last_desk: 4, voices: [1] }]
}

test "a split in two and a split in three make four parts" {
  expect planned(6, [2, 3]).parts == [
    Part { first_desk: 1, last_desk: 2, voices: [1, 1] },
    Part { first_desk: 3, last_desk: 3, voices: [1, 2] },
    Part { first_desk: 4, last_desk: 4, voices: [2, 2] },
    Part { first_desk: 5, last_desk: 6, voices: [2, 3] },
  ]
}

test "more voices than desks can't be planned" {
  expect Plan.of(2, 0, [2, 3]) is none
  expect Plan.of(0, 0, [1]) is none
  expect Plan.of(0, 1, []) is none
}

test "spares go to the parts in turn, from the front" {
  expect planned(6, [2, 3]).copies == [2, 1, 1, 2]
  expect planned(6, [2, 3], spares: 1).copies == [3, 1, 1, 2]
  expect planned(6, [2, 3], spares: 4).copies == [3, 2, 2, 3]
  expect planned(6, [2, 3], spares: 6).copies == [4, 3, 2, 3]
  expect planned(1 << 56, [], spares: 1 << 56).copies == [1 << 57]
}

test "the work doesn't grow with the number of desks" {
  expect planned(1 << 56, [2, 3, 4]).parts.size == 6
}

// Cuts the row into equal lengths, and counts the cuts at or before the front of this desk.
fn model_voice(desk: Int, desks: Int, split: Int) -> Int {
  List.filled_by(split, cut => cut * desks).count(cut => cut <= (desk - 1) * split)
}

test "matches a model that goes desk by desk" (desks: Desks, spares: u8, drawn: List<Split>) {
  splits = drawn.map(split => Size(split))
  plan = Plan.of(desks, spares, splits) else {
    expect drawn.any(split => split > desks)
    return
  }

  var distinct = Set<List<Int>>()
  for desk in 1..=desks {
    expected = drawn.map(split => model_voice(desk, desks, split))
    given = plan.parts.filter(part => part.first_desk <= desk <= part.last_desk)
    expect given.map(part => part.voices.map(voice => Int(voice))) == [expected]
    distinct.add(expected)
  }

  expect plan.parts.size == distinct.size
  expect plan.copies.sum() == desks + spares
}
