type Desks = Int where 1 <= it <= 24
type Voices = Int where 1 <= it <= 8
type Solos = Int where 0 <= it <= 3

fn without_solos(splits: [Size]) -> List<Split> { splits.map(voices => Split { voices }) }

fn planned(desks: Size, splits: [Size], spares: Size = 0) -> Plan {
  Plan.of(desks, spares, without_solos(splits)) else panic("there are enough desks")
}

test "a section that never divides has one part" {
  expect planned(4, []).parts == [Part { first_desk: 1, last_desk: 4, voices: [] }]
  expect planned(4, [1]).parts == [Part { first_desk: 1, last_desk: 4, voices: [1] }]
}

test "a split in two and a split in three make four parts" {
  expect planned(6, [2, 3]).parts == [
    Part { first_desk: 1, last_desk: 2, voices: [1, 1] },
    Part { first_desk: 3, last_desk: 3, voices: [1, 2] },
    Part { first_desk: 4, last_desk: 4, voices: [2, 2] },
    Part { first_desk: 5, last_desk: 6, voices: [2, 3] },
  ]
}

test "more voices than desks can't be planned" {
  expect Plan.of(2, 0, without_solos([2, 3])) is none
  expect Plan.of(0, 0, without_solos([1])) is none
  expect Plan.of(0, 1, []) is none
}

test "spares go to the parts in turn, from the front" {
  expect planned(6, [2, 3]).copies == [2, 1, 1, 2]
  expect planned(6, [2, 3], spares: 1).copies == [3, 1, 1, 2]
  expect planned(6, [2, 3], spares: 4).copies == [3, 2, 2, 3]
  expect planned(6, [2, 3], spares: 6).copies == [4, 3, 2, 3]
  expect planned(1 << 56, [], spares: 1 << 56).copies == [1 << 57]
}

test "the work doesn't grow with the number of desks" {
  expect planned(1 << 56, [2, 3, 4]).parts.size == 6
}

// Takes the solos off the front one by one. Then it cuts the row into equal lengths, and counts the
// cuts at or before the front of this desk.
fn model_voice(desk: Int, desks: Int, voices: Int, solos: Int) -> Int {
  if solos > 0 {
    return if desk == 1 { 1 } else { 1 + model_voice(desk - 1, desks - 1, voices - 1, solos - 1) }
  }

  List.filled_by(voices, cut => cut * desks).count(cut => cut <= (desk - 1) * voices)
}

test "matches a model that goes desk by desk" (
  desks: Desks,
  spares: u8,
  drawn: List<(Voices, Solos)>,
) {
  splits = drawn.map(((others, solos)) => Split { voices: others + solos, solos })
  plan = Plan.of(desks, spares, splits) else {
    expect splits.any(split => split.voices > desks)
    return
  }

  var distinct = Set<List<Int>>()
  for desk in 1..=desks {
    expected = splits.map(split => model_voice(desk, desks, split.voices, split.solos))
    given = plan.parts.filter(part => part.first_desk <= desk <= part.last_desk)
    expect given.map(part => part.voices.map(voice => Int(voice))) == [expected]
    distinct.add(expected)
  }

  expect plan.parts.size == distinct.size
  expect plan.copies.sum() == desks + spares
}
