fn four_sticks(marked_per_thousand: Int, seed: Int) -> Seeded {
  Seeded { sticks: Sticks { count: 4, marked_per_thousand }, seed }
}

fn first_throws(seeded: Seeded, count: Size) -> List<Size> {
  List.filled_by(count, turn => seeded.marks_at(turn))
}

test "recorded throws come in order, and then run out" {
  throws = Throws.recorded([3, 0])
  expect throws.marks_at(0) == 3 and throws.marks_at(1) == 0
  expect throws.marks_at(2) is none
}

test "four fair sticks fall in the ratio 1:4:6:4:1" {
  throws = first_throws(four_sticks(500, 1), 16_000)
  for marks, share in [1, 4, 6, 4, 1] {
    expect (throws.count(thrown => thrown == marks) - share * 1000).abs() < 200
  }
}

test "an unfair stick shows its mark as often as it's said to" {
  marks = first_throws(four_sticks(700, 1), 10_000).sum()
  expect (marks - 28_000).abs() < 300
}

test "neighboring seeds give unrelated throws" {
  first = first_throws(four_sticks(500, 1), 1001)
  second = first_throws(four_sticks(500, 2), 1001)

  // Two throws of four fair sticks agree 70 times in 256.
  shift = each(0, 1)
  var same = 0
  for turn in 0..1000 {
    if first[turn + shift] == second[turn] { same += 1 }
  }

  expect (same - 273).abs() < 50
}

test "a seed keeps its throws, since a historian's notes cite it" {
  expect first_throws(four_sticks(500, 1), 10) == [1, 2, 2, 2, 3, 3, 1, 2, 0, 1]
}
