fn four_sticks(marked_per_thousand: Int, seed: Int) -> Seeded {
  Seeded { sticks: Sticks { count: 4, marked_per_thousand }, seed }
}

fn first_throws(seeded: Seeded, count: Size) -> List<Size> {
  List.filled_by(count, turn => seeded.marks_at(turn))
}

test "recorded throws come in order, and then run out" {
  throws = Throws.recorded([3, 0])
  expect throws.marks_at(0) == 3 and throws.marks_at(1) == 0
  expect throws.marks_at(2) is none
}

test "four fair sticks fall in the ratio 1:4:6:4:1" {
  throws = first_throws(four_sticks(500, 1), 16_000)
  for marks, share in [1, 4, 6, 4, 1] {
    expect (throws.count(thrown => thrown == marks) - share * 1000).abs() < 200
  }
}

test "an unfair stick shows its mark as often as it's said to" {
  marks = first_throws(four_sticks(700, 1), 10_000).sum()
  expect (marks - 28_000).abs() < 300
}

test "neighboring seeds give unrelated throws" {
  first = first_throws(four_sticks(500, 1), 1001)
  second = first_throws(four_sticks(500, 2), 1001)

  // Two throws of four fair sticks agree 70 times in 256.
  shift = each(0, 1)
  var same = 0
  for turn in 0..1000 {
    if first[turn + shift] == second[turn] { same += 1 }
  }

  expect (same - 273).abs() < 50
}

test "a seed keeps its throws, since a historian's notes cite it" {
  expect first_throws(four_sticks(500, 1), 10) == [1, 2, 2, 2, 3, 3, 1, 2, 0, 1]
}

fn first_lots(throws: Throws, count: Size) -> List<Size> {
  List.filled_by(count, turn => throws.lot_at(turn, 4))
}

test "each seed has lots of its own" {
  seed = each(-1, 0, 1, 1 << 32)
  first = first_lots(:seeded(four_sticks(500, seed)), 1000)
  second = first_lots(:seeded(four_sticks(500, seed + each(1, 1 << 32))), 1000)

  // Two lots out of four agree one time in four.
  var same = 0
  for turn, lot in first {
    if lot == second[turn] { same += 1 }
  }

  expect (same - 250).abs() < 50
}

test "a seed keeps its lots too, whatever the sticks" {
  expect first_lots(:seeded(four_sticks(each(500, 700), 1)), 10) == [0, 1, 0, 1, 3, 1, 0, 0, 2, 3]
}

test "recorded throws come with the lots of seed 0" {
  expect first_lots(:recorded([3, 0]), 20) == first_lots(:seeded(four_sticks(500, 0)), 20)
}

test "the rarest and the commonest marks show as often as they're said to" {
  expect (first_throws(four_sticks(1, 1), 25_000).sum() - 100).abs() < 40
  expect (first_throws(four_sticks(999, 1), 25_000).sum() - 99_900).abs() < 40
}
