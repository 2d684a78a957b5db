part of difference

// If one list's items are as common in another of the same size, that has no room for any others.
proof fn no_room_for_others(a: [Sight?], b: [Sight?]) {
  decreases a.size
  require a.size == b.size, every x in a { a.count_of(x) == b.count_of(x) }
  claim is_permutation(a, b)

  if a.size == 0 { return }
  last = a[a.size - 1]
  rest = a[..a.size - 1]
  if b.find_where(x => x == last) is some(at) {
    others = b.without(at)
    no_room_for_others(rest, others)
  }
}

proof fn counts_settle_a_sorted_list(a: [Int], b: [Int]) {
  require a.is_sorted(), b.is_sorted()
  claim if every square in a + b { a.count_of(square) == b.count_of(square) } { a == b }

  if is_permutation(a, b) { permutation_sorted(a, b, (x, y) => x < y) }
}
