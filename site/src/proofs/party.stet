part of party

proof fn same_letters_same_gap(one: [Text], other: [Text]) {
  require one.size == other.size
  require every guest in 0..one.size { is_permutation(one[guest].bytes, other[guest].bytes) }
  claim scoring.gap(one) == scoring.gap(other)
}

proof fn same_letters_same_grumbles(before: [Text], one: [Text], other: [Text]) {
  require before.size <= one.size, one.size == other.size
  require every guest in 0..one.size { is_permutation(one[guest].bytes, other[guest].bytes) }
  claim scoring.grumbles(before, one) == scoring.grumbles(before, other)

  same_letters_same_gap(one, other)
  prove every guest in 0..before.size {
    scoring.loss(before[guest], one[guest]) == scoring.loss(before[guest], other[guest])
  }
}
