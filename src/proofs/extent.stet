// How new positions follow from one another.
part of extent

pub proof fn next_position(extents: [Extent], heap_size: Int, at: Int) {
  require lie_apart(extents, heap_size)
  claim new_position(extents, at + 1) == new_position(extents, at) + Int(is_covered(extents, at))

  if extents.size > 0 { next_position(extents[..extents.size - 1], heap_size, at) }
}

// A live word has a new position to itself.
pub proof fn positions_differ(extents: [Extent], heap_size: Int, low: Int, high: Int) {
  require lie_apart(extents, heap_size), is_covered(extents, low), low < high
  claim 0 <= new_position(extents, low) < new_position(extents, high)
}

// Live neighbors stay neighbors, and dead words take no room.
pub proof fn stretch_positions(
  extents: [Extent],
  heap_size: Int,
  first: Int,
  end: Int,
  is_live: Bool,
) {
  decreases end - first
  require lie_apart(extents, heap_size),
    first <= end,
    every at in first..end { is_covered(extents, at) == is_live }
  claim every at in first..=end {
    new_position(extents, at) == new_position(extents, first) + if is_live { at - first } else { 0 }
  }

  if first < end {
    stretch_positions(extents, heap_size, first, end - 1, is_live)
  }
}
