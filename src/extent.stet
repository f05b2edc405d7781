// Which of the heap's words are in live objects, and where they go, for claims.

import ./space { Space }

pub spec data Extent { at: Int, size: Int }

pub spec fn Extent.covers(self, at: Int) -> Bool { @at <= at < @at + @size }

pub spec fn is_covered(extents: [Extent], at: Int) -> Bool {
  any extent in extents { extent.covers(at) }
}

// Each has at least one word, all of them in the heap, and no word is in two.
pub spec fn lie_apart(extents: [Extent], heap_size: Int) -> Bool {
  (every extent in extents {
    0 <= extent.at and extent.size > 0 and extent.at + extent.size <= heap_size
  })
    and every later, one in extents {
      every earlier in 0..later {
        one.at + one.size <= extents[earlier].at
          or extents[earlier].at + extents[earlier].size <= one.at
      }
    }
}

// Survivors keep their order, so a word's new position is the count of live words before it.
pub spec fn new_position(extents: [Extent], at: Int) -> Int {
  opaque
  extents.sum(extent => max(0, min(at - extent.at, extent.size)))
}

// What a word becomes. The new space's addresses follow the old one's.
pub spec fn new_word(extents: [Extent], from: Space, word: u64, is_reference: Bool) -> Int {
  if is_reference {
    from.base + from.words.size + new_position(extents, word - from.base)
  } else {
    word
  }
}

pub proof fn next_position(extents: [Extent], heap_size: Int, at: Int) {
  require lie_apart(extents, heap_size)
  claim new_position(extents, at + 1) == new_position(extents, at) + Int(is_covered(extents, at))

  if extents.size > 0 { next_position(extents[..extents.size - 1], heap_size, at) }
}

// A live word has a new position to itself.
pub proof fn positions_differ(extents: [Extent], heap_size: Int, low: Int, high: Int) {
  require lie_apart(extents, heap_size), is_covered(extents, low), low < high
  claim 0 <= new_position(extents, low) < new_position(extents, high)
}

// Live neighbors stay neighbors, and dead words take no room.
pub proof fn stretch_positions(
  extents: [Extent],
  heap_size: Int,
  first: Int,
  end: Int,
  is_live: Bool,
) {
  decreases end - first
  require lie_apart(extents, heap_size),
    first <= end,
    every at in first..end { is_covered(extents, at) == is_live }
  claim every at in first..=end {
    new_position(extents, at) == new_position(extents, first) + if is_live { at - first } else { 0 }
  }

  if first < end {
    stretch_positions(extents, heap_size, first, end - 1, is_live)
  }
}
