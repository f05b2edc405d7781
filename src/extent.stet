// Which of the heap's words are in live objects, and where they go, for claims.

part proofs/extent

import ./space { Space }

pub spec data Extent { at: Int, size: Int }

pub spec fn Extent.covers(self, at: Int) -> Bool { @at <= at < @at + @size }

pub spec fn is_covered(extents: [Extent], at: Int) -> Bool {
  any extent in extents { extent.covers(at) }
}

// Each has at least one word, all of them in the heap, and no word is in two.
pub spec fn lie_apart(extents: [Extent], heap_size: Int) -> Bool {
  (every extent in extents {
    0 <= extent.at and extent.size > 0 and extent.at + extent.size <= heap_size
  })
    and every later, one in extents {
      every earlier in 0..later {
        one.at + one.size <= extents[earlier].at
          or extents[earlier].at + extents[earlier].size <= one.at
      }
    }
}

// Survivors keep their order, so a word's new position is the count of live words before it.
pub spec fn new_position(extents: [Extent], at: Int) -> Int {
  opaque
  extents.sum(extent => max(0, min(at - extent.at, extent.size)))
}

// What a word becomes. The new space's addresses follow the old one's.
pub spec fn new_word(extents: [Extent], from: Space, word: u64, is_reference: Bool) -> Int {
  if is_reference {
    from.base + from.words.size + new_position(extents, word - from.base)
  } else {
    word
  }
}
