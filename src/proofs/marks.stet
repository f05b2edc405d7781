// Why the bits say what they should.
part of marks

// The extent's words weren't live, and now they are.
spec fn gains_words(live: u64, before: u64, extent: Extent, first: Int) -> Bool {
  every bit in 0..block_size {
    if extent.covers(first + bit) {
      has_bit(live, bit) and not has_bit(before, bit)
    } else {
      has_bit(live, bit) == has_bit(before, bit)
    }
  }
}

spec fn Block.gains(self, before: Block, extent: Extent, first: Int) -> Bool {
  end = first + block_size
  gains_words(@live, before.live, extent, first)
    and (every bit in 0..block_size {
      has_bit(@starts, bit) == (has_bit(before.starts, bit) or extent.at == first + bit)
    })
    and @spill
      == if first <= extent.at < end < extent.at + extent.size {
        extent.at + extent.size - end
      } else {
        before.spill
      }
}

proof fn stays_valid(before: Marks, marks: Marks, extent: Extent) {
  require before.is_valid(),
    marks.heap_size == before.heap_size,
    marks.objects == before.objects + 1
  require 0 <= extent.at, extent.size > 0, extent.at + extent.size <= before.heap_size
  require marks.extents == before.extents + [extent], marks.has_same_reference_bits(before)
  require every index, block in marks.blocks {
    block.gains(before.blocks[index], extent, index * block_size)
  }

  claim marks.is_valid()

  prove every other in before.extents {
    other.at + other.size <= extent.at or extent.at + extent.size <= other.at
  } by {
    at = max(other.at, extent.at)
    index = at / block_size
    prove has_bit(before.blocks[index].live, at % block_size) == is_covered(before.extents, at)
  }
}

proof fn size_is_read_back(
  block: Block,
  extents: [Extent],
  heap_size: Int,
  first: Int,
  bit: Int,
  size: Size,
) {
  require 0 <= bit < block_size, lie_apart(extents, heap_size), block.shows(extents, first)
  claim if block.size_at(bit) == size { extents.has(Extent { at: first + bit, size }) }

  if extents.first_where(extent => extent.at == first + bit) is some(found) {
    inside = words_inside(block.live, block.starts, bit)
    if bit + inside < block_size {
      prove has_bit(block.starts, bit + inside) or not has_bit(block.live, bit + inside)
    }

    if found.size < inside {
      prove has_bit(block.live, bit + found.size) and not has_bit(block.starts, bit + found.size)
    }
  }
}

spec fn Marks.is_counted(self) -> Bool {
  @is_valid() and every index, block in @blocks {
    block.live_before == new_position(@extents, index * block_size)
  }
}

proof fn reads_block(marks: Marks, index: Int) {
  start = index * block_size

  require marks.is_valid(), 0 <= index < marks.blocks.size

  claim lie_apart(marks.extents, marks.heap_size) and start <= marks.heap_size
  claim every bit in 0..block_size {
    has_bit(marks.blocks[index].live, bit) == is_covered(marks.extents, start + bit)
  }

  claim shows_references(marks.blocks[index].references, marks.in_heap, start)
}

spec fn ones_below(word: u64, bit: Int) -> Int {
  require 0 <= bit <= block_size

  if bit == block_size { word.count_ones() } else { (word & ((u64(1) << bit) - 1)).count_ones() }
}

proof fn counts_next_bit(word: u64, bit: Int) {
  require 0 <= bit < block_size
  claim ones_below(word, 0) == 0 by bits
  claim ones_below(word, bit + 1) == ones_below(word, bit) + Int(has_bit(word, bit)) by {
    cases bit
  }
}

proof fn counts_bits(marks: Marks, index: Int, bit: Int) {
  start = index * block_size

  require marks.is_valid(), 0 <= index < marks.blocks.size, 0 <= bit <= block_size

  claim new_position(marks.extents, start + bit)
    == new_position(marks.extents, start) + ones_below(marks.blocks[index].live, bit)

  counts_next_bit(marks.blocks[index].live, max(bit - 1, 0))
  if bit > 0 {
    counts_bits(marks, index, bit - 1)
    next_position(marks.extents, marks.heap_size, start + bit - 1)
  }
}

proof fn drops_lowest_bit(word: u64) {
  require word != 0
  claim has_bit(word, word.trailing_zeros()) by bits
  claim every bit in 0..block_size {
    has_bit(word & (word - 1), bit) == (has_bit(word, bit) and bit != word.trailing_zeros())
  } by bits
}

// The live words in a range are at their new positions, with their references not yet updated.
spec fn Marks.has_moved(self, from: Space, to: [u64], start: Int, end: Int) -> Bool {
  every at, word in from.words {
    if start <= at < end and is_covered(@extents, at) { to.get(new_position(@extents, at)) == word }
  }
}

// The block's references have been updated, apart from those in `stale`, and no other live word has
// changed.
spec fn Marks.has_updated(
  self,
  index: Int,
  from: Space,
  before: [u64],
  to: [u64],
  stale: u64,
) -> Bool {
  start = index * block_size
  to.size == before.size and every at, word in from.words {
    position = new_position(@extents, at)
    if is_covered(@extents, at) and 0 <= position < to.size {
      is_updated =
        start <= at < start + block_size and @in_heap.has(at) and not has_bit(stale, at - start)
      to[position]
        == if is_updated { new_word(@extents, from, word, true) } else { Int(before[position]) }
    }
  }
}

proof fn updates_one(
  marks: Marks,
  index: Int,
  from: Space,
  before: [u64],
  earlier: [u64],
  to: [u64],
  stale: u64,
  left: u64,
  bit: Int,
) {
  updated = index * block_size + bit
  position = new_position(marks.extents, updated)

  require lie_apart(marks.extents, from.words.size),
    marks.has_updated(index, from, before, earlier, stale)
  require 0 <= bit < block_size, is_covered(marks.extents, updated), marks.in_heap.has(updated)
  require every other in 0..block_size {
    has_bit(left, other) == (has_bit(stale, other) and other != bit)
  }

  require 0 <= position < to.size,
    to.size == earlier.size,
    to[position] == new_word(marks.extents, from, from.words[updated], true)
  require every other in 0..to.size { other == position or to[other] == earlier[other] }

  claim marks.has_updated(index, from, before, to, left)
}
