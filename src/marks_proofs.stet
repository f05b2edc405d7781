// Why the bits say what they should.
part of marks

proof fn adds_bits(word: u64, more: u64) {
  claim every bit in 0..block_size {
    has_bit(word | more, bit) == (has_bit(word, bit) or has_bit(more, bit))
  } by bits

  claim every bit in 0..block_size {
    (word & more) != 0 or not has_bit(word, bit) or not has_bit(more, bit)
  } by bits
}

proof fn adds_bit(word: u64, added: Int) {
  require 0 <= added < block_size
  claim every bit in 0..block_size {
    has_bit(word | (u64(1) << added), bit) == (has_bit(word, bit) or bit == added)
  } by bits
}

// The extent's words weren't live, and now they are.
spec fn gains_words(live: u64, before: u64, extent: Extent, first: Int) -> Bool {
  every bit in 0..block_size {
    if extent.covers(first + bit) {
      has_bit(live, bit) and not has_bit(before, bit)
    } else {
      has_bit(live, bit) == has_bit(before, bit)
    }
  }
}

spec fn Block.gains(self, before: Block, extent: Extent, first: Int) -> Bool {
  end = first + block_size
  gains_words(@live, before.live, extent, first)
    and (every bit in 0..block_size {
      has_bit(@starts, bit) == (has_bit(before.starts, bit) or extent.at == first + bit)
    })
    and @spill
      == if first <= extent.at < end < extent.at + extent.size {
        extent.at + extent.size - end
      } else {
        before.spill
      }
}

proof fn still_shows(before: Block, block: Block, extents: [Extent], extent: Extent, first: Int) {
  require before.shows(extents, first), block.gains(before, extent, first)
  claim block.shows(extents + [extent], first)

  prove before.spill == 0 or not extent.covers(first + block_size - 1)
  prove has_bit(before.live, block_size - 1) == is_covered(extents, first + block_size - 1)
}

proof fn stays_valid(before: Marks, marks: Marks, extent: Extent) {
  require before.is_valid(),
    marks.heap_size == before.heap_size,
    marks.objects == before.objects + 1
  require 0 <= extent.at, extent.size > 0, extent.at + extent.size <= before.heap_size
  require marks.extents == before.extents + [extent], marks.has_same_reference_bits(before)
  require every index, block in marks.blocks {
    block.gains(before.blocks[index], extent, index * block_size)
  }

  claim marks.is_valid()

  prove every index, block in marks.blocks { block.shows(marks.extents, index * block_size) } by {
    still_shows(before.blocks[index], block, before.extents, extent, index * block_size)
  }

  prove every other in before.extents {
    other.at + other.size <= extent.at or extent.at + extent.size <= other.at
  } by {
    at = max(other.at, extent.at)
    index = at / block_size
    prove before.blocks[index].shows(before.extents, index * block_size)
    prove marks.blocks[index].gains(before.blocks[index], extent, index * block_size)
    prove has_bit(before.blocks[index].live, at % block_size) == is_covered(before.extents, at)
  }
}

proof fn size_is_read_back(
  block: Block,
  extents: [Extent],
  heap_size: Int,
  first: Int,
  bit: Int,
  size: Size,
) {
  require 0 <= bit < block_size, lie_apart(extents, heap_size), block.shows(extents, first)
  claim if block.size_at(bit) == size { extents.has(Extent { at: first + bit, size }) }

  prove has_bit(block.starts, bit) == (((block.starts >> bit) & 1) != 0) by bits

  if extents.first_where(extent => extent.at == first + bit) is some(found) {
    inside = words_inside(block.live, block.starts, bit)
    if bit + inside < block_size {
      prove has_bit(block.starts, bit + inside) or not has_bit(block.live, bit + inside)
      prove found.size <= inside
    }

    if found.size < inside {
      prove has_bit(block.live, bit + found.size) and not has_bit(block.starts, bit + found.size)
      prove is_covered(extents, first + bit + found.size)
      prove false
    }
  }
}
