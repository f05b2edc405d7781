// What a collection has learned about each word, and the copy that follows from it.
//
// With no header or tag bit, an object has nowhere to say that it has been copied. So marks are
// kept beside the heap while a collection lasts. Survivors keep their order, which makes an
// object's new position the count of live words before it, and no forwarding address has to be
// stored.
part proofs/marks

import ./extent {
  Extent, is_covered, lie_apart, new_position, new_word, next_position, stretch_positions,
}
import ./space { Address, Space }

const block_size = 64

// The marks for 64 words, with a bit for each in the first three fields.
type Block {
  live: u64 = 0,
  starts: u64 = 0,
  references: u64 = 0,
  spill: Size = 0,        // How far an object that starts in this block goes past its end.
  live_before: Size = 0,  // This is only filled in when the copy begins.
}

pub type Marks {
  blocks: List<Block>,
  stack_references: List<u64>,  // This has a bit for each of the stack's words.
  pub readonly objects: Size = 0,

  // What the bits stand for: the live objects, and the positions of the references.
  pub readonly extents: ProofOnly<List<Extent>> = proof_only([]),
  pub readonly in_heap: ProofOnly<List<Int>> = proof_only([]),
  pub readonly on_stack: ProofOnly<List<Int>> = proof_only([]),
  pub readonly heap_size: ProofOnly<Size>,
}

pub spec fn Marks.is_valid(self) -> Bool {
  opaque
  @blocks.size == @heap_size / block_size + 1
    and @objects == @extents.size
    and lie_apart(@extents, @heap_size)
    and (every index, block in @blocks { block.shows(@extents, index * block_size) })
    and (every index, block in @blocks {
      shows_references(block.references, @in_heap, index * block_size)
    })
    and (every index, bits in @stack_references {
      shows_references(bits, @on_stack, index * block_size)
    })
    and every at in @on_stack { 0 <= at < @stack_references.size * block_size }
}

// `first` is the position of the block's first word.
spec fn Block.shows(self, extents: [Extent], first: Int) -> Bool {
  (every bit in 0..block_size { has_bit(@live, bit) == is_covered(extents, first + bit) })
    and (every bit in 0..block_size {
      has_bit(@starts, bit) == any extent in extents { extent.at == first + bit }
    })
    and (@spill == 0 or has_bit(@live, block_size - 1))
    and every extent in extents {
      if first <= extent.at < first + block_size <= extent.at + extent.size {
        @spill == extent.at + extent.size - first - block_size
      }
    }
}

spec fn shows_references(bits: u64, references: [Int], first: Int) -> Bool {
  every bit in 0..block_size { has_bit(bits, bit) == references.has(first + bit) }
}

pub spec fn Marks.has_same_objects(self, other: Marks) -> Bool {
  @extents == other.extents and @heap_size == other.heap_size
}

pub spec fn Marks.has_same_references(self, other: Marks) -> Bool {
  @in_heap == other.in_heap and @on_stack == other.on_stack
}

spec fn Marks.has_same_reference_bits(self, other: Marks) -> Bool {
  @has_same_references(other)
    and @stack_references == other.stack_references
    and @blocks.size == other.blocks.size
    and every index in 0..@blocks.size {
      @blocks[index].references == other.blocks[index].references
    }
}

pub type Sighting = first | again | overlaps

// The position just past the last word has a block too, since an object of no words may be there.
pub fn Marks.new(heap_size: Size, stack_size: Size) -> Marks {
  claim result.is_valid() and result.heap_size == heap_size
  claim result.extents.size == 0 and result.in_heap.size == 0 and result.on_stack.size == 0

  Marks {
    blocks: List.filled(heap_size / block_size + 1, Block {}),
    stack_references: List.filled(stack_size.ceil_div(block_size), u64(0)),
    heap_size: proof_only(heap_size),
  }
}

// Marks an object as live. After `:overlaps`, the marks are of no more use.
pub inline fn Marks.add_object(edit self, at: Size, size: Size) -> Sighting {
  spec extent = Extent { at, size }

  require size > 0
  proved require @is_valid(), at + size <= @heap_size
  claim @has_same_references(old self) and @heap_size == old @heap_size
  claim if result is :first { @is_valid() and @extents == old @extents + [extent] }
  claim if result is :again { identical(self, old self) and @extents.has(extent) }

  bit = at % block_size
  inside = min(size, block_size - bit)
  words = bit_range(bit, inside)
  edit block = @blocks[at / block_size]
  if (block.live & words) != 0 {
    proof size_is_read_back(block, old @extents, old @heap_size, at - bit, bit, size)
    return if block.size_at(bit) == size { :again } else { :overlaps }
  }

  block.live |= words
  block.starts |= u64(1) << bit
  @objects += 1
  @extents = proof_only(@extents + [extent])
  if inside < size and not @add_spill(at / block_size, size - inside) { return :overlaps }

  // Each block has gained just its share of the object.
  prove every index, marked in @blocks {
    marked.gains((old @blocks)[index], extent, index * block_size)
  }

  proof stays_valid(old self, self, extent)
  :first
}

// Returns false if some of those words were live already.
fn Marks.add_spill(edit self, first_block: Size, spill: Size) -> Bool {
  spec spilled = Extent { at: (first_block + 1) * block_size, size: spill }

  claim @has_same_reference_bits(old self)
    and @heap_size == old @heap_size
    and @objects == old @objects
    and @extents == old @extents
  claim if result {
    every index, block in @blocks {
      before = (old @blocks)[index]
      block.starts == before.starts
        and block.spill == (if index == first_block { spill } else { before.spill })
        and gains_words(block.live, before.live, spilled, index * block_size)
    }
  }

  @blocks[first_block].spill = spill
  for done in 0..spill.ceil_div(block_size) {
    words = bit_range(0, min(spill - done * block_size, block_size))
    edit block = @blocks[first_block + 1 + done]
    if (block.live & words) != 0 { return false }
    block.live |= words
  }

  true
}

// The size of the marked object that starts at this bit, if one does.
inline fn Block.size_at(self, bit: Int) -> Size? {
  require 0 <= bit < block_size

  if ((@starts >> bit) & 1) == 0 { return none }
  inside = words_inside(@live, @starts, bit)
  if bit + inside == block_size { inside + @spill } else { inside }
}

// How many words there are from this bit to the next that's dead, starts an object or is in the
// next block.
inline fn words_inside(live: u64, starts: u64, bit: Int) -> Int {
  require 0 <= bit < block_size
  claim 1 <= result <= block_size - bit by bits
  claim every later in 0..block_size {
    (if bit < later < bit + result { has_bit(live, later) and not has_bit(starts, later) })
      and (if later == bit + result { has_bit(starts, later) or not has_bit(live, later) })
  } by bits

  later_words = (live & ~starts) >> bit >> 1
  1 + (~later_words).trailing_zeros()
}

// These two mark a word that holds an address other than null. No other word is ever changed.
pub inline fn Marks.add_heap_reference(edit self, at: Size) {
  proved require @is_valid()
  claim @is_valid() and @has_same_objects(old self)
  claim @in_heap == old @in_heap + [at] and @on_stack == old @on_stack

  edit block = @blocks[at / block_size]
  block.references |= u64(1) << (at % block_size)
  @in_heap = proof_only(@in_heap + [at])
}

pub inline fn Marks.add_stack_reference(edit self, at: Size) {
  proved require @is_valid()
  claim @is_valid() and @has_same_objects(old self)
  claim @on_stack == old @on_stack + [at] and @in_heap == old @in_heap

  edit bits = @stack_references[at / block_size]
  bits |= u64(1) << (at % block_size)
  @on_stack = proof_only(@on_stack + [at])
}

// Copies the live words to a new space, and updates the references there and on the stack. The new
// space's addresses follow the old one's, so an address that wasn't updated leads nowhere. `spare`
// is only passed in so that its memory is used again.
pub simd fn Marks.evacuate(
  take self,
  from: Space,
  edit stack: [u64],
  take spare: List<u64>,
) -> Space {
  proved require @is_valid(),
    @heap_size == from.words.size,
    every at in @in_heap { is_covered(@extents, at) }
  claim result.words.size <= from.words.size
  claim result.base == from.base + from.words.size
  claim result.words.size == @extents.sum(extent => extent.size)
  claim @has_copied(from, result.words, from.words.size)
  claim every at, word in old stack {
    stack[at] == new_word(@extents, from, word, @on_stack.has(at))
  }

  live = @count_live()
  var to = spare
  to.clear()
  to.reserve(live)
  for index in 0..@blocks.size {
    invariant to.size == new_position(@extents, index * block_size)
      and to.size <= min(index * block_size, from.words.size)
    invariant @has_copied(from, to, index * block_size)

    @copy_live(index, from, edit to)
    @update_block(index, from, edit to)
  }

  @update_stack(from, edit stack)
  Space { base: from.end(), words: to }
}

// Each live word before `end` is at its new position, and has only changed if it's a reference.
pub spec fn Marks.has_copied(self, from: Space, to: [u64], end: Int) -> Bool {
  every at, word in from.words {
    if at < end and is_covered(@extents, at) {
      to.get(new_position(@extents, at)) is some(copied)
        and copied == new_word(@extents, from, word, @in_heap.has(at))
    }
  }
}

// Fills in each block's `live_before`, and returns how many words are live.
inline fn Marks.count_live(edit self) -> Size {
  proved require @is_valid()
  claim @is_counted() and @has_same_objects(old self) and @has_same_references(old self)

  var live: Size = 0
  for index in 0..@blocks.size {
    invariant live == new_position(@extents, index * block_size)
      and @blocks.size == old @blocks.size

    proof counts_bits(old self, index, block_size)
    edit block = @blocks[index]
    block.live_before = live
    live += block.live.count_ones()
  }

  live
}

// Neighbors are copied together, since words are often live for a long stretch.
inline fn Marks.copy_live(self, index: Size, from: Space, edit to: List<u64>) {
  spec start = index * block_size

  proved require @is_valid(),
    @heap_size == from.words.size,
    index < @blocks.size,
    to.size == new_position(@extents, start)
  claim to.size <= old to.size + min(block_size, from.words.size - start)
  claim to.size == new_position(@extents, start + block_size) and (old to).is_prefix_of(to)
  claim @has_moved(from, to, start, start + block_size)

  live = @blocks[index].live
  words = from.words[index * block_size..]
  var done: Size = 0
  while done < block_size and (live >> done) != 0 {
    invariant done <= min(block_size, words.size) and to.size <= old to.size + done
    invariant to.size == new_position(@extents, start + done) and (old to).is_prefix_of(to)
    invariant @has_moved(from, to, start, start + done)

    (first, end) = next_stretch(live, done)
    proof stretch_positions(@extents, @heap_size, start + done, start + first, false)
    proof stretch_positions(@extents, @heap_size, start + first, start + end, true)
    to.extend(words[first..end])
    done = end
  }

  proof stretch_positions(@extents, @heap_size, start + done, start + block_size, false)
}

// Returns where the first stretch of ones at or after the bit `from` begins and ends.
inline fn next_stretch(bits: u64, from: Int) -> (Int, Int) {
  require 0 <= from < block_size, (bits >> from) != 0
  claim from <= result.0 < result.1 <= block_size by bits
  claim every bit in 0..block_size {
    if from <= bit < result.1 { has_bit(bits, bit) == (bit >= result.0) }
  } by bits

  first = from + (bits >> from).trailing_zeros()
  (first, first + (~(bits >> first)).trailing_zeros())
}

// Updates the references in the copy of one block.
inline fn Marks.update_block(self, index: Size, from: Space, edit to: [u64]) {
  spec start = index * block_size

  proved require @is_counted(),
    @heap_size == from.words.size,
    index < @blocks.size,
    every at in @in_heap { is_covered(@extents, at) }
  claim @has_updated(index, from, old to, to, 0)

  block = @blocks[index]
  var stale = block.references
  proof reads_block(self, index)
  while stale != 0 {
    invariant every bit in 0..block_size { not has_bit(stale, bit) or @in_heap.has(start + bit) }
    invariant @has_updated(index, from, old to, to, stale)

    bit = stale.trailing_zeros()
    spec earlier = to
    proof drops_lowest_bit(stale)
    proof counts_bits(self, index, bit)
    to[block.new_position(bit)] = @new_address(from, from.words[index * block_size + bit])
    proof updates_one(self, index, from, old to, earlier, to, stale, stale & (stale - 1), bit)
    stale &= stale - 1
  }
}

inline fn Marks.update_stack(self, from: Space, edit stack: [u64]) {
  proved require @is_counted(), @heap_size == from.words.size
  claim every at, word in old stack {
    stack[at] == new_word(@extents, from, word, @on_stack.has(at))
  }

  for index, bits in @stack_references {
    spec start = index * block_size
    var stale = bits
    while stale != 0 {
      invariant every bit in 0..block_size { not has_bit(stale, bit) or @on_stack.has(start + bit) }
      invariant every at, word in old stack {
        stack[at] == new_word(
          @extents,
          from,
          word,
          @on_stack.has(at) and at < start + block_size and not has_bit(stale, at - start),
        )
      }

      proof drops_lowest_bit(stale)
      at = index * block_size + stale.trailing_zeros()
      stack[at] = @new_address(from, stack[at])
      stale &= stale - 1
    }
  }
}

inline fn Marks.new_address(self, from: Space, address: Address) -> Address {
  proved require @is_counted()
  claim result == new_word(@extents, from, address, true)

  at = Size(address - from.base)
  block = @blocks[at / block_size]
  proof counts_bits(self, at / block_size, at % block_size)
  from.end() + u64(block.new_position(at % block_size))
}

inline fn Block.new_position(self, bit: Int) -> Size {
  require 0 <= bit < block_size

  @live_before + (@live & ((u64(1) << bit) - 1)).count_ones()
}

inline fn bit_range(first: Int, count: Int) -> u64 {
  require 0 <= first, 1 <= count <= block_size - first
  claim every bit in 0..block_size {
    has_bit(result, bit) == (first <= bit < first + count)
  } by bits

  u64.max_value() >> (block_size - count) << first
}
