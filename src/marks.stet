// What a collection has learned about each word, and the copy that follows from it.
//
// With no header or tag bit, an object has nowhere to say that it has been copied. So marks are
// kept beside the heap while a collection lasts. Survivors keep their order, which makes an
// object's new position the count of live words before it, and no forwarding address has to be
// stored.
import ./space { Address, Space }

const block_size = 64

// The marks for 64 words, with a bit for each in the first three fields.
type Block {
  live: u64 = 0,
  starts: u64 = 0,
  references: u64 = 0,
  spill: Size = 0,        // How far an object that starts in this block goes past its end.
  live_before: Size = 0,  // This is only filled in when the copy begins.
}

pub type Marks { blocks: List<Block>, stack_references: List<Size>, pub readonly objects: Size }

pub type Sighting = first | again | overlaps

// The position just past the last word has a block too, since an object of no words may be there.
pub fn Marks.new(heap_size: Size) -> Marks {
  blocks = List.filled(heap_size / block_size + 1, Block {})
  Marks { blocks, stack_references: [], objects: 0 }
}

// Marks an object as live. After `:overlaps`, the marks are of no more use.
pub inline fn Marks.add_object(edit self, at: Size, size: Size) -> Sighting {
  require size > 0

  bit = at % block_size
  inside = min(size, block_size - bit)
  words = low_bits(inside) << bit
  edit block = @blocks[at / block_size]
  if (block.live & words) != 0 {
    return if block.size_at(bit) == size { :again } else { :overlaps }
  }

  block.live |= words
  block.starts |= u64(1) << bit
  @objects += 1
  if inside == size { :first } else { @add_spill(at / block_size, size - inside) }
}

fn Marks.add_spill(edit self, first_block: Size, spill: Size) -> Sighting {
  @blocks[first_block].spill = spill
  for done in 0..spill by block_size {
    words = low_bits(min(spill - done, block_size))
    edit block = @blocks[first_block + 1 + done / block_size]
    if (block.live & words) != 0 { return :overlaps }
    block.live |= words
  }

  :first
}

// The size of the marked object that starts at this bit, if one does.
inline fn Block.size_at(self, bit: Int) -> Size? {
  require 0 <= bit < block_size

  if ((@starts >> bit) & 1) == 0 { return none }
  later_words = (@live & ~@starts) >> bit >> 1
  inside = 1 + (~later_words).trailing_zeros()
  if bit + inside == block_size { inside + @spill } else { inside }
}

// These two mark a word that holds an address other than null. No other word is ever changed.
pub inline fn Marks.add_heap_reference(edit self, at: Size) {
  @blocks[at / block_size].references |= u64(1) << (at % block_size)
}

pub fn Marks.add_stack_reference(edit self, at: Size) { @stack_references.push(at) }

// Copies the live words to a new space, and updates the references there and on the stack. The new
// space's addresses follow the old one's, so an address that wasn't updated leads nowhere. `spare`
// is only passed in so that its memory is used again.
pub simd fn Marks.evacuate(
  take self,
  from: Space,
  edit stack: [u64],
  take spare: List<u64>,
) -> Space {
  claim result.words.size <= from.words.size
  claim result.base == from.base + from.words.size

  var live: Size = 0
  for edit block in @blocks {
    block.live_before = live
    live += block.live.count_ones()
  }

  var to = spare
  to.clear()
  to.reserve(live)
  for index, block in @blocks {
    words = from.words[index * block_size..]
    block.copy_live(words, edit to)

    var stale = block.references
    while stale != 0 {
      bit = stale.trailing_zeros()
      to[block.new_position(bit)] = @new_address(from, words[bit])
      stale &= stale - 1
    }
  }

  for at in @stack_references { stack[at] = @new_address(from, stack[at]) }

  Space { base: from.end(), words: to }
}

// Neighbors are copied together, since words are often live for a long stretch.
inline fn Block.copy_live(self, words: [u64], edit to: List<u64>) {
  claim to.size <= old to.size + min(block_size, words.size)

  var done: Size = 0
  while done < block_size and (@live >> done) != 0 {
    (first, end) = next_stretch(@live, done)
    to.extend(words[first..end])
    done = end
  }
}

// Returns where the first stretch of ones at or after the bit `from` begins and ends.
inline fn next_stretch(bits: u64, from: Int) -> (Int, Int) {
  require 0 <= from < block_size, (bits >> from) != 0
  claim from <= result.0 < result.1 <= block_size by bits

  first = from + (bits >> from).trailing_zeros()
  (first, first + (~(bits >> first)).trailing_zeros())
}

inline fn Marks.new_address(self, from: Space, address: Address) -> Address {
  at = Size(address - from.base)
  from.end() + u64(@blocks[at / block_size].new_position(at % block_size))
}

inline fn Block.new_position(self, bit: Int) -> Size {
  require 0 <= bit < block_size

  @live_before + (@live & ((u64(1) << bit) - 1)).count_ones()
}

inline fn low_bits(count: Int) -> u64 {
  require 1 <= count <= block_size

  u64.max_value() >> (block_size - count)
}
