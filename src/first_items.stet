// Keeps a type for each object, by the position where it starts.
//
// Cache misses are most of the cost, so a word gets just a byte, which picks one of its block's
// types. A block has few enough words that a byte is always enough.
import ./type_table { TypeId }

const block_size = 256

pub type FirstItems { picks: List<u8>, blocks: List<List<TypeId>> }

pub fn FirstItems.new(heap_size: Size) -> FirstItems {
  FirstItems {
    picks: List.filled(heap_size, u8(0)),
    blocks: List.filled(heap_size.ceil_div(block_size), List<TypeId>()),
  }
}

// This may return any type for a position that hasn't been added.
pub inline fn FirstItems.get(self, at: Size) -> TypeId? {
  (try @blocks.get(at / block_size)).get(try @picks.get(at))
}

// Each position may only be added once.
pub inline fn FirstItems.add(edit self, at: Size, item: TypeId) {
  claim @get(at) == item
  claim every other: Size {
    if other != at and (old self).get(other) is some(kept) { @get(other) == kept }
  }

  edit items = @blocks[at / block_size]
  pick = items.find(item) else items.size
  if pick == items.size { items.push(item) }
  @picks[at] = u8(pick)
}
