// A set of positions that come in runs. It takes about a bit for each, where a Set takes 40 bytes.

pub type SparseSet {
  blocks: Map<Int, u64>,
  recent: Size,  // The position of the block that was last added to, which saves looking it up.
}

pub fn SparseSet.new() -> SparseSet { SparseSet { blocks: Map(), recent: 0 } }

pub inline fn SparseSet.has(self, at: Int) -> Bool {
  @blocks.get(at >> 6) is some(bits) and (bits & bit(at)) != 0
}

pub spec fn SparseSet.includes(self, other: SparseSet) -> Bool {
  every at: Int {
    if other.has(at) { @has(at) }
  }
}

pub inline fn SparseSet.add(edit self, at: Int) {
  claim every other: Int { @has(other) == (other == at or (old self).has(other)) }

  if @blocks.is_empty() or @blocks.key_at(@recent) != at >> 6 {
    @recent = @blocks.position_or_insert(at >> 6, 0)
  }

  @blocks.value_at(@recent) |= bit(at)
}

fn bit(at: Int) -> u64 { u64(1) << (at & 63) }
