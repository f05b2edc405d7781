// The simulated heap: bare words, with nothing between one object and the next.

// An address counts words. It's a u64 so that it can be stored like any other word.
pub type Address = u64

pub const null: Address = 0

// Where a word is.
pub type Area = stack | heap

// The first word is at the address `base`.
pub data Space { base: Address = 1, words: List<u64> = [] } where base > null

// The address of the next object.
pub fn Space.end(self) -> Address { @base + u64(@words.size) }

// Returns where an object begins in `words`, or none unless all of it is there.
pub inline fn Space.position(self, address: Address, size: Size) -> Size? {
  claim (result is not none) == (@base <= address and address + size <= @base + @words.size)
  claim if result is some(at) { @base + at == address }

  if address < @base or size > @words.size { return none }
  at = address - @base
  if at <= u64(@words.size - size) { Int(at) } else { none }
}
