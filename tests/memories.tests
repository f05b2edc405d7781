// Helpers that fill a memory, and read one back.
import tagless { BadWord, Fault, Memory, Place }
import ../src/samples { samples }
import ./plain { Snapshot }

// The first object is at the address 1, and the others follow it.
pub fn memory_with(objects: [List<u64>], capacity: Size = 100) -> Memory {
  var memory = Memory.new(samples(), capacity)
  for object in objects { _ = memory.allocate(object) }
  memory
}

pub fn heap_from(memory: Memory, base: u64) -> List<u64> { memory.words_at(base, memory.used()) }

pub fn snapshot_of(edit memory: Memory) -> Snapshot {
  base = memory.allocate([]) - u64(memory.used())
  Snapshot {
    base,
    heap: heap_from(memory, base),
    frames: List.filled_by(memory.frame_count(), depth => copy memory.locals(depth)),
  }
}

// Both ways to collect stop at one of these places, and move nothing.
pub fn expect_stop(edit memory: Memory, fault: Fault, word: u64, places: [Place]) {
  before = snapshot_of(edit memory)
  for makes_room in [false, true] {
    {
      if makes_room { memory.make_room(memory.free() + 1) } else { memory.collect() }
      panic("the collection should have stopped")
    } catch BadWord(bad) {
      expect bad.fault == fault and bad.word == word and places.has(bad.place)
    }

    expect snapshot_of(edit memory) == before
  }
}
