// A deep stack of a generic function that calls itself, and nests its type once more in each frame.
import tagless { Definition, Memory, Type }
import ./timing { time_of }

pub const depth = 30_000

// Work that grows with each frame's depth takes over a hundred times as long.
const max_slowdown = 20

const t: Type = :parameter("T")

// How each frame holds a value of its type.
pub type Holder = in_place | reference | array_of_one | empty_array

fn Holder.local(self) -> Type {
  match self {
    :in_place => t
    :reference => :reference(t)
    :array_of_one | :empty_array => :array(t)
  }
}

fn Holder.words(self, edit memory: Memory, value: [u64]) -> List<u64> {
  match self {
    :in_place => value
    :reference => [memory.allocate(value)]
    :array_of_one => [memory.allocate(value), 1]
    :empty_array => [memory.allocate([]), 0]
  }
}

pub fn new_memory() -> Memory {
  Memory.new([Definition { name: "Same", parameters: ["T"], body: t }], 1 << 30)
}

pub fn time_to_collect(nesting: Type, holder: Holder) -> Duration {
  var memory = new_memory()
  start = memory.add_function("start", ["T"], [])
  walk = memory.add_function("walk", ["T"], [("held", holder.local())])
  memory.enter(memory.add_call(none, start, [:reference(:number)]), [])

  first = memory.add_call(start, walk, [nesting])
  again = memory.add_call(walk, walk, [nesting])
  value: List<u64> = match nesting {
    :repeat(0, _) => []
    :array(_) => [0, 0]
    else => [0]
  }

  for level in 0..depth {
    words = holder.words(edit memory, value)
    memory.enter(if level == 0 { first } else { again }, words)
  }

  time_of(() => { memory.collect() })
}

// The limit for any stack of this depth, going by how long the plainest one takes here.
pub fn time_limit() -> Duration { time_to_collect(:reference(t), :reference) * max_slowdown }
