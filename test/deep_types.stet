// A generic function that calls itself can nest its type once more in each frame. However it does
// that, and however it holds the value, a frame of a few words has to take about the same time.
import tagless { Definition, Memory, Type }

const depth = 30_000

// Work that grows with each frame's depth takes over a hundred times as long.
const max_slowdown = 20

// A busy machine can slow any one collection.
const tries = 3

type Holder = in_place | reference | array_of_one | empty_array

fn t() -> Type { :parameter("T") }

// These keep a value within two words, so it can be held in any way.
fn small_nestings() -> List<(Str, Type)> {
  [
    ("a reference", :reference(t())),
    ("an array", :array(t())),
    ("a repeat of none", :repeat(0, t())),
    ("a repeat of one", :repeat(1, t())),
    ("a record of one field", :record([("only", t())])),
    ("a record with an empty field", :record([("empty", :record([])), ("full", t())])),
    ("an alias", :named("Same", [t()])),
  ]
}

// These make it grow, so only an empty array of it stays small.
fn growing_nestings() -> List<(Str, Type)> {
  [
    ("a repeat of two", :repeat(2, t())),
    ("a pair", :record([("first", t()), ("second", t())])),
    ("a variant", :variant([("left", t()), ("right", t())])),
  ]
}

fn Holder.local(self) -> Type {
  match self {
    :in_place => t()
    :reference => :reference(t())
    :array_of_one | :empty_array => :array(t())
  }
}

fn Holder.words(self, edit memory: Memory, value: [u64]) -> List<u64> {
  match self {
    :in_place => value
    :reference => [memory.allocate(value)]
    :array_of_one => [memory.allocate(value), 1]
    :empty_array => [memory.allocate([]), 0]
  }
}

fn time_to_collect(nesting: Type, holder: Holder) -> Duration {
  var memory = Memory.new([Definition { name: "Same", parameters: ["T"], body: t() }], 1 << 30)
  start = memory.add_function("start", ["T"], [])
  walk = memory.add_function("walk", ["T"], [("held", holder.local())])
  memory.enter(memory.add_call(none, start, [:reference(:number)]), [])

  first = memory.add_call(start, walk, [nesting])
  again = memory.add_call(walk, walk, [nesting])
  value: List<u64> = match nesting {
    :repeat(0, _) => []
    :array(_) => [0, 0]
    else => [0]
  }

  for level in 0..depth {
    words = holder.words(edit memory, value)
    memory.enter(if level == 0 { first } else { again }, words)
  }

  started = Clock.monotonic()
  memory.collect()
  Clock.monotonic() - started
}

fn is_quick(name: Str, nesting: Type, holder: Holder, limit: Duration) -> Bool {
  for _ in 0..tries {
    if time_to_collect(nesting, holder) <= limit { return true }
  }

  Console.print("nesting in {name}, held as {holder.name}, took more than {limit.ms()} ms")
  false
}

fn main() -> u8 {
  limit = time_to_collect(:reference(t()), :reference) * max_slowdown
  var status: u8 = 0
  for (name, nesting) in small_nestings() {
    for holder in Holder.all {
      if not is_quick(name, nesting, holder, limit) { status = 1 }
    }
  }

  for (name, nesting) in growing_nestings() {
    if not is_quick(name, nesting, :empty_array, limit) { status = 1 }
  }

  status
}
