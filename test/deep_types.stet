// A generic function that calls itself can nest its type once more in each frame. However it does
// that, and however it holds the value, a frame of a few words has to take about the same time.
import tagless { Definition, Member, Memory, Type }
import ./support/timing { is_quick, time_of }

const depth = 30_000
const entries = 10_000

// Work that grows with each frame's depth takes over a hundred times as long.
const max_slowdown = 20

type Holder = in_place | reference | array_of_one | empty_array

fn t() -> Type { :parameter("T") }

// These keep a value within two words, so it can be held in any way.
fn small_nestings() -> List<(Str, Type)> {
  [
    ("a reference", :reference(t())),
    ("an array", :array(t())),
    ("a repeat of none", :repeat(0, t())),
    ("a repeat of one", :repeat(1, t())),
    ("a record of one field", :record([("only", t())])),
    ("a record with an empty field", :record([("empty", :record([])), ("full", t())])),
    ("an alias", :named("Same", [t()])),
  ]
}

// These make it grow, so only an empty array of it stays small.
fn growing_nestings() -> List<(Str, Type)> {
  [
    ("a repeat of two", :repeat(2, t())),
    ("a pair", :record([("first", t()), ("second", t())])),
    ("a variant", :variant([("left", t()), ("right", t())])),
  ]
}

// A nesting, and an entry of three words whose types all agree as T nests.
fn shared_tables() -> List<(Str, Type, Type)> {
  key: Member = ("key", :reference(:number))
  maybe: Type = :variant([("none", :record([])), ("some", t())])
  [
    ("aliases", :named("Same", [t()]), :repeat(3, t())),
    ("nulls", :reference(t()), :record([key, ("value", :array(t()))])),
    ("unused cases", :reference(t()), :record([key, ("value", maybe)])),
  ]
}

fn Holder.local(self) -> Type {
  match self {
    :in_place => t()
    :reference => :reference(t())
    :array_of_one | :empty_array => :array(t())
  }
}

fn Holder.words(self, edit memory: Memory, value: [u64]) -> List<u64> {
  match self {
    :in_place => value
    :reference => [memory.allocate(value)]
    :array_of_one => [memory.allocate(value), 1]
    :empty_array => [memory.allocate([]), 0]
  }
}

fn new_memory() -> Memory {
  Memory.new([Definition { name: "Same", parameters: ["T"], body: t() }], 1 << 30)
}

fn time_to_collect(nesting: Type, holder: Holder) -> Duration {
  var memory = new_memory()
  start = memory.add_function("start", ["T"], [])
  walk = memory.add_function("walk", ["T"], [("held", holder.local())])
  memory.enter(memory.add_call(none, start, [:reference(:number)]), [])

  first = memory.add_call(start, walk, [nesting])
  again = memory.add_call(walk, walk, [nesting])
  value: List<u64> = match nesting {
    :repeat(0, _) => []
    :array(_) => [0, 0]
    else => [0]
  }

  for level in 0..depth {
    words = holder.words(edit memory, value)
    memory.enter(if level == 0 { first } else { again }, words)
  }

  time_of(() => { memory.collect() })
}

// Every frame holds the same large table, each at a type of its own. Only the first word of each of
// its entries is a reference other than null.
fn time_to_share(nesting: Type, entry: Type) -> Duration {
  var memory = new_memory()
  locals: List<Member> = [("items", :array(entry)), ("whole", :reference(:repeat(entries, entry)))]
  walk = memory.add_function("walk", ["T"], locals)
  again = memory.add_call(walk, walk, [nesting])
  shared = memory.allocate([memory.allocate([7]), 0, 0].repeat(entries))
  memory.enter(memory.add_call(none, walk, [:reference(:number)]), [shared, entries, shared])
  for _ in 1..depth { memory.enter(again, [shared, entries, shared]) }
  time_of(() => { memory.collect() })
}

fn main() -> u8 {
  limit = time_to_collect(:reference(t()), :reference) * max_slowdown
  var status: u8 = 0
  for (name, nesting) in small_nestings() {
    for holder in Holder.all {
      if not is_quick(
        "nesting in {name}, held as {holder.name},",
        limit,
        () => time_to_collect(nesting, holder),
      ) {
        status = 1
      }
    }
  }

  for (name, nesting) in growing_nestings() {
    if not is_quick("nesting in {name}", limit, () => time_to_collect(nesting, :empty_array)) {
      status = 1
    }
  }

  for (name, nesting, entry) in shared_tables() {
    if not is_quick("a shared table of {name}", limit, () => time_to_share(nesting, entry)) {
      status = 1
    }
  }

  status
}
