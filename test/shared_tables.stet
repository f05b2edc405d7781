// Holds a large object many times, at types that agree. It mustn't be read again for each.
import random
import tagless { Definition, Member, Memory, Type, null }
import ../tests/frames { hold }
import ./support/nesting
import ./support/timing { is_quick, time_collections, time_of }

// These are for the objects that are drawn.
const frame_count = 4000
const seeds = 30

// This is for the tables that a deep stack shares.
const entries = 10_000

// Reading a drawn object again for each frame takes over a hundred times as long.
const max_slowdown = 20

// A type that may mention the frame's parameters, and words that fit it in every frame.
data Value { of: Type, words: List<u64> }

// Both are different in each frame. T has one word, and U has as many as the frame's depth.
const t: Type = :parameter("T")
const u: Type = :parameter("U")

fn tag(depth: Size) -> Type { :named("Tag", [:repeat(depth, :number)]) }

fn record(fields: [Value]) -> Value {
  Value {
    of: :record(List.filled_by(fields.size, at => ("m{at}", fields[at].of))),
    words: fields.flat_map(field => field.words),
  }
}

fn repeated(count: Size, item: Value) -> Value {
  Value { of: :repeat(count, item.of), words: item.words.repeat(count) }
}

// Two values of one variant, which are in different cases.
fn both_cases(one: Value, other: Value) -> Value {
  size = max(one.words.size, other.words.size)
  var words = List<u64>()
  for case, held in [one, other] {
    words += [u64(case)] + held.words + List.filled(size - held.words.size, u64(1))
  }

  Value { of: :repeat(2, :variant([("one", one.of), ("other", other.of)])), words }
}

// The address 1 has a number.
fn any_entry(edit rng: random.Rng, depth: Size) -> Value {
  // allow(may-not-terminate): at a depth of 0, it only draws the first four.
  match rng.below(if depth == 0 { 4 } else { 7 }) {
    0 => Value { of: :number, words: [1] }
    1 => Value { of: :reference(:number), words: [1] }
    2 => Value { of: :reference(t), words: [null] }
    3 => Value { of: :array(t), words: [null, 1] }
    4 => repeated(1 + rng.below(2), any_entry(edit rng, depth - 1))
    5 => both_cases(any_entry(edit rng, depth - 1), any_entry(edit rng, depth - 1))
    else => record([any_entry(edit rng, depth - 1), any_entry(edit rng, depth - 1)])
  }
}

// The object leads to every frame's T, by a closure or by a field, but those don't change.
fn any_object(edit rng: random.Rng, closures: [u64]) -> Value {
  leads = if rng.below(2) == 0 {
    Value { of: :repeat(frame_count, :closure), words: closures }
  } else {
    Value { of: :named("Fields", []), words: List.filled(frame_count, u64(1)) }
  }

  var object = record([leads, repeated(frame_count, any_entry(edit rng, 2))])
  for _ in 0..rng.below(3) { object = with_unused_case(edit rng, object) }

  object
}

// The value is larger than any U, so the result has the same size in every frame.
fn with_unused_case(edit rng: random.Rng, take large: Value) -> Value {
  beside = Value {
    of: :variant([("unused", u), ("used", large.of)]),
    words: [u64(1)] + large.words,
  }

  match rng.below(3) {
    0 => beside
    1 => record([any_entry(edit rng, 1), repeated(2, beside)])

    // Here the case that's used grows too, since it ends with the unused one.
    else => {
      last = Value { of: :variant([("used", :reference(:number)), ("unused", u)]), words: [0, 1] }
      used = record([large, last])
      Value {
        of: :variant([
          ("used", used.of),
          ("room", :repeat(used.words.size + frame_count, :number)),
        ]),
        words: [u64(0)] + used.words + List.filled(frame_count, u64(1)),
      }
    }
  }
}

// Draws a large object, and holds it in some of the frames, at types that only differ in parts that
// it doesn't use. Holding it in all of them has to take about as long as holding it in one.
fn time_drawn_object(seed: Int, holders: Int) -> Duration {
  fields: List<Member> =
    List.filled_by(frame_count, depth => ("m{depth}", Type.reference(tag(depth))))
  definitions = [
    Definition { name: "Tag", parameters: ["T"], body: :number },
    Definition { name: "Fields", body: :record(fields) },
  ]

  var memory = Memory.new(definitions, 1 << 30), rng = random.new(u32(seed)), closures = List<u64>()
  number = memory.allocate([7])
  body = memory.add_function("body", ["T"], [], t)
  for depth in 0..frame_count {
    closures += [memory.code_for(memory.add_call(none, body, [tag(depth)])), number]
  }

  object = any_object(edit rng, closures)
  address = memory.allocate(object.words)
  item: Type = if rng.below(2) == 0 { :number } else { :reference(:number) }
  function = memory.add_function("hold", ["T", "U"], [("held", :reference(object.of))])
  for depth in 0..frame_count {
    held = if depth < holders { address } else { null }
    memory.enter(memory.add_call(none, function, [tag(depth), :repeat(depth, copy item)]), [held])
  }

  time_of(() => {
    if memory.collect().words_copied != 1 + object.words.size {
      panic("the wrong words were copied")
    }
  })
}

// A name, a nesting, and an entry of three words whose types all agree as T nests.
fn nested_entries() -> List<(Str, Type, Type)> {
  key: Member = ("key", :reference(:number))
  maybe: Type = :variant([("none", :record([])), ("some", t)])
  [
    ("aliases", :named("Same", [t]), :repeat(3, t)),
    ("nulls", :reference(t), :record([key, ("value", :array(t))])),
    ("unused cases", :reference(t), :record([key, ("value", maybe)])),
  ]
}

// Every frame holds the same large table, each at a type of its own. Only the first word of each of
// its entries is a reference other than null.
fn time_to_share(argument: Type, entry: Type) -> Duration {
  var memory = nesting.new_memory()
  locals: List<Member> = [("items", :array(entry)), ("whole", :reference(:repeat(entries, entry)))]
  walk = memory.add_function("walk", ["T"], locals)
  again = memory.add_call(walk, walk, [argument])
  shared = memory.allocate([memory.allocate([7]), 0, 0].repeat(entries))
  memory.enter(memory.add_call(none, walk, [:reference(:number)]), [shared, entries, shared])
  for _ in 1..nesting.depth { memory.enter(again, [shared, entries, shared]) }
  time_of(() => { memory.collect() })
}

fn table_at_two_types() -> Duration {
  var memory = Memory.new([], 1 << 30)
  count = 100_000
  boxed: Type = :reference(:repeat(3, :number))
  shared = memory.allocate(List.filled(count, memory.allocate([1, 2, 3])))
  users = memory.allocate([shared, u64(count), shared].repeat(count))
  user: Type = :record([("items", :array(boxed)), ("whole", :reference(:repeat(count, boxed)))])
  hold(edit memory, :array(user), [users, u64(count)])
  time_collections("a table held 100,000 times at two types", edit memory, 3, 400_003)
}

// Each frame holds the table at a type of its own, which only changes the target of its nulls. One
// of the table's closures has captured that target.
fn shared_closures() -> Duration {
  var memory = Memory.new([], 1 << 30)
  count = 30_000
  entry: Type = :record([("thunk", :closure), ("cache", :reference(t))])
  walk = memory.add_function("walk", ["T"], [("entries", :array(entry))])
  first = memory.add_call(none, walk, [:number])
  again = memory.add_call(walk, walk, [:reference(t)])
  site = memory.add_call(walk, memory.add_function("body", ["T"], [], t), [t])
  shared = memory.allocate(List.filled(3 * count, u64(0)))
  for level in 0..count {
    memory.enter(if level == 0 { first } else { again }, [shared, u64(count)])
    closure = [memory.code_for(site), memory.allocate([0])]
    memory.words_at(shared + u64(3 * level), 2).copy_from(closure)
  }

  time_collections("a table of closures at 30,000 types", edit memory, 30_001, 120_000)
}

// Each frame holds the variant at a type of its own, which only makes its other case larger.
fn shared_variant() -> Duration {
  var memory = Memory.new([], 1 << 30)
  count = 50_000
  either: Type = :variant([("table", :repeat(count, :reference(:number))), ("value", t)])
  walk = memory.add_function("walk", ["T"], [("held", :reference(either))])
  again = memory.add_call(walk, walk, [:record([("a", t), ("b", :number)])])
  shared = memory.allocate([u64(0)] + List.filled(count, memory.allocate([7])))
  memory.enter(memory.add_call(none, walk, [:number]), [shared])
  for _ in 1..count { memory.enter(again, [shared]) }
  time_collections("a variant at 50,000 types", edit memory, 2, 50_002)
}

fn main() -> u8 {
  var results: List<Bool> = [
    is_quick("a table at two types", 1s, () => table_at_two_types(), tries: 1),
    is_quick("a table of closures", 1s, () => shared_closures(), tries: 1),
    is_quick("a large variant", 1s, () => shared_variant(), tries: 1),
  ]

  deep_limit = nesting.time_limit()
  for (name, argument, entry) in nested_entries() {
    results.push(
      is_quick("a shared table of {name}", deep_limit, () => time_to_share(argument, entry))
    )
  }

  for seed in 0..seeds {
    limit = time_drawn_object(seed, 1) * max_slowdown
    results.push(is_quick("object {seed}", limit, () => time_drawn_object(seed, frame_count)))
  }

  if results.has(false) { 1 } else { 0 }
}
