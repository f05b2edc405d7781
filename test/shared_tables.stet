// Draws large objects, and holds each in many frames, at types that only differ in parts that the
// object doesn't use. That has to take about as long as holding it in just one of those frames.
import random
import tagless { Definition, Member, Memory, Type, null }
import ./support/timing { is_quick, time_of }

const frames = 4000
const seeds = 30

// Reading the object again for each frame takes over a hundred times as long.
const max_slowdown = 20

// A type that may mention the frame's parameters, and words that fit it in every frame.
data Value { of: Type, words: List<u64> }

// Both are different in each frame. T has one word, and U has as many as the frame's depth.
const t: Type = :parameter("T")
const u: Type = :parameter("U")

fn tag(depth: Size) -> Type { :named("Tag", [:repeat(depth, :number)]) }

fn record(fields: [Value]) -> Value {
  Value {
    of: :record(List.filled_by(fields.size, at => ("m{at}", fields[at].of))),
    words: fields.flat_map(field => field.words),
  }
}

fn repeated(count: Size, item: Value) -> Value {
  Value { of: :repeat(count, item.of), words: item.words.repeat(count) }
}

// Two values of one variant, which are in different cases.
fn both_cases(one: Value, other: Value) -> Value {
  size = max(one.words.size, other.words.size)
  var words = List<u64>()
  for case, held in [one, other] {
    words += [u64(case)] + held.words + List.filled(size - held.words.size, u64(1))
  }

  Value { of: :repeat(2, :variant([("one", one.of), ("other", other.of)])), words }
}

// The address 1 has a number.
fn any_entry(edit rng: random.Rng, depth: Size) -> Value {
  // allow(may-not-terminate): at a depth of 0, it only draws the first four.
  match rng.below(if depth == 0 { 4 } else { 7 }) {
    0 => Value { of: :number, words: [1] }
    1 => Value { of: :reference(:number), words: [1] }
    2 => Value { of: :reference(t), words: [null] }
    3 => Value { of: :array(t), words: [null, 1] }
    4 => repeated(1 + rng.below(2), any_entry(edit rng, depth - 1))
    5 => both_cases(any_entry(edit rng, depth - 1), any_entry(edit rng, depth - 1))
    else => record([any_entry(edit rng, depth - 1), any_entry(edit rng, depth - 1)])
  }
}

// The object leads to every frame's T, by a closure or by a field, but those don't change.
fn any_object(edit rng: random.Rng, closures: [u64]) -> Value {
  leads = if rng.below(2) == 0 {
    Value { of: :repeat(frames, :closure), words: closures }
  } else {
    Value { of: :named("Fields", []), words: List.filled(frames, u64(1)) }
  }

  var object = record([leads, repeated(frames, any_entry(edit rng, 2))])
  for _ in 0..rng.below(3) { object = with_unused_case(edit rng, object) }

  object
}

// The value is larger than any U, so the result has the same size in every frame.
fn with_unused_case(edit rng: random.Rng, take large: Value) -> Value {
  beside = Value {
    of: :variant([("unused", u), ("used", large.of)]),
    words: [u64(1)] + large.words,
  }

  match rng.below(3) {
    0 => beside
    1 => record([any_entry(edit rng, 1), repeated(2, beside)])

    // Here the case that's used grows too, since it ends with the unused one.
    else => {
      last = Value { of: :variant([("used", :reference(:number)), ("unused", u)]), words: [0, 1] }
      used = record([large, last])
      Value {
        of: :variant([("used", used.of), ("room", :repeat(used.words.size + frames, :number))]),
        words: [u64(0)] + used.words + List.filled(frames, u64(1)),
      }
    }
  }
}

fn time_to_collect(seed: Int, holders: Int) -> Duration {
  fields: List<Member> = List.filled_by(frames, depth => ("m{depth}", Type.reference(tag(depth))))
  definitions = [
    Definition { name: "Tag", parameters: ["T"], body: :number },
    Definition { name: "Fields", body: :record(fields) },
  ]

  var memory = Memory.new(definitions, 1 << 30), rng = random.new(u32(seed)), closures = List<u64>()
  number = memory.allocate([7])
  body = memory.add_function("body", ["T"], [], t)
  for depth in 0..frames {
    closures += [memory.code_for(memory.add_call(none, body, [tag(depth)])), number]
  }

  object = any_object(edit rng, closures)
  address = memory.allocate(object.words)
  item: Type = if rng.below(2) == 0 { :number } else { :reference(:number) }
  hold = memory.add_function("hold", ["T", "U"], [("held", :reference(object.of))])
  for depth in 0..frames {
    held = if depth < holders { address } else { null }
    memory.enter(memory.add_call(none, hold, [tag(depth), :repeat(depth, copy item)]), [held])
  }

  time_of(() => {
    if memory.collect().words_copied != 1 + object.words.size {
      panic("the wrong words were copied")
    }
  })
}

fn main() -> u8 {
  var results = List<Bool>()
  for seed in 0..seeds {
    limit = time_to_collect(seed, 1) * max_slowdown
    results.push(is_quick("object {seed}", limit, () => time_to_collect(seed, frames)))
  }

  if results.has(false) { 1 } else { 0 }
}
