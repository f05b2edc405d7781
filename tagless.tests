import ./src/samples { cell, generic, samples, t, vec3 }

test "a vector of three numbers takes exactly three words" {
  var memory = Memory.new(samples(), 100)
  first = memory.allocate([1, 2, 3])
  second = memory.allocate([4, 5, 6])
  expect memory.size_of(vec3()) == 3 and second == first + 3 and memory.used() == 6
  expect memory.words_at(first, 3) == [1, 2, 3]
}

test "a field is read and written at its offset" {
  var memory = Memory.new(samples(), 100)
  link = memory.allocate([1, 2, 3, null])
  y = memory.offset_of(cell(vec3()), ["head", "y"])
  memory.store(link, y, 9)
  expect memory.load(link, y) == 9 and memory.words_at(link, 4) == [1, 9, 3, null]
}

test "a generic type's offsets go by its argument, and by the names of that one's fields" {
  var memory = Memory.new([generic("Box", :record([("item", t()), ("tag", :number)]))], 0)
  xy: Type = :record([("x", :number), ("y", :number)])
  yx: Type = :record([("y", :number), ("x", :number)])
  for _ in 0..2 {
    expect memory.offset_of(:named("Box", [xy]), ["item", "x"]) == 0
    expect memory.offset_of(:named("Box", [yx]), ["item", "x"]) == 1
    expect memory.offset_of(:named("Box", [:number]), ["tag"]) == 1
    expect memory.offset_of(:named("Box", [:repeat(3, :number)]), ["tag"]) == 3
  }
}

fn offset_beside_number(b: Type, path: [Str]) -> Text {
  var memory = Memory.new([], 0)
  offset = memory.offset_of(:record([("a", :number), ("b", b)]), path) catch e { return "{e}" }
  "{offset}"
}

test "an offset needs the whole type's layout, and doesn't go into a closure" {
  expect offset_beside_number(:reference(:unknown), ["a"]) == "the type has an unknown part"
  expect offset_beside_number(:repeat(1 << 56, :number), ["a"])
    == "the type is larger than any memory"
  expect offset_beside_number(:closure, ["b"]) == "1"
  expect offset_beside_number(:closure, ["b", "code"]) == "the type has no field or case named code"
}

test "the heap can be filled to its last word" {
  var memory = Memory.new([], 4)
  _ = memory.allocate([1, 2, 3])
  expect memory.allocate([4, 5]) fails Full { needed: 2, free: 1 }
  _ = memory.allocate([4])
  expect memory.allocate([]) != null and memory.free() == 0
}

test "a full heap says how much room it lacks" {
  expect "{Full { needed: 2, free: 1 }}" == "the heap has 1 word free, and needs 2"
}

test "a failure groups the digits of each count of words" {
  var memory = Memory.new([], 1_048_576)
  {
    memory.make_room(1_048_577)
    panic("there's too little room")
  } catch Full(full) {
    expect "{full}" == "the heap has 1,048,576 words free, and needs 1,048,577"
  }

  big = memory.add_function("big", [], [("numbers", :repeat(2000, :number))])
  memory.enter(memory.add_call(none, big, []), List.filled(1999, u64(0)))
  {
    memory.collect()
    panic("the frame is too small")
  } catch WrongFrameSize(wrong) {
    expect "{wrong}" == "big at depth 0 has 1,999 words, but its locals take 2,000"
  }
}

test "a failure doesn't group the digits of a depth, an offset, an address or a word" {
  expect "{WrongFrameSize { depth: 1000, function: "f", size: 1, expected: 2 }}"
    == "f at depth 1000 has 1 word, but its locals take 2"
  expect "{UnresolvedRoot { depth: 1000, function: "f", local: "x" }}".ends_with("at depth 1000")
  expect "{BadWord { place: :stack(1000, 2000), word: 3000, fault: :dangling }}".starts_with(
    "the word 3000 at offset 2000 of the frame at depth 1000 "
  )
  expect "{BadWord { place: :heap(1000), word: 3000, fault: :dangling }}".starts_with(
    "the word 3000 at address 1000 "
  )
}

test "only allocated words are in the heap" {
  var memory = Memory.new([], 100)
  vector = memory.allocate([1, 2, 3])
  expect memory.has(vector, 3) and not memory.has(vector, 4)
  expect not memory.has(each(null, vector + 3, u64.max_value()), 1)
}

test "a type is checked before it's measured" {
  var memory = Memory.new(samples(), 0)
  expect memory.size_of(cell(t())) fails BadDescription.undefined_parameter("T")
  expect memory.offset_of(:named("Ray", []), []) fails BadDescription.undefined_type("Ray")
}

test "each frame has its own locals" {
  var memory = Memory.new(samples(), 0)
  hold = memory.add_function("hold", ["T"], [("item", t())])
  outer = memory.enter(memory.add_call(none, hold, [vec3()]), [1, 2, 3])
  inner = memory.enter(memory.add_call(hold, hold, [:number]), [4])
  memory.locals(outer)[2] = 9
  expect memory.locals(outer) == [1, 2, 9] and memory.locals(inner) == [4]

  memory.leave()
  expect memory.frame_count() == 1 and memory.locals(outer) == [1, 2, 9]
}

test "a call can only be made from its caller's frame" {
  var memory = Memory.new([], 0)
  outer = memory.add_function("outer", [], [])
  inner = memory.add_function("inner", [], [])
  start = memory.add_call(none, outer, [])
  descend = memory.add_call(outer, inner, [])
  expect not memory.can_enter(descend)

  memory.enter(start, [])
  memory.enter(descend, [])
  expect not memory.can_enter(descend) and memory.can_enter(start)
}

test "functions and calls are checked as they're described" {
  var memory = Memory.new(samples(), 0)
  expect memory.add_function("f", [], [("x", t())]) fails :undefined_parameter("T")
  expect memory.add_function("f", ["T", "T"], []) fails :duplicate_name("T")
  expect memory.add_function("f", ["T"], [("x", t()), ("x", t())]) fails :duplicate_name("x")

  plain = memory.add_function("plain", [], [])
  hold = memory.add_function("hold", ["T"], [("item", t())])
  expect memory.add_call(plain, hold, []) fails :wrong_argument_count("hold")
  expect memory.add_call(plain, hold, [:number, :number]) fails :wrong_argument_count("hold")
  expect memory.add_call(each(none, some(plain)), hold, [t()]) fails :undefined_parameter("T")
}
