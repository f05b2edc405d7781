import ./src/samples { cell, samples, t, vec3 }

test "a vector of three numbers takes exactly three words" {
  var memory = Memory.new(samples(), 100)
  first = memory.allocate([1, 2, 3])
  second = memory.allocate([4, 5, 6])
  expect memory.size_of(vec3()) == 3 and second == first + 3 and memory.used() == 6
  expect memory.words_at(first, 3) == [1, 2, 3]
}

test "a field is read and written at its offset" {
  var memory = Memory.new(samples(), 100)
  link = memory.allocate([1, 2, 3, null])
  y = memory.offset_of(cell(vec3()), ["head", "y"])
  memory.store(link, y, 9)
  expect memory.load(link, y) == 9 and memory.words_at(link, 4) == [1, 9, 3, null]
}

test "the heap can be filled to its last word" {
  var memory = Memory.new([], 4)
  _ = memory.allocate([1, 2, 3])
  expect memory.allocate([4, 5]) fails Full { needed: 2, free: 1 }
  _ = memory.allocate([4])
  expect memory.allocate([]) != null and memory.free() == 0
}

test "only allocated words are in the heap" {
  var memory = Memory.new([], 100)
  vector = memory.allocate([1, 2, 3])
  expect memory.has(vector, 3) and not memory.has(vector, 4)
  expect not memory.has(each(null, vector + 3, u64.max_value()), 1)
}

test "a type is checked before it's measured" {
  var memory = Memory.new(samples(), 0)
  expect memory.size_of(cell(t())) fails BadDescription.undefined_parameter("T")
  expect memory.offset_of(:named("Ray", []), []) fails BadDescription.undefined_type("Ray")
}
