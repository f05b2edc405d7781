import tagless { BadWord, Fault, Full, Memory, Report, Type, UnresolvedRoot, null }
import ../src/samples { cell, list, nest, option, pair, samples, vec3 }
import ./frames { hold }
import ./memories { expect_stop, heap_from, memory_with }

// A memory that starts with some garbage, so that survivors have somewhere to move to.
fn littered() -> Memory { memory_with([[0; 5]], 1 << 20) }

test "what's reachable is kept, and nothing else" {
  var memory = littered()
  last = memory.allocate([4, 5, 6, null])
  _ = memory.allocate([7, 8, 9, last])
  hold(edit memory, list(vec3()), [memory.allocate([1, 2, 3, last])])
  memory.collect()

  first = memory.locals(0)[0]
  expect memory.used() == 8 and memory.words_at(first, 3) == [1, 2, 3]
  expect memory.words_at(memory.load(first, 3), 4) == [4, 5, 6, null]
  expect not memory.has(last, 1)

  memory.leave()
  memory.collect()
  expect memory.used() == 0
}

test "a number that looks like an address is neither followed nor changed" {
  var memory = littered()
  decoy = memory.allocate([7, 7, 7])
  live = memory.allocate([decoy, decoy + 3, decoy])
  hold(edit memory, pair(:number, :reference(vec3())), [live, live])
  hold(edit memory, :number, [decoy])
  memory.collect()

  expect memory.used() == 3 and memory.locals(0)[0] == live and memory.locals(1) == [decoy]
  expect memory.words_at(memory.locals(0)[1], 3) == [decoy, decoy + 3, decoy]
}

test "a variant's case decides which of its words are references" {
  var memory = littered()
  dead = memory.allocate([1, 2, 3])
  live = memory.allocate([4, 5, 6])
  either: Type = :variant([("none", :record([])), ("bits", :number), ("boxed", :reference(vec3()))])
  hold(edit memory, :repeat(3, either), [0, dead, 1, dead, 2, live])
  memory.collect()

  expect memory.used() == 3 and memory.locals(0)[..5] == [0, dead, 1, dead, 2]
  expect memory.words_at(memory.locals(0)[5], 3) == [4, 5, 6]
}

test "a shared object is copied once, even in a cycle" {
  var memory = littered()
  ring = memory.allocate([9, null])
  memory.store(ring, 1, ring)
  hold(edit memory, :array(list(:number)), [memory.allocate([ring; 100]), 100])
  hold(edit memory, list(:number), [ring])
  memory.collect()

  moved = memory.locals(1)[0]
  expect memory.used() == 102 and memory.words_at(moved, 2) == [9, moved]
  expect memory.words_at(memory.locals(0)[0], 100) == [moved; 100]
}

test "an object may be held at two types that agree about its references" {
  var memory = littered()
  object = memory.allocate([memory.allocate([7, 8, 9])])
  boxed: Type = :reference(vec3())
  views: List<(Type, List<u64>)> = [
    (:reference(pair(boxed, :record([]))), [object]),
    (:array(boxed), [object, 1]),
  ]

  for (item, value) in each(views, views.reversed()) { hold(edit memory, item, value) }
  expect memory.collect().objects_copied == 2

  moved = memory.locals(0)[0]
  expect memory.locals(1)[0] == moved and memory.words_at(memory.load(moved, 0), 3) == [7, 8, 9]
}

test "type arguments are carried along references, even where they grow" {
  var memory = littered()
  boxed = memory.allocate([42])
  third = memory.allocate([boxed, null, null, boxed, null])
  second = memory.allocate([null, boxed, third])
  hold(edit memory, nest(:reference(:number)), [memory.allocate([null, second])])
  memory.collect()

  moved = memory.load(memory.load(memory.locals(0)[0], 1), 2)
  expect memory.used() == 11 and memory.load(memory.load(moved, 3), 0) == 42
}

test "an object of no words stays apart from null" {
  var memory = littered()
  empty = memory.allocate([])
  unit: Type = :record([])
  hold(edit memory, pair(:reference(unit), :array(vec3())), [empty, empty, 0])
  hold(edit memory, :array(unit), [empty, u64.max_value()])
  for _ in 0..2 { memory.collect() }

  moved = memory.allocate([])
  expect memory.locals(0) == [moved, moved, 0] and memory.locals(1) == [moved, u64.max_value()]
}

test "an empty array whose address is inside an object moves with that word" {
  var memory = littered()
  vector = memory.allocate([1, 2, 3])
  hold(edit memory, pair(:reference(vec3()), :array(vec3())), [vector, vector + 1, 0])
  memory.collect()
  expect memory.locals(0) == [9, 10, 0]
}

test "an empty array may be of a type that's too large for any memory" {
  var memory = littered()
  hold(edit memory, :array(:repeat(1 << 56, vec3())), [memory.allocate([]), 0])
  expect memory.collect().objects_copied == 0 and memory.locals(0)[1] == 0
}

test "an empty array's item type isn't laid out" {
  var memory = littered()
  hold(edit memory, :array(pair(vec3(), vec3())), [memory.allocate([]), 0])

  // The two layouts are the frame's and the array's own.
  expect memory.collect().layouts_remembered == 2
}

test "an array that starts as zeros reads as no items" {
  var memory = littered()
  hold(edit memory, :array(vec3()), [0, 0])
  memory.collect()

  array = memory.locals(0)
  expect memory.words_at(array[0], 3 * Size(array[1])).is_empty()
}

test "an array can be read just when a collection accepts it" {
  var memory = littered()
  if each(false, true) { memory.collect() }
  _ = memory.allocate(List.filled(each(0, 3), u64(0)))
  (address, count, item_size) = (u64(each(0..11)), each(0..3), each(0..3))
  size = count * item_size
  hold(edit memory, :array(:repeat(item_size, :number)), [address, u64(count)])

  if address == null and size > 0 {
    // The program has let go of these items.
    expect not memory.has(address, size) and memory.collect().words_copied == 0
  } else if memory.has(address, size) {
    expect memory.words_at(address, size).size == size
    expect memory.collect().words_copied == size
    expect memory.words_at(memory.locals(0)[0], size).size == size
  } else {
    expect memory.collect() fails BadWord { fault: :dangling, .. }
  }
}

test "an array is cut to the count that it's held with, and can't be held at two" {
  var memory = memory_with([[10, 20, 30, 40]])
  hold(edit memory, :array(:number), [1, 2])
  if each(false, true) {
    hold(edit memory, :array(:number), [1, 4])
    expect_stop(edit memory, :overlapping, 1, [:stack(0, 0), :stack(1, 0)])
  } else {
    expect memory.collect() is Report { objects_copied: 1, words_copied: 2, words_freed: 2, .. }
    expect heap_from(memory, 5) == [10, 20] and memory.locals(0) == [5, 2]
  }
}

test "an object that's too short for its type dangles, until there are dead words after it" {
  var memory = memory_with([[1, 2]])
  hold(edit memory, :reference(:repeat(3, :number)), [1])
  expect_stop(edit memory, :dangling, 1, [:stack(0, 0)])

  _ = memory.allocate([99])
  expect memory.collect() is Report { objects_copied: 1, words_copied: 3, .. }
  expect heap_from(memory, 4) == [1, 2, 99] and memory.locals(0) == [4]
}

test "an unresolved root stops the collection before anything moves" {
  var memory = littered()
  vector = memory.allocate([1, 2, 3])
  hold(edit memory, :reference(vec3()), [vector])
  hold(edit memory, each(Type.unknown, list(:unknown)), [each(null, vector)])
  expect memory.collect() fails UnresolvedRoot { depth: 1, function: "hold", local: "item" }
  expect memory.used() == 8 and memory.locals(0) == [vector]
  expect memory.words_at(vector, 3) == [1, 2, 3]

  memory.leave()
  memory.collect()
  expect memory.used() == 3
}

test "a reference that leads outside the heap is reported" {
  var memory = littered()
  word = each(u64(5), 8, u64.max_value())
  link = memory.allocate([word])
  hold(edit memory, :reference(:reference(vec3())), [link])
  expect memory.collect() fails BadWord { place: :heap(link), word, fault: :dangling }
}

test "a bad word is reported at its address after the heap has moved" {
  var memory = littered()
  memory.collect()
  (item, word, fault) = each(
    (list(:number), u64(1), Fault.dangling),
    (option(list(:number)), u64(2), Fault.no_such_case),
  )

  object = memory.allocate([7, word, null])
  hold(edit memory, :reference(pair(:number, item)), [object])
  expect object == 6
  expect memory.collect() fails BadWord { place: :heap(7), word, fault }
  expect "{BadWord { place: :heap(7), word, fault }}".starts_with("the word {word} at address 7 ")
}

test "an array or a type that's too large for the heap is reported" {
  var memory = littered()
  items = memory.allocate([1, 2, 3, 4])
  hold(edit memory, :number, [0])
  hold(edit memory, :array(cell(:number)), [items, each(u64(3), 1 << 63, u64.max_value())])
  expect memory.collect() fails BadWord { place: :stack(1, 0), word: items, fault: :dangling }

  memory.leave()
  hold(edit memory, :reference(:repeat(1 << 56, vec3())), [items])
  expect memory.collect() fails BadWord { fault: :dangling, .. }
}

test "objects that overlap, and a case that doesn't exist, are reported" {
  var memory = littered()
  vector = memory.allocate([1, 2, 3])
  hold(edit memory, pair(:reference(vec3()), :reference(:number)), [vector, vector + 1])
  expect memory.collect() fails BadWord { place: :stack(0, 1), fault: :overlapping, .. }

  memory.leave()
  hold(edit memory, option(list(:number)), [2, null])
  expect memory.collect() fails BadWord { place: :stack(0, 0), word: 2, fault: :no_such_case }
}

test "the report counts a header for each object, shared or not" {
  var memory = littered()
  vector = memory.allocate([1, 2, 3])
  hold(edit memory, :array(:reference(vec3())), [memory.allocate([vector; 200]), 200])
  hold(edit memory, :array(:number), [memory.allocate([]), 0])
  report = memory.collect()
  expect report.header_bytes_saved() == 16 and report.header_bytes_saved_in_all() == 24
  expect "{report}" == """
    Collection 1, from 2 frames
      Objects copied      2
      Bytes copied        1,624
      Bytes freed         40
      Header bytes saved  16 now, 24 in all
      Layouts remembered  8
    """
}

test "the report's totals go back to the start, and leave out what failed" {
  var memory = Memory.new(samples(), 6)
  _ = memory.allocate([0; 3])
  hold(edit memory, :reference(vec3()), [memory.allocate([1, 2, 3])])
  expect memory.allocate([4]) fails Full { .. }
  expect memory.collect() is Report { collections: 1, objects_allocated: 2, .. }

  // These stop for an unresolved root, a wrong frame size and a bad word.
  hold(edit memory, each(Type.unknown, vec3(), list(:number)), [99])
  expect memory.collect() fails _
  memory.leave()
  _ = memory.allocate([4])
  expect memory.make_room(4) fails Full { .. }

  report = memory.collect()
  expect report.collections == 3 and report.objects_allocated == 3
  expect report.header_bytes_saved() == 8 and report.header_bytes_saved_in_all() == 24
}

test "a second collection works out no more layouts" {
  var memory = littered()
  hold(edit memory, list(vec3()), [memory.allocate([1, 2, 3, null])])
  first = memory.collect()
  second = memory.collect()
  expect second.layouts_remembered == first.layouts_remembered
  expect second.collections == 2 and second.words_freed == 0
}

test "a layout is remembered when its type is first measured, and an offset adds none" {
  var memory = memory_with([], 0)
  expect memory.make_room(0) is none
  expect memory.collect() is Report { frames: 0, objects_copied: 0, layouts_remembered: 0, .. }
  expect memory.size_of(vec3()) == 3 and memory.collect().layouts_remembered == 3
  expect memory.offset_of(vec3(), ["z"]) == 2 and memory.collect().layouts_remembered == 3
}

test "making room only collects when it has to" {
  var memory = Memory.new(samples(), 7)
  _ = memory.allocate([0; 3])
  hold(edit memory, :reference(vec3()), [memory.allocate([1, 2, 3])])
  expect memory.make_room(1) is none
  expect memory.make_room(4)?.words_freed == 3
  expect memory.make_room(5) fails Full { needed: 5, free: 4 }
  expect memory.words_at(memory.locals(0)[0], 3) == [1, 2, 3]
}

test "a stopped collection says where the trouble is" {
  var memory = littered()
  (item, value, message) = each(
    (Type.unknown, u64(0), "the type of item can't be resolved, in hold at depth 0"),
    (vec3(), u64(0), "hold at depth 0 has 1 word, but its locals take 3"),
    (
      list(:number),
      u64(99),
      "the word 99 at offset 0 of the frame at depth 0 isn't the address of an object of its type",
    ),
  )

  hold(edit memory, item, [value])
  _ = memory.make_room(memory.capacity) catch e {
    expect "{e}" == message
    return
  }

  panic("the collection should have stopped")
}

fn failure_of_collection(edit memory: Memory) -> Text {
  _ = memory.collect() catch e { return "{e}" }
  panic("the collection should have stopped")
}

test "the oldest frame that's at fault is reported, and before any bad word" {
  var memory = memory_with([])
  [dangling, too_large, unresolved] = List.filled_by(3, at => {
    x = [Type.reference(:number), :repeat(1 << 56, :repeat(3, :number)), :unknown][at]
    memory.add_call(none, memory.add_function("f{at}", [], [("x", x)]), [])
  }) else panic("there are three")

  memory.enter(dangling, [99])
  memory.enter(too_large, [])
  memory.enter(unresolved, [0])
  expect failure_of_collection(edit memory)
    == "f1 at depth 1 has 0 words, but its locals take more than any memory has"

  for _ in 0..2 { memory.leave() }
  memory.enter(unresolved, [0])
  memory.enter(too_large, [])
  expect failure_of_collection(edit memory) == "the type of x can't be resolved, in f2 at depth 1"

  for _ in 0..2 { memory.leave() }
  expect_stop(edit memory, :dangling, 99, [:stack(0, 0)])
}
