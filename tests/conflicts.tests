// Objects that are held at more than one type.
import tagless { BadWord, Member, Memory, Place, Type, null }
import ../src/samples { list, option, pair, t, vec3 }
import ./frames { enter_main, hold }
import ./memories { expect_stop, heap_from, memory_with }

// `main` holds the cell [2, 0] as a list of one type, and `walk<T>` holds it as a List<T>.
fn walking(in_main: Type, argument: Type) -> Memory {
  var memory = memory_with([[9], [7, 8, 9], [2, 0]], 6)
  main = memory.add_function("main", [], [("items", list(in_main))])
  walk = memory.add_function("walk", ["T"], [("items", list(t()))])
  memory.enter(memory.add_call(none, main, []), [5])
  memory.enter(memory.add_call(main, walk, [argument]), [5])
  memory
}

test "a wrong type argument doesn't drop what the callee can reach" {
  var memory = walking(:number, :reference(vec3()))
  expect_stop(edit memory, :conflicting, 5, [:stack(0, 0), :stack(1, 0)])
}

test "a wrong type argument doesn't change the callee's number" {
  var memory = walking(:reference(vec3()), :number)
  expect_stop(edit memory, :conflicting, 5, [:stack(0, 0), :stack(1, 0)])

  memory.leave()
  report = memory.collect()
  expect report.collections == 1 and report.objects_copied == 2
  expect heap_from(memory, 7) == [7, 8, 9, 7, 0] and memory.locals(0) == [10]
}

test "a conflict says what's wrong" {
  expect "{BadWord { place: :heap(5), word: 4, fault: :conflicting }}"
    == "the word 4 at address 5 refers to an object that's also held at a type that disagrees"
}

test "a word can't lead to two types, even if they're laid out alike" {
  var memory = memory_with([[7, 8, 9], [1]])
  enter_main(
    edit memory,
    [:reference(:reference(:repeat(3, :number))), :reference(:reference(vec3()))],
    [4, 4],
  )
  expect_stop(edit memory, :conflicting, 4, [:stack(0, 0), :stack(0, 1)])
}

test "a word can't lead to two counts" {
  count = each(u64(0), 1, 2)
  var memory = memory_with([[7, 8], [1, count]])
  enter_main(
    edit memory,
    [:reference(:array(:number)), :reference(pair(:reference(:number), :number))],
    [3, 3],
  )
  if count == 1 {
    expect memory.collect().words_copied == 3
  } else {
    expect_stop(edit memory, :conflicting, 3, [:stack(0, 0), :stack(0, 1)])
  }
}

test "types agree if they only differ in their numbers and nulls" {
  var memory = memory_with([[9], [7, 8, 9], [0, 0]])
  locals: List<Type> = [
    :reference(vec3()),
    :array(:number),
    list(:number),
    list(:reference(vec3())),
  ]
  enter_main(edit memory, locals, [2, 2, 3, 5, 5])
  expect memory.collect().objects_copied == 2
  expect heap_from(memory, 7) == [7, 8, 9, 0, 0] and memory.locals(0) == [7, 7, 3, 10, 10]
}

test "types agree whatever their targets' fields are called" {
  var memory = memory_with([[7], [1]])
  locals = ["x", "y"].map(name => Type.reference(:reference(:record([(name, :number)]))))
  enter_main(edit memory, locals, [2, 2])
  memory.collect()
  expect heap_from(memory, 3) == [7, 3] and memory.locals(0) == [4, 4]
}

test "a variant's case is read under whichever type has it" {
  case = each(u64(0), 1, 2)
  var memory = memory_with([[7, 8, 9], [case, 1]])
  locals: List<Type> = [
    :reference(:record([("x", :number), ("y", :number)])),
    :reference(:variant([("bits", :number), ("boxed", :reference(vec3()))])),
  ]

  enter_main(edit memory, each(locals, locals.reversed()), [4, 4])
  match case {
    0 => expect memory.collect().objects_copied == 1 and heap_from(memory, 6) == [0, 1]
    1 => expect_stop(edit memory, :conflicting, 4, [:stack(0, 0), :stack(0, 1)])
    else => expect_stop(edit memory, :no_such_case, 2, [:heap(4)])
  }
}

test "the case of a variant that can hold no reference isn't read under any type" {
  var memory = memory_with([[9, null]])
  locals: List<Type> = [list(:number), :reference(option(:number))]
  enter_main(edit memory, each(locals, locals.reversed()), [1, 1])
  expect memory.collect().objects_copied == 1 and heap_from(memory, 3) == [9, null]
}

test "a reference in the heap can disagree with one on the stack" {
  var memory = memory_with([[7, 8, 9], [1], [4]])
  enter_main(edit memory, [:reference(:number), :reference(:reference(:reference(vec3())))], [4, 5])
  expect_stop(edit memory, :conflicting, 4, [:stack(0, 0), :heap(5)])
}

test "two references in the heap can disagree about an object's last word, until they're dead" {
  var memory = memory_with([[7, 8, 9], List.filled(199, null) + [1], [4, 200, 4, 200]], 300)
  (first, second) =
    each((Type.number, Type.reference(vec3())), (Type.reference(vec3()), Type.number))
  enter_main(edit memory, [:reference(pair(:array(first), :array(second)))], [204])
  expect_stop(edit memory, :conflicting, 4, [:heap(204), :heap(206)])

  memory.locals(0)[0] = null
  expect memory.collect().objects_copied == 0
}

test "an object of no words isn't compared with the one at its address" {
  var memory = memory_with([[7, 8, 9], [1]])
  locals: List<Type> = [:reference(:record([])), :reference(:reference(vec3())), :array(:number)]
  enter_main(edit memory, locals, [4, 4, 4, 0])
  expect memory.collect().objects_copied == 2 and memory.locals(0) == [8, 8, 8, 0]
}

test "types that agreed in one collection are compared again in the next" {
  var memory = walking(:number, :reference(vec3()))
  memory.store(5, 0, null)

  // This stops the collection after the cell's types have agreed, so the cell doesn't move.
  enter_main(edit memory, [list(:number)], [99])
  expect_stop(edit memory, :dangling, 99, [:stack(2, 0)])
  memory.leave()
  memory.store(5, 0, 2)
  expect_stop(edit memory, :conflicting, 5, [:stack(0, 0), :stack(1, 0)])
}

test "a large object's case has to exist under a type that only lacks a case of numbers" {
  var memory = memory_with([List.filled(98, null) + [1, 5]])
  boxed: Member = ("boxed", :reference(vec3()))
  locals: List<Type> = [:array(:variant([boxed, ("bits", :number)])), :array(:variant([boxed]))]
  enter_main(edit memory, each(locals, locals.reversed()), [1, 50, 1, 50])
  expect_stop(edit memory, :no_such_case, 1, [:heap(99)])
}

test "a large object's types may only differ in the targets of its nulls" {
  last = each(null, 1)
  var memory = memory_with([[7, 8, 9], List.filled(89, null) + [last]])
  locals: List<Type> = [:array(:reference(vec3())), :array(:reference(:repeat(3, :number)))]
  enter_main(edit memory, each(locals, locals.reversed()), [4, 90, 4, 90])
  if last == null {
    expect memory.collect().words_copied == 90
  } else {
    expect_stop(edit memory, :conflicting, 4, [:stack(0, 0), :stack(0, 2)])
  }
}

test "a table of closures may be held at each type that they capture, while its caches are null" {
  var memory = memory_with([List.filled(300, null)], 500)
  entry: Type = :record([("thunk", :closure), ("cache", :reference(t()))])
  walk = memory.add_function("walk", ["T"], [("entries", :array(entry))])
  first = memory.add_call(none, walk, [:number])
  again = memory.add_call(walk, walk, [:reference(t())])
  site = memory.add_call(walk, memory.add_function("body", ["T"], [], t()), [t()])
  for depth in 0..100 {
    memory.enter(if depth == 0 { first } else { again }, [1, 100])
    closure = [memory.code_for(site), memory.allocate([0])]
    memory.words_at(u64(1 + 3 * depth), 2).copy_from(closure)
  }

  if each(false, true) {
    memory.store(1, 2, memory.allocate([0]))
    expect_stop(edit memory, :conflicting, 1, List.filled_by(100, depth => Place.stack(depth, 0)))
  } else {
    report = memory.collect()
    expect report.objects_copied == 101 and report.words_copied == 400
  }
}

test "a large variant's types may only differ in a case that it isn't in" {
  is_table = each(true, false)
  words: List<u64> = if is_table { [u64(0)] + [1; 100] } else { [u64(1), 0, 1] + [0; 98] }
  var memory = memory_with([[7], words], 200)
  either: Type = :variant([("table", :repeat(100, :reference(:number))), ("value", t())])
  walk = memory.add_function("walk", ["T"], [("held", :reference(either))])
  again = memory.add_call(walk, walk, [:record([("a", t()), ("b", :reference(:number))])])
  memory.enter(memory.add_call(none, walk, [:number]), [2])
  for _ in 1..100 { memory.enter(again, [2]) }
  if is_table {
    report = memory.collect()
    expect report.objects_copied == 2 and report.words_copied == 102
  } else {
    expect_stop(edit memory, :conflicting, 2, [:stack(0, 0), :stack(1, 0)])
  }
}

test "the largest small object and the smallest large one are compared alike" {
  (size, last) = (each(16, 17), each(null, 1))
  var memory = memory_with([[7], List.filled(size - 1, u64(1)) + [last]])
  for target in [Type.number, :repeat(1, :number)] {
    fields: List<Member> = [
      ("a", :repeat(size - 1, :reference(:number))),
      ("b", :reference(target)),
    ]
    hold(edit memory, :reference(:record(fields)), [2])
  }

  if last == null {
    report = memory.collect()
    expect report.objects_copied == 2 and report.words_copied == size + 1
    for depth in 0..2 { expect memory.locals(depth) == [u64(size + 3)] }
  } else {
    expect_stop(edit memory, :conflicting, 2, [:stack(0, 0), :stack(1, 0)])
  }
}

test "a table's types may differ in a case that's unused or only holds null, in any order" {
  ending = each([u64(0), 1], [1, 0], [1, 1])
  var memory = memory_with([[7], [u64(0), 1].repeat(49) + ending], 200)
  seconds: List<Type> = [:number, :reference(:repeat(1, :number)), :reference(:number)]
  for at in each([0, 1, 2], [0, 2, 1], [1, 0, 2], [1, 2, 0], [2, 0, 1], [2, 1, 0]) {
    cases: List<Member> = [("first", :reference(:number)), ("second", seconds[at])]
    hold(edit memory, :array(:variant(cases)), [2, 50])
  }

  if ending == [1, 1] {
    expect_stop(edit memory, :conflicting, 2, [:stack(0, 0), :stack(1, 0), :stack(2, 0)])
  } else {
    report = memory.collect()
    expect report.objects_copied == 2 and report.words_copied == 101
  }
}
