// Objects that are held at more than one type.
import tagless { BadWord, Fault, Memory, Place, Type }
import ../src/samples { list, samples, t, vec3 }

fn memory_with(objects: [List<u64>], capacity: Size = 100) -> Memory {
  var memory = Memory.new(samples(), capacity)
  for object in objects { _ = memory.allocate(object) }
  memory
}

fn enter_main(edit memory: Memory, locals: [Type], words: [u64]) {
  main = memory.add_function("main", [], List.filled_by(locals.size, at => ("v{at}", locals[at])))
  memory.enter(memory.add_call(none, main, []), words)
}

// `main` holds the cell [2, 0] as a list of one type, and `walk<T>` holds it as a List<T>.
fn walking(in_main: Type, argument: Type) -> Memory {
  var memory = memory_with([[9], [7, 8, 9], [2, 0]], 6)
  main = memory.add_function("main", [], [("items", list(in_main))])
  walk = memory.add_function("walk", ["T"], [("items", list(t()))])
  memory.enter(memory.add_call(none, main, []), [5])
  memory.enter(memory.add_call(main, walk, [argument]), [5])
  memory
}

fn heap_from(memory: Memory, base: u64) -> List<u64> { memory.words_at(base, memory.used()) }

// Both ways to collect stop at one of these places, and move nothing.
fn expect_stop(edit memory: Memory, fault: Fault, word: u64, places: [Place]) {
  before = copy memory
  for makes_room in [false, true] {
    {
      if makes_room { memory.make_room(memory.free() + 1) } else { memory.collect() }
      panic("the collection should have stopped")
    } catch BadWord(bad) {
      expect bad.fault == fault and bad.word == word and places.has(bad.place)
    }

    expect heap_from(memory, 1) == heap_from(before, 1)
    for depth in 0..before.frame_count() { expect memory.locals(depth) == before.locals(depth) }
  }
}

test "a wrong type argument doesn't drop what the callee can reach" {
  var memory = walking(:number, :reference(vec3()))
  expect_stop(edit memory, :conflicting, 5, [:stack(0, 0), :stack(1, 0)])
}

test "a wrong type argument doesn't change the callee's number" {
  var memory = walking(:reference(vec3()), :number)
  expect_stop(edit memory, :conflicting, 5, [:stack(0, 0), :stack(1, 0)])

  memory.leave()
  report = memory.collect()
  expect report.collections == 1 and report.objects_copied == 2
  expect heap_from(memory, 7) == [7, 8, 9, 7, 0] and memory.locals(0) == [10]
}
