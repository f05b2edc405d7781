import tagless {
  BadWord, Call, Code, Function, Memory, NoLayout, Type, UnresolvedCode, UnresolvedRoot,
  WrongFrameSize, null,
}
import ../src/samples { option, pair, samples, t, vec3 }
import ./frames { enter_main }
import ./memories { expect_stop, heap_from, memory_with }

// `body<U>` captures a U and a number, and `make<T>` has a call site of `body<T>`.
type Machine { memory: Memory, main: Function, make: Function, body: Function, site: Call }

fn u() -> Type { :parameter("U") }
fn numbers(names: [Text]) -> Type { :record(names.map(name => (name, Type.number))) }

fn Machine.new(objects: [List<u64>] = []) -> Machine {
  var memory = memory_with(objects)
  main = memory.add_function("main", [], [("held", :closure)])
  make = memory.add_function("make", ["T"], [])
  captured: Type = :record([("value", u()), ("count", :number)])
  body = memory.add_function("body", ["U"], [("item", u())], captured)
  site = memory.add_call(make, body, [t()])
  memory.enter(memory.add_call(none, main, []), [0, 0])
  Machine { memory, main, make, body, site }
}

// Makes a code in a generic frame, which has gone by the time that the code is used.
fn Machine.code_for(edit self, argument: Type) -> ignorable Code {
  @memory.enter(@memory.add_call(@main, @make, [argument]), [])
  code = @memory.code_for(@site) catch e {
    @memory.leave()
    fail e
  }

  @memory.leave()
  code
}

// The last object could be what `body` captures, and its first word could be the vector's address.
fn with_codes(arguments: [Type]) -> Memory {
  var machine = Machine.new([[9], [70, 80, 90], [2, 2]])
  for argument in arguments { machine.code_for(argument) }
  machine.memory
}

test "a function has one code for each type argument, whatever its fields are called" {
  var machine = Machine.new()
  expect machine.code_for(:reference(vec3())) == 1 and machine.code_for(:number) == 2
  expect machine.code_for(:unknown) fails UnresolvedCode { function: "body" }
  expect machine.code_for(numbers(["x", "y", "z"])) == 3
  expect machine.code_for(numbers(["r", "g", "b"])) == 3
  expect machine.code_for(vec3()) == 4

  edit memory = machine.memory
  memory.collect()
  expect memory.code_for(memory.add_call(machine.main, machine.body, [:number])) == 2
  expect memory.function_of(4) == machine.body and memory.captured_size(4) == 4
  for word in [0, 5, u64.max_value()] { expect memory.function_of(word) is none }
}

test "functions that are described alike have their own codes, and capture nothing by default" {
  var memory = Memory.new([], 0)
  for expected in [u64(1), 2] {
    function = memory.add_function("f", [], [])
    expect memory.code_for(memory.add_call(none, function, [])) == expected
    expect memory.function_of(expected) == function and memory.captured_size(expected) == 0
  }
}

test "an argument that nothing mentions still counts" {
  var memory = Memory.new(samples(), 0)
  function = memory.add_function("f", ["T"], [])
  expect memory.code_for(memory.add_call(none, function, [:number])) == 1
  expect memory.code_for(memory.add_call(none, function, [option(:unknown)])) fails UnresolvedCode {
    function: "f",
  }

  expect memory.code_for(memory.add_call(none, function, [vec3()])) == 2
}

test "a captured type is checked as locals are" {
  var memory = Memory.new(samples(), 0)
  expect memory.add_function("f", ["U"], [], t()) fails :undefined_parameter("T")
  expect memory.add_function("f", [], [], :named("Ray", [])) fails :undefined_type("Ray")

  vague = memory.add_function("vague", [], [], pair(:number, :reference(:unknown)))
  expect memory.code_for(memory.add_call(none, vague, [])) fails UnresolvedCode {
    function: "vague",
  }

  expect memory.function_of(1) is none
  expect "{UnresolvedCode { function: "vague" }}"
    == "vague has no code, since a type argument or what it captures can't be resolved"
}

test "what would stop a collection doesn't stop a code from being given out" {
  var machine = Machine.new()
  edit memory = machine.memory
  _ = memory.allocate([7; 100])

  // This frame is unresolved or of the wrong size, and the heap is full of garbage.
  memory.enter(memory.add_call(none, machine.body, [each(Type.unknown, vec3())]), [9])
  expect memory.code_for(memory.add_call(machine.body, machine.body, [:number])) == 1
  expect memory.words_at(1, 100) == [7; 100] and memory.locals(1) == [9]
}

test "a captured type that's too large for any memory has a code, but no size" {
  var machine = Machine.new()
  code = machine.code_for(:repeat(1 << 56, vec3()))
  expect machine.memory.captured_size(code) fails NoLayout.too_large
}

test "a code goes by the frames that are there now, and not by those that were" {
  var machine = Machine.new()
  edit memory = machine.memory
  deeper = memory.add_call(machine.make, machine.make, [pair(t(), t())])
  for (argument, size) in [(Type.number, 5), (vec3(), 13), (Type.number, 5)] {
    memory.enter(memory.add_call(machine.main, machine.make, [argument]), [])
    for _ in 0..2 { memory.enter(deeper, []) }
    expect memory.captured_size(memory.code_for(machine.site)) == size
    for _ in 0..3 { memory.leave() }
  }
}

test "a frame that's entered by a code passes the code's arguments on" {
  var machine = Machine.new([[9], [70, 80, 90]])
  for argument in [Type.reference(vec3()), :number] { machine.code_for(argument) }

  edit memory = machine.memory
  memory.leave()

  keep = memory.add_function("keep", ["V"], [("item", :parameter("V"))])
  code = each(u64(1), 2)
  expect memory.enter_code(code, [0]) == 0
  memory.enter(memory.add_call(machine.body, keep, [u()]), [2])
  expect memory.collect().frames == 2
  if code == 1 {
    expect heap_from(memory, 5) == [70, 80, 90] and memory.locals(1) == [5]
  } else {
    expect memory.used() == 0 and memory.locals(1) == [2]
  }
}

test "a frame that's entered by a code makes further codes, whatever lies below it" {
  var machine = Machine.new()
  code = machine.code_for(vec3())
  edit memory = machine.memory
  doubled = memory.add_call(machine.body, machine.body, [pair(u(), u())])
  memory.enter(memory.add_call(none, machine.make, [each(Type.number, :unknown)]), [])
  expect not memory.can_enter(doubled)

  memory.enter_code(code, [1, 2, 3])
  expect memory.can_enter(doubled) and not memory.can_enter(machine.site)
  further = memory.code_for(doubled)
  expect further == 2 and memory.captured_size(further) == 7

  memory.leave()
  memory.enter_code(further, [0; 6])
  expect memory.captured_size(memory.code_for(doubled)) == 13
  expect memory.collect().frames == 3
}

test "a frame that's entered by a code is checked like any other" {
  var machine = Machine.new()
  code = machine.code_for(vec3())
  edit memory = machine.memory
  memory.enter_code(code, [0])
  expect memory.collect() fails WrongFrameSize { depth: 1, function: "body", size: 1, expected: 3 }

  memory.leave()
  vague = memory.add_function("vague", [], [("item", :unknown)])
  memory.enter_code(memory.code_for(memory.add_call(none, vague, [])), [0])
  expect memory.collect() fails UnresolvedRoot { depth: 1, function: "vague", local: "item" }
}

test "a closure keeps what it captured, after the frame that knew its type has gone" {
  var memory = with_codes([:reference(vec3())])
  memory.locals(0).copy_from([1, 5])
  expect memory.collect().objects_copied == 2
  expect heap_from(memory, 7) == [70, 80, 90, 7, 2] and memory.locals(0) == [1, 10]
}

test "a captured number is neither followed nor changed" {
  var memory = with_codes([:number])
  memory.locals(0).copy_from([1, 5])
  expect memory.collect().objects_copied == 1
  expect heap_from(memory, 7) == [2, 2] and memory.locals(0) == [1, 7]
}

test "closures can be shared and capture themselves, and a null one's code isn't read" {
  var memory = memory_with([[9], [1, 2], [1, 2, 99, 0, 1, 2]])
  again = memory.add_function("again", [], [], :closure)
  expect memory.code_for(memory.add_call(none, again, [])) == 1
  enter_main(edit memory, [:array(:closure)], [4, 3])
  report = memory.collect()
  expect report.objects_copied == 2 and report.header_bytes_saved() == 16
  expect heap_from(memory, 10) == [1, 10, 1, 10, 99, 0, 1, 10] and memory.locals(0) == [12, 3]
}

test "a closure's code has to have been given out, and its address has to fit" {
  var memory = with_codes([:reference(vec3())])
  for code in [2, 0, u64.max_value()] {
    memory.locals(0).copy_from([code, 5])
    expect_stop(edit memory, :no_such_code, code, [:stack(0, 0)])
  }

  memory.locals(0).copy_from([1, 6])
  expect_stop(edit memory, :dangling, 6, [:stack(0, 1)])
  expect "{BadWord { place: :stack(0, 0), word: 2, fault: :no_such_code }}"
    == "the word 2 at offset 0 of the frame at depth 0 isn't the code of a closure"
}

test "a captured object's types have to agree" {
  var memory = with_codes([:reference(vec3()), :number])
  enter_main(edit memory, [:closure, :closure], [1, 5, 2, 5])
  expect_stop(edit memory, :conflicting, 5, [:stack(1, 1), :stack(1, 3)])

  memory.leave()
  alike: Type = :record([("a", :reference(vec3())), ("b", :number)])
  enter_main(edit memory, [:closure, :reference(alike)], [1, 5, 5])
  memory.collect()
  expect heap_from(memory, 7) == [70, 80, 90, 7, 2] and memory.locals(1) == [1, 10, 10]
}

// A large object's types are compared in another way than a small one's.
test "an object's closure is compared with its other types, by the type that its code captures" {
  var memory = with_codes([:reference(vec3()), :number])
  (count, code) = (each(1, 20), each(u64(1), 2, 3))
  object = memory.allocate(List.filled(2 * count - 2, null) + [code, 5])
  bare = pair(:number, :reference(:record([("a", :reference(vec3())), ("b", :number)])))
  locals: List<Type> = [:array(:closure), :array(bare)]
  enter_main(edit memory, each(locals, locals.reversed()), [object, u64(count)].repeat(2))
  match code {
    1 => expect memory.collect().objects_copied == 3
    2 => expect_stop(edit memory, :conflicting, object, [:stack(1, 0), :stack(1, 2)])
    else => expect_stop(edit memory, :no_such_code, 3, [:heap(object + u64(2 * count - 2))])
  }
}

test "a closure that captures nothing may still have an address" {
  var memory = memory_with([[9]])
  code = memory.code_for(memory.add_call(none, memory.add_function("f", [], []), []))
  enter_main(edit memory, [:closure], [code, memory.allocate([])])
  expect memory.collect().objects_copied == 0 and memory.locals(0) == [code, 2]
}

test "a closure takes two words wherever it is" {
  var memory = Memory.new(samples(), 0)
  expect memory.size_of(:closure) == 2 and memory.size_of(option(:repeat(3, :closure))) == 7
  expect memory.offset_of(pair(:closure, :number), ["second"]) == 2
}
