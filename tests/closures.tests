import tagless { Call, Code, Function, Memory, NoLayout, Type, UnresolvedCode }
import ../src/samples { option, pair, samples, t, vec3 }

// `body<U>` captures a U and a number, and `make<T>` has a call site of `body<T>`.
type Machine { memory: Memory, main: Function, make: Function, body: Function, site: Call }

fn u() -> Type { :parameter("U") }
fn numbers(names: [Text]) -> Type { :record(names.map(name => (name, Type.number))) }

fn Machine.new() -> Machine {
  var memory = Memory.new(samples(), 100)
  main = memory.add_function("main", [], [("held", :repeat(2, :number))])
  make = memory.add_function("make", ["T"], [])
  captured: Type = :record([("value", u()), ("count", :number)])
  body = memory.add_function("body", ["U"], [("item", u())], captured)
  site = memory.add_call(make, body, [t()])
  memory.enter(memory.add_call(none, main, []), [0, 0])
  Machine { memory, main, make, body, site }
}

// Makes a code in a generic frame, which has gone by the time that the code is used.
fn Machine.code_for(edit self, argument: Type) -> ignorable Code {
  @memory.enter(@memory.add_call(@main, @make, [argument]), [])
  code = @memory.code_for(@site) catch e {
    @memory.leave()
    fail e
  }

  @memory.leave()
  code
}

test "a function has one code for each type argument, whatever its fields are called" {
  var machine = Machine.new()
  expect machine.code_for(:reference(vec3())) == 1 and machine.code_for(:number) == 2
  expect machine.code_for(:unknown) fails UnresolvedCode { function: "body" }
  expect machine.code_for(numbers(["x", "y", "z"])) == 3
  expect machine.code_for(numbers(["r", "g", "b"])) == 3
  expect machine.code_for(vec3()) == 4

  edit memory = machine.memory
  memory.collect()
  expect memory.code_for(memory.add_call(machine.main, machine.body, [:number])) == 2
  expect memory.function_of(4) == machine.body and memory.captured_size(4) == 4
  for word in [0, 5, u64.max_value()] { expect memory.function_of(word) is none }
}

test "functions that are described alike have their own codes, and capture nothing by default" {
  var memory = Memory.new([], 0)
  for expected in [u64(1), 2] {
    function = memory.add_function("f", [], [])
    expect memory.code_for(memory.add_call(none, function, [])) == expected
    expect memory.function_of(expected) == function and memory.captured_size(expected) == 0
  }
}

test "an argument that nothing mentions still counts" {
  var memory = Memory.new(samples(), 0)
  function = memory.add_function("f", ["T"], [])
  expect memory.code_for(memory.add_call(none, function, [:number])) == 1
  expect memory.code_for(memory.add_call(none, function, [option(:unknown)])) fails UnresolvedCode {
    function: "f",
  }

  expect memory.code_for(memory.add_call(none, function, [vec3()])) == 2
}

test "a captured type is checked as locals are" {
  var memory = Memory.new(samples(), 0)
  expect memory.add_function("f", ["U"], [], t()) fails :undefined_parameter("T")
  expect memory.add_function("f", [], [], :named("Ray", [])) fails :undefined_type("Ray")

  vague = memory.add_function("vague", [], [], pair(:number, :reference(:unknown)))
  expect memory.code_for(memory.add_call(none, vague, [])) fails UnresolvedCode {
    function: "vague",
  }

  expect memory.function_of(1) is none
  expect "{UnresolvedCode { function: "vague" }}"
    == "vague has no code, since a type argument or what it captures can't be resolved"
}

test "what would stop a collection doesn't stop a code from being given out" {
  var machine = Machine.new()
  edit memory = machine.memory
  _ = memory.allocate([7; 100])

  // This frame is unresolved or of the wrong size, and the heap is full of garbage.
  memory.enter(memory.add_call(none, machine.body, [each(Type.unknown, vec3())]), [9])
  expect memory.code_for(memory.add_call(machine.body, machine.body, [:number])) == 1
  expect memory.words_at(1, 100) == [7; 100] and memory.locals(1) == [9]
}

test "a captured type that's too large for any memory has a code, but no size" {
  var machine = Machine.new()
  code = machine.code_for(:repeat(1 << 56, vec3()))
  expect machine.memory.captured_size(code) fails NoLayout.too_large
}

test "a code goes by the frames that are there now, and not by those that were" {
  var machine = Machine.new()
  edit memory = machine.memory
  deeper = memory.add_call(machine.make, machine.make, [pair(t(), t())])
  for (argument, size) in [(Type.number, 5), (vec3(), 13), (Type.number, 5)] {
    memory.enter(memory.add_call(machine.main, machine.make, [argument]), [])
    for _ in 0..2 { memory.enter(deeper, []) }
    expect memory.captured_size(memory.code_for(machine.site)) == size
    for _ in 0..3 { memory.leave() }
  }
}
