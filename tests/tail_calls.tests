import tagless { Call, Function, Memory, Type, UnresolvedCode, UnresolvedRoot, WrongFrameSize }
import ../src/samples { pair, t, vec3 }
import ./memories { heap_from, memory_with, snapshot_of }

// The heap has vectors at 1, 4 and 7, and the stack is empty.
type Machine { memory: Memory, main: Function, first: Function, second: Function, hold: Function }

fn boxed() -> Type { :reference(vec3()) }

fn Machine.new() -> Machine {
  var memory = memory_with([[1, 2, 3], [4, 5, 6], [7, 8, 9]])
  main = memory.add_function("main", [], [("scene", boxed())])
  first = memory.add_function("first", [], [("a", boxed()), ("b", boxed())])
  second = memory.add_function("second", [], [("count", :number), ("vector", boxed())])
  hold = memory.add_function("hold", ["T"], [("item", t())])
  Machine { memory, main, first, second, hold }
}

fn Machine.site(edit self, caller: Function?, callee: Function, arguments: [Type] = []) -> Call {
  @memory.add_call(caller, callee, arguments)
}

// Enters `main` with [1], and from there `first` with [4, 7].
fn Machine.enter_first(edit self, is_by_code: Bool = false) {
  @memory.enter(@site(none, @main), [1])
  call = @site(@main, @first)
  if is_by_code {
    @memory.enter_code(@memory.code_for(call), [4, 7])
  } else {
    @memory.enter(call, [4, 7])
  }
}

fn Machine.tail_call(
  edit self,
  caller: Function?,
  callee: Function,
  arguments: [Type],
  locals: [u64],
) -> ignorable Size {
  @memory.tail_call(@site(caller, callee, arguments), locals)
}

// The functions whose call sites can be entered.
fn Machine.callers(edit self) -> List<Function> {
  [@main, @first, @second, @hold].filter(caller => @memory.can_enter(@site(caller, @main)))
}

test "the callee's frame takes the place of the newest, whose locals stop being roots" {
  var machine = Machine.new()
  machine.enter_first(is_by_code: each(false, true))
  expect machine.tail_call(machine.first, machine.second, [], [4, 7]) == 1

  edit memory = machine.memory
  report = memory.collect()
  expect report.frames == 2 and report.objects_copied == 2
  expect heap_from(memory, 10) == [1, 2, 3, 7, 8, 9]
  expect memory.locals(0) == [10] and memory.locals(1) == [4, 13]
}

test "the callee's sites can be entered, and leaving it goes back to the frame below" {
  var machine = Machine.new()
  machine.enter_first(is_by_code: each(false, true))
  machine.tail_call(machine.first, machine.second, [], [4, 7])
  expect machine.callers() == [machine.second]

  machine.memory.leave()
  expect machine.memory.frame_count() == 1 and machine.callers() == [machine.main]
  machine.memory.collect()
  expect heap_from(machine.memory, 10) == [1, 2, 3]
}

test "the only frame can be replaced, by a generic function's" {
  var machine = Machine.new()
  machine.memory.enter(machine.site(none, machine.first), [1, 4])
  argument = each(boxed(), Type.number)
  expect machine.tail_call(machine.first, machine.hold, [argument], [7]) == 0

  edit memory = machine.memory
  memory.collect()
  if argument == boxed() {
    expect heap_from(memory, 10) == [7, 8, 9] and memory.locals(0) == [10]
  } else {
    expect memory.used() == 0 and memory.locals(0) == [7]
  }
}

test "a site that has no caller can replace any frame" {
  var machine = Machine.new()
  machine.memory.enter(machine.site(none, machine.main), [1])
  expect machine.tail_call(none, machine.second, [], [4, 7]) == 0
  expect machine.memory.frame_count() == 1 and machine.callers() == [machine.second]
}

test "locals of the wrong size are reported by the next collection" {
  var machine = Machine.new()
  machine.enter_first()
  expect machine.tail_call(machine.first, machine.second, [], [4]) == 1

  edit memory = machine.memory
  before = snapshot_of(edit memory)
  wrong = WrongFrameSize { depth: 1, function: "second", size: 1, expected: 2 }
  expect memory.collect() fails WrongFrameSize {
    depth: 1,
    function: "second",
    size: 1,
    expected: 2,
  }

  expect "{wrong}" == "second at depth 1 has 1 word, but its locals take 2"
  expect snapshot_of(edit memory) == before
}

// `hold<number>` lies below, so arguments that were taken from there would be wrong.
test "the callee's arguments come from the frame that it replaced, and are passed on" {
  var machine = Machine.new()
  hold = machine.hold
  machine.memory.enter(machine.site(none, hold, [:number]), [1])
  machine.memory.enter(machine.site(hold, hold, [boxed()]), [1])
  machine.tail_call(hold, hold, [pair(:number, t())], [1, 4])
  machine.tail_call(hold, hold, [pair(t(), :number)], [1, 4, 7])
  machine.memory.enter(machine.site(hold, hold, [t()]), [4, 7, 1])

  edit memory = machine.memory
  memory.collect()
  expect heap_from(memory, 10) == [4, 5, 6, 7, 8, 9]
  expect memory.locals(0) == [1] and memory.locals(1) == [1, 10, 7]
  expect memory.locals(2) == [4, 13, 1]
}

test "a code goes by the callee's arguments, and not by those of the frame that it replaced" {
  var machine = Machine.new()
  body = machine.memory.add_function("body", ["T"], [], captured: t())
  site = machine.site(machine.hold, body, [t()])
  machine.memory.enter(machine.site(none, machine.hold, [:number]), [0])
  expect machine.memory.code_for(site) == 1

  machine.tail_call(machine.hold, machine.hold, [pair(t(), vec3())], [0; 4])
  expect machine.memory.function_of(2) is none
  expect machine.memory.code_for(site) == 2 and machine.memory.captured_size(2) == 4

  machine.tail_call(machine.hold, machine.hold, [:unknown], [0])
  expect machine.memory.code_for(site) fails UnresolvedCode { function: "body" }
}

test "a tail call passes on the arguments of the code that its caller was entered by" {
  var memory = memory_with([[9], [70, 80, 90]])
  body = memory.add_function("body", ["T"], [])
  keep = memory.add_function("keep", ["T"], [("item", t())])
  argument = each(Type.reference(:repeat(3, :number)), :number)
  expect memory.code_for(memory.add_call(none, body, [argument])) == 1

  memory.enter_code(1, [])
  expect memory.tail_call(memory.add_call(body, keep, [t()]), [2]) == 0
  expect memory.code_for(memory.add_call(keep, body, [t()])) == 1

  memory.collect()
  if argument == :number {
    expect memory.used() == 0 and memory.locals(0) == [2]
  } else {
    expect heap_from(memory, 5) == [70, 80, 90] and memory.locals(0) == [5]
  }
}

test "an unknown argument stops a collection, and only while a local mentions it" {
  var machine = Machine.new()
  (hold, idle) = (machine.hold, machine.memory.add_function("idle", ["T"], []))
  machine.enter_first()
  machine.tail_call(machine.first, idle, [:unknown], [])
  expect machine.memory.collect().frames == 2

  machine.tail_call(idle, hold, [t()], [0])
  expect machine.memory.collect() fails UnresolvedRoot { depth: 1, function: "hold", local: "item" }

  machine.tail_call(hold, hold, [:number], [0])
  expect machine.memory.collect().frames == 2
}

test "what would stop a collection doesn't stop a tail call, which changes no other word" {
  var machine = Machine.new()
  hold = machine.hold
  _ = machine.memory.allocate([7; 91])

  // These frames are unresolved, too small or too large for any memory, and the heap is full.
  argument = each(Type.unknown, vec3(), Type.repeat(1 << 56, vec3()))
  machine.memory.enter(machine.site(none, hold, [argument]), [4])
  machine.memory.enter(machine.site(hold, hold, [t()]), [1, 2])
  var expected = snapshot_of(edit machine.memory)
  expected.frames[1] = List.filled(each(0, 2, 5), u64(7))
  expect machine.tail_call(hold, hold, [t()], expected.frames[1]) == 1
  expect snapshot_of(edit machine.memory) == expected
}

// The loop has 10,000 pairs of arguments, which is more than are remembered at once.
test "older frames and codes keep their arguments through a long loop" {
  var machine = Machine.new()
  hold = machine.hold
  turn = machine.memory.add_function("turn", ["T", "U"], [("count", :number)])
  sites =
    List.filled_by(100, at => machine.site(turn, turn, [:parameter("U"), :repeat(at, :number)]))
  code = machine.memory.code_for(machine.site(none, hold, [pair(boxed(), :number)]))
  machine.memory.enter(machine.site(none, machine.main), [1])
  machine.tail_call(machine.main, hold, [boxed()], [4])
  machine.memory.enter(machine.site(hold, hold, [pair(:number, t())]), [1, 7])
  machine.memory.enter(machine.site(hold, turn, [t(), t()]), [0])

  edit memory = machine.memory
  for one in sites {
    for other in sites {
      memory.tail_call(one, [1])
      memory.tail_call(other, [1])
    }
  }

  memory.enter_code(code, [4, 1])
  memory.collect()
  expect heap_from(memory, 10) == [4, 5, 6, 7, 8, 9]
  expect memory.locals(0) == [10] and memory.locals(1) == [1, 13] and memory.locals(3) == [10, 1]
}
