import ./description { Member, Type }
import ./program { CallSite, Signature }
import ./samples { list, pair, sample_tables, t, vec3 }

type Machine { tables: Tables, program: Program, stack: Stack, instances: Instances }

fn Machine.new() -> Machine {
  tables = sample_tables()
  Machine { tables, program: Program.new(), stack: Stack {}, instances: Instances.new() }
}

// Every function here has one type parameter, T.
fn Machine.function(edit self, name: Str, locals: [Member]) -> Function {
  @program.add_function(@tables.types.definitions, Signature { name, parameters: ["T"], locals })
}

fn Machine.call(edit self, caller: Function?, callee: Function, argument: Type) -> Call {
  @program.add_call(@tables.types.definitions, CallSite { caller, callee, arguments: [argument] })
}

fn Machine.enter(edit self, call: Call, locals: [u64]) { @stack.push(:call(call), locals) }

fn Machine.resolve(edit self) -> List<TypeId> { @instances.resolve(@stack, @program, edit @tables) }

fn Machine.holding(edit self, items: [Type]) -> List<TypeId> {
  items.map(item => @tables.types.substitute(:record([("item", item)]), [], []))
}

test "one call site gives a new type at each depth" {
  var machine = Machine.new()
  wrap = machine.function("wrap", [("item", t())])
  again = machine.call(wrap, wrap, pair(t(), :number))
  machine.enter(machine.call(none, wrap, vec3()), [0; 3])
  machine.enter(again, [0; 4])
  machine.enter(again, [0; 5])
  once = pair(vec3(), :number)
  expect machine.resolve() == machine.holding([vec3(), once, pair(once, :number)])
}

test "a remembered call isn't mistaken for the same call under other arguments" {
  var machine = Machine.new()
  hold = machine.function("hold", [("item", t())])
  again = machine.call(hold, hold, t())
  for argument in [Type.number, list(:number)] {
    machine.enter(machine.call(none, hold, argument), [0])
    machine.enter(again, [0])
  }

  expect machine.resolve() == machine.holding([:number, :number, list(:number), list(:number)])
}

test "plain recursion makes one instance, however deep it goes" {
  var machine = Machine.new()
  walk = machine.function("walk", [("item", list(t()))])
  again = machine.call(walk, walk, t())
  machine.enter(machine.call(none, walk, vec3()), [0])
  for _ in 0..1000 { machine.enter(again, [0]) }
  expect machine.resolve().size == 1001 and machine.instances.frame_types.size == 1
  expect machine.instances.callees.size == 2
}

test "a loop of tail calls remembers nothing new after its first turns" {
  var machine = Machine.new()
  walk = machine.function("walk", [("item", list(t()))])
  again = machine.call(walk, walk, t())
  machine.enter(machine.call(none, walk, vec3()), [0])
  for _ in 0..1000 {
    entry = machine.instances.tail_entry(again, machine.stack, machine.program, edit machine.tables)
    machine.stack.pop()
    machine.stack.push(entry, [0])
  }

  expect machine.resolve() == machine.holding([list(vec3())])
  expect machine.instances.frame_types.size == 1 and machine.instances.callees.size == 2
}

test "an unknown argument is only refused where a local mentions it" {
  var machine = Machine.new()
  forward = machine.function("forward", [("count", :number)])
  walk = machine.function("walk", [("count", :number), ("items", list(t()))])
  machine.enter(machine.call(none, forward, :unknown), [0])
  expect machine.resolve().size == 1

  machine.enter(machine.call(forward, walk, pair(t(), :number)), [0, 0])
  expect machine.resolve() fails UnresolvedRoot { depth: 1, function: "walk", local: "items" }
}

test "a frame has to be the size of its locals" {
  var machine = Machine.new()
  hold = machine.function("hold", [("item", t())])
  size = each(0, 2, 4)
  machine.enter(machine.call(none, hold, vec3()), List.filled(size, u64(0)))
  expect machine.resolve() fails WrongFrameSize { depth: 0, size, expected: 3, .. }

  machine.stack.pop()
  machine.enter(machine.call(none, hold, :repeat(1 << 56, vec3())), [])
  expect machine.resolve() fails WrongFrameSize { expected: none, .. }
}

test "a failure names the frame and the local that are at fault" {
  var machine = Machine.new()
  hold = machine.function("hold", [("before", :number), ("item", t()), ("after", :number)])
  machine.enter(machine.call(none, hold, :number), [0; 3])
  machine.enter(machine.call(none, hold, :unknown), [0; 3])
  expect machine.resolve() fails UnresolvedRoot { depth: 1, function: "hold", local: "item" }

  machine.stack.pop()
  machine.enter(machine.call(none, hold, vec3()), [0; 3])
  expect machine.resolve() fails WrongFrameSize { depth: 1, function: "hold", size: 3, expected: 5 }
}
