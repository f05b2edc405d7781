import ./description { Type }
import ./machine { Machine }
import ./samples { list, pair, t, vec3 }

test "one call site gives a new type at each depth" {
  var machine = Machine.new()
  wrap = machine.function("wrap", [("item", t())])
  again = machine.call(wrap, wrap, pair(t(), :number))
  machine.enter(machine.call(none, wrap, vec3()), [0; 3])
  machine.enter(again, [0; 4])
  machine.enter(again, [0; 5])
  once = pair(vec3(), :number)
  expect machine.resolve() == machine.holding([vec3(), once, pair(once, :number)])
}

test "a remembered call isn't mistaken for the same call under other arguments" {
  var machine = Machine.new()
  hold = machine.function("hold", [("item", t())])
  again = machine.call(hold, hold, t())
  for argument in [Type.number, list(:number)] {
    machine.enter(machine.call(none, hold, argument), [0])
    machine.enter(again, [0])
  }

  expect machine.resolve() == machine.holding([:number, :number, list(:number), list(:number)])
}

test "plain recursion makes one instance, however deep it goes" {
  var machine = Machine.new()
  walk = machine.function("walk", [("item", list(t()))])
  again = machine.call(walk, walk, t())
  machine.enter(machine.call(none, walk, vec3()), [0])
  for _ in 0..1000 { machine.enter(again, [0]) }
  expect machine.resolve().size == 1001 and machine.calls.instances.size() == 1
  expect machine.calls.instances.callee_count() == 2
}

test "a loop of tail calls remembers nothing new after its first turns" {
  var machine = Machine.new()
  walk = machine.function("walk", [("item", list(t()))])
  again = machine.call(walk, walk, t())
  machine.enter(machine.call(none, walk, vec3()), [0])
  for _ in 0..1000 {
    machine.calls.tail_call(again, [0], machine.program, edit machine.tables)
  }

  expect machine.resolve() == machine.holding([list(vec3())])
  expect machine.calls.instances.size() == 1 and machine.calls.instances.callee_count() == 2
}
