import ./machine { Machine }
import ./samples { list, pair, t, vec3 }

test "an unknown argument is only refused where a local mentions it" {
  var machine = Machine.new()
  forward = machine.function("forward", [("count", :number)])
  walk = machine.function("walk", [("count", :number), ("items", list(t()))])
  machine.enter(machine.call(none, forward, :unknown), [0])
  expect machine.resolve().size == 1

  machine.enter(machine.call(forward, walk, pair(t(), :number)), [0, 0])
  expect machine.resolve() fails UnresolvedRoot { depth: 1, function: "walk", local: "items" }
}

test "a frame has to be the size of its locals" {
  var machine = Machine.new()
  hold = machine.function("hold", [("item", t())])
  size = each(0, 2, 4)
  machine.enter(machine.call(none, hold, vec3()), List.filled(size, u64(0)))
  expect machine.resolve() fails WrongFrameSize { depth: 0, size, expected: 3, .. }

  machine.calls.leave()
  machine.enter(machine.call(none, hold, :repeat(1 << 56, vec3())), [])
  expect machine.resolve() fails WrongFrameSize { expected: none, .. }
}

test "a failure names the frame and the local that are at fault" {
  var machine = Machine.new()
  hold = machine.function("hold", [("before", :number), ("item", t()), ("after", :number)])
  machine.enter(machine.call(none, hold, :number), [0; 3])
  machine.enter(machine.call(none, hold, :unknown), [0; 3])
  expect machine.resolve() fails UnresolvedRoot { depth: 1, function: "hold", local: "item" }

  machine.calls.leave()
  machine.enter(machine.call(none, hold, vec3()), [0; 3])
  expect machine.resolve() fails WrongFrameSize { depth: 1, function: "hold", size: 3, expected: 5 }
}
