import sim
import tagless { Memory, null }
import tasks

type Access = load | store | words_at

fn panics(memory: Memory, use: concurrent fn(edit Memory)) -> Bool {
  sim.allow_panics(1)
  tasks.isolated(() => {
    var own = copy memory
    use(edit own)
    false
  }) catch tasks.StopReport(_) {
    true
  }
}

test "an address that's null, old or too near the end panics" {
  var memory = Memory.new([], 100)
  stale = memory.allocate([1, 2])
  memory.collect()
  fresh = memory.allocate([3, 4, 5])

  // The old address plus the offset is in the new heap.
  (address, access) = (each(null, stale, fresh, fresh + 1), each(Access.all))
  has_panicked = panics(memory, own => {
    match access {
      :load => _ = own.load(address, 2)
      :store => own.store(address, 2, 9)
      :words_at => _ = own.words_at(address, 3)
    }
  })

  expect has_panicked == (address != fresh)
}

// The callee would take its type arguments from the wrong function's.
test "entering a call from any frame but its caller's panics, as does asking for its code" {
  var memory = Memory.new([], 0)
  caller = memory.add_function("caller", ["T"], [])
  other = memory.add_function("other", ["T"], [])
  call = memory.add_call(caller, other, [:parameter("T")])
  top = each(none, some(caller), some(other))
  if top is some(function) { memory.enter(memory.add_call(none, function, [:number]), []) }

  expect panics(memory, own => { own.enter(call, []) }) == (top != caller)
  expect panics(memory, own => {
    _ = own.code_for(call) catch _ {}
  }) == (top != caller)
}

test "a tail call panics unless there's a frame to replace, and its site could be entered" {
  var memory = Memory.new([], 0)
  main = memory.add_function("main", [], [])
  first = memory.add_function("first", [], [])
  second = memory.add_function("second", [], [])
  top = each(none, some(main), some(first))
  if top is some(function) { memory.enter(memory.add_call(none, function, []), []) }

  inner = memory.add_call(first, second, [])
  outer = memory.add_call(none, second, [])
  expect panics(memory, own => { own.tail_call(inner, []) }) == (top != first)
  expect panics(memory, own => { own.tail_call(outer, []) }) == (top is none)
}

test "using a word that's no code panics" {
  var memory = Memory.new([], 0)
  code = memory.code_for(memory.add_call(none, memory.add_function("f", [], []), []))
  word = each(0, code, code + 1, u64.max_value())
  expect panics(memory, own => {
    _ = own.captured_size(word) catch _ {}
  }) == (word != code)

  expect panics(memory, own => { own.enter_code(word, []) }) == (word != code)
}
