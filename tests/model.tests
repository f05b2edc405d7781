import tagless { BadWord, Type, UnresolvedRoot }
import ./audit
import ./plain
import ./world { World }

type Step = enter | enter_code | tail_call | ask | leave | overwrite | collect

fn take_step(edit world: World, step: Step) {
  match step {
    :enter => if world.memory.frame_count() < 6 { world.enter() }
    :enter_code => if world.memory.frame_count() < 6 { world.enter_code() }
    :tail_call => world.tail_call()
    :ask => world.ask()
    :leave => world.leave()
    :overwrite => world.overwrite()
    :collect => collect_both_ways(edit world)
  }
}

fn collect_both_ways(edit world: World) {
  before = world.snapshot()
  frame_types = world.frame_types()
  if frame_types.find_where(plain.has_unknown) is some(depth) {
    expect world.memory.collect() fails UnresolvedRoot { depth, .. }
    expect world.snapshot() == before
    return
  }

  expected = plain.collect(world.definitions, world.captures(), before, frame_types)
  report = world.memory.collect()
  expect world.snapshot() == expected.after
  world.collections += 1
  expect report.collections == world.collections and report.frames == frame_types.size
  expect report.header_bytes_saved_in_all() == 8 * world.objects_allocated
  expect report.header_bytes_saved() == 8 * expected.moves.size
  expect report.words_freed == before.heap.size - expected.after.heap.size
  world.follow_moves(expected.moves)
}

test "every word agrees with the plain collector's" (seed: u32, steps: List<Step>) {
  set_time_limit(120s)
  var world = World(seed)
  for step in steps { take_step(edit world, step) }
  collect_both_ways(edit world)
}

// Generated lists of steps are often short, so these runs make sure of large heaps and deep stacks.
test "long runs agree with the plain collector" {
  var world = World(u32(each(0..60)))
  calls: List<Step> = [:enter, :enter, :overwrite, :collect, :enter, :overwrite, :leave, :collect]
  closures: List<Step> = [:ask, :enter_code, :ask, :enter, :ask, :collect, :leave, :leave]
  for step in (closures + calls).repeat(3) { take_step(edit world, step) }
}

test "long runs with tail calls agree with the plain collector" {
  var world = World(u32(each(0..60)))
  loops: List<Step> = [:enter, :tail_call, :tail_call, :ask, :collect, :enter, :collect, :leave]
  closures: List<Step> = [:enter_code, :tail_call, :enter, :tail_call, :collect, :leave, :leave]
  for step in (loops + closures).repeat(3) { take_step(edit world, step) }
}

test "a damaged heap is collected, or else left as it was" (seed: u32, has_moved: Bool) {
  var world = World(seed)
  for step in [Step.ask, :enter].repeat(3) { take_step(edit world, step) }
  if has_moved { collect_both_ways(edit world) }

  size = world.memory.used()
  if size == 0 or world.frame_types().any(plain.has_unknown) { return }
  base = world.snapshot().base
  for _ in 0..1 + size / 20 {
    word = world.any_number()
    world.memory.store(base, world.rng.below(size), word)
  }

  before = world.snapshot()
  _ = world.memory.collect() catch BadWord(bad) {
    expect world.snapshot() == before
    expect bad.word == match bad.place {
      :stack(depth, offset) => world.memory.locals(depth)[offset]
      :heap(address) => world.memory.load(address, 0)
    }

    return
  }

  expect world.memory.used() <= size
  expect audit.bad_words(world.definitions, world.captures(), before, world.frame_types()) == []
  expect world.snapshot()
    == plain.collect(world.definitions, world.captures(), before, world.frame_types()).after
}

// Checks the size of a type, and the offset of each member that lies in it, down to some depth.
fn check_members(edit world: World, whole: Type, path: List<Text>, part: Type, at: Int) {
  expect world.memory.offset_of(whole, path.map(name => name[..])) == at
  expect world.memory.size_of(part) == plain.size_of(world.definitions, part)
  if path.size == 3 { return }

  match part {
    :record(fields) => {
      var next = at
      for (name, field) in fields {
        check_members(edit world, whole, path + [name], field, next)
        next += plain.size_of(world.definitions, field)
      }
    }
    :variant(cases) => for (name, held) in cases {
      check_members(edit world, whole, path + [name], held, at + 1)
    }
    :named(name, arguments) =>
      check_members(edit world, whole, path, plain.unfold(world.definitions, name, arguments), at)
    else => {}
  }
}

test "sizes and offsets agree with the plain collector's" (seed: u32) {
  var world = World(seed)
  world.enter()
  locals = world.frame_types()[0]
  if not plain.has_unknown(locals) { check_members(edit world, locals, [], locals, 0) }
}
