// Collects large heaps of awkward shapes, checks what survives, and prints how long each took.
import random
import tagless { Definition, Memory, Type, null }
import ../tests/frames { hold }
import ./support/timing { is_quick, time_collections, time_of }

const size = 2_000_000
const vec3: Type = :repeat(3, :number)

fn t() -> Type { :parameter("T") }
fn list(item: Type) -> Type { :reference(:named("Cell", [item])) }
fn tree() -> Type { :reference(:named("Tree", [])) }

fn new_memory() -> Memory {
  cell: Type = :record([("head", t()), ("tail", list(t()))])
  branch: Type = :repeat(2, tree())
  definitions = [
    Definition { name: "Cell", parameters: ["T"], body: cell },
    Definition { name: "Tree", body: :variant([("leaf", vec3), ("branch", branch)]) },
  ]

  Memory.new(definitions, 1 << 30)
}

fn long_list() {
  var memory = new_memory(), head = null
  for index in 0..size {
    _ = memory.allocate([head, head, head])
    head = memory.allocate([u64(index), head, head, head])
  }

  hold(edit memory, list(vec3), [head])
  time_collections("a list of 2 million vectors", edit memory, size, 4 * size)

  head = memory.locals(0)[0]
  for index in reverse 0..size {
    if memory.load(head, 0) != u64(index) { panic("the list has changed") }
    head = memory.load(head, 3)
  }
}

fn shuffled_vectors() {
  var memory = new_memory(), rng = random.new(1)
  var vectors = List.filled_by(size, index => memory.allocate([u64(index); 3]))
  rng.shuffle(edit vectors)
  hold(edit memory, :array(:reference(vec3)), [memory.allocate(vectors), size])
  time_collections("2 million boxed vectors, shuffled", edit memory, size + 1, 4 * size)
}

// Each object has one type, but its neighbors have another, and it's reached twice.
fn shuffled_mixture() {
  var memory = new_memory(), rng = random.new(3)
  objects = List.filled_by(size, _ => memory.allocate([1, 2, 3]))
  for parity, item in [vec3, Type.record([("color", vec3)])] {
    var half = List.filled_by(size / 2, index => objects[2 * index + parity]).repeat(2)
    rng.shuffle(edit half)
    hold(edit memory, :array(:reference(item)), [memory.allocate(half), size])
  }

  time_collections("2 million shared, mixed and shuffled", edit memory, size + 2, 5 * size)
}

fn shuffled_tree() {
  var memory = new_memory(), rng = random.new(2)
  var nodes = List.filled_by(size - 1, _ => memory.allocate([0; 4]))
  rng.shuffle(edit nodes)
  for index in 0..nodes.size / 2 {
    memory.words_at(nodes[index], 3).copy_from([1, nodes[2 * index + 1], nodes[2 * index + 2]])
  }

  hold(edit memory, tree(), [nodes[0]])
  time_collections(
    "a tree of 2 million variants, shuffled",
    edit memory,
    nodes.size,
    4 * nodes.size,
  )
}

fn shared_mesh() {
  var memory = new_memory()
  mesh = memory.allocate(List.filled(3 * size, u64(1)))
  users = memory.allocate([mesh, size].repeat(size))
  hold(edit memory, :array(:array(vec3)), [users, size])
  time_collections("2 million references to one large array", edit memory, 2, 5 * size)
}

fn cells_at_two_types() {
  var memory = new_memory()
  cells = List.filled_by(size, _ => memory.allocate([null, null]))
  hold(edit memory, :array(list(:number)), [memory.allocate(cells), size])
  hold(edit memory, :array(list(tree())), [memory.allocate(cells), size])
  time_collections("2 million cells, each at two types", edit memory, size + 2, 4 * size)
}

// With `argument` as T, this is plain recursion. With more, each frame has a type of its own.
fn deep_stack(name: Str, depth: Int, argument: Type) {
  var memory = new_memory()
  walk = memory.add_function("walk", ["T"], [("items", list(t()))])
  again = memory.add_call(walk, walk, [argument])
  memory.enter(memory.add_call(none, walk, [:number]), [null])
  for _ in 1..depth { memory.enter(again, [memory.allocate([0, null])]) }
  time_collections(name, edit memory, depth - 1, 2 * (depth - 1))
}

// Each closure has captured the one before it, at one of two types.
fn closure_chain() {
  var memory = new_memory(), closure: List<u64> = [0, null]
  link = memory.add_function("link", ["T"], [], :record([("value", t()), ("next", :closure)]))
  codes =
    [Type.number, :reference(vec3)].map(it => memory.code_for(memory.add_call(none, link, [it])))
  shared = memory.allocate([1, 2, 3])
  for index in 0..size {
    closure = [codes[index % 2], memory.allocate([shared] + closure)]
  }

  hold(edit memory, :closure, closure)
  time_collections("a chain of 2 million closures", edit memory, size + 1, 3 * size + 3)
}

// Each frame has a type of its own, and holds a closure that has captured that type.
fn closure_in_each_frame() -> Duration {
  var memory = new_memory()
  depth = 100_000
  body = memory.add_function("body", ["T"], [], :record([("value", t()), ("count", :number)]))
  nest = memory.add_function("nest", ["T"], [("held", :closure)])
  first = memory.add_call(none, nest, [:number])
  again = memory.add_call(nest, nest, [:reference(t())])
  site = memory.add_call(nest, body, [t()])

  time_in_all("the same, with asking for the codes", () => {
    for level in 0..depth {
      memory.enter(if level == 0 { first } else { again }, [0, null])
      closure = [memory.code_for(site), memory.allocate([0, 0])]
      if closure[0] != u64(level + 1) { panic("the wrong code was given out") }
      memory.locals(level).copy_from(closure)
    }

    time_collections("100,000 frames, each with a new closure", edit memory, depth, 2 * depth)

    // Leaving a frame mustn't make those below it be worked out again.
    for level in reverse 0..depth {
      if memory.code_for(site) != u64(level + 1) { panic("a code has changed") }
      memory.leave()
    }
  })
}

// Each turn drops the last one's vector, so the loop runs in one frame and 60 words.
fn long_loop() -> Duration {
  var memory = Memory.new([], 60)
  second = memory.add_function("second", [], [("count", :number), ("vector", :reference(vec3))])
  again = memory.add_call(second, second, [])
  memory.enter(memory.add_call(none, second, []), [0, null])

  time_in_all("a loop of a million tail calls", () => {
    for n in u64(1)..=1_000_000 {
      memory.make_room(3)
      memory.tail_call(again, [n, memory.allocate([n, n, n])])
      if memory.frame_count() != 1 { panic("the loop has taken another frame") }
    }

    memory.collect()
    if memory.words_at(memory.locals(0)[1], memory.used()) != [1_000_000; 3] {
      panic("the loop has kept the wrong words")
    }

    if memory.code_for(again) != 1 { panic("a tail call has used up a code") }
  })
}

// Each turn has a type of its own, and mustn't cost the stack's depth or the turns before it.
fn nesting_loop_on_deep_stack() -> Duration {
  var memory = new_memory()
  count = 100_000
  walk = memory.add_function("walk", ["T"], [("items", list(t()))])
  same = memory.add_call(walk, walk, [t()])
  deeper = memory.add_call(walk, walk, [list(t())])
  memory.enter(memory.add_call(none, walk, [:number]), [null])
  for _ in 1..count { memory.enter(same, [null]) }

  // Each cell's head is the cell before it, so the last turn's type has to lead to them all.
  time_in_all("the same, with making the calls", () => {
    for _ in 0..count {
      memory.tail_call(deeper, [memory.allocate([memory.locals(count - 1)[0], null])])
    }

    time_collections("100,000 tail calls, each of a new type", edit memory, count, 2 * count)
  })
}

fn time_in_all<E>(name: Str, work: fn() fails E) -> Duration {
  time = time_of(work)
  Console.print("{name.pad_end(40)} in all {time.ms()} ms")
  time
}

fn main() -> u8 {
  long_list()
  shuffled_vectors()
  shuffled_mixture()
  shuffled_tree()
  shared_mesh()
  cells_at_two_types()
  deep_stack("2 million generic frames", size, t())
  deep_stack("100,000 frames, each of a new type", 100_000, list(t()))
  closure_chain()

  results = [
    is_quick("a closure in each frame", 10s, () => closure_in_each_frame(), tries: 1),
    is_quick("a long loop", 3s, () => long_loop(), tries: 1),
    is_quick("a loop that nests its type", 10s, () => nesting_loop_on_deep_stack(), tries: 1),
  ]

  if results.has(false) { 1 } else { 0 }
}
