// Small heaps whose words and types are drawn apart, so that an object is often held at several
// types. Some of those agree, and many nearly do.
import random
import tagless { BadWord, Fault, Member, Type }
import ../src/samples { list, pair, samples }
import ./audit
import ./frames { enter_main }
import ./memories { memory_with, snapshot_of }
import ./plain { Snapshot }

const object_count = 3

// An object of this many words or more may be compared by its layouts alone.
const table_size = 17

// Each frame has one local, and there's a code for each of the captured types.
data Tangle { words: Snapshot, locals: List<Type>, captures: List<Type> }

// The small objects are all of one size, so that most references fit.
type Drawer { rng: random.Rng, object_size: Int }

fn any_tangle(seed: u32) -> Tangle {
  var rng = random.new(seed)
  object_size = 1 + rng.below(4)
  var drawer = Drawer { rng, object_size }, locals = List<Type>(), frames = List<List<u64>>()
  heap = List.filled_by(object_count * object_size, _ => drawer.any_word())
  for _ in 0..2 + drawer.rng.below(2) {
    count = drawer.any_divisor(object_size)
    locals.push(:array(drawer.any_type(object_size / count, 3)))
    frames.push([drawer.any_address(), u64(count)])
  }

  Tangle { words: Snapshot { base: 1, heap, frames }, locals, captures: drawer.any_captures() }
}

// A large object that's held at several types, each made from the last by a few small changes.
fn any_table(seed: u32) -> Tangle {
  var rng = random.new(seed)
  object_size = 1 + rng.below(4)
  var drawer = Drawer { rng, object_size }, locals = List<Type>()
  small = List.filled(object_count * object_size, u64(0))
  entries = List.filled_by(2, _ => List.filled_by(object_size, _ => drawer.any_word()))
  var item = drawer.any_type(object_size, 3)
  for _ in 0..3 {
    locals.push(:array(item))
    item = drawer.varied(item)
  }

  heap = small + entries[0].repeat(table_size - 1) + entries[1]
  frame: List<u64> = [u64(1 + small.size), table_size]
  words = Snapshot { base: 1, heap, frames: List.filled(locals.size, frame) }
  Tangle { words, locals, captures: drawer.any_captures() }
}

fn Drawer.varied(edit self, of: Type) -> Type {
  size = plain.size_of(samples(), of)
  match (@rng.below(8), of) {
    (0, _) => @any_type(size, 1)
    (1, _) => :repeat(1, of)
    (2 | 3, :reference(_)) => :reference(@any_target())
    (2 | 3, :array(_)) => :array(@any_target())
    (2 | 3, :closure) => pair(:number, :reference(@any_target()))
    (4, _) if size == 2 => :closure
    (2, :variant(cases)) => :variant(cases.first_items(1))
    (3, :variant(cases)) => :variant(cases.reversed())
    (5, :variant(cases)) => :variant(@any_names([cases[0].1, @any_type(@rng.below(size), 2)]))
    (2, :record(fields)) => :record(fields.reversed())
    (_, :repeat(count, item)) => :repeat(count, @varied(item))
    (_, :record(fields)) => :record(@any_names(fields.map(field => @varied(field.1))))
    (_, :variant(cases)) => :variant(@any_names(cases.map(case => @varied(case.1))))
    (_, :named(name, arguments)) => :named(name, arguments.map(it => @varied(it)))
    else => of
  }
}

fn Drawer.any_address(edit self) -> u64 { u64(1 + @object_size * @rng.below(object_count)) }

fn Drawer.any_word(edit self) -> u64 {
  match @rng.below(20) {
    0 => u64(@rng.below(2 * object_count * @object_size))
    1..=6 => @any_address()
    else => u64(@rng.below(2))
  }
}

fn Drawer.any_divisor(edit self, size: Int) -> Int {
  count = 1 + @rng.below(size)
  if size % count == 0 { count } else { 1 }
}

fn Drawer.any_type(edit self, size: Int, depth: Int) -> Type {
  if size == 0 or depth == 0 {
    return :repeat(size, if @rng.below(2) == 0 { :number } else { :reference(@any_target()) })
  }

  match @rng.below(6) {
    0 => {
      count = @any_divisor(size)
      :repeat(count, @any_type(size / count, depth - 1))
    }
    1 => :variant(@any_names([
      @any_type(size - 1, depth - 1),
      @any_type(@rng.below(size), depth - 1),
    ]))
    2 if size == 2 => :array(@any_target())
    3 if size == 2 => :closure
    else => {
      cut = @rng.below(size + 1)
      (first, second) = (@any_type(cut, depth - 1), @any_type(size - cut, depth - 1))
      if @rng.below(2) == 0 { pair(first, second) } else { :record(@any_names([first, second])) }
    }
  }
}

// There are few of these, so that two references often lead to the same type.
fn Drawer.any_target(edit self) -> Type {
  rest: Type = :repeat(@object_size - 1, :number)
  match @rng.below(8) {
    0 => :number
    1 => :repeat(@object_size, :reference(@any_target()))
    2 | 3 => :variant(@any_names([rest]))
    else => list(:record(@any_names([rest])))
  }
}

fn Drawer.any_captures(edit self) -> List<Type> { List.filled_by(2, _ => @any_target()) }

fn Drawer.any_names(edit self, types: [Type]) -> List<Member> {
  first = @rng.below(2)
  List.filled_by(types.size, at => ("m{first + at}", types[at]))
}

// Returns the fault that the collection stopped for.
fn collect_and_check(tangle: Tangle) -> Fault? {
  before = tangle.words
  var memory = memory_with([before.heap], before.heap.size)
  for captured in tangle.captures {
    _ = memory.code_for(memory.add_call(none, memory.add_function("body", [], [], captured), []))
  }

  for depth, local in tangle.locals { enter_main(edit memory, [local], before.frames[depth]) }

  bad_words = audit.bad_words(samples(), tangle.captures, before, tangle.locals)
  _ = memory.collect() catch BadWord(bad) {
    expect bad_words.has(bad) and snapshot_of(edit memory) == before
    return bad.fault
  }

  expect bad_words == []
  expect snapshot_of(edit memory)
    == plain.collect(samples(), tangle.captures, before, tangle.locals).after
  none
}

test "a collection stops just if there's a bad word, in either order" (seed: u32) {
  tangle = each(any_tangle(seed), any_table(seed))
  reversed = Tangle {
    ..tangle,
    words: Snapshot { ..tangle.words, frames: tangle.words.frames.reversed() },
    locals: tangle.locals.reversed(),
  }

  expect (collect_and_check(tangle) is none) == (collect_and_check(reversed) is none)
}

test "many tangles reach every outcome" {
  outcomes = List.filled_by(2000, seed => collect_and_check(any_tangle(u32(seed))))
  expect outcomes.count(outcome => outcome is none) > 200
  for fault in Fault.all { expect outcomes.count(outcome => outcome == fault) > 20 }
}

test "many tables reach every outcome of comparing types" {
  outcomes = List.filled_by(2000, seed => collect_and_check(any_table(u32(seed))))
  for wanted in [
    none,
    some(Fault.conflicting),
    some(Fault.no_such_case),
    some(Fault.no_such_code),
  ] {
    expect outcomes.count(outcome => outcome == wanted) > 100
  }
}
