// A copying collector for a simulated heap whose objects have no headers and whose words have no
// tag bits. It works out every layout from static types, including those of generic functions'
// frames.

pub module

import ./src/call_stack { CallStack }
import ./src/census { Census, Snapshot, copies_census, references_are_live }
import ./src/codes { Meaning, capture_as_described, meaning_of }
import ./src/description { Definitions }
import ./src/faults
import ./src/layouts
import ./src/offsets { Offsets }
import ./src/program { CallSite, Program, Signature }
import ./src/report
import ./src/roots
import ./src/shape { Shape }
import ./src/space { Space }
import ./src/stack { frame_arguments, frame_term, meaning_of_call }
import ./src/tables { Tables }
import ./src/term { term_of }
import ./src/tracer
import ./src/type_table { TypeId }
import ./src/well_typed { complete_is_well_typed, copy_loses_nothing, is_well_typed, loses_nothing }

pub type Type = description.Type
pub type Member = description.Member
pub type Definition = description.Definition
pub type BadDescription = description.BadDescription
pub type NoLayout = layouts.NoLayout
pub type Function = program.Function
pub type Call = program.Call
pub type Code = codes.Code
pub type Address = space.Address
pub type Report = report.Report
pub type UnresolvedRoot = roots.UnresolvedRoot
pub type WrongFrameSize = roots.WrongFrameSize
pub type UnresolvedCode = codes.UnresolvedCode
pub type BadWord = faults.BadWord
pub type Place = faults.Place
pub type Fault = faults.Fault

// The address of nothing. A reference may hold it, and so may an array of no items.
pub const null: Address = space.null

// Sizes, offsets and addresses all count words of 64 bits.
pub type Memory {
  pub readonly capacity: Size,
  heap: Space,
  // The memory of the space before this one, for the next collection to copy into.
  spare: List<u64>,
  calls: CallStack,
  program: Program,
  tables: Tables,
  offsets: Offsets,
  collections: Int = 0,
  objects_allocated: Int = 0,
}
  // The heap never outgrows its capacity.
  claim @heap.words.size <= @capacity

  // A remembered layout or code is that of the type that it was remembered for.
  claim @tables.agree()

  // A frame's remembered type is the one that would be worked out afresh.
  claim @calls.fits(@program, @tables)

  // What a code captures is its function's captured type, with the code's arguments.
  claim capture_as_described(@tables.codes.meanings, @program)

  // A code keeps its meaning, and only asking gives one out.
  claim every method except [words_at, locals] { (old self).codes().is_prefix_of(@codes()) }
  claim every method except [code_for, words_at, locals] { @codes() == (old self).codes() }

  // No object or local changes behind the program's back.
  claim every method except [allocate, store, collect, make_room, words_at, locals] {
    identical(@heap, old @heap)
  }
  claim every method except [
    enter,
    enter_code,
    tail_call,
    leave,
    collect,
    make_room,
    words_at,
    locals,
  ] { identical(@calls.stack, old @calls.stack) }

  // What has been described keeps its meaning.
  claim every method except [words_at, locals] {
    identical(@tables.types.definitions, old @tables.types.definitions)
      and @program.extends(old @program)
  }

  // The report's running totals only change where their events happen.
  claim every method except [allocate, words_at, locals] {
    @objects_allocated == old @objects_allocated
  }
  claim every method except [collect, make_room, words_at, locals] {
    @collections == old @collections
  }

pub data Full { needed: Size, free: Size }

Full is Shown {
  fn text(self) -> Text {
    "the heap has {@free.with_noun("word", "words")} free, and needs {@needed.with_commas()}"
  }
}

// The definitions may refer to each other, in any order.
pub fn Memory.new(definitions: [Definition], capacity: Size) -> Memory fails BadDescription {
  claim if succeeds { result.collections == 0 and result.objects_allocated == 0 }
  claim if succeeds { result.codes().size == 0 }

  Memory {
    capacity,
    heap: Space {},
    spare: [],
    calls: CallStack.new(),
    program: Program.new(),
    tables: Tables.new(Definitions.new(definitions)),
    offsets: Offsets.new(),
  }
}

// The locals are the function's roots. A frame lays them out as a record does its fields.
// `captured` is the type of the object that a closure of this function refers to.
pub fn Memory.add_function(
  edit self,
  name: Str,
  parameters: [Text],
  locals: [Member],
  captured: Type = :record([]),
) -> Function fails BadDescription {
  signature = Signature { name, parameters, locals, captured }
  @program.add_function(@tables.types.definitions, signature)
}

// Describes a call site. The callee's type arguments may mention the caller's type parameters. With
// no caller, the call comes from outside the program, and may be made on top of any frame.
pub fn Memory.add_call(edit self, caller: Function?, callee: Function, arguments: [Type]) -> Call
    fails BadDescription {
  @program.add_call(@tables.types.definitions, CallSite { caller, callee, arguments })
}

pub fn Memory.size_of(edit self, described: Type) -> Size fails BadDescription | NoLayout {
  // It's the size that the definitions give, whatever has been remembered.
  claim if succeeds {
    any shape: Shape {
      shape.term == term_of(described, [], [])
        and shape.follows(@tables.types.definitions)
        and result == shape.size()
    }
  }

  id = @id_of(described)
  @tables.layouts.size_of(id, edit @tables.types)
}

// Follows the names of fields and cases, as in ["sphere", "center", "x"], but never a reference.
pub fn Memory.offset_of(edit self, described: Type, path: [Str]) -> Size
    fails BadDescription | NoLayout {
  id = @id_of(described)
  @offsets.find(id, path, edit @tables)
}

fn Memory.id_of(edit self, described: Type) -> TypeId fails BadDescription {
  @tables.types.definitions.check(described, [])
  @tables.types.substitute(described, [], [])
}

pub fn Memory.used(self) -> Size { @heap.words.size }

pub fn Memory.free(self) -> Size { @capacity - @used() }

// Stores a value, and returns its address. This never collects, since that would move what the
// value refers to, so call `make_room` first.
pub fn Memory.allocate(edit self, value: [u64]) -> Address fails Full {
  claim fails == (value.size > (old self).free())
  claim if fails { identical(self, old self) }
  claim if succeeds {
    @objects_allocated == old @objects_allocated + Int(value.size > 0)
  }

  // The heap gains the value's words and no others, and its other objects stay as they were.
  claim if succeeds {
    @heap.words == old @heap.words + value and @heap.base == old @heap.base
  }

  claim if succeeds {
    result != null and @has(result, value.size) and @words_at(result, value.size) == value
  }

  if value.size > @free() { fail Full { needed: value.size, free: @free() } }
  address = @heap.end()
  @heap.words.extend(value)
  if value.size > 0 { @objects_allocated += 1 }
  address
}

// Whether the heap has this many words at this address. Null has no words, like any empty array.
pub fn Memory.has(self, address: Address, size: Size) -> Bool {
  if address == null { size == 0 } else { @heap.position(address, size) is not none }
}

// Lends the words at an address, to be read or changed.
pub fn Memory.words_at(self, address: Address, size: Size) -> edit [u64] {
  require @has(address, size)

  at = if address == null { 0 } else { Int(address - @heap.base) }
  @heap.words[at..at + size]
}

pub fn Memory.load(self, object: Address, offset: Size) -> u64 {
  require @has(object, offset + 1)

  @words_at(object, offset + 1)[offset]
}

pub fn Memory.store(edit self, object: Address, offset: Size, word: u64) {
  require @has(object, offset + 1)
  claim @load(object, offset) == word
  claim @used() == (old self).used() and @heap.base == old @heap.base
  claim every at, before in old @heap.words {
    @heap.base + at == object + offset or @heap.words[at] == before
  }

  @words_at(object, offset + 1)[offset] = word
}

pub fn Memory.frame_count(self) -> Size { @calls.stack.frames.size }

// Whether the newest frame is that of the call's caller, if it has one.
pub fn Memory.can_enter(self, call: Call) -> Bool {
  claim result
    == if @program.site(call).caller is some(caller) {
      @calls.stack.frames.last() is some(newest)
        and newest.entry.function(@program, @codes()) == caller
    } else {
      true
    }

  caller = @program.site(call).caller else return true
  @frame_count() > 0
    and @calls.stack.function_at(@frame_count() - 1, @program, @tables.codes) == caller
}

// Pushes a frame with these words as its locals, and returns its depth, which is 0 for the oldest.
// Zeros are a safe start for a local of any type.
pub fn Memory.enter(edit self, call: Call, locals: [u64]) -> ignorable Size {
  require @can_enter(call)
  claim result == (old self).frame_count() and @frame_count() == result + 1
  claim @locals(result) == locals and @calls.stack.frames[result].entry == :call(call)
  claim @keeps_oldest_frames(old self, result)

  @calls.enter(:call(call), locals)
  @frame_count() - 1
}

// The same, for a call of a closure. The frame has the code's function and type arguments, whatever
// lies below it.
pub fn Memory.enter_code(edit self, code: Code, locals: [u64]) -> ignorable Size {
  require @function_of(code) is not none
  claim result == (old self).frame_count() and @frame_count() == result + 1
  claim @locals(result) == locals and @calls.stack.frames[result].entry == :code(code)
  claim @keeps_oldest_frames(old self, result)

  @calls.enter(:code(code), locals)
  @frame_count() - 1
}

// Makes a call whose frame takes the place of the newest, and returns its depth. The callee has the
// type arguments that `enter` would give it. This never collects.
pub fn Memory.tail_call(edit self, call: Call, locals: [u64]) -> ignorable Size {
  spec wanted = meaning_of_call(call, old @program, (old self).codes(), old @calls.stack.frames)

  require @frame_count() > 0, @can_enter(call)
  claim @frame_count() == (old self).frame_count() and result == @frame_count() - 1
  claim @locals(result) == locals
  claim @keeps_oldest_frames(old self, result)

  // The frame is the callee's, with the arguments that it would have had on top of the old one.
  claim wanted is some(meaning)
    and @calls.stack.frames[result].entry.function(@program, @codes()) == meaning.target.function
    and frame_arguments(@program, @codes(), @calls.stack.frames, result) == meaning.target.arguments

  @calls.tail_call(call, locals, @program, edit @tables)
  @frame_count() - 1
}

pub fn Memory.leave(edit self) {
  require @frame_count() > 0
  claim @frame_count() == (old self).frame_count() - 1
  claim @keeps_oldest_frames(old self, @frame_count())

  @calls.leave()
}

// The oldest `count` frames have the same entries and locals as in the earlier memory.
spec fn Memory.keeps_oldest_frames(self, earlier: Memory, count: Size) -> Bool {
  count <= @frame_count() and count <= earlier.frame_count() and every depth in 0..count {
    @locals(depth) == earlier.locals(depth)
      and @calls.stack.frames[depth] == earlier.calls.stack.frames[depth]
  }
}

// Returns the word that stands for the call's callee, with the type arguments that the call would
// give it now. The same function with the same arguments always has the same code.
pub fn Memory.code_for(edit self, call: Call) -> Code fails UnresolvedCode {
  spec given = (old self).codes()
  spec wanted = meaning_of_call(call, old @program, given, old @calls.stack.frames)

  require @can_enter(call)
  claim wanted is some(meaning) and fails == not meaning.is_resolved()
  claim if fails { @codes() == given }

  // The code is the next one, unless it has been given out before.
  claim if succeeds and wanted is some(meaning) {
    meaning_of(result, @codes()) == meaning
      and @codes() == if given.has(meaning) { given } else { given + [meaning] }
  }

  callee = @calls.callee(call, @program, edit @tables)
  @tables.codes.code_for(callee, @program, edit @tables.types)
}

// What each code stands for, from the first.
spec fn Memory.codes(self) -> [Meaning] { @tables.codes.meanings }

// Returns none if the word is no code.
pub fn Memory.function_of(self, word: u64) -> Function? {
  claim result == meaning_of(word, @codes())?.target.function

  @tables.codes.get(word)?.instance.function
}

// The size of the object that a closure with this code refers to.
pub fn Memory.captured_size(edit self, code: Code) -> Size fails NoLayout {
  require @function_of(code) is not none
  claim if succeeds {
    any shape: Shape {
      meaning_of(code, @codes())?.captured == shape.term
        and shape.follows(@tables.types.definitions)
        and result == shape.size()
    }
  }

  captured = @tables.codes.get(code)?.captured else panic("it has a function")
  @tables.layouts.size_of(captured, edit @tables.types)
}

// Lends a frame's words, to be read or changed.
pub fn Memory.locals(self, depth: Size) -> edit [u64] {
  require depth < @frame_count()

  @calls.locals(depth)
}

// Copies whatever the stack leads to into a new space, and drops the rest. Every word moves, so
// read the addresses that you need from the locals again.
pub fn Memory.collect(edit self) -> ignorable Report
    fails UnresolvedRoot | WrongFrameSize | BadWord {
  claim if succeeds { @is_collection_of(old self, result) }
  claim if fails { @has_moved_nothing_since(old self) }

  // A bad word is reported where it is.
  claim if fails BadWord(bad) { faults.word_at(bad.place, @heap, @calls.stack) == bad.word }

  // A conflict is only reported if there is one.
  claim if fails BadWord(bad) and bad.fault == :conflicting { @is_ill_typed() }

  // A code that has been given out is never reported as no code.
  claim if fails BadWord(bad) and bad.fault == :no_such_code { @function_of(bad.word) is none }

  // An unresolved root stops it, and a root is only reported if it's unresolved.
  claim if succeeds {
    every depth in 0..@frame_count() {
      frame_term(@program, @codes(), @calls.stack.frames, depth) is some(term)
        and term.is_resolved()
    }
  }

  claim if fails UnresolvedRoot(root) {
    frame_term(@program, @codes(), @calls.stack.frames, root.depth) is some(term)
      and not term.is_resolved()
  }

  // A collection that stops isn't counted.
  claim @collections == old @collections + Int(succeeds)

  // No word's address from before is still in the heap.
  claim if succeeds {
    every address: Address { not ((old self).has(address, 1) and @has(address, 1)) }
  }

  frame_types = roots.frame_types(edit @calls, @program, edit @tables)
  prove @has_snapshot(tracer.snapshot(@heap, @calls.stack, frame_types, @tables))
  traced = tracer.trace_live(@heap, @calls.stack, frame_types, edit @tables)
  proof references_are_live(traced.census)
  spec (marks, census) = (traced.marks, traced.census)
  objects_copied = traced.marks.objects
  survivors = traced.marks.evacuate(@heap, edit @calls.words(), @spare.take())
  proof copies_census(census, marks, survivors, @calls.stack.words)
  @spare = replace(edit @heap, survivors).words
  @collections += 1
  proof complete_is_well_typed(census)
  proof copy_loses_nothing(census, @heap, @calls.stack.words)
  Report {
    frames: @frame_count(),
    objects_copied,
    words_copied: @used(),
    words_freed: @spare.size - @used(),
    collections: @collections,
    objects_allocated: @objects_allocated,
    layouts_remembered: @tables.layouts.count,
  }
}

// The snapshot is of this memory, with the frames' types worked out afresh. Nothing here depends on
// an id or a layout that was remembered.
spec fn Memory.has_snapshot(self, snapshot: Snapshot) -> Bool {
  identical(snapshot.definitions, @tables.types.definitions)
    and snapshot.codes == @codes()
    and snapshot.heap == @heap
    and snapshot.stack == @calls.stack.words
    and snapshot.frames.size == @calls.stack.frames.size
    and every depth, frame in snapshot.frames {
      frame.at == @calls.stack.frames[depth].start
        and frame.count == 1
        and @calls.stack.has_shape(depth, frame.shape, @program, @codes(), snapshot.definitions)
    }
}

spec fn Memory.is_ill_typed(self) -> Bool {
  any snapshot: Snapshot { @has_snapshot(snapshot) and not is_well_typed(snapshot) }
}

spec fn Memory.has_moved_nothing_since(self, earlier: Memory) -> Bool {
  identical(@heap, earlier.heap) and identical(@calls.stack, earlier.calls.stack)
}

// This memory is what comes of collecting the earlier one, and the report is true of that.
spec fn Memory.is_collection_of(self, earlier: Memory, made: Report) -> Bool {
  opaque
  (any census: Census {
    @is_copy_of(earlier, census) and made.objects_copied == census.objects.size
  })
    and made.words_copied == @used()
    and made.words_copied + made.words_freed == earlier.used()
    and made.collections == @collections
    and made.objects_allocated == @objects_allocated
    and made.frames == @frame_count()
    and made.layouts_remembered == @tables.layouts.count
}

// The census lists what the earlier memory's frames lead to and nothing else. Each of those objects
// has been copied once, and no number has changed. A census takes each object at one of its types,
// but the heap was well typed, so all that could be reached reads the same at any of them.
spec fn Memory.is_copy_of(self, earlier: Memory, census: Census) -> Bool {
  opaque
  earlier.has_snapshot(census.before)
    and census.is_complete()
    and census.is_copied_to(@heap, @calls.stack.words)
    and @calls.stack.frames == earlier.calls.stack.frames
    and is_well_typed(census.before)
    and loses_nothing(census, @heap, @calls.stack.words)
}

// Collects if fewer than `size` words are free, and then returns the report. Call this before you
// read the addresses that are to go in new objects, since it may change them. If it fails
// with Full, it has collected.
pub fn Memory.make_room(edit self, size: Size) -> ignorable Report?
    fails Full | UnresolvedRoot | WrongFrameSize | BadWord {
  claim if succeeds { @free() >= size }
  claim if succeeds and result is some(made) { @is_collection_of(old self, made) }

  // It's only full if a collection left too little room.
  claim if fails Full(_) {
    any made: Report { @is_collection_of(old self, made) }
  }

  claim if fails Full(full) {
    full.needed == size and full.free == @free() and @free() < size
  }

  claim if succeeds and result is none { (old self).free() >= size }

  claim if fails and not fails Full(_) { @has_moved_nothing_since(old self) }
  claim if fails BadWord(bad) and bad.fault == :conflicting { @is_ill_typed() }
  claim @collections == old @collections + Int(fails Full(_) or (succeeds and result is not none))
  claim if (old self).free() >= size { succeeds and result is none and identical(self, old self) }

  if @free() >= size { return none }
  collected = @collect()
  if @free() < size { fail Full { needed: size, free: @free() } }
  collected
}
