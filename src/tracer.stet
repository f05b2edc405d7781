// Finds what's live, by following references from the stack. Each reference's layout says what type
// lies at its other end. Tracing only reads the heap and the stack, so it can stop at any point.
import ./layouts { Layout, Layouts }
import ./marks { Marks }
import ./space { Address, Space, null }
import ./stack { Stack }
import ./type_table { TypeId }

// A long array is scanned this many items at a time, so that all it refers to isn't waiting at
// once.
const items_per_turn = 64

// This many runs are fetched from memory together, so that their cache misses overlap.
const runs_per_batch = 32

// A word can't be what its type says, so the program that wrote it has a bug.
pub data BadWord { place: Place, word: u64, fault: Fault }

// A place on the stack is a frame's depth and an offset in it.
pub type Place = stack(Size, Size) | heap(Address)

pub table Fault | meaning: Str {
  dangling      | "isn't the address of an object of its type"
  overlapping   | "refers to an object that overlaps another"
  no_such_case  | "isn't one of its variant's cases"
}

BadWord is Shown {
  fn text(self) -> Text {
    place = match @place {
      :stack(depth, offset) => "offset {offset} of the frame at depth {depth}"
      :heap(address) => "address {address}"
    }

    "the word {@word} at {place} {@fault.meaning}"
  }
}

type Area = stack | heap

// Values of one type that lie side by side, and haven't been scanned yet.
type Run { at: Size, item: TypeId, count: Size }

// A fault at a position in the area that's being scanned.
type FaultAt { at: Size, fault: Fault }

type Tracer { marks: Marks, stack_runs: List<Run> = [], heap_runs: List<Run> = [] }

spec fn Tracer.is_marking(self, heap: Space) -> Bool {
  @marks.is_valid() and @marks.heap_size == heap.words.size
}

pub fn trace_live(heap: Space, stack: Stack, frame_types: [TypeId], edit layouts: Layouts) -> Marks
    fails BadWord {
  claim layouts.extends(old layouts)

  var tracer = Tracer { marks: Marks.new(heap.words.size, stack.words.size) }
  for depth, frame in stack.frames {
    invariant layouts.extends(old layouts) and tracer.is_marking(heap)

    run = Run { at: frame.start, item: frame_types[depth], count: 1 }
    tracer.scan_frame(run, stack.words, heap, edit layouts) catch e {
      fail BadWord {
        place: :stack(depth, e.at - frame.start),
        word: stack.words[e.at],
        fault: e.fault,
      }
    }
  }

  tracer.scan_heap(heap, edit layouts) catch e {
    fail BadWord { place: :heap(heap.base + u64(e.at)), word: heap.words[e.at], fault: e.fault }
  }

  tracer.marks
}

inline fn Tracer.scan_frame(edit self, frame: Run, stack: [u64], heap: Space, edit layouts: Layouts)
    fails FaultAt {
  proved require @is_marking(heap)
  claim layouts.extends(old layouts)
  claim if succeeds { @is_marking(heap) }

  @stack_runs.push(frame)
  while @stack_runs.pop() is some(run) { @scan_run(run, :stack, stack, heap, edit layouts) }
}

fn Tracer.scan_heap(edit self, heap: Space, edit layouts: Layouts) fails FaultAt {
  proved require @is_marking(heap)
  claim layouts.extends(old layouts)
  claim if succeeds { @is_marking(heap) }

  var batch = List<Run>()
  while @heap_runs.pop() is some(run) {
    @scan_run(run, :heap, heap.words, heap, edit layouts)
    if @heap_runs.size < 2 { continue }

    batch.clear()
    batch.extend(@heap_runs.last_items(runs_per_batch))
    @heap_runs.truncate(@heap_runs.size - batch.size)
    for waiting in batch { heap.words.prefetch(waiting.at) }
    for waiting in batch { @scan_run(waiting, :heap, heap.words, heap, edit layouts) }
  }
}

// Follows the references in a run. `words` are those of the area that it's in.
inline fn Tracer.scan_run(
  edit self,
  run: Run,
  area: Area,
  words: [u64],
  heap: Space,
  edit layouts: Layouts,
) fails FaultAt {
  proved require @is_marking(heap)
  claim layouts.extends(old layouts)
  claim if succeeds { @is_marking(heap) }

  layout = layouts.known(run.item)
  count = min(run.count, items_per_turn)
  if count < run.count {
    @runs(area).push(Run { ..run, at: run.at + count * layout.size, count: run.count - count })
  }

  for index in 0..count {
    invariant layouts.extends(old layouts) and @is_marking(heap)

    for step_index in layout.first_step..layout.first_step + layout.step_count {
      invariant layouts.extends(old layouts) and @is_marking(heap)

      step = layouts.steps[step_index]
      at = run.at + index * layout.size + step.offset
      match step.action {
        :reference(target) => @follow(area, at, words[at], target, 1, heap, edit layouts)
        :array(item) => @follow(area, at, words[at], item, words[at + 1], heap, edit layouts)
        :in_place(item, items) => @runs(area).push(Run { at, item, count: items })
        :variant(first_case, case_count) => {
          if words[at] >= case_count { fail FaultAt { at, fault: :no_such_case } }
          held = layouts.cases[first_case + Int(words[at])]
          if layouts.known(held).step_count > 0 {
            @runs(area).push(Run { at: at + 1, item: held, count: 1 })
          }
        }
      }
    }
  }
}

// Follows the address that was found at `at`, where `count` values of the type `item` should be.
inline fn Tracer.follow(
  edit self,
  area: Area,
  at: Size,
  address: Address,
  item: TypeId,
  count: u64,
  heap: Space,
  edit layouts: Layouts,
) fails FaultAt {
  proved require @is_marking(heap)
  claim layouts.extends(old layouts)
  claim if succeeds { @is_marking(heap) }

  if address == null { return }

  layout = layouts.of(item)
  size = size_of_run(layout, count) else fail FaultAt { at, fault: :dangling }
  target = heap.position(address, size) else fail FaultAt { at, fault: :dangling }
  match area {
    :stack => @marks.add_stack_reference(at)
    :heap => @marks.add_heap_reference(at)
  }

  if size == 0 { return }
  match @marks.add_object(target, size) {
    :first => if layout is some(known) and known.step_count > 0 {
      @heap_runs.push(Run { at: target, item, count: Size(count) })
    }
    :again => {}
    :overlaps => fail FaultAt { at, fault: :overlapping }
  }
}

// Returns none if that's more than any memory has. An array's count is whatever the program wrote.
inline fn size_of_run(item: Layout?, count: u64) -> Size? {
  if count == 0 { return 0 }
  Size.of(try count.checked_mul(u64((try item).size)))
}

inline fn Tracer.runs(self, area: Area) -> edit List<Run> {
  if area == :stack { @stack_runs } else { @heap_runs }
}
