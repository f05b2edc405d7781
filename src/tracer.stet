// Finds what's live, by following references from the stack. Each reference's layout says what type
// lies at its other end. Tracing only reads the heap and the stack, so it can stop at any point.
part proofs/tracer

import ./agreement { Agreement, still_describes }
import ./census { Census, Snapshot, reaches_from_frame, reaches_further, references_in }
import ./codes { meaning_of }
import ./extent { Extent }
import ./faults { BadWord, FaultAt, word_at }
import ./known { Known, layout_is_kept }
import ./layouts { Action, Layout }
import ./marks { Marks }
import ./pieces {
  each_is_empty, first_piece, one_value, pieces_cover, pieces_of, references_in_pieces,
}
import ./shape { Reference, Shape, Span, Words, splits_items }
import ./space { Address, Area, Space, null }
import ./stack { Stack }
import ./tables { Tables }
import ./term { Term }
import ./type_table { TypeId }
import ./view { View }
import ./well_typed { is_well_typed }

// A long array is scanned this many items at a time, so that all it refers to isn't waiting at
// once.
const items_per_turn = 64

// This many views are fetched from memory together, so that their cache misses overlap.
const views_per_batch = 32

type Tracer {
  marks: Marks,
  agreement: Agreement,

  // These are waiting to be scanned.
  stack_views: List<View> = [],
  heap_views: List<View> = [],

  // What has been found so far, and the references that are being scanned, in order.
  census: ProofOnly<Census>,
  in_hand: ProofOnly<List<Reference>>,
}

// The marks, and what they stand for.
pub data Traced { marks: Marks, census: ProofOnly<Census> }

pub spec fn snapshot(heap: Space, stack: Stack, frame_types: [TypeId], tables: Tables) -> Snapshot {
  frames = range_list(0, frame_types.size).map(depth => Span {
    at: stack.frames.get(depth)?.start else 0,
    shape: tables.known().shape(frame_types[depth]),
  })

  Snapshot {
    definitions: tables.types.definitions,
    codes: tables.codes.meanings,
    heap,
    stack: stack.words,
    frames,
  }
}

pub fn trace_live(heap: Space, stack: Stack, frame_types: [TypeId], edit tables: Tables) -> Traced
    fails BadWord {
  spec before = snapshot(heap, stack, frame_types, old tables)
  spec coded = before.words(:stack)

  proved require tables.agree(),
    frame_types.size == stack.frames.size,
    every id in frame_types { tables.layouts.shapes.has(id) }
  claim tables.grew_from(old tables)
  claim if succeeds {
    identical(result.census.before, before) and result.census.is_complete()
  }

  claim if succeeds {
    result.marks.is_valid()
      and result.marks.heap_size == heap.words.size
      and result.marks.extents == result.census.extents()
  }

  claim if succeeds {
    result.census.are_references(:stack, result.marks.on_stack)
      and result.census.are_references(:heap, result.marks.in_heap)
  }

  claim if fails BadWord(bad) { word_at(bad.place, heap, stack) == bad.word }
  claim if fails BadWord(bad) and bad.fault == :conflicting { not is_well_typed(before) }
  claim if fails BadWord(bad) and bad.fault == :no_such_code {
    meaning_of(bad.word, before.codes) is none
  }

  var tracer = Tracer {
    marks: Marks.new(heap.words.size, stack.words.size),
    agreement: Agreement.new(heap.words.size),
    census: proof_only(Census { before }),
    in_hand: proof_only(references_in(before.frames, coded)),
  }

  prove tracer.is_sound(:stack, tables.known())
  for depth, frame in stack.frames {
    invariant tables.grew_from(old tables) and tracer.is_sound(:stack, tables.known())
    invariant tracer.in_hand == references_in(before.frames[depth..], coded)

    view = View { at: frame.start, item: frame_types[depth], count: 1 }
    prove tracer.in_hand
      == view.span(tables.known()).references(coded)
        + references_in(before.frames[depth + 1..], coded)
    tracer.scan_frame(view, stack.words, heap, edit tables) catch e {
      if e.area == :heap { fail e.in_heap(heap) }
      fail BadWord {
        place: :stack(depth, e.at - frame.start),
        word: stack.words[e.at],
        fault: e.fault,
      }
    }
  }

  proof turns_to_heap(tracer, tables.known())
  tracer.scan_heap(heap, edit tables) catch e { fail e.in_heap(heap) }

  proof is_finished(tracer, tables.known())
  Traced { marks: tracer.marks, census: tracer.census }
}

inline fn Tracer.scan_frame(edit self, frame: View, stack: [u64], heap: Space, edit tables: Tables)
    fails FaultAt {
  spec coded = (old self).words(:stack)
  spec references = frame.span((old tables).known()).references(coded)

  proved require @is_scanning(:stack, stack, heap, tables), @holds(frame, coded, tables)
  claim tables.grew_from(old tables)
  claim if fails FaultAt(e) { is_fair(e, old @census.before, :stack) }
  claim if succeeds {
    @is_sound(:stack, tables.known())
      and @has_handled(old self, :stack, references)
      and @stack_views.size == 0
  }

  @put_off(:stack, frame, tables)
  while @take_view(:stack, tables) is some(view) {
    invariant tables.grew_from(old tables)
      and @is_sound(:stack, tables.known())
      and @has_handled(old self, :stack, references)

    @scan_view(view, :stack, stack, heap, edit tables)
  }
}

fn Tracer.scan_heap(edit self, heap: Space, edit tables: Tables) fails FaultAt {
  proved require @is_scanning(:heap, heap.words, heap, tables)
  claim tables.grew_from(old tables)
  claim if fails FaultAt(e) { is_fair(e, old @census.before, :heap) }
  claim if succeeds {
    @is_sound(:heap, tables.known()) and @has_handled(old self, :heap, []) and @heap_views.size == 0
  }

  var batch = List<View>()
  while @take_view(:heap, tables) is some(view) {
    invariant tables.grew_from(old tables)
      and @is_sound(:heap, tables.known())
      and @has_handled(old self, :heap, [])

    @scan_view(view, :heap, heap.words, heap, edit tables)
    if @heap_views.size < 2 { continue }

    @take_batch(edit batch, tables)
    for waiting in batch { heap.words.prefetch(waiting.at) }
    @scan_batch(batch, heap, edit tables)
  }
}

inline fn Tracer.scan_batch(edit self, batch: [View], heap: Space, edit tables: Tables)
    fails FaultAt {
  spec coded = (old self).words(:heap)
  spec known = (old tables).known()

  proved require @is_scanning(:heap, heap.words, heap, tables), are_laid_out(batch, tables.known())
  proved require references_in_views(batch, coded, known).is_prefix_of(@in_hand)
  claim tables.grew_from(old tables)
  claim if fails FaultAt(e) { is_fair(e, old @census.before, :heap) }
  claim if succeeds {
    @is_sound(:heap, tables.known())
      and @has_handled(old self, :heap, references_in_views(batch, coded, known))
  }

  spec rest = @in_hand[references_in_views(batch, coded, known).size..]
  for done, view in batch {
    invariant tables.grew_from(old tables)
      and @is_sound(:heap, tables.known())
      and @continues(old self, :heap)
    invariant @in_hand == references_in_views(batch[done..], coded, known) + rest

    @scan_view(view, :heap, heap.words, heap, edit tables)
  }
}

// Follows the references in a view. `words` are those of the area that it's in.
inline fn Tracer.scan_view(
  edit self,
  view: View,
  area: Area,
  words: [u64],
  heap: Space,
  edit tables: Tables,
) fails FaultAt {
  spec coded = (old self).words(area)
  spec known = (old tables).known()
  spec shape = known.shape(view.item)

  proved require @is_scanning(area, words, heap, tables), @holds(view, coded, tables)
  claim tables.grew_from(old tables)
  claim if fails FaultAt(e) { is_fair(e, old @census.before, area) }
  claim if succeeds {
    @is_sound(area, tables.known())
      and @has_handled(old self, area, view.span(known).references(coded))
  }

  spec rest = @in_hand[view.span(known).references(coded).size..]
  layout = tables.layouts.get_or_panic(view.item)
  count = min(view.count, items_per_turn)
  if count < view.count {
    later = View { ..view, at: view.at + count * layout.size, count: view.count - count }
    spec now = shape.references_in_each(count, coded, view.at)
    proof splits_items(shape, count, view.count, coded, view.at)
    @in_hand = proof_only(later.span(known).references(coded) + now + rest)
    proof moves_pending(old self, self, area, tables.known())
    @put_off(area, later, tables)
  }

  for index in 0..count {
    invariant tables.grew_from(old tables)
      and @is_sound(area, tables.known())
      and @continues(old self, area)
    invariant @in_hand
      == shape.references_in_each(count - index, coded, view.at + index * layout.size) + rest

    at = view.at + index * layout.size
    proof splits_items(shape, 1, count - index, coded, at)
    proof layout_is_kept(known, tables.known(), layout, shape)
    prove @in_hand
      == shape.references(coded, at)
        + shape.references_in_each(count - index - 1, coded, at + layout.size)
        + rest
    @scan_value(layout, proof_only(shape), at, area, words, heap, edit tables)
  }
}

// Takes each of a layout's steps, for the value at `at`.
inline fn Tracer.scan_value(
  edit self,
  layout: Layout,
  shape: ProofOnly<Shape>,
  at: Size,
  area: Area,
  words: [u64],
  heap: Space,
  edit tables: Tables,
) fails FaultAt {
  spec coded = (old self).words(area)

  proved require @is_scanning(area, words, heap, tables), tables.known().is_layout(layout, shape)
  proved require shape.references(coded, at).is_prefix_of(@in_hand)
  claim tables.grew_from(old tables)
  claim if fails FaultAt(e) { is_fair(e, old @census.before, area) }
  claim if succeeds {
    @is_sound(area, tables.known()) and @has_handled(old self, area, shape.references(coded, at))
  }

  spec rest = @in_hand[shape.references(coded, at).size..]
  spec pieces = pieces_of(shape)
  proof pieces_cover(shape, coded, at)
  for index in 0..layout.step_count {
    invariant tables.grew_from(old tables)
      and @is_sound(area, tables.known())
      and @continues(old self, area)
    invariant @in_hand == references_in_pieces(pieces[index..], coded, at) + rest

    step = tables.layouts.steps[layout.first_step + index]
    spec piece = Span { ..pieces[index], at: at + step.offset }
    proof layout_is_kept((old tables).known(), tables.known(), layout, shape)
    proof first_piece(pieces[index..], coded, at)
    prove tables.known().is_step(step, pieces[index])
    @take_step(step.action, proof_only(piece), at + step.offset, area, words, heap, edit tables)
  }
}

inline fn Tracer.take_step(
  edit self,
  action: Action,
  piece: ProofOnly<Span>,
  at: Size,
  area: Area,
  words: [u64],
  heap: Space,
  edit tables: Tables,
) fails FaultAt {
  spec coded = (old self).words(area)

  proved require @is_scanning(area, words, heap, tables),
    piece.at == at,
    tables.known().is_action(action, piece.shape, piece.count)
  proved require piece.references(coded).is_prefix_of(@in_hand)
  claim tables.grew_from(old tables)
  claim if fails FaultAt(e) { is_fair(e, old @census.before, area) }
  claim if succeeds {
    @is_sound(area, tables.known()) and @has_handled(old self, area, piece.references(coded))
  }

  match action {
    :reference(target) => @follow(area, at, words[at], target, 1, heap, edit tables)
    :array(item) => @follow(area, at, words[at], item, words[at + 1], heap, edit tables)
    :closure => if words[at + 1] != null {
      captured = tables.codes.get(words[at])?.captured
        else fail FaultAt { area, at, fault: :no_such_code }
      @follow(area, at + 1, words[at + 1], captured, 1, heap, edit tables)
    }
    :in_place(item, count) => @put_off(area, View { at, item, count }, tables)
    :variant(first_case, case_count) => {
      if words[at] >= case_count { fail FaultAt { area, at, fault: :no_such_case } }
      held = tables.layouts.cases[first_case + Int(words[at])]
      proof one_value(tables.known().shape(held), coded, at + 1)
      proof pieces_cover(tables.known().shape(held), coded, at + 1)
      if tables.layouts.get_or_panic(held).step_count > 0 {
        @put_off(area, View { at: at + 1, item: held, count: 1 }, tables)
      }
    }
  }
}

// Follows the address that was found at `at`, where `count` values of the type `item` should be.
inline fn Tracer.follow(
  edit self,
  area: Area,
  at: Size,
  address: Address,
  item: TypeId,
  count: u64,
  heap: Space,
  edit tables: Tables,
) fails FaultAt {
  spec reference = Reference {
    at,
    item: (old tables).types.terms.get(item) else Term { form: :unknown },
    count,
  }

  proved require tables.agree(),
    @is_sound(area, tables.known()),
    heap == @census.before.heap,
    tables.codes.meanings == @census.before.codes,
    @words(area).get(at) == address
  proved require item < tables.types.terms.size,
    address == null or [reference].is_prefix_of(@in_hand)
  claim tables.grew_from(old tables)
  claim if fails FaultAt(e) { is_fair(e, old @census.before, area) }
  claim if succeeds {
    @is_sound(area, tables.known())
      and @has_handled(old self, area, if address == null { [] } else { [reference] })
  }

  if address == null { return }

  size = size_of_values(item, count, edit tables) else fail FaultAt { area, at, fault: :dangling }
  target = heap.position(address, size) else fail FaultAt { area, at, fault: :dangling }

  spec object = Span { at: target, shape: tables.known().shape(item), count }
  proof stays_sound(self, area, (old tables).known(), tables.known())
  prove count == 0 or (@census.before.leads_to(area, reference, object) and object.size() == size)

  // Marking the reference after its object makes a shuffled heap take a fifth longer.
  @mark_reference(area, at, tables)

  // An object of no words has nothing to mark, compare or scan.
  if size > 0 {
    @keep(area, at, View { at: target, item, count: Size(count) }, size, heap, tables)
  }

  @finish_reference(area, tables)
}

// Returns none if that's more than any memory has. An array's count is whatever the program wrote.
inline fn size_of_values(item: TypeId, count: u64, edit tables: Tables) -> Size? {
  proved require tables.agree()
  claim tables.grew_from(old tables)
  claim if result is some(size) {
    if count == 0 {
      size == 0
    } else {
      tables.known().layout(item) is some(layout)
        and tables.known().has_layout(item, layout)
        and size == count * tables.known().shape(item).size()
    }
  }

  // An empty array needs no layout, and one that's too large would be tried afresh each time.
  if count == 0 { return 0 }
  layout = try tables.layouts.get_or_work_out(item, edit tables.types)
  Size.of(try count.checked_mul(u64(layout.size)))
}

// Keeps the object that the reference at `at` leads to. If it's kept already, its types have to
// agree.
inline fn Tracer.keep(
  edit self,
  area: Area,
  at: Size,
  object: View,
  size: Size,
  heap: Space,
  tables: Tables,
) fails FaultAt {
  spec known = tables.known()
  spec span = object.span(known)

  proved require tables.agree(),
    @is_sound(area, known),
    tables.with_codes(heap.words) == @words(:heap)
  proved require known.shapes.has(object.item), @is_led_to(area, span)
  proved require size == span.size(), 0 < size <= heap.words.size - object.at
  claim if fails FaultAt(e) { is_fair(e, old @census.before, area) }
  claim if succeeds {
    @is_sound(area, known) and @has_handled(old self, area, []) and @census.has_twin(span)
  }

  claim @marks.has_same_references(old @marks)

  match @marks.add_object(object.at, size) {
    :first => {
      @agreement.add_object(object, tables, @census)
      if tables.layouts.get_or_panic(object.item).step_count > 0 { @heap_views.push(object) }
      @census = proof_only(@census.with_object(span))
      proof keeps_new(old self, self, area, object, known)
    }
    :again => if not @agreement.admits(object, heap.words, tables, @census) {
      fail FaultAt { area, at, fault: :conflicting }
    }
    :overlaps => fail FaultAt { area, at, fault: :overlapping }
  }
}

// These two are for the first reference in hand, and only take `tables` for claims.
inline fn Tracer.mark_reference(edit self, area: Area, at: Size, _tables: Tables) {
  proved require @is_sound(area, _tables.known()), @in_hand.first()?.at == at
  claim @is_sound(area, _tables.known()) and @has_handled(old self, area, [])
  claim @marked(area).has(at) and identical(@census, old @census)

  match area {
    :stack => @marks.add_stack_reference(at)
    :heap => @marks.add_heap_reference(at)
  }

  proof accounts_for_mark(
    @census,
    area,
    (old self).marked(area),
    @pending(area, area, _tables.known()),
  )
}

// This only keeps the proof's account, and does nothing at run time.
inline fn Tracer.finish_reference(edit self, area: Area, _tables: Tables) {
  proved require @is_sound(area, _tables.known())
  proved require @in_hand.first() is some(first)
    and @marked(area).has(first.at)
    and @census.keeps(area, first)
  claim @is_sound(area, _tables.known()) and @has_handled(old self, area, (old @in_hand)[..1])

  @in_hand = proof_only(@in_hand[1..])
  proof accounts_for_first(
    @census,
    area,
    @marked(area),
    (old @in_hand)[0],
    @pending(area, area, _tables.known()),
  )
}

// The next three move views between the hand and the queues. They only take `tables` for claims.
inline fn Tracer.put_off(edit self, area: Area, view: View, _tables: Tables) {
  spec references = view.span(_tables.known()).references((old self).words(area))

  proved require @is_sound(area, _tables.known()), @holds(view, @words(area), _tables)
  claim @is_sound(area, _tables.known()) and @has_handled(old self, area, references)

  @views(area).push(view)
  @in_hand = proof_only(@in_hand[references.size..])
  proof moves_pending(old self, self, area, _tables.known())
}

inline fn Tracer.take_view(edit self, area: Area, _tables: Tables) -> View? {
  spec words = (old self).words(area)

  proved require @is_sound(area, _tables.known())
  claim @is_sound(area, _tables.known()) and @continues(old self, area)
  claim if result is some(view) {
    @in_hand == view.span(_tables.known()).references(words) + old @in_hand
      and _tables.layouts.shapes.has(view.item)
  } else {
    @in_hand == old @in_hand and @views(area).size == 0
  }

  view = try @views(area).pop()
  @in_hand = proof_only(view.span(_tables.known()).references(words) + @in_hand)
  prove identical((old self).views(area), @views(area) + [view])
  proof moves_pending(old self, self, area, _tables.known())
  view
}

inline fn Tracer.take_batch(edit self, edit batch: List<View>, _tables: Tables) {
  spec words = (old self).words(:heap)

  proved require @is_sound(:heap, _tables.known())
  claim @is_sound(:heap, _tables.known()) and @continues(old self, :heap)
  claim @in_hand == references_in_views(batch, words, _tables.known()) + old @in_hand
    and are_laid_out(batch, _tables.known())

  batch.clear()
  batch.extend(@heap_views.last_items(views_per_batch))
  @heap_views.truncate(@heap_views.size - batch.size)
  @in_hand = proof_only(references_in_views(batch, words, _tables.known()) + @in_hand)
  proof moves_pending(old self, self, :heap, _tables.known())
}

inline fn Tracer.views(self, area: Area) -> edit List<View> {
  if area == :stack { @stack_views } else { @heap_views }
}
