// Why the tracer finds all that's live, and nothing else.
part of tracer

spec fn Tracer.words(self, area: Area) -> Words { @census.before.words(area) }

spec fn Tracer.marked(self, area: Area) -> [Int] {
  if area == :stack { @marks.on_stack } else { @marks.in_heap }
}

spec fn references_in_views(views: [View], words: Words, known: Known) -> [Reference] {
  views.flat_map(view => view.span(known).references(words))
}

spec fn are_laid_out(views: [View], known: Known) -> Bool {
  every view in views { known.shapes.has(view.item) }
}

// The references of an area that haven't been followed yet, while `scanning` is being scanned.
spec fn Tracer.pending(self, area: Area, scanning: Area, known: Known) -> [Reference] {
  waiting = references_in_views(
    if area == :stack { @stack_views } else { @heap_views },
    @words(area),
    known,
  )
  if area == scanning { @in_hand + waiting } else { waiting }
}

// Every reference that has been found is either pending, or marked with its object kept. Nothing
// else is pending or marked.
spec fn accounts_for(census: Census, area: Area, marked: [Int], pending: [Reference]) -> Bool {
  opaque
  found = census.references(area)
  (every reference in pending { found.has(reference) })
    and (every at in marked {
      any reference in found { reference.at == at }
    })
    and every reference in found {
      pending.has(reference) or (marked.has(reference.at) and census.keeps(area, reference))
    }
}

spec fn Tracer.is_sound(self, scanning: Area, known: Known) -> Bool {
  opaque
  @marks.is_valid()
    and @marks.heap_size == @census.before.heap.words.size
    and @marks.extents == @census.extents()
    and @agreement.describes(@census, known)
    and identical(known.definitions, @census.before.definitions)
    and are_laid_out(@stack_views, known)
    and are_laid_out(@heap_views, known)
    and (every object in @census.objects { @census.before.can_reach(object) })
    and accounts_for(@census, :stack, @marks.on_stack, @pending(:stack, scanning, known))
    and accounts_for(@census, :heap, @marks.in_heap, @pending(:heap, scanning, known))
}

// `words`, `heap` and the codes are those that the census is of.
spec fn Tracer.is_scanning(self, area: Area, words: [u64], heap: Space, tables: Tables) -> Bool {
  tables.agree()
    and @is_sound(area, tables.known())
    and tables.with_codes(words) == @words(area)
    and heap == @census.before.heap
}

// The tracer has dealt with these references, which were first in hand.
spec fn Tracer.has_handled(self, earlier: Tracer, area: Area, references: [Reference]) -> Bool {
  @continues(earlier, area) and earlier.in_hand == references + @in_hand
}

spec fn Tracer.continues(self, earlier: Tracer, area: Area) -> Bool {
  identical(@census.before, earlier.census.before)
    and (area == :stack or @stack_views.size == earlier.stack_views.size)
}

// The view is laid out, and its references are first in hand.
spec fn Tracer.holds(self, view: View, words: Words, tables: Tables) -> Bool {
  tables.layouts.shapes.has(view.item)
    and view.span(tables.known()).references(words).is_prefix_of(@in_hand)
}

proof fn turns_to_heap(tracer: Tracer, known: Known) {
  require tracer.is_sound(:stack, known), tracer.in_hand.size == 0
  claim tracer.is_sound(:heap, known)
}

proof fn is_finished(tracer: Tracer, known: Known) {
  require tracer.is_sound(:heap, known),
    tracer.in_hand.size == 0,
    tracer.stack_views.size == 0,
    tracer.heap_views.size == 0
  claim tracer.census.is_complete()
  claim tracer.census.are_references(:stack, tracer.marks.on_stack)
    and tracer.census.are_references(:heap, tracer.marks.in_heap)
  claim tracer.marks.is_valid()
    and tracer.marks.heap_size == tracer.census.before.heap.words.size
    and tracer.marks.extents == tracer.census.extents()
}

proof fn stays_sound(tracer: Tracer, area: Area, earlier: Known, later: Known) {
  require tracer.is_sound(area, earlier), later.extends(earlier)
  claim tracer.is_sound(area, later)

  still_describes(tracer.agreement, tracer.census, earlier, later)
  same_references(tracer.stack_views, tracer.words(:stack), earlier, later)

  // The same goes for the heap.
  same_references(tracer.heap_views, tracer.words(:heap), earlier, later)
}

// New layouts don't change what the waiting views refer to.
proof fn same_references(views: [View], words: Words, earlier: Known, later: Known) {
  require are_laid_out(views, earlier), later.extends(earlier)
  claim references_in_views(views, words, later) == references_in_views(views, words, earlier)

  if views.size > 0 {
    same_references(views[..views.size - 1], words, earlier, later)
  }
}

proof fn same_pending(
  census: Census,
  area: Area,
  marked: [Int],
  one: [Reference],
  other: [Reference],
) {
  require accounts_for(census, area, marked, one)
  require every reference in one { other.has(reference) }
  require every reference in other { one.has(reference) }
  claim accounts_for(census, area, marked, other)
}

// References may move between the hand and the area's queue.
proof fn moves_pending(earlier: Tracer, later: Tracer, area: Area, known: Known) {
  require earlier.is_sound(area, known),
    identical(later.marks, earlier.marks),
    identical(later.agreement, earlier.agreement),
    identical(later.census, earlier.census)
  require if area == :stack {
    identical(later.heap_views, earlier.heap_views) and are_laid_out(later.stack_views, known)
  } else {
    identical(later.stack_views, earlier.stack_views) and are_laid_out(later.heap_views, known)
  }

  require is_permutation(earlier.pending(area, area, known), later.pending(area, area, known))
  claim later.is_sound(area, known)

  marked = earlier.marked(area)
  same_pending(
    earlier.census,
    area,
    marked,
    earlier.pending(area, area, known),
    later.pending(area, area, known),
  )
}

// A new object's references are pending.
proof fn accounts_for_object(
  census: Census,
  object: Span,
  area: Area,
  marked: [Int],
  pending: [Reference],
) {
  require accounts_for(census, area, marked, pending)
  claim accounts_for(
    census.with_object(object),
    area,
    marked,
    if area == :heap { pending + object.references(census.before.words(:heap)) } else { pending },
  )
}

proof fn accounts_for_first(
  census: Census,
  area: Area,
  marked: [Int],
  first: Reference,
  rest: [Reference],
) {
  require accounts_for(census, area, marked, [first] + rest)
  require marked.has(first.at), census.keeps(area, first)
  claim accounts_for(census, area, marked, rest)
}

// A reference may be marked while it's still pending.
proof fn accounts_for_mark(census: Census, area: Area, marked: [Int], pending: [Reference]) {
  require accounts_for(census, area, marked, pending), pending.size > 0
  claim accounts_for(census, area, marked + [pending[0].at], pending)
}

// The first reference in hand leads to the object.
spec fn Tracer.is_led_to(self, area: Area, object: Span) -> Bool {
  @in_hand.first() is some(reference) and @census.before.leads_to(area, reference, object)
}

// A new object has been marked and counted, and is waiting to be scanned if it has any steps.
proof fn keeps_new(earlier: Tracer, later: Tracer, area: Area, object: View, known: Known) {
  (words, span) = (earlier.words(:heap), object.span(known))

  require earlier.is_sound(area, known), earlier.is_led_to(area, span)
  require identical(later.census, earlier.census.with_object(span)),
    later.agreement.describes(later.census, known)
  require later.marks.is_valid(),
    later.marks.has_same_references(earlier.marks),
    later.marks.heap_size == earlier.marks.heap_size,
    later.marks.extents == earlier.marks.extents + [Extent { at: span.at, size: span.size() }]
  require later.in_hand == earlier.in_hand, later.stack_views == earlier.stack_views
  require known.layout(object.item) is some(layout)
    and known.has_layout(object.item, layout)
    and later.heap_views
      == if layout.step_count > 0 { earlier.heap_views + [object] } else { earlier.heap_views }

  claim later.is_sound(area, known) and later.census.has_twin(span)

  census = earlier.census
  if pieces_of(span.shape).size == 0 { each_is_empty(span.shape, span.count, words, span.at) }
  can_reach_target(census, area, earlier.in_hand[0], span)
  accounts_for_object(
    census,
    span,
    :stack,
    earlier.marks.on_stack,
    earlier.pending(:stack, area, known),
  )

  // The new object's references join those that are pending in the heap.
  accounts_for_object(
    census,
    span,
    :heap,
    earlier.marks.in_heap,
    earlier.pending(:heap, area, known),
  )
}

proof fn can_reach_target(census: Census, area: Area, reference: Reference, object: Span) {
  require census.references(area).has(reference), census.before.leads_to(area, reference, object)
  require every holder in census.objects { census.before.can_reach(holder) }
  claim census.before.can_reach(object)

  spans = if area == :stack { census.before.frames } else { census.objects }
  words = census.before.words(area)
  if spans.first_where(span => span.references(words).has(reference)) is some(holder) {
    if area == :stack {
      reaches_from_frame(census.before, holder, object)
    } else {
      reaches_further(census.before, holder, object)
    }
  }
}

// A conflict is only reported of a heap that has one, and a bad code of a word that's no code.
spec fn is_fair(found: FaultAt, before: Snapshot, scanning: Area) -> Bool {
  (found.area == scanning or found.area == :heap)
    and (found.fault != :conflicting or not is_well_typed(before))
    and (found.fault != :no_such_code or before.words(found.area).lacks_code(found.at))
}
