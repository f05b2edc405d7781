// Why the tracer finds all that's live, and nothing else.
part of tracer

spec fn Tracer.words(self, area: Area) -> Words { @census.before.words(area) }

spec fn references_in_views(views: [View], words: Words, known: Known) -> [Reference] {
  views.flat_map(view => view.span(known).references(words))
}

spec fn are_laid_out(views: [View], known: Known) -> Bool {
  every view in views { known.shapes.has(view.item) }
}

// The references of an area that haven't been followed yet, while `scanning` is being scanned.
spec fn Tracer.pending(self, area: Area, scanning: Area, known: Known) -> [Reference] {
  waiting = references_in_views(
    if area == :stack { @stack_views } else { @heap_views },
    @words(area),
    known,
  )
  if area == scanning { @in_hand + waiting } else { waiting }
}

// Every reference that has been found is either pending, or marked with its object kept. Nothing
// else is pending or marked.
spec fn accounts_for(census: Census, area: Area, marked: [Int], pending: [Reference]) -> Bool {
  opaque
  found = census.references(area)
  (every reference in pending { found.has(reference) })
    and (every at in marked {
      any reference in found { reference.at == at }
    })
    and every reference in found {
      pending.has(reference) or (marked.has(reference.at) and census.keeps(area, reference))
    }
}

spec fn Tracer.is_sound(self, scanning: Area, known: Known) -> Bool {
  opaque
  @marks.is_valid()
    and @marks.heap_size == @census.before.heap.words.size
    and @marks.extents == @census.extents()
    and @agreement.describes(@census, known)
    and identical(known.definitions, @census.before.definitions)
    and are_laid_out(@stack_views, known)
    and are_laid_out(@heap_views, known)
    and (every object in @census.objects { @census.before.can_reach(object) })
    and accounts_for(@census, :stack, @marks.on_stack, @pending(:stack, scanning, known))
    and accounts_for(@census, :heap, @marks.in_heap, @pending(:heap, scanning, known))
}

// `words`, `heap` and the codes are those that the census is of.
spec fn Tracer.is_scanning(self, area: Area, words: [u64], heap: Space, tables: Tables) -> Bool {
  tables.agree()
    and @is_sound(area, tables.known())
    and tables.with_codes(words) == @words(area)
    and heap == @census.before.heap
}

// The tracer has dealt with these references, which were first in hand.
spec fn Tracer.has_handled(self, earlier: Tracer, area: Area, references: [Reference]) -> Bool {
  @continues(earlier, area) and earlier.in_hand == references + @in_hand
}

spec fn Tracer.continues(self, earlier: Tracer, area: Area) -> Bool {
  identical(@census.before, earlier.census.before)
    and (area == :stack or @stack_views.size == earlier.stack_views.size)
}

// The view is laid out, and its references are first in hand.
spec fn Tracer.holds(self, view: View, words: Words, tables: Tables) -> Bool {
  tables.layouts.shapes.has(view.item)
    and view.span(tables.known()).references(words).is_prefix_of(@in_hand)
}

proof fn turns_to_heap(tracer: Tracer, known: Known) {
  require tracer.is_sound(:stack, known), tracer.in_hand.size == 0
  claim tracer.is_sound(:heap, known)
}

proof fn is_finished(tracer: Tracer, known: Known) {
  require tracer.is_sound(:heap, known),
    tracer.in_hand.size == 0,
    tracer.stack_views.size == 0,
    tracer.heap_views.size == 0
  claim tracer.census.is_complete()
  claim tracer.census.are_references(:stack, tracer.marks.on_stack)
    and tracer.census.are_references(:heap, tracer.marks.in_heap)
  claim tracer.marks.is_valid()
    and tracer.marks.heap_size == tracer.census.before.heap.words.size
    and tracer.marks.extents == tracer.census.extents()
}

proof fn stays_sound(tracer: Tracer, area: Area, earlier: Known, later: Known) {
  require tracer.is_sound(area, earlier), later.extends(earlier)
  claim tracer.is_sound(area, later)

  still_describes(tracer.agreement, tracer.census, earlier, later)
}

proof fn same_pending(
  census: Census,
  area: Area,
  marked: [Int],
  one: [Reference],
  other: [Reference],
) {
  require accounts_for(census, area, marked, one)
  require every reference in one { other.has(reference) }
  require every reference in other { one.has(reference) }
  claim accounts_for(census, area, marked, other)
}

// References may move between the hand and the area's queue.
proof fn moves_pending(earlier: Tracer, later: Tracer, area: Area, known: Known) {
  require earlier.is_sound(area, known),
    identical(later.marks, earlier.marks),
    identical(later.agreement, earlier.agreement),
    identical(later.census, earlier.census)
  require if area == :stack {
    identical(later.heap_views, earlier.heap_views) and are_laid_out(later.stack_views, known)
  } else {
    identical(later.stack_views, earlier.stack_views) and are_laid_out(later.heap_views, known)
  }

  require is_permutation(earlier.pending(area, area, known), later.pending(area, area, known))
  claim later.is_sound(area, known)

  marked = if area == :stack { earlier.marks.on_stack } else { earlier.marks.in_heap }
  same_pending(
    earlier.census,
    area,
    marked,
    earlier.pending(area, area, known),
    later.pending(area, area, known),
  )
}

// A new object's references are pending.
proof fn accounts_for_object(
  census: Census,
  object: Span,
  area: Area,
  marked: [Int],
  pending: [Reference],
) {
  require accounts_for(census, area, marked, pending)
  claim accounts_for(
    census.with_object(object),
    area,
    marked,
    if area == :heap { pending + object.references(census.before.words(:heap)) } else { pending },
  )
}

proof fn accounts_for_first(
  census: Census,
  area: Area,
  marked: [Int],
  first: Reference,
  rest: [Reference],
) {
  require accounts_for(census, area, marked, [first] + rest), census.keeps(area, first)
  claim accounts_for(census, area, marked + [first.at], rest)
}

// The first reference in hand has been marked, and is no longer in hand.
spec fn Tracer.has_followed(self, earlier: Tracer, area: Area, reference: Reference) -> Bool {
  earlier.in_hand == [reference] + @in_hand
    and identical(@stack_views, earlier.stack_views)
    and @marks.is_valid()
    and @marks.heap_size == earlier.marks.heap_size
    and @marks.on_stack
      == (if area == :stack {
        earlier.marks.on_stack + [reference.at]
      } else {
        earlier.marks.on_stack
      })
    and @marks.in_heap
      == (if area == :heap {
        earlier.marks.in_heap + [reference.at]
      } else {
        earlier.marks.in_heap
      })
}

proof fn follows_to_known(
  earlier: Tracer,
  later: Tracer,
  area: Area,
  reference: Reference,
  known: Known,
) {
  require earlier.is_sound(area, known),
    later.has_followed(earlier, area, reference),
    earlier.census.keeps(area, reference)
  require identical(later.census, earlier.census),
    later.marks.extents == earlier.marks.extents,
    later.agreement.describes(later.census, known),
    identical(later.heap_views, earlier.heap_views)
  claim later.is_sound(area, known)

  marked = if area == :stack { earlier.marks.on_stack } else { earlier.marks.in_heap }
  accounts_for_first(earlier.census, area, marked, reference, later.pending(area, area, known))
}

proof fn follows_to_new(
  earlier: Tracer,
  later: Tracer,
  area: Area,
  reference: Reference,
  object: Span,
  known: Known,
) {
  words = earlier.words(:heap)

  require earlier.is_sound(area, known), later.has_followed(earlier, area, reference)
  require earlier.census.before.leads_to(area, reference, object), 0 <= object.at <= words.bare.size
  require identical(later.census, earlier.census.with_object(object))
  require later.marks.extents
    == earlier.marks.extents + [Extent { at: object.at, size: object.size() }]
  require references_in_views(later.heap_views, words, known)
    == references_in_views(earlier.heap_views, words, known) + object.references(words)
  require are_laid_out(later.heap_views, known), later.agreement.describes(later.census, known)

  claim later.is_sound(area, known)

  census = earlier.census
  prove later.marks.extents == later.census.extents()
  can_reach_target(census, area, reference, object)
  prove later.census.keeps(area, reference)
  accounts_for_object(
    census,
    object,
    :stack,
    earlier.marks.on_stack,
    earlier.pending(:stack, area, known),
  )
  accounts_for_object(
    census,
    object,
    :heap,
    earlier.marks.in_heap,
    earlier.pending(:heap, area, known),
  )

  // The reference stops being pending in its own area, and the new object's join the heap's.
  if area == :stack {
    prove earlier.pending(:stack, area, known) == [reference] + later.pending(:stack, area, known)
  } else {
    prove earlier.pending(:heap, area, known) + object.references(words)
      == [reference] + later.pending(:heap, area, known)
  }
}

proof fn can_reach_target(census: Census, area: Area, reference: Reference, object: Span) {
  require census.references(area).has(reference), census.before.leads_to(area, reference, object)
  require every holder in census.objects { census.before.can_reach(holder) }
  claim census.before.can_reach(object)

  spans = if area == :stack { census.before.frames } else { census.objects }
  words = census.before.words(area)
  if spans.first_where(span => span.references(words).has(reference)) is some(holder) {
    if area == :stack {
      reaches_from_frame(census.before, holder, object)
    } else {
      reaches_further(census.before, holder, object)
    }
  }
}

// A conflict is only reported of a heap that has one, and a bad code of a word that's no code.
spec fn is_fair(found: FaultAt, before: Snapshot, scanning: Area) -> Bool {
  (found.area == scanning or found.area == :heap)
    and (found.fault != :conflicting or not is_well_typed(before))
    and (found.fault != :no_such_code or before.words(found.area).lacks_code(found.at))
}

proof fn finds_conflict(
  tracer: Tracer,
  area: Area,
  reference: Reference,
  object: Span,
  known: Known,
) {
  census = tracer.census

  require tracer.is_sound(area, known), [reference].is_prefix_of(tracer.in_hand)
  require census.before.leads_to(area, reference, object),
    object.size() > 0,
    census.has_rival(object)

  claim not is_well_typed(census.before)

  can_reach_target(census, area, reference, object)
}
