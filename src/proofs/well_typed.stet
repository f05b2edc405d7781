// Why a heap that has a complete census is well typed and loses nothing, by induction on the chain
// that leads to an object.
part of well_typed

proof fn follows_chain(census: Census, heap: Space, stack: [u64], chain: [Span]) {
  after = Snapshot { ..census.before, heap, stack }

  require census.is_complete(),
    census.is_copied_to(heap, stack),
    lie_end_to_end(census.before.frames)
  require census.before.has_chain(chain)

  claim census.has_copy(chain[chain.size - 1], heap)
    and after.can_reach(moved(census, chain[chain.size - 1]))

  before = census.before
  object = chain[chain.size - 1]
  is_found(census, chain)
  has_same_copy(census, heap, stack, object)
  if chain.size == 1 {
    if before.frames.find_where(frame => before.refers_to(:stack, frame, object)) is some(depth) {
      frame = before.frames[depth]
      frame_keeps_numbers(census, heap, stack, depth)
      still_refers(census, heap, stack, :stack, frame, 0, object)
      reaches_from_frame(after, frame, moved(census, object))
    }
  } else {
    holder = chain[chain.size - 2]
    follows_chain(census, heap, stack, chain[..chain.size - 1])
    distance = moved(census, holder).at - holder.at
    still_refers(census, heap, stack, :heap, holder, distance, object)
    reaches_further(after, moved(census, holder), moved(census, object))
  }
}

proof fn reachable_has_twin(census: Census, object: Span) {
  require census.is_complete(), census.before.can_reach(object), object.size() > 0
  claim census.has_twin(object)

  prove every chain: Chain {
    if census.before.has_chain(chain.objects) and chain.objects.last() == object {
      census.has_twin(object)
    }
  } by {
    is_found(census, chain.objects)
  }
}

proof fn is_found(census: Census, chain: [Span]) {
  require census.is_complete(), census.before.has_chain(chain)
  claim chain[chain.size - 1].size() == 0 or census.has_twin(chain[chain.size - 1])

  before = census.before
  object = chain[chain.size - 1]
  is_reached(before, Chain { objects: chain }, object)
  if chain.size == 1 {
    if before.frames.first_where(frame => before.refers_to(:stack, frame, object)) is some(frame) {
      if frame.references(before.words(:stack))
            .first_where(it => before.leads_to(:stack, it, object))
          is some(reference) {
        has_holder(before.frames, before.words(:stack), reference)
        is_kept(census, :stack, reference, object)
      }
    }
  } else {
    holder = chain[chain.size - 2]
    is_found(census, chain[..chain.size - 1])
    items_lie_within(holder.shape, holder.count, before.words(:heap), holder.at)
    if holder.references(before.words(:heap)).first_where(it => before.leads_to(:heap, it, object))
        is some(reference) {
      has_holder(census.objects, before.words(:heap), reference)
    }
  }
}

proof fn is_kept(census: Census, area: Area, reference: Reference, object: Span) {
  require census.is_complete(), census.before.can_reach(object)
  require census.keeps(area, reference), census.before.leads_to(area, reference, object)
  claim object.size() == 0 or census.has_twin(object)

  prove every other: Span {
    if census.before.leads_to(area, reference, other) { other == object }
  } by {
    shape_is_unique(census.before.definitions, other.shape, object.shape)
  }
}

proof fn has_same_copy(census: Census, heap: Space, stack: [u64], object: Span) {
  require census.is_copied_to(heap, stack), object.size() == 0 or census.has_twin(object)
  claim census.has_copy(object, heap)
}

// The words from `at` to `end` have moved by `distance`, and only these references have changed.
spec fn are_moved(
  census: Census,
  references: [Reference],
  words: Words,
  later: Words,
  at: Int,
  end: Int,
  distance: Int,
) -> Bool {
  later.codes == words.codes and every position in at..end {
    (later.get(position + distance) else null) == new_word(
      census.extents(),
      census.before.heap,
      words.get(position) else null,
      is_reference(references, position),
    )
  }
}

proof fn frame_keeps_numbers(census: Census, heap: Space, stack: [u64], depth: Int) {
  frames = census.before.frames
  words = census.before.words(:stack)

  require census.is_copied_to(heap, stack), lie_end_to_end(frames), 0 <= depth < frames.size

  claim are_moved(
    census,
    frames[depth].references(words),
    words,
    Words { ..words, bare: stack },
    frames[depth].at,
    frames[depth].at + frames[depth].size(),
    0,
  )

  frame = frames[depth]
  items_lie_within(frame.shape, frame.count, words, frame.at)
  prove every at in frame.at..frame.at + frame.size() {
    is_reference(census.references(:stack), at) == is_reference(frame.references(words), at)
  } by {
    owns_references(frames, words, depth, at)
  }
}

proof fn still_refers(
  census: Census,
  heap: Space,
  stack: [u64],
  area: Area,
  holder: Span,
  distance: Int,
  object: Span,
) {
  after = Snapshot { ..census.before, heap, stack }
  words = census.before.words(area)

  require heap.base == census.before.heap.base + census.before.heap.words.size,
    census.before.refers_to(area, holder, object)
  require are_moved(
    census,
    holder.references(words),
    words,
    after.words(area),
    holder.at,
    holder.at + holder.size(),
    distance,
  )

  claim after.refers_to(area, Span { ..holder, at: holder.at + distance }, moved(census, object))

  items_lie_within(holder.shape, holder.count, words, holder.at)
  items_move(census, holder.shape, holder.count, words, after.words(area), holder.at, distance)
}

spec fn shifted(references: [Reference], distance: Int) -> [Reference] {
  references.map(reference => Reference { ..reference, at: reference.at + distance })
}

// A case number, an array's count and a code aren't references, so a value's copy has the same
// references in the same places.
proof fn references_move(
  census: Census,
  shape: Shape,
  words: Words,
  later: Words,
  at: Int,
  distance: Int,
) {
  require are_moved(
    census,
    shape.references(words, at),
    words,
    later,
    at,
    at + shape.size(),
    distance,
  )
  claim shape.references(later, at + distance) == shifted(shape.references(words, at), distance)

  word = words.get(at) else null
  if shape.term.form is :record | :named(_) {
    fields_move(census, shape.parts, shape.parts.size, words, later, at, distance)
  } else if shape.term.form is :repeat(count) {
    if shape.parts.size > 0 and count > 0 {
      items_move(census, shape.parts[0], count, words, later, at, distance)
    }
  } else if shape.term.form is :variant {
    case = Int(word)
    if case < shape.parts.size {
      references_lie_within(shape.parts[case], words, at + 1)
      references_move(census, shape.parts[case], words, later, at + 1, distance)
    }

    // The copy is of the same case.
    prove (later.get(at + distance) else null) == word
  } else if shape.term.form is :array {
    // The copy has the same count.
    prove (later.get(at + 1 + distance) else null) == (words.get(at + 1) else null)
  } else if shape.term.form is :closure {
    // The copy has the same code.
    prove (later.get(at + distance) else null) == word
  }
}

proof fn items_move(
  census: Census,
  shape: Shape,
  count: Int,
  words: Words,
  later: Words,
  at: Int,
  distance: Int,
) {
  require are_moved(
    census,
    shape.references_in_each(count, words, at),
    words,
    later,
    at,
    at + count * shape.size(),
    distance,
  )
  claim shape.references_in_each(count, later, at + distance)
    == shifted(shape.references_in_each(count, words, at), distance)

  if count > 0 {
    last = at + (count - 1) * shape.size()
    items_lie_within(shape, count - 1, words, at)
    references_lie_within(shape, words, last)
    items_move(census, shape, count - 1, words, later, at, distance)
    references_move(census, shape, words, later, last, distance)
  }
}

proof fn fields_move(
  census: Census,
  fields: [Shape],
  count: Int,
  words: Words,
  later: Words,
  at: Int,
  distance: Int,
) {
  require 0 <= count <= fields.size
  require are_moved(
    census,
    references_in_fields(fields, count, words, at),
    words,
    later,
    at,
    at + offset_of(fields, count),
    distance,
  )
  claim references_in_fields(fields, count, later, at + distance)
    == shifted(references_in_fields(fields, count, words, at), distance)

  if count > 0 {
    field = fields[count - 1]
    last = at + offset_of(fields, count - 1)
    fields_lie_within(fields, count - 1, words, at)
    references_lie_within(field, words, last)
    fields_move(census, fields, count - 1, words, later, at, distance)
    references_move(census, field, words, later, last, distance)
  }
}
