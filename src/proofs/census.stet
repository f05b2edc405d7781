// How a census is built up, and why the marks carry it out.
part of census

// The positions are those of the area's references, and no others.
pub spec fn Census.are_references(self, area: Area, positions: [Int]) -> Bool {
  (every reference in @references(area) { positions.has(reference.at) }) and every at in positions {
    any reference in @references(area) { reference.at == at }
  }
}

pub proof fn has_holder(spans: [Span], words: Words, reference: Reference) {
  claim references_in(spans, words).has(reference)
    == any span in spans { span.references(words).has(reference) }
}

pub spec fn Census.with_object(self, object: Span) -> Census {
  Census { ..self, objects: @objects + [object] }
}

pub proof fn references_are_live(census: Census) {
  claim every reference in census.references(:heap) {
    is_covered(census.extents(), reference.at)
  } by {
    words = census.before.words(:heap)
    if census.objects.find_where(object => object.references(words).has(reference)) is some(index) {
      object = census.objects[index]
      items_lie_within(object.shape, object.count, words, object.at)
    }
  }
}

// What the marks say of each word is what the census says of each object.
pub proof fn copies_census(census: Census, marks: Marks, heap: Space, stack: [u64]) {
  from = census.before.heap

  require lie_apart(census.extents(), from.words.size), marks.extents == census.extents()
  require census.are_references(:stack, marks.on_stack), census.are_references(:heap, marks.in_heap)
  require heap.base == from.base + from.words.size,
    heap.words.size == marks.extents.sum(extent => extent.size),
    marks.has_copied(from, heap.words, from.words.size)
  require stack.size == census.before.stack.size
  require every at, word in census.before.stack {
    stack[at] == new_word(marks.extents, from, word, marks.on_stack.has(at))
  }

  claim census.is_copied_to(heap, stack)

  prove every index, object in census.objects { census.has_copy(object, heap) } by {
    extent = census.extents()[index]
    words = census.before.words(:heap)
    prove every at in object.at..object.at + object.size() {
      extent.covers(at) and is_covered(marks.extents, at)
    }

    prove every at in object.at..object.at + object.size() {
      marks.in_heap.has(at) == is_reference(object.references(words), at)
    } by {
      owns_references(census.objects, words, index, at)
    }
  }
}

// If only one span has a word, then only that span says whether it's a reference.
pub proof fn owns_references(spans: [Span], words: Words, index: Int, at: Int) {
  require 0 <= index < spans.size,
    every other, span in spans { other == index or not span.at <= at < span.at + span.size() }
  claim is_reference(references_in(spans, words), at)
    == is_reference(spans[index].references(words), at)

  if references_in(spans, words).first_where(reference => reference.at == at) is some(found) {
    if spans.find_where(span => span.references(words).has(found)) is some(holder) {
      items_lie_within(spans[holder].shape, spans[holder].count, words, spans[holder].at)
    }
  }
}

pub proof fn reaches_from_frame(before: Snapshot, frame: Span, object: Span) {
  require before.frames.has(frame), before.refers_to(:stack, frame, object)
  claim before.can_reach(object)

  is_reached(before, Chain { objects: [object] }, object)
}

pub proof fn reaches_further(before: Snapshot, holder: Span, object: Span) {
  require before.can_reach(holder), before.refers_to(:heap, holder, object)
  claim before.can_reach(object)

  prove every chain: Chain {
    if before.has_chain(chain.objects) and chain.objects.last() == holder {
      before.can_reach(object)
    }
  } by {
    is_reached(before, Chain { objects: chain.objects + [object] }, object)
  }
}

pub proof fn is_reached(before: Snapshot, chain: Chain, object: Span) {
  require before.has_chain(chain.objects), chain.objects.last() == object
  claim before.can_reach(object)
}
