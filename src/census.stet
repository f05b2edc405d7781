// What a collection has to keep, for claims. This goes by the types and the words alone.
import ./description { Definitions }
import ./extent { Extent, is_covered, lie_apart, new_position, new_word }
import ./marks { Marks }
import ./shape { Reference, Span, is_reference, items_lie_within }
import ./space { Area, Space, null }

// A memory as a collection finds it. Each frame is a span of the stack's words.
pub spec data Snapshot {
  definitions: Definitions,
  heap: Space,
  stack: List<u64>,
  frames: List<Span>,
}

pub spec fn Snapshot.words(self, area: Area) -> [u64] {
  if area == :stack { @stack } else { @heap.words }
}

// The position in the heap that a reference's address stands for.
pub spec fn Snapshot.target(self, area: Area, reference: Reference) -> Int {
  (@words(area).get(reference.at) else null) - @heap.base
}

// Whether `object` is what a reference leads to, with the type that the reference gives it.
pub spec fn Snapshot.leads_to(self, area: Area, reference: Reference, object: Span) -> Bool {
  object.at == @target(area, reference)
    and object.count == reference.count
    and object.shape.term == reference.item
    and object.shape.follows(@definitions)
}

pub spec fn Snapshot.refers_to(self, area: Area, holder: Span, object: Span) -> Bool {
  any reference in holder.references(@words(area)) { @leads_to(area, reference, object) }
}

pub spec data Chain { objects: List<Span> }

// A frame refers to the first object, and each of them to the next.
pub spec fn Snapshot.has_chain(self, objects: [Span]) -> Bool {
  objects.size > 0
    and (any frame in @frames { @refers_to(:stack, frame, objects[0]) })
    and every at in 1..objects.size { @refers_to(:heap, objects[at - 1], objects[at]) }
}

// Whether the program can get to this object, and sees it at this type.
pub spec fn Snapshot.can_reach(self, object: Span) -> Bool {
  opaque
  any chain: Chain { @has_chain(chain.objects) and chain.objects.last() == object }
}

// The objects that a collection found, each with the type of the first reference that led to it.
pub spec data Census { before: Snapshot, objects: List<Span> = [] }

pub spec fn Census.extents(self) -> [Extent] {
  @objects.map(object => Extent { at: object.at, size: object.size() })
}

pub spec fn references_in(spans: [Span], words: [u64]) -> [Reference] {
  spans.flat_map(span => span.references(words))
}

pub spec fn Census.references(self, area: Area) -> [Reference] {
  references_in(if area == :stack { @before.frames } else { @objects }, @before.words(area))
}

// What a reference leads to has no words, or else was found at the size that its type gives it.
pub spec fn Census.keeps(self, area: Area, reference: Reference) -> Bool {
  opaque
  0 <= @before.target(area, reference) <= @before.heap.words.size
    and (reference.count == 0 or any object: Span {
      @before.leads_to(area, reference, object)
        and (object.size() == 0 or @extents().has(Extent { at: object.at, size: object.size() }))
    })
}

pub spec fn Census.is_complete(self) -> Bool {
  // No object is listed twice, none is garbage, and no reference leads to one that's left out.
  lie_apart(@extents(), @before.heap.words.size)
    and (every object in @objects { @before.can_reach(object) })
    and (every reference in @references(:stack) { @keeps(:stack, reference) })
    and every reference in @references(:heap) { @keeps(:heap, reference) }
}

// The new heap has each object once, at its type's size, and nothing else. Of its words and the
// stack's, only the references have changed.
pub spec fn Census.is_copied_to(self, heap: Space, stack: [u64]) -> Bool {
  heap.base == @before.heap.base + @before.heap.words.size
    and heap.words.size == @objects.sum(object => object.size())
    and (every object in @objects { @has_copy(object, heap) })
    and stack.size == @before.stack.size
    and every at, word in @before.stack {
      stack[at] == new_word(@extents(), @before.heap, word, is_reference(@references(:stack), at))
    }
}

// The object's words lie side by side at its new position.
pub spec fn Census.has_copy(self, object: Span, heap: Space) -> Bool {
  opaque
  from = @before.heap
  every offset in 0..object.size() {
    from.words.get(object.at + offset) is some(word)
      and heap.words.get(new_position(@extents(), object.at) + offset) is some(copied)
      and copied == new_word(
        @extents(),
        from,
        word,
        is_reference(object.references(from.words), object.at + offset),
      )
  }
}

// The positions are those of the area's references, and no others.
pub spec fn Census.are_references(self, area: Area, positions: [Int]) -> Bool {
  (every reference in @references(area) { positions.has(reference.at) }) and every at in positions {
    any reference in @references(area) { reference.at == at }
  }
}

pub proof fn has_holder(spans: [Span], words: [u64], reference: Reference) {
  claim references_in(spans, words).has(reference)
    == any span in spans { span.references(words).has(reference) }
}

pub spec fn Census.with_object(self, object: Span) -> Census {
  Census { ..self, objects: @objects + [object] }
}

pub proof fn references_are_live(census: Census) {
  claim every reference in census.references(:heap) {
    is_covered(census.extents(), reference.at)
  } by {
    words = census.before.heap.words
    if census.objects.find_where(object => object.references(words).has(reference)) is some(index) {
      object = census.objects[index]
      items_lie_within(object.shape, object.count, words, object.at)
    }
  }
}

// What the marks say of each word is what the census says of each object.
pub proof fn copies_census(census: Census, marks: Marks, heap: Space, stack: [u64]) {
  from = census.before.heap

  require lie_apart(census.extents(), from.words.size), marks.extents == census.extents()
  require census.are_references(:stack, marks.on_stack), census.are_references(:heap, marks.in_heap)
  require heap.base == from.base + from.words.size,
    heap.words.size == marks.extents.sum(extent => extent.size),
    marks.has_copied(from, heap.words, from.words.size)
  require stack.size == census.before.stack.size
  require every at, word in census.before.stack {
    stack[at] == new_word(marks.extents, from, word, marks.on_stack.has(at))
  }

  claim census.is_copied_to(heap, stack)

  prove every index, object in census.objects { census.has_copy(object, heap) } by {
    extent = census.extents()[index]
    prove every at in object.at..object.at + object.size() {
      extent.covers(at) and is_covered(marks.extents, at)
    }

    prove every at in object.at..object.at + object.size() {
      marks.in_heap.has(at) == is_reference(object.references(from.words), at)
    } by {
      owns_references(census.objects, from.words, index, at)
    }
  }
}

// If only one span has a word, then only that span says whether it's a reference.
pub proof fn owns_references(spans: [Span], words: [u64], index: Int, at: Int) {
  require 0 <= index < spans.size,
    every other, span in spans { other == index or not span.at <= at < span.at + span.size() }
  claim is_reference(references_in(spans, words), at)
    == is_reference(spans[index].references(words), at)

  if references_in(spans, words).first_where(reference => reference.at == at) is some(found) {
    if spans.find_where(span => span.references(words).has(found)) is some(holder) {
      items_lie_within(spans[holder].shape, spans[holder].count, words, spans[holder].at)
    }
  }
}

pub proof fn reaches_from_frame(before: Snapshot, frame: Span, object: Span) {
  require before.frames.has(frame), before.refers_to(:stack, frame, object)
  claim before.can_reach(object)

  is_reached(before, Chain { objects: [object] }, object)
}

pub proof fn reaches_further(before: Snapshot, holder: Span, object: Span) {
  require before.can_reach(holder), before.refers_to(:heap, holder, object)
  claim before.can_reach(object)

  prove every chain: Chain {
    if before.has_chain(chain.objects) and chain.objects.last() == holder {
      before.can_reach(object)
    }
  } by {
    is_reached(before, Chain { objects: chain.objects + [object] }, object)
  }
}

pub proof fn is_reached(before: Snapshot, chain: Chain, object: Span) {
  require before.has_chain(chain.objects), chain.objects.last() == object
  claim before.can_reach(object)
}
