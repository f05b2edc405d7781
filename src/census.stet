// What a collection has to keep, for claims. This goes by the types and the words alone.
part proofs/census

import ./codes { Meaning }
import ./description { Definitions }
import ./extent { Extent, is_covered, lie_apart, new_position, new_word }
import ./marks { Marks }
import ./shape { Reference, Span, Words, is_reference, items_lie_within }
import ./space { Area, Space, null }

// A memory as a collection finds it. Each frame is a span of the stack's words.
pub spec data Snapshot {
  definitions: Definitions,
  codes: List<Meaning>,
  heap: Space,
  stack: List<u64>,
  frames: List<Span>,
}

pub spec fn Snapshot.words(self, area: Area) -> Words {
  Words { bare: if area == :stack { @stack } else { @heap.words }, codes: @codes }
}

// The position in the heap that a reference's address stands for.
pub spec fn Snapshot.target(self, area: Area, reference: Reference) -> Int {
  (@words(area).get(reference.at) else null) - @heap.base
}

// Whether `object` is what a reference leads to, with the type that the reference gives it.
pub spec fn Snapshot.leads_to(self, area: Area, reference: Reference, object: Span) -> Bool {
  object.at == @target(area, reference)
    and object.count == reference.count
    and object.shape.term == reference.item
    and object.shape.follows(@definitions)
}

pub spec fn Snapshot.refers_to(self, area: Area, holder: Span, object: Span) -> Bool {
  any reference in holder.references(@words(area)) { @leads_to(area, reference, object) }
}

pub spec data Chain { objects: List<Span> }

// A frame refers to the first object, and each of them to the next.
pub spec fn Snapshot.has_chain(self, objects: [Span]) -> Bool {
  objects.size > 0
    and (any frame in @frames { @refers_to(:stack, frame, objects[0]) })
    and every at in 1..objects.size { @refers_to(:heap, objects[at - 1], objects[at]) }
}

// Whether the program can get to this object, and sees it at this type.
pub spec fn Snapshot.can_reach(self, object: Span) -> Bool {
  opaque
  any chain: Chain { @has_chain(chain.objects) and chain.objects.last() == object }
}

// The objects that a collection found, each with the type of the first reference that led to it.
pub spec data Census { before: Snapshot, objects: List<Span> = [] }

pub spec fn Census.extents(self) -> [Extent] {
  @objects.map(object => Extent { at: object.at, size: object.size() })
}

pub spec fn references_in(spans: [Span], words: Words) -> [Reference] {
  spans.flat_map(span => span.references(words))
}

pub spec fn Census.references(self, area: Area) -> [Reference] {
  references_in(if area == :stack { @before.frames } else { @objects }, @before.words(area))
}

// An object was found in the same place, of the same size and with the same references.
pub spec fn Census.has_twin(self, object: Span) -> Bool {
  words = @before.words(:heap)
  any twin in @objects {
    twin.at == object.at
      and twin.size() == object.size()
      and twin.references(words) == object.references(words)
  }
}

// One was found in the same place and of the same size, but with other references.
pub spec fn Census.has_rival(self, object: Span) -> Bool {
  words = @before.words(:heap)
  any rival in @objects {
    rival.at == object.at
      and rival.size() == object.size()
      and rival.references(words) != object.references(words)
  }
}

// What a reference leads to has no words, or else was found at a type that agrees with its own.
pub spec fn Census.keeps(self, area: Area, reference: Reference) -> Bool {
  opaque
  0 <= @before.target(area, reference) <= @before.heap.words.size
    and (reference.count == 0 or any object: Span {
      @before.leads_to(area, reference, object) and (object.size() == 0 or @has_twin(object))
    })
}

pub spec fn Census.is_complete(self) -> Bool {
  // No object is listed twice, none is garbage, and no reference leads to one that's left out.
  lie_apart(@extents(), @before.heap.words.size)
    and (every object in @objects { @before.can_reach(object) })
    and (every reference in @references(:stack) { @keeps(:stack, reference) })
    and every reference in @references(:heap) { @keeps(:heap, reference) }
}

// The new heap has each object once, at its type's size, and nothing else. Of its words and the
// stack's, only the references have changed.
pub spec fn Census.is_copied_to(self, heap: Space, stack: [u64]) -> Bool {
  heap.base == @before.heap.base + @before.heap.words.size
    and heap.words.size == @objects.sum(object => object.size())
    and (every object in @objects { @has_copy(object, heap) })
    and stack.size == @before.stack.size
    and every at, word in @before.stack {
      stack[at] == new_word(@extents(), @before.heap, word, is_reference(@references(:stack), at))
    }
}

// The object's words lie side by side at its new position.
pub spec fn Census.has_copy(self, object: Span, heap: Space) -> Bool {
  opaque
  from = @before.heap
  every offset in 0..object.size() {
    from.words.get(object.at + offset) is some(word)
      and heap.words.get(new_position(@extents(), object.at) + offset) is some(copied)
      and copied == new_word(
        @extents(),
        from,
        word,
        is_reference(object.references(@before.words(:heap)), object.at + offset),
      )
  }
}
