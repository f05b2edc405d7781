// What a collection has to keep, for claims. This goes by the types and the words alone.
import ./description { Definitions }
import ./extent { Extent, is_covered, lie_apart }
import ./shape { Reference, Span, items_lie_within }
import ./space { Area, Space, null }

// A memory as a collection finds it. Each frame is a span of the stack's words.
pub spec data Snapshot {
  definitions: Definitions,
  heap: Space,
  stack: List<u64>,
  frames: List<Span>,
}

pub spec fn Snapshot.words(self, area: Area) -> [u64] {
  if area == :stack { @stack } else { @heap.words }
}

// The position in the heap that a reference's address stands for.
pub spec fn Snapshot.target(self, area: Area, reference: Reference) -> Int {
  (@words(area).get(reference.at) else null) - @heap.base
}

// Whether `object` is what a reference leads to, with the type that the reference gives it.
pub spec fn Snapshot.leads_to(self, area: Area, reference: Reference, object: Span) -> Bool {
  object.at == @target(area, reference)
    and object.count == reference.count
    and object.shape.term == reference.item
    and object.shape.follows(@definitions)
}

pub spec fn Snapshot.refers_to(self, area: Area, holder: Span, object: Span) -> Bool {
  any reference in holder.references(@words(area)) { @leads_to(area, reference, object) }
}

pub spec data Chain { objects: List<Span> }

// A frame refers to the first object, and each of them to the next.
pub spec fn Snapshot.has_chain(self, objects: [Span]) -> Bool {
  objects.size > 0
    and (any frame in @frames { @refers_to(:stack, frame, objects[0]) })
    and every at in 1..objects.size { @refers_to(:heap, objects[at - 1], objects[at]) }
}

// Whether the program can get to this object, and sees it at this type.
pub spec fn Snapshot.can_reach(self, object: Span) -> Bool {
  opaque
  any chain: Chain { @has_chain(chain.objects) and chain.objects.last() == object }
}

// The objects that a collection found, each with the type of the first reference that led to it.
pub spec data Census { before: Snapshot, objects: List<Span> = [] }

pub spec fn Census.extents(self) -> [Extent] {
  @objects.map(object => Extent { at: object.at, size: object.size() })
}

pub spec fn references_in(spans: [Span], words: [u64]) -> [Reference] {
  spans.flat_map(span => span.references(words))
}

pub spec fn Census.references(self, area: Area) -> [Reference] {
  references_in(if area == :stack { @before.frames } else { @objects }, @before.words(area))
}

// What a reference leads to has no words, or else was found at the size that its type gives it.
pub spec fn Census.keeps(self, area: Area, reference: Reference) -> Bool {
  opaque
  0 <= @before.target(area, reference) <= @before.heap.words.size
    and (reference.count == 0 or any object: Span {
      @before.leads_to(area, reference, object)
        and (object.size() == 0 or @extents().has(Extent { at: object.at, size: object.size() }))
    })
}

pub spec fn Census.is_complete(self) -> Bool {
  // No object is listed twice, none is garbage, and no reference leads to one that's left out.
  lie_apart(@extents(), @before.heap.words.size)
    and (every object in @objects { @before.can_reach(object) })
    and (every reference in @references(:stack) { @keeps(:stack, reference) })
    and every reference in @references(:heap) { @keeps(:heap, reference) }
}

// The positions are those of the area's references, and no others.
pub spec fn Census.are_references(self, area: Area, positions: [Int]) -> Bool {
  (every reference in @references(area) { positions.has(reference.at) }) and every at in positions {
    any reference in @references(area) { reference.at == at }
  }
}

pub proof fn has_holder(spans: [Span], words: [u64], reference: Reference) {
  claim references_in(spans, words).has(reference)
    == any span in spans { span.references(words).has(reference) }
}

pub spec fn Census.with_object(self, object: Span) -> Census {
  Census { ..self, objects: @objects + [object] }
}

pub proof fn references_are_live(census: Census) {
  claim every reference in census.references(:heap) {
    is_covered(census.extents(), reference.at)
  } by {
    words = census.before.heap.words
    has_holder(census.objects, words, reference)
    if census.objects.find_where(object => object.references(words).has(reference)) is some(index) {
      object = census.objects[index]
      items_lie_within(object.shape, object.count, words, object.at)
      prove census.extents()[index].covers(reference.at)
    }
  }
}
