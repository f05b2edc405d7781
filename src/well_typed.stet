// What a heap has to be like to be collected, and what the program can then count on.
//
// A census has each object at the first type that it was reached by. Here the program may reach it
// by any chain of references, and so at any type that they give it.
part proofs/well_typed

import ./census {
  Census, Chain, Snapshot, has_holder, is_reached, owns_references, reaches_from_frame,
  reaches_further,
}
import ./extent { new_position, new_word }
import ./shape {
  Reference, Shape, Span, Words, fields_lie_within, is_reference, items_lie_within, offset_of,
  references_in_fields, references_lie_within, shape_is_unique,
}
import ./space { Area, Space, null }

// However an object is reached, the same words of it are references, to the same types.
pub spec fn is_well_typed(snapshot: Snapshot) -> Bool {
  opaque
  every one: Span {
    every other: Span {
      if snapshot.can_reach(one)
          and snapshot.can_reach(other)
          and one.at == other.at
          and one.size() > 0
          and other.size() > 0 {
        one.references(snapshot.words(:heap)) == other.references(snapshot.words(:heap))
      }
    }
  }
}

// Whatever the program could reach, it can still reach at the same type, with the same numbers in
// it.
pub spec fn loses_nothing(census: Census, heap: Space, stack: [u64]) -> Bool {
  opaque
  after = Snapshot { ..census.before, heap, stack }
  every object: Span {
    if census.before.can_reach(object) {
      census.has_copy(object, heap) and after.can_reach(moved(census, object))
    }
  }
}

spec fn moved(census: Census, object: Span) -> Span {
  Span { ..object, at: new_position(census.extents(), object.at) }
}

// Each frame begins where the one below it ends.
pub spec fn lie_end_to_end(frames: [Span]) -> Bool {
  (every frame in frames { frame.count == 1 }) and every depth in 1..frames.size {
    frames[depth - 1].at + frames[depth - 1].size() == frames[depth].at
  }
}

pub proof fn complete_is_well_typed(census: Census) {
  require census.is_complete()
  claim is_well_typed(census.before)

  before = census.before
  prove every one: Span {
    every other: Span {
      if before.can_reach(one)
          and before.can_reach(other)
          and one.at == other.at
          and one.size() > 0
          and other.size() > 0 {
        one.references(before.words(:heap)) == other.references(before.words(:heap))
      }
    }
  } by {
    reachable_has_twin(census, one)
    reachable_has_twin(census, other)
  }
}

pub proof fn copy_loses_nothing(census: Census, heap: Space, stack: [u64]) {
  require census.is_complete(),
    census.is_copied_to(heap, stack),
    lie_end_to_end(census.before.frames)
  claim loses_nothing(census, heap, stack) by {
    after = Snapshot { ..census.before, heap, stack }
    prove every chain: Chain {
      if census.before.has_chain(chain.objects) and chain.objects.last() is some(object) {
        census.has_copy(object, heap) and after.can_reach(moved(census, object))
      }
    } by {
      follows_chain(census, heap, stack, chain.objects)
    }
  }
}
