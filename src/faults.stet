// What can be wrong with a word, and where it is.
import ./shape { Words }
import ./space { Address, Area, Space }
import ./stack { Stack }

// A word can't be what its type says, so the program or its description has a bug.
pub data BadWord { place: Place, word: u64, fault: Fault }

// A place on the stack is a frame's depth and an offset in it.
pub type Place = stack(Size, Size) | heap(Address)

pub table Fault | meaning: Str {
  dangling      | "isn't the address of an object of its type"
  overlapping   | "refers to an object that overlaps another"
  no_such_case  | "isn't one of its variant's cases"
  conflicting   | "refers to an object that's also held at a type that disagrees"
  no_such_code  | "isn't the code of a closure"
}

BadWord is Shown {
  fn text(self) -> Text {
    place = match @place {
      :stack(depth, offset) => "offset {offset} of the frame at depth {depth}"
      :heap(address) => "address {address}"
    }

    "the word {@word} at {place} {@fault.meaning}"
  }
}

pub spec fn word_at(place: Place, heap: Space, stack: Stack) -> u64? {
  match place {
    :stack(depth, offset) => stack.words.get((try stack.frames.get(depth)).start + offset)
    :heap(address) => heap.words.get(address - heap.base)
  }
}

// A fault at a position in an area's words. Tracing turns it into a BadWord as it stops.
pub data FaultAt { area: Area, at: Size, fault: Fault }

pub fn FaultAt.in_heap(self, heap: Space) -> BadWord {
  BadWord { place: :heap(heap.base + u64(@at)), word: heap.words[@at], fault: @fault }
}

// The fault is a case or a code that doesn't exist, which is all that reading one object can find.
pub spec fn FaultAt.is_in_object(self, heap: Words) -> Bool {
  @area == :heap and (@fault == :no_such_case or (@fault == :no_such_code and heap.lacks_code(@at)))
}
