// Some of the heap's or the stack's words, with the type that they're taken to have.
import ./known { Known }
import ./shape { Span }
import ./type_table { TypeId }

// `count` values of the type `item`, which lie side by side from the position `at`.
pub data View { at: Size, item: TypeId, count: Size }

pub spec fn View.span(self, known: Known) -> Span {
  Span { at: @at, shape: known.shape(@item), count: @count }
}
