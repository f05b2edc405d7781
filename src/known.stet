// When a remembered layout is right, for claims.
import ./description { Definitions }
import ./layouts { Action, Layout, Step }
import ./pieces { first_piece, pieces_cover, pieces_of, references_in_pieces }
import ./shape { Reference, Shape, Span, Words, references_in_closure }
import ./space { null }
import ./term { Term }
import ./type_table { TypeId, stand_for }

// All that a layout's meaning depends on. It only grows.
pub spec data Known {
  definitions: Definitions,
  terms: List<Term>,
  distinct_terms: List<Term>,  // This is indexed by TermId.
  shapes: SpecMap<TypeId, Shape>,
  layouts: List<Layout?>,  // This is indexed by TypeId.
  steps: List<Step>,
  cases: List<TypeId>,
}

pub spec fn Known.extends(self, earlier: Known) -> Bool {
  identical(@definitions, earlier.definitions)
    and earlier.terms.is_prefix_of(@terms)
    and earlier.distinct_terms.is_prefix_of(@distinct_terms)
    and earlier.steps.is_prefix_of(@steps)
    and earlier.cases.is_prefix_of(@cases)
    and (every id, shape in earlier.shapes { @shapes.get(id) == shape })
    and every id, layout in earlier.layouts { layout is none or @layout(id) == layout }
}

pub spec fn Known.layout(self, id: Int) -> Layout? { try @layouts.get(id) }

pub spec fn Known.shape(self, id: TypeId) -> Shape {
  @shapes.get(id) else Shape { term: Term { form: :unknown }, parts: [] }
}

// Each layout has its type's size, and steps that stand for its type's pieces.
pub spec fn Known.is_right(self) -> Bool {
  opaque
  (every id, _ in @shapes { id < @layouts.size and @layouts[id] is not none })
    and every id, entry in @layouts {
      if entry is some(layout) { @has_layout(id, layout) }
    }
}

pub spec fn Known.grew_from(self, earlier: Known) -> Bool { @is_right() and @extends(earlier) }

pub spec fn Known.has_layout(self, id: Int, layout: Layout) -> Bool {
  @shapes.get(id) is some(shape)
    and @terms.get(id) == shape.term
    and shape.follows(@definitions)
    and @is_layout(layout, shape)
}

pub spec fn Known.is_layout(self, layout: Layout, shape: Shape) -> Bool {
  layout.size == shape.size()
    and layout.step_count == pieces_of(shape).size
    and layout.first_step + layout.step_count <= @steps.size
    and every at in 0..layout.step_count {
      @is_step(@steps[layout.first_step + at], pieces_of(shape)[at])
    }
}

pub spec fn Known.are_steps(self, steps: [Step], pieces: [Span]) -> Bool {
  steps.size == pieces.size and every at in 0..steps.size { @is_step(steps[at], pieces[at]) }
}

pub spec fn Known.is_step(self, step: Step, piece: Span) -> Bool {
  step.offset == piece.at and @is_action(step.action, piece.shape, piece.count)
}

pub spec fn Known.is_action(self, action: Action, shape: Shape, count: Int) -> Bool {
  opaque
  match action {
    :reference(target) =>
      count == 1 and shape.term.form is :reference and stand_for([target], shape.term.parts, @terms)
    :array(item) =>
      count == 1 and shape.term.form is :array and stand_for([item], shape.term.parts, @terms)
    :closure => count == 1 and shape.term.form is :closure
    :in_place(item, items) => count == items and @shapes.get(item) == shape
    :variant(first, size) => count == 1
      and shape.term.form is :variant
      and size == shape.parts.size
      and first + size <= @cases.size
      and every case in 0..size { @shapes.get(@cases[first + case]) == shape.parts[case] }
  }
}

pub spec fn Known.are_shapes(self, ids: [TypeId], shapes: [Shape]) -> Bool {
  ids.size == shapes.size and every at in 0..ids.size { @shapes.get(ids[at]) == shapes[at] }
}

// The references that a step leads to, in the value that begins at `start`.
pub spec fn Known.references(self, step: Step, words: Words, start: Int) -> [Reference] {
  at = start + step.offset
  word = words.get(at) else null
  match step.action {
    :reference(id) | :array(id) => {
      item = @terms.get(id) else Term { form: :unknown }
      count = if step.action is :array(_) { words.get(at + 1) else 0 } else { 1 }
      if word == null { [] } else { [Reference { at, item, count }] }
    }
    :closure => references_in_closure(words, at)
    :in_place(item, count) => @shape(item).references_in_each(count, words, at)
    :variant(first, size) => if word < size and @cases.get(first + word) is some(held) {
      @shape(held).references(words, at + 1)
    } else {
      []
    }
  }
}

// Those that a layout's steps lead to, from the one at `index` on.
pub spec fn Known.references_in_steps(
  self,
  layout: Layout,
  index: Int,
  words: Words,
  at: Int,
) -> [Reference] {
  decreases max(layout.step_count - index, 0)

  if index >= layout.step_count { return [] }
  step = @steps.get(layout.first_step + index) else return []
  @references(step, words, at) + @references_in_steps(layout, index + 1, words, at)
}

pub proof fn steps_cover(known: Known, layout: Layout, shape: Shape, words: Words, at: Int) {
  require known.is_layout(layout, shape)
  claim known.references_in_steps(layout, 0, words, at) == shape.references(words, at)

  last_steps_cover(known, layout, shape, 0, words, at)
  pieces_cover(shape, words, at)
}

proof fn last_steps_cover(
  known: Known,
  layout: Layout,
  shape: Shape,
  index: Int,
  words: Words,
  at: Int,
) {
  decreases layout.step_count - index
  require known.is_layout(layout, shape), 0 <= index <= layout.step_count
  claim known.references_in_steps(layout, index, words, at)
    == references_in_pieces(pieces_of(shape)[index..], words, at)

  if index < layout.step_count {
    last_steps_cover(known, layout, shape, index + 1, words, at)
    first_piece(pieces_of(shape)[index..], words, at)
  }
}

pub proof fn action_is_kept(
  earlier: Known,
  later: Known,
  action: Action,
  shape: Shape,
  count: Int,
) {
  about earlier.is_action(action, shape, count), later.is_action(action, shape, count)

  require later.extends(earlier), earlier.is_action(action, shape, count)

  claim later.is_action(action, shape, count)
}

pub proof fn layout_is_kept(earlier: Known, later: Known, layout: Layout, shape: Shape) {
  require later.extends(earlier), earlier.is_layout(layout, shape)
  claim later.is_layout(layout, shape)
}

proof fn stays_right(earlier: Known, later: Known) {
  about earlier.is_right(), later.is_right()

  require later.extends(earlier),
    identical(later.shapes, earlier.shapes),
    later.layouts == earlier.layouts,
    earlier.is_right()

  claim later.is_right()
}
