// Works out how each type is laid out, and remembers the answer.
import ./known { Known }
import ./pieces { pieces_of, pieces_of_fields, shifted }
import ./shape { Shape, held_in_place, offset_of }
import ./type_table { TypeId, TypeTable, stand_for }

// A part's steps are copied into the record that holds it only if there are this few. Otherwise a
// pair of pairs of pairs would double its steps at each level.
pub const max_copied_steps = 8

// The steps lead to every reference in a value. A type that has only numbers has no steps.
pub data Layout { size: Size, first_step: Size, step_count: Size }

// The offset is from the start of one value.
pub data Step { offset: Size, action: Action }

pub type Action =
  | reference(TypeId)
  | array(TypeId)
  | closure
  | in_place(TypeId, Size)  // This many values are stored here, and have steps of their own.
  | variant(Size, Size)     // Where its cases begin in `Layouts.cases`, and how many there are.

pub type NoLayout = unresolved | too_large | no_member(Text)

NoLayout is Shown {
  fn text(self) -> Text {
    match self {
      :unresolved => "the type has an unknown part"
      :too_large => "the type is larger than any memory"
      :no_member(name) => "the type has no field or case named {name}"
    }
  }
}

// Each method that takes a type table has to be given the same one. Working a layout out may add to
// it, since that unfolds the type's names.
pub type Layouts {
  remembered: List<Layout?>,  // This is indexed by TypeId.
  pub readonly count: Size,
  pub readonly steps: List<Step>,
  pub readonly cases: List<TypeId>,

  // What each remembered layout stands for.
  pub readonly shapes: ProofOnly<SpecMap<TypeId, Shape>>,
}
  claim @count == @remembered.count(layout => layout is not none)

pub spec fn Layouts.known(self, types: TypeTable) -> Known {
  Known {
    definitions: types.definitions,
    terms: types.terms,
    distinct_terms: types.term_table.terms,
    shapes: @shapes,
    layouts: @remembered,
    steps: @steps,
    cases: @cases,
  }
}

pub fn Layouts.new() -> Layouts {
  Layouts {
    remembered: [],
    count: 0,
    steps: [],
    cases: [],
    shapes: proof_only(SpecMap<TypeId, Shape>()),
  }
}

// Returns none if the layout hasn't been worked out yet.
inline fn Layouts.get(self, id: TypeId) -> Layout? {
  claim every types: TypeTable {
    if @known(types).is_right() {
      (result is not none) == @shapes.has(id)
        and if result is some(layout) { @known(types).has_layout(id, layout) }
    }
  }

  try @remembered.get(id)
}

// This is for a type that must have been laid out already, such as a part of one that has.
pub inline fn Layouts.get_or_panic(self, id: TypeId) -> Layout {
  claim every types: TypeTable {
    if @known(types).is_right() {
      @known(types).has_layout(id, result) and @known(types).layout(id) == result
    }
  }

  @get(id) else panic("a type's parts are laid out before it is")
}

// The type has to be resolved. Returns none if it's larger than any memory.
pub inline fn Layouts.get_or_work_out(edit self, id: TypeId, edit types: TypeTable) -> Layout? {
  proved require @known(types).is_right()
  claim @known(types).grew_from((old self).known(old types))
  claim if result is some(layout) { @known(types).has_layout(id, layout) }

  @get(id) else @work_out(id, edit types)
}

pub fn Layouts.size_of(edit self, id: TypeId, edit types: TypeTable) -> Size fails NoLayout {
  proved require @known(types).is_right()
  claim @known(types).grew_from((old self).known(old types))
  claim if succeeds {
    @shapes.get(id) is some(shape)
      and types.terms.get(id) == shape.term
      and shape.follows(types.definitions)
      and result == shape.size()
  }

  if not types.is_resolved(id) { fail :unresolved }
  @get_or_work_out(id, edit types)?.size else fail :too_large
}

// This doesn't recurse, since a generic function that calls itself can nest a type as deeply as its
// stack goes.
fn Layouts.work_out(edit self, id: TypeId, edit types: TypeTable) -> Layout? {
  require types.is_resolved(id)
  proved require @known(types).is_right()
  claim @known(types).grew_from((old self).known(old types))
  claim if result is some(layout) { @known(types).has_layout(id, layout) }

  var waiting: List<TypeId> = [id]
  while waiting.last() is some(next) {
    invariant @known(types).grew_from((old self).known(old types))

    if @get(next) is not none {
      waiting.pop()
      continue
    }

    parts = parts_in_place(next, edit types)
    missing = parts.filter(part => @get(part) is none)
    if missing.is_empty() {
      shape: ProofOnly<Shape> = proof_only(
        Shape { term: types.terms[next], parts: parts.map(part => @known(types).shape(part)) }
      )
      prove @known(types).are_shapes(parts, shape.parts)
      layout = try @combine(next, parts, shape, types)
      @remember(next, layout, shape, types)
    } else {
      waiting.extend(missing)
    }
  }

  @get_or_panic(id)
}

// What's behind a reference isn't among these, and is only laid out once an object of it is found.
fn parts_in_place(id: TypeId, edit types: TypeTable) -> List<TypeId> {
  claim types.extends(old types)
  claim id < types.terms.size
    and stand_for(result, held_in_place(types.definitions, types.terms[id]), types.terms)

  match types.node(id) {
    :number | :unknown | :reference(_) | :array(_) | :closure => []
    :repeat(..) | :record(_) | :variant(_) => types.node(id).parts()
    :named(..) => [types.unfold_once(id)]
  }
}

// `shape` is that of the type `id`, and its parts have been laid out.
spec fn Layouts.is_ready(
  self,
  id: TypeId,
  parts: [TypeId],
  shape: Shape,
  types: TypeTable,
) -> Bool {
  @known(types).is_right()
    and types.terms.get(id) == shape.term
    and stand_for(parts, held_in_place(types.definitions, shape.term), types.terms)
    and @known(types).are_shapes(parts, shape.parts)
}

fn Layouts.combine(
  edit self,
  id: TypeId,
  parts: [TypeId],
  shape: ProofOnly<Shape>,
  types: TypeTable,
) -> Layout? {
  proved require @is_ready(id, parts, shape, types)
  claim @known(types).grew_from((old self).known(types)) and identical(@shapes, old @shapes)
  claim if result is some(layout) { @known(types).is_layout(layout, shape) }

  sizes = parts.map(part => i128(@get_or_panic(part).size))
  prove sizes == shape.parts.map(part => part.size())
  size: i128 = match types.node(id) {
    :number | :reference(_) => 1
    :array(_) | :closure => 2
    :repeat(count, _) => count * sizes[0]
    :record(_) | :named(..) => sizes.sum()
    :variant(_) => 1 + (sizes.max() else 0)
    :unknown => panic("a resolved type has no unknown parts")
  }

  prove size == shape.size()
  checked_size = try Size.of(size)
  first_step = @steps.size
  steps = @steps_for(id, parts, shape, types)
  @steps.append(steps)
  Layout { size: checked_size, first_step, step_count: @steps.size - first_step }
}

fn Layouts.steps_for(
  edit self,
  id: TypeId,
  parts: [TypeId],
  shape: ProofOnly<Shape>,
  types: TypeTable,
) -> List<Step> {
  proved require @is_ready(id, parts, shape, types)
  claim @known(types).grew_from((old self).known(types))
    and identical(@shapes, old @shapes)
    and @steps == old @steps
  claim @known(types).are_steps(result, pieces_of(shape))

  has_references = parts.any(part => @get_or_panic(part).step_count > 0)
  prove has_references == any part in shape.parts { pieces_of(part).size > 0 }
  action: Action = match types.node(id) {
    :number | :unknown => return []
    :reference(target) => :reference(target)
    :array(item) => :array(item)
    :closure => :closure
    // A step into one item would cost a turn for each level of nesting, in a value of any size.
    :record(_) | :named(..) | :repeat(1, _) =>
      return @steps_for_fields(parts, proof_only(shape.parts), types)
    :repeat(count, _) => if has_references and count > 0 {
      :in_place(parts[0], count)
    } else {
      return []
    }
    :variant(_) => {
      if not has_references { return [] }
      @cases.extend(parts)
      :variant(@cases.size - parts.size, parts.size)
    }
  }

  [Step { offset: 0, action }]
}

// This and `remember` only take `types` for claims.
fn Layouts.steps_for_fields(
  self,
  fields: [TypeId],
  shapes: ProofOnly<List<Shape>>,
  _types: TypeTable,
) -> List<Step> {
  proved require @known(_types).is_right(), @known(_types).are_shapes(fields, shapes)
  claim @known(_types).are_steps(result, pieces_of_fields(shapes, fields.size))

  var steps = List<Step>(), offset: Size = 0
  for done, field in fields {
    invariant offset == offset_of(shapes, done)
    invariant @known(_types).are_steps(steps, pieces_of_fields(shapes, done))

    layout = @get_or_panic(field)
    if layout.step_count > max_copied_steps {
      steps.push(Step { offset, action: :in_place(field, 1) })
    } else {
      spec inner = shifted(pieces_of(shapes[done]), offset)
      for copied, step in @steps_of(layout) {
        invariant @known(_types).are_steps(steps, pieces_of_fields(shapes, done) + inner[..copied])

        steps.push(Step { ..step, offset: offset + step.offset })
      }
    }

    offset += layout.size
  }

  steps
}

fn Layouts.steps_of(self, layout: Layout) -> [Step] {
  @steps[layout.first_step..layout.first_step + layout.step_count]
}

fn Layouts.remember(
  edit self,
  id: TypeId,
  layout: Layout,
  shape: ProofOnly<Shape>,
  _types: TypeTable,
) {
  proved require @known(_types).is_right(),
    not @shapes.has(id),
    _types.terms.get(id) == shape.term,
    shape.follows(_types.definitions),
    @known(_types).is_layout(layout, shape)
  claim @known(_types).grew_from((old self).known(_types))

  @shapes = proof_only(@shapes.with_entry(id, shape))
  @remembered.grow_to(id + 1, none)
  @remembered[id] = layout
  @count += 1
}
