// Works out how each type is laid out, and remembers the answer.
import ./type_table { TypeId, TypeTable }

// A part's steps are copied into the record that holds it only if there are this few. Otherwise a
// pair of pairs of pairs would double its steps at each level.
pub const max_copied_steps = 8

// The steps lead to every reference in a value. A type that has only numbers has no steps.
pub data Layout { size: Size, first_step: Size, step_count: Size }

pub data Step { offset: Size, action: Action }

pub type Action =
  | reference(TypeId)
  | array(TypeId)
  | in_place(TypeId, Size)  // This many values are stored here, and have steps of their own.
  | variant(Size, Size)     // Where its cases begin in `Layouts.cases`, and how many there are.

pub type NoLayout = unresolved | too_large | no_member(Text)

NoLayout is Shown {
  fn text(self) -> Text {
    match self {
      :unresolved => "the type has an unknown part"
      :too_large => "the type is larger than any memory"
      :no_member(name) => "the type has no field or case named {name}"
    }
  }
}

pub type Layouts {
  pub types: TypeTable,
  remembered: List<Layout?>,  // This is indexed by TypeId.
  pub readonly count: Size,
  pub readonly steps: List<Step>,
  pub readonly cases: List<TypeId>,
}

pub fn Layouts.new(take types: TypeTable) -> Layouts {
  Layouts { types, remembered: [], count: 0, steps: [], cases: [] }
}

// Returns the layout of a resolved type, or none if it's larger than any memory.
pub inline fn Layouts.of(edit self, id: TypeId) -> Layout? {
  claim @types.extends(old @types)

  @recall(id) else @work_out(id)
}

pub fn Layouts.size_of(edit self, id: TypeId) -> Size fails NoLayout {
  if not @types.is_resolved(id) { fail :unresolved }
  @of(id)?.size else fail :too_large
}

// Returns where a field, or a case's contents, begins. Each name in the path goes one level in.
pub fn Layouts.offset_of(edit self, id: TypeId, path: [Str]) -> Size fails NoLayout {
  claim @types.extends(old @types)

  _ = @size_of(id)
  var current = id, offset: Size = 0
  for name in path {
    invariant @types.extends(old @types)

    body = @types.unfold(current)
    match @types.node(body) {
      :record(fields) => {
        position = position_of(fields, name)
        offset += fields[..position].sum(((_, field)) => @known(field).size)
        current = fields[position].1
      }
      :variant(cases) => {
        offset += 1
        current = cases[position_of(cases, name)].1
      }
      else => fail :no_member(name)
    }
  }

  offset
}

fn position_of(members: [(Text, TypeId)], name: Str) -> Size fails NoLayout {
  members.find_where(member => member.0 == name) else fail :no_member(name)
}

inline fn Layouts.recall(self, id: TypeId) -> Layout? { try @remembered.get(id) }

// Returns a layout that has been worked out already.
pub inline fn Layouts.known(self, id: TypeId) -> Layout {
  @recall(id) else panic("a type's parts are laid out before it is")
}

// This doesn't recurse, since a generic function that calls itself can nest a type as deeply as its
// stack goes.
fn Layouts.work_out(edit self, id: TypeId) -> Layout? {
  require @types.is_resolved(id)
  claim @types.extends(old @types)

  var waiting: List<TypeId> = [id]
  while waiting.last() is some(next) {
    invariant @types.extends(old @types)

    if @recall(next) is not none {
      waiting.pop()
      continue
    }

    parts = @parts_in_place(next)
    missing = parts.filter(part => @recall(part) is none)
    if missing.is_empty() {
      @remember(next, try @combine(next, parts))
    } else {
      waiting.extend(missing)
    }
  }

  @known(id)
}

// What's behind a reference isn't among these, and is only laid out once an object of it is found.
fn Layouts.parts_in_place(edit self, id: TypeId) -> List<TypeId> {
  match @types.node(id) {
    :number | :unknown | :reference(_) | :array(_) => []
    :repeat(..) | :record(_) | :variant(_) => @types.node(id).parts()
    :named(..) => [@types.unfold_once(id)]
  }
}

fn Layouts.combine(edit self, id: TypeId, parts: [TypeId]) -> Layout? {
  sizes = parts.map(part => i128(@known(part).size))
  size: i128 = match @types.node(id) {
    :number | :reference(_) => 1
    :array(_) => 2
    :repeat(count, _) => count * sizes[0]
    :record(_) | :named(..) => sizes.sum()
    :variant(_) => 1 + (sizes.max() else 0)
    :unknown => panic("a resolved type has no unknown parts")
  }

  checked_size = try Size.of(size)
  first_step = @steps.size
  @steps.append(@steps_for(id, parts))
  Layout { size: checked_size, first_step, step_count: @steps.size - first_step }
}

fn Layouts.steps_for(edit self, id: TypeId, parts: [TypeId]) -> List<Step> {
  has_references = parts.any(part => @known(part).step_count > 0)
  action: Action = match @types.node(id) {
    :number | :unknown => return []
    :reference(target) => :reference(target)
    :array(item) => :array(item)
    :record(_) | :named(..) => return @steps_for_fields(parts)
    :repeat(count, item) => if has_references and count > 0 {
      :in_place(item, count)
    } else {
      return []
    }
    :variant(_) => {
      if not has_references { return [] }
      @cases.extend(parts)
      :variant(@cases.size - parts.size, parts.size)
    }
  }

  [Step { offset: 0, action }]
}

fn Layouts.steps_for_fields(self, fields: [TypeId]) -> List<Step> {
  var steps = List<Step>(), offset: Size = 0
  for field in fields {
    layout = @known(field)
    if layout.step_count > max_copied_steps {
      steps.push(Step { offset, action: :in_place(field, 1) })
    } else {
      for step in @steps_of(layout) { steps.push(Step { ..step, offset: offset + step.offset }) }
    }

    offset += layout.size
  }

  steps
}

fn Layouts.steps_of(self, layout: Layout) -> [Step] {
  @steps[layout.first_step..layout.first_step + layout.step_count]
}

fn Layouts.remember(edit self, id: TypeId, layout: Layout) {
  @remembered.grow_to(id + 1, none)
  @remembered[id] = layout
  @count += 1
}
