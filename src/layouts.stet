// Works out how each type is laid out, and remembers the answer.
import hint
import ./type_table { TypeId, TypeTable }

pub data Layout { size: Size }

pub type NoLayout = unresolved | too_large | no_member(Text)

NoLayout is Shown {
  fn text(self) -> Text {
    match self {
      :unresolved => "the type has an unknown part"
      :too_large => "the type is larger than any memory"
      :no_member(name) => "the type has no field or case named {name}"
    }
  }
}

pub type Layouts {
  pub types: TypeTable,
  remembered: List<Layout?>,  // This is indexed by TypeId.
  pub readonly count: Size,
}

pub fn Layouts.new(take types: TypeTable) -> Layouts { Layouts { types, remembered: [], count: 0 } }

// Returns the layout of a resolved type, or none if it's larger than any memory.
pub inline fn Layouts.of(edit self, id: TypeId) -> Layout? { @recall(id) else @work_out(id) }

pub fn Layouts.size_of(edit self, id: TypeId) -> Size fails NoLayout {
  if not @types.is_resolved(id) { fail :unresolved }
  @of(id)?.size else fail :too_large
}

// Returns where a field, or a case's contents, begins. Each name in the path goes one level in.
pub fn Layouts.offset_of(edit self, id: TypeId, path: [Str]) -> Size fails NoLayout {
  _ = @size_of(id)
  var current = id, offset: Size = 0
  for name in path {
    body = @types.unfold(current)
    match @types.node(body) {
      :record(fields) => {
        position = position_of(fields, name)
        offset += fields[..position].sum(((_, field)) => @known(field).size)
        current = fields[position].1
      }
      :variant(cases) => {
        offset += 1
        current = cases[position_of(cases, name)].1
      }
      else => fail :no_member(name)
    }
  }

  offset
}

fn position_of(members: [(Text, TypeId)], name: Str) -> Size fails NoLayout {
  members.find_where(member => member.0 == name) else fail :no_member(name)
}

inline fn Layouts.recall(self, id: TypeId) -> Layout? { try @remembered.get(id) }

fn Layouts.known(self, id: TypeId) -> Layout {
  @recall(id) else panic("a type's parts are laid out before it is")
}

// This doesn't recurse, since a generic function that calls itself can nest a type as deeply as its
// stack goes.
fn Layouts.work_out(edit self, id: TypeId) -> Layout? {
  require @types.is_resolved(id)

  hint.no_inline()
  var waiting: List<TypeId> = [id]
  while waiting.last() is some(next) {
    if @recall(next) is not none {
      waiting.pop()
      continue
    }

    parts = @parts_in_place(next)
    missing = parts.filter(part => @recall(part) is none)
    if missing.is_empty() {
      @remember(next, try @combine(next, parts))
    } else {
      waiting.extend(missing)
    }
  }

  @known(id)
}

// What's behind a reference isn't among these, and is only laid out once an object of it is found.
fn Layouts.parts_in_place(edit self, id: TypeId) -> List<TypeId> {
  match @types.node(id) {
    :number | :unknown | :reference(_) | :array(_) => []
    :repeat(..) | :record(_) | :variant(_) => @types.node(id).parts()
    :named(..) => [@types.unfold(id)]
  }
}

fn Layouts.combine(self, id: TypeId, parts: [TypeId]) -> Layout? {
  sizes = parts.map(part => i128(@known(part).size))
  size: i128 = match @types.node(id) {
    :number | :reference(_) => 1
    :array(_) => 2
    :repeat(count, _) => count * sizes[0]
    :record(_) | :named(..) => sizes.sum()
    :variant(_) => 1 + (sizes.max() else 0)
    :unknown => panic("a resolved type has no unknown parts")
  }

  Layout { size: try Size.of(size) }
}

fn Layouts.remember(edit self, id: TypeId, layout: Layout) {
  @remembered.grow_to(id + 1, none)
  @remembered[id] = layout
  @count += 1
}
