// Finds where fields and cases begin, by their names. Collecting doesn't need the names, so a
// type's members are only listed when an offset is first asked for in it.
import ./layouts { NoLayout }
import ./tables { Tables }
import ./type_table { TypeId }

// A record's field, or the contents of a variant's case.
data Slot { offset: Size, item: TypeId }

pub type Offsets { slots: Map<TypeId, Map<Text, Slot>> }

pub fn Offsets.new() -> Offsets { Offsets { slots: Map() } }

// Each name in the path goes one level in.
pub fn Offsets.find(edit self, id: TypeId, path: [Str], edit tables: Tables) -> Size
    fails NoLayout {
  proved require tables.agree()
  claim tables.grew_from(old tables)

  _ = tables.layouts.size_of(id, edit tables.types)
  var current = id, offset: Size = 0
  for name in path {
    invariant tables.grew_from(old tables)

    body = tables.types.unfold(current)
    if not @slots.has(body) { @slots[body] = slots_of(body, tables) }
    slot = @slots[body].get(name) else fail :no_member(name)
    offset += slot.offset
    current = slot.item
  }

  offset
}

// The type has been laid out.
fn slots_of(id: TypeId, tables: Tables) -> Map<Text, Slot> {
  match tables.types.node(id) {
    :record(fields) => {
      var slots = Map<Text, Slot>(), offset: Size = 0
      for (name, item) in fields {
        slots[name] = Slot { offset, item }
        offset += tables.layouts.get_or_panic(item).size
      }

      slots
    }
    :variant(cases) => Map.of(cases, ((name, item)) => (name, Slot { offset: 1, item }))
    else => Map()
  }
}
