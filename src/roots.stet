// Checks that every frame can be scanned, before a collection looks at any word.
import ./call_stack { CallStack }
import ./program { Program }
import ./stack { Stack, frame_term }
import ./tables { Tables }
import ./type_table { TypeId, TypeTable }

// A live frame has a local whose type has an unknown part.
pub data UnresolvedRoot { depth: Size, function: Text, local: Text }

UnresolvedRoot is Shown {
  fn text(self) -> Text {
    "the type of {@local} can't be resolved, in {@function} at depth {@depth}"
  }
}

// A frame doesn't have as many words as its locals take. `expected` is none if no memory has.
pub data WrongFrameSize { depth: Size, function: Text, size: Size, expected: Size? }

WrongFrameSize is Shown {
  fn text(self) -> Text {
    expected = @expected.map(size => size.with_commas()) else "more than any memory has"
    "{@function} at depth {@depth} has {@size.with_noun("word", "words")}, but its locals take {expected}"
  }
}

// Returns each frame's type, oldest first.
pub fn frame_types(edit calls: CallStack, program: Program, edit tables: Tables) -> List<TypeId>
    fails UnresolvedRoot | WrongFrameSize {
  spec codes = (old tables).codes.meanings

  proved require calls.fits(program, tables)
  claim calls.has_worked_out(old calls, program, tables, old tables)
  claim if fails UnresolvedRoot(root) {
    frame_term(program, codes, calls.stack.frames, root.depth) is some(term)
      and not term.is_resolved()
  }

  claim if succeeds {
    result.size == calls.stack.frames.size
      and every depth, id in result { is_frame_type(id, depth, calls.stack, program, tables) }
  }

  var ids = List<TypeId>()
  ids.reserve(calls.stack.frames.size)
  for depth in 0..calls.stack.frames.size {
    invariant calls.has_worked_out(old calls, program, tables, old tables) and ids.size == depth
    invariant every done, id in ids { is_frame_type(id, done, calls.stack, program, tables) }

    id = calls.frame_type(depth, program, edit tables)
    if not tables.types.is_resolved(id) {
      function = name_at(depth, calls.stack, program, tables)
      fail UnresolvedRoot { depth, function, local: unresolved_local(tables.types, id) }
    }

    size = calls.locals(depth).size
    expected = tables.layouts.get_or_work_out(id, edit tables.types)?.size
    if expected != size {
      fail WrongFrameSize {
        depth,
        function: name_at(depth, calls.stack, program, tables),
        size,
        expected,
      }
    }

    ids.push(id)
  }

  ids
}

pub spec fn is_frame_type(
  id: TypeId,
  depth: Int,
  stack: Stack,
  program: Program,
  tables: Tables,
) -> Bool {
  tables.layouts.shapes.get(id) is some(shape)
    and stack.has_shape(depth, shape, program, tables.codes.meanings, tables.types.definitions)
}

fn name_at(depth: Size, stack: Stack, program: Program, tables: Tables) -> Text {
  program.signature(stack.function_at(depth, program, tables.codes)).name
}

fn unresolved_local(types: TypeTable, frame_type: TypeId) -> Text {
  :record(locals) = types.node(frame_type) else panic("a frame's type is a record")
  local = locals.first_where(((_, id)) => not types.is_resolved(id))
    else panic("an unresolved record has an unresolved field")
  local.0
}
