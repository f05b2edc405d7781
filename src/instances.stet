// Works out the type of every frame. Going from the oldest frame to the newest, each call site says
// what its callee's type arguments are, given its caller's.
import ./layouts { Layouts }
import ./program { Call, Function, Program }
import ./stack { Stack }
import ./type_table { TypeId, TypeTable }

// A live frame has a local whose type has an unknown part.
pub data UnresolvedRoot { depth: Size, function: Text, local: Text }

UnresolvedRoot is Shown {
  fn text(self) -> Text {
    "the type of {@local} can't be resolved, in {@function} at depth {@depth}"
  }
}

// A frame doesn't have as many words as its locals take. `expected` is none if no memory has.
pub data WrongFrameSize { depth: Size, function: Text, size: Size, expected: Size? }

WrongFrameSize is Shown {
  fn text(self) -> Text {
    expected = @expected.map(size => "{size}") else "more than any memory has"
    "{@function} at depth {@depth} has {@size.with_noun("word", "words")}, but its locals take {expected}"
  }
}

// A function with its type arguments.
type Instance { function: Function, arguments: List<TypeId> }

type InstanceId = Size

pub type Instances {
  // An instance's position is its id, and its value is its locals, as a record.
  frame_types: Map<Instance, TypeId>,

  // The instance that a call makes, given the instance of the frame below it.
  callees: Map<(Call, InstanceId?), InstanceId>,
}

pub fn Instances.new() -> Instances { Instances { frame_types: Map(), callees: Map() } }

// Returns each frame's type, oldest first.
pub fn Instances.resolve(
  edit self,
  stack: Stack,
  program: Program,
  edit layouts: Layouts,
) -> List<TypeId> fails UnresolvedRoot | WrongFrameSize {
  var frame_types = List<TypeId>(), below: InstanceId? = none
  for depth, frame in stack.frames {
    instance = @callees.get((frame.call, below))
      else @instantiate(frame.call, below, program, edit layouts.types)
    frame_type = @frame_types.value_at(instance)
    function = program.signature(program.site(frame.call).callee).name
    if not layouts.types.is_resolved(frame_type) {
      fail UnresolvedRoot { depth, function, local: unresolved_local(layouts.types, frame_type) }
    }

    size = stack.locals(depth).size
    expected = layouts.of(frame_type)?.size
    if expected != size { fail WrongFrameSize { depth, function, size, expected } }

    frame_types.push(frame_type)
    below = instance
  }

  frame_types
}

fn Instances.instantiate(
  edit self,
  call: Call,
  below: InstanceId?,
  program: Program,
  edit types: TypeTable,
) -> InstanceId {
  // A call that has no caller has no parameters in scope, so it ignores the frame below.
  site = program.site(call)
  in_scope = program.parameters_in_scope(site)
  inherited: List<TypeId> = if below is some(id) { @frame_types.key_at(id).arguments } else { [] }
  arguments = site.arguments.map(argument => types.substitute(argument, in_scope, inherited))

  callee = program.signature(site.callee)
  frame_type = types.substitute(:record(callee.locals), callee.parameters, arguments)
  id = @frame_types.position_or_insert(Instance { function: site.callee, arguments }, frame_type)
  @callees[(call, below)] = id
  id
}

fn unresolved_local(types: TypeTable, frame_type: TypeId) -> Text {
  :record(locals) = types.node(frame_type) else panic("a frame's type is a record")
  local = locals.first_where(((_, id)) => not types.is_resolved(id))
    else panic("an unresolved record has an unresolved field")
  local.0
}
