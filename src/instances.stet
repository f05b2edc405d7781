// Works out the type of every frame. Going from the oldest frame to the newest, each call site says
// what its callee's type arguments are, given its caller's. A code says them outright, and a tail
// call's are worked out as it's made.
part proofs/instances

import ./codes { Callee, Code, Instance, Meaning, Target, meaning_of }
import ./program { Call, Function, Program, inherits_nothing }
import ./stack { Entry, Frame, Stack, frame_arguments, frame_term, meaning_of_call }
import ./tables { Tables }
import ./term { Term }
import ./type_table { TypeId, TypeTable, stand_for, terms_of }

// A live frame has a local whose type has an unknown part.
pub data UnresolvedRoot { depth: Size, function: Text, local: Text }

UnresolvedRoot is Shown {
  fn text(self) -> Text {
    "the type of {@local} can't be resolved, in {@function} at depth {@depth}"
  }
}

// A frame doesn't have as many words as its locals take. `expected` is none if no memory has.
pub data WrongFrameSize { depth: Size, function: Text, size: Size, expected: Size? }

WrongFrameSize is Shown {
  fn text(self) -> Text {
    expected = @expected.map(size => size.with_commas()) else "more than any memory has"
    "{@function} at depth {@depth} has {@size.with_noun("word", "words")}, but its locals take {expected}"
  }
}

// A code was asked for, but a type argument or the captured type has an unknown part.
pub data UnresolvedCode { function: Text }

UnresolvedCode is Shown {
  fn text(self) -> Text {
    "{@function} has no code, since a type argument or what it captures can't be resolved"
  }
}

// This many instances are always worth remembering, however small the program is.
const spare_room = 4096

type InstanceId = Size

// All of this can be worked out again, so no id is kept anywhere else.
pub type Instances {
  // An instance's position is its id, and its value is its locals, as a record.
  frame_types: Map<Frozen<Instance>, TypeId>,

  // The instance that a call makes, given the instance of the frame below it.
  callees: Map<(Call, InstanceId?), InstanceId>,

  // The instances of the oldest frames, as far as codes and tail calls have needed them.
  on_stack: List<InstanceId>,
}

// Everything that's remembered is what would be worked out afresh.
pub spec fn Instances.agree_with(self, program: Program, terms: [Term]) -> Bool {
  opaque
  (every id, entry in @frame_types.entry_list() {
    (every argument in entry.key.arguments { argument < terms.size })
      and entry.value < terms.size
      and program.locals_of(entry.key.function, @arguments(id, terms)) == terms[entry.value]
  }) and every key, id in @callees { @is_callee(key.0, key.1, id, program, terms) }
}

spec fn Instances.is_callee(
  self,
  call: Call,
  below: InstanceId?,
  id: InstanceId,
  program: Program,
  terms: [Term],
) -> Bool {
  id < @frame_types.size
    and (below is none or (below else 0) < @frame_types.size)
    and program.callee_of(call) == @frame_types.entry_list()[id].key.function
    and program.arguments_of(call, @inherited(below, terms)) == @arguments(id, terms)
}

spec fn Instances.arguments(self, id: Int, terms: [Term]) -> [Term] {
  entry = @frame_types.entry_list().get(id) else return []
  terms_of(entry.key.arguments, terms)
}

spec fn Instances.target(self, id: InstanceId, terms: [Term]) -> Target {
  Target { function: @frame_types.entry_list()[id].key.function, arguments: @arguments(id, terms) }
}

spec fn Instances.inherited(self, below: InstanceId?, terms: [Term]) -> [Term] {
  if below is some(id) { @arguments(id, terms) } else { [] }
}

// New functions, calls and types change nothing that's remembered.
pub proof fn still_agree(
  instances: Instances,
  program: Program,
  terms: [Term],
  later_program: Program,
  later_terms: [Term],
) {
  about instances.agree_with(program, terms), instances.agree_with(later_program, later_terms)

  require instances.agree_with(program, terms),
    later_program.extends(program),
    terms.is_prefix_of(later_terms)

  claim instances.agree_with(later_program, later_terms)
  claim every id: Int {
    instances.arguments(id, later_terms) == instances.arguments(id, terms)
  }
}

pub spec fn capture_as_described(codes: [Meaning], program: Program) -> Bool {
  every code in codes {
    program.captured_by(code.target.function, code.target.arguments) == code.captured
  }
}

pub fn Instances.new() -> Instances {
  Instances { frame_types: Map(), callees: Map(), on_stack: [] }
}

// Forgets the frames that have been left, since others may take their places.
pub fn Instances.keep_frames(edit self, count: Size) { @on_stack.truncate(count) }

// Starts afresh if there are too many instances or callees. A few sites and types can be combined
// in very many ways, and a loop that went through those would otherwise keep taking memory. There's
// room for each frame twice, so that working the stack out again doesn't fill it.
pub inline fn Instances.trim(edit self, stack: Stack, program: Program, tables: Tables) {
  proved require @fit(stack, program, tables)
  claim @fit(stack, program, tables)

  room = spare_room + program.sites.size + tables.types.size() + 2 * stack.frames.size
  if max(@frame_types.size, @callees.size) > room { self = Instances.new() }
}

// Returns each frame's type, oldest first.
pub fn Instances.resolve(
  edit self,
  stack: Stack,
  program: Program,
  edit tables: Tables,
) -> List<TypeId> fails UnresolvedRoot | WrongFrameSize {
  spec codes = (old tables).codes.meanings

  proved require @fit(stack, program, tables)
  claim @agree_with(program, tables.types.terms) and tables.grew_from(old tables)
  claim @extends(old self)
  claim if fails UnresolvedRoot(root) {
    frame_term(program, codes, stack.frames, root.depth) is some(term) and not term.is_resolved()
  }

  claim if succeeds {
    result.size == stack.frames.size
      and every depth, id in result { is_frame_type(id, depth, stack, program, tables) }
  }

  var frame_types = List<TypeId>(), below: InstanceId? = none
  for depth, frame in stack.frames {
    invariant @agree_with(program, tables.types.terms) and tables.grew_from(old tables)
    invariant (below is none or (below else 0) < @frame_types.size)
      and @inherited(below, tables.types.terms)
        == frame_arguments(program, codes, stack.frames, depth - 1)
    invariant frame_types.size == depth and @extends(old self)
    invariant every done, id in frame_types { is_frame_type(id, done, stack, program, tables) }

    instance = @entered(frame.entry, below, program, edit tables)
    frame_type = @frame_types.value_at(instance)
    prove @arguments(instance, tables.types.terms)
      == frame_arguments(program, codes, stack.frames, depth)
    prove frame_term(program, codes, stack.frames, depth) == tables.types.terms.get(frame_type)
    function = program.signature(@frame_types.key_at(instance).function).name
    if not tables.types.is_resolved(frame_type) {
      fail UnresolvedRoot { depth, function, local: unresolved_local(tables.types, frame_type) }
    }

    size = stack.locals(depth).size
    spec terms = tables.types.terms
    expected = tables.layouts.get_or_work_out(frame_type, edit tables.types)?.size
    proof still_agree(self, program, terms, program, tables.types.terms)
    if expected != size { fail WrongFrameSize { depth, function, size, expected } }

    frame_types.push(frame_type)
    below = instance
  }

  frame_types
}

pub spec fn is_frame_type(
  id: TypeId,
  depth: Int,
  stack: Stack,
  program: Program,
  tables: Tables,
) -> Bool {
  tables.layouts.shapes.get(id) is some(shape)
    and stack.has_shape(depth, shape, program, tables.codes.meanings, tables.types.definitions)
}

// Returns the code for what a call from the newest frame would enter.
pub fn Instances.code_for(
  edit self,
  call: Call,
  stack: Stack,
  program: Program,
  edit tables: Tables,
) -> Code fails UnresolvedCode {
  spec given = (old tables).codes.meanings
  spec wanted = meaning_of_call(call, program, given, stack.frames)

  proved require @fit(stack, program, tables), capture_as_described(given, program)
  claim @fit(stack, program, tables) and tables.types.extends(old tables.types)
  claim capture_as_described(tables.codes.meanings, program)
  claim wanted is some(meaning) and fails == not meaning.is_resolved()
  claim if fails { tables.codes.meanings == given }
  claim if succeeds and wanted is some(meaning) {
    meaning_of(result, tables.codes.meanings) == meaning
      and tables.codes.meanings == if given.has(meaning) { given } else { given + [meaning] }
  }

  below = @newest(stack, program, edit tables)
  id = @entered(:call(call), below, program, edit tables)
  instance = @frame_types.key_at(id)
  signature = program.signature(instance.function)
  captured = tables.types.substitute(signature.captured, signature.parameters, instance.arguments)
  if not instance.arguments.all(argument => tables.types.is_resolved(argument))
      or not tables.types.is_resolved(captured) {
    fail UnresolvedCode { function: signature.name }
  }

  meaning: ProofOnly<Meaning> = proof_only(
    Meaning { target: @target(id, tables.types.terms), captured: tables.types.terms[captured] }
  )

  tables.codes.intern(Callee { instance, captured }, meaning, tables.types)
}

// Returns an entry for what a call from the newest frame would enter, which doesn't need that
// frame. It has to take that frame's place, since its instance is remembered there.
pub fn Instances.tail_entry(
  edit self,
  call: Call,
  stack: Stack,
  program: Program,
  edit tables: Tables,
) -> Entry {
  spec wanted = meaning_of_call(call, program, (old tables).codes.meanings, stack.frames)
  spec depth = stack.frames.size - 1

  proved require @fit(stack, program, tables), stack.frames.size > 0
  claim @agree_with(program, tables.types.terms) and tables.grew_from(old tables)
  claim @are_of(
    stack.frames[..depth] + [Frame { entry: result, start: stack.frames[depth].start }],
    program,
    tables.codes.meanings,
    tables.types.terms,
  )
  claim result is :tail_call(_, target) and wanted?.target == target

  below = @newest(stack, program, edit tables)
  id = @entered(:call(call), below, program, edit tables)
  @on_stack[stack.frames.size - 1] = id
  :tail_call(@frame_types.key_at(id), proof_only(@target(id, tables.types.terms)))
}

// Returns the newest frame's instance. Each frame is only worked out once while it lasts.
fn Instances.newest(edit self, stack: Stack, program: Program, edit tables: Tables) -> InstanceId? {
  spec codes = (old tables).codes.meanings

  proved require @fit(stack, program, tables)
  claim @fit(stack, program, tables) and tables.grew_from(old tables)
  claim @on_stack.size == stack.frames.size
  claim (result is none or (result else 0) < @frame_types.size)
    and @inherited(result, tables.types.terms)
      == frame_arguments(program, codes, stack.frames, stack.frames.size - 1)

  @trim(stack, program, tables)
  while stack.frames.get(@on_stack.size) is some(frame) {
    invariant @fit(stack, program, tables) and tables.grew_from(old tables)

    spec (earlier, terms) = (self, tables.types.terms)
    id = @entered(frame.entry, @on_stack.last(), program, edit tables)
    proof still_are_of(
      earlier, stack.frames, program, codes, terms, self, stack.frames, program, codes,
      tables.types.terms,
    )
    @on_stack.push(id)
  }

  proof have_arguments(
    self,
    stack.frames,
    program,
    codes,
    tables.types.terms,
    stack.frames.size - 1,
  )
  @on_stack.last()
}

inline fn Instances.entered(
  edit self,
  entry: Entry,
  below: InstanceId?,
  program: Program,
  edit tables: Tables,
) -> InstanceId {
  proved require @agree_with(program, tables.types.terms),
    below is none or (below else 0) < @frame_types.size,
    is_faithful(entry, tables.types.terms)
  claim @agree_with(program, tables.types.terms) and tables.grew_from(old tables)
  claim @extends(old self)
  claim @is_entered(entry, below, result, program, tables.codes.meanings, tables.types.terms)
  claim @inherited(below, tables.types.terms) == (old self).inherited(below, old tables.types.terms)

  match entry {
    :call(call) => {
      // A call that has no caller has no parameters in scope, so it ignores the frame below.
      from = if program.site(call).caller is none { none } else { below }
      proof inherits_nothing(program, call, @inherited(below, tables.types.terms))
      @callees.get((call, from)) else @instantiate(call, from, program, edit tables)
    }
    :code(code) => {
      callee = tables.codes.get(code) else panic("a frame is only entered by a code")
      @intern(callee.instance, program, edit tables)
    }
    :tail_call(instance, _) => @intern(instance, program, edit tables)
  }
}

fn Instances.instantiate(
  edit self,
  call: Call,
  below: InstanceId?,
  program: Program,
  edit tables: Tables,
) -> InstanceId {
  proved require @agree_with(program, tables.types.terms),
    below is none or (below else 0) < @frame_types.size
  claim @agree_with(program, tables.types.terms) and tables.grew_from(old tables)
  claim @extends(old self)
  claim @is_callee(call, below, result, program, tables.types.terms)
  claim @inherited(below, tables.types.terms) == (old self).inherited(below, old tables.types.terms)

  site = program.site(call)
  in_scope = program.parameters_in_scope(site)
  inherited: List<TypeId> = if below is some(id) { @frame_types.key_at(id).arguments } else { [] }
  arguments = tables.types.substitute_each(site.arguments, in_scope, inherited)
  spec passed = terms_of(arguments, tables.types.terms)
  prove program.arguments_of(call, @inherited(below, old tables.types.terms)) == passed

  id = @intern(Frozen.of(Instance { function: site.callee, arguments }), program, edit tables)
  @callees[(call, below)] = id
  id
}

// Returns an instance's id, which is new unless it's remembered.
fn Instances.intern(
  edit self,
  instance: Frozen<Instance>,
  program: Program,
  edit tables: Tables,
) -> InstanceId {
  spec passed = terms_of(instance.arguments, old tables.types.terms)

  proved require @agree_with(program, tables.types.terms),
    every argument in instance.arguments { argument < tables.types.terms.size }
  claim @agree_with(program, tables.types.terms) and tables.grew_from(old tables)
  claim @extends(old self) and result < @frame_types.size
  claim @target(result, tables.types.terms)
    == Target { function: instance.function, arguments: passed }

  if @frame_types.position(instance) is some(id) { return id }

  callee = program.signature(instance.function)
  frame_type =
    tables.types.substitute(:record(callee.locals), callee.parameters, instance.arguments)
  proof still_agree(self, program, old tables.types.terms, program, tables.types.terms)
  prove terms_of(instance.arguments, tables.types.terms) == passed
  @frame_types.position_or_insert(instance, frame_type)
}

fn unresolved_local(types: TypeTable, frame_type: TypeId) -> Text {
  :record(locals) = types.node(frame_type) else panic("a frame's type is a record")
  local = locals.first_where(((_, id)) => not types.is_resolved(id))
    else panic("an unresolved record has an unresolved field")
  local.0
}
