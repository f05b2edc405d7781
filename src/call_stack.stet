// The stack, with the instances that have been worked out for its frames. Frames only come and go
// through this module, so what's remembered about them stays right, and stays small.
part proofs/call_stack

import ./codes { Instance, Meaning, Target }
import ./instances { InstanceId, Instances }
import ./program { Call, Program }
import ./stack { Entry, Stack, frame_arguments, frame_term, meaning_of_call }
import ./tables { Tables }
import ./term { Term }
import ./type_table { TypeId }

// This many instances are always worth remembering, however small the program is.
const spare_room = 4096

pub type CallStack {
  pub readonly stack: Stack,
  instances: Instances,

  // The instances of the oldest frames, as far as they've been needed. No id is kept anywhere else.
  on_stack: List<InstanceId>,
}
  // No word is in two frames.
  claim @stack.is_in_order()

pub fn CallStack.new() -> CallStack {
  CallStack { stack: Stack {}, instances: Instances.new(), on_stack: [] }
}

// These two lend words to be changed, which has no effect on any frame's type.
pub fn CallStack.words(self) -> edit [u64] { @stack.words }
pub fn CallStack.locals(self, depth: Size) -> edit [u64] { @stack.locals(depth) }

pub fn CallStack.enter(edit self, take entry: Entry, locals: [u64]) { @stack.push(entry, locals) }

pub fn CallStack.leave(edit self) {
  @stack.pop()
  @on_stack.truncate(@stack.frames.size)
}

// Replaces the newest frame with one for what the call enters from it.
pub fn CallStack.tail_call(
  edit self,
  call: Call,
  locals: [u64],
  program: Program,
  edit tables: Tables,
) {
  spec wanted = meaning_of_call(call, program, (old tables).codes.meanings, old @stack.frames)
  spec depth = (old @stack).frames.size - 1

  require @stack.frames.size > 0
  proved require @fits(program, tables)
  claim @fits(program, tables) and tables.grew_from(old tables)
  claim @stack.frames.size == depth + 1
    and @stack.frames[..depth] == (old @stack).frames[..depth]
    and @stack.frames[depth].start == (old @stack).frames[depth].start
    and @stack.words == (old @stack).words[..@stack.frames[depth].start] + locals
  claim @stack.frames[depth].entry is :tail_call(_, entered) and wanted?.target == entered

  id = @callee_id(call, program, edit tables)
  target: ProofOnly<Target> = proof_only(@instances.target(id, tables.types.terms))
  @stack.pop()
  @stack.push(:tail_call(@instances.get(id), target), locals)
  @on_stack[@stack.frames.size - 1] = id
}

// Returns what a call from the newest frame would enter.
pub inline fn CallStack.callee(
  edit self,
  call: Call,
  program: Program,
  edit tables: Tables,
) -> Frozen<Instance> {
  spec wanted = meaning_of_call(call, program, (old tables).codes.meanings, old @stack.frames)

  proved require @fits(program, tables)
  claim @has_worked_out(old self, program, tables, old tables)
  claim wanted is some(meaning) and result.stands_for(meaning.target, tables.types.terms)

  id = @callee_id(call, program, edit tables)
  @instances.get(id)
}

// Returns the type of a frame's locals, as a record.
pub inline fn CallStack.frame_type(
  edit self,
  depth: Size,
  program: Program,
  edit tables: Tables,
) -> TypeId {
  proved require @fits(program, tables), depth < @stack.frames.size
  claim @has_worked_out(old self, program, tables, old tables)
  claim result < tables.types.terms.size
    and frame_term(program, tables.codes.meanings, @stack.frames, depth)
      == tables.types.terms[result]

  id = @instance_at(depth, program, edit tables)
  @instances.frame_type(id)
}

// This works out every frame, since the newest one's arguments may come from any of them.
inline fn CallStack.callee_id(
  edit self,
  call: Call,
  program: Program,
  edit tables: Tables,
) -> InstanceId {
  spec wanted = meaning_of_call(call, program, (old tables).codes.meanings, old @stack.frames)

  proved require @fits(program, tables)
  claim @has_worked_out(old self, program, tables, old tables)
    and @on_stack.size == @stack.frames.size
  claim result < @instances.size()
    and wanted?.target == @instances.target(result, tables.types.terms)

  count = @stack.frames.size
  below: InstanceId? = if count == 0 { none } else { @instance_at(count - 1, program, edit tables) }
  @instances.entered(:call(call), below, program, edit tables)
}

// Works out the frames up to this one, from the oldest. Each is only worked out once while it
// lasts, unless everything has been forgotten since.
inline fn CallStack.instance_at(
  edit self,
  depth: Size,
  program: Program,
  edit tables: Tables,
) -> InstanceId {
  spec codes = (old tables).codes.meanings

  proved require @fits(program, tables), depth < @stack.frames.size
  claim @has_worked_out(old self, program, tables, old tables)
  claim depth < @on_stack.size <= @stack.frames.size and result < @instances.size()
  claim @stack.frames[depth].entry.function(program, codes) == @instances.get(result).function
    and @instances.arguments(result, tables.types.terms)
      == frame_arguments(program, codes, @stack.frames, depth)

  @forget_if_too_large(program, tables)
  while @on_stack.size <= depth {
    invariant @has_worked_out(old self, program, tables, old tables)

    spec (earlier, terms) = (self, tables.types.terms)
    id = @instances.entered(
      @stack.frames[@on_stack.size].entry,
      @on_stack.last(),
      program,
      edit tables,
    )
    proof stays_in_step(earlier, program, codes, terms, self, program, codes, tables.types.terms)
    @on_stack.push(id)
  }

  proof has_arguments(self, program, codes, tables.types.terms, depth)
  @on_stack[depth]
}

// A few sites and types can be combined in very many ways, and a loop that went through those would
// otherwise keep taking memory. There's room for each frame twice, so that working the stack out
// again doesn't fill it.
inline fn CallStack.forget_if_too_large(edit self, program: Program, tables: Tables) {
  proved require @fits(program, tables)
  claim @fits(program, tables) and identical(@stack, old @stack)

  excess = max(@instances.size(), @instances.callee_count()) - spare_room
  if excess > 0 and excess > program.sites.size + tables.types.size() + 2 * @stack.frames.size {
    @instances = Instances.new()
    @on_stack = []
  }
}
