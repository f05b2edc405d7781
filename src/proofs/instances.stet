// Why the instances that are remembered for the stack stay those of its frames.
part of instances

// Each was worked out from its frame's entry, and from the one below it. That goes for the ones
// that tail calls left in their frames too.
pub spec fn Instances.are_of(
  self,
  frames: [Frame],
  program: Program,
  codes: [Meaning],
  terms: [Term],
) -> Bool {
  opaque
  @on_stack.size <= frames.size
    and (every frame in frames { is_faithful(frame.entry, terms) })
    and every depth, id in @on_stack {
      @is_entered(frames[depth].entry, @on_stack.get(depth - 1), id, program, codes, terms)
    }
}

// A tail call's instance has the function and the arguments that the claims take it to have.
pub spec fn is_faithful(entry: Entry, terms: [Term]) -> Bool {
  if entry is :tail_call(instance, target) { instance.stands_for(target, terms) }
}

spec fn Instances.is_entered(
  self,
  entry: Entry,
  below: InstanceId?,
  id: InstanceId,
  program: Program,
  codes: [Meaning],
  terms: [Term],
) -> Bool {
  match entry {
    :call(call) => @is_callee(call, below, id, program, terms)
    :code(code) => id < @frame_types.size and meaning_of(code, codes)?.target == @target(id, terms)
    :tail_call(_, target) => id < @frame_types.size and target == @target(id, terms)
  }
}

pub spec fn Instances.fit(self, stack: Stack, program: Program, tables: Tables) -> Bool {
  tables.agree()
    and @agree_with(program, tables.types.terms)
    and @are_of(stack.frames, program, tables.codes.meanings, tables.types.terms)
}

// There may be new instances, but no others have changed.
pub spec fn Instances.extends(self, earlier: Instances) -> Bool {
  earlier.frame_types.entry_list().is_prefix_of(@frame_types.entry_list())
    and @on_stack == earlier.on_stack
}

pub proof fn still_are_of(
  instances: Instances,
  frames: [Frame],
  program: Program,
  codes: [Meaning],
  terms: [Term],
  later: Instances,
  later_frames: [Frame],
  later_program: Program,
  later_codes: [Meaning],
  later_terms: [Term],
) {
  about instances.are_of(frames, program, codes, terms),
    later.are_of(later_frames, later_program, later_codes, later_terms)

  require instances.are_of(frames, program, codes, terms), instances.agree_with(program, terms)
  require later.extends(instances),
    frames.is_prefix_of(later_frames),
    later_program.extends(program),
    codes.is_prefix_of(later_codes),
    terms.is_prefix_of(later_terms)
  require every depth in frames.size..later_frames.size {
    is_faithful(later_frames[depth].entry, later_terms)
  }

  claim later.are_of(later_frames, later_program, later_codes, later_terms)

  prove every id in 0..instances.frame_types.size {
    later.arguments(id, later_terms) == instances.arguments(id, terms)
  }
}

proof fn have_arguments(
  instances: Instances,
  frames: [Frame],
  program: Program,
  codes: [Meaning],
  terms: [Term],
  depth: Int,
) {
  require instances.are_of(frames, program, codes, terms), depth < instances.on_stack.size
  claim instances.inherited(instances.on_stack.get(depth), terms)
    == frame_arguments(program, codes, frames, depth)

  if depth >= 0 {
    have_arguments(instances, frames, program, codes, terms, depth - 1)
  }
}
