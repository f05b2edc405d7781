// Why the instances that are remembered for the stack stay those of its frames.
part of call_stack

// All that's remembered is what would be worked out afresh.
pub spec fn CallStack.fits(self, program: Program, tables: Tables) -> Bool {
  tables.agree()
    and @instances.agree_with(program, tables.types.terms)
    and @is_in_step(program, tables.codes.meanings, tables.types.terms)
}

// There may be new instances and types, but the frames and their words are as they were.
pub spec fn CallStack.has_worked_out(
  self,
  earlier: CallStack,
  program: Program,
  tables: Tables,
  earlier_tables: Tables,
) -> Bool {
  @fits(program, tables) and identical(@stack, earlier.stack) and tables.grew_from(earlier_tables)
}

// Each instance was worked out from its frame's entry, and from the one below it. That goes for the
// ones that tail calls left in their frames too.
spec fn CallStack.is_in_step(self, program: Program, codes: [Meaning], terms: [Term]) -> Bool {
  opaque
  @on_stack.size <= @stack.frames.size
    and (every frame in @stack.frames { frame.entry.is_faithful(terms) })
    and every depth, id in @on_stack {
      @instances.is_entered(
        @stack.frames[depth].entry,
        @on_stack.get(depth - 1),
        id,
        program,
        codes,
        terms,
      )
    }
}

proof fn stays_in_step(
  calls: CallStack,
  program: Program,
  codes: [Meaning],
  terms: [Term],
  later: CallStack,
  later_program: Program,
  later_codes: [Meaning],
  later_terms: [Term],
) {
  about calls.is_in_step(program, codes, terms),
    later.is_in_step(later_program, later_codes, later_terms)

  require calls.is_in_step(program, codes, terms), calls.instances.agree_with(program, terms)
  require later.instances.extends(calls.instances),
    later.on_stack == calls.on_stack,
    calls.stack.frames.is_prefix_of(later.stack.frames),
    later_program.extends(program),
    codes.is_prefix_of(later_codes),
    terms.is_prefix_of(later_terms)
  require every depth in calls.stack.frames.size..later.stack.frames.size {
    later.stack.frames[depth].entry.is_faithful(later_terms)
  }

  claim later.is_in_step(later_program, later_codes, later_terms)

  prove every id in 0..calls.instances.size() {
    later.instances.arguments(id, later_terms) == calls.instances.arguments(id, terms)
  }
}

proof fn has_arguments(
  calls: CallStack,
  program: Program,
  codes: [Meaning],
  terms: [Term],
  depth: Int,
) {
  require calls.is_in_step(program, codes, terms), depth < calls.on_stack.size
  claim calls.instances.inherited(calls.on_stack.get(depth), terms)
    == frame_arguments(program, codes, calls.stack.frames, depth)

  if depth >= 0 { has_arguments(calls, program, codes, terms, depth - 1) }
}
