// The simulated stack. A frame has its locals' bare words and the call or code that it was entered
// by. A call stands for a return address. A frame doesn't have its type arguments, unless a tail
// call made it.
import ./codes { Code, Codes, Instance, Meaning, Target, meaning_of, meaning_of_target }
import ./description { Definitions }
import ./program { Call, Function, Program }
import ./shape { Shape }
import ./term { Term }

pub type Entry =
  | call(Call)
  | code(Code)
  // The frame that a tail call took its arguments from has gone, so this keeps what it entered.
  | tail_call(Frozen<Instance>, ProofOnly<Target>)

pub data Frame { entry: Entry, start: Size }

pub data Stack { words: List<u64> = [], frames: List<Frame> = [] }

pub fn Stack.push(edit self, take entry: Entry, locals: [u64]) {
  @frames.push(Frame { entry, start: @words.size })
  @words.extend(locals)
}

pub fn Stack.pop(edit self) {
  require @frames.size > 0

  @words.truncate(@frames[@frames.size - 1].start)
  @frames.pop()
}

pub fn Stack.locals(self, depth: Size) -> edit [u64] {
  end = @frames.get(depth + 1)?.start else @words.size
  @words[@frames[depth].start..end]
}

pub inline fn Stack.function_at(self, depth: Size, program: Program, codes: Codes) -> Function {
  match @frames[depth].entry {
    :call(call) => program.site(call).callee
    :code(code) =>
      codes.get(code)?.instance.function else panic("a frame is only entered by a code")
    :tail_call(instance, _) => instance.function
  }
}

pub spec fn Stack.is_in_order(self) -> Bool {
  every depth, frame in @frames {
    frame.start <= @words.size and every below in 0..depth { @frames[below].start <= frame.start }
  }
}

// Whether the frame's type is resolved and has this shape, and the frame is that size.
pub spec fn Stack.has_shape(
  self,
  depth: Int,
  shape: Shape,
  program: Program,
  codes: [Meaning],
  definitions: Definitions,
) -> Bool {
  opaque
  frame_term(program, codes, @frames, depth) == shape.term
    and shape.term.is_resolved()
    and shape.follows(definitions)
    and @frames.get(depth) is some(frame)
    and frame.start + shape.size() == (@frames.get(depth + 1)?.start else @words.size)
}

// The type of a frame's locals, worked out afresh from the entries at and below it.
pub spec fn frame_term(program: Program, codes: [Meaning], frames: [Frame], depth: Int) -> Term? {
  function = try (try frames.get(depth)).entry.function(program, codes)
  program.locals_of(function, frame_arguments(program, codes, frames, depth))
}

pub spec fn Entry.function(self, program: Program, codes: [Meaning]) -> Function? {
  match self {
    :call(call) => program.callee_of(call)
    :code(code) => meaning_of(code, codes)?.target.function
    :tail_call(_, target) => target.function
  }
}

// A tail call's instance has the function and the arguments that the claims take it to have.
pub spec fn Entry.is_faithful(self, terms: [Term]) -> Bool {
  if self is :tail_call(instance, target) { instance.stands_for(target, terms) }
}

pub spec fn frame_arguments(
  program: Program,
  codes: [Meaning],
  frames: [Frame],
  depth: Int,
) -> [Term] {
  decreases max(depth + 1, 0)

  frame = frames.get(depth) else return []
  match frame.entry {
    :call(call) =>
      program.arguments_of(call, frame_arguments(program, codes, frames, depth - 1)) else []
    :code(code) => meaning_of(code, codes)?.target.arguments else []
    :tail_call(_, target) => target.arguments
  }
}

// What a call would enter on top of these frames, worked out afresh.
pub spec fn meaning_of_call(
  call: Call,
  program: Program,
  codes: [Meaning],
  frames: [Frame],
) -> Meaning? {
  function = try program.callee_of(call)
  arguments =
    try program.arguments_of(call, frame_arguments(program, codes, frames, frames.size - 1))
  meaning_of_target(Target { function, arguments }, program)
}
