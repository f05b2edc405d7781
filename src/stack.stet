// The simulated stack. A frame has its locals' bare words and the call that made it, which stands
// for a return address. It doesn't have its type arguments.
import ./description { Definitions }
import ./program { Call, Program }
import ./shape { Shape }
import ./term { Term }

pub data Frame { call: Call, start: Size }

pub data Stack { words: List<u64> = [], frames: List<Frame> = [] }

pub fn Stack.push(edit self, call: Call, locals: [u64]) {
  @frames.push(Frame { call, start: @words.size })
  @words.extend(locals)
}

pub fn Stack.pop(edit self) {
  require @frames.size > 0

  @words.truncate(@frames[@frames.size - 1].start)
  @frames.pop()
}

pub fn Stack.locals(self, depth: Size) -> edit [u64] {
  end = @frames.get(depth + 1)?.start else @words.size
  @words[@frames[depth].start..end]
}

pub spec fn Stack.is_in_order(self) -> Bool {
  every depth, frame in @frames {
    frame.start <= @words.size and every below in 0..depth { @frames[below].start <= frame.start }
  }
}

// Whether the frame's type is resolved and has this shape, and the frame is that size.
pub spec fn Stack.has_shape(
  self,
  depth: Int,
  shape: Shape,
  program: Program,
  definitions: Definitions,
) -> Bool {
  opaque
  frame_term(program, @frames, depth) == shape.term
    and shape.term.is_resolved()
    and shape.follows(definitions)
    and @frames.get(depth) is some(frame)
    and frame.start + shape.size() == (@frames.get(depth + 1)?.start else @words.size)
}

// The type of a frame's locals, worked out afresh from the calls at and below it.
pub spec fn frame_term(program: Program, frames: [Frame], depth: Int) -> Term? {
  callee = try program.callee_of((try frames.get(depth)).call)
  program.locals_of(callee, frame_arguments(program, frames, depth))
}

pub spec fn frame_arguments(program: Program, frames: [Frame], depth: Int) -> [Term] {
  decreases max(depth + 1, 0)

  frame = frames.get(depth) else return []
  program.arguments_of(frame.call, frame_arguments(program, frames, depth - 1)) else []
}
