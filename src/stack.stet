// The simulated stack. A frame has its locals' bare words and the call that made it, which stands
// for a return address. It doesn't have its type arguments.
import ./program { Call }

pub data Frame { call: Call, start: Size }

pub data Stack { words: List<u64> = [], frames: List<Frame> = [] }

pub fn Stack.push(edit self, call: Call, locals: [u64]) {
  @frames.push(Frame { call, start: @words.size })
  @words.extend(locals)
}

pub fn Stack.pop(edit self) {
  require @frames.size > 0

  @words.truncate(@frames[@frames.size - 1].start)
  @frames.pop()
}

pub fn Stack.locals(self, depth: Size) -> edit [u64] {
  end = @frames.get(depth + 1)?.start else @words.size
  @words[@frames[depth].start..end]
}
