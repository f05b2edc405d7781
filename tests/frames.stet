// Ways to put values on the stack. This isn't a .tests file, so that the scripts can use it too.
import tagless { Memory, Type }

// Enters a new function, `hold<T>(item: T)`, with the given type as T.
pub fn hold(edit memory: Memory, item: Type, value: [u64]) {
  function = memory.add_function("hold", ["T"], [("item", :parameter("T"))])
  memory.enter(memory.add_call(none, function, [item]), value)
}

// Enters a new function that isn't generic, and has a local of each of these types.
pub fn enter_main(edit memory: Memory, locals: [Type], words: [u64]) {
  main = memory.add_function("main", [], List.filled_by(locals.size, at => ("v{at}", locals[at])))
  memory.enter(memory.add_call(none, main, []), words)
}
