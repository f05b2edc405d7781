// A stack and its program without a heap, for the tests of frames' types.
import ./call_stack { CallStack }
import ./description { Member, Type }
import ./program { Call, CallSite, Function, Program, Signature }
import ./roots { frame_types }
import ./samples { sample_tables }
import ./tables { Tables }
import ./type_table { TypeId }

pub data Machine { tables: Tables, program: Program, calls: CallStack }

pub fn Machine.new() -> Machine {
  tables = sample_tables()
  Machine { tables, program: Program.new(), calls: CallStack.new() }
}

// Every function here has one type parameter, T.
pub fn Machine.function(edit self, name: Str, locals: [Member]) -> Function {
  @program.add_function(@tables.types.definitions, Signature { name, parameters: ["T"], locals })
}

pub fn Machine.call(edit self, caller: Function?, callee: Function, argument: Type) -> Call {
  @program.add_call(@tables.types.definitions, CallSite { caller, callee, arguments: [argument] })
}

pub fn Machine.enter(edit self, call: Call, locals: [u64]) { @calls.enter(:call(call), locals) }

pub fn Machine.resolve(edit self) -> List<TypeId> {
  frame_types(edit @calls, @program, edit @tables)
}

pub fn Machine.holding(edit self, items: [Type]) -> List<TypeId> {
  items.map(item => @tables.types.substitute(:record([("item", item)]), [], []))
}
