// What a compiler says about its functions, and about the calls between them.
import ./description { Definitions, Member, Type, check_distinct }
import ./term { Term, ignores_arguments, term_of }

pub type Function { index: Size }

// One place in the code where a function is called.
pub type Call { index: Size }

Function is Equal
Call is Equal

pub data Signature {
  name: Text,
  parameters: List<Text>,
  locals: List<Member>,
  captured: Type = :record([]),
}

// The callee's type arguments are written in terms of the caller's type parameters.
pub data CallSite { caller: Function?, callee: Function, arguments: List<Type> }

pub type Program { pub readonly signatures: List<Signature>, pub readonly sites: List<CallSite> }

pub fn Program.new() -> Program { Program { signatures: [], sites: [] } }

pub fn Program.add_function(
  edit self,
  definitions: Definitions,
  take signature: Signature,
) -> Function fails description.BadDescription {
  claim @extends(old self)

  check_distinct(signature.parameters)
  definitions.check(:record(signature.locals), signature.parameters)
  definitions.check(signature.captured, signature.parameters)
  @signatures.push(signature)
  Function { index: @signatures.size - 1 }
}

pub fn Program.add_call(edit self, definitions: Definitions, take site: CallSite) -> Call
    fails description.BadDescription {
  claim @extends(old self)

  callee = @signature(site.callee)
  if site.arguments.size != callee.parameters.size { fail :wrong_argument_count(callee.name) }
  for argument in site.arguments { definitions.check(argument, @parameters_in_scope(site)) }

  @sites.push(site)
  Call { index: @sites.size - 1 }
}

pub fn Program.signature(self, function: Function) -> read Signature { @signatures[function.index] }

pub fn Program.site(self, call: Call) -> read CallSite { @sites[call.index] }

pub fn Program.parameters_in_scope(self, site: CallSite) -> [Text] {
  if site.caller is some(caller) { @signature(caller).parameters } else { [] }
}

// Functions and calls are only ever added.
pub spec fn Program.extends(self, earlier: Program) -> Bool {
  earlier.signatures.is_prefix_of(@signatures) and earlier.sites.is_prefix_of(@sites)
}

// The function that a call calls.
pub spec fn Program.callee_of(self, call: Call) -> Function? { @sites.get(call.index)?.callee }

// The type arguments that a call passes, given those of its caller.
pub spec fn Program.arguments_of(self, call: Call, inherited: [Term]) -> List<Term>? {
  site = try @sites.get(call.index)
  in_scope: [Text] = if site.caller is some(caller) {
    (try @signatures.get(caller.index)).parameters
  } else {
    []
  }

  site.arguments.map(argument => term_of(argument, in_scope, inherited))
}

// A call that has no caller passes the same arguments, whatever frame is below it.
pub proof fn inherits_nothing(program: Program, call: Call, inherited: [Term]) {
  claim if program.sites.get(call.index) is some(site) and site.caller is none {
    program.arguments_of(call, inherited) == program.arguments_of(call, [])
  }

  if program.sites.get(call.index) is some(site) {
    prove every written in site.arguments {
      term_of(written, [], inherited) == term_of(written, [], [])
    } by {
      ignores_arguments(written, inherited)
    }
  }
}

// A function's locals, as a record.
pub spec fn Program.locals_of(self, function: Function, arguments: [Term]) -> Term? {
  signature = try @signatures.get(function.index)
  term_of(:record(signature.locals), signature.parameters, arguments)
}

pub spec fn Program.captured_by(self, function: Function, arguments: [Term]) -> Term? {
  signature = try @signatures.get(function.index)
  term_of(signature.captured, signature.parameters, arguments)
}
