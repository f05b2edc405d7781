// What a compiler says about its functions, and about the calls between them.
import ./description { Definitions, Member, Type, check_distinct }

pub type Function { index: Size }

// One place in the code where a function is called.
pub type Call { index: Size }

Function is Equal
Call is Equal

pub data Signature { name: Text, parameters: List<Text>, locals: List<Member> }

// The callee's type arguments are written in terms of the caller's type parameters.
pub data CallSite { caller: Function?, callee: Function, arguments: List<Type> }

pub type Program { signatures: List<Signature>, sites: List<CallSite> }

pub fn Program.new() -> Program { Program { signatures: [], sites: [] } }

pub fn Program.add_function(
  edit self,
  definitions: Definitions,
  take signature: Signature,
) -> Function fails description.BadDescription {
  check_distinct(signature.parameters)
  definitions.check(:record(signature.locals), signature.parameters)
  @signatures.push(signature)
  Function { index: @signatures.size - 1 }
}

pub fn Program.add_call(edit self, definitions: Definitions, take site: CallSite) -> Call
    fails description.BadDescription {
  callee = @signature(site.callee)
  if site.arguments.size != callee.parameters.size { fail :wrong_argument_count(callee.name) }
  for argument in site.arguments { definitions.check(argument, @parameters_in_scope(site)) }

  @sites.push(site)
  Call { index: @sites.size - 1 }
}

pub fn Program.signature(self, function: Function) -> read Signature { @signatures[function.index] }

pub fn Program.site(self, call: Call) -> read CallSite { @sites[call.index] }

pub fn Program.parameters_in_scope(self, site: CallSite) -> [Text] {
  if site.caller is some(caller) { @signature(caller).parameters } else { [] }
}
