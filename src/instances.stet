// Works out which instance a frame's entry enters, and the type of its locals, and remembers the
// answers. A call site says what its callee's type arguments are, given its caller's. A code or a
// tail call's entry says them outright.
import ./codes { Instance, Meaning, Target, meaning_of }
import ./program { Call, Program, inherits_nothing }
import ./stack { Entry }
import ./tables { Tables }
import ./term { Term }
import ./type_table { TypeId, terms_of }

pub type InstanceId = Size

pub type Instances {
  // An instance's position is its id, and its value is its locals, as a record.
  by_id: Map<Frozen<Instance>, TypeId>,

  // The instance that a call makes, given the instance of the frame below it.
  callees: Map<(Call, InstanceId?), InstanceId>,
}

// Everything that's remembered is what would be worked out afresh.
pub spec fn Instances.agree_with(self, program: Program, terms: [Term]) -> Bool {
  opaque
  (every id, entry in @by_id.entry_list() {
    (every argument in entry.key.arguments { argument < terms.size })
      and entry.value < terms.size
      and program.locals_of(entry.key.function, @arguments(id, terms)) == terms[entry.value]
  }) and every key, id in @callees { @is_callee(key.0, key.1, id, program, terms) }
}

spec fn Instances.is_callee(
  self,
  call: Call,
  below: InstanceId?,
  id: InstanceId,
  program: Program,
  terms: [Term],
) -> Bool {
  id < @by_id.size
    and (below is none or (below else 0) < @by_id.size)
    and program.callee_of(call) == @by_id.entry_list()[id].key.function
    and program.arguments_of(call, @inherited(below, terms)) == @arguments(id, terms)
}

pub spec fn Instances.is_entered(
  self,
  entry: Entry,
  below: InstanceId?,
  id: InstanceId,
  program: Program,
  codes: [Meaning],
  terms: [Term],
) -> Bool {
  match entry {
    :call(call) => @is_callee(call, below, id, program, terms)
    :code(code) => id < @by_id.size and meaning_of(code, codes)?.target == @target(id, terms)
    :tail_call(_, target) => id < @by_id.size and target == @target(id, terms)
  }
}

pub spec fn Instances.arguments(self, id: Int, terms: [Term]) -> [Term] {
  entry = @by_id.entry_list().get(id) else return []
  terms_of(entry.key.arguments, terms)
}

pub spec fn Instances.target(self, id: InstanceId, terms: [Term]) -> Target {
  Target { function: @by_id.entry_list()[id].key.function, arguments: @arguments(id, terms) }
}

pub spec fn Instances.inherited(self, below: InstanceId?, terms: [Term]) -> [Term] {
  if below is some(id) { @arguments(id, terms) } else { [] }
}

// There may be new instances, but no others have changed.
pub spec fn Instances.extends(self, earlier: Instances) -> Bool {
  earlier.by_id.entry_list().is_prefix_of(@by_id.entry_list())
}

// New functions, calls and types change nothing that's remembered.
pub proof fn still_agree(
  instances: Instances,
  program: Program,
  terms: [Term],
  later_program: Program,
  later_terms: [Term],
) {
  about instances.agree_with(program, terms), instances.agree_with(later_program, later_terms)

  require instances.agree_with(program, terms),
    later_program.extends(program),
    terms.is_prefix_of(later_terms)

  claim instances.agree_with(later_program, later_terms)
  claim every id: Int {
    instances.arguments(id, later_terms) == instances.arguments(id, terms)
  }
}

pub fn Instances.new() -> Instances { Instances { by_id: Map(), callees: Map() } }

pub fn Instances.size(self) -> Size { @by_id.size }
pub fn Instances.callee_count(self) -> Size { @callees.size }
pub fn Instances.get(self, id: InstanceId) -> read Frozen<Instance> { @by_id.key_at(id) }
pub fn Instances.frame_type(self, id: InstanceId) -> TypeId { @by_id.value_at(id) }

// `below` is the instance of the frame below the entry's, if there is one.
pub inline fn Instances.entered(
  edit self,
  entry: Entry,
  below: InstanceId?,
  program: Program,
  edit tables: Tables,
) -> InstanceId {
  proved require tables.agree(),
    @agree_with(program, tables.types.terms),
    below is none or (below else 0) < @by_id.size,
    entry.is_faithful(tables.types.terms)
  claim @agree_with(program, tables.types.terms) and tables.grew_from(old tables)
  claim @extends(old self)
  claim @is_entered(entry, below, result, program, tables.codes.meanings, tables.types.terms)
  claim @inherited(below, tables.types.terms) == (old self).inherited(below, old tables.types.terms)

  match entry {
    :call(call) => {
      // A call that has no caller has no parameters in scope, so it ignores the frame below.
      from = if program.site(call).caller is none { none } else { below }
      proof inherits_nothing(program, call, @inherited(below, tables.types.terms))
      @callees.get((call, from)) else @instantiate(call, from, program, edit tables)
    }
    :code(code) => {
      callee = tables.codes.get(code) else panic("a frame is only entered by a code")
      @intern(callee.instance, program, edit tables)
    }
    :tail_call(instance, _) => @intern(instance, program, edit tables)
  }
}

fn Instances.instantiate(
  edit self,
  call: Call,
  below: InstanceId?,
  program: Program,
  edit tables: Tables,
) -> InstanceId {
  proved require tables.agree(),
    @agree_with(program, tables.types.terms),
    below is none or (below else 0) < @by_id.size
  claim @agree_with(program, tables.types.terms) and tables.grew_from(old tables)
  claim @extends(old self)
  claim @is_callee(call, below, result, program, tables.types.terms)
  claim @inherited(below, tables.types.terms) == (old self).inherited(below, old tables.types.terms)

  site = program.site(call)
  in_scope = program.parameters_in_scope(site)
  inherited: List<TypeId> = if below is some(id) { @by_id.key_at(id).arguments } else { [] }
  arguments = tables.types.substitute_each(site.arguments, in_scope, inherited)
  spec passed = terms_of(arguments, tables.types.terms)
  prove program.arguments_of(call, @inherited(below, old tables.types.terms)) == passed

  id = @intern(Frozen.of(Instance { function: site.callee, arguments }), program, edit tables)
  @callees[(call, below)] = id
  id
}

// Returns an instance's id, which is new unless it's remembered.
fn Instances.intern(
  edit self,
  instance: Frozen<Instance>,
  program: Program,
  edit tables: Tables,
) -> InstanceId {
  spec passed = terms_of(instance.arguments, old tables.types.terms)

  proved require tables.agree(),
    @agree_with(program, tables.types.terms),
    every argument in instance.arguments { argument < tables.types.terms.size }
  claim @agree_with(program, tables.types.terms) and tables.grew_from(old tables)
  claim @extends(old self) and result < @by_id.size
  claim @target(result, tables.types.terms)
    == Target { function: instance.function, arguments: passed }

  if @by_id.position(instance) is some(id) { return id }

  callee = program.signature(instance.function)
  frame_type =
    tables.types.substitute(:record(callee.locals), callee.parameters, instance.arguments)
  proof still_agree(self, program, old tables.types.terms, program, tables.types.terms)
  prove terms_of(instance.arguments, tables.types.terms) == passed
  @by_id.position_or_insert(instance, frame_type)
}
