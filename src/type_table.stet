// Gives each type an id once its parameters have been replaced by their arguments. Equal types get
// the same id, so a type costs one entry however large it would be to write out.
import ./description { Definitions, Member, Type }
import ./term { Form, Term, body_of, term_of }
import ./term_table { TermId, TermTable }

pub type TypeId = Size

// A Type without parameters, whose parts are ids.
pub type Node =
  | number
  | reference(TypeId)
  | array(TypeId)
  | closure
  | repeat(Size, TypeId)
  | record(List<(Text, TypeId)>)
  | variant(List<(Text, TypeId)>)
  | named(Text, List<TypeId>)
  | unknown

pub type TypeTable {
  pub readonly definitions: Definitions,

  // A node's position is its id, and its value says whether it's free of unknown types.
  nodes: Map<Node, Bool>,
  pub readonly term_table: TermTable,
  term_ids: List<TermId>,  // This is indexed by TypeId.

  // The body of each named type that has been unfolded.
  bodies: Map<TypeId, TypeId>,

  // What each id stands for.
  pub readonly terms: ProofOnly<List<Term>>,
}
  claim @terms.size == @nodes.size
  claim every id, entry in @nodes.entry_list() {
    entry.key.stands_for(@terms[id], @terms) and entry.value == @terms[id].is_resolved()
  }
  claim stand_for(@term_ids, @terms, @term_table.terms)

pub spec fn terms_of(ids: [TypeId], terms: [Term]) -> [Term] {
  ids.map(id => terms.get(id) else Term { form: :unknown })
}

// Whether these ids stand for these terms.
pub spec fn stand_for(ids: [TypeId], wanted: [Term], terms: [Term]) -> Bool {
  ids.size == wanted.size
    and every at in 0..ids.size { ids[at] < terms.size and terms[ids[at]] == wanted[at] }
}

pub spec fn Node.stands_for(self, term: Term, terms: [Term]) -> Bool {
  term.form == @form() and stand_for(@part_ids(), term.parts, terms)
}

pub fn Node.form(self) -> Form {
  match self {
    :number => :number
    :reference(_) => :reference
    :array(_) => :array
    :closure => :closure
    :repeat(count, _) => :repeat(count)
    :record(_) => :record
    :variant(_) => :variant
    :named(name, _) => :named(name)
    :unknown => :unknown
  }
}

pub spec fn Node.part_ids(self) -> [TypeId] {
  match self {
    :number | :closure | :unknown => []
    :reference(part) | :array(part) | :repeat(_, part) => [part]
    :record(members) | :variant(members) => members.map(member => member.1)
    :named(_, arguments) => arguments
  }
}

// An id never changes its meaning.
pub spec fn TypeTable.extends(self, earlier: TypeTable) -> Bool {
  identical(@definitions, earlier.definitions)
    and earlier.terms.is_prefix_of(@terms)
    and earlier.term_table.terms.is_prefix_of(@term_table.terms)
}

pub fn TypeTable.new(take definitions: Definitions) -> TypeTable {
  TypeTable {
    definitions,
    nodes: Map(),
    term_table: TermTable.new(),
    term_ids: [],
    bodies: Map(),
    terms: proof_only([]),
  }
}

pub fn TypeTable.size(self) -> Size { @nodes.size }

pub fn TypeTable.node(self, id: TypeId) -> read Node {
  claim id < @terms.size and result.stands_for(@terms[id], @terms)

  @nodes.key_at(id)
}

pub fn TypeTable.is_resolved(self, id: TypeId) -> Bool {
  claim id < @terms.size and result == @terms[id].is_resolved()

  @nodes.value_at(id)
}

pub fn TypeTable.term_id(self, id: TypeId) -> TermId {
  claim id < @terms.size and @term_table.terms.get(result) == @terms[id]

  @term_ids[id]
}

// Replaces each parameter in a checked type with the argument at the same position.
pub fn TypeTable.substitute(
  edit self,
  written: Type,
  parameters: [Text],
  arguments: [TypeId],
) -> TypeId {
  spec given = terms_of(arguments, old @terms)

  proved require every argument in arguments { argument < @terms.size }
  claim @extends(old self)
  claim result < @terms.size and @terms[result] == term_of(written, parameters, given)

  node: Node = match written {
    :number => :number
    :closure => :closure
    :unknown => :unknown
    :parameter(name) => return arguments[parameters.find(name) else panic("it has been checked")]
    :reference(target) => :reference(@substitute(target, parameters, arguments))
    :array(item) => :array(@substitute(item, parameters, arguments))
    :repeat(count, item) => :repeat(count, @substitute(item, parameters, arguments))
    :record(fields) => :record(@substitute_members(fields, parameters, arguments))
    :variant(cases) => :variant(@substitute_members(cases, parameters, arguments))
    :named(name, list) => :named(name, @substitute_each(list, parameters, arguments))
  }

  @intern(node, proof_only(term_of(written, parameters, given)))
}

pub fn TypeTable.substitute_each(
  edit self,
  written: [Type],
  parameters: [Text],
  arguments: [TypeId],
) -> List<TypeId> {
  spec given = terms_of(arguments, old @terms)

  proved require every argument in arguments { argument < @terms.size }
  claim @extends(old self)
  claim stand_for(result, written.map(each => term_of(each, parameters, given)), @terms)

  var ids = List<TypeId>()
  for each in written { ids.push(@substitute(each, parameters, arguments)) }

  ids
}

fn TypeTable.substitute_members(
  edit self,
  written: [Member],
  parameters: [Text],
  arguments: [TypeId],
) -> List<(Text, TypeId)> {
  spec given = terms_of(arguments, old @terms)

  proved require every argument in arguments { argument < @terms.size }
  claim @extends(old self)
  claim stand_for(
    result.map(member => member.1),
    written.map(member => term_of(member.1, parameters, given)),
    @terms,
  )

  var members = List<(Text, TypeId)>()
  for (name, member) in written {
    members.push((name, @substitute(member, parameters, arguments)))
  }

  members
}

// Returns a node's id, which is new unless an equal node has one.
fn TypeTable.intern(edit self, node: Node, term: ProofOnly<Term>) -> TypeId {
  proved require node.stands_for(term, @terms)
  claim @extends(old self)
  claim result < @terms.size and @terms[result] == term

  if @nodes.position(node) is some(id) { return id }

  parts = node.parts()
  is_resolved = node is not :unknown and parts.all(part => @is_resolved(part))
  term_id = @term_table.intern(node.form(), parts.map(part => @term_ids[part]), term)
  @nodes[node] = is_resolved
  @term_ids.push(term_id)
  @terms = proof_only(@terms + [term])
  @nodes.size - 1
}

// Follows a named type to the body of its definition, taking its arguments along. Names inside the
// body stay folded, since a recursive type could unfold forever.
pub fn TypeTable.unfold(edit self, id: TypeId) -> TypeId {
  claim @extends(old self)

  var current = id, names = List<TypeId>()
  while @node(current) is :named(..) and not @bodies.has(current) {
    names.push(current)
    current = @unfold_once(current)
  }

  body = @bodies.get(current) else current
  for name in names { @bodies[name] = body }

  body
}

// The result is a name too, if the definition is only an alias.
pub fn TypeTable.unfold_once(edit self, id: TypeId) -> TypeId {
  claim @extends(old self)
  claim id < old @terms.size and result < @terms.size
  claim if @terms[id].form is :named(name) {
    @terms[result] == body_of(@definitions, name, @terms[id].parts)
  }

  :named(name, arguments) = @node(id) else return id
  definition = @definitions.get(name)
  @substitute(definition.body, definition.parameters, arguments)
}

pub fn Node.parts(self) -> List<TypeId> {
  claim result == @part_ids()

  match self {
    :number | :closure | :unknown => []
    :reference(part) | :array(part) | :repeat(_, part) => [part]
    :record(members) | :variant(members) => members.map(((_, member)) => member)
    :named(_, arguments) => arguments
  }
}
