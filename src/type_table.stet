// Gives each type an id once its parameters have been replaced by their arguments. Equal types get
// the same id, so a type costs one entry however large it would be to write out.
import ./description { Definitions, Type }

pub type TypeId = Size

// A Type without parameters, whose parts are ids.
pub type Node =
  | number
  | reference(TypeId)
  | array(TypeId)
  | repeat(Size, TypeId)
  | record(List<(Text, TypeId)>)
  | variant(List<(Text, TypeId)>)
  | named(Text, List<TypeId>)
  | unknown

pub type TypeTable {
  pub readonly definitions: Definitions,

  // A node's position is its id, and its value says whether it's free of unknown types.
  nodes: Map<Node, Bool>,
}

pub fn TypeTable.new(take definitions: Definitions) -> TypeTable {
  TypeTable { definitions, nodes: Map() }
}

pub fn TypeTable.node(self, id: TypeId) -> read Node { @nodes.key_at(id) }

pub fn TypeTable.is_resolved(self, id: TypeId) -> Bool { @nodes.value_at(id) }

// Replaces each parameter in a checked type with the argument at the same position.
pub fn TypeTable.substitute(
  edit self,
  written: Type,
  parameters: [Text],
  arguments: [TypeId],
) -> TypeId {
  node: Node = match written {
    :number => :number
    :unknown => :unknown
    :parameter(name) => return arguments[parameters.find(name) else panic("it has been checked")]
    :reference(target) => :reference(@substitute(target, parameters, arguments))
    :array(item) => :array(@substitute(item, parameters, arguments))
    :repeat(count, item) => :repeat(count, @substitute(item, parameters, arguments))
    :record(fields) => {
      :record(fields.map(((name, field)) => (name, @substitute(field, parameters, arguments))))
    }
    :variant(cases) => {
      :variant(cases.map(((name, held)) => (name, @substitute(held, parameters, arguments))))
    }
    :named(name, given) => :named(name, given.map(each => @substitute(each, parameters, arguments)))
  }

  is_resolved = node is not :unknown and node.parts().all(part => @is_resolved(part))
  @nodes.position_or_insert(node, is_resolved)
}

// Follows a named type to the body of its definition, taking its arguments along. Names inside the
// body stay folded, since a recursive type could unfold forever.
pub fn TypeTable.unfold(edit self, id: TypeId) -> TypeId {
  var current = id
  while @node(current) is :named(..) { current = @unfold_once(current) }

  current
}

// The result is a name too, if the definition is only an alias.
pub fn TypeTable.unfold_once(edit self, id: TypeId) -> TypeId {
  :named(name, arguments) = @node(id) else return id
  definition = @definitions.get(name)
  @substitute(definition.body, definition.parameters, arguments)
}

pub fn Node.parts(self) -> List<TypeId> {
  match self {
    :number | :unknown => []
    :reference(part) | :array(part) | :repeat(_, part) => [part]
    :record(members) | :variant(members) => members.map(((_, member)) => member)
    :named(_, arguments) => arguments
  }
}
