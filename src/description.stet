// How a compiler describes its types, and the checks that a description has to pass.

pub type Type =
  | number                   // One word of any bits, such as an integer or a float.
  | reference(Type)          // One word: an object's address, or null.
  | array(Type)              // Two words: the address of the items, and how many there are.
  | closure                  // Two words: a code, and the address of what it captured, or null.
  | repeat(Size, Type)       // A fixed count of items, stored in place.
  | record(List<Member>)     // The fields, stored in place and in order.
  | variant(List<Member>)    // The case's position, and then room for the largest case.
  | named(Text, List<Type>)  // A definition, with its type arguments.
  | parameter(Text)          // A type parameter of the definition or function that this is in.
  | unknown                  // A type that the compiler couldn't work out.

// The name and type of a record's field, a variant's case or a function's local.
pub type Member = (Text, Type)

pub data Definition { name: Text, parameters: List<Text> = [], body: Type }

pub type BadDescription =
  | duplicate_name(Text)
  | undefined_type(Text)
  | undefined_parameter(Text)
  | wrong_argument_count(Text)
  | unknown_in_definition(Text)
  | contains_itself(Text)

BadDescription is Shown {
  fn text(self) -> Text {
    match self {
      :duplicate_name(name) => "the name {name} is used twice"
      :undefined_type(name) => "the type {name} isn't defined"
      :undefined_parameter(name) => "there's no type parameter {name} here"
      :wrong_argument_count(name) => "{name} is given the wrong number of type arguments"
      :unknown_in_definition(name) => "the definition of {name} has an unknown type in it"
      :contains_itself(name) => "{name} contains itself, with no reference or array between"
    }
  }
}

// Definitions that have passed every check. So if a type's arguments are known, then so is every
// type that it leads to, and working out its size comes to an end.
pub type Definitions { by_name: Map<Text, Definition> }

pub fn Definitions.new(list: [Definition]) -> Definitions {
  check_distinct(list.map(definition => definition.name))
  definitions = Definitions { by_name: Map.of(list, definition => (definition.name, definition)) }
  for definition in list {
    check_distinct(definition.parameters)
    definitions.check(definition.body, definition.parameters)
    if has_unknown(definition.body) { fail BadDescription.unknown_in_definition(definition.name) }
  }

  var containment = Containment {}
  for definition in list { containment.search(definitions, definition) }

  definitions
}

pub fn Definitions.get(self, name: Str) -> read Definition {
  @by_name.get(name) else panic("a type's names are checked when it's described")
}

pub spec fn Definitions.find(self, name: Text) -> Definition? { @by_name.get(name) }

// Checks a type that's written where the given type parameters are in scope.
pub fn Definitions.check(self, written: Type, parameters: [Text]) fails BadDescription {
  match written {
    :number | :closure | :unknown => {}
    :reference(inner) | :array(inner) | :repeat(_, inner) => @check(inner, parameters)
    :record(members) | :variant(members) => {
      check_distinct(members.map(((name, _)) => name))
      for (_, member) in members { @check(member, parameters) }
    }
    :named(name, arguments) => {
      definition = @by_name.get(name) else fail :undefined_type(name)
      if arguments.size != definition.parameters.size { fail :wrong_argument_count(name) }
      for argument in arguments { @check(argument, parameters) }
    }
    :parameter(name) => if not parameters.has(name) { fail :undefined_parameter(name) }
  }
}

pub fn check_distinct(names: [Text]) fails BadDescription {
  var seen = Set<Text>()
  for name in names {
    if seen.has(name) { fail :duplicate_name(name) }
    seen.add(name)
  }
}

fn has_unknown(written: Type) -> Bool {
  match written {
    :unknown => true
    :number | :closure | :parameter(_) => false
    :reference(inner) | :array(inner) | :repeat(_, inner) => has_unknown(inner)
    :record(members) | :variant(members) => members.any(((_, member)) => has_unknown(member))
    :named(_, arguments) => arguments.any(argument => has_unknown(argument))
  }
}

// The search for a definition that holds itself in place, and so has no size. Whether `A = B<A>`
// does depends on whether B holds its parameter in place, so that's what the search works out.
type Containment { started: Set<Text> = Set(), finished: Map<Text, Set<Text>> = Map() }

// A definition that's being searched. `waiting` has the types that it holds, with the next one
// last.
type Visit { name: Str, waiting: List<read Type>, held: Set<Text> = Set() }

// This doesn't recurse, since a chain of definitions can be as long as the program.
fn Containment.search(edit self, definitions: Definitions, root: Definition) {
  if @started.has(root.name) { return }

  @started.add(root.name)
  var path: List<Visit> = [Visit { name: root.name, waiting: [root.body] }]
  while edit path.last() is some(visit) {
    written = visit.waiting.pop() else {
      @finished[visit.name] = visit.held
      path.pop()
      continue
    }

    match written {
      :number | :unknown | :reference(_) | :array(_) | :closure => {}
      :parameter(name) => visit.held.add(name)
      :repeat(_, item) => visit.waiting.push(item)
      :record(members) | :variant(members) => {
        for (_, member) in reverse members { visit.waiting.push(member) }
      }
      :named(name, arguments) => {
        definition = definitions.get(name)
        if @finished.get(name) is some(held) {
          for index, parameter in reverse definition.parameters {
            if held.has(parameter) { visit.waiting.push(arguments[index]) }
          }
        } else {
          if @started.has(name) { fail BadDescription.contains_itself(name) }

          // Come back to this type once its definition has been searched.
          @started.add(name)
          visit.waiting.push(written)
          path.push(Visit { name, waiting: [definition.body] })
        }
      }
    }
  }
}
