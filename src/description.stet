// How a compiler describes its types, and the checks that a description has to pass.

pub type Type =
  | number                   // One word of any bits, such as an integer or a float.
  | reference(Type)          // One word: an object's address, or null.
  | array(Type)              // Two words: the address of the items, and how many there are.
  | repeat(Size, Type)       // A fixed count of items, stored in place.
  | record(List<Member>)     // The fields, stored in place and in order.
  | variant(List<Member>)    // The case's position, and then room for the largest case.
  | named(Text, List<Type>)  // A definition, with its type arguments.
  | parameter(Text)          // A type parameter of the definition or function that this is in.
  | unknown                  // A type that the compiler couldn't work out.

// The name and type of a record's field, a variant's case or a function's local.
pub type Member = (Text, Type)

pub data Definition { name: Text, parameters: List<Text> = [], body: Type }

pub type BadDescription =
  | duplicate_name(Text)
  | undefined_type(Text)
  | undefined_parameter(Text)
  | wrong_argument_count(Text)
  | unknown_in_definition(Text)
  | contains_itself(Text)

BadDescription is Shown {
  fn text(self) -> Text {
    match self {
      :duplicate_name(name) => "the name {name} is used twice"
      :undefined_type(name) => "the type {name} isn't defined"
      :undefined_parameter(name) => "there's no type parameter {name} here"
      :wrong_argument_count(name) => "{name} is given the wrong number of type arguments"
      :unknown_in_definition(name) => "the definition of {name} has an unknown type in it"
      :contains_itself(name) => "{name} contains itself, with no reference or array between"
    }
  }
}

// Definitions that have passed every check. So if a type's arguments are known, then so is every
// type that it leads to, and working out its size comes to an end.
pub type Definitions { by_name: Map<Text, Definition> }

pub fn Definitions.new(list: [Definition]) -> Definitions {
  check_distinct(list.map(definition => definition.name))
  definitions = Definitions { by_name: Map.of(list, definition => (definition.name, definition)) }
  for definition in list {
    check_distinct(definition.parameters)
    definitions.check(definition.body, definition.parameters)
    if has_unknown(definition.body) { fail BadDescription.unknown_in_definition(definition.name) }
  }

  var containment = Containment {}
  for definition in list {
    _ = containment.held_parameters(definitions, definition.name)
  }

  definitions
}

pub fn Definitions.get(self, name: Str) -> read Definition {
  @by_name.get(name) else panic("a type's names are checked when it's described")
}

pub spec fn Definitions.find(self, name: Text) -> Definition? { @by_name.get(name) }

// Checks a type that's written where the given type parameters are in scope.
pub fn Definitions.check(self, written: Type, parameters: [Text]) fails BadDescription {
  match written {
    :number | :unknown => {}
    :reference(inner) | :array(inner) | :repeat(_, inner) => @check(inner, parameters)
    :record(members) | :variant(members) => {
      check_distinct(members.map(((name, _)) => name))
      for (_, member) in members { @check(member, parameters) }
    }
    :named(name, arguments) => {
      definition = @by_name.get(name) else fail :undefined_type(name)
      if arguments.size != definition.parameters.size { fail :wrong_argument_count(name) }
      for argument in arguments { @check(argument, parameters) }
    }
    :parameter(name) => if not parameters.has(name) { fail :undefined_parameter(name) }
  }
}

pub fn check_distinct(names: [Text]) fails BadDescription {
  var seen = Set<Text>()
  for name in names {
    if seen.has(name) { fail :duplicate_name(name) }
    seen.add(name)
  }
}

fn has_unknown(written: Type) -> Bool {
  match written {
    :unknown => true
    :number | :parameter(_) => false
    :reference(inner) | :array(inner) | :repeat(_, inner) => has_unknown(inner)
    :record(members) | :variant(members) => members.any(((_, member)) => has_unknown(member))
    :named(_, arguments) => arguments.any(argument => has_unknown(argument))
  }
}

// The search for a definition that holds itself in place, and so has no size. Whether `A = B<A>`
// does depends on whether B holds its parameter in place, so that's what the search works out.
type Containment { started: Set<Text> = Set(), finished: Map<Text, Set<Text>> = Map() }

// allow(may-not-terminate): it starts each definition once, and otherwise only goes into a type.
fn Containment.held_parameters(edit self, definitions: Definitions, name: Str) -> Set<Text> {
  if @finished.get(name) is some(known) { return known }
  if @started.has(name) { fail BadDescription.contains_itself(name) }

  @started.add(name)
  var held = Set<Text>()
  @add_held(definitions, definitions.get(name).body, edit held)
  @finished[name] = held
  held
}

fn Containment.add_held(edit self, definitions: Definitions, written: Type, edit held: Set<Text>) {
  match written {
    :number | :unknown | :reference(_) | :array(_) => {}
    :parameter(name) => held.add(name)
    :repeat(_, item) => @add_held(definitions, item, edit held)
    :record(members) | :variant(members) => {
      for (_, member) in members { @add_held(definitions, member, edit held) }
    }
    :named(name, arguments) => {
      held_by_named = @held_parameters(definitions, name)
      for index, parameter in definitions.get(name).parameters {
        if held_by_named.has(parameter) { @add_held(definitions, arguments[index], edit held) }
      }
    }
  }
}
