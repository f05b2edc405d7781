// What a type is, for claims. A term is a type that's written out in full, with no parameters and
// no ids, so nothing that's said about one depends on what has been remembered.
import ./description { Definitions, Type }

pub type Form =
  | number
  | reference
  | array
  | closure
  | repeat(Int)
  | record
  | variant
  | named(Text)
  | unknown

// The names of fields and cases are left out, since they don't affect a layout.
pub spec data Term { form: Form, parts: List<Term> = [] }

// Replaces each parameter with the argument at the same position.
pub spec fn term_of(written: Type, parameters: [Text], arguments: [Term]) -> Term {
  match written {
    :number => Term { form: :number }
    :closure => Term { form: :closure }
    :unknown => Term { form: :unknown }
    :parameter(name) => arguments.get(parameters.find(name) else -1) else Term { form: :unknown }
    :reference(target) => Term { form: :reference, parts: [term_of(target, parameters, arguments)] }
    :array(item) => Term { form: :array, parts: [term_of(item, parameters, arguments)] }
    :repeat(count, item) => Term {
      form: :repeat(count),
      parts: [term_of(item, parameters, arguments)],
    }
    :record(fields) => Term {
      form: :record,
      parts: fields.map(field => term_of(field.1, parameters, arguments)),
    }
    :variant(cases) => Term {
      form: :variant,
      parts: cases.map(case => term_of(case.1, parameters, arguments)),
    }
    :named(name, given) => Term {
      form: :named(name),
      parts: given.map(each => term_of(each, parameters, arguments)),
    }
  }
}

// With no parameters in scope, the arguments make no difference.
pub proof fn ignores_arguments(written: Type, arguments: [Term]) {
  claim term_of(written, [], arguments) == term_of(written, [], [])

  match written {
    :number | :closure | :unknown | :parameter(_) => {}
    :reference(part) | :array(part) | :repeat(_, part) => ignores_arguments(part, arguments)
    :record(members) | :variant(members) => {
      prove every member in members {
        term_of(member.1, [], arguments) == term_of(member.1, [], [])
      } by {
        ignores_arguments(member.1, arguments)
      }
    }
    :named(_, given) => {
      prove every each in given { term_of(each, [], arguments) == term_of(each, [], []) } by {
        ignores_arguments(each, arguments)
      }
    }
  }
}

pub spec fn Term.is_resolved(self) -> Bool {
  @form is not :unknown and every part in @parts { part.is_resolved() }
}

// The body of a definition, with these type arguments.
pub spec fn body_of(definitions: Definitions, name: Text, arguments: [Term]) -> Term {
  definition = definitions.find(name) else return Term { form: :unknown }
  term_of(definition.body, definition.parameters, arguments)
}
