import random
import ./samples { generic, list, option, pair, samples, t }

fn define(body: Type) { _ = Definitions.new(samples() + [generic("New", body)]) }

fn itself(argument: Type) -> Type { :named("New", [argument]) }

test "names have to be defined, and given the right number of arguments" {
  define(pair(t(), list(:number)))
  expect define(:array(:named("Vec4", []))) fails :undefined_type("Vec4")
  expect define(list(:parameter("U"))) fails :undefined_parameter("U")
  expect define(:named("Pair", [:number])) fails :wrong_argument_count("Pair")
  expect define(:named("Vec3", [:number])) fails :wrong_argument_count("Vec3")
}

test "a name can't be used twice" {
  twice = Definition { name: "Twice", parameters: ["T", "T"], body: :number }
  expect Definitions.new([twice]) fails :duplicate_name("T")
  expect Definitions.new(samples() + samples()) fails :duplicate_name("Vec3")
  expect define(:record([("x", :number), ("x", t())])) fails :duplicate_name("x")
  expect define(:variant([("x", :number), ("x", t())])) fails :duplicate_name("x")
}

test "a definition can't hide an unknown type" {
  hidden = each(Type.unknown, list(:unknown), :array(:unknown), :record([("x", :unknown)]))
  expect define(hidden) fails :unknown_in_definition("New")
}

test "a type can't hold itself in place, even through another's parameter" {
  body = each(
    itself(t()),
    itself(pair(t(), t())),
    :repeat(2, itself(:number)),
    option(itself(t())),
    pair(:number, option(itself(t()))),
  )

  expect define(body) fails :contains_itself("New")
}

test "two types can't hold each other in place" {
  cycle = [generic("A", :named("B", [t()])), generic("B", :named("A", [t()]))]
  expect Definitions.new(cycle) fails :contains_itself("A")
}

test "a type can refer to itself, and a generic type can be its own argument" {
  define(each(Type.reference(itself(t())), :array(itself(t())), option(option(t()))))

  pointer = generic("Pointer", :reference(t()))
  _ = Definitions.new([generic("New", :named("Pointer", [itself(t())])), pointer])
}

fn any_body(edit rng: random.Rng, depth: Int) -> Type {
  if depth <= 0 {
    return if rng.below(3) == 0 { :number } else { t() }
  }

  inner = any_body(edit rng, depth - 1)
  match rng.below(6) {
    0 => :reference(inner)
    1 => :repeat(2, inner)
    2 => :record([("a", inner), ("b", any_body(edit rng, depth - 1))])
    3 => :variant([("a", inner), ("b", any_body(edit rng, depth - 1))])
    else => :named("D{rng.below(3)}", [inner])
  }
}

// Unfolds all that a type holds in place. `arguments` has T for each definition that it's inside.
fn ends_within(levels: Int, defined: [Definition], written: Type, arguments: [Type]) -> Bool {
  if levels <= 0 { return false }

  match written {
    :repeat(_, item) => ends_within(levels - 1, defined, item, arguments)
    :record(members) | :variant(members) =>
      members.all(((_, member)) => ends_within(levels - 1, defined, member, arguments))
    :named(name, given) => {
      definition = defined.first_where(it => it.name == name) else panic("it's defined")
      ends_within(levels - 1, defined, definition.body, arguments + given)
    }
    :parameter(_) => {
      last = arguments.size - 1
      ends_within(levels - 1, defined, arguments[last], arguments[..last])
    }
    else => true
  }
}

test "definitions are refused just when one of them unfolds without end" (seed: u32) {
  var rng = random.new(seed)
  drawn = List.filled_by(3, index => generic("D{index}", any_body(edit rng, 2)))
  if drawn.all(it => ends_within(100, drawn, it.body, [:number])) {
    expect Definitions.new(drawn) succeeds
  } else {
    expect Definitions.new(drawn) fails :contains_itself(_)
  }
}

test "every part of a type is checked, whatever holds it" {
  (part, problem) = each(
    (Type.unknown, BadDescription.unknown_in_definition("New")),
    (Type.parameter("U"), BadDescription.undefined_parameter("U")),
    (Type.named("Vec4", []), BadDescription.undefined_type("Vec4")),
  )

  holder = each(
    Type.reference(part),
    :array(part),
    :repeat(2, part),
    :record([("a", :number), ("b", part)]),
    :variant([("a", :number), ("b", part)]),
    pair(:number, part),
  )

  expect define(holder) fails problem
}
