import ./samples { cell, generic, list, pair, samples, t, vec3 }

fn TypeTable.id(edit self, written: Type) -> TypeId { @substitute(written, [], []) }

test "a type has one id, however it was reached" {
  var types = TypeTable.new(Definitions.new(samples()))
  vectors = types.substitute(list(t()), ["U", "T"], [types.id(:number), types.id(vec3())])
  expect vectors == types.id(list(vec3()))
  expect vectors != types.id(list(:number))
}

test "unfolding a name carries its arguments into its body" {
  var types = TypeTable.new(Definitions.new(samples() + [generic("Link", cell(t()))]))
  body = types.id(:record([("head", vec3()), ("tail", list(vec3()))]))
  expect types.unfold(types.id(cell(vec3()))) == body
  expect types.unfold(types.id(:named("Link", [vec3()]))) == body
  expect types.unfold(body) == body
}

test "an unknown argument leaves just the types that mention it unresolved" {
  var types = TypeTable.new(Definitions.new(samples()))
  unknown = types.id(:unknown)
  mentions = each(t(), list(t()), :array(pair(:number, t())), :variant([("a", :repeat(0, t()))]))
  expect not types.is_resolved(types.substitute(mentions, ["T"], [unknown]))
  expect types.is_resolved(types.substitute(list(vec3()), ["T"], [unknown]))
}

test "two types are one term whatever their fields and cases are called" {
  var types = TypeTable.new(Definitions.new(samples()))
  one = types.id(list(:variant([("a", :record([("x", :number)]))])))
  other = types.id(list(:variant([("b", :record([("y", :number)]))])))
  expect one != other and types.term_id(one) == types.term_id(other)
}

test "types that only have the same layout are different terms" {
  var types = TypeTable.new(Definitions.new(samples() + [generic("Tagged", vec3())]))
  written: List<Type> = [
    vec3(),
    :record([("x", :number), ("y", :number), ("z", :number)]),
    :repeat(3, :number),
    :named("Tagged", [:number]),
    :named("Tagged", [vec3()]),
  ]

  ids = written.map(it => types.id(it))
  expect Set.of(ids.map(id => types.term_id(id))).size == written.size
}
