import ./description { Definitions, Type }
import ./samples { cell, generic, id_of, list, nest, option, pair, sample_tables, t, vec3 }
import ./tables { Tables }

fn size(written: Type) -> Int {
  var tables = sample_tables()
  id = id_of(edit tables, written)
  tables.layouts.size_of(id, edit tables.types)
}

test "a type takes the words of its parts, and no more" {
  expect size(vec3()) == 3
  expect size(:record([])) == 0
  expect size(list(vec3())) == 1 and size(:array(vec3())) == 2
  expect size(:repeat(4, vec3())) == 12 and size(:repeat(0, vec3())) == 0
  expect size(cell(:number)) == 2 and size(cell(pair(vec3(), vec3()))) == 7
  expect size(:named("Nest", [vec3()])) == 4
}

test "a variant takes its case number and its largest case" {
  expect size(option(vec3())) == 4 and size(:variant([])) == 1
  expect size(:variant([("a", vec3()), ("b", :repeat(5, :number)), ("c", :number)])) == 6
}

test "a type with an unknown part has no layout" {
  expect size(each(Type.unknown, list(:unknown), option(:unknown))) fails :unresolved
}

test "a size can't overflow" {
  huge: Type = :repeat(1 << 56, :number)
  expect size(huge) == 1 << 56 and size(nest(huge)) == 1
  expect size(each(Type.repeat(1 << 56, huge), pair(huge, :number), option(huge))) fails :too_large
}

test "a layout is only worked out once" {
  var tables = sample_tables()
  id = id_of(edit tables, cell(vec3()))
  first = tables.layouts.get_or_work_out(id, edit tables.types)
  count = tables.layouts.count
  expect tables.layouts.get_or_work_out(id, edit tables.types) == first
    and tables.layouts.count == count
}

test "a very deep type is laid out without running out of stack" {
  var tables = sample_tables(), id = id_of(edit tables, :number)
  for _ in 0..30_000 { id = tables.types.substitute(option(t()), ["T"], [id]) }
  expect tables.layouts.size_of(id, edit tables.types) == 30_001
}

fn steps_in(edit tables: Tables, written: Type) -> List<Step> {
  id = id_of(edit tables, written)
  layout = tables.layouts.get_or_work_out(id, edit tables.types) else panic("the type is small")
  tables.layouts.steps_of(layout)
}

test "a type that has only numbers has no steps" {
  var tables = sample_tables()
  numbers = each(vec3(), option(vec3()), :repeat(9, vec3()), :repeat(0, list(:number)))
  expect steps_in(edit tables, numbers).is_empty()
}

test "a record's steps lead to its references" {
  var tables = sample_tables()
  expect steps_in(edit tables, pair(cell(vec3()), :array(:number))) == [
    Step { offset: 3, action: :reference(id_of(edit tables, cell(vec3()))) },
    Step { offset: 4, action: :array(id_of(edit tables, :number)) },
  ]
}

test "a variant's step names the type of each case" {
  var tables = sample_tables()
  steps = steps_in(edit tables, pair(vec3(), option(list(:number))))
  expect steps == [Step { offset: 3, action: :variant(0, 2) }]
  cases = [id_of(edit tables, :record([])), id_of(edit tables, list(:number))]
  expect tables.layouts.cases == cases
}

test "a type's steps don't double as its size does" {
  var tables = sample_tables(), id = id_of(edit tables, list(:number))
  for _ in 0..50 { id = tables.types.substitute(pair(t(), t()), ["T"], [id]) }
  expect tables.layouts.size_of(id, edit tables.types) == 1 << 50
    and tables.layouts.steps.size < 1000
}

test "a repeat of one item leads straight to that item's references" {
  var tables = sample_tables()
  expect steps_in(edit tables, :repeat(1, :repeat(1, :reference(vec3()))))
    == [Step { offset: 0, action: :reference(id_of(edit tables, vec3())) }]
}

test "an alias of an alias uses the layout that's remembered for it" {
  var tables = Tables.new(Definitions.new([generic("Same", t())]))
  var id = id_of(edit tables, :number)
  for _ in 0..30_000 {
    id = tables.types.substitute(:named("Same", [t()]), ["T"], [id])
    expect tables.layouts.size_of(id, edit tables.types) == 1
  }
}
