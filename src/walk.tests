import ./samples { id_of, option, pair, sample_tables, t, vec3 }

fn links_in(edit tables: Tables, view: View, words: [u64]) -> List<Link> {
  _ = tables.layouts.get_or_work_out(view.item, edit tables.types)
  var walk = Walk.new(view, words, tables), links = List<Link>()
  while walk.next_link(words, tables) is some(link) { links.push(link) }
  links
}

test "references are listed in order, without nulls or those of other cases" {
  var tables = sample_tables()
  item = id_of(edit tables, pair(option(:reference(vec3())), :array(vec3())))
  target = id_of(edit tables, vec3())
  vector = tables.types.term_id(target)
  view = View { at: 1, item, count: 2 }
  expect links_in(edit tables, view, [9, 1, 9, 9, 5, 0, 9, null, 6])
    == [Link { at: 2, item: vector, count: 1 }, Link { at: 3, item: vector, count: 5 }]
  expect links_in(edit tables, view, [9, 1, 9, 9, 5, 2, 9, null, 6]) fails FaultAt {
    area: :heap,
    at: 5,
    fault: :no_such_case,
  }
}

test "a very deep value is walked without running out of stack" {
  var tables = sample_tables(), item = id_of(edit tables, :reference(:number))
  for _ in 0..30_000 {
    item = tables.types.substitute(:variant([("only", t())]), ["T"], [item])
  }

  words = List.filled(30_000, u64(0)) + [1]
  expect links_in(edit tables, View { at: 0, item, count: 1 }, words).map(link => link.at)
    == [30_000]
}
