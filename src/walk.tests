import ./samples { option, pair, sample_layouts, t, vec3 }

fn links_in(edit layouts: Layouts, view: View, words: [u64]) -> List<Link> {
  _ = layouts.get_or_work_out(view.item)
  var walk = Walk.new(view), links = List<Link>()
  while walk.next(words, layouts) is some(link) { links.push(link) }
  links
}

test "references are listed in order, without nulls or those of other cases" {
  var layouts = sample_layouts()
  item = layouts.substitute(pair(option(:reference(vec3())), :array(vec3())), [], [])
  target = layouts.substitute(vec3(), [], [])
  vector = layouts.types.term_id(target)
  view = View { at: 1, item, count: 2 }
  expect links_in(edit layouts, view, [9, 1, 9, 9, 5, 0, 9, null, 6])
    == [Link { at: 2, item: vector, count: 1 }, Link { at: 3, item: vector, count: 5 }]
  expect links_in(edit layouts, view, [9, 1, 9, 9, 5, 2, 9, null, 6]) fails NoSuchCase { at: 5 }
}

test "a very deep value is walked without running out of stack" {
  var layouts = sample_layouts(), item = layouts.substitute(:reference(:number), [], [])
  for _ in 0..30_000 {
    item = layouts.substitute(:variant([("only", t())]), ["T"], [item])
  }

  words = List.filled(30_000, u64(0)) + [1]
  expect links_in(edit layouts, View { at: 0, item, count: 1 }, words).map(link => link.at)
    == [30_000]
}
