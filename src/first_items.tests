test "each word keeps its type, however many types its neighbors have" {
  type_count = each(1, 3, 256, 600)
  var items = FirstItems.new(600)
  for at in 0..600 { items.add(at, 1000 + at % type_count) }
  for at in 0..600 { expect items.get(at) == 1000 + at % type_count }
}
