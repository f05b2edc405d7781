test "a set has just what was added" (added: List<u8>) {
  var set = SparseSet.new()
  for at in added { set.add(at) }
  for at in u8(0)..=255 { expect set.has(at) == added.has(at) }
}
