test "the picture is the same however often the heap is collected" {
  var roomy = Tracer(1 << 20), tight = Tracer(each(39, 41, 64))
  expect tight.draw() == roomy.draw()
  expect roomy.memory.collect().collections == 1
  expect tight.memory.collect().collections > 400

  // There are four cells, and what a floor and three spheres captured.
  expect tight.memory.used() == 4 * (closure_size + 1) + 1 + 3 * 4
}

test "the sizes that the code assumes are those of its types" {
  var memory = Memory.new(definitions(), 0)
  expect memory.size_of(named("Hit")) == hit_size and memory.size_of(named("Ray")) == ray_size
  expect memory.offset_of(:named("Cell", [:closure]), ["tail"]) == closure_size
}
