test "each formula gives its value" {
  var graph = Graph()
  total = graph.store(100)
  usage = graph.defer(:advance(graph.store(5), 10, 12))
  expect graph.read(graph.defer(:add(total, usage))) == 107
  expect graph.read(graph.defer(:subtract(total, usage))) == 93
  expect graph.read(graph.defer(:revise(total, usage, 20))) == 113
}

test "a read leaves later and unrelated placeholders alone" {
  var graph = Graph()
  zero = graph.store(0)
  first = graph.defer(:advance(zero, 0, 1))
  unrelated = graph.defer(:advance(zero, 0, 2))
  second = graph.defer(:advance(first, 1, 4))
  later = graph.defer(:add(second, unrelated))
  expect graph.placeholders_behind(later) == [first, unrelated, second, later]

  expect graph.read(second) == 4
  expect graph.placeholders_behind(later) == [unrelated, later]
  expect graph.read(later) == 6
}

test "a placeholder that's reached by many paths is evaluated once" {
  var graph = Graph()
  var top = graph.store(1)
  for _ in 0..100 { top = graph.defer(:add(top, top)) }
  expect graph.placeholders_behind(top).size == 100
  expect graph.read(top) == i128(1) << 100
}
