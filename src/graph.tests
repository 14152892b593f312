test "each formula gives its value" {
  var graph = Graph(1000)
  total = graph.store(100)
  usage = graph.defer(:advance(graph.store(5), 10, 12))
  expect graph.read(graph.defer(:add(total, usage))) == 107
  expect graph.read(graph.defer(:subtract(total, usage))) == 93
  expect graph.read(graph.defer(:revise(total, usage, 20))) == 113
}

test "a read leaves later and unrelated placeholders alone" {
  var graph = Graph(1000)
  zero = graph.store(0)
  first = graph.defer(:advance(zero, 0, 1))
  unrelated = graph.defer(:advance(zero, 0, 2))
  second = graph.defer(:advance(first, 1, 4))
  later = graph.defer(:add(second, unrelated))
  expect graph.placeholders_behind(later) == [first, unrelated, second, later]

  expect graph.read(second) == 4
  expect graph.placeholders_behind(later) == [unrelated, later]
  expect graph.read(later) == 6
}

test "a placeholder that's reached by many paths is evaluated once" {
  var graph = Graph(1000)
  var top = graph.store(1)
  for _ in 0..100 { top = graph.defer(:add(top, top)) }
  expect graph.placeholders_behind(top).size == 100
  expect graph.read(top) == i128(1) << 100
}

// Writes a new version of a record, which was at `id`.
fn Graph.advance(edit self, id: Id) -> Id {
  next = @defer(:advance(id, 0, 1))
  @release(id)
  next
}

fn Graph.chain(edit self, length: Int) -> Id {
  var top = @store(0)
  for _ in 0..length { top = @advance(top) }
  top
}

test "an overwritten chain is dropped without being evaluated" {
  var graph = Graph(1000)
  graph.release(graph.chain(3))
  expect graph.work == Work { created: 3, unnecessary: 3 }
  expect graph.cells.is_empty()
}

test "an overwritten placeholder stays while another depends on it" {
  var graph = Graph(1000)
  shared_part = graph.chain(2)
  total = graph.defer(:add(graph.store(10), shared_part))
  graph.release(graph.advance(shared_part))
  expect graph.work.unnecessary == 1 and graph.postponed() == 3
  expect graph.read(total) == 12
}

test "a chain that has been read takes one cell" {
  var graph = Graph(1000)
  expect graph.read(graph.chain(5)) == 5
  expect graph.work == Work { created: 5, done_for_reads: 5 }
  expect graph.cells.size == 1 and graph.postponed() == 0
}

test "a chain grows to the limit, and is evaluated before it would pass it" {
  var graph = Graph(3)
  full = graph.chain(3)
  expect graph.longest_chain() == 3 and graph.work.done_for_limit == 0

  top = graph.advance(full)
  expect graph.longest_chain() == 1 and graph.work.done_for_limit == 3
  expect graph.read(top) == 4
}

test "the limit evaluates only the input that has reached it" {
  var graph = Graph(3)
  short = graph.chain(2)
  long = graph.chain(3)
  top = graph.defer(:add(short, long))
  expect graph.work.done_for_limit == 3 and graph.longest_chain() == 3
  expect graph.read(top) == 5
}

test "a chain that a read has shortened has room to grow again" {
  var graph = Graph(3)
  usage = graph.chain(2)
  total = graph.defer(:add(graph.store(0), usage))
  expect graph.read(usage) == 2

  _ = graph.advance(graph.advance(total))
  expect graph.work.done_for_limit == 0 and graph.longest_chain() == 3
}

test "a limit that no chain passes evaluates nothing, and later placeholders go by it" {
  var graph = Graph(5)
  var top = graph.chain(3)
  limit = each(3..9)
  graph.set_depth_limit(limit)
  for _ in 3..limit { top = graph.advance(top) }
  expect graph.longest_chain() == limit and graph.work == Work { created: limit }

  _ = graph.advance(top)
  expect graph.longest_chain() == 1 and graph.work.done_for_limit == limit
}

test "a lower limit evaluates just the oldest placeholders of a chain that's too long" {
  var graph = Graph(Int.max_value())
  short = graph.chain(2)
  top = graph.defer(:add(short, graph.chain(9)))
  graph.set_depth_limit(3)
  expect graph.work == Work { created: 12, done_for_limit: 7 } and graph.longest_chain() == 3
  expect graph.placeholders_behind(short).size == 2 and graph.read(top) == 11
}

test "a lower limit goes by the longest of the chains that share a placeholder" {
  var graph = Graph(10)
  shared_part = graph.chain(3)
  short = graph.defer(:advance(shared_part, 0, 1))
  long = graph.advance(graph.defer(:advance(shared_part, 0, 1)))
  newest = graph.defer(:advance(shared_part, 0, 1))
  graph.set_depth_limit(3)
  expect graph.work.done_for_limit == 2 and graph.longest_chain() == 3
  expect graph.read(short) == 4 and graph.read(long) == 5 and graph.read(newest) == 4
}

test "a chain that a read has shortened isn't evaluated for a limit that it now fits" {
  var graph = Graph(10)
  usage = graph.chain(5)
  total = graph.advance(graph.defer(:add(graph.store(0), usage)))
  expect graph.read(usage) == 5

  graph.set_depth_limit(3)
  _ = graph.advance(total)
  expect graph.work.done_for_limit == 0 and graph.longest_chain() == 3
}

test "a saved chain that's over the limit is evaluated as it's restored" {
  var graph = Graph(10)
  top = graph.chain(10)
  (saved, saved_ids) = graph.save()
  var restored = Graph.restore(SavedGraph { ..saved, depth_limit: 4 }, [saved_ids[top]])
    else panic("its ids are sound")
  expect restored.work == Work { created: 10, done_for_limit: 8 }
  expect restored.longest_chain() == 2 and restored.read(saved_ids[top]) == 10
}
