// Ann has used 30 and Bo 5, and nothing has been evaluated.
fn two_neighbors() -> Engine {
  var engine = Engine(100)
  engine.commit(:install("ann", "north", 1000))
  engine.commit(:install("bo", "north", 0))
  engine.commit(:update("ann", 1010))
  engine.commit(:update("bo", 5))
  engine.commit(:update("ann", 1030))
  engine
}

test "reading a usage evaluates neither the total nor a neighbor's usage" {
  var engine = two_neighbors()
  expect engine.graph.work == Work { created: 6 }
  expect engine.read(:usage("ann")) == 30
  expect engine.graph.work == Work { created: 6, done_for_reads: 2 }
  expect engine.read(:total("north")) == 35
  expect engine.graph.work == Work { created: 6, done_for_reads: 5 }
}

test "a correction replaces the usage, and later updates add to it" {
  var engine = two_neighbors()
  engine.commit(:correct("ann", 7))
  engine.commit(:update("ann", 1031))
  expect engine.read(:usage("ann")) == 8 and engine.read(:total("north")) == 13
}

test "a meter that moves takes its usage along" {
  var engine = two_neighbors()
  engine.commit(:move("ann", "south"))
  expect engine.read(:total("north")) == 5

  engine.commit(:reset("north"))
  expect engine.read(:total("south")) == 30 and engine.read(:usage("ann")) == 30
}

test "a reset makes unread work unnecessary, and keeps the readings" {
  var engine = two_neighbors()
  engine.commit(:reset("north"))
  expect engine.read(:total("north")) == 0
  expect engine.graph.work == Work { created: 6, unnecessary: 6 }

  engine.commit(:update("ann", 1034))
  expect engine.read(:usage("ann")) == 4
}

test "a close zeroes the figures, and keeps the old ones without evaluating them" {
  var engine = two_neighbors()
  engine.commit(:close("north", "jan"))
  expect engine.read(:total("north")) == 0 and engine.read(:usage("ann")) == 0
  expect engine.graph.work == Work { created: 6 }

  engine.commit(:correct("ann", 7))
  engine.commit(:reset("north"))
  expect engine.read(:closed_total("north", "jan")) == 35
  expect engine.graph.work == Work { created: 7, done_for_reads: 3, unnecessary: 1 }
}

test "forgetting a period makes unnecessary only the work that nothing else needs" {
  var engine = two_neighbors()
  engine.commit(:move("ann", "south"))
  engine.commit(:close("south", "jan"))
  engine.commit(:forget("south", "jan"))
  expect engine.graph.work == Work { created: 8, unnecessary: 1 }
  expect engine.read(:closed_total("south", "jan")) fails :no_period("south", "jan")
  expect engine.read(:total("north")) == 5
}

test "a forgotten period takes no room" {
  var engine = two_neighbors()
  engine.commit(:close("north", "jan"))
  engine.commit(:forget("north", "jan"))
  expect engine.archive == Archive(Map())
  expect engine.snapshot().graph.cells == [:known(0), :known(0), :known(0)]
}

test "a lower limit shortens a closed period's chains too, and changes no figure" {
  var engine = two_neighbors()
  engine.commit(:close("north", "jan"))
  engine.commit(:update("ann", 1032))
  engine.commit(:limit(1))
  expect engine.report() == Report {
    committed: 8,
    work: Work { created: 8, done_for_limit: 3 },
    postponed: 5,
    longest_chain: 1,
    depth_limit: 1,
  }

  expect engine.read(:closed_total("north", "jan")) == 35 and engine.read(:total("north")) == 2
  expect engine.read(:bill("north", "jan", "ann")) == 30 and engine.read(:usage("ann")) == 2
}

test "the quick part refuses what can't commit" {
  var engine = two_neighbors()
  expect engine.commit(:install("ann", "south", 0)) fails :already_installed("ann")
  expect engine.commit(:update("ann", 1029)) fails :reading_went_down("ann", 1030)
  expect engine.commit(:update("cy", 1)) fails :unknown_meter("cy")
  expect engine.commit(:correct("cy", 1)) fails :unknown_meter("cy")
  expect engine.commit(:move("cy", "south")) fails :unknown_meter("cy")
  expect engine.commit(:move("ann", "north")) fails :already_there("ann", "north")
  expect engine.commit(:reset("south")) fails :unknown_neighborhood("south")
  expect engine.read(:total("south")) fails :unknown_neighborhood("south")
  expect engine.committed == 5 and engine.graph.work == Work { created: 6 }
}

test "usage and totals can pass the largest reading" {
  var engine = Engine(100)
  for meter in ["ann", "bo"] {
    engine.commit(:install(meter, "north", 0))
    engine.commit(:correct(meter, Int.max_value()))
    engine.commit(:update(meter, Int.max_value()))
  }

  expect engine.read(:usage("bo")) == i128(Int.max_value()) * 2
  expect engine.read(:total("north")) == i128(Int.max_value()) * 4
}

fn Snapshot.add_period(edit self, neighborhood: Text, total: Id, bill: Id) {
  period = Period { closed_at: 5, total, bills: Map.of_pairs([("bo", bill)]) }
  @periods[neighborhood] = Map.of_pairs([("jan", period)])
}

test "a snapshot that refers to what it doesn't have isn't restored" {
  var snapshot = two_neighbors().snapshot()
  cell_count = snapshot.graph.cells.size
  match each(0..7) {
    0 => snapshot.meters["bo"].neighborhood = "south"
    1 => snapshot.meters["bo"].usage = cell_count
    2 => snapshot.totals["north"] = cell_count
    3 => snapshot.add_period("south", total: 0, bill: 0)
    4 => snapshot.add_period("north", total: cell_count, bill: 0)
    5 => snapshot.add_period("north", total: 0, bill: cell_count)
    else => snapshot.graph.cells[1] = :placeholder(:add(0, 1))
  }

  expect Engine.restore(snapshot) is none
}

test "a snapshot whose counts don't add up isn't restored" {
  var snapshot = two_neighbors().snapshot()
  snapshot.graph.work.created = each(5, 7)
  expect Engine.restore(snapshot) is none
}
