// Saves a graph as plain data, and restores it.
part of graph

// A graph as plain data. A cell's id is its position, and what can be worked out is left out.
pub data SavedGraph { depth_limit: DepthLimit, work: Work, cells: List<Content> }

// Also returns the id that each cell has in the saved graph.
pub fn Graph.save(self) -> (SavedGraph, Map<Id, Id>) {
  claim result.0.is_copy_of(self, result.1)

  ids = @ids_oldest_first()
  prove @cells.keys().count(id => @formula(id) is not none) == waiting_in(@cells)
  prove ids.count(id => @formula(id) is not none) == waiting_in(@cells)

  var cells = List<Content>(), saved_ids = Map<Id, Id>()
  for at, id in ids {
    invariant cells.size == at
    invariant every i in 0..at { saved_ids.get(ids[i]) == i }
    invariant every i in 0..at { cells[i] == renumbered(@cells[ids[i]].content, saved_ids) }
    invariant cells.count(content => content is :placeholder(_))
      == ids[..at].count(each => @formula(each) is not none)

    saved_ids[id] = cells.size
    cells.push(match @cell(id).content {
      :known(value) => :known(value)
      :placeholder(formula) => :placeholder(formula.with_inputs(input => saved_ids[input]))
    })
  }

  (SavedGraph { depth_limit: @depth_limit, work: @work, cells }, saved_ids)
}

// Rebuilds a graph, with one hold for each of `roots`. Returns none if an id names no earlier cell,
// or the counts don't add up. Placeholders go in by `defer`, so the depth limit doesn't depend on
// what the file says.
pub fn Graph.restore(saved: SavedGraph, roots: [Id]) -> Graph? {
  claim if result is some(graph) {
    every root in roots { root < graph.values.size }
  }

  claim if result is some(graph) {
    every id: Id { graph.record_holds(id) == roots.count_of(id) }
  }

  claim if result is some(graph) {
    graph.depth_limit == saved.depth_limit
      and every id: Id { value_at(graph.values, id) == saved.value(id) }
  }

  claim if saved.is_sound() and saved.hangs_from(roots) {
    result is some(graph) and graph.is_loaded_from(saved) and graph.work == saved.work
  }

  if roots.any(root => root >= saved.cells.size) { return none }
  var graph = try load_cells(saved)
  spec loaded = graph
  graph.hand_holds_to(roots)
  prove if loaded.is_loaded_from(saved) {
    every id: Id { loaded.is_an_input(id) or not saved.is_an_input(id) }
  }

  work = saved.work
  settled = work.done_for_reads + work.done_for_limit + work.unnecessary
  if work.created != settled + graph.work.done_for_limit + graph.postponed() { return none }
  graph.work = Work { ..work, done_for_limit: work.done_for_limit + graph.work.done_for_limit }
  graph
}

// Returns a graph with one hold on each cell.
fn load_cells(saved: SavedGraph) -> Graph? {
  claim if result is some(graph) {
    graph.depth_limit == saved.depth_limit
      and graph.next_id == saved.cells.size
      and (every id: Id { value_at(graph.values, id) == saved.value(id) })
      and every id: Id { graph.record_holds(id) == one_if(id < graph.next_id) }
  }

  claim if saved.is_sound() {
    result is some(graph)
      and graph.is_loaded_from(saved)
      and graph.work.done_for_limit == 0
      and graph.work.unsettled() == saved.work.unsettled()
  }

  var graph = Graph(saved.depth_limit)
  for id, content in saved.cells {
    invariant graph.next_id == id
    invariant every other: Id {
      other >= id or value_at(graph.values, other) == saved.value(other)
    }

    invariant every other: Id { graph.record_holds(other) == one_if(other < id) }
    invariant if saved.is_sound() {
      graph.work.done_for_limit == 0
        and graph.work.unsettled() == saved.cells[..id].count(each => each is :placeholder(_))
        and every other: Id {
          other >= id
            or (content_at(graph.cells, other) == saved.cells.get(other)
              and bound_at(graph.cells, other) == saved.depth(other))
        }
    }

    _ = match content {
      :known(value) => graph.store(value)
      :placeholder(formula) => {
        if formula.inputs().any(input => input >= id) { return none }
        prove if saved.is_sound() {
          inputs_bound(graph.cells, formula) + 1 == saved.depth(id) <= saved.depth_limit
        }

        graph.defer(formula)
      }
    }
  }

  graph
}

// Takes a hold for each of `roots`, and gives up the one that each cell was added with.
fn Graph.hand_holds_to(edit self, roots: [Id]) {
  proved require every id: Id { @record_holds(id) == one_if(id < @next_id) }
  claim every id: Id { @record_holds(id) == roots.count_of(id) }
  claim @values == old @values
  claim if (old self).hangs_from(roots) { @has_cells_of(old self) and @work == old @work }

  @hold_each(roots)
  count = @next_id
  for id in 0..count {
    invariant if (old self).hangs_from(roots) { @has_cells_of(old self) and @work == old @work }
    invariant every other: Id {
      @record_holds(other) == one_if(id <= other < count) + roots.count_of(other)
    }

    prove if (old self).hangs_from(roots) { holders_at(@cells, id) > 1 } by {
      prove every user: Id {
        uses_input(@cells, user, id) == uses_input(old @cells, user, id)
      }

      inputs_are_held(self, id)
    }

    @release(id)
  }
}
