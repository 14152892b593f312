// What a saved graph stands for. Only claims use this.
part of graph

spec fn SavedGraph.formula(self, id: Id) -> Formula? {
  if @cells.get(id) is some(:placeholder(formula)) { formula } else { none }
}

pub spec fn SavedGraph.value(self, id: Id) -> Int {
  decreases id

  match @cells.get(id) {
    some(:known(value)) => value
    some(:placeholder(formula)) if formula.is_before(id) =>
      formula.meaning(@value(formula.first()), @value(formula.last()))
    else => 0
  }
}

spec fn SavedGraph.depth(self, id: Id) -> Int {
  decreases id
  claim result >= 0

  formula = @formula(id) else return 0
  if not formula.is_before(id) { return 0 }
  1 + max(@depth(formula.first()), @depth(formula.last()))
}

spec fn SavedGraph.is_an_input(self, id: Id) -> Bool {
  any user: Id { @formula(user) is some(formula) and formula.mentions(id) > 0 }
}

// Whether it can be restored with nothing refused or evaluated.
pub spec fn SavedGraph.is_sound(self) -> Bool {
  @work.unsettled() == @cells.count(content => content is :placeholder(_))
    and (every id: Id {
      if @formula(id) is some(formula) { formula.is_before(id) }
    })
    and every id: Id { @depth(id) <= @depth_limit }
}

// Whether the roots are among its cells, and every other cell is a placeholder's input.
pub spec fn SavedGraph.hangs_from(self, roots: [Id]) -> Bool {
  (every root in roots { root < @cells.size })
    and every id: Id { id >= @cells.size or roots.has(id) or @is_an_input(id) }
}

spec fn Graph.hangs_from(self, roots: [Id]) -> Bool {
  every id: Id { id >= @next_id or roots.has(id) or @is_an_input(id) }
}

// Whether the graph has just the saved cells, under the same ids.
pub spec fn Graph.is_loaded_from(self, saved: SavedGraph) -> Bool {
  every id: Id { content_at(@cells, id) == saved.cells.get(id) }
}

pub spec fn new_id(ids: Map<Id, Id>, id: Id) -> Id { ids.get(id) else 0 }

spec fn renumbered(content: Content, ids: Map<Id, Id>) -> Content {
  :placeholder(formula) = content else return content
  :placeholder(match formula {
    :advance(base, from, to) => :advance(new_id(ids, base), from, to)
    :add(total, usage) => :add(new_id(ids, total), new_id(ids, usage))
    :subtract(total, usage) => :subtract(new_id(ids, total), new_id(ids, usage))
    :revise(total, usage, to) => :revise(new_id(ids, total), new_id(ids, usage), to)
  })
}

// Whether it has each of the graph's cells once, under the id that `ids` gives, and nothing else.
pub spec fn SavedGraph.is_copy_of(self, graph: Graph, ids: Map<Id, Id>) -> Bool {
  @depth_limit == graph.depth_limit
    and @work == graph.work
    and @cells.count(content => content is :placeholder(_)) == waiting_in(graph.cells)
    and (every id, cell in graph.cells {
      @cells.get(new_id(ids, id)) == renumbered(cell.content, ids)
    })
    and (every at: Id {
      at >= @cells.size or any id, _ in graph.cells { new_id(ids, id) == at }
    })
    and every a, _ in graph.cells {
      every b, _ in graph.cells { a >= b or new_id(ids, a) < new_id(ids, b) }
    }
}

pub proof fn copy_has_same_values(saved: SavedGraph, graph: Graph, ids: Map<Id, Id>, id: Id) {
  require saved.is_copy_of(graph, ids), graph.counts_its_users(), graph.has(id)
  decreases id
  claim saved.value(new_id(ids, id)) == value_at(graph.values, id)
  claim saved.depth(new_id(ids, id)) <= bound_at(graph.cells, id)
  claim if saved.formula(new_id(ids, id)) is some(formula) { formula.is_before(new_id(ids, id)) }

  if graph.formula(id) is some(formula) {
    prove uses_input(graph.cells, id, formula.first())
      and uses_input(graph.cells, id, formula.last())

    // Both inputs are still in the graph, so they were saved too.
    held_cells_are_kept(graph, formula.first())
    held_cells_are_kept(graph, formula.last())
    copy_has_same_values(saved, graph, ids, formula.first())
    copy_has_same_values(saved, graph, ids, formula.last())
  }
}

pub proof fn copy_is_sound(saved: SavedGraph, graph: Graph, ids: Map<Id, Id>) {
  require saved.is_copy_of(graph, ids), graph.counts_its_users()
  claim saved.is_sound()

  prove every id, _ in graph.cells {
    saved.depth(new_id(ids, id)) <= saved.depth_limit
      and if saved.formula(new_id(ids, id)) is some(formula) { formula.is_before(new_id(ids, id)) }
  } by {
    copy_has_same_values(saved, graph, ids, id)
  }
}

pub proof fn copy_hangs_from(saved: SavedGraph, graph: Graph, ids: Map<Id, Id>, roots: [Id]) {
  require saved.is_copy_of(graph, ids), graph.counts_its_users()
  require every id: Id { graph.record_holds(id) == 0 or roots.has(new_id(ids, id)) }
  require every root in roots { root < saved.cells.size }
  claim saved.hangs_from(roots)

  prove every id, _ in graph.cells {
    roots.has(new_id(ids, id)) or saved.is_an_input(new_id(ids, id))
  } by {
    held_cells_are_kept(graph, id)
    prove every user: Id {
      if uses_input(graph.cells, user, id) {
        saved.formula(new_id(ids, user)) is some(formula) and formula.mentions(new_id(ids, id)) > 0
      }
    }
  }
}
