// Who holds each cell. Only claims use this.
part of graph

spec fn holders_at(cells: Map<Id, Cell>, id: Id) -> Int { cells.get(id)?.holders else 0 }

// How many holds a cell with this content has on the cell `id`.
spec fn holds_on(content: Content, id: Id) -> Int {
  if content is :placeholder(formula) { formula.mentions(id) } else { 0 }
}

// The holds on a cell that aren't those of placeholders.
pub spec fn Graph.record_holds(self, id: Id) -> Int {
  holders_at(@cells, id) - @cells.values().sum(cell => holds_on(cell.content, id))
}

pub spec fn one_if(condition: Bool) -> Int {
  if condition { 1 } else { 0 }
}

spec fn Graph.keeps_holds_of(self, before: Graph) -> Bool {
  every id: Id { @record_holds(id) == before.record_holds(id) }
}

spec fn Graph.gained_hold_on(self, held: Id, before: Graph) -> Bool {
  every id: Id {
    @record_holds(id) == before.record_holds(id) + one_if(id == held)
  }
}

spec fn Graph.lost_hold_on(self, held: Id, before: Graph) -> Bool {
  before.gained_hold_on(held, self)
}

pub spec fn Graph.has(self, id: Id) -> Bool { @cells.has(id) }

// Whether no cell has fewer holders than there are placeholders that use it.
pub spec fn Graph.counts_its_users(self) -> Bool {
  every id: Id { @record_holds(id) >= 0 }
}

// A cell is in the graph just while a record or a placeholder refers to it.
pub proof fn held_cells_are_kept(graph: Graph, id: Id) {
  require graph.record_holds(id) >= 0
  claim graph.has(id) == (graph.record_holds(id) > 0 or graph.is_an_input(id))

  inputs_are_held(graph, id)
}

proof fn inputs_are_held(graph: Graph, id: Id) {
  claim holders_at(graph.cells, id) >= graph.record_holds(id)
  claim graph.is_an_input(id) == (holders_at(graph.cells, id) > graph.record_holds(id))
}

pub spec fn Graph.is_an_input(self, id: Id) -> Bool {
  any user: Id { uses_input(@cells, user, id) }
}

pub proof fn every_placeholder_is_needed(graph: Graph, id: Id) {
  require graph.counts_its_users(), graph.formula(id) is not none
  decreases graph.values.size - id
  claim any top: Id { graph.record_holds(top) > 0 and graph.waits_on(top, id) }

  held_cells_are_kept(graph, id)
  prove every user: Id {
    if uses_input(graph.cells, user, id) {
      any top: Id { graph.record_holds(top) > 0 and graph.waits_on(top, id) }
    }
  } by {
    every_placeholder_is_needed(graph, user)
  }
}
