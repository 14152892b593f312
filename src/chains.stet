// Which placeholders wait on which. Only claims use this.
part of graph

spec fn formula_at(cells: Map<Id, Cell>, id: Id) -> Formula? {
  if cells.get(id) is some(cell) and cell.content is :placeholder(formula) { formula } else { none }
}

// Whether `user` is a placeholder that has `input` as an input.
spec fn uses_input(cells: Map<Id, Cell>, user: Id, input: Id) -> Bool {
  formula_at(cells, user) is some(formula) and (formula.first() == input or formula.last() == input)
}

// Whether a chain of placeholders leads from the cell `id` up to `root`, or they're the same.
spec fn is_behind(cells: Map<Id, Cell>, root: Id, id: Id) -> Bool {
  decreases max(root - id, 0)

  id == root
    or any user in id + 1..root + 1 { uses_input(cells, user, id) and is_behind(cells, root, user) }
}

// Whether every placeholder of `before` is still waiting, except for those that `root` depends on.
pub spec fn Graph.evaluated_only_for(self, root: Id, before: Graph) -> Bool {
  every id: Id {
    formula_at(@cells, id) == formula_at(before.cells, id) or is_behind(before.cells, root, id)
  }
}

// No chain of unevaluated placeholders is longer than the limit. This is about any graph at all, so
// it covers one that's restored or replayed.
pub proof fn no_chain_exceeds_the_limit(graph: Graph, chain: [Id]) {
  require every id in chain { formula_at(graph.cells, id) is not none }
  require every at in 1..chain.size { uses_input(graph.cells, chain[at], chain[at - 1]) }
  claim chain.size <= graph.depth_limit

  prove every at in 0..chain.size { graph.cells[chain[at]].depth_bound > at }
}
