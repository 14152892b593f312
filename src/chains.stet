// Which placeholders wait on which. Only claims use this.
part of graph

spec fn formula_at(cells: Map<Id, Cell>, id: Id) -> Formula? {
  if cells.get(id) is some(cell) and cell.content is :placeholder(formula) { formula } else { none }
}

// Whether `user` is a placeholder that has `input` as an input.
spec fn uses_input(cells: Map<Id, Cell>, user: Id, input: Id) -> Bool {
  formula_at(cells, user) is some(formula) and (formula.first() == input or formula.last() == input)
}

// Whether a chain of placeholders leads from the cell `id` up to `root`, or they're the same.
spec fn is_behind(cells: Map<Id, Cell>, root: Id, id: Id) -> Bool {
  decreases max(root - id, 0)

  id == root
    or any user in id + 1..root + 1 { uses_input(cells, user, id) and is_behind(cells, root, user) }
}

// Whether every placeholder of `before` is still waiting, except for those that `root` depends on.
pub spec fn Graph.evaluated_only_for(self, root: Id, before: Graph) -> Bool {
  every id: Id {
    formula_at(@cells, id) == formula_at(before.cells, id) or is_behind(before.cells, root, id)
  }
}

// The number of placeholders in the longest chain that ends at a cell.
spec fn depth_at(cells: Map<Id, Cell>, id: Id) -> Int {
  decreases id
  claim result >= 0

  formula = formula_at(cells, id) else return 0
  if formula.first() >= id or formula.last() >= id { return 0 }  // No graph has such a cell.
  1 + max(depth_at(cells, formula.first()), depth_at(cells, formula.last()))
}

// Whether the ids are oldest first, and include every placeholder that one of them waits on.
spec fn is_in_working_order(cells: Map<Id, Cell>, ids: [Id]) -> Bool {
  (every j in 0..ids.size {
    every i in 0..j { ids[i] < ids[j] }
  })
    and every id in ids {
      if formula_at(cells, id) is some(formula) {
        (formula_at(cells, formula.first()) is none or ids.has(formula.first()))
          and (formula_at(cells, formula.last()) is none or ids.has(formula.last()))
      }
    }
}

// The formula of a placeholder that's still waiting.
pub spec fn Graph.formula(self, id: Id) -> Formula? { formula_at(@cells, id) }

// Whether `id` is a placeholder that the value of `top` depends on.
pub spec fn Graph.waits_on(self, top: Id, id: Id) -> Bool {
  @formula(id) is not none and is_behind(@cells, top, id)
}

// Whether one more placeholder on top of this cell would pass the limit.
pub spec fn Graph.is_full(self, id: Id) -> Bool { depth_at(@cells, id) >= @depth_limit }

// Whether the limit calls for `id` to be evaluated before a placeholder is put on top of `input`.
pub spec fn Graph.is_due(self, id: Id, input: Id) -> Bool {
  @is_full(input) and is_behind(@cells, input, id)
}

// Whether a placeholder of `before` has been replaced by its value.
pub spec fn Graph.has_evaluated(self, id: Id, before: Graph) -> Bool {
  before.formula(id) is not none and @cells.has(id) and @formula(id) is none
}

// Whether each cell of `before` is gone, is known, or has the formula that it had then.
pub spec fn Graph.keeps_formulas_of(self, before: Graph) -> Bool {
  @next_id >= before.next_id and every id: Id {
    if id < before.next_id and @cells.has(id) {
      before.cells.has(id) and (@formula(id) is none or @formula(id) == before.formula(id))
    }
  }
}

// Whether nothing has been added, evaluated or dropped since `before`.
pub spec fn Graph.is_idle_since(self, before: Graph) -> Bool {
  @work == before.work and every id: Id { @formula(id) == before.formula(id) }
}

pub spec fn Graph.waiting(self) -> Int { waiting_in(@cells) }

pub spec fn Graph.has_longest_chain(self, length: Int) -> Bool {
  (every id: Id { depth_at(@cells, id) <= length })
    and (length == 0 or any id: Id { depth_at(@cells, id) == length })
}

// Whether the only work since `before` was on the chains of those inputs that were at the limit.
pub spec fn Graph.is_lazy_since(self, before: Graph, inputs: [Id]) -> Bool {
  opaque

  @keeps_formulas_of(before)
    and @depth_limit == before.depth_limit
    and @work.done_for_reads == before.work.done_for_reads
    and (@work.done_for_limit == before.work.done_for_limit
      or any input in inputs { before.is_full(input) })
    and every id: Id {
      if @has_evaluated(id, before) {
        any input in inputs { before.is_due(id, input) }
      }
    }
}

// Whether a chain of this many placeholders has `id` as its oldest.
spec fn begins_chain(cells: Map<Id, Cell>, id: Id, length: Int) -> Bool {
  decreases max(length, 0)

  formula_at(cells, id) is not none
    and (length <= 1 or any user: Id {
      uses_input(cells, user, id) and begins_chain(cells, user, length - 1)
    })
}

// Whether no graph with this limit could leave the placeholder waiting, and keep all that use it.
spec fn Graph.is_too_deep(self, id: Id, limit: Int) -> Bool {
  any length: Int { length > limit and begins_chain(@cells, id, length) }
}

// Whether the only change since `before` was to evaluate what was too deep for this limit.
pub spec fn Graph.worked_only_to_fit(self, limit: Int, before: Graph) -> Bool {
  @keeps_formulas_of(before)
    and @work == Work { ..before.work, done_for_limit: @work.done_for_limit }
    and (@work == before.work or any id: Id { before.is_too_deep(id, limit) })
    and every id: Id {
      @formula(id) == before.formula(id) or before.is_too_deep(id, limit)
    }
}

// A limit that every chain fits evaluates nothing.
pub proof fn fitting_chains_are_left_alone(before: Graph, after: Graph, limit: Int, longest: Int) {
  require after.worked_only_to_fit(limit, before)
  require before.has_longest_chain(longest), longest <= limit
  claim after.is_idle_since(before)

  prove every id: Id {
    every length: Int {
      length <= longest or not begins_chain(before.cells, id, length)
    }
  } by {
    chain_is_no_longer(before, id, length, longest)
  }
}

proof fn chain_is_no_longer(graph: Graph, id: Id, length: Int, longest: Int) {
  require graph.has_longest_chain(longest)
  decreases max(length, 0)
  claim if begins_chain(graph.cells, id, length) {
    depth_at(graph.cells, id) + length - 1 <= longest
  }

  if length > 1 {
    prove every user: Id {
      if begins_chain(graph.cells, user, length - 1) {
        depth_at(graph.cells, user) + length - 2 <= longest
      }
    } by {
      chain_is_no_longer(graph, user, length - 1, longest)
    }
  }
}

proof fn chains_only_shorten(before: Graph, after: Graph, id: Id) {
  require after.keeps_formulas_of(before), id < before.next_id
  decreases id
  claim depth_at(after.cells, id) <= depth_at(before.cells, id)

  if after.formula(id) is some(formula) {
    chains_only_shorten(before, after, formula.first())
    chains_only_shorten(before, after, formula.last())
  }
}

pub proof fn no_dependency_is_added(before: Graph, after: Graph, root: Id, id: Id) {
  require after.keeps_formulas_of(before), root < before.next_id
  decreases max(root - id, 0)
  claim if is_behind(after.cells, root, id) { is_behind(before.cells, root, id) }

  prove every user in id + 1..root + 1 {
    if is_behind(after.cells, root, user) { is_behind(before.cells, root, user) }
  } by {
    no_dependency_is_added(before, after, root, user)
  }
}

proof fn nothing_falls_due(before: Graph, after: Graph, input: Id) {
  require after.keeps_formulas_of(before), after.depth_limit == before.depth_limit
  claim if input < before.values.size {
    (before.is_full(input) or not after.is_full(input))
      and every id: Id { before.is_due(id, input) or not after.is_due(id, input) }
  }

  if input < before.next_id {
    chains_only_shorten(before, after, input)
    prove every id: Id { before.is_due(id, input) or not after.is_due(id, input) } by {
      no_dependency_is_added(before, after, input, id)
    }
  }
}

// Whether a placeholder on top of this cell can only force the chains of these inputs of `start`.
pub spec fn Graph.may_build_on(self, id: Id, start: Graph, inputs: [Id]) -> Bool {
  @formula(id) is none or (inputs.has(id) and id < start.values.size)
}

// Two lazy steps make one.
pub proof fn stays_lazy(middle: Graph, end: Graph, step_inputs: [Id]) {
  require end.is_lazy_since(middle, step_inputs)
  claim every start: Graph {
    every inputs: List<Id> {
      if middle.is_lazy_since(start, inputs)
          and every id in step_inputs { middle.may_build_on(id, start, inputs) } {
        end.is_lazy_since(start, inputs)
      }
    }
  } by {
    prove every input in step_inputs {
      if middle.is_full(input) {
        start.is_full(input)
          and inputs.has(input)
          and every id: Id { start.is_due(id, input) or not middle.is_due(id, input) }
      }
    } by {
      nothing_falls_due(start, middle, input)
    }
  }
}

proof fn is_behind_an_input(graph: Graph, top: Id, id: Id) {
  decreases max(top - id, 0)
  claim if id != top and is_behind(graph.cells, top, id) {
    graph.formula(top) is some(formula)
      and (is_behind(graph.cells, formula.first(), id)
        or is_behind(graph.cells, formula.last(), id))
  }

  prove every user in id + 1..top + 1 {
    if uses_input(graph.cells, user, id) and is_behind(graph.cells, top, user) {
      graph.formula(top) is some(formula)
        and (is_behind(graph.cells, formula.first(), id)
          or is_behind(graph.cells, formula.last(), id))
    }
  } by {
    is_behind_an_input(graph, top, user)
  }
}

// Whether `top` is a placeholder, and if `before` had it, already waited on `id` there.
pub spec fn Graph.passes_on_wait(self, before: Graph, top: Id, id: Id) -> Bool {
  @formula(top) is not none and (top >= before.values.size or before.waits_on(top, id))
}

// A placeholder waits on itself, and on what its inputs wait on.
pub proof fn trace_wait(before: Graph, after: Graph, top: Id, id: Id) {
  require after.keeps_formulas_of(before), after.waits_on(top, id)
  claim after.passes_on_wait(before, top, id)
  claim id == top
    or (after.formula(top) is some(formula)
      and (after.passes_on_wait(before, formula.first(), id)
        or after.passes_on_wait(before, formula.last(), id)))

  prove every root: Id {
    if is_behind(after.cells, root, id) { after.passes_on_wait(before, root, id) }
  } by {
    is_behind_an_input(after, root, id)
    if root < before.next_id { no_dependency_is_added(before, after, root, id) }
  }

  is_behind_an_input(after, top, id)
}

// No chain of unevaluated placeholders is longer than the limit. This is about any graph at all, so
// it covers one that's restored or replayed.
pub proof fn no_chain_exceeds_the_limit(graph: Graph, chain: [Id]) {
  require every id in chain { formula_at(graph.cells, id) is not none }
  require every at in 1..chain.size { uses_input(graph.cells, chain[at], chain[at - 1]) }
  claim chain.size <= graph.depth_limit

  prove every at in 0..chain.size { graph.cells[chain[at]].depth_bound > at }
}
