// The cells that records point to. Each is a known value, or a placeholder whose formula names
// earlier cells. What a cell stands for never changes, so a write makes a new cell, and a
// placeholder gives the same value however late it's evaluated.
//
// Nothing here recurses, since a chain can be longer than the stack is deep.
part chains, graph_snapshots, holds, limit, saved_graph

import ./formula { Amount, Formula, Id }

pub type Content = known(Amount) | placeholder(Formula)

type Cell {
  content: Content,
  // No chain of placeholders that ends here is longer than this. A cell doesn't know who uses it,
  // so evaluating one can leave its users' bounds too high.
  depth_bound: Size = 0,
  // The records and the placeholders that refer to the cell. Whoever adds it is the first.
  holders: Size = 1,
}

pub type DepthLimit = Int where it >= 1, "must be at least 1"

// What has become of the placeholders so far.
pub data Work {
  created: Size = 0,
  done_for_reads: Size = 0,
  done_for_limit: Size = 0,
  unnecessary: Size = 0,  // dropped without being evaluated
}

// Why a placeholder is evaluated.
type Cause = read | limit

// A number of any size, for proofs.
pub spec data Exact { value: Int }

pub type Graph {
  pub readonly depth_limit: DepthLimit,
  pub readonly work: Work = Work {},
  cells: Map<Id, Cell> = Map(),
  next_id: Id = 0,
  // For each id so far, the value that the cell would have had if it had been evaluated at once.
  pub readonly values: ProofOnly<List<Exact>> = proof_only([]),
}
  // Evaluating a cell, now or later, gives that value.
  claim @values.size == @next_id
  claim every id, cell in @cells { value_at(@values, id) == meaning_of(@values, cell.content) }
  // Each placeholder is counted once: as done, as unnecessary, or as still waiting.
  claim @work.unsettled() == waiting_in(@cells)
  claim every _, cell in @cells { cell.holders > 0 }
  // Bounds rise along every chain, and never pass the limit.
  claim every id, cell in @cells { id < @next_id and cell.depth_bound <= @depth_limit }
  claim every _, cell in @cells { cell.content is :placeholder(_) or cell.depth_bound == 0 }
  claim every id, cell in @cells {
    if cell.content is :placeholder(formula) {
      formula.first() < id
        and formula.last() < id
        and cell.depth_bound > inputs_bound(@cells, formula)
    }
  }

pub spec fn value_at(values: [Exact], id: Id) -> Int { values.get(id)?.value else 0 }

pub spec fn meaning_of(values: [Exact], content: Content) -> Int {
  match content {
    :known(value) => value
    :placeholder(formula) =>
      formula.meaning(value_at(values, formula.first()), value_at(values, formula.last()))
  }
}

spec fn Work.unsettled(self) -> Int { @created - @done_for_reads - @done_for_limit - @unnecessary }

spec fn waiting_in(cells: Map<Id, Cell>) -> Int {
  cells.values().count(cell => cell.content is :placeholder(_))
}

spec fn bound_at(cells: Map<Id, Cell>, id: Id) -> Int { cells.get(id)?.depth_bound else 0 }

spec fn inputs_bound(cells: Map<Id, Cell>, formula: Formula) -> Int {
  max(bound_at(cells, formula.first()), bound_at(cells, formula.last()))
}

spec fn content_at(cells: Map<Id, Cell>, id: Id) -> Content? { cells.get(id)?.content }

// Whether the cells of `before` are as they were, apart from who holds them.
spec fn Graph.has_cells_of(self, before: Graph) -> Bool {
  every id: Id {
    if id < before.next_id {
      content_at(@cells, id) == content_at(before.cells, id)
        and bound_at(@cells, id) == bound_at(before.cells, id)
    }
  }
}

pub fn Graph.new(depth_limit: DepthLimit) -> Graph { Graph { depth_limit } }

// Adds a cell whose value is known.
pub fn Graph.store(edit self, value: Amount) -> Id {
  claim @gained_hold_on(result, old self)
  claim result == old @values.size and @values == old @values + [Exact { value }]
  claim content_at(@cells, result) == :known(value) and @is_lazy_since(old self, [])
  claim @has_cells_of(old self) and @work == old @work

  @add(Cell { content: :known(value) })
}

// Adds a placeholder. An input whose chain is already as long as the limit is evaluated first.
pub fn Graph.defer(edit self, formula: Formula) -> Id {
  claim @gained_hold_on(result, old self)
  claim result == old @values.size
  claim @values == old @values + [Exact { value: meaning_of(old @values, :placeholder(formula)) }]
  claim @formula(result) == formula and @keeps_formulas_of(old self)
  claim @work.done_for_reads == old @work.done_for_reads
  claim (old self).is_full(formula.first())
    or (old self).is_full(formula.last())
    or @work.done_for_limit == old @work.done_for_limit

  claim if inputs_bound(old @cells, formula) < @depth_limit {
    @has_cells_of(old self)
      and bound_at(@cells, result) == inputs_bound(old @cells, formula) + 1
      and @work == Work { ..old @work, created: @work.created }
  }

  claim @work.created == old @work.created + 1

  // Any placeholder that it evaluates is behind an input that was at the limit.
  claim every id: Id {
    id == result
      or @formula(id) == (old self).formula(id)
      or (old self).is_due(id, formula.first())
      or (old self).is_due(id, formula.last())
  }

  inputs = formula.inputs()
  for at, input in inputs {
    invariant every id: Id {
      @record_holds(id) == (old self).record_holds(id) + inputs[..at].count_of(id)
    }

    invariant every i in 0..at {
      inputs[i] < @next_id and bound_at(@cells, inputs[i]) < @depth_limit
    }

    invariant @keeps_formulas_of(old self)
    invariant if inputs_bound(old @cells, formula) < @depth_limit {
      @has_cells_of(old self) and @work == old @work
    }

    invariant (old self).is_full(formula.first())
      or (old self).is_full(formula.last())
      or @work.done_for_limit == old @work.done_for_limit
    invariant every id: Id {
      @formula(id) == (old self).formula(id)
        or (old self).is_due(id, formula.first())
        or (old self).is_due(id, formula.last())
    }

    proof nothing_falls_due(old self, self, input)
    @make_room_after(input)
    @hold(input)
  }

  @add(Cell { content: :placeholder(formula), depth_bound: @depth_bound_of(formula) })
}

fn Graph.make_room_after(edit self, id: Id) {
  claim @keeps_holds_of(old self)
  claim id < @next_id and bound_at(@cells, id) < @depth_limit
  claim every other: Id { bound_at(@cells, other) <= bound_at(old @cells, other) }
  claim @evaluated_only_for(id, old self) and @keeps_formulas_of(old self)
  claim @work.done_for_reads == old @work.done_for_reads
  claim if bound_at(old @cells, id) < @depth_limit { identical(self, old self) }
  claim if not (old self).is_full(id) { @is_idle_since(old self) }

  if @cell(id).depth_bound < @depth_limit { return }

  // The bound may be too high, and only a chain that's really at the limit is worth evaluating.
  behind = @placeholders_behind(id)
  @tighten_bounds(behind)
  if @cell(id).depth_bound < @depth_limit { return }

  for each in behind { @evaluate(each, :limit) }
}

fn Graph.depth_bound_of(self, formula: Formula) -> Size {
  claim result == inputs_bound(@cells, formula) + 1

  var deepest: Size = 0
  for input in formula.inputs() { deepest = max(deepest, @cell(input).depth_bound) }
  deepest + 1
}

// Makes these placeholders' bounds exact, if each comes after the placeholders that it depends on.
fn Graph.tighten_bounds(edit self, ids: [Id]) {
  claim @keeps_holds_of(old self)
  claim every id: Id { bound_at(@cells, id) <= bound_at(old @cells, id) }
  claim every id: Id { formula_at(@cells, id) == formula_at(old @cells, id) }
  claim @keeps_formulas_of(old self)
  claim if is_in_working_order(old @cells, ids) {
    every id in ids { bound_at(@cells, id) == depth_at(old @cells, id) }
  }

  for at, id in ids {
    invariant if is_in_working_order(old @cells, ids) {
      every i in 0..at { bound_at(@cells, ids[i]) == depth_at(old @cells, ids[i]) }
    }

    if @cell(id).content is :placeholder(formula) {
      bound = @depth_bound_of(formula)
      @cell(id).depth_bound = bound
    }
  }
}

// The number of placeholders in the longest chain.
pub fn Graph.longest_chain(edit self) -> Size {
  claim @keeps_holds_of(old self)
  claim (old self).has_longest_chain(result) and result <= @depth_limit
  claim @is_idle_since(old self)

  ids = @ids_oldest_first()
  prove is_in_working_order(@cells, ids)
  @tighten_bounds(ids)
  ids.map(id => @cell(id).depth_bound).max() else 0
}

fn Graph.ids_oldest_first(self) -> List<Id> {
  claim every j in 0..result.size {
    every i in 0..j { result[i] < result[j] }
  }

  claim every id: Id { result.has(id) == @cells.has(id) }

  @cells.keys().sorted()
}

fn Graph.add(edit self, take cell: Cell) -> Id {
  proved require cell.depth_bound <= @depth_limit and cell.holders == 1
  proved require cell.content is :placeholder(_) or cell.depth_bound == 0
  proved require if cell.content is :placeholder(formula) {
    formula.first() < @next_id
      and formula.last() < @next_id
      and cell.depth_bound > inputs_bound(@cells, formula)
  }

  claim every other: Id {
    @record_holds(other)
      == (old self).record_holds(other)
        + one_if(other == result)
        - holds_on((old cell).content, other)
  }

  id = @next_id
  @next_id += 1
  @values = proof_only(@values + [Exact { value: meaning_of(@values, cell.content) }])
  if cell.content is :placeholder(_) { @work.created += 1 }
  @cells[id] = cell
  id
}

pub fn Graph.hold_each(edit self, ids: [Id]) {
  claim every id: Id {
    @record_holds(id) == (old self).record_holds(id) + ids.count_of(id)
  }

  claim @has_cells_of(old self) and @is_lazy_since(old self, [])

  for id in ids { @hold(id) }
}

fn Graph.hold(edit self, id: Id) {
  claim @gained_hold_on(id, old self)
  claim @has_cells_of(old self)

  @cell(id).holders += 1
}

// Gives up a hold on a cell, because its record is overwritten or gone. A placeholder that loses
// its last holder can never be read, so it's dropped, and gives up its own holds.
pub fn Graph.release(edit self, id: Id) {
  claim @lost_hold_on(id, old self)
  claim @values == old @values and @keeps_formulas_of(old self)
  claim every other: Id { not @has_evaluated(other, old self) }
  claim every other: Id { other <= id or @formula(other) == (old self).formula(other) }
  claim @work == Work { ..old @work, unnecessary: @work.unnecessary }
  claim if holders_at(old @cells, id) > 1 { @has_cells_of(old self) and @work == old @work }

  var released: List<Id> = [id]
  while released.pop() is some(next) {
    invariant every each in released { each <= id }
    invariant if holders_at(old @cells, id) > 1 {
      @has_cells_of(old self)
        and @work == old @work
        and (released.is_empty() or (released == [id] and holders_at(@cells, id) > 1))
    }

    invariant every other: Id {
      @record_holds(other) - released.count_of(other)
        == (old self).record_holds(other) - one_if(other == id)
    }

    if @drop_hold(next) is some(:placeholder(formula)) { released.extend(formula.inputs()) }
  }
}

pub fn Graph.release_each(edit self, ids: [Id]) {
  claim every id: Id {
    @record_holds(id) == (old self).record_holds(id) - ids.count_of(id)
  }

  claim @values == old @values and @is_lazy_since(old self, [])

  for id in ids { @release(id) }
}

// If that was the cell's last holder, removes the cell and returns what was in it.
fn Graph.drop_hold(edit self, id: Id) -> Content? {
  claim every other: Id {
    @record_holds(other)
      == (old self).record_holds(other)
        - one_if(other == id)
        + if result is some(content) { holds_on(content, other) } else { 0 }
  }

  claim if holders_at(old @cells, id) > 1 {
    result is none and @has_cells_of(old self) and @work == old @work
  }

  @cell(id).holders -= 1
  if @cell(id).holders > 0 { return none }
  content = @cells.swap_remove(id)?.content
  if content is some(:placeholder(_)) { @work.unnecessary += 1 }
  content
}

// The number of placeholders that are still waiting.
pub fn Graph.postponed(self) -> Size {
  claim result == waiting_in(@cells)

  @cells.count((_, cell) => cell.content is :placeholder(_))
}

// Returns a cell's value, after evaluating the placeholders that it depends on.
pub fn Graph.read(edit self, id: Id) -> Amount {
  claim @keeps_holds_of(old self)
  claim result == value_at(@values, id) and @values == old @values
  claim @evaluated_only_for(id, old self) and @keeps_formulas_of(old self)
  claim @work == Work { ..old @work, done_for_reads: @work.done_for_reads }
  claim @work.done_for_reads > old @work.done_for_reads or @is_idle_since(old self)

  for each in @placeholders_behind(id) { @evaluate(each, :read) }

  @known_value(id)
}

// Lists the placeholders that a cell's value depends on, itself included, oldest first. So each
// comes after its inputs.
fn Graph.placeholders_behind(self, root: Id) -> List<Id> {
  claim if formula_at(@cells, root) is not none { result.has(root) }
  claim every id in result { is_behind(@cells, root, id) }
  claim is_in_working_order(@cells, result)

  var found = List<Id>(), to_visit = Heap<Id>()
  to_visit.push(root, is_newer)
  while to_visit.pop(is_newer) is some(id) {
    invariant every each in to_visit.items() { each <= root and is_behind(@cells, root, each) }
    invariant @formula(root) is none or found.has(root) or to_visit.items().has(root)
    invariant is_heap(to_visit.items(), is_newer)
    invariant every each in to_visit.items() {
      every done in found { each <= done }
    }

    invariant every j in 0..found.size {
      every i in 0..j { found[i] > found[j] }
    }

    invariant every done in found {
      every input: Id {
        if uses_input(@cells, done, input) {
          @formula(input) is none or found.has(input) or to_visit.items().has(input)
        }
      }
    }

    // The newest comes out first, so a cell that's reached by several paths comes out in a run.
    if found.last() == id { continue }
    :placeholder(formula) = @cell(id).content else continue
    found.push(id)
    push_inputs(edit to_visit, formula)
  }

  found.reverse()
  found
}

fn push_inputs(edit heap: Heap<Id>, formula: Formula) {
  claim if is_heap((old heap).items(), is_newer) { is_heap(heap.items(), is_newer) }
  claim every id: Id {
    heap.items().has(id) == ((old heap).items().has(id) or formula.mentions(id) > 0)
  }

  for input in formula.inputs() { heap.push(input, is_newer) }
}

fn is_newer(a: Id, b: Id) -> Bool { a > b }

// Replaces a placeholder, whose inputs have to be known, with its value.
fn Graph.evaluate(edit self, id: Id, cause: Cause) {
  claim @keeps_holds_of(old self)
  claim every other: Id {
    other == id or formula_at(@cells, other) == formula_at(old @cells, other)
  }

  claim bound_at(@cells, id) == 0 and @keeps_formulas_of(old self)
  claim @work.done_for_reads == old @work.done_for_reads + one_if(cause is :read)
  claim @work.done_for_limit == old @work.done_for_limit + one_if(cause is :limit)
  claim @work.unnecessary == old @work.unnecessary
  claim every other: Id { bound_at(@cells, other) <= bound_at(old @cells, other) }

  :placeholder(formula) = @cell(id).content else panic("a placeholder is evaluated once")
  value = formula.calculate(input => @known_value(input))
  @cell(id).content = :known(value)
  @cell(id).depth_bound = 0
  match cause {
    :read => @work.done_for_reads += 1
    :limit => @work.done_for_limit += 1
  }

  inputs = formula.inputs()
  for at, input in inputs {
    invariant @formula(formula.first()) is none and @formula(formula.last()) is none
    invariant every other: Id {
      @record_holds(other)
        == (old self).record_holds(other) + formula.mentions(other) - inputs[..at].count_of(other)
    }

    _ = @drop_hold(input)
  }
}

fn Graph.known_value(self, id: Id) -> Amount {
  :known(value) = @cell(id).content else panic("a cell is evaluated before its value is used")
  value
}

fn Graph.cell(self, id: Id) -> edit Cell {
  @cells.get(id) else panic("a cell is kept while anything refers to it")
}
