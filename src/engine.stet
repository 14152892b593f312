// Meters, neighborhoods and the transactions on them.
//
// A transaction's quick part uses only what's always up to date: which meters there are, where each
// is, and its last reading. Its deferred part is the placeholders that it leaves in the records.
//
// Here and in the archive, `meter`, `neighborhood` and `period` are always names. What's kept under
// a meter's or a neighborhood's name is its `state`, and what's kept under a period's is `closed`.
part closed, engine_snapshots, history, immediate, lazy, saved_engine

import bytes { Bytes }
import ./archive {
  Archive, Period, Periods, alike_periods_have_the_same_cells, are_alike, are_renumbered, bill_in,
  figures_are_held, find_period, has_cell, period_in, renumbering_maps_cells,
}
import ./formula { Amount, Figure, Formula, Id }
import ./graph {
  DepthLimit, Exact, Graph, SavedGraph, Work, copy_hangs_from, copy_has_same_values, copy_is_sound,
  every_placeholder_is_needed, held_cells_are_kept, meaning_of, new_id, no_dependency_is_added,
  one_if, stays_lazy, trace_wait, value_at,
}

pub type Transaction =
  | install(meter: Text, neighborhood: Text, reading: Figure)
  | update(meter: Text, reading: Figure)
  | correct(meter: Text, usage: Figure)
  | move(meter: Text, neighborhood: Text)
  | reset(neighborhood: Text)
  | close(neighborhood: Text, period: Text)
  | forget(neighborhood: Text, period: Text)
  | limit(DepthLimit)

// Something that can be read.
pub type Record =
  | usage(meter: Text)
  | total(neighborhood: Text)
  | closed_total(neighborhood: Text, period: Text)
  | bill(neighborhood: Text, period: Text, meter: Text)

pub type Refusal =
  | unknown_meter(Text)
  | unknown_neighborhood(Text)
  | already_installed(meter: Text)
  | already_there(meter: Text, neighborhood: Text)
  | reading_went_down(meter: Text, last_reading: Figure)
  | already_closed(neighborhood: Text, period: Text)
  | no_period(owner: Text, period: Text)

pub data Meter { neighborhood: Text, reading: Figure, usage: Id }
type Neighborhood { meters: Set<Text> = Set(), total: Id }

pub type Engine {
  pub readonly committed: Size = 0,
  meters: Map<Text, Meter> = Map(),
  neighborhoods: Map<Text, Neighborhood> = Map(),
  archive: Archive = Archive(Map()),
  graph: Graph,
}
  claim every _, state in @meters { state.usage < @graph.values.size }
  claim every _, state in @neighborhoods { state.total < @graph.values.size }
  claim every id: Id { @archive.holds(id) == 0 or id < @graph.values.size }
  claim every neighborhood, _ in @archive.periods { @neighborhoods.has(neighborhood) }
  // Only a commit changes the depth limit.
  claim every method {
    @graph.depth_limit == old @graph.depth_limit or @committed > old @committed
  }
  claim every method { (old @graph.values).is_prefix_of(@graph.values) }
  // Each record holds its cell, and nothing else does but placeholders.
  claim every id: Id {
    @graph.record_holds(id) == records_at(@meters, @neighborhoods, id) + @archive.holds(id)
  }
  // A neighborhood lists exactly the meters that are in it.
  claim every meter, state in @meters {
    @neighborhoods.get(state.neighborhood) is some(home) and home.meters.has(meter)
  }
  claim every neighborhood, home in @neighborhoods {
    every meter in home.meters {
      @meters.get(meter) is some(state) and state.neighborhood == neighborhood
    }
  }

pub fn Engine.new(depth_limit: DepthLimit) -> Engine {
  claim result.is_new(depth_limit)

  Engine { graph: Graph(depth_limit) }
}

pub fn Engine.commit(edit self, transaction: Transaction) {
  // A transaction has the effect that running it at once would have, or is refused and has none.
  claim succeeds == (old self).may_commit(transaction)
  claim if fails { identical(self, old self) }
  claim if succeeds {
    @follows(old self, transaction)
      and @periods_follow(old self, transaction)
      and @committed == old @committed + 1
      and @graph.depth_limit == (old self).limit_after(transaction)
  }

  // A commit evaluates nothing, except for a chain that would be past the depth limit after it.
  claim @was_lazy(old self, transaction)

  // It leaves placeholders, which wait only on the records that `write_to` gives.
  claim if succeeds {
    @has_writes_of(old self, transaction) and @has_closed_writes_of(old self, transaction)
  }

  claim if transaction is :close(_, _) | :forget(_, _) | :limit(_) {
    @graph.work.created == old @graph.work.created
  }

  if @refusal(transaction) is some(reason) { fail reason }
  @committed += 1
  match transaction {
    :install(meter, neighborhood, reading) => @install(meter, neighborhood, reading)
    :update(meter, reading) => @update(meter, reading)
    :correct(meter, usage) => @correct(meter, usage)
    :move(meter, neighborhood) => @move(meter, neighborhood)
    :reset(neighborhood) => @reset(neighborhood)
    :close(neighborhood, period) => @close(neighborhood, period)
    :forget(neighborhood, period) => @forget(neighborhood, period)
    :limit(depth_limit) => @graph.set_depth_limit(depth_limit)
  }

  proof closed_figures_stay(old self, self)
}

// The quick part. It can't evaluate anything, since it can't edit the engine.
fn Engine.refusal(self, transaction: Transaction) -> Refusal? {
  match transaction {
    :install(meter, _, _) => if @meters.has(meter) { return :already_installed(meter) }
    :update(meter, reading) => {
      state = @meters.get(meter) else return :unknown_meter(meter)
      if reading < state.reading { return :reading_went_down(meter, state.reading) }
    }
    :correct(meter, _) => if not @meters.has(meter) { return :unknown_meter(meter) }
    :move(meter, neighborhood) => {
      state = @meters.get(meter) else return :unknown_meter(meter)
      if state.neighborhood == neighborhood { return :already_there(meter, neighborhood) }
    }
    :reset(neighborhood) => if not @neighborhoods.has(neighborhood) {
      return :unknown_neighborhood(neighborhood)
    }
    :close(neighborhood, period) => {
      if not @neighborhoods.has(neighborhood) { return :unknown_neighborhood(neighborhood) }
      if @archive.get(neighborhood, period) is not none {
        return :already_closed(neighborhood, period)
      }
    }
    :forget(neighborhood, period) => if @archive.get(neighborhood, period) is none {
      return @missing_period(neighborhood, period)
    }
    :limit(_) => {}
  }

  none
}

fn Engine.install(edit self, meter: Text, neighborhood: Text, reading: Figure) {
  proved require not @meters.has(meter)
  claim @follows(old self, :install(meter, neighborhood, reading))
  claim @was_lazy(old self, :install(meter, neighborhood, reading))
  claim @has_writes_of(old self, :install(meter, neighborhood, reading))

  @open_neighborhood(neighborhood)
  @meters[meter] = Meter { neighborhood, reading, usage: @graph.store(0) }
  @neighborhoods[neighborhood].meters.add(meter)
}

fn Engine.update(edit self, meter: Text, reading: Figure) {
  claim @follows(old self, :update(meter, reading))
  claim @was_lazy(old self, :update(meter, reading))
  claim @has_writes_of(old self, :update(meter, reading))

  edit state = @meters[meter]
  edit total = @neighborhoods[state.neighborhood].total
  write_later(edit @graph, edit state.usage, :advance(state.usage, state.reading, reading))

  // Without this, the proof takes a long search.
  prove @graph.is_lazy_since(old @graph, (old self).inputs_of(:update(meter, reading)))
  write_later(edit @graph, edit total, :advance(total, state.reading, reading))
  state.reading = reading
}

fn Engine.correct(edit self, meter: Text, usage: Figure) {
  claim @follows(old self, :correct(meter, usage))
  claim @was_lazy(old self, :correct(meter, usage))
  claim @has_writes_of(old self, :correct(meter, usage))

  edit state = @meters[meter]
  edit total = @neighborhoods[state.neighborhood].total
  write_later(edit @graph, edit total, :revise(total, state.usage, usage))
  prove @graph.is_lazy_since(old @graph, (old self).inputs_of(:correct(meter, usage)))
  write_now(edit @graph, edit state.usage, usage)
}

fn Engine.move(edit self, meter: Text, neighborhood: Text) {
  proved require not @is_in(meter, neighborhood)
  claim @follows(old self, :move(meter, neighborhood))
  claim @was_lazy(old self, :move(meter, neighborhood))
  claim @has_writes_of(old self, :move(meter, neighborhood))

  spec inputs = @inputs_of(:move(meter, neighborhood))
  @open_neighborhood(neighborhood)
  prove @graph.is_lazy_since(old @graph, inputs)
  prove @graph.may_build_on(@neighborhoods[neighborhood].total, old @graph, inputs)

  edit state = @meters[meter]
  edit from = @neighborhoods[state.neighborhood]
  prove inputs.has(state.usage) and inputs.has(from.total)
  write_later(edit @graph, edit from.total, :subtract(from.total, state.usage))
  _ = from.meters.swap_remove(meter)

  edit to = @neighborhoods[neighborhood]
  prove @graph.is_lazy_since(old @graph, inputs)
  prove @graph.may_build_on(to.total, old @graph, inputs)
  write_later(edit @graph, edit to.total, :add(to.total, state.usage))
  to.meters.add(meter)
  state.neighborhood = neighborhood
}

fn Engine.reset(edit self, neighborhood: Text) {
  claim @follows(old self, :reset(neighborhood))
  claim @was_lazy(old self, :reset(neighborhood))
  claim @has_writes_of(old self, :reset(neighborhood))
  claim @graph.work.created == old @graph.work.created

  edit state = @neighborhoods[neighborhood]
  write_now(edit @graph, edit state.total, 0)
  for meter in state.meters {
    invariant every each: Text {
      @usage(each)
        == if (old self).is_in(each, neighborhood) and not _rest.has(each) {
          0
        } else {
          (old self).usage(each)
        }
    }

    invariant @graph.keeps_formulas_of(old @graph) and @graph.formula(state.total) is none
    invariant every each: Text {
      if (old self).is_in(each, neighborhood) and not _rest.has(each) {
        @cell(:usage(each)) is some(id) and @graph.formula(id) is none
      } else {
        @cell(:usage(each)) == (old self).cell(:usage(each))
      }
    }

    write_now(edit @graph, edit @meters[meter].usage, 0)
  }
}

fn Engine.close(edit self, neighborhood: Text, period: Text) {
  proved require @closed_at(neighborhood, period) is none
  claim @follows(old self, :close(neighborhood, period))
  claim @periods_follow(old self, :close(neighborhood, period))
  claim @was_lazy(old self, :close(neighborhood, period))
  claim @has_writes_of(old self, :close(neighborhood, period))
  claim @has_closed_writes_of(old self, :close(neighborhood, period))
  claim @graph.work.created == old @graph.work.created

  closed = @current_period(neighborhood)
  @graph.hold_each(closed.cells())
  @archive.keep(neighborhood, period, closed)
  spec held = @graph
  @reset(neighborhood)
  proof closed_figures_stay(old self, self)
  proof stays_lazy(held, @graph, [])
}

fn Engine.current_period(self, neighborhood: Text) -> Period {
  claim result.closed_at == @committed and @cell(:total(neighborhood)) == result.total
  claim every meter: Text {
    result.bills.get(meter) == if @is_in(meter, neighborhood) { @cell(:usage(meter)) } else { none }
  }

  state = @neighborhoods[neighborhood]
  var bills = Map<Text, Id>()
  for meter in state.meters { bills[meter] = @meters[meter].usage }
  Period { closed_at: @committed, total: state.total, bills }
}

fn Engine.forget(edit self, neighborhood: Text, period: Text) {
  claim @follows(old self, :forget(neighborhood, period))
  claim @periods_follow(old self, :forget(neighborhood, period))
  claim @was_lazy(old self, :forget(neighborhood, period))
  claim @has_writes_of(old self, :forget(neighborhood, period))
  claim @has_closed_writes_of(old self, :forget(neighborhood, period))
  claim @graph.work.created == old @graph.work.created

  @graph.release_each(@archive.remove(neighborhood, period).cells())
}

fn Engine.open_neighborhood(edit self, neighborhood: Text) {
  if not @neighborhoods.has(neighborhood) {
    @neighborhoods[neighborhood] = Neighborhood { total: @graph.store(0) }
  }
}

// Points a record at a new placeholder. The old cell is released last, since it may be an input.
fn write_later(edit graph: Graph, edit record: Id, formula: Formula) {
  proved require record < graph.values.size
  claim record == old graph.values.size and graph.formula(record) == formula
  claim every id: Id {
    graph.record_holds(id)
      == (old graph).record_holds(id) + one_if(id == record) - one_if(id == old record)
  }

  claim graph.keeps_formulas_of(old graph)
  claim every id in max(old record, max(formula.first(), formula.last())) + 1..record {
    graph.formula(id) == (old graph).formula(id)
  }

  claim graph.values
    == old graph.values + [Exact { value: meaning_of(old graph.values, :placeholder(formula)) }]
  claim every start: Graph {
    every inputs: List<Id> {
      if (old graph).is_lazy_since(start, inputs)
          and (old graph).may_build_on(formula.first(), start, inputs)
          and (old graph).may_build_on(formula.last(), start, inputs) {
        graph.is_lazy_since(start, inputs)
      }
    }
  }

  placeholder = graph.defer(formula)
  graph.release(replace(edit record, placeholder))
  proof stays_lazy(old graph, graph, [formula.first(), formula.last()])
}

// Overwrites a record with a value that depends on nothing.
fn write_now(edit graph: Graph, edit record: Id, value: Amount) {
  claim record == old graph.values.size and graph.formula(record) is none
  claim graph.work.created == old graph.work.created
  claim every id: Id {
    graph.record_holds(id)
      == (old graph).record_holds(id) + one_if(id == record) - one_if(id == old record)
  }

  claim graph.keeps_formulas_of(old graph) and graph.values == old graph.values + [Exact { value }]
  claim every id in old record + 1..record { graph.formula(id) == (old graph).formula(id) }
  claim every start: Graph {
    every inputs: List<Id> {
      if (old graph).is_lazy_since(start, inputs) { graph.is_lazy_since(start, inputs) }
    }
  }

  cell = graph.store(value)
  graph.release(replace(edit record, cell))
}

pub fn Engine.read(edit self, record: Record) -> Amount {
  // A read gives the value that the record stands for, and changes no record's value.
  claim succeeds == @has(record)
  claim if succeeds { result == @value(record) }
  claim @stands_for_the_same_as(old self)

  // A read evaluates only what the record's value depends on, and a refused one changes nothing.
  claim if succeeds {
    @worked_only_for(old self, record, @graph.work.done_for_reads - old @graph.work.done_for_reads)
  }

  claim if fails { identical(self, old self) }

  @graph.read(@cell_of(record))
}

fn Engine.cell_of(self, record: Record) -> Id {
  match record {
    :usage(meter) => @meters.get(meter)?.usage else fail Refusal.unknown_meter(meter)
    :total(neighborhood) =>
      @neighborhoods.get(neighborhood)?.total else fail Refusal.unknown_neighborhood(neighborhood)
    :closed_total(neighborhood, period) =>
      @archive.get(neighborhood, period)?.total else fail @missing_period(neighborhood, period)
    :bill(neighborhood, period, meter) => {
      closed = @archive.get(neighborhood, period) else fail @missing_period(neighborhood, period)
      closed.bills.get(meter) else fail Refusal.no_period(meter, period)
    }
  }
}

// A closed period's bills, in the order of their meters' names, and then its total.
pub fn Engine.statement_of(self, neighborhood: Text, period: Text) -> List<Record> {
  claim succeeds == @has(:closed_total(neighborhood, period))
  claim if succeeds {
    @has_statement(neighborhood, period, result) and every record in result { @has(record) }
  }

  closed = @archive.get(neighborhood, period) else fail @missing_period(neighborhood, period)
  meters = closed.bills.keys().sorted()
  prove meters.is_sorted()
  prove every meter: Text {
    closed.bills.keys().count_of(meter) == one_if(closed.bills.has(meter))
  }

  prove every meter: Text { meters.count_of(meter) == one_if(closed.bills.has(meter)) }
  prove every meter: Text {
    meters.count_of(meter) == one_if(@has(:bill(neighborhood, period, meter)))
  }

  var records = meters.map(meter => Record.bill(neighborhood, period, meter))
  records.push(:closed_total(neighborhood, period))
  records
}

// A meter that moved may have a bill from each of several neighborhoods.
pub fn Engine.bills_for(self, meter: Text, period: Text) -> List<Record> {
  claim succeeds == @is_billed(meter, period)
  claim if succeeds {
    @has_bills(meter, period, result) and every record in result { @has(record) }
  }

  if not @meters.has(meter) { fail Refusal.unknown_meter(meter) }
  keepers = @archive.keepers_of(meter, period)
  if keepers.is_empty() { fail Refusal.no_period(meter, period) }
  keepers.map(neighborhood => Record.bill(neighborhood, period, meter))
}

pub fn Engine.periods_of(self, neighborhood: Text) -> List<Text> {
  claim succeeds == @has(:total(neighborhood))
  claim if succeeds { @has_periods(neighborhood, result) }

  if not @neighborhoods.has(neighborhood) { fail Refusal.unknown_neighborhood(neighborhood) }
  @archive.periods_of(neighborhood)
}

// The refusal for a period that isn't kept.
fn Engine.missing_period(self, neighborhood: Text, period: Text) -> Refusal {
  if @neighborhoods.has(neighborhood) {
    :no_period(neighborhood, period)
  } else {
    :unknown_neighborhood(neighborhood)
  }
}

pub data Report {
  committed: Size,
  work: Work,
  postponed: Size,
  longest_chain: Size,
  depth_limit: DepthLimit,
}

pub fn Engine.work(self) -> Work { @graph.work }

// This evaluates nothing, but visits every cell.
pub fn Engine.report(edit self) -> Report {
  claim @stands_for_the_same_as(old self) and @is_idle_since(old self)
  claim result.describes(old self) and result.longest_chain <= result.depth_limit

  // The report counts each placeholder once.
  claim result.work.created
    == result.work.done_for_reads
      + result.work.done_for_limit
      + result.postponed
      + result.work.unnecessary

  Report {
    committed: @committed,
    work: @graph.work,
    postponed: @graph.postponed(),
    longest_chain: @graph.longest_chain(),
    depth_limit: @graph.depth_limit,
  }
}
