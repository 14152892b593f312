// Meters, neighborhoods and the transactions on them.
//
// A transaction's quick part uses only what's always up to date: which meters there are, where each
// is, and its last reading. Its deferred part is the placeholders that it leaves in the records.
part closed, history, immediate, lazy, saved_engine

import bytes { Bytes }
import ./archive {
  Archive, Period, Periods, alike_periods_have_the_same_cells, are_alike, are_renumbered, bill_in,
  figures_are_held, find_period, has_cell, period_in, renumbering_maps_cells,
}
import ./formula { Amount, Figure, Formula, Id }
import ./graph {
  DepthLimit, Exact, Graph, SavedGraph, Work, copy_hangs_from, copy_has_same_values, copy_is_sound,
  every_placeholder_is_needed, held_cells_are_kept, meaning_of, new_id, no_dependency_is_added,
  one_if, stays_lazy, trace_wait, value_at,
}

pub type Transaction =
  | install(meter: Text, neighborhood: Text, reading: Figure)
  | update(meter: Text, reading: Figure)
  | correct(meter: Text, usage: Figure)
  | move(meter: Text, neighborhood: Text)
  | reset(neighborhood: Text)
  | close(neighborhood: Text, period: Text)
  | forget(neighborhood: Text, period: Text)
  | limit(DepthLimit)

// Something that can be read.
pub type Record =
  | usage(meter: Text)
  | total(neighborhood: Text)
  | closed_total(neighborhood: Text, period: Text)
  | bill(neighborhood: Text, period: Text, meter: Text)

pub type Refusal =
  | unknown_meter(Text)
  | unknown_neighborhood(Text)
  | already_installed(meter: Text)
  | already_there(meter: Text, neighborhood: Text)
  | reading_went_down(meter: Text, last_reading: Figure)
  | already_closed(neighborhood: Text, period: Text)
  | no_period(owner: Text, period: Text)

pub data Meter { neighborhood: Text, reading: Figure, usage: Id }
type Neighborhood { meters: Set<Text> = Set(), total: Id }

pub type Engine {
  pub readonly committed: Size = 0,
  meters: Map<Text, Meter> = Map(),
  neighborhoods: Map<Text, Neighborhood> = Map(),
  archive: Archive = Archive(Map()),
  graph: Graph,
}
  claim every _, meter in @meters { meter.usage < @graph.values.size }
  claim every _, neighborhood in @neighborhoods { neighborhood.total < @graph.values.size }
  claim every id: Id { @archive.holds(id) == 0 or id < @graph.values.size }
  claim every name, _ in @archive.periods { @neighborhoods.has(name) }
  // Only a commit changes the depth limit.
  claim every method {
    @graph.depth_limit == old @graph.depth_limit or @committed > old @committed
  }
  claim every method { (old @graph.values).is_prefix_of(@graph.values) }
  // Each record holds its cell, and nothing else does but placeholders.
  claim every id: Id {
    @graph.record_holds(id) == records_at(@meters, @neighborhoods, id) + @archive.holds(id)
  }
  // A neighborhood lists exactly the meters that are in it.
  claim every name, meter in @meters {
    @neighborhoods.get(meter.neighborhood) is some(neighborhood) and neighborhood.meters.has(name)
  }
  claim every place, neighborhood in @neighborhoods {
    every name in neighborhood.meters {
      @meters.get(name) is some(meter) and meter.neighborhood == place
    }
  }

pub fn Engine.new(depth_limit: DepthLimit) -> Engine {
  claim result.is_new(depth_limit)

  Engine { graph: Graph(depth_limit) }
}

pub fn Engine.commit(edit self, transaction: Transaction) {
  // A transaction has the effect that running it at once would have, or is refused and has none.
  claim succeeds == (old self).may_commit(transaction)
  claim if fails { identical(self, old self) }
  claim if succeeds {
    @follows(old self, transaction)
      and @periods_follow(old self, transaction)
      and @committed == old @committed + 1
      and @graph.depth_limit == (old self).limit_after(transaction)
  }

  // A commit evaluates nothing, except for a chain that would be past the depth limit after it.
  claim @was_lazy(old self, transaction)

  // It leaves placeholders, which wait only on the records that `write_to` gives.
  claim if succeeds {
    @has_writes_of(old self, transaction) and @has_closed_writes_of(old self, transaction)
  }

  claim if transaction is :close(_, _) | :forget(_, _) | :limit(_) {
    @graph.work.created == old @graph.work.created
  }

  if @refusal(transaction) is some(reason) { fail reason }
  @committed += 1
  match transaction {
    :install(meter, neighborhood, reading) => @install(meter, neighborhood, reading)
    :update(meter, reading) => @update(meter, reading)
    :correct(meter, usage) => @correct(meter, usage)
    :move(meter, neighborhood) => @move(meter, neighborhood)
    :reset(neighborhood) => @reset(neighborhood)
    :close(neighborhood, period) => @close(neighborhood, period)
    :forget(neighborhood, period) => @forget(neighborhood, period)
    :limit(depth_limit) => @graph.set_depth_limit(depth_limit)
  }

  proof closed_figures_stay(old self, self)
}

// The quick part. It can't evaluate anything, since it can't edit the engine.
fn Engine.refusal(self, transaction: Transaction) -> Refusal? {
  match transaction {
    :install(name, _, _) => if @meters.has(name) { return :already_installed(name) }
    :update(name, reading) => {
      meter = @meters.get(name) else return :unknown_meter(name)
      if reading < meter.reading { return :reading_went_down(name, meter.reading) }
    }
    :correct(name, _) => if not @meters.has(name) { return :unknown_meter(name) }
    :move(name, neighborhood) => {
      meter = @meters.get(name) else return :unknown_meter(name)
      if meter.neighborhood == neighborhood { return :already_there(name, neighborhood) }
    }
    :reset(name) => if not @neighborhoods.has(name) { return :unknown_neighborhood(name) }
    :close(name, period) => {
      if not @neighborhoods.has(name) { return :unknown_neighborhood(name) }
      if @archive.get(name, period) is not none { return :already_closed(name, period) }
    }
    :forget(name, period) => if @archive.get(name, period) is none {
      return @missing_period(name, period)
    }
    :limit(_) => {}
  }

  none
}

fn Engine.install(edit self, name: Text, neighborhood: Text, reading: Figure) {
  proved require not @meters.has(name)
  claim @follows(old self, :install(name, neighborhood, reading))
  claim @was_lazy(old self, :install(name, neighborhood, reading))
  claim @has_writes_of(old self, :install(name, neighborhood, reading))

  @open_neighborhood(neighborhood)
  @meters[name] = Meter { neighborhood, reading, usage: @graph.store(0) }
  @neighborhoods[neighborhood].meters.add(name)
}

fn Engine.update(edit self, name: Text, reading: Figure) {
  claim @follows(old self, :update(name, reading))
  claim @was_lazy(old self, :update(name, reading))
  claim @has_writes_of(old self, :update(name, reading))

  edit meter = @meters[name]
  edit total = @neighborhoods[meter.neighborhood].total
  write_later(edit @graph, edit meter.usage, :advance(meter.usage, meter.reading, reading))

  // Without this, the proof takes a long search.
  prove @graph.is_lazy_since(old @graph, (old self).inputs_of(:update(name, reading)))
  write_later(edit @graph, edit total, :advance(total, meter.reading, reading))
  meter.reading = reading
}

fn Engine.correct(edit self, name: Text, usage: Figure) {
  claim @follows(old self, :correct(name, usage))
  claim @was_lazy(old self, :correct(name, usage))
  claim @has_writes_of(old self, :correct(name, usage))

  edit meter = @meters[name]
  edit total = @neighborhoods[meter.neighborhood].total
  write_later(edit @graph, edit total, :revise(total, meter.usage, usage))
  prove @graph.is_lazy_since(old @graph, (old self).inputs_of(:correct(name, usage)))
  write_now(edit @graph, edit meter.usage, usage)
}

fn Engine.move(edit self, name: Text, neighborhood: Text) {
  proved require not @is_in(name, neighborhood)
  claim @follows(old self, :move(name, neighborhood))
  claim @was_lazy(old self, :move(name, neighborhood))
  claim @has_writes_of(old self, :move(name, neighborhood))

  spec inputs = @inputs_of(:move(name, neighborhood))
  @open_neighborhood(neighborhood)
  prove @graph.is_lazy_since(old @graph, inputs)
  prove @graph.may_build_on(@neighborhoods[neighborhood].total, old @graph, inputs)

  edit meter = @meters[name]
  edit from = @neighborhoods[meter.neighborhood]
  prove inputs.has(meter.usage) and inputs.has(from.total)
  write_later(edit @graph, edit from.total, :subtract(from.total, meter.usage))
  _ = from.meters.swap_remove(name)

  edit to = @neighborhoods[neighborhood]
  prove @graph.is_lazy_since(old @graph, inputs)
  prove @graph.may_build_on(to.total, old @graph, inputs)
  write_later(edit @graph, edit to.total, :add(to.total, meter.usage))
  to.meters.add(name)
  meter.neighborhood = neighborhood
}

fn Engine.reset(edit self, name: Text) {
  claim @follows(old self, :reset(name))
  claim @was_lazy(old self, :reset(name))
  claim @has_writes_of(old self, :reset(name))
  claim @graph.work.created == old @graph.work.created

  edit neighborhood = @neighborhoods[name]
  write_now(edit @graph, edit neighborhood.total, 0)
  for meter in neighborhood.meters {
    invariant every each: Text {
      @usage(each)
        == if (old self).is_in(each, name) and not _rest.has(each) {
          0
        } else {
          (old self).usage(each)
        }
    }

    invariant @graph.keeps_formulas_of(old @graph) and @graph.formula(neighborhood.total) is none
    invariant every each: Text {
      if (old self).is_in(each, name) and not _rest.has(each) {
        @cell(:usage(each)) is some(id) and @graph.formula(id) is none
      } else {
        @cell(:usage(each)) == (old self).cell(:usage(each))
      }
    }

    write_now(edit @graph, edit @meters[meter].usage, 0)
  }
}

fn Engine.close(edit self, name: Text, period: Text) {
  proved require @closed_at(name, period) is none
  claim @follows(old self, :close(name, period))
  claim @periods_follow(old self, :close(name, period))
  claim @was_lazy(old self, :close(name, period))
  claim @has_writes_of(old self, :close(name, period))
  claim @has_closed_writes_of(old self, :close(name, period))
  claim @graph.work.created == old @graph.work.created

  closed = @current_period(name)
  @graph.hold_each(closed.cells())
  @archive.keep(name, period, closed)
  spec held = @graph
  @reset(name)
  proof closed_figures_stay(old self, self)
  proof stays_lazy(held, @graph, [])
}

fn Engine.current_period(self, name: Text) -> Period {
  claim result.closed_at == @committed and @cell(:total(name)) == result.total
  claim every meter: Text {
    result.bills.get(meter) == if @is_in(meter, name) { @cell(:usage(meter)) } else { none }
  }

  neighborhood = @neighborhoods[name]
  var bills = Map<Text, Id>()
  for meter in neighborhood.meters { bills[meter] = @meters[meter].usage }
  Period { closed_at: @committed, total: neighborhood.total, bills }
}

fn Engine.forget(edit self, name: Text, period: Text) {
  claim @follows(old self, :forget(name, period))
  claim @periods_follow(old self, :forget(name, period))
  claim @was_lazy(old self, :forget(name, period))
  claim @has_writes_of(old self, :forget(name, period))
  claim @has_closed_writes_of(old self, :forget(name, period))
  claim @graph.work.created == old @graph.work.created

  @graph.release_each(@archive.remove(name, period).cells())
}

fn Engine.open_neighborhood(edit self, name: Text) {
  if not @neighborhoods.has(name) {
    @neighborhoods[name] = Neighborhood { total: @graph.store(0) }
  }
}

// Points a record at a new placeholder. The old cell is released last, since it may be an input.
fn write_later(edit graph: Graph, edit record: Id, formula: Formula) {
  proved require record < graph.values.size
  claim record == old graph.values.size and graph.formula(record) == formula
  claim every id: Id {
    graph.record_holds(id)
      == (old graph).record_holds(id) + one_if(id == record) - one_if(id == old record)
  }

  claim graph.keeps_formulas_of(old graph)
  claim every id in max(old record, max(formula.first(), formula.last())) + 1..record {
    graph.formula(id) == (old graph).formula(id)
  }

  claim graph.values
    == old graph.values + [Exact { value: meaning_of(old graph.values, :placeholder(formula)) }]
  claim every start: Graph {
    every inputs: List<Id> {
      if (old graph).is_lazy_since(start, inputs)
          and (old graph).may_build_on(formula.first(), start, inputs)
          and (old graph).may_build_on(formula.last(), start, inputs) {
        graph.is_lazy_since(start, inputs)
      }
    }
  }

  placeholder = graph.defer(formula)
  graph.release(replace(edit record, placeholder))
  proof stays_lazy(old graph, graph, [formula.first(), formula.last()])
}

// Overwrites a record with a value that depends on nothing.
fn write_now(edit graph: Graph, edit record: Id, value: Amount) {
  claim record == old graph.values.size and graph.formula(record) is none
  claim graph.work.created == old graph.work.created
  claim every id: Id {
    graph.record_holds(id)
      == (old graph).record_holds(id) + one_if(id == record) - one_if(id == old record)
  }

  claim graph.keeps_formulas_of(old graph) and graph.values == old graph.values + [Exact { value }]
  claim every id in old record + 1..record { graph.formula(id) == (old graph).formula(id) }
  claim every start: Graph {
    every inputs: List<Id> {
      if (old graph).is_lazy_since(start, inputs) { graph.is_lazy_since(start, inputs) }
    }
  }

  cell = graph.store(value)
  graph.release(replace(edit record, cell))
}

pub fn Engine.read(edit self, record: Record) -> Amount {
  // A read gives the value that the record stands for, and changes no record's value.
  claim succeeds == @has(record)
  claim if succeeds { result == @value(record) }
  claim @stands_for_the_same_as(old self)

  // A read evaluates only what the record's value depends on, and a refused one changes nothing.
  claim if succeeds {
    @worked_only_for(old self, record, @graph.work.done_for_reads - old @graph.work.done_for_reads)
  }

  claim if fails { identical(self, old self) }

  @graph.read(@cell_of(record))
}

fn Engine.cell_of(self, record: Record) -> Id {
  match record {
    :usage(name) => @meters.get(name)?.usage else fail Refusal.unknown_meter(name)
    :total(name) => @neighborhoods.get(name)?.total else fail Refusal.unknown_neighborhood(name)
    :closed_total(name, period) =>
      @archive.get(name, period)?.total else fail @missing_period(name, period)
    :bill(name, period, meter) => {
      closed = @archive.get(name, period) else fail @missing_period(name, period)
      closed.bills.get(meter) else fail Refusal.no_period(meter, period)
    }
  }
}

// A closed period's bills, in the order of their meters' names, and then its total.
pub fn Engine.statement_of(self, name: Text, period: Text) -> List<Record> {
  claim succeeds == @has(:closed_total(name, period))
  claim if succeeds {
    @has_statement(name, period, result) and every record in result { @has(record) }
  }

  closed = @archive.get(name, period) else fail @missing_period(name, period)
  meters = closed.bills.keys().sorted()
  prove meters.is_sorted()
  prove every meter: Text {
    closed.bills.keys().count_of(meter) == one_if(closed.bills.has(meter))
  }

  prove every meter: Text { meters.count_of(meter) == one_if(closed.bills.has(meter)) }
  prove every meter: Text {
    meters.count_of(meter) == one_if(@has(:bill(name, period, meter)))
  }

  var records = meters.map(meter => Record.bill(name, period, meter))
  records.push(:closed_total(name, period))
  records
}

// A meter that moved may have a bill from each of several neighborhoods.
pub fn Engine.bills_for(self, meter: Text, period: Text) -> List<Record> {
  claim succeeds == @is_billed(meter, period)
  claim if succeeds {
    @has_bills(meter, period, result) and every record in result { @has(record) }
  }

  if not @meters.has(meter) { fail Refusal.unknown_meter(meter) }
  keepers = @archive.keepers_of(meter, period)
  if keepers.is_empty() { fail Refusal.no_period(meter, period) }
  keepers.map(name => Record.bill(name, period, meter))
}

pub fn Engine.periods_of(self, name: Text) -> List<Text> {
  claim succeeds == @has(:total(name))
  claim if succeeds { @has_periods(name, result) }

  if not @neighborhoods.has(name) { fail Refusal.unknown_neighborhood(name) }
  @archive.names_of(name)
}

// The refusal for a period that isn't kept.
fn Engine.missing_period(self, name: Text, period: Text) -> Refusal {
  if @neighborhoods.has(name) { :no_period(name, period) } else { :unknown_neighborhood(name) }
}

pub data Report {
  committed: Size,
  work: Work,
  postponed: Size,
  longest_chain: Size,
  depth_limit: DepthLimit,
}

pub fn Engine.work(self) -> Work { @graph.work }

// This evaluates nothing, but visits every cell.
pub fn Engine.report(edit self) -> Report {
  claim @stands_for_the_same_as(old self) and @is_idle_since(old self)
  claim result.describes(old self) and result.longest_chain <= result.depth_limit

  // The report counts each placeholder once.
  claim result.work.created
    == result.work.done_for_reads
      + result.work.done_for_limit
      + result.postponed
      + result.work.unnecessary

  Report {
    committed: @committed,
    work: @graph.work,
    postponed: @graph.postponed(),
    longest_chain: @graph.longest_chain(),
    depth_limit: @graph.depth_limit,
  }
}

// The whole engine as plain data, with its placeholders still unevaluated.
pub data Snapshot {
  committed: Size,
  meters: Map<Text, Meter>,
  totals: Map<Text, Id>,
  graph: SavedGraph,
  periods: Periods = Map(),
}

pub Snapshot is Bytes { is_saved = true }

pub fn Engine.snapshot(self) -> Snapshot {
  claim result.has_records_of(self) and result.has_work_of(self) and result.is_sound()

  (graph, saved_ids) = @graph.save()
  var meters = copy @meters, totals = Map<Text, Id>()
  for _, edit meter in meters { meter.usage = saved_ids[meter.usage] }
  for name, neighborhood in @neighborhoods { totals[name] = saved_ids[neighborhood.total] }
  periods = @archive.save(saved_ids)
  snapshot = Snapshot { committed: @committed, meters, totals, graph, periods }
  proof renumbering_loses_nothing(snapshot, self, saved_ids)
  snapshot
}

// Returns none if the snapshot refers to a cell or a neighborhood that it doesn't have, or if its
// counts don't add up.
pub fn Engine.restore(take snapshot: Snapshot) -> Engine? {
  claim if result is some(engine) { (old snapshot).has_records_of(engine) }
  claim if (old snapshot).is_sound() {
    result is some(engine) and engine.is_loaded_from(old snapshot)
  }

  Snapshot { committed, meters, totals, graph, periods } = take snapshot
  neighborhoods = try gather_neighborhoods(meters, totals)
  if periods.any((name, _) => not totals.has(name)) { return none }
  kept = Archive(periods)
  roots = cells_of(meters, neighborhoods) + kept.cells()
  prove every id: Id { roots.has(id) == (old snapshot).is_root(id) } by { find_period(kept, id) }

  Engine { committed, meters, neighborhoods, archive: kept, graph: try Graph.restore(graph, roots) }
}

fn cells_of(meters: Map<Text, Meter>, neighborhoods: Map<Text, Neighborhood>) -> List<Id> {
  claim every id: Id { result.count_of(id) == records_at(meters, neighborhoods, id) }
  claim every _, meter in meters { result.has(meter.usage) }
  claim every _, place in neighborhoods { result.has(place.total) }

  totals = neighborhoods.map((_, place) => place.total)
  usages = meters.map((_, meter) => meter.usage)
  prove totals == neighborhoods.values().map(place => place.total)
  prove usages == meters.values().map(meter => meter.usage)

  totals + usages
}

// Returns none if a meter's neighborhood has no total.
fn gather_neighborhoods(
  meters: Map<Text, Meter>,
  totals: Map<Text, Id>,
) -> Map<Text, Neighborhood>? {
  claim if every _, meter in meters { totals.has(meter.neighborhood) } { result is not none }
  claim if result is some(places) {
    (every name: Text { places.get(name)?.total == totals.get(name) })
      and (every name, meter in meters {
        places.get(meter.neighborhood) is some(place) and place.meters.has(name)
      })
      and every name, place in places {
        every meter in place.meters { meters.get(meter)?.neighborhood == name }
      }
  }

  var neighborhoods = Map<Text, Neighborhood>()
  for name, total in totals { neighborhoods[name] = Neighborhood { total } }
  for name, meter in meters {
    invariant every place: Text { neighborhoods.get(place)?.total == totals.get(place) }

    edit neighborhood = neighborhoods.get(meter.neighborhood) else return none
    neighborhood.meters.add(name)
  }

  neighborhoods
}
