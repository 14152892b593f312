// What a transaction leaves for later, and what it may evaluate. Only claims use this.
part of engine

// The cells of the records whose values a transaction's deferred part needs.
spec fn Engine.inputs_of(self, transaction: Transaction) -> [Id] {
  claim result.size <= 3

  match transaction {
    :update(meter, _) | :correct(meter, _) => @usage_and_total_of(meter)
    :move(meter, neighborhood) => @usage_and_total_of(meter) + @total_of(neighborhood)
    :install(_, _, _) | :reset(_) | :close(_, _) | :forget(_, _) | :limit(_) => []
  }
}

spec fn Engine.usage_and_total_of(self, meter: Text) -> [Id] {
  if @meters.get(meter) is some(state) { [state.usage] + @total_of(state.neighborhood) } else { [] }
}

spec fn Engine.total_of(self, neighborhood: Text) -> [Id] {
  if @neighborhoods.get(neighborhood) is some(state) { [state.total] } else { [] }
}

// Whether committing the transaction on `before` evaluated nothing but what the limit forced.
pub spec fn Engine.was_lazy(self, before: Engine, transaction: Transaction) -> Bool {
  if transaction is :limit(limit) { return @graph.worked_only_to_fit(limit, before.graph) }
  @graph.is_lazy_since(before.graph, before.inputs_of(transaction))
}

// Whether just `count` placeholders were evaluated, and the record depended on each of them.
pub spec fn Engine.worked_only_for(self, before: Engine, record: Record, count: Int) -> Bool {
  before.cell(record) is some(top)
    and @graph.evaluated_only_for(top, before.graph)
    and @did_for_reads(before, count)
}

// The same, for placeholders that any of several records depended on.
pub spec fn Engine.worked_only_for_all(
  self,
  before: Engine,
  records: [Record],
  count: Int,
) -> Bool {
  @did_for_reads(before, count) and every id: Id {
    @graph.formula(id) == before.graph.formula(id)
      or any record in records { before.waits_on(record, id) }
  }
}

spec fn Engine.did_for_reads(self, before: Engine, count: Int) -> Bool {
  @graph.keeps_formulas_of(before.graph)
    and @graph.work == Work { ..before.graph.work, done_for_reads: @graph.work.done_for_reads }
    and @graph.waiting() == before.graph.waiting() - count
    and (count > 0 or (count == 0 and @is_idle_since(before)))
}

pub proof fn reads_add_up(
  start: Engine,
  middle: Engine,
  end: Engine,
  records: [Record],
  record: Record,
  count: Int,
  more: Int,
) {
  require middle.stands_for_the_same_as(start), middle.worked_only_for_all(start, records, count)
  require records.has(record), end.worked_only_for(middle, record, more)
  claim end.worked_only_for_all(start, records, count + more)

  if start.cell(record) is some(top) {
    needed_work_is_kept(start, record, top)
    prove middle.cell(record) == top
    prove every id: Id {
      if end.graph.formula(id) != middle.graph.formula(id) { start.waits_on(record, id) }
    } by {
      no_dependency_is_added(start.graph, middle.graph, top, id)
    }
  }
}

pub spec fn Engine.is_idle_since(self, before: Engine) -> Bool {
  @graph.is_idle_since(before.graph)
}

pub spec fn Report.describes(self, engine: Engine) -> Bool {
  @committed == engine.committed
    and @work == engine.graph.work
    and @postponed == engine.graph.waiting()
    and engine.graph.has_longest_chain(@longest_chain)
    and @depth_limit == engine.graph.depth_limit
}

// What a transaction puts in a record. A placeholder waits on what its record held before, and on
// one more record, which may be the same one.
spec type Write = nothing | value | placeholder(also: Record) | cell_of(Record) | removal

spec fn Engine.write_to(self, transaction: Transaction, record: Record) -> Write {
  match record {
    :usage(meter) => match transaction {
      :update(target, _) if target == meter => :placeholder(record)
      :install(target, _, _) | :correct(target, _) if target == meter => :value
      :reset(neighborhood) | :close(neighborhood, _) if @is_in(meter, neighborhood) => :value
      else => :nothing
    }
    :total(neighborhood) => match transaction {
      :update(meter, _) if @is_in(meter, neighborhood) => :placeholder(record)
      :correct(meter, _) | :move(meter, _) if @is_in(meter, neighborhood) =>
        :placeholder(:usage(meter))
      :move(meter, target) if target == neighborhood => :placeholder(:usage(meter))
      :install(_, target, _) if target == neighborhood and not @neighborhoods.has(neighborhood) =>
        :value
      :reset(target) | :close(target, _) if target == neighborhood => :value
      else => :nothing
    }
    :closed_total(neighborhood, period) if transaction == :close(neighborhood, period) =>
      :cell_of(:total(neighborhood))
    :bill(neighborhood, period, meter)
      if transaction == :close(neighborhood, period) and @is_in(meter, neighborhood) =>
        :cell_of(:usage(meter))
    :closed_total(neighborhood, period) if transaction == :forget(neighborhood, period) => :removal
    :bill(neighborhood, period, _) if transaction == :forget(neighborhood, period) => :removal
    :closed_total(_, _) | :bill(_, _, _) => :nothing
  }
}

spec fn Engine.has_written(self, before: Engine, transaction: Transaction, record: Record) -> Bool {
  match before.write_to(transaction, record) {
    :nothing => @cell(record) == before.cell(record)
    :value => @cell(record) is some(id) and @graph.formula(id) is none
    :cell_of(current) => @cell(record) == before.cell(current)
    :removal => @cell(record) is none
    :placeholder(also) => {
      id = @cell(record) else return false
      formula = @graph.formula(id) else return false
      id >= before.graph.values.size
        and before.cell(also) == formula.last()
        and match before.cell(record) {
          some(previous) => formula.first() == previous
          none => @graph.formula(formula.first()) is none
        }
    }
  }
}

// Whether committing the transaction on `before` left just the placeholders that it should.
pub spec fn Engine.has_writes_of(self, before: Engine, transaction: Transaction) -> Bool {
  (every meter: Text { @has_written(before, transaction, :usage(meter)) })
    and (every neighborhood: Text { @has_written(before, transaction, :total(neighborhood)) })
    and @graph.keeps_formulas_of(before.graph)
}

// Whether a close kept the current records' own cells, and no other closed record has a new one.
pub spec fn Engine.has_closed_writes_of(self, before: Engine, transaction: Transaction) -> Bool {
  every neighborhood: Text {
    every period: Text {
      @has_written(before, transaction, :closed_total(neighborhood, period)) and every meter: Text {
        @has_written(before, transaction, :bill(neighborhood, period, meter))
      }
    }
  }
}

spec fn Engine.cell(self, record: Record) -> Id? {
  match record {
    :usage(meter) => @meters.get(meter)?.usage
    :total(neighborhood) => @neighborhoods.get(neighborhood)?.total
    :closed_total(neighborhood, period) => period_in(@archive.periods, neighborhood, period)?.total
    :bill(neighborhood, period, meter) => bill_in(@archive.periods, neighborhood, period, meter)
  }
}

// Whether reading the record may evaluate this placeholder.
spec fn Engine.waits_on(self, record: Record, id: Id) -> Bool {
  @cell(record) is some(top) and @graph.waits_on(top, id)
}

// The table above could be wrong, so these two lemmas say what a reader would expect of it. First,
// nothing but a meter's own update gives its usage more to wait on, and then only one placeholder.
pub proof fn usage_waits_only_on_its_own_updates(
  before: Engine,
  transaction: Transaction,
  after: Engine,
  meter: Text,
  id: Id,
) {
  require after.has_writes_of(before, transaction)
  require after.waits_on(:usage(meter), id), not before.waits_on(:usage(meter), id)
  claim transaction is :update(target, _) and target == meter
  claim after.cell(:usage(meter)) == id and id >= before.graph.values.size

  if after.cell(:usage(meter)) is some(top) { trace_wait(before.graph, after.graph, top, id) }
}

// A total never comes to wait on a transaction whose meter is neither in it nor joining it.
pub proof fn total_waits_only_on_its_own_meters(
  before: Engine,
  transaction: Transaction,
  after: Engine,
  neighborhood: Text,
  id: Id,
) {
  require after.has_writes_of(before, transaction), after.follows(before, transaction)
  require after.waits_on(:total(neighborhood), id), not before.waits_on(:total(neighborhood), id)
  claim transaction is :update(meter, _) | :correct(meter, _) | :move(meter, _)
    and (before.is_in(meter, neighborhood) or after.is_in(meter, neighborhood))
    and (after.cell(:total(neighborhood)) == id or before.waits_on(:usage(meter), id))

  prove after.has_written(before, transaction, :total(neighborhood))

  if after.cell(:total(neighborhood)) is some(top) {
    trace_wait(before.graph, after.graph, top, id)
  }
}

// The number of current records that point to a cell.
spec fn records_at(
  meters: Map<Text, Meter>,
  neighborhoods: Map<Text, Neighborhood>,
  id: Id,
) -> Int {
  meters.values().count(state => state.usage == id)
    + neighborhoods.values().count(state => state.total == id)
}

proof fn find_record(meters: Map<Text, Meter>, neighborhoods: Map<Text, Neighborhood>, id: Id) {
  claim if records_at(meters, neighborhoods, id) > 0 {
    (any _, state in meters { state.usage == id })
      or any _, state in neighborhoods { state.total == id }
  }
}

// Whatever the report counts as postponed, some record waits on.
pub proof fn postponed_work_is_needed(engine: Engine, id: Id) {
  require engine.graph.formula(id) is not none
  claim any record: Record { engine.waits_on(record, id) }

  every_placeholder_is_needed(engine.graph, id)
  prove every top: Id {
    if engine.graph.record_holds(top) > 0 and engine.graph.waits_on(top, id) {
      any record: Record { engine.waits_on(record, id) }
    }
  } by {
    find_record(engine.meters, engine.neighborhoods, top)
    prove every meter, state in engine.meters {
      state.usage != top or engine.waits_on(:usage(meter), id)
    }

    prove every neighborhood, state in engine.neighborhoods {
      state.total != top or engine.waits_on(:total(neighborhood), id)
    }

    find_period(engine.archive, top)
    prove every neighborhood, kept in engine.archive.periods {
      every period, closed in kept {
        (closed.total != top or engine.waits_on(:closed_total(neighborhood, period), id))
          and every meter, bill in closed.bills {
            bill != top or engine.waits_on(:bill(neighborhood, period, meter), id)
          }
      }
    }
  }
}

// Nothing is dropped as unnecessary while a record or a placeholder refers to it.
pub proof fn needed_work_is_kept(engine: Engine, record: Record, id: Id) {
  require engine.cell(record) == id or engine.graph.is_an_input(id)
  claim engine.graph.has(id)

  if record is :closed_total(neighborhood, period) | :bill(neighborhood, period, _) {
    figures_are_held(engine.archive, neighborhood, period)
  }

  held_cells_are_kept(engine.graph, id)
}
