// Commits a transaction, or refuses it.
//
// A transaction's quick part uses only what's always up to date: which meters there are, where each
// is, and its last reading. Its deferred part is the placeholders that it leaves in the records.
part of engine

pub fn Engine.commit(edit self, transaction: Transaction) {
  // A transaction has the effect that running it at once would have, or is refused and has none.
  claim succeeds == (old self).may_commit(transaction)
  claim if fails { identical(self, old self) }
  claim if succeeds {
    @follows(old self, transaction)
      and @periods_follow(old self, transaction)
      and @committed == old @committed + 1
      and @graph.depth_limit == (old self).limit_after(transaction)
  }

  // A commit evaluates nothing, except for a chain that would be past the depth limit after it.
  claim @was_lazy(old self, transaction)

  // It leaves placeholders, which wait only on the records that `write_to` gives.
  claim if succeeds {
    @has_writes_of(old self, transaction) and @has_closed_writes_of(old self, transaction)
  }

  claim if transaction is :close(_, _) | :forget(_, _) | :limit(_) {
    @graph.work.created == old @graph.work.created
  }

  if @refusal(transaction) is some(reason) { fail reason }
  @committed += 1
  match transaction {
    :install(meter, neighborhood, reading) => @install(meter, neighborhood, reading)
    :update(meter, reading) => @update(meter, reading)
    :correct(meter, usage) => @correct(meter, usage)
    :move(meter, neighborhood) => @move(meter, neighborhood)
    :reset(neighborhood) => @reset(neighborhood)
    :close(neighborhood, period) => @close(neighborhood, period)
    :forget(neighborhood, period) => @forget(neighborhood, period)
    :limit(depth_limit) => @graph.set_depth_limit(depth_limit)
  }

  proof closed_figures_stay(old self, self)
}

// The quick part. It can't evaluate anything, since it can't edit the engine.
fn Engine.refusal(self, transaction: Transaction) -> Refusal? {
  match transaction {
    :install(meter, _, _) => if @meters.has(meter) { return :already_installed(meter) }
    :update(meter, reading) => {
      state = @meters.get(meter) else return :unknown_meter(meter)
      if reading < state.reading { return :reading_went_down(meter, state.reading) }
    }
    :correct(meter, _) => if not @meters.has(meter) { return :unknown_meter(meter) }
    :move(meter, neighborhood) => {
      state = @meters.get(meter) else return :unknown_meter(meter)
      if state.neighborhood == neighborhood { return :already_there(meter, neighborhood) }
    }
    :reset(neighborhood) => if not @neighborhoods.has(neighborhood) {
      return :unknown_neighborhood(neighborhood)
    }
    :close(neighborhood, period) => {
      if not @neighborhoods.has(neighborhood) { return :unknown_neighborhood(neighborhood) }
      if @archive.get(neighborhood, period) is not none {
        return :already_closed(neighborhood, period)
      }
    }
    :forget(neighborhood, period) => if @archive.get(neighborhood, period) is none {
      return @missing_period(neighborhood, period)
    }
    :limit(_) => {}
  }

  none
}

fn Engine.install(edit self, meter: Text, neighborhood: Text, reading: Figure) {
  proved require not @meters.has(meter)
  claim @follows(old self, :install(meter, neighborhood, reading))
  claim @was_lazy(old self, :install(meter, neighborhood, reading))
  claim @has_writes_of(old self, :install(meter, neighborhood, reading))

  @open_neighborhood(neighborhood)
  @meters[meter] = Meter { neighborhood, reading, usage: @graph.store(0) }
  @neighborhoods[neighborhood].meters.add(meter)
}

fn Engine.update(edit self, meter: Text, reading: Figure) {
  claim @follows(old self, :update(meter, reading))
  claim @was_lazy(old self, :update(meter, reading))
  claim @has_writes_of(old self, :update(meter, reading))

  edit state = @meters[meter]
  edit total = @neighborhoods[state.neighborhood].total
  write_later(edit @graph, edit state.usage, :advance(state.usage, state.reading, reading))

  // Without this, the proof takes a long search.
  prove @graph.is_lazy_since(old @graph, (old self).inputs_of(:update(meter, reading)))
  write_later(edit @graph, edit total, :advance(total, state.reading, reading))
  state.reading = reading
}

fn Engine.correct(edit self, meter: Text, usage: Figure) {
  claim @follows(old self, :correct(meter, usage))
  claim @was_lazy(old self, :correct(meter, usage))
  claim @has_writes_of(old self, :correct(meter, usage))

  edit state = @meters[meter]
  edit total = @neighborhoods[state.neighborhood].total
  write_later(edit @graph, edit total, :revise(total, state.usage, usage))
  prove @graph.is_lazy_since(old @graph, (old self).inputs_of(:correct(meter, usage)))
  write_now(edit @graph, edit state.usage, usage)
}

fn Engine.move(edit self, meter: Text, neighborhood: Text) {
  proved require not @is_in(meter, neighborhood)
  claim @follows(old self, :move(meter, neighborhood))
  claim @was_lazy(old self, :move(meter, neighborhood))
  claim @has_writes_of(old self, :move(meter, neighborhood))

  spec inputs = @inputs_of(:move(meter, neighborhood))
  @open_neighborhood(neighborhood)
  prove @graph.is_lazy_since(old @graph, inputs)
  prove @graph.may_build_on(@neighborhoods[neighborhood].total, old @graph, inputs)

  edit state = @meters[meter]
  edit from = @neighborhoods[state.neighborhood]
  prove inputs.has(state.usage) and inputs.has(from.total)
  write_later(edit @graph, edit from.total, :subtract(from.total, state.usage))
  _ = from.meters.swap_remove(meter)

  edit to = @neighborhoods[neighborhood]
  prove @graph.is_lazy_since(old @graph, inputs)
  prove @graph.may_build_on(to.total, old @graph, inputs)
  write_later(edit @graph, edit to.total, :add(to.total, state.usage))
  to.meters.add(meter)
  state.neighborhood = neighborhood
}

fn Engine.reset(edit self, neighborhood: Text) {
  claim @follows(old self, :reset(neighborhood))
  claim @was_lazy(old self, :reset(neighborhood))
  claim @has_writes_of(old self, :reset(neighborhood))
  claim @graph.work.created == old @graph.work.created

  edit state = @neighborhoods[neighborhood]
  write_now(edit @graph, edit state.total, 0)
  for meter in state.meters {
    invariant every each: Text {
      @usage(each)
        == if (old self).is_in(each, neighborhood) and not _rest.has(each) {
          0
        } else {
          (old self).usage(each)
        }
    }

    invariant @graph.keeps_formulas_of(old @graph) and @graph.formula(state.total) is none
    invariant every each: Text {
      if (old self).is_in(each, neighborhood) and not _rest.has(each) {
        @cell(:usage(each)) is some(id) and @graph.formula(id) is none
      } else {
        @cell(:usage(each)) == (old self).cell(:usage(each))
      }
    }

    write_now(edit @graph, edit @meters[meter].usage, 0)
  }
}

fn Engine.close(edit self, neighborhood: Text, period: Text) {
  proved require @closed_at(neighborhood, period) is none
  claim @follows(old self, :close(neighborhood, period))
  claim @periods_follow(old self, :close(neighborhood, period))
  claim @was_lazy(old self, :close(neighborhood, period))
  claim @has_writes_of(old self, :close(neighborhood, period))
  claim @has_closed_writes_of(old self, :close(neighborhood, period))
  claim @graph.work.created == old @graph.work.created

  closed = @current_period(neighborhood)
  @graph.hold_each(closed.cells())
  @archive.keep(neighborhood, period, closed)
  spec held = @graph
  @reset(neighborhood)
  proof closed_figures_stay(old self, self)
  proof stays_lazy(held, @graph, [])
}

fn Engine.current_period(self, neighborhood: Text) -> Period {
  claim result.closed_at == @committed and @cell(:total(neighborhood)) == result.total
  claim every meter: Text {
    result.bills.get(meter) == if @is_in(meter, neighborhood) { @cell(:usage(meter)) } else { none }
  }

  state = @neighborhoods[neighborhood]
  var bills = Map<Text, Id>()
  for meter in state.meters { bills[meter] = @meters[meter].usage }
  Period { closed_at: @committed, total: state.total, bills }
}

fn Engine.forget(edit self, neighborhood: Text, period: Text) {
  claim @follows(old self, :forget(neighborhood, period))
  claim @periods_follow(old self, :forget(neighborhood, period))
  claim @was_lazy(old self, :forget(neighborhood, period))
  claim @has_writes_of(old self, :forget(neighborhood, period))
  claim @has_closed_writes_of(old self, :forget(neighborhood, period))
  claim @graph.work.created == old @graph.work.created

  @graph.release_each(@archive.remove(neighborhood, period).cells())
}

fn Engine.open_neighborhood(edit self, neighborhood: Text) {
  if not @neighborhoods.has(neighborhood) {
    @neighborhoods[neighborhood] = Neighborhood { total: @graph.store(0) }
  }
}

// Points a record at a new placeholder. The old cell is released last, since it may be an input.
fn write_later(edit graph: Graph, edit record: Id, formula: Formula) {
  proved require record < graph.values.size
  claim record == old graph.values.size and graph.formula(record) == formula
  claim every id: Id {
    graph.record_holds(id)
      == (old graph).record_holds(id) + one_if(id == record) - one_if(id == old record)
  }

  claim graph.keeps_formulas_of(old graph)
  claim every id in max(old record, max(formula.first(), formula.last())) + 1..record {
    graph.formula(id) == (old graph).formula(id)
  }

  claim graph.values
    == old graph.values + [Exact { value: meaning_of(old graph.values, :placeholder(formula)) }]
  claim every start: Graph {
    every inputs: List<Id> {
      if (old graph).is_lazy_since(start, inputs)
          and (old graph).may_build_on(formula.first(), start, inputs)
          and (old graph).may_build_on(formula.last(), start, inputs) {
        graph.is_lazy_since(start, inputs)
      }
    }
  }

  placeholder = graph.defer(formula)
  graph.release(replace(edit record, placeholder))
  proof stays_lazy(old graph, graph, [formula.first(), formula.last()])
}

// Overwrites a record with a value that depends on nothing.
fn write_now(edit graph: Graph, edit record: Id, value: Amount) {
  claim record == old graph.values.size and graph.formula(record) is none
  claim graph.work.created == old graph.work.created
  claim every id: Id {
    graph.record_holds(id)
      == (old graph).record_holds(id) + one_if(id == record) - one_if(id == old record)
  }

  claim graph.keeps_formulas_of(old graph) and graph.values == old graph.values + [Exact { value }]
  claim every id in old record + 1..record { graph.formula(id) == (old graph).formula(id) }
  claim every start: Graph {
    every inputs: List<Id> {
      if (old graph).is_lazy_since(start, inputs) { graph.is_lazy_since(start, inputs) }
    }
  }

  cell = graph.store(value)
  graph.release(replace(edit record, cell))
}
