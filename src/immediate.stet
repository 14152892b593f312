// What it means to run a transaction at once, with no placeholders. Only claims use this.
part of engine

// The value that a record stands for, whether or not it has been evaluated. It's 0 if there's no
// such record yet.
spec fn Engine.usage(self, meter: Text) -> Int {
  if @meters.get(meter) is some(state) { value_at(@graph.values, state.usage) } else { 0 }
}

spec fn Engine.total(self, neighborhood: Text) -> Int {
  if @neighborhoods.get(neighborhood) is some(state) {
    value_at(@graph.values, state.total)
  } else {
    0
  }
}

spec fn Engine.reading(self, meter: Text) -> Int { @meters.get(meter)?.reading else 0 }

spec fn Engine.is_in(self, meter: Text, neighborhood: Text) -> Bool {
  @meters.get(meter) is some(state) and state.neighborhood == neighborhood
}

pub spec fn Engine.has(self, record: Record) -> Bool {
  match record {
    :usage(meter) => @meters.has(meter)
    :total(neighborhood) => @neighborhoods.has(neighborhood)
    :closed_total(_, _) | :bill(_, _, _) => @cell(record) is not none
  }
}

pub spec fn Engine.value(self, record: Record) -> Int {
  match record {
    :usage(meter) => @usage(meter)
    :total(neighborhood) => @total(neighborhood)
    :closed_total(neighborhood, period) => @closed_total(neighborhood, period) else 0
    :bill(neighborhood, period, meter) => @bill(neighborhood, period, meter) else 0
  }
}

pub spec fn Engine.may_commit(self, transaction: Transaction) -> Bool {
  match transaction {
    :install(meter, _, _) => not @meters.has(meter)
    :update(meter, reading) => @meters.has(meter) and reading >= @reading(meter)
    :correct(meter, _) => @meters.has(meter)
    :move(meter, neighborhood) => @meters.has(meter) and not @is_in(meter, neighborhood)
    :reset(neighborhood) => @neighborhoods.has(neighborhood)
    :close(neighborhood, period) =>
      @neighborhoods.has(neighborhood) and not @has(:closed_total(neighborhood, period))
    :forget(neighborhood, period) => @has(:closed_total(neighborhood, period))
    :limit(_) => true
  }
}

spec fn Engine.usage_after(self, transaction: Transaction, meter: Text) -> Int {
  match transaction {
    :update(target, reading) if target == meter => @usage(meter) + reading - @reading(meter)
    :correct(target, usage) if target == meter => usage
    :reset(neighborhood) | :close(neighborhood, _) if @is_in(meter, neighborhood) => 0
    else => @usage(meter)
  }
}

spec fn Engine.total_after(self, transaction: Transaction, neighborhood: Text) -> Int {
  match transaction {
    :update(meter, reading) if @is_in(meter, neighborhood) =>
      @total(neighborhood) + reading - @reading(meter)
    :correct(meter, usage) if @is_in(meter, neighborhood) =>
      @total(neighborhood) + usage - @usage(meter)
    :move(meter, _) if @is_in(meter, neighborhood) => @total(neighborhood) - @usage(meter)
    :move(meter, target) if target == neighborhood => @total(neighborhood) + @usage(meter)
    :reset(target) | :close(target, _) if target == neighborhood => 0
    else => @total(neighborhood)
  }
}

spec fn Engine.reading_after(self, transaction: Transaction, meter: Text) -> Int {
  match transaction {
    :install(target, _, reading) | :update(target, reading) if target == meter => reading
    else => @reading(meter)
  }
}

spec fn Engine.is_in_after(
  self,
  transaction: Transaction,
  meter: Text,
  neighborhood: Text,
) -> Bool {
  match transaction {
    :install(target, to, _) | :move(target, to) if target == meter => to == neighborhood
    else => @is_in(meter, neighborhood)
  }
}

spec fn Engine.has_neighborhood_after(self, transaction: Transaction, neighborhood: Text) -> Bool {
  @neighborhoods.has(neighborhood)
    or (transaction is :install(_, target, _) | :move(_, target) and target == neighborhood)
}

spec fn Engine.limit_after(self, transaction: Transaction) -> Int {
  if transaction is :limit(limit) { limit } else { @graph.depth_limit }
}

// Whether its current figures are what running the transaction on `before` would leave.
spec fn Engine.follows(self, before: Engine, transaction: Transaction) -> Bool {
  (every meter: Text { @usage(meter) == before.usage_after(transaction, meter) })
    and (every neighborhood: Text {
      @total(neighborhood) == before.total_after(transaction, neighborhood)
    })
    and (every meter: Text { @reading(meter) == before.reading_after(transaction, meter) })
    and (every neighborhood: Text {
      @neighborhoods.has(neighborhood) == before.has_neighborhood_after(transaction, neighborhood)
    })
    and every meter: Text {
      every neighborhood: Text {
        @is_in(meter, neighborhood) == before.is_in_after(transaction, meter, neighborhood)
      }
    }
}

pub spec fn Engine.stands_for_the_same_as(self, before: Engine) -> Bool {
  identical(@meters, before.meters)
    and identical(@neighborhoods, before.neighborhoods)
    and identical(@archive, before.archive)
    and @graph.values == before.graph.values
    and @graph.depth_limit == before.graph.depth_limit
}

// Whether they stand for the same things, whatever their cells are and whichever are evaluated.
pub spec fn Engine.has_records_of(self, other: Engine) -> Bool {
  @committed == other.committed
    and @graph.depth_limit == other.graph.depth_limit
    and @has_periods_of(other)
    and (every meter: Text { @usage(meter) == other.usage(meter) })
    and (every neighborhood: Text { @total(neighborhood) == other.total(neighborhood) })
    and (every meter: Text { @reading(meter) == other.reading(meter) })
    and (every neighborhood: Text {
      @neighborhoods.has(neighborhood) == other.neighborhoods.has(neighborhood)
    })
    and every meter: Text {
      @meters.get(meter)?.neighborhood == other.meters.get(meter)?.neighborhood
    }
}

// The rules above could be wrong, so the next two lemmas say what a customer would expect of them.
pub proof fn no_usage_turns_negative(
  before: Engine,
  transaction: Transaction,
  after: Engine,
  meter: Text,
) {
  require before.may_commit(transaction), after.follows(before, transaction)
  require before.usage(meter) >= 0
  claim after.usage(meter) >= 0
}

// A total that's the sum of its meters' usage stays so. `meters` lists each meter once. It may list
// others too, such as those that are installed later.
pub proof fn totals_add_up(
  before: Engine,
  transaction: Transaction,
  after: Engine,
  neighborhood: Text,
  meters: [Text],
) {
  require before.may_commit(transaction), after.follows(before, transaction)
  require every meter, _ in before.meters { meters.count_of(meter) == 1 }
  require before.total(neighborhood) == meters.sum(meter => before.share(meter, neighborhood))
  claim after.total(neighborhood) == meters.sum(meter => after.share(meter, neighborhood))

  match transaction {
    :install(target, _, _) | :update(target, _) | :correct(target, _) | :move(target, _) =>
      one_share_changes(before, after, neighborhood, meters, target)
    :reset(_) | :close(_, _) | :forget(_, _) | :limit(_) => {}
  }
}

spec fn Engine.share(self, meter: Text, neighborhood: Text) -> Int {
  if @is_in(meter, neighborhood) { @usage(meter) } else { 0 }
}

proof fn one_share_changes(
  before: Engine,
  after: Engine,
  neighborhood: Text,
  meters: [Text],
  target: Text,
) {
  require every meter in meters {
    meter == target or after.share(meter, neighborhood) == before.share(meter, neighborhood)
  }

  claim meters.sum(meter => after.share(meter, neighborhood))
    == meters.sum(meter => before.share(meter, neighborhood)) + meters.count_of(target) * (
      after.share(target, neighborhood) - before.share(target, neighborhood)
    )

  if meters.size > 0 {
    one_share_changes(before, after, neighborhood, meters[..meters.size - 1], target)
  }
}
