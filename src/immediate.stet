// What it means to run a transaction at once, with no placeholders. Only claims use this.
part of engine

// The value that a record stands for, whether or not it has been evaluated. It's 0 if there's no
// such record yet.
spec fn Engine.usage(self, name: Text) -> Int {
  if @meters.get(name) is some(meter) { value_at(@graph.values, meter.usage) } else { 0 }
}

spec fn Engine.total(self, name: Text) -> Int {
  if @neighborhoods.get(name) is some(place) { value_at(@graph.values, place.total) } else { 0 }
}

spec fn Engine.reading(self, name: Text) -> Int { @meters.get(name)?.reading else 0 }

spec fn Engine.is_in(self, name: Text, place: Text) -> Bool {
  @meters.get(name) is some(meter) and meter.neighborhood == place
}

pub spec fn Engine.has(self, record: Record) -> Bool {
  match record {
    :usage(name) => @meters.has(name)
    :total(name) => @neighborhoods.has(name)
    :closed_total(_, _) | :bill(_, _, _) => @cell(record) is not none
  }
}

pub spec fn Engine.value(self, record: Record) -> Int {
  match record {
    :usage(name) => @usage(name)
    :total(name) => @total(name)
    :closed_total(place, period) => @closed_total(place, period) else 0
    :bill(place, period, meter) => @bill(place, period, meter) else 0
  }
}

pub spec fn Engine.may_commit(self, transaction: Transaction) -> Bool {
  match transaction {
    :install(meter, _, _) => not @meters.has(meter)
    :update(meter, reading) => @meters.has(meter) and reading >= @reading(meter)
    :correct(meter, _) => @meters.has(meter)
    :move(meter, place) => @meters.has(meter) and not @is_in(meter, place)
    :reset(place) => @neighborhoods.has(place)
    :close(place, period) => @neighborhoods.has(place) and not @has(:closed_total(place, period))
    :forget(place, period) => @has(:closed_total(place, period))
    :limit(_) => true
  }
}

spec fn Engine.usage_after(self, transaction: Transaction, name: Text) -> Int {
  match transaction {
    :update(meter, reading) if meter == name => @usage(name) + reading - @reading(name)
    :correct(meter, usage) if meter == name => usage
    :reset(place) | :close(place, _) if @is_in(name, place) => 0
    else => @usage(name)
  }
}

spec fn Engine.total_after(self, transaction: Transaction, name: Text) -> Int {
  match transaction {
    :update(meter, reading) if @is_in(meter, name) => @total(name) + reading - @reading(meter)
    :correct(meter, usage) if @is_in(meter, name) => @total(name) + usage - @usage(meter)
    :move(meter, _) if @is_in(meter, name) => @total(name) - @usage(meter)
    :move(meter, place) if place == name => @total(name) + @usage(meter)
    :reset(place) | :close(place, _) if place == name => 0
    else => @total(name)
  }
}

spec fn Engine.reading_after(self, transaction: Transaction, name: Text) -> Int {
  match transaction {
    :install(meter, _, reading) | :update(meter, reading) if meter == name => reading
    else => @reading(name)
  }
}

spec fn Engine.is_in_after(self, transaction: Transaction, name: Text, place: Text) -> Bool {
  match transaction {
    :install(meter, to, _) | :move(meter, to) if meter == name => to == place
    else => @is_in(name, place)
  }
}

spec fn Engine.has_place_after(self, transaction: Transaction, name: Text) -> Bool {
  @neighborhoods.has(name)
    or (transaction is :install(_, place, _) | :move(_, place) and place == name)
}

spec fn Engine.limit_after(self, transaction: Transaction) -> Int {
  if transaction is :limit(limit) { limit } else { @graph.depth_limit }
}

// Whether its current figures are what running the transaction on `before` would leave.
spec fn Engine.follows(self, before: Engine, transaction: Transaction) -> Bool {
  (every name: Text { @usage(name) == before.usage_after(transaction, name) })
    and (every name: Text { @total(name) == before.total_after(transaction, name) })
    and (every name: Text { @reading(name) == before.reading_after(transaction, name) })
    and (every name: Text {
      @neighborhoods.has(name) == before.has_place_after(transaction, name)
    })
    and every name: Text {
      every place: Text {
        @is_in(name, place) == before.is_in_after(transaction, name, place)
      }
    }
}

pub spec fn Engine.stands_for_the_same_as(self, before: Engine) -> Bool {
  identical(@meters, before.meters)
    and identical(@neighborhoods, before.neighborhoods)
    and identical(@archive, before.archive)
    and @graph.values == before.graph.values
    and @graph.depth_limit == before.graph.depth_limit
}

// Whether they stand for the same things, whatever their cells are and whichever are evaluated.
pub spec fn Engine.has_records_of(self, other: Engine) -> Bool {
  @committed == other.committed
    and @graph.depth_limit == other.graph.depth_limit
    and @has_periods_of(other)
    and (every name: Text { @usage(name) == other.usage(name) })
    and (every name: Text { @total(name) == other.total(name) })
    and (every name: Text { @reading(name) == other.reading(name) })
    and (every name: Text { @neighborhoods.has(name) == other.neighborhoods.has(name) })
    and every name: Text {
      @meters.get(name)?.neighborhood == other.meters.get(name)?.neighborhood
    }
}

// The rules above could be wrong, so the next two lemmas say what a customer would expect of them.
pub proof fn no_usage_turns_negative(
  before: Engine,
  transaction: Transaction,
  after: Engine,
  name: Text,
) {
  require before.may_commit(transaction), after.follows(before, transaction)
  require before.usage(name) >= 0
  claim after.usage(name) >= 0
}

// A total that's the sum of its meters' usage stays so. `names` lists each meter once. It may list
// others too, such as those that are installed later.
pub proof fn totals_add_up(
  before: Engine,
  transaction: Transaction,
  after: Engine,
  place: Text,
  names: [Text],
) {
  require before.may_commit(transaction), after.follows(before, transaction)
  require every name, _ in before.meters { names.count_of(name) == 1 }
  require before.total(place) == names.sum(name => before.share(name, place))
  claim after.total(place) == names.sum(name => after.share(name, place))

  match transaction {
    :install(meter, _, _) | :update(meter, _) | :correct(meter, _) | :move(meter, _) =>
      one_share_changes(before, after, place, names, meter)
    :reset(_) | :close(_, _) | :forget(_, _) | :limit(_) => {}
  }
}

spec fn Engine.share(self, name: Text, place: Text) -> Int {
  if @is_in(name, place) { @usage(name) } else { 0 }
}

proof fn one_share_changes(before: Engine, after: Engine, place: Text, names: [Text], meter: Text) {
  require every name in names {
    name == meter or after.share(name, place) == before.share(name, place)
  }

  claim names.sum(name => after.share(name, place))
    == names.sum(name => before.share(name, place))
      + names.count_of(meter) * (after.share(meter, place) - before.share(meter, place))

  if names.size > 0 {
    one_share_changes(before, after, place, names[..names.size - 1], meter)
  }
}
