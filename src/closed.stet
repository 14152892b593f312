// What the closed periods stand for, and what a transaction does to them. Only claims use this.
part of engine

// The number of the transaction that closed a period, if it's still kept.
spec fn Engine.closed_at(self, place: Text, period: Text) -> Int? {
  period_in(@archive.periods, place, period)?.closed_at
}

spec fn Engine.closed_total(self, place: Text, period: Text) -> Int? {
  value_at(@graph.values, try period_in(@archive.periods, place, period)?.total)
}

spec fn Engine.bill(self, place: Text, period: Text, meter: Text) -> Int? {
  value_at(@graph.values, try bill_in(@archive.periods, place, period, meter))
}

spec fn Engine.has_period_of(self, other: Engine, place: Text, period: Text) -> Bool {
  @closed_at(place, period) == other.closed_at(place, period)
    and @closed_total(place, period) == other.closed_total(place, period)
    and every meter: Text {
      @bill(place, period, meter) == other.bill(place, period, meter)
    }
}

spec fn Engine.has_periods_of(self, other: Engine) -> Bool {
  every place: Text {
    every period: Text { @has_period_of(other, place, period) }
  }
}

// Whether the period has the figures that reading `before` would have given.
spec fn Engine.has_just_closed(self, before: Engine, place: Text, period: Text) -> Bool {
  @closed_at(place, period) == @committed
    and @closed_total(place, period) == before.total(place)
    and every meter: Text {
      if before.is_in(meter, place) {
        @bill(place, period, meter) == before.usage(meter)
      } else {
        @bill(place, period, meter) is none
      }
    }
}

spec fn Engine.period_follows(
  self,
  before: Engine,
  transaction: Transaction,
  place: Text,
  period: Text,
) -> Bool {
  match transaction {
    :close(at, name) if at == place and name == period => @has_just_closed(before, place, period)
    :forget(at, name) if at == place and name == period => @closed_at(place, period) is none
    else => @has_period_of(before, place, period)
  }
}

// Whether its closed periods are those that running the transaction on `before` would leave.
spec fn Engine.periods_follow(self, before: Engine, transaction: Transaction) -> Bool {
  every place: Text {
    every period: Text { @period_follows(before, transaction, place, period) }
  }
}

// A period that keeps its cells keeps its figures.
proof fn closed_figures_stay(before: Engine, after: Engine) {
  require before.graph.values.is_prefix_of(after.graph.values)
  claim every place: Text {
    every period: Text {
      if identical(
        period_in(after.archive.periods, place, period),
        period_in(before.archive.periods, place, period),
      ) {
        after.has_period_of(before, place, period)
      }
    }
  } by {
    figures_are_held(before.archive, place, period)
  }
}

// Whether these are the neighborhood's periods, in the order of their closing.
pub spec fn Engine.has_periods(self, place: Text, names: [Text]) -> Bool {
  (every name: Text {
    names.count_of(name) == one_if(@closed_at(place, name) is not none)
  })
    and every at in 1..names.size {
      (@closed_at(place, names[at - 1]) else 0) <= (@closed_at(place, names[at]) else 0)
    }
}

// Whether these are a period's bills, in the order of their meters' names, and then its total.
pub spec fn Engine.has_statement(self, place: Text, period: Text, records: [Record]) -> Bool {
  any meters: List<Text> {
    meters.is_sorted()
      and (every meter: Text {
        meters.count_of(meter) == one_if(@has(:bill(place, period, meter)))
      })
      and records
        == meters.map(meter => Record.bill(place, period, meter))
          + [Record.closed_total(place, period)]
  }
}

pub spec fn Engine.is_billed(self, meter: Text, period: Text) -> Bool {
  @meters.has(meter) and any place: Text { @has(:bill(place, period, meter)) }
}

// Whether these are the meter's bills for periods of this name, each of them once.
pub spec fn Engine.has_bills(self, meter: Text, period: Text, records: [Record]) -> Bool {
  any places: List<Text> {
    (every place: Text {
      places.count_of(place) == one_if(@has(:bill(place, period, meter)))
    }) and records == places.map(place => Record.bill(place, period, meter))
  }
}

// The rules above could be wrong, so the rest says what a customer would expect of them. First,
// until a period is forgotten, it has the figures that reading just before its close would have
// given.
pub proof fn a_closed_period_never_changes(
  before: Engine,
  closed: Engine,
  engine: Engine,
  history: [Transaction],
  place: Text,
  period: Text,
) {
  require closed.is_next_after(before, :close(place, period))
  require engine.follows_all(closed, history), not history.has(:forget(place, period))
  claim engine.has(:closed_total(place, period))
  claim engine.value(:closed_total(place, period)) == before.value(:total(place))
  claim every meter: Text {
    engine.has(:bill(place, period, meter)) == before.is_in(meter, place)
      and engine.value(:bill(place, period, meter)) == before.share(meter, place)
  }

  prove closed.period_follows(before, :close(place, period), place, period)

  period_stays(engine, closed, history, place, period)
}

proof fn period_stays(
  engine: Engine,
  start: Engine,
  history: [Transaction],
  place: Text,
  period: Text,
) {
  require start.closed_at(place, period) is not none
  require engine.follows_all(start, history), not history.has(:forget(place, period))
  decreases history.size
  claim engine.has_period_of(start, place, period)

  if history.last() is some(last) {
    earlier = history[..history.size - 1]
    prove every before: Engine {
      if before.follows_all(start, earlier) and engine.is_next_after(before, last) {
        engine.has_period_of(start, place, period)
      }
    } by {
      period_stays(before, start, earlier, place, period)
    }
  }
}

// A close loses no usage, and counts none twice.
pub proof fn a_close_only_moves_usage(
  before: Engine,
  after: Engine,
  place: Text,
  period: Text,
  meter: Text,
) {
  require after.is_next_after(before, :close(place, period))
  claim after.value(:bill(place, period, meter)) + after.usage(meter) == before.usage(meter)
}

// After any history, a period's bills add up to its total, and each is for a meter that exists.
// `names` lists each meter once, and may list others too.
pub proof fn bills_always_add_up(
  engine: Engine,
  start: Engine,
  history: [Transaction],
  place: Text,
  period: Text,
  names: [Text],
) {
  require start.is_new(start.graph.depth_limit), engine.follows_all(start, history)
  require every name, _ in engine.meters { names.count_of(name) == 1 }
  decreases history.size
  claim engine.bills_add_up(place, period, names)

  if history.last() is some(last) {
    earlier = history[..history.size - 1]
    prove every before: Engine {
      if before.follows_all(start, earlier) and engine.is_next_after(before, last) {
        engine.bills_add_up(place, period, names)
      }
    } by {
      no_meter_is_removed(before, last, engine)
      adds_up_over(before, start, earlier, place, names)
      bills_always_add_up(before, start, earlier, place, period, names)
      bills_still_add_up(before, last, engine, place, period, names)
    }
  }
}

spec fn Engine.bills_add_up(self, place: Text, period: Text, names: [Text]) -> Bool {
  total = @closed_total(place, period) else return true
  total == names.sum(name => @bill(place, period, name) else 0) and every name: Text {
    if @bill(place, period, name) is some(bill) { bill >= 0 and @meters.has(name) }
  }
}

proof fn bills_still_add_up(
  before: Engine,
  transaction: Transaction,
  after: Engine,
  place: Text,
  period: Text,
  names: [Text],
) {
  require after.period_follows(before, transaction, place, period)
  require every name, _ in before.meters { after.meters.has(name) }
  require before.adds_up(place, names), before.bills_add_up(place, period, names)
  claim after.bills_add_up(place, period, names)
}

pub proof fn closing_and_forgetting_calculate_nothing(
  before: Engine,
  transaction: Transaction,
  after: Engine,
) {
  require transaction is :close(_, _) | :forget(_, _), after.was_lazy(before, transaction)
  claim every id: Id { not after.graph.has_evaluated(id, before.graph) }
  claim after.work().done_for_reads == before.work().done_for_reads
  claim after.work().done_for_limit == before.work().done_for_limit
}
