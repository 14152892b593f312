// What the closed periods stand for, and what a transaction does to them. Only claims use this.
part of engine

// The number of the transaction that closed a period, if it's still kept.
spec fn Engine.closed_at(self, neighborhood: Text, period: Text) -> Int? {
  period_in(@archive.periods, neighborhood, period)?.closed_at
}

spec fn Engine.closed_total(self, neighborhood: Text, period: Text) -> Int? {
  value_at(@graph.values, try period_in(@archive.periods, neighborhood, period)?.total)
}

spec fn Engine.bill(self, neighborhood: Text, period: Text, meter: Text) -> Int? {
  value_at(@graph.values, try bill_in(@archive.periods, neighborhood, period, meter))
}

spec fn Engine.has_period_of(self, other: Engine, neighborhood: Text, period: Text) -> Bool {
  @closed_at(neighborhood, period) == other.closed_at(neighborhood, period)
    and @closed_total(neighborhood, period) == other.closed_total(neighborhood, period)
    and every meter: Text {
      @bill(neighborhood, period, meter) == other.bill(neighborhood, period, meter)
    }
}

spec fn Engine.has_periods_of(self, other: Engine) -> Bool {
  every neighborhood: Text {
    every period: Text { @has_period_of(other, neighborhood, period) }
  }
}

// Whether the period has the figures that reading `before` would have given.
spec fn Engine.has_just_closed(self, before: Engine, neighborhood: Text, period: Text) -> Bool {
  @closed_at(neighborhood, period) == @committed
    and @closed_total(neighborhood, period) == before.total(neighborhood)
    and every meter: Text {
      if before.is_in(meter, neighborhood) {
        @bill(neighborhood, period, meter) == before.usage(meter)
      } else {
        @bill(neighborhood, period, meter) is none
      }
    }
}

spec fn Engine.period_follows(
  self,
  before: Engine,
  transaction: Transaction,
  neighborhood: Text,
  period: Text,
) -> Bool {
  match transaction {
    :close(keeper, named) if keeper == neighborhood and named == period =>
      @has_just_closed(before, neighborhood, period)
    :forget(keeper, named) if keeper == neighborhood and named == period =>
      @closed_at(neighborhood, period) is none
    else => @has_period_of(before, neighborhood, period)
  }
}

// Whether its closed periods are those that running the transaction on `before` would leave.
spec fn Engine.periods_follow(self, before: Engine, transaction: Transaction) -> Bool {
  every neighborhood: Text {
    every period: Text { @period_follows(before, transaction, neighborhood, period) }
  }
}

// A period that keeps its cells keeps its figures.
proof fn closed_figures_stay(before: Engine, after: Engine) {
  require before.graph.values.is_prefix_of(after.graph.values)
  claim every neighborhood: Text {
    every period: Text {
      if identical(
        period_in(after.archive.periods, neighborhood, period),
        period_in(before.archive.periods, neighborhood, period),
      ) {
        after.has_period_of(before, neighborhood, period)
      }
    }
  } by {
    figures_are_held(before.archive, neighborhood, period)
  }
}

// Whether these are the neighborhood's periods, in the order of their closing.
pub spec fn Engine.has_periods(self, neighborhood: Text, periods: [Text]) -> Bool {
  (every period: Text {
    periods.count_of(period) == one_if(@closed_at(neighborhood, period) is not none)
  })
    and every at in 1..periods.size {
      (@closed_at(neighborhood, periods[at - 1]) else 0)
        <= (@closed_at(neighborhood, periods[at]) else 0)
    }
}

// Whether these are a period's bills, in the order of their meters' names, and then its total.
pub spec fn Engine.has_statement(
  self,
  neighborhood: Text,
  period: Text,
  records: [Record],
) -> Bool {
  any meters: List<Text> {
    meters.is_sorted()
      and (every meter: Text {
        meters.count_of(meter) == one_if(@has(:bill(neighborhood, period, meter)))
      })
      and records
        == meters.map(meter => Record.bill(neighborhood, period, meter))
          + [Record.closed_total(neighborhood, period)]
  }
}

pub spec fn Engine.is_billed(self, meter: Text, period: Text) -> Bool {
  @meters.has(meter) and any neighborhood: Text { @has(:bill(neighborhood, period, meter)) }
}

// Whether these are the meter's bills for periods of this name, each of them once.
pub spec fn Engine.has_bills(self, meter: Text, period: Text, records: [Record]) -> Bool {
  any keepers: List<Text> {
    (every neighborhood: Text {
      keepers.count_of(neighborhood) == one_if(@has(:bill(neighborhood, period, meter)))
    }) and records == keepers.map(neighborhood => Record.bill(neighborhood, period, meter))
  }
}

// The rules above could be wrong, so the rest says what a customer would expect of them. First,
// until a period is forgotten, it has the figures that reading just before its close would have
// given.
pub proof fn a_closed_period_never_changes(
  before: Engine,
  closed: Engine,
  engine: Engine,
  history: [Transaction],
  neighborhood: Text,
  period: Text,
) {
  require closed.is_next_after(before, :close(neighborhood, period))
  require engine.follows_all(closed, history), not history.has(:forget(neighborhood, period))
  claim engine.has(:closed_total(neighborhood, period))
  claim engine.value(:closed_total(neighborhood, period)) == before.value(:total(neighborhood))
  claim every meter: Text {
    engine.has(:bill(neighborhood, period, meter)) == before.is_in(meter, neighborhood)
      and engine.value(:bill(neighborhood, period, meter)) == before.share(meter, neighborhood)
  }

  prove closed.period_follows(before, :close(neighborhood, period), neighborhood, period)

  period_stays(engine, closed, history, neighborhood, period)
}

proof fn period_stays(
  engine: Engine,
  start: Engine,
  history: [Transaction],
  neighborhood: Text,
  period: Text,
) {
  require start.closed_at(neighborhood, period) is not none
  require engine.follows_all(start, history), not history.has(:forget(neighborhood, period))
  decreases history.size
  claim engine.has_period_of(start, neighborhood, period)

  if history.last() is some(last) {
    earlier = history[..history.size - 1]
    prove every before: Engine {
      if before.follows_all(start, earlier) and engine.is_next_after(before, last) {
        engine.has_period_of(start, neighborhood, period)
      }
    } by {
      period_stays(before, start, earlier, neighborhood, period)
    }
  }
}

// A close loses no usage, and counts none twice.
pub proof fn a_close_only_moves_usage(
  before: Engine,
  after: Engine,
  neighborhood: Text,
  period: Text,
  meter: Text,
) {
  require after.is_next_after(before, :close(neighborhood, period))
  claim after.value(:bill(neighborhood, period, meter)) + after.usage(meter) == before.usage(meter)
}

// After any history, a period's bills add up to its total, and each is for a meter that exists.
// `meters` lists each meter once, and may list others too.
pub proof fn bills_always_add_up(
  engine: Engine,
  start: Engine,
  history: [Transaction],
  neighborhood: Text,
  period: Text,
  meters: [Text],
) {
  require start.is_new(start.graph.depth_limit), engine.follows_all(start, history)
  require every meter, _ in engine.meters { meters.count_of(meter) == 1 }
  decreases history.size
  claim engine.bills_add_up(neighborhood, period, meters)

  if history.last() is some(last) {
    earlier = history[..history.size - 1]
    prove every before: Engine {
      if before.follows_all(start, earlier) and engine.is_next_after(before, last) {
        engine.bills_add_up(neighborhood, period, meters)
      }
    } by {
      no_meter_is_removed(before, last, engine)
      adds_up_over(before, start, earlier, neighborhood, meters)
      bills_always_add_up(before, start, earlier, neighborhood, period, meters)
      bills_still_add_up(before, last, engine, neighborhood, period, meters)
    }
  }
}

spec fn Engine.bills_add_up(self, neighborhood: Text, period: Text, meters: [Text]) -> Bool {
  total = @closed_total(neighborhood, period) else return true
  total == meters.sum(meter => @bill(neighborhood, period, meter) else 0) and every meter: Text {
    if @bill(neighborhood, period, meter) is some(bill) { bill >= 0 and @meters.has(meter) }
  }
}

proof fn bills_still_add_up(
  before: Engine,
  transaction: Transaction,
  after: Engine,
  neighborhood: Text,
  period: Text,
  meters: [Text],
) {
  require after.period_follows(before, transaction, neighborhood, period)
  require every meter, _ in before.meters { after.meters.has(meter) }
  require before.adds_up(neighborhood, meters), before.bills_add_up(neighborhood, period, meters)
  claim after.bills_add_up(neighborhood, period, meters)
}

pub proof fn closing_and_forgetting_calculate_nothing(
  before: Engine,
  transaction: Transaction,
  after: Engine,
) {
  require transaction is :close(_, _) | :forget(_, _), after.was_lazy(before, transaction)
  claim every id: Id { not after.graph.has_evaluated(id, before.graph) }
  claim after.work().done_for_reads == before.work().done_for_reads
  claim after.work().done_for_limit == before.work().done_for_limit
}
