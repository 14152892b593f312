// What it means to run a row of transactions at once, in order. Only claims use this.
part of engine

pub spec fn Engine.is_next_after(self, before: Engine, transaction: Transaction) -> Bool {
  before.may_commit(transaction)
    and @follows(before, transaction)
    and @periods_follow(before, transaction)
    and @committed == before.committed + 1
    and @graph.depth_limit == before.limit_after(transaction)
}

// Whether this engine stands for what committing these transactions on `start` would leave. It
// doesn't matter what was read, saved or restored along the way.
pub spec fn Engine.follows_all(self, start: Engine, history: [Transaction]) -> Bool {
  opaque

  any path: Trace { @follows_by(path.states, start, history) }
}

// The engine as it was before each transaction.
spec data Trace { states: List<Engine> }

spec fn Engine.follows_by(self, states: [Engine], start: Engine, history: [Transaction]) -> Bool {
  decreases history.size

  last = history.last() else return @has_records_of(start)
  before = states.last() else return false
  @is_next_after(before, last)
    and before.follows_by(states[..states.size - 1], start, history[..history.size - 1])
}

pub proof fn history_begins(engine: Engine, start: Engine) {
  claim engine.follows_all(start, []) == engine.has_records_of(start)

  prove engine.follows_by(Trace { states: [] }.states, start, []) == engine.has_records_of(start)

  name_trace(engine, Trace { states: [] }, start, [])
}

proof fn name_trace(engine: Engine, path: Trace, start: Engine, history: [Transaction]) {
  claim if engine.follows_by(path.states, start, history) { engine.follows_all(start, history) }
}

pub proof fn history_grows(
  before: Engine,
  after: Engine,
  start: Engine,
  history: [Transaction],
  transaction: Transaction,
) {
  require before.follows_all(start, history), after.is_next_after(before, transaction)
  claim after.follows_all(start, history + [transaction])

  prove every path: Trace {
    if before.follows_by(path.states, start, history) {
      after.follows_all(start, history + [transaction])
    }
  } by {
    name_trace(after, Trace { states: path.states + [before] }, start, history + [transaction])
  }
}

proof fn history_has_a_last_step(engine: Engine, start: Engine, history: [Transaction]) {
  require engine.follows_all(start, history), history.size > 0
  claim engine.has_last_step(start, history)
}

spec fn Engine.has_last_step(self, start: Engine, history: [Transaction]) -> Bool {
  history.last() is some(last) and any before: Engine {
    before.follows_all(start, history[..history.size - 1]) and @is_next_after(before, last)
  }
}

pub proof fn same_records_same_history(
  one: Engine,
  other: Engine,
  start: Engine,
  history: [Transaction],
) {
  require one.follows_all(start, history), other.has_records_of(one)
  claim other.follows_all(start, history)

  if history.last() is some(last) {
    prove every before: Engine {
      if one.is_next_after(before, last) { other.is_next_after(before, last) }
    }
  }
}

pub proof fn same_records_same_start(
  engine: Engine,
  start: Engine,
  other: Engine,
  history: [Transaction],
) {
  require engine.follows_all(start, history), start.has_records_of(other)
  claim engine.follows_all(other, history)

  prove every path: Trace {
    if engine.follows_by(path.states, start, history) {
      engine.follows_by(path.states, other, history)
    }
  } by {
    trace_fits_either_start(engine, path.states, start, other, history)
  }
}

proof fn trace_fits_either_start(
  engine: Engine,
  states: [Engine],
  start: Engine,
  other: Engine,
  history: [Transaction],
) {
  require engine.follows_by(states, start, history), start.has_records_of(other)
  decreases history.size
  claim engine.follows_by(states, other, history)

  if history.size > 0 and states.last() is some(before) {
    trace_fits_either_start(
      before,
      states[..states.size - 1],
      start,
      other,
      history[..history.size - 1],
    )
  }
}

// A history leaves no choice of what a record holds.
pub proof fn same_history_same_records(
  one: Engine,
  one_start: Engine,
  other: Engine,
  other_start: Engine,
  history: [Transaction],
) {
  require one_start.has_records_of(other_start)
  require one.follows_all(one_start, history), other.follows_all(other_start, history)
  decreases history.size
  claim one.has_records_of(other)

  if history.last() is some(last) {
    earlier = history[..history.size - 1]
    history_has_a_last_step(one, one_start, history)
    history_has_a_last_step(other, other_start, history)
    prove every a: Engine {
      every b: Engine {
        if a.follows_all(one_start, earlier)
            and one.is_next_after(a, last)
            and b.follows_all(other_start, earlier)
            and other.is_next_after(b, last) {
          one.has_records_of(other)
        }
      }
    } by {
      same_history_same_records(a, one_start, b, other_start, earlier)
      same_step_same_records(one, a, other, b, last)
    }
  }
}

proof fn same_step_same_records(
  one: Engine,
  one_before: Engine,
  other: Engine,
  other_before: Engine,
  transaction: Transaction,
) {
  require one_before.has_records_of(other_before)
  require one.is_next_after(one_before, transaction), other.is_next_after(other_before, transaction)
  claim one.has_records_of(other)

  prove every meter: Text {
    every neighborhood: Text {
      one_before.is_in(meter, neighborhood) == other_before.is_in(meter, neighborhood)
    }
  }

  prove every meter: Text {
    every neighborhood: Text {
      one.is_in(meter, neighborhood) == other.is_in(meter, neighborhood)
    }
  }

  prove every meter, state in one.meters { other.is_in(meter, state.neighborhood) }
  prove every meter, state in other.meters { one.is_in(meter, state.neighborhood) }
}

pub spec fn Engine.is_new(self, depth_limit: DepthLimit) -> Bool {
  @committed == 0
    and @meters.is_empty()
    and @neighborhoods.is_empty()
    and @archive.periods.is_empty()
    and @graph.depth_limit == depth_limit
}

// After any history, a total is the sum of its meters' usage, and no usage is negative.
pub proof fn every_history_adds_up(
  engine: Engine,
  start: Engine,
  history: [Transaction],
  neighborhood: Text,
) {
  require start.is_new(start.graph.depth_limit), engine.follows_all(start, history)
  claim engine.adds_up(neighborhood, engine.meters.keys())

  adds_up_over(engine, start, history, neighborhood, engine.meters.keys())
}

spec fn Engine.adds_up(self, neighborhood: Text, meters: [Text]) -> Bool {
  @total(neighborhood) == meters.sum(meter => @share(meter, neighborhood))
    and every meter: Text { @usage(meter) >= 0 }
}

proof fn adds_up_over(
  engine: Engine,
  start: Engine,
  history: [Transaction],
  neighborhood: Text,
  meters: [Text],
) {
  require start.is_new(start.graph.depth_limit), engine.follows_all(start, history)
  require every meter, _ in engine.meters { meters.count_of(meter) == 1 }
  decreases history.size
  claim engine.adds_up(neighborhood, meters)

  if history.last() is some(last) {
    earlier = history[..history.size - 1]
    prove every before: Engine {
      if before.follows_all(start, earlier) and engine.is_next_after(before, last) {
        engine.adds_up(neighborhood, meters)
      }
    } by {
      no_meter_is_removed(before, last, engine)
      adds_up_over(before, start, earlier, neighborhood, meters)
      totals_add_up(before, last, engine, neighborhood, meters)
    }
  } else {
    // A new engine has no meters, so every total and every share is 0.
    history_begins(engine, start)
  }
}

proof fn no_meter_is_removed(before: Engine, transaction: Transaction, after: Engine) {
  require after.follows(before, transaction)
  claim every meter, _ in before.meters { after.meters.has(meter) }

  if transaction is :install(meter, neighborhood, _) | :move(meter, neighborhood) {
    prove after.is_in(meter, neighborhood)
  }
}

pub proof fn changing_the_limit_changes_no_figure(
  before: Engine,
  after: Engine,
  limit: DepthLimit,
  record: Record,
) {
  require after.is_next_after(before, :limit(limit))
  claim after.has(record) == before.has(record) and after.value(record) == before.value(record)

  if record is :closed_total(neighborhood, period) | :bill(neighborhood, period, _) {
    prove after.has_period_of(before, neighborhood, period)
  }

  if record is :usage(meter) {
    prove if before.meters.get(meter) is some(state) { after.is_in(meter, state.neighborhood) }
    prove if after.meters.get(meter) is some(state) { before.is_in(meter, state.neighborhood) }
  }
}

// A new limit stays until the next `limit`, whatever else is committed or read.
pub proof fn a_new_limit_stays(
  before: Engine,
  changed: Engine,
  engine: Engine,
  history: [Transaction],
  limit: DepthLimit,
) {
  require changed.is_next_after(before, :limit(limit)), engine.follows_all(changed, history)
  require every transaction in history { transaction is not :limit(_) }
  decreases history.size
  claim engine.graph.depth_limit == limit

  if history.last() is some(last) {
    earlier = history[..history.size - 1]
    prove every previous: Engine {
      if previous.follows_all(changed, earlier) and engine.is_next_after(previous, last) {
        engine.graph.depth_limit == limit
      }
    } by {
      a_new_limit_stays(before, changed, previous, earlier, limit)
    }
  }
}
