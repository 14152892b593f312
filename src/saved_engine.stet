// What a snapshot stands for. Only claims use this.
part of engine

// An engine that's saved and read back is never refused, and has the same records and limit. It has
// the same counts and waiting placeholders too, though its cells are numbered afresh.
pub proof fn a_snapshot_loses_nothing(engine: Engine) {
  claim if engine.snapshot() returns saved
      and bytes.encode(saved) returns encoded
      and bytes.try_decode<Snapshot>(encoded) returns decoded {
    decoded is some(snapshot)
      and snapshot.has_work_of(engine)
      and if Engine.restore(snapshot) returns outcome {
        outcome is some(restored)
          and restored.has_records_of(engine)
          and restored.is_loaded_from(snapshot)
      }
  }

  if engine.snapshot() returns saved {
    prove every snapshot: Snapshot {
      if bytes.is_copy(snapshot, saved) {
        snapshot.has_records_of(engine) and snapshot.has_work_of(engine) and snapshot.is_sound()
      }
    } by {
      a_copy_is_as_good(snapshot, saved, engine)
    }

    prove every snapshot: Snapshot {
      every restored: Engine {
        if snapshot.has_records_of(restored) and snapshot.has_records_of(engine) {
          restored.has_records_of(engine)
        }
      }
    } by {
      one_set_of_records(snapshot, restored, engine)
    }
  }
}

pub proof fn a_copy_is_as_good(copied: Snapshot, saved: Snapshot, engine: Engine) {
  require bytes.is_copy(copied, saved)
  claim copied.has_records_of(engine) == saved.has_records_of(engine)
  claim if saved.has_work_of(engine) { copied.has_work_of(engine) }
  claim if saved.is_sound() { copied.is_sound() }

  prove identical(copied.graph, saved.graph)
  prove every meter: Text { copied.meters.get(meter) == saved.meters.get(meter) }
  prove every neighborhood: Text {
    copied.totals.get(neighborhood) == saved.totals.get(neighborhood)
  }

  prove are_alike(copied.periods, saved.periods)
  prove copied.has_periods_of(engine) == saved.has_periods_of(engine)

  a_copy_is_as_sound(copied, saved)
  prove every ids: Map<Id, Id> {
    if saved.is_renumbering_of(engine, ids) { copied.is_renumbering_of(engine, ids) }
  }
}

pub proof fn a_copy_is_as_sound(copied: Snapshot, saved: Snapshot) {
  require bytes.is_copy(copied, saved)
  claim if saved.is_sound() { copied.is_sound() }

  prove identical(copied.graph, saved.graph)
  prove every meter: Text { copied.meters.get(meter) == saved.meters.get(meter) }
  prove every neighborhood: Text {
    copied.totals.get(neighborhood) == saved.totals.get(neighborhood)
  }

  prove every neighborhood: Text {
    copied.periods.has(neighborhood) == saved.periods.has(neighborhood)
  }

  prove are_alike(copied.periods, saved.periods)
  prove every id: Id { copied.is_root(id) == saved.is_root(id) } by {
    alike_periods_have_the_same_cells(copied.periods, saved.periods, id)
  }
}

pub proof fn one_set_of_records(snapshot: Snapshot, one: Engine, other: Engine) {
  claim if snapshot.has_records_of(one) and snapshot.has_records_of(other) {
    one.has_records_of(other)
  }
}

pub spec fn Snapshot.has_records_of(self, engine: Engine) -> Bool {
  @committed == engine.committed
    and @graph.depth_limit == engine.graph.depth_limit
    and @has_periods_of(engine)
    and (every meter: Text {
      match (@meters.get(meter), engine.meters.get(meter)) {
        (some(saved), some(state)) => saved.neighborhood == state.neighborhood
          and saved.reading == state.reading
          and @graph.value(saved.usage) == engine.usage(meter)
        (saved, state) => saved is none and state is none
      }
    })
    and every neighborhood: Text {
      @totals.has(neighborhood) == engine.neighborhoods.has(neighborhood)
        and if @totals.get(neighborhood) is some(total) {
          @graph.value(total) == engine.total(neighborhood)
        }
    }
}

spec fn Snapshot.closed_total(self, neighborhood: Text, period: Text) -> Int? {
  @graph.value(try period_in(@periods, neighborhood, period)?.total)
}

spec fn Snapshot.bill(self, neighborhood: Text, period: Text, meter: Text) -> Int? {
  @graph.value(try bill_in(@periods, neighborhood, period, meter))
}

spec fn Snapshot.has_period_of(self, engine: Engine, neighborhood: Text, period: Text) -> Bool {
  period_in(@periods, neighborhood, period)?.closed_at == engine.closed_at(neighborhood, period)
    and @closed_total(neighborhood, period) == engine.closed_total(neighborhood, period)
    and every meter: Text {
      @bill(neighborhood, period, meter) == engine.bill(neighborhood, period, meter)
    }
}

spec fn Snapshot.has_periods_of(self, engine: Engine) -> Bool {
  opaque

  every neighborhood: Text {
    every period: Text { @has_period_of(engine, neighborhood, period) }
  }
}

// Whether it has the engine's cells and counts, and its records point to the same cells.
spec fn Snapshot.has_work_of(self, engine: Engine) -> Bool {
  any ids: Map<Id, Id> { @is_renumbering_of(engine, ids) }
}

spec fn Snapshot.is_renumbering_of(self, engine: Engine, ids: Map<Id, Id>) -> Bool {
  @graph.is_copy_of(engine.graph, ids)
    and are_renumbered(@periods, engine.archive.periods, ids)
    and (every meter, state in engine.meters {
      @meters.get(meter)?.usage == new_id(ids, state.usage)
    })
    and every neighborhood, state in engine.neighborhoods {
      @totals.get(neighborhood) == new_id(ids, state.total)
    }
}

spec fn Engine.is_loaded_from(self, snapshot: Snapshot) -> Bool {
  @graph.is_loaded_from(snapshot.graph)
    and @graph.work == snapshot.graph.work
    and identical(@meters, snapshot.meters)
    and identical(@archive.periods, snapshot.periods)
    and every neighborhood: Text {
      @neighborhoods.get(neighborhood)?.total == snapshot.totals.get(neighborhood)
    }
}

spec fn Snapshot.is_root(self, id: Id) -> Bool {
  has_cell(@periods, id)
    or (any _, state in @meters { state.usage == id })
    or any _, total in @totals { total == id }
}

// Whether it can be restored just as it is.
pub spec fn Snapshot.is_sound(self) -> Bool {
  @graph.is_sound()
    and (every _, state in @meters { @totals.has(state.neighborhood) })
    and (every neighborhood, _ in @periods { @totals.has(neighborhood) })
    and every roots: List<Id> {
      if every id: Id { roots.has(id) == @is_root(id) } { @graph.hangs_from(roots) }
    }
}

proof fn period_is_saved(
  snapshot: Snapshot,
  engine: Engine,
  ids: Map<Id, Id>,
  neighborhood: Text,
  period: Text,
) {
  require are_renumbered(snapshot.periods, engine.archive.periods, ids)
  require every id: Id {
    if has_cell(engine.archive.periods, id) {
      snapshot.graph.value(new_id(ids, id)) == value_at(engine.graph.values, id)
    }
  }

  claim snapshot.has_period_of(engine, neighborhood, period)
}

proof fn renumbering_loses_nothing(snapshot: Snapshot, engine: Engine, ids: Map<Id, Id>) {
  require snapshot.is_renumbering_of(engine, ids), snapshot.committed == engine.committed
  require every meter, saved in snapshot.meters {
    engine.meters.get(meter) is some(state)
      and saved.neighborhood == state.neighborhood
      and saved.reading == state.reading
  }

  require every neighborhood, _ in snapshot.totals { engine.neighborhoods.has(neighborhood) }
  claim snapshot.has_records_of(engine) and snapshot.has_work_of(engine) and snapshot.is_sound()

  prove every meter, state in engine.meters { engine.graph.has(state.usage) } by {
    needed_work_is_kept(engine, :usage(meter), state.usage)
  }

  prove every neighborhood, state in engine.neighborhoods { engine.graph.has(state.total) } by {
    needed_work_is_kept(engine, :total(neighborhood), state.total)
  }

  prove every id: Id {
    if has_cell(engine.archive.periods, id) { engine.graph.has(id) }
  } by {
    find_period(engine.archive, id)
  }

  prove every id: Id {
    if engine.graph.has(id) {
      snapshot.graph.value(new_id(ids, id)) == value_at(engine.graph.values, id)
    }
  } by {
    copy_has_same_values(snapshot.graph, engine.graph, ids, id)
  }

  prove every neighborhood: Text {
    every period: Text { snapshot.has_period_of(engine, neighborhood, period) }
  } by {
    period_is_saved(snapshot, engine, ids, neighborhood, period)
  }

  prove every id: Id {
    engine.graph.record_holds(id) == 0 or snapshot.is_root(new_id(ids, id))
  } by {
    find_record(engine.meters, engine.neighborhoods, id)
    renumbering_maps_cells(snapshot.periods, engine.archive.periods, ids, id)
  }

  prove every id: Id {
    if snapshot.is_root(id) { id < snapshot.graph.cells.size }
  }

  copy_is_sound(snapshot.graph, engine.graph, ids)
  prove every roots: List<Id> {
    if every id: Id { roots.has(id) == snapshot.is_root(id) } { snapshot.graph.hangs_from(roots) }
  } by {
    copy_hangs_from(snapshot.graph, engine.graph, ids, roots)
  }
}
