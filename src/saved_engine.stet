// What a snapshot stands for. Only claims use this.
part of engine

// An engine that's saved and read back is never refused, and has the same records and limit. It has
// the same counts and waiting placeholders too, though its cells are numbered afresh.
pub proof fn a_snapshot_loses_nothing(engine: Engine) {
  claim if engine.snapshot() returns saved
      and bytes.encode(saved) returns encoded
      and bytes.try_decode<Snapshot>(encoded) returns decoded {
    decoded is some(snapshot)
      and snapshot.has_work_of(engine)
      and if Engine.restore(snapshot) returns outcome {
        outcome is some(restored)
          and restored.has_records_of(engine)
          and restored.is_loaded_from(snapshot)
      }
  }

  if engine.snapshot() returns saved {
    prove every snapshot: Snapshot {
      if bytes.is_copy(snapshot, saved) {
        snapshot.has_records_of(engine) and snapshot.has_work_of(engine) and snapshot.is_sound()
      }
    } by {
      a_copy_is_as_good(snapshot, saved, engine)
    }

    prove every snapshot: Snapshot {
      every restored: Engine {
        if snapshot.has_records_of(restored) and snapshot.has_records_of(engine) {
          restored.has_records_of(engine)
        }
      }
    } by {
      one_set_of_records(snapshot, restored, engine)
    }
  }
}

pub proof fn a_copy_is_as_good(copied: Snapshot, saved: Snapshot, engine: Engine) {
  require bytes.is_copy(copied, saved)
  claim copied.has_records_of(engine) == saved.has_records_of(engine)
  claim if saved.has_work_of(engine) { copied.has_work_of(engine) }
  claim if saved.is_sound() { copied.is_sound() }

  prove identical(copied.graph, saved.graph)
  prove every name: Text { copied.meters.get(name) == saved.meters.get(name) }
  prove every name: Text { copied.totals.get(name) == saved.totals.get(name) }
  prove are_alike(copied.periods, saved.periods)
  prove copied.has_periods_of(engine) == saved.has_periods_of(engine)

  a_copy_is_as_sound(copied, saved)
  prove every ids: Map<Id, Id> {
    if saved.is_renumbering_of(engine, ids) { copied.is_renumbering_of(engine, ids) }
  }
}

pub proof fn a_copy_is_as_sound(copied: Snapshot, saved: Snapshot) {
  require bytes.is_copy(copied, saved)
  claim if saved.is_sound() { copied.is_sound() }

  prove identical(copied.graph, saved.graph)
  prove every name: Text { copied.meters.get(name) == saved.meters.get(name) }
  prove every name: Text { copied.totals.get(name) == saved.totals.get(name) }
  prove every name: Text { copied.periods.has(name) == saved.periods.has(name) }
  prove are_alike(copied.periods, saved.periods)
  prove every id: Id { copied.is_root(id) == saved.is_root(id) } by {
    alike_periods_have_the_same_cells(copied.periods, saved.periods, id)
  }
}

pub proof fn one_set_of_records(snapshot: Snapshot, one: Engine, other: Engine) {
  claim if snapshot.has_records_of(one) and snapshot.has_records_of(other) {
    one.has_records_of(other)
  }
}

pub spec fn Snapshot.has_records_of(self, engine: Engine) -> Bool {
  @committed == engine.committed
    and @graph.depth_limit == engine.graph.depth_limit
    and @has_periods_of(engine)
    and (every name: Text {
      match (@meters.get(name), engine.meters.get(name)) {
        (some(saved), some(meter)) => saved.neighborhood == meter.neighborhood
          and saved.reading == meter.reading
          and @graph.value(saved.usage) == engine.usage(name)
        (saved, meter) => saved is none and meter is none
      }
    })
    and every name: Text {
      @totals.has(name) == engine.neighborhoods.has(name)
        and if @totals.get(name) is some(total) { @graph.value(total) == engine.total(name) }
    }
}

spec fn Snapshot.closed_total(self, place: Text, period: Text) -> Int? {
  @graph.value(try period_in(@periods, place, period)?.total)
}

spec fn Snapshot.bill(self, place: Text, period: Text, meter: Text) -> Int? {
  @graph.value(try bill_in(@periods, place, period, meter))
}

spec fn Snapshot.has_period_of(self, engine: Engine, place: Text, period: Text) -> Bool {
  period_in(@periods, place, period)?.closed_at == engine.closed_at(place, period)
    and @closed_total(place, period) == engine.closed_total(place, period)
    and every meter: Text {
      @bill(place, period, meter) == engine.bill(place, period, meter)
    }
}

spec fn Snapshot.has_periods_of(self, engine: Engine) -> Bool {
  opaque

  every place: Text {
    every period: Text { @has_period_of(engine, place, period) }
  }
}

// Whether it has the engine's cells and counts, and its records point to the same cells.
spec fn Snapshot.has_work_of(self, engine: Engine) -> Bool {
  any ids: Map<Id, Id> { @is_renumbering_of(engine, ids) }
}

spec fn Snapshot.is_renumbering_of(self, engine: Engine, ids: Map<Id, Id>) -> Bool {
  @graph.is_copy_of(engine.graph, ids)
    and are_renumbered(@periods, engine.archive.periods, ids)
    and (every name, meter in engine.meters {
      @meters.get(name)?.usage == new_id(ids, meter.usage)
    })
    and every name, place in engine.neighborhoods { @totals.get(name) == new_id(ids, place.total) }
}

spec fn Engine.is_loaded_from(self, snapshot: Snapshot) -> Bool {
  @graph.is_loaded_from(snapshot.graph)
    and @graph.work == snapshot.graph.work
    and identical(@meters, snapshot.meters)
    and identical(@archive.periods, snapshot.periods)
    and every name: Text { @neighborhoods.get(name)?.total == snapshot.totals.get(name) }
}

spec fn Snapshot.is_root(self, id: Id) -> Bool {
  has_cell(@periods, id)
    or (any _, meter in @meters { meter.usage == id })
    or any _, total in @totals { total == id }
}

// Whether it can be restored just as it is.
pub spec fn Snapshot.is_sound(self) -> Bool {
  @graph.is_sound()
    and (every _, meter in @meters { @totals.has(meter.neighborhood) })
    and (every name, _ in @periods { @totals.has(name) })
    and every roots: List<Id> {
      if every id: Id { roots.has(id) == @is_root(id) } { @graph.hangs_from(roots) }
    }
}

proof fn period_is_saved(
  snapshot: Snapshot,
  engine: Engine,
  ids: Map<Id, Id>,
  place: Text,
  period: Text,
) {
  require are_renumbered(snapshot.periods, engine.archive.periods, ids)
  require every id: Id {
    if has_cell(engine.archive.periods, id) {
      snapshot.graph.value(new_id(ids, id)) == value_at(engine.graph.values, id)
    }
  }

  claim snapshot.has_period_of(engine, place, period)
}

proof fn renumbering_loses_nothing(snapshot: Snapshot, engine: Engine, ids: Map<Id, Id>) {
  require snapshot.is_renumbering_of(engine, ids), snapshot.committed == engine.committed
  require every name, saved in snapshot.meters {
    engine.meters.get(name) is some(meter)
      and saved.neighborhood == meter.neighborhood
      and saved.reading == meter.reading
  }

  require every name, _ in snapshot.totals { engine.neighborhoods.has(name) }
  claim snapshot.has_records_of(engine) and snapshot.has_work_of(engine) and snapshot.is_sound()

  prove every name, meter in engine.meters { engine.graph.has(meter.usage) } by {
    needed_work_is_kept(engine, :usage(name), meter.usage)
  }

  prove every name, place in engine.neighborhoods { engine.graph.has(place.total) } by {
    needed_work_is_kept(engine, :total(name), place.total)
  }

  prove every id: Id {
    if has_cell(engine.archive.periods, id) { engine.graph.has(id) }
  } by {
    find_period(engine.archive, id)
  }

  prove every id: Id {
    if engine.graph.has(id) {
      snapshot.graph.value(new_id(ids, id)) == value_at(engine.graph.values, id)
    }
  } by {
    copy_has_same_values(snapshot.graph, engine.graph, ids, id)
  }

  prove every place: Text {
    every period: Text { snapshot.has_period_of(engine, place, period) }
  } by {
    period_is_saved(snapshot, engine, ids, place, period)
  }

  prove every id: Id {
    engine.graph.record_holds(id) == 0 or snapshot.is_root(new_id(ids, id))
  } by {
    find_record(engine.meters, engine.neighborhoods, id)
    renumbering_maps_cells(snapshot.periods, engine.archive.periods, ids, id)
  }

  prove every id: Id {
    if snapshot.is_root(id) { id < snapshot.graph.cells.size }
  }

  copy_is_sound(snapshot.graph, engine.graph, ids)
  prove every roots: List<Id> {
    if every id: Id { roots.has(id) == snapshot.is_root(id) } { snapshot.graph.hangs_from(roots) }
  } by {
    copy_hangs_from(snapshot.graph, engine.graph, ids, roots)
  }
}
