// What a snapshot stands for. Only claims use this.
part of engine

// An engine that's saved and read back is never refused, and has the same records and limit. It has
// the same counts and waiting placeholders too, though its cells are numbered afresh.
pub proof fn a_snapshot_loses_nothing(engine: Engine) {
  claim if engine.snapshot() returns saved
      and bytes.encode(saved) returns encoded
      and bytes.try_decode<Snapshot>(encoded) returns decoded {
    decoded is some(snapshot)
      and snapshot.has_work_of(engine)
      and if Engine.restore(snapshot) returns outcome {
        outcome is some(restored)
          and restored.has_records_of(engine)
          and restored.is_loaded_from(snapshot)
      }
  }

  if engine.snapshot() returns saved {
    prove every snapshot: Snapshot {
      if bytes.is_copy(snapshot, saved) {
        snapshot.has_records_of(engine) and snapshot.has_work_of(engine) and snapshot.is_sound()
      }
    } by {
      a_copy_is_as_good(snapshot, saved, engine)
    }
  }
}

pub proof fn a_copy_is_as_good(copied: Snapshot, saved: Snapshot, engine: Engine) {
  require bytes.is_copy(copied, saved)
  claim copied.has_records_of(engine) == saved.has_records_of(engine)
  claim if saved.has_work_of(engine) { copied.has_work_of(engine) }
  claim if saved.is_sound() { copied.is_sound() }

  prove identical(copied.graph, saved.graph)
  prove every name: Text { copied.meters.get(name) == saved.meters.get(name) }
  prove every name: Text { copied.totals.get(name) == saved.totals.get(name) }
  prove every id: Id { copied.is_root(id) == saved.is_root(id) }
  prove every ids: Map<Id, Id> {
    if saved.is_renumbering_of(engine, ids) { copied.is_renumbering_of(engine, ids) }
  }
}

pub proof fn one_set_of_records(snapshot: Snapshot, one: Engine, other: Engine) {
  claim if snapshot.has_records_of(one) and snapshot.has_records_of(other) {
    one.has_records_of(other)
  }
}

pub spec fn Snapshot.has_records_of(self, engine: Engine) -> Bool {
  @committed == engine.committed
    and @graph.depth_limit == engine.graph.depth_limit
    and (every name: Text {
      match (@meters.get(name), engine.meters.get(name)) {
        (some(saved), some(meter)) => saved.neighborhood == meter.neighborhood
          and saved.reading == meter.reading
          and @graph.value(saved.usage) == engine.usage(name)
        (saved, meter) => saved is none and meter is none
      }
    })
    and every name: Text {
      @totals.has(name) == engine.neighborhoods.has(name)
        and if @totals.get(name) is some(total) { @graph.value(total) == engine.total(name) }
    }
}

// Whether it has the engine's cells and counts, and its records point to the same cells.
spec fn Snapshot.has_work_of(self, engine: Engine) -> Bool {
  any ids: Map<Id, Id> { @is_renumbering_of(engine, ids) }
}

spec fn Snapshot.is_renumbering_of(self, engine: Engine, ids: Map<Id, Id>) -> Bool {
  @graph.is_copy_of(engine.graph, ids)
    and (every name, meter in engine.meters {
      @meters.get(name)?.usage == new_id(ids, meter.usage)
    })
    and every name, place in engine.neighborhoods { @totals.get(name) == new_id(ids, place.total) }
}

spec fn Engine.is_loaded_from(self, snapshot: Snapshot) -> Bool {
  @graph.is_loaded_from(snapshot.graph)
    and @graph.work == snapshot.graph.work
    and identical(@meters, snapshot.meters)
    and every name: Text { @neighborhoods.get(name)?.total == snapshot.totals.get(name) }
}

spec fn Snapshot.is_root(self, id: Id) -> Bool {
  (any _, meter in @meters { meter.usage == id }) or any _, total in @totals { total == id }
}

// Whether it can be restored just as it is.
pub spec fn Snapshot.is_sound(self) -> Bool {
  @graph.is_sound()
    and (every _, meter in @meters { @totals.has(meter.neighborhood) })
    and every roots: List<Id> {
      if every id: Id { roots.has(id) == @is_root(id) } { @graph.hangs_from(roots) }
    }
}

proof fn renumbering_loses_nothing(snapshot: Snapshot, engine: Engine, ids: Map<Id, Id>) {
  require snapshot.is_renumbering_of(engine, ids), snapshot.committed == engine.committed
  require every name, saved in snapshot.meters {
    engine.meters.get(name) is some(meter)
      and saved.neighborhood == meter.neighborhood
      and saved.reading == meter.reading
  }

  require every name, _ in snapshot.totals { engine.neighborhoods.has(name) }
  claim snapshot.has_records_of(engine) and snapshot.has_work_of(engine) and snapshot.is_sound()

  prove engine.graph.counts_its_users()
  prove every name, meter in engine.meters { engine.graph.has(meter.usage) } by {
    needed_work_is_kept(engine, :usage(name), meter.usage)
  }

  prove every name, place in engine.neighborhoods { engine.graph.has(place.total) } by {
    needed_work_is_kept(engine, :total(name), place.total)
  }

  prove every id: Id {
    if engine.graph.has(id) {
      snapshot.graph.value(new_id(ids, id)) == value_at(engine.graph.values, id)
    }
  } by {
    copy_has_same_values(snapshot.graph, engine.graph, ids, id)
  }

  prove every id: Id {
    engine.graph.record_holds(id) == 0 or snapshot.is_root(new_id(ids, id))
  } by {
    find_record(engine.meters, engine.neighborhoods, id)
  }

  prove every id: Id {
    if snapshot.is_root(id) { id < snapshot.graph.cells.size }
  }

  copy_is_sound(snapshot.graph, engine.graph, ids)
  prove every roots: List<Id> {
    if every id: Id { roots.has(id) == snapshot.is_root(id) } { snapshot.graph.hangs_from(roots) }
  } by {
    copy_hangs_from(snapshot.graph, engine.graph, ids, roots)
  }
}
