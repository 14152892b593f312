// Saves an engine as plain data, and restores it.
part of engine

// The whole engine as plain data, with its placeholders still unevaluated.
pub data Snapshot {
  committed: Size,
  meters: Map<Text, Meter>,
  totals: Map<Text, Id>,
  graph: SavedGraph,
  periods: Periods = Map(),
}

pub Snapshot is Bytes { is_saved = true }

pub fn Engine.snapshot(self) -> Snapshot {
  claim result.has_records_of(self) and result.has_work_of(self) and result.is_sound()

  (graph, saved_ids) = @graph.save()
  var meters = copy @meters, totals = Map<Text, Id>()
  for _, edit state in meters { state.usage = saved_ids[state.usage] }
  for neighborhood, state in @neighborhoods { totals[neighborhood] = saved_ids[state.total] }
  periods = @archive.save(saved_ids)
  snapshot = Snapshot { committed: @committed, meters, totals, graph, periods }
  proof renumbering_loses_nothing(snapshot, self, saved_ids)
  snapshot
}

// Returns none if the snapshot refers to a cell or a neighborhood that it doesn't have, or if its
// counts don't add up.
pub fn Engine.restore(take snapshot: Snapshot) -> Engine? {
  claim if result is some(engine) { (old snapshot).has_records_of(engine) }
  claim if (old snapshot).is_sound() {
    result is some(engine) and engine.is_loaded_from(old snapshot)
  }

  Snapshot { committed, meters, totals, graph, periods } = take snapshot
  neighborhoods = try gather_neighborhoods(meters, totals)
  if periods.any((neighborhood, _) => not totals.has(neighborhood)) { return none }
  kept = Archive(periods)
  roots = cells_of(meters, neighborhoods) + kept.cells()
  prove every id: Id { roots.has(id) == (old snapshot).is_root(id) } by { find_period(kept, id) }

  Engine { committed, meters, neighborhoods, archive: kept, graph: try Graph.restore(graph, roots) }
}

fn cells_of(meters: Map<Text, Meter>, neighborhoods: Map<Text, Neighborhood>) -> List<Id> {
  claim every id: Id { result.count_of(id) == records_at(meters, neighborhoods, id) }
  claim every _, state in meters { result.has(state.usage) }
  claim every _, state in neighborhoods { result.has(state.total) }

  totals = neighborhoods.map((_, state) => state.total)
  usages = meters.map((_, state) => state.usage)
  prove totals == neighborhoods.values().map(state => state.total)
  prove usages == meters.values().map(state => state.usage)

  totals + usages
}

// Returns none if a meter's neighborhood has no total.
fn gather_neighborhoods(
  meters: Map<Text, Meter>,
  totals: Map<Text, Id>,
) -> Map<Text, Neighborhood>? {
  claim if every _, state in meters { totals.has(state.neighborhood) } { result is not none }
  claim if result is some(gathered) {
    (every neighborhood: Text {
      gathered.get(neighborhood)?.total == totals.get(neighborhood)
    })
      and (every meter, state in meters {
        gathered.get(state.neighborhood) is some(home) and home.meters.has(meter)
      })
      and every neighborhood, home in gathered {
        every meter in home.meters { meters.get(meter)?.neighborhood == neighborhood }
      }
  }

  var neighborhoods = Map<Text, Neighborhood>()
  for neighborhood, total in totals { neighborhoods[neighborhood] = Neighborhood { total } }
  for meter, state in meters {
    invariant every neighborhood: Text {
      neighborhoods.get(neighborhood)?.total == totals.get(neighborhood)
    }

    edit home = neighborhoods.get(state.neighborhood) else return none
    home.meters.add(meter)
  }

  neighborhoods
}
