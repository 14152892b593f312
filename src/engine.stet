// The meters, neighborhoods and closed periods in memory, and what can be asked of them.
//
// Here and in the archive, `meter`, `neighborhood` and `period` are always names. What's kept under
// a meter's or a neighborhood's name is its `state`, and what's kept under a period's is `closed`.
part closed, engine_snapshots, history, immediate, lazy, reads, report, saved_engine, transactions

import bytes { Bytes }
import ./archive {
  Archive, Period, Periods, alike_periods_have_the_same_cells, are_alike, are_renumbered, bill_in,
  figures_are_held, find_period, has_cell, period_in, renumbering_maps_cells,
}
import ./formula { Amount, Figure, Formula, Id }
import ./graph {
  DepthLimit, Exact, Graph, SavedGraph, Work, copy_hangs_from, copy_has_same_values, copy_is_sound,
  every_placeholder_is_needed, held_cells_are_kept, meaning_of, new_id, no_dependency_is_added,
  one_if, stays_lazy, trace_wait, value_at,
}

pub type Transaction =
  | install(meter: Text, neighborhood: Text, reading: Figure)
  | update(meter: Text, reading: Figure)
  | correct(meter: Text, usage: Figure)
  | move(meter: Text, neighborhood: Text)
  | reset(neighborhood: Text)
  | close(neighborhood: Text, period: Text)
  | forget(neighborhood: Text, period: Text)
  | limit(DepthLimit)

// Something that can be read.
pub type Record =
  | usage(meter: Text)
  | total(neighborhood: Text)
  | closed_total(neighborhood: Text, period: Text)
  | bill(neighborhood: Text, period: Text, meter: Text)

pub type Refusal =
  | unknown_meter(Text)
  | unknown_neighborhood(Text)
  | already_installed(meter: Text)
  | already_there(meter: Text, neighborhood: Text)
  | reading_went_down(meter: Text, last_reading: Figure)
  | already_closed(neighborhood: Text, period: Text)
  | no_period(owner: Text, period: Text)

pub data Meter { neighborhood: Text, reading: Figure, usage: Id }
type Neighborhood { meters: Set<Text> = Set(), total: Id }

pub type Engine {
  pub readonly committed: Size = 0,
  meters: Map<Text, Meter> = Map(),
  neighborhoods: Map<Text, Neighborhood> = Map(),
  archive: Archive = Archive(Map()),
  graph: Graph,
}
  claim every _, state in @meters { state.usage < @graph.values.size }
  claim every _, state in @neighborhoods { state.total < @graph.values.size }
  claim every id: Id { @archive.holds(id) == 0 or id < @graph.values.size }
  claim every neighborhood, _ in @archive.periods { @neighborhoods.has(neighborhood) }
  // Only a commit changes the depth limit.
  claim every method {
    @graph.depth_limit == old @graph.depth_limit or @committed > old @committed
  }
  claim every method { (old @graph.values).is_prefix_of(@graph.values) }
  // Each record holds its cell, and nothing else does but placeholders.
  claim every id: Id {
    @graph.record_holds(id) == records_at(@meters, @neighborhoods, id) + @archive.holds(id)
  }
  // A neighborhood lists exactly the meters that are in it.
  claim every meter, state in @meters {
    @neighborhoods.get(state.neighborhood) is some(home) and home.meters.has(meter)
  }
  claim every neighborhood, home in @neighborhoods {
    every meter in home.meters {
      @meters.get(meter) is some(state) and state.neighborhood == neighborhood
    }
  }

pub fn Engine.new(depth_limit: DepthLimit) -> Engine {
  claim result.is_new(depth_limit)

  Engine { graph: Graph(depth_limit) }
}

// The refusal for a period that isn't kept.
fn Engine.missing_period(self, neighborhood: Text, period: Text) -> Refusal {
  if @neighborhoods.has(neighborhood) {
    :no_period(neighborhood, period)
  } else {
    :unknown_neighborhood(neighborhood)
  }
}
