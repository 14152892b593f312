// The closed periods that are kept. Each names the cells that its neighborhood's records pointed to
// as it closed. What a cell stands for never changes, so nothing has to be evaluated or copied.
part archived_cells

import ./formula { Id }
import ./graph { new_id, one_if }

pub data Period {
  closed_at: Size,  // the number of the transaction
  total: Id,
  bills: Map<Text, Id>,  // each meter's usage
}

// By neighborhood, and then by name.
pub type Periods = Map<Text, Map<Text, Period>>

// For each meter, the neighborhoods that keep bills of it, and how many each keeps. With this,
// finding a meter's bills doesn't search every neighborhood, and forgetting a period doesn't search
// the other periods.
type Keepers = Map<Text, Map<Text, Size>>

pub type Archive { pub readonly periods: Periods, keepers: Keepers }
  claim every meter: Text {
    every place: Text {
      counted(@keepers, place, meter) == bill_count(@periods, place, meter)
    }
  }

spec fn counted(keepers: Keepers, place: Text, meter: Text) -> Int {
  counts = keepers.get(meter) else return 0
  counts.get(place) else 0
}

spec fn bill_count(periods: Periods, place: Text, meter: Text) -> Int {
  kept = periods.get(place) else return 0
  kept.values().count(period => period.bills.has(meter))
}

pub fn Archive.new(take periods: Periods) -> Archive {
  claim identical(result.periods, old periods)

  var keepers: Keepers = Map()
  for neighborhood, kept in periods {
    invariant every meter: Text {
      every place: Text {
        counted(keepers, place, meter)
          == if _rest.has(place) { 0 } else { bill_count(periods, place, meter) }
      }
    }

    count_periods(edit keepers, neighborhood, kept)
  }

  Archive { periods, keepers }
}

fn count_periods(edit keepers: Keepers, neighborhood: Text, kept: Map<Text, Period>) {
  claim every meter: Text {
    counted(keepers, neighborhood, meter)
      == counted(old keepers, neighborhood, meter)
        + kept.values().count(period => period.bills.has(meter))
  }

  claim every meter: Text {
    every place: Text {
      place == neighborhood or counted(keepers, place, meter) == counted(old keepers, place, meter)
    }
  }

  for _, period in kept { count_bills(edit keepers, neighborhood, period) }
}

pub fn Archive.get(self, neighborhood: Text, name: Text) -> read Period? {
  (try @periods.get(neighborhood)).get(name)
}

// In the order of their closing.
pub fn Archive.names_of(self, neighborhood: Text) -> List<Text> {
  claim every name: Text {
    result.count_of(name) == one_if(period_in(@periods, neighborhood, name) is not none)
  }

  claim every at in 1..result.size {
    (period_in(@periods, neighborhood, result[at - 1])?.closed_at else 0)
      <= (period_in(@periods, neighborhood, result[at])?.closed_at else 0)
  }

  kept = @periods.get(neighborhood) else return []
  kept.keys().sorted_by(name => kept[name].closed_at)
}

// The neighborhoods whose period of this name has a bill for the meter.
pub fn Archive.keepers_of(self, meter: Text, name: Text) -> List<Text> {
  claim every place: Text {
    result.count_of(place) == one_if(bill_in(@periods, place, name, meter) is not none)
  }

  prove every place: Text {
    bill_in(@periods, place, name, meter) is none or counted(@keepers, place, meter) > 0
  }

  keepers = @keepers.get(meter) else return []
  prove every place: Text { keepers.keys().count_of(place) == one_if(keepers.has(place)) }
  keepers.keys().filter(keeper => @get(keeper, name) is some(period) and period.bills.has(meter))
}

pub fn Archive.keep(edit self, neighborhood: Text, name: Text, take period: Period) {
  proved require period_in(@periods, neighborhood, name) is none
  claim period_in(@periods, neighborhood, name) is some(added) and identical(added, old period)
  claim @changed_only(old self, neighborhood, name)
  claim every id: Id { @holds(id) == (old self).holds(id) + (old period).holds(id) }

  count_bills(edit @keepers, neighborhood, period)
  edit kept = @periods.get_or_insert(neighborhood, Map())
  kept[name] = period
}

fn count_bills(edit keepers: Keepers, neighborhood: Text, period: Period) {
  claim every meter: Text {
    every place: Text {
      counted(keepers, place, meter)
        == counted(old keepers, place, meter)
          + one_if(place == neighborhood and period.bills.has(meter))
    }
  }

  for meter, _ in period.bills {
    invariant every each: Text {
      every place: Text {
        counted(keepers, place, each)
          == counted(old keepers, place, each)
            + one_if(place == neighborhood and period.bills.has(each) and not _rest.has(each))
      }
    }

    keepers.get_or_insert(meter, Map()).get_or_insert(neighborhood, 0) += 1
  }
}

fn uncount_bills(edit keepers: Keepers, neighborhood: Text, period: Period) {
  claim every meter: Text {
    every place: Text {
      counted(keepers, place, meter)
        == counted(old keepers, place, meter)
          - one_if(place == neighborhood and period.bills.has(meter))
    }
  }

  for meter, _ in period.bills {
    invariant every each: Text {
      every place: Text {
        counted(keepers, place, each)
          == counted(old keepers, place, each)
            - one_if(place == neighborhood and period.bills.has(each) and not _rest.has(each))
      }
    }

    edit counts = keepers[meter]
    counts[neighborhood] -= 1
    if counts[neighborhood] == 0 { counts.swap_remove(neighborhood) }
    if counts.is_empty() { keepers.swap_remove(meter) }
  }
}

pub fn Archive.remove(edit self, neighborhood: Text, name: Text) -> Period {
  claim period_in(old @periods, neighborhood, name) is some(removed) and identical(result, removed)
  claim period_in(@periods, neighborhood, name) is none
  claim @changed_only(old self, neighborhood, name)
  claim every id: Id { @holds(id) == (old self).holds(id) - result.holds(id) }

  edit kept = @periods[neighborhood]
  period = kept.swap_remove(name) else panic("only a kept period is removed")
  uncount_bills(edit @keepers, neighborhood, period)
  if kept.is_empty() { @periods.swap_remove(neighborhood) }
  period
}

pub fn Period.cells(self) -> List<Id> {
  claim every id: Id { result.count_of(id) == @holds(id) }

  @bills.values() + [@total]
}

pub fn Archive.cells(self) -> List<Id> {
  claim every id: Id { result.count_of(id) == @holds(id) }

  var cells = List<Id>()
  for _, kept in @periods { cells.append(cells_of(kept)) }
  cells
}

fn cells_of(kept: Map<Text, Period>) -> List<Id> {
  claim every id: Id { result.count_of(id) == holds_of(kept, id) }

  var cells = List<Id>()
  for _, period in kept { cells.append(period.cells()) }
  cells
}

// Returns the periods with the ids that their cells have in a saved graph.
pub fn Archive.save(self, saved_ids: Map<Id, Id>) -> Periods {
  claim are_renumbered(result, @periods, saved_ids)

  var periods = copy @periods
  for _, edit kept in periods { renumber_each(edit kept, saved_ids) }
  periods
}

fn renumber_each(edit kept: Map<Text, Period>, saved_ids: Map<Id, Id>) {
  claim each_is_renumbered(kept, old kept, saved_ids)

  for _, edit period in kept { period.renumber(saved_ids) }
}

fn Period.renumber(edit self, saved_ids: Map<Id, Id>) {
  claim @is_renumbering_of(old self, saved_ids)

  @total = saved_ids[@total]
  for _, edit bill in @bills { bill = saved_ids[bill] }
}
