// The closed periods that are kept. Each names the cells that its neighborhood's records pointed to
// as it closed. What a cell stands for never changes, so nothing has to be evaluated or copied.
part archived_cells

import ./formula { Id }
import ./graph { new_id, one_if }

pub data Period {
  closed_at: Size,  // the number of the transaction
  total: Id,
  bills: Map<Text, Id>,  // each meter's usage
}

// By neighborhood, and then by period.
pub type Periods = Map<Text, Map<Text, Period>>

// For each meter, the neighborhoods that keep bills of it, and how many each keeps. With this,
// finding a meter's bills doesn't search every neighborhood, and forgetting a period doesn't search
// the other periods.
type Keepers = Map<Text, Map<Text, Size>>

pub type Archive { pub readonly periods: Periods, keepers: Keepers }
  claim every meter: Text {
    every neighborhood: Text {
      counted(@keepers, neighborhood, meter) == bill_count(@periods, neighborhood, meter)
    }
  }

spec fn counted(keepers: Keepers, neighborhood: Text, meter: Text) -> Int {
  counts = keepers.get(meter) else return 0
  counts.get(neighborhood) else 0
}

spec fn bill_count(periods: Periods, neighborhood: Text, meter: Text) -> Int {
  kept = periods.get(neighborhood) else return 0
  kept.values().count(closed => closed.bills.has(meter))
}

pub fn Archive.new(take periods: Periods) -> Archive {
  claim identical(result.periods, old periods)

  var keepers: Keepers = Map()
  for neighborhood, kept in periods {
    invariant every meter: Text {
      every each: Text {
        counted(keepers, each, meter)
          == if _rest.has(each) { 0 } else { bill_count(periods, each, meter) }
      }
    }

    count_periods(edit keepers, neighborhood, kept)
  }

  Archive { periods, keepers }
}

fn count_periods(edit keepers: Keepers, neighborhood: Text, kept: Map<Text, Period>) {
  claim every meter: Text {
    counted(keepers, neighborhood, meter)
      == counted(old keepers, neighborhood, meter)
        + kept.values().count(closed => closed.bills.has(meter))
  }

  claim every meter: Text {
    every other: Text {
      other == neighborhood or counted(keepers, other, meter) == counted(old keepers, other, meter)
    }
  }

  for _, closed in kept { count_bills(edit keepers, neighborhood, closed) }
}

pub fn Archive.get(self, neighborhood: Text, period: Text) -> read Period? {
  (try @periods.get(neighborhood)).get(period)
}

// In the order of their closing.
pub fn Archive.periods_of(self, neighborhood: Text) -> List<Text> {
  claim every period: Text {
    result.count_of(period) == one_if(period_in(@periods, neighborhood, period) is not none)
  }

  claim every at in 1..result.size {
    (period_in(@periods, neighborhood, result[at - 1])?.closed_at else 0)
      <= (period_in(@periods, neighborhood, result[at])?.closed_at else 0)
  }

  kept = @periods.get(neighborhood) else return []
  kept.keys().sorted_by(period => kept[period].closed_at)
}

// The neighborhoods whose period of this name has a bill for the meter.
pub fn Archive.keepers_of(self, meter: Text, period: Text) -> List<Text> {
  claim every neighborhood: Text {
    result.count_of(neighborhood)
      == one_if(bill_in(@periods, neighborhood, period, meter) is not none)
  }

  prove every neighborhood: Text {
    bill_in(@periods, neighborhood, period, meter) is none
      or counted(@keepers, neighborhood, meter) > 0
  }

  keepers = @keepers.get(meter) else return []
  prove every neighborhood: Text {
    keepers.keys().count_of(neighborhood) == one_if(keepers.has(neighborhood))
  }

  keepers.keys().filter(keeper => @get(keeper, period) is some(closed) and closed.bills.has(meter))
}

pub fn Archive.keep(edit self, neighborhood: Text, period: Text, take closed: Period) {
  proved require period_in(@periods, neighborhood, period) is none
  claim period_in(@periods, neighborhood, period) is some(added) and identical(added, old closed)
  claim @changed_only(old self, neighborhood, period)
  claim every id: Id { @holds(id) == (old self).holds(id) + (old closed).holds(id) }

  count_bills(edit @keepers, neighborhood, closed)
  edit kept = @periods.get_or_insert(neighborhood, Map())
  kept[period] = closed
}

fn count_bills(edit keepers: Keepers, neighborhood: Text, closed: Period) {
  claim every meter: Text {
    every keeper: Text {
      counted(keepers, keeper, meter)
        == counted(old keepers, keeper, meter)
          + one_if(keeper == neighborhood and closed.bills.has(meter))
    }
  }

  for meter, _ in closed.bills {
    invariant every each: Text {
      every keeper: Text {
        counted(keepers, keeper, each)
          == counted(old keepers, keeper, each)
            + one_if(keeper == neighborhood and closed.bills.has(each) and not _rest.has(each))
      }
    }

    keepers.get_or_insert(meter, Map()).get_or_insert(neighborhood, 0) += 1
  }
}

fn uncount_bills(edit keepers: Keepers, neighborhood: Text, closed: Period) {
  claim every meter: Text {
    every keeper: Text {
      counted(keepers, keeper, meter)
        == counted(old keepers, keeper, meter)
          - one_if(keeper == neighborhood and closed.bills.has(meter))
    }
  }

  for meter, _ in closed.bills {
    invariant every each: Text {
      every keeper: Text {
        counted(keepers, keeper, each)
          == counted(old keepers, keeper, each)
            - one_if(keeper == neighborhood and closed.bills.has(each) and not _rest.has(each))
      }
    }

    edit counts = keepers[meter]
    counts[neighborhood] -= 1
    if counts[neighborhood] == 0 { counts.swap_remove(neighborhood) }
    if counts.is_empty() { keepers.swap_remove(meter) }
  }
}

pub fn Archive.remove(edit self, neighborhood: Text, period: Text) -> Period {
  claim period_in(old @periods, neighborhood, period) is some(removed)
    and identical(result, removed)
  claim period_in(@periods, neighborhood, period) is none
  claim @changed_only(old self, neighborhood, period)
  claim every id: Id { @holds(id) == (old self).holds(id) - result.holds(id) }

  edit kept = @periods[neighborhood]
  closed = kept.swap_remove(period) else panic("only a kept period is removed")
  uncount_bills(edit @keepers, neighborhood, closed)
  if kept.is_empty() { @periods.swap_remove(neighborhood) }
  closed
}

pub fn Period.cells(self) -> List<Id> {
  claim every id: Id { result.count_of(id) == @holds(id) }

  @bills.values() + [@total]
}

pub fn Archive.cells(self) -> List<Id> {
  claim every id: Id { result.count_of(id) == @holds(id) }

  var cells = List<Id>()
  for _, kept in @periods { cells.append(cells_of(kept)) }
  cells
}

fn cells_of(kept: Map<Text, Period>) -> List<Id> {
  claim every id: Id { result.count_of(id) == holds_of(kept, id) }

  var cells = List<Id>()
  for _, closed in kept { cells.append(closed.cells()) }
  cells
}

// Returns the periods with the ids that their cells have in a saved graph.
pub fn Archive.save(self, saved_ids: Map<Id, Id>) -> Periods {
  claim are_renumbered(result, @periods, saved_ids)

  var periods = copy @periods
  for _, edit kept in periods { renumber_each(edit kept, saved_ids) }
  periods
}

fn renumber_each(edit kept: Map<Text, Period>, saved_ids: Map<Id, Id>) {
  claim each_is_renumbered(kept, old kept, saved_ids)

  for _, edit closed in kept { closed.renumber(saved_ids) }
}

fn Period.renumber(edit self, saved_ids: Map<Id, Id>) {
  claim @is_renumbering_of(old self, saved_ids)

  @total = saved_ids[@total]
  for _, edit bill in @bills { bill = saved_ids[bill] }
}
