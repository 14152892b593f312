// Which cells the closed periods point to. Only claims use this.
part of archive

pub spec fn period_in(periods: Periods, neighborhood: Text, period: Text) -> Period? {
  if periods.get(neighborhood) is some(kept) and kept.get(period) is some(closed) {
    closed
  } else {
    none
  }
}

pub spec fn bill_in(periods: Periods, neighborhood: Text, period: Text, meter: Text) -> Id? {
  if period_in(periods, neighborhood, period) is some(closed) {
    closed.bills.get(meter)
  } else {
    none
  }
}

// How many of its figures point to a cell.
pub spec fn Period.holds(self, id: Id) -> Int {
  @bills.values().count_of(id) + one_if(@total == id)
}

spec fn holds_of(kept: Map<Text, Period>, id: Id) -> Int {
  kept.values().sum(closed => closed.holds(id))
}

pub spec fn Archive.holds(self, id: Id) -> Int {
  opaque

  claim result >= 0

  @periods.values().sum(kept => holds_of(kept, id))
}

pub spec fn Period.has_cell(self, id: Id) -> Bool {
  @total == id or any _, bill in @bills { bill == id }
}

pub spec fn has_cell(periods: Periods, id: Id) -> Bool {
  opaque

  any _, kept in periods {
    any _, closed in kept { closed.has_cell(id) }
  }
}

pub proof fn find_period(archive: Archive, id: Id) {
  claim (archive.holds(id) > 0) == has_cell(archive.periods, id)
}

pub proof fn figures_are_held(archive: Archive, neighborhood: Text, period: Text) {
  claim if period_in(archive.periods, neighborhood, period) is some(closed) {
    archive.holds(closed.total) > 0 and every _, bill in closed.bills { archive.holds(bill) > 0 }
  }

  if period_in(archive.periods, neighborhood, period) is some(closed) {
    prove every _, bill in closed.bills { archive.holds(bill) > 0 } by {
      find_period(archive, bill)
    }
  }
}

// Whether any other period is as it was.
spec fn Archive.changed_only(self, before: Archive, neighborhood: Text, period: Text) -> Bool {
  (every keeper, _ in @periods { keeper == neighborhood or before.periods.has(keeper) })
    and every keeper: Text {
      every each: Text {
        (keeper == neighborhood and each == period)
          or identical(period_in(@periods, keeper, each), period_in(before.periods, keeper, each))
      }
    }
}

spec fn Period.is_renumbering_of(self, original: Period, ids: Map<Id, Id>) -> Bool {
  @closed_at == original.closed_at and @total == new_id(ids, original.total) and every meter: Text {
    match original.bills.get(meter) {
      some(bill) => @bills.get(meter) == new_id(ids, bill)
      none => not @bills.has(meter)
    }
  }
}

spec fn each_is_renumbered(
  saved: Map<Text, Period>,
  kept: Map<Text, Period>,
  ids: Map<Id, Id>,
) -> Bool {
  every period: Text {
    match kept.get(period) {
      some(closed) => saved.get(period) is some(copied) and copied.is_renumbering_of(closed, ids)
      none => not saved.has(period)
    }
  }
}

// Whether they're the same periods, but with the ids that `ids` gives their cells.
pub spec fn are_renumbered(saved: Periods, periods: Periods, ids: Map<Id, Id>) -> Bool {
  every neighborhood: Text {
    match periods.get(neighborhood) {
      some(kept) =>
        saved.get(neighborhood) is some(copied) and each_is_renumbered(copied, kept, ids)
      none => not saved.has(neighborhood)
    }
  }
}

pub proof fn renumbering_maps_cells(saved: Periods, periods: Periods, ids: Map<Id, Id>, id: Id) {
  require are_renumbered(saved, periods, ids)
  claim if has_cell(periods, id) { has_cell(saved, new_id(ids, id)) }
  claim if has_cell(saved, id) {
    any original: Id { has_cell(periods, original) and new_id(ids, original) == id }
  }
}

pub spec fn are_alike(one: Periods, other: Periods) -> Bool {
  every neighborhood: Text {
    every period: Text {
      period_in(one, neighborhood, period)?.closed_at
          == period_in(other, neighborhood, period)?.closed_at
        and period_in(one, neighborhood, period)?.total
          == period_in(other, neighborhood, period)?.total
        and every meter: Text {
          bill_in(one, neighborhood, period, meter) == bill_in(other, neighborhood, period, meter)
        }
    }
  }
}

pub proof fn alike_periods_have_the_same_cells(one: Periods, other: Periods, id: Id) {
  require are_alike(one, other)
  claim has_cell(one, id) == has_cell(other, id)
}
