// The closed periods that are kept. Each names the cells that its neighborhood's records pointed to
// as it closed. What a cell stands for never changes, so nothing has to be evaluated or copied.
import ./formula { Id }

pub data Period {
  closed_at: Size,  // the number of the transaction
  total: Id,
  bills: Map<Text, Id>,  // each meter's usage
}

// By neighborhood, and then by name.
pub type Periods = Map<Text, Map<Text, Period>>

// For each meter, the neighborhoods that keep a bill of it. With this, finding a meter's bills
// doesn't search every neighborhood.
type Keepers = Map<Text, Set<Text>>

pub type Archive { pub readonly periods: Periods, keepers: Keepers }

pub fn Archive.new(take periods: Periods) -> Archive {
  var keepers: Keepers = Map()
  for neighborhood, kept in periods {
    for _, period in kept { add_keeper(edit keepers, neighborhood, period) }
  }

  Archive { periods, keepers }
}

pub fn Archive.get(self, neighborhood: Text, name: Text) -> read Period? {
  (try @periods.get(neighborhood)).get(name)
}

// In the order of their closing.
pub fn Archive.names_of(self, neighborhood: Text) -> List<Text> {
  kept = @periods.get(neighborhood) else return []
  kept.keys().sorted_by(name => kept[name].closed_at)
}

// The neighborhoods whose period of this name has a bill for the meter.
pub fn Archive.keepers_of(self, meter: Text, name: Text) -> List<Text> {
  keepers = @keepers.get(meter) else return []
  keepers.keys().filter(keeper => @get(keeper, name) is some(period) and period.bills.has(meter))
}

pub fn Archive.keep(edit self, neighborhood: Text, name: Text, take period: Period) {
  add_keeper(edit @keepers, neighborhood, period)
  edit kept = @periods.get_or_insert(neighborhood, Map())
  kept[name] = period
}

fn add_keeper(edit keepers: Keepers, neighborhood: Text, period: Period) {
  for meter, _ in period.bills { keepers.get_or_insert(meter, Set()).add(neighborhood) }
}

pub fn Archive.remove(edit self, neighborhood: Text, name: Text) -> Period {
  edit kept = @periods[neighborhood]
  period = kept.swap_remove(name) else panic("only a kept period is removed")
  for meter, _ in period.bills {
    if kept.any((_, other) => other.bills.has(meter)) { continue }
    @keepers[meter].swap_remove(neighborhood)
    if @keepers[meter].is_empty() { @keepers.swap_remove(meter) }
  }

  if kept.is_empty() { @periods.swap_remove(neighborhood) }
  period
}

pub fn Period.cells(self) -> List<Id> { @bills.values() + [@total] }

pub fn Archive.cells(self) -> List<Id> {
  var cells = List<Id>()
  for _, kept in @periods {
    for _, period in kept { cells.append(period.cells()) }
  }

  cells
}

// Returns the periods with the ids that their cells have in a saved graph.
pub fn Archive.save(self, saved_ids: Map<Id, Id>) -> Periods {
  var periods = copy @periods
  for _, edit kept in periods {
    for _, edit period in kept { period.renumber(saved_ids) }
  }

  periods
}

fn Period.renumber(edit self, saved_ids: Map<Id, Id>) {
  @total = saved_ids[@total]
  for _, edit bill in @bills { bill = saved_ids[bill] }
}
