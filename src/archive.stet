// The closed periods that are kept. Each names the cells that its neighborhood's records pointed to
// as it closed. What a cell stands for never changes, so nothing has to be evaluated or copied.
import ./formula { Id }

pub data Period {
  closed_at: Size,  // the number of the transaction
  total: Id,
  bills: Map<Text, Id>,  // each meter's usage
}

// By neighborhood, and then by name.
pub type Periods = Map<Text, Map<Text, Period>>

pub type Archive { pub readonly periods: Periods }

pub fn Archive.new(take periods: Periods) -> Archive { Archive { periods } }

pub fn Archive.get(self, neighborhood: Text, name: Text) -> read Period? {
  (try @periods.get(neighborhood)).get(name)
}

// In the order of their closing.
pub fn Archive.names_of(self, neighborhood: Text) -> List<Text> {
  kept = @periods.get(neighborhood) else return []
  kept.keys().sorted_by(name => kept[name].closed_at)
}

pub fn Archive.keep(edit self, neighborhood: Text, name: Text, take period: Period) {
  edit kept = @periods.get_or_insert(neighborhood, Map())
  kept[name] = period
}

pub fn Archive.remove(edit self, neighborhood: Text, name: Text) -> Period {
  period = @periods[neighborhood].swap_remove(name) else panic("only a kept period is removed")
  if @periods[neighborhood].is_empty() { @periods.swap_remove(neighborhood) }
  period
}

pub fn Period.cells(self) -> List<Id> { @bills.values() + [@total] }

pub fn Archive.cells(self) -> List<Id> {
  var cells = List<Id>()
  for _, kept in @periods {
    for _, period in kept { cells.append(period.cells()) }
  }

  cells
}

// Returns the periods with the ids that their cells have in a saved graph.
pub fn Archive.save(self, saved_ids: Map<Id, Id>) -> Periods {
  var periods = copy @periods
  for _, edit kept in periods {
    for _, edit period in kept { period.renumber(saved_ids) }
  }

  periods
}

fn Period.renumber(edit self, saved_ids: Map<Id, Id>) {
  @total = saved_ids[@total]
  for _, edit bill in @bills { bill = saved_ids[bill] }
}
