// Reads a record, and finds the records of closed periods.
part of engine

pub fn Engine.read(edit self, record: Record) -> Amount {
  // A read gives the value that the record stands for, and changes no record's value.
  claim succeeds == @has(record)
  claim if succeeds { result == @value(record) }
  claim @stands_for_the_same_as(old self)

  // A read evaluates only what the record's value depends on, and a refused one changes nothing.
  claim if succeeds {
    @worked_only_for(old self, record, @graph.work.done_for_reads - old @graph.work.done_for_reads)
  }

  claim if fails { identical(self, old self) }

  @graph.read(@cell_of(record))
}

fn Engine.cell_of(self, record: Record) -> Id {
  match record {
    :usage(meter) => @meters.get(meter)?.usage else fail Refusal.unknown_meter(meter)
    :total(neighborhood) =>
      @neighborhoods.get(neighborhood)?.total else fail Refusal.unknown_neighborhood(neighborhood)
    :closed_total(neighborhood, period) =>
      @archive.get(neighborhood, period)?.total else fail @missing_period(neighborhood, period)
    :bill(neighborhood, period, meter) => {
      closed = @archive.get(neighborhood, period) else fail @missing_period(neighborhood, period)
      closed.bills.get(meter) else fail Refusal.no_period(meter, period)
    }
  }
}

// A closed period's bills, in the order of their meters' names, and then its total.
pub fn Engine.statement_of(self, neighborhood: Text, period: Text) -> List<Record> {
  claim succeeds == @has(:closed_total(neighborhood, period))
  claim if succeeds {
    @has_statement(neighborhood, period, result) and every record in result { @has(record) }
  }

  closed = @archive.get(neighborhood, period) else fail @missing_period(neighborhood, period)
  meters = closed.bills.keys().sorted()
  prove meters.is_sorted()
  prove every meter: Text {
    closed.bills.keys().count_of(meter) == one_if(closed.bills.has(meter))
  }

  prove every meter: Text { meters.count_of(meter) == one_if(closed.bills.has(meter)) }
  prove every meter: Text {
    meters.count_of(meter) == one_if(@has(:bill(neighborhood, period, meter)))
  }

  var records = meters.map(meter => Record.bill(neighborhood, period, meter))
  records.push(:closed_total(neighborhood, period))
  records
}

// A meter that moved may have a bill from each of several neighborhoods.
pub fn Engine.bills_for(self, meter: Text, period: Text) -> List<Record> {
  claim succeeds == @is_billed(meter, period)
  claim if succeeds {
    @has_bills(meter, period, result) and every record in result { @has(record) }
  }

  if not @meters.has(meter) { fail Refusal.unknown_meter(meter) }
  keepers = @archive.keepers_of(meter, period)
  if keepers.is_empty() { fail Refusal.no_period(meter, period) }
  keepers.map(neighborhood => Record.bill(neighborhood, period, meter))
}

pub fn Engine.periods_of(self, neighborhood: Text) -> List<Text> {
  claim succeeds == @has(:total(neighborhood))
  claim if succeeds { @has_periods(neighborhood, result) }

  if not @neighborhoods.has(neighborhood) { fail Refusal.unknown_neighborhood(neighborhood) }
  @archive.periods_of(neighborhood)
}
