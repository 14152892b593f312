// What a user can ask of the engine, and its answers.
import bytes { Bytes }
import ./engine { Engine, Record, Refusal, Report, Transaction, reads_add_up }
import ./formula { Amount }

pub type Request =
  | commit(Transaction)
  | read(Record)
  | report
  | periods(neighborhood: Text)
  | bills(neighborhood: Text, period: Text)
  | closed_usage(meter: Text, period: Text)

pub Request is Bytes { is_saved = true }

// A record's value, and how many placeholders were evaluated to get it.
pub data Readout { record: Record, value: Amount, evaluated: Size }

pub type Answer =
  | committed(number: Size)
  | value(Readout)
  | bills(List<Readout>)
  | closed_usage(meter: Text, period: Text, bills: List<Readout>)
  | periods(neighborhood: Text, periods: List<Text>)
  | report(Report)
  | refused(Refusal)

// Whether this is what `engine` should answer. It leaves out the reason for a refusal.
pub spec fn Answer.is_right_for(self, request: Request, engine: Engine) -> Bool {
  match request {
    :commit(transaction) if engine.may_commit(transaction) =>
      self is :committed(number) and number == engine.committed + 1
    :read(record) if engine.has(record) =>
      self is :value(readout) and readout.record == record and readout.value == engine.value(record)
    :bills(neighborhood, period) if engine.has(:closed_total(neighborhood, period)) => {
      :bills(lines) = self else return false
      engine.has_statement(neighborhood, period, records_of(lines))
        and have_values_of(lines, engine)
    }
    :closed_usage(meter, period) if engine.is_billed(meter, period) => {
      :closed_usage(named_meter, named_period, bills) = self else return false
      named_meter == meter
        and named_period == period
        and engine.has_bills(meter, period, records_of(bills))
        and have_values_of(bills, engine)
    }
    :periods(neighborhood) if engine.has(:total(neighborhood)) => self is :periods(named, periods)
      and named == neighborhood
      and engine.has_periods(neighborhood, periods)
    :commit(_) | :read(_) | :bills(_, _) | :closed_usage(_, _) | :periods(_) => self is :refused(_)
    :report => self is :report(report) and report.describes(engine)
  }
}

spec fn records_of(readouts: [Readout]) -> [Record] { readouts.map(readout => readout.record) }

spec fn have_values_of(readouts: [Readout], engine: Engine) -> Bool {
  every readout in readouts { readout.value == engine.value(readout.record) }
}

spec fn evaluated_for(readouts: [Readout]) -> Int { readouts.sum(readout => readout.evaluated) }

pub spec fn Answer.evaluated(self) -> Int {
  match self {
    :value(readout) => readout.evaluated
    :bills(readouts) | :closed_usage(_, _, readouts) => evaluated_for(readouts)
    :committed(_) | :periods(_, _) | :report(_) | :refused(_) => 0
  }
}

pub fn answer(edit engine: Engine, request: Request) -> Answer {
  claim result.is_right_for(request, old engine)

  // The engine did what the answer says, and nothing else.
  claim if request is :commit(transaction) and result is :committed(_) {
    engine.is_next_after(old engine, transaction)
      and engine.was_lazy(old engine, transaction)
      and engine.has_writes_of(old engine, transaction)
      and engine.has_closed_writes_of(old engine, transaction)
  } else {
    engine.stands_for_the_same_as(old engine) and engine.has_records_of(old engine)
  }

  claim if result is :value(readout) {
    engine.worked_only_for(old engine, readout.record, readout.evaluated)
  }

  claim if result is :bills(readouts) | :closed_usage(_, _, readouts) {
    engine.worked_only_for_all(old engine, records_of(readouts), evaluated_for(readouts))
  }

  claim if result is :periods(_, _) | :report(_) | :refused(_) { engine.is_idle_since(old engine) }
  claim engine.work().done_for_reads == old engine.work().done_for_reads + result.evaluated()

  carry_out(edit engine, request) catch reason { :refused(reason) }
}

fn carry_out(edit engine: Engine, request: Request) -> Answer {
  match request {
    :commit(transaction) => {
      engine.commit(transaction)
      :committed(engine.committed)
    }
    :read(record) => :value(read_out(edit engine, record))
    :bills(neighborhood, period) =>
      :bills(read_each(edit engine, engine.statement_of(neighborhood, period)))
    :closed_usage(meter, period) =>
      :closed_usage(meter, period, read_each(edit engine, engine.bills_for(meter, period)))
    :periods(neighborhood) => :periods(neighborhood, engine.periods_of(neighborhood))
    :report => :report(engine.report())
  }
}

fn read_out(edit engine: Engine, record: Record) -> Readout {
  claim succeeds == (old engine).has(record) and engine.stands_for_the_same_as(old engine)
  claim if fails { identical(engine, old engine) }
  claim if succeeds {
    result.record == record
      and result.value == (old engine).value(record)
      and engine.worked_only_for(old engine, record, result.evaluated)
  }

  done_before = engine.work().done_for_reads
  value = engine.read(record)
  Readout { record, value, evaluated: engine.work().done_for_reads - done_before }
}

fn read_each(edit engine: Engine, records: [Record]) -> List<Readout> {
  proved require every record in records { engine.has(record) }
  claim succeeds and records_of(result) == records and have_values_of(result, old engine)
  claim engine.stands_for_the_same_as(old engine)
  claim if succeeds {
    engine.worked_only_for_all(old engine, records, evaluated_for(result))
  }

  var readouts = List<Readout>()
  for record in records {
    spec before = engine
    readout = read_out(edit engine, record)
    proof reads_add_up(
      old engine,
      before,
      engine,
      records,
      record,
      evaluated_for(readouts),
      readout.evaluated,
    )
    readouts.push(readout)
  }

  readouts
}

// Whether the request changed the engine, and so has to be replayed after a kill.
pub fn Answer.is_change(self) -> Bool {
  match self {
    :committed(_) => true
    :value(readout) => readout.evaluated > 0
    :bills(readouts) | :closed_usage(_, _, readouts) =>
      readouts.any(readout => readout.evaluated > 0)
    :periods(_, _) | :report(_) | :refused(_) => false
  }
}

// The lines that the user sees.
pub fn Answer.text(self) -> Text {
  match self {
    :committed(number) => "committed {number}\n"
    :value(readout) => readout.text()
    :bills(readouts) => readouts.map(readout => readout.text()).join("")
    :closed_usage(meter, period, bills) => figure_text(
      "usage {meter} {period}",
      bills.sum(bill => bill.value),
      bills.sum(bill => bill.evaluated),
    )
    :periods(neighborhood, periods) =>
      "periods {neighborhood}{periods.map(period => " {period}").join("")}\n"
    :report(report) => report_text(report)
    :refused(reason) => "refused: {refusal_text(reason)}\n"
  }
}

fn Readout.text(self) -> Text { figure_text(label_of(@record), @value, @evaluated) }

fn figure_text(label: Str, value: Amount, evaluated: Int) -> Text {
  "{label} {value} (evaluated {evaluated})\n"
}

fn label_of(record: Record) -> Text {
  match record {
    :usage(meter) => "usage {meter}"
    :total(neighborhood) => "total {neighborhood}"
    :closed_total(neighborhood, period) => "total {neighborhood} {period}"
    :bill(_, period, meter) => "bill {meter} {period}"
  }
}

pub fn refusal_text(reason: Refusal) -> Text {
  match reason {
    :unknown_meter(meter) => "there's no meter {meter}"
    :unknown_neighborhood(neighborhood) => "there's no neighborhood {neighborhood}"
    :already_installed(meter) => "{meter} is already installed"
    :already_there(meter, neighborhood) => "{meter} is already in {neighborhood}"
    :reading_went_down(meter, last_reading) => "{meter} already reads {last_reading}"
    :already_closed(neighborhood, period) => "{neighborhood} has already closed {period}"
    :no_period(owner, period) => "{owner} has no period {period}"
  }
}

fn report_text(report: Report) -> Text {
  """
    transactions: {report.committed}
    placeholders: {report.work.created}
      done for reads: {report.work.done_for_reads}
      done for the depth limit: {report.work.done_for_limit}
      postponed: {report.postponed}
      made unnecessary: {report.work.unnecessary}
    longest chain: {report.longest_chain}
    depth limit: {report.depth_limit}

    """
}
