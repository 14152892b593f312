// What a user can ask of the engine, and its answers.
import bytes { Bytes }
import ./engine { Engine, Record, Refusal, Report, Transaction }
import ./formula { Amount }

pub type Request = commit(Transaction) | read(Record) | report | periods(neighborhood: Text)

pub Request is Bytes { is_saved = true }

pub type Answer =
  | committed(number: Size)
  | value(Record, Amount, evaluated: Int)
  | periods(neighborhood: Text, names: List<Text>)
  | report(Report)
  | refused(Refusal)

// Whether this is what `engine` should answer. It leaves out the reason for a refusal.
pub spec fn Answer.is_right_for(self, request: Request, engine: Engine) -> Bool {
  match request {
    :commit(transaction) if engine.may_commit(transaction) =>
      self is :committed(number) and number == engine.committed + 1
    :read(record) if engine.has(record) =>
      self is :value(named, value, _) and named == record and value == engine.value(record)
    :periods(place) if engine.has(:total(place)) =>
      self is :periods(named, names) and named == place and engine.has_periods(place, names)
    :commit(_) | :read(_) | :periods(_) => self is :refused(_)
    :report => self is :report(report) and report.describes(engine)
  }
}

pub spec fn Answer.evaluated(self) -> Int {
  if self is :value(_, _, evaluated) { evaluated } else { 0 }
}

pub fn answer(edit engine: Engine, request: Request) -> Answer {
  claim result.is_right_for(request, old engine)

  // The engine did what the answer says, and nothing else.
  claim if request is :commit(transaction) and result is :committed(_) {
    engine.is_next_after(old engine, transaction)
      and engine.was_lazy(old engine, transaction)
      and engine.has_writes_of(old engine, transaction)
  } else {
    engine.stands_for_the_same_as(old engine) and engine.has_records_of(old engine)
  }

  claim if result is :value(record, _, evaluated) {
    engine.worked_only_for(old engine, record, evaluated)
  }

  claim if result is :periods(_, _) | :report(_) | :refused(_) { engine.is_idle_since(old engine) }
  claim engine.work().done_for_reads == old engine.work().done_for_reads + result.evaluated()

  match request {
    :commit(transaction) => {
      engine.commit(transaction) catch reason { return :refused(reason) }
      :committed(engine.committed)
    }
    :read(record) => {
      done_before = engine.work().done_for_reads
      value = engine.read(record) catch reason { return :refused(reason) }
      :value(record, value, engine.work().done_for_reads - done_before)
    }
    :periods(name) =>
      :periods(name, engine.periods_of(name) catch reason { return :refused(reason) })
    :report => :report(engine.report())
  }
}

// Whether the request changed the engine, and so has to be replayed after a kill.
pub fn Answer.is_change(self) -> Bool {
  match self {
    :committed(_) => true
    :value(_, _, evaluated) => evaluated > 0
    :periods(_, _) | :report(_) | :refused(_) => false
  }
}

// The lines that the user sees.
pub fn Answer.text(self) -> Text {
  match self {
    :committed(number) => "committed {number}\n"
    :value(record, value, evaluated) => "{label_of(record)} {value} (evaluated {evaluated})\n"
    :periods(neighborhood, names) =>
      "periods {neighborhood}{names.map(name => " {name}").join("")}\n"
    :report(report) => report_text(report)
    :refused(reason) => "refused: {refusal_text(reason)}\n"
  }
}

fn label_of(record: Record) -> Text {
  match record {
    :usage(meter) => "usage {meter}"
    :total(neighborhood) => "total {neighborhood}"
    :closed_total(neighborhood, period) => "total {neighborhood} {period}"
  }
}

pub fn refusal_text(reason: Refusal) -> Text {
  match reason {
    :unknown_meter(name) => "there's no meter {name}"
    :unknown_neighborhood(name) => "there's no neighborhood {name}"
    :already_installed(meter) => "{meter} is already installed"
    :already_there(meter, neighborhood) => "{meter} is already in {neighborhood}"
    :reading_went_down(meter, last_reading) => "{meter} already reads {last_reading}"
    :already_closed(neighborhood, period) => "{neighborhood} has already closed {period}"
    :no_period(owner, period) => "{owner} has no period {period}"
  }
}

fn report_text(report: Report) -> Text {
  """
    transactions: {report.committed}
    placeholders: {report.work.created}
      done for reads: {report.work.done_for_reads}
      done for the depth limit: {report.work.done_for_limit}
      postponed: {report.postponed}
      made unnecessary: {report.work.unnecessary}
    longest chain: {report.longest_chain}
    depth limit: {report.depth_limit}

    """
}
