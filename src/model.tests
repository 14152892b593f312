// A slow, plain version of the whole engine, which calls none of its code.
//
// Values are worked out at once, and a total by adding up the meters. Beside that, the model keeps
// every placeholder there has ever been, without its arithmetic, to say which are evaluated when.

// There are few names, so that steps often meet.
pub type MeterName = ann | bo | cy
pub type Neighborhood = north | south
pub type Month = jan | feb | mar

pub type Step =
  | install(MeterName, Neighborhood, reading: u8)
  | updates(List<(MeterName, u8)>)  // Each adds to the last reading, so that chains get long.
  | update(MeterName, reading: u8)
  | correct(MeterName, usage: u8)
  | move(MeterName, Neighborhood)
  | reset(Neighborhood)
  | close(Neighborhood, Month)
  | forget(Neighborhood, Month)
  | limit(SmallLimit)
  | read_usage(MeterName)
  | read_total(Neighborhood)
  | read_closed_usage(MeterName, Month)
  | read_closed_total(Neighborhood, Month)
  | read_bills(Neighborhood, Month)
  | read_periods(Neighborhood)
  | report

pub type SmallLimit = Int where 1 <= it <= 6

// A line of a script, and what the engine should answer.
pub data Exchange { line: Text, answer: Text }

pub fn script_of(exchanges: [Exchange]) -> Text { exchanges.map(each => each.line).join("") }
pub fn answers_of(exchanges: [Exchange]) -> Text { exchanges.map(each => each.answer).join("") }

type Meter { neighborhood: Neighborhood, reading: Int, usage: Int = 0 }
type Closed { neighborhood: Neighborhood, month: Month, usages: Map<MeterName, Int> }
type Status = waiting | done_for_read | done_for_limit
type Placeholder { inputs: List<Int>, status: Status = :waiting }

type Model {
  limit: Int,
  committed: Int = 0,
  meters: Map<MeterName, Meter> = Map(),
  neighborhoods: Set<Neighborhood> = Set(),
  closed: List<Closed> = [],
  placeholders: List<Placeholder> = [],
  // The placeholder that was last written to a meter's or a neighborhood's record, if it's still
  // there. A closed record has a name such as "north jan ann", or "north jan north" for the total.
  latest: Map<Text, Int> = Map(),
}

// Cy isn't installed at first, so that some steps are refused. Each close is read in the end.
pub fn exchanges(limit: Int, steps: [Step]) -> List<Exchange> {
  var model = Model { limit }
  start: List<Step> = [:install(:ann, :north, 0), :install(:bo, :north, 9)]
  var end: List<Step> = [:report, :read_total(:north), :read_total(:south), :read_usage(:ann)]
  for step in steps {
    if step is :close(neighborhood, month) {
      end.push_unique(:read_closed_usage(:ann, month))
      end.push_unique(:read_bills(neighborhood, month))
      end.push_unique(:read_periods(neighborhood))
    }
  }

  end.push(:report)
  var all = List<Exchange>()
  for step in start + steps + end { all.append(model.play(step)) }
  all
}

fn Model.play(edit self, step: Step) -> List<Exchange> {
  (line, answer) = match step {
    :install(name, neighborhood, reading) =>
      ("install {name} {neighborhood} {reading}", @install(name, neighborhood, reading))
    :updates(rises) => return @play_updates(rises)
    :update(name, reading) => ("update {name} {reading}", @update(name, reading))
    :correct(name, usage) => ("correct {name} {usage}", @correct(name, usage))
    :move(name, neighborhood) => ("move {name} {neighborhood}", @move(name, neighborhood))
    :reset(neighborhood) => ("reset {neighborhood}", @reset(neighborhood))
    :close(neighborhood, month) => ("close {neighborhood} {month}", @close(neighborhood, month))
    :forget(neighborhood, month) => ("forget {neighborhood} {month}", @forget(neighborhood, month))
    :limit(limit) => ("limit {limit}", @set_limit(limit))
    :read_usage(name) => ("read usage {name}", @read_usage(name))
    :read_total(neighborhood) => ("read total {neighborhood}", @read_total(neighborhood))
    :read_closed_usage(name, month) =>
      ("read usage {name} {month}", @read_closed_usage(name, month))
    :read_closed_total(neighborhood, month) =>
      ("read total {neighborhood} {month}", @read_closed_total(neighborhood, month))
    :read_bills(neighborhood, month) =>
      ("read bills {neighborhood} {month}", @read_bills(neighborhood, month))
    :read_periods(neighborhood) => ("read periods {neighborhood}", @read_periods(neighborhood))
    :report => ("report", @report())
  }

  [Exchange { line: "{line}\n", answer: "{answer}\n" }]
}

fn Model.play_updates(edit self, rises: [(MeterName, u8)]) -> List<Exchange> {
  var all = List<Exchange>()
  for (name, rise) in rises {
    reading = (@meters.get(name)?.reading else 0) + rise
    all.push(Exchange { line: "update {name} {reading}\n", answer: "{@update(name, reading)}\n" })
  }

  all
}

fn Model.install(edit self, name: MeterName, neighborhood: Neighborhood, reading: Int) -> Text {
  if @meters.has(name) { return "refused: {name} is already installed" }
  @meters[name] = Meter { neighborhood, reading }
  @neighborhoods.add(neighborhood)
  @commit()
}

fn Model.update(edit self, name: MeterName, reading: Int) -> Text {
  meter = @meters.get(name) else return "refused: there's no meter {name}"
  if reading < meter.reading { return "refused: {name} already reads {meter.reading}" }
  @meters[name] = Meter { ..meter, reading, usage: meter.usage + reading - meter.reading }
  @write(name.name, [name.name])
  @write(meter.neighborhood.name, [meter.neighborhood.name])
  @commit()
}

fn Model.correct(edit self, name: MeterName, usage: Int) -> Text {
  meter = @meters.get(name) else return "refused: there's no meter {name}"
  @meters[name].usage = usage
  @write(meter.neighborhood.name, [meter.neighborhood.name, name.name])
  _ = @latest.swap_remove(name.name)
  @commit()
}

fn Model.move(edit self, name: MeterName, neighborhood: Neighborhood) -> Text {
  meter = @meters.get(name) else return "refused: there's no meter {name}"
  if meter.neighborhood == neighborhood { return "refused: {name} is already in {neighborhood}" }
  @meters[name].neighborhood = neighborhood
  @neighborhoods.add(neighborhood)
  @write(meter.neighborhood.name, [meter.neighborhood.name, name.name])
  @write(neighborhood.name, [neighborhood.name, name.name])
  @commit()
}

fn Model.reset(edit self, neighborhood: Neighborhood) -> Text {
  if not @neighborhoods.has(neighborhood) {
    return "refused: there's no neighborhood {neighborhood}"
  }

  _ = @latest.swap_remove(neighborhood.name)
  for name in MeterName.all {
    if @meters.get(name)?.neighborhood == neighborhood {
      @meters[name].usage = 0
      _ = @latest.swap_remove(name.name)
    }
  }

  @commit()
}

fn Model.close(edit self, neighborhood: Neighborhood, month: Month) -> Text {
  if not @neighborhoods.has(neighborhood) {
    return "refused: there's no neighborhood {neighborhood}"
  }

  if @find_closed(neighborhood, month) is not none {
    return "refused: {neighborhood} has already closed {month}"
  }

  var usages = Map<MeterName, Int>()
  for name, meter in @meters {
    if meter.neighborhood == neighborhood { usages[name] = meter.usage }
  }

  for record in usages.map((name, _) => "{name}") + ["{neighborhood}"] {
    if @latest.get(record) is some(top) { @latest["{neighborhood} {month} {record}"] = top }
  }

  @closed.push(Closed { neighborhood, month, usages })
  @reset(neighborhood)
}

fn Model.forget(edit self, neighborhood: Neighborhood, month: Month) -> Text {
  if not @neighborhoods.has(neighborhood) {
    return "refused: there's no neighborhood {neighborhood}"
  }

  at = @find_closed(neighborhood, month) else return "refused: {neighborhood} has no period {month}"
  _ = @closed.remove(at)
  @latest.retain((record, _) => not record.starts_with("{neighborhood} {month} "))
  @commit()
}

fn Model.set_limit(edit self, limit: Int) -> Text {
  @limit = limit
  for at in 0..@placeholders.size {
    while @is_postponed(at) and @depth(at) > limit {
      _ = @evaluate(@start_of_longest_chain(at), :done_for_limit)
    }
  }

  @commit()
}

fn Model.find_closed(self, neighborhood: Neighborhood, month: Month) -> Int? {
  @closed.find_where(each => each.neighborhood == neighborhood and each.month == month)
}

fn Model.commit(edit self) -> Text {
  @committed += 1
  "committed {@committed}"
}

fn Model.read_usage(edit self, name: MeterName) -> Text {
  meter = @meters.get(name) else return "refused: there's no meter {name}"
  "usage {name} {meter.usage} (evaluated {@evaluate_record(name.name)})"
}

fn Model.read_total(edit self, neighborhood: Neighborhood) -> Text {
  if not @neighborhoods.has(neighborhood) {
    return "refused: there's no neighborhood {neighborhood}"
  }

  total =
    @meters.values().filter(meter => meter.neighborhood == neighborhood).sum(meter => meter.usage)
  "total {neighborhood} {total} (evaluated {@evaluate_record(neighborhood.name)})"
}

fn Model.read_closed_usage(edit self, name: MeterName, month: Month) -> Text {
  if not @meters.has(name) { return "refused: there's no meter {name}" }
  parts = @closed.filter(each => each.month == month and each.usages.has(name))
  if parts.is_empty() { return "refused: {name} has no period {month}" }
  var evaluated = 0
  for each in parts {
    evaluated += @evaluate_record("{each.neighborhood} {month} {name}")
  }

  "usage {name} {month} {parts.sum(each => each.usages[name])} (evaluated {evaluated})"
}

fn Model.read_closed_total(edit self, neighborhood: Neighborhood, month: Month) -> Text {
  if not @neighborhoods.has(neighborhood) {
    return "refused: there's no neighborhood {neighborhood}"
  }

  at = @find_closed(neighborhood, month) else return "refused: {neighborhood} has no period {month}"
  total = @closed[at].usages.values().sum()
  evaluated = @evaluate_record("{neighborhood} {month} {neighborhood}")
  "total {neighborhood} {month} {total} (evaluated {evaluated})"
}

fn Model.read_bills(edit self, neighborhood: Neighborhood, month: Month) -> Text {
  var bills = ""
  if @find_closed(neighborhood, month) is some(at) {
    for name in MeterName.all {
      usage = @closed[at].usages.get(name) else continue
      evaluated = @evaluate_record("{neighborhood} {month} {name}")
      bills.add("bill {name} {month} {usage} (evaluated {evaluated})\n")
    }
  }

  bills + @read_closed_total(neighborhood, month)
}

fn Model.read_periods(self, neighborhood: Neighborhood) -> Text {
  if not @neighborhoods.has(neighborhood) {
    return "refused: there's no neighborhood {neighborhood}"
  }

  var answer = "periods {neighborhood}"
  for closed in @closed {
    if closed.neighborhood == neighborhood { answer.add(" {closed.month}") }
  }

  answer
}

fn Model.write(edit self, record: Str, input_records: [Str]) {
  inputs = input_records.filter_map(input => @latest.get(input))
  for input in inputs {
    if @depth(input) == @limit { _ = @evaluate(input, :done_for_limit) }
  }

  @latest[record] = @placeholders.size
  @placeholders.push(Placeholder { inputs })
}

fn Model.evaluate_record(edit self, record: Str) -> Int {
  @evaluate(@latest.get(record) else return 0, :done_for_read)
}

// Returns how many placeholders it evaluated.
fn Model.evaluate(edit self, at: Int, status: Status) -> Int {
  if @placeholders[at].status != :waiting { return 0 }
  @placeholders[at].status = status
  var count = 1
  for input in copy @placeholders[at].inputs { count += @evaluate(input, status) }
  count
}

fn Model.depth(self, at: Int) -> Int {
  if @placeholders[at].status != :waiting { return 0 }
  1 + (@placeholders[at].inputs.map(input => @depth(input)).max() else 0)
}

fn Model.start_of_longest_chain(self, top: Int) -> Int {
  if @depth(top) == 1 { return top }
  deepest = @placeholders[top].inputs.max_by(input => @depth(input)) else panic("it has an input")
  @start_of_longest_chain(deepest)
}

// Whether a read could still evaluate this placeholder.
fn Model.is_postponed(self, at: Int) -> Bool {
  @placeholders[at].status == :waiting and @latest.any((_, top) => @waits_for(top, at))
}

fn Model.waits_for(self, top: Int, at: Int) -> Bool {
  @placeholders[top].status == :waiting
    and (top == at or @placeholders[top].inputs.any(input => @waits_for(input, at)))
}

fn Model.count(self, status: Status) -> Int { @placeholders.count(each => each.status == status) }

fn Model.report(self) -> Text {
  var postponed = 0, longest = 0
  for at in 0..@placeholders.size {
    if @is_postponed(at) {
      (postponed, longest) = (postponed + 1, max(longest, @depth(at)))
    }
  }

  expect longest <= @limit
  """
    transactions: {@committed}
    placeholders: {@placeholders.size}
      done for reads: {@count(:done_for_read)}
      done for the depth limit: {@count(:done_for_limit)}
      postponed: {postponed}
      made unnecessary: {@count(:waiting) - postponed}
    longest chain: {longest}
    depth limit: {@limit}
    """
}
