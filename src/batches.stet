// What a batch of requests should answer and save. Only claims use this, and it mustn't call
// `Answer.is_change`, which it checks.
part of database

// The requests that were answered as commits, or as reads that evaluated something.
spec fn changes_in(batch: [Request], answers: [Answer]) -> [Request] {
  decreases answers.size

  last = answers.last() else return []
  earlier = changes_in(batch, answers[..answers.size - 1])
  request = batch.get(answers.size - 1) else return earlier
  if last is not :committed(_) and last.evaluated() == 0 { earlier } else { earlier + [request] }
}

spec fn transactions_in(changes: [Request]) -> [Transaction] {
  changes.flat_map(request => transaction_of(request))
}

spec fn transaction_of(request: Request) -> [Transaction] {
  if request is :commit(transaction) { [transaction] } else { [] }
}

spec fn evaluated_in(answers: [Answer]) -> Int { answers.sum(answer => answer.evaluated()) }

// Whether each answer is right for what the commits before it have made of `start`.
spec fn are_right(answers: [Answer], batch: [Request], start: Engine) -> Bool {
  every at in 0..answers.size {
    batch.get(at) is some(request)
      and is_right_after(
        answers[at],
        request,
        start,
        transactions_in(changes_in(batch, answers[..at])),
      )
  }
}

spec fn is_right_after(
  answer: Answer,
  request: Request,
  start: Engine,
  history: [Transaction],
) -> Bool {
  opaque

  any engine: Engine {
    engine.follows_all(start, history) and answer.is_right_for(request, engine)
  }
}

// Carries a history over one call of `requests.answer`.
proof fn history_goes_on(
  before: Engine,
  after: Engine,
  start: Engine,
  changes: [Request],
  request: Request,
) {
  require before.follows_all(start, transactions_in(changes))
  claim if after.has_records_of(before) { after.follows_all(start, transactions_in(changes)) }
  claim if request is :commit(transaction) {
    if after.is_next_after(before, transaction) {
      after.follows_all(start, transactions_in(changes + [request]))
    }
  } else {
    transactions_in(changes + [request]) == transactions_in(changes)
  }

  history = transactions_in(changes)
  if after.has_records_of(before) { same_records_same_history(before, after, start, history) }
  if request is :commit(transaction) and after.is_next_after(before, transaction) {
    history_grows(before, after, start, history, transaction)
  }
}
