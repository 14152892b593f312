// The calculations that a transaction can leave for later.

// Names a cell of the graph. Ids count up from 0, so a formula's inputs have lower ids than it has.
pub type Id = Size

// A figure that a script gives: what a meter's register shows, or a corrected usage.
pub type Figure = Int where it >= 0

// A usage or a total. A transaction adds less than 2^63 to their sum, so no run of commits can
// overflow this, and the deferred part of a transaction has no way to fail.
pub type Amount = i128

pub type Formula =
  | advance(base: Id, from: Figure, to: Figure)  // base + (to - from)
  | add(total: Id, usage: Id)                    // total + usage
  | subtract(total: Id, usage: Id)               // total - usage
  | revise(total: Id, usage: Id, to: Figure)     // total + (to - usage)

// A formula's inputs, for claims. If it has only one, they're the same.
pub spec fn Formula.first(self) -> Id {
  match self {
    :advance(id, _, _) | :add(id, _) | :subtract(id, _) | :revise(id, _, _) => id
  }
}

pub spec fn Formula.last(self) -> Id {
  match self {
    :advance(id, _, _) | :add(_, id) | :subtract(_, id) | :revise(_, id, _) => id
  }
}

// What a formula comes to, given the values of its first and last inputs.
pub spec fn Formula.meaning(self, first: Int, last: Int) -> Int {
  match self {
    :advance(_, from, to) => first + to - from
    :add(_, _) => first + last
    :subtract(_, _) => first - last
    :revise(_, _, to) => first + to - last
  }
}

pub spec fn Formula.is_before(self, id: Int) -> Bool { @first() < id and @last() < id }

// How many of a formula's inputs are this cell.
pub spec fn Formula.mentions(self, id: Id) -> Int {
  (if @first() == id { 1 } else { 0 })
    + if @last() == id and self is not :advance(_, _, _) { 1 } else { 0 }
}

pub fn Formula.inputs(self) -> List<Id> {
  claim every id: Id { result.count_of(id) == @mentions(id) }
  claim 1 <= result.size <= 2
  claim result[0] == @first() and result[result.size - 1] == @last()

  match self {
    :advance(base, _, _) => [base]
    :add(total, usage) | :subtract(total, usage) | :revise(total, usage, _) => [total, usage]
  }
}

pub fn Formula.with_inputs(self, new_id: fn(Id) -> Id) -> Formula {
  match self {
    :advance(base, from, to) => :advance(new_id(base), from, to)
    :add(total, usage) => :add(new_id(total), new_id(usage))
    :subtract(total, usage) => :subtract(new_id(total), new_id(usage))
    :revise(total, usage, to) => :revise(new_id(total), new_id(usage), to)
  }
}

pub fn Formula.calculate(self, value_of: fn(Id) -> Amount) -> Amount {
  match self {
    :advance(base, from, to) => value_of(base) + (to - from)
    :add(total, usage) => value_of(total) + value_of(usage)
    :subtract(total, usage) => value_of(total) - value_of(usage)
    :revise(total, usage, to) => value_of(total) - value_of(usage) + to
  }
}
