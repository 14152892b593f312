// The cells that records point to. Each is a known value, or a placeholder whose formula names
// earlier cells. What a cell stands for never changes, so a write makes a new cell, and a
// placeholder gives the same value however late it's evaluated.
//
// Nothing here recurses, since a chain can be longer than the stack is deep.
import ./formula { Amount, Formula, Id }

type Content = known(Amount) | placeholder(Formula)

type Cell { content: Content }

pub type Graph { cells: Map<Id, Cell> = Map(), next_id: Id = 0 }

pub fn Graph.new() -> Graph { Graph {} }

// Adds a cell whose value is known.
pub fn Graph.store(edit self, value: Amount) -> Id { @add(Cell { content: :known(value) }) }

// Adds a placeholder.
pub fn Graph.defer(edit self, formula: Formula) -> Id {
  @add(Cell { content: :placeholder(formula) })
}

fn Graph.add(edit self, take cell: Cell) -> Id {
  id = @next_id
  @next_id += 1
  @cells[id] = cell
  id
}

// Returns a cell's value, after evaluating the placeholders that it depends on.
pub fn Graph.read(edit self, id: Id) -> Amount {
  for needed in @placeholders_behind(id) { @evaluate(needed) }
  @known_value(id)
}

// Lists the placeholders that a cell's value depends on, itself included, oldest first. So each
// comes after its inputs.
fn Graph.placeholders_behind(self, root: Id) -> List<Id> {
  var found = List<Id>(), to_visit = Heap<Id>()
  to_visit.push(root, is_newer)
  while to_visit.pop(is_newer) is some(id) {
    // The newest comes out first, so a cell that's reached by several paths comes out in a run.
    if found.last() == id { continue }
    :placeholder(formula) = @cell(id).content else continue
    found.push(id)
    for input in formula.inputs() { to_visit.push(input, is_newer) }
  }

  found.reverse()
  found
}

fn is_newer(a: Id, b: Id) -> Bool { a > b }

// Replaces a placeholder, whose inputs have to be known, with its value.
fn Graph.evaluate(edit self, id: Id) {
  :placeholder(formula) = @cell(id).content else panic("a placeholder is evaluated once")
  value = formula.calculate(input => @known_value(input))
  @cell(id).content = :known(value)
}

fn Graph.known_value(self, id: Id) -> Amount {
  :known(value) = @cell(id).content else panic("a cell is evaluated before its value is used")
  value
}

fn Graph.cell(self, id: Id) -> edit Cell {
  @cells.get(id) else panic("a cell is kept while anything refers to it")
}
