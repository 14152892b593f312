// The cells that records point to. Each is a known value, or a placeholder whose formula names
// earlier cells. What a cell stands for never changes, so a write makes a new cell, and a
// placeholder gives the same value however late it's evaluated.
//
// Nothing here recurses, since a chain can be longer than the stack is deep.
import ./formula { Amount, Formula, Id }

type Content = known(Amount) | placeholder(Formula)

// `holders` counts the records and the placeholders that refer to the cell. Whoever adds a cell is
// its first holder.
type Cell { content: Content, holders: Size = 1 }

// What has become of the placeholders so far.
pub data Work {
  created: Size = 0,
  done_for_reads: Size = 0,
  unnecessary: Size = 0,  // dropped without being evaluated
}

pub type Graph { cells: Map<Id, Cell> = Map(), next_id: Id = 0, pub readonly work: Work = Work {} }

pub fn Graph.new() -> Graph { Graph {} }

// Adds a cell whose value is known.
pub fn Graph.store(edit self, value: Amount) -> Id { @add(Cell { content: :known(value) }) }

// Adds a placeholder.
pub fn Graph.defer(edit self, formula: Formula) -> Id {
  for input in formula.inputs() { @cell(input).holders += 1 }
  @work.created += 1
  @add(Cell { content: :placeholder(formula) })
}

fn Graph.add(edit self, take cell: Cell) -> Id {
  id = @next_id
  @next_id += 1
  @cells[id] = cell
  id
}

// Gives up a hold on a cell, because its record has been overwritten. A placeholder that loses its
// last holder can never be read, so it's dropped, and gives up its own holds.
pub fn Graph.release(edit self, id: Id) {
  var released: List<Id> = [id]
  while released.pop() is some(next) {
    if @drop_hold(next) is some(:placeholder(formula)) {
      @work.unnecessary += 1
      released.extend(formula.inputs())
    }
  }
}

// If that was the cell's last holder, removes the cell and returns what was in it.
fn Graph.drop_hold(edit self, id: Id) -> Content? {
  @cell(id).holders -= 1
  if @cell(id).holders > 0 { return none }
  @cells.swap_remove(id)?.content
}

// The number of placeholders that are still waiting.
pub fn Graph.postponed(self) -> Size { @cells.count((_, cell) => cell.content is :placeholder(_)) }

// Returns a cell's value, after evaluating the placeholders that it depends on.
pub fn Graph.read(edit self, id: Id) -> Amount {
  needed = @placeholders_behind(id)
  for each in needed { @evaluate(each) }
  @work.done_for_reads += needed.size
  @known_value(id)
}

// Lists the placeholders that a cell's value depends on, itself included, oldest first. So each
// comes after its inputs.
fn Graph.placeholders_behind(self, root: Id) -> List<Id> {
  var found = List<Id>(), to_visit = Heap<Id>()
  to_visit.push(root, is_newer)
  while to_visit.pop(is_newer) is some(id) {
    // The newest comes out first, so a cell that's reached by several paths comes out in a run.
    if found.last() == id { continue }
    :placeholder(formula) = @cell(id).content else continue
    found.push(id)
    for input in formula.inputs() { to_visit.push(input, is_newer) }
  }

  found.reverse()
  found
}

fn is_newer(a: Id, b: Id) -> Bool { a > b }

// Replaces a placeholder, whose inputs have to be known, with its value.
fn Graph.evaluate(edit self, id: Id) {
  :placeholder(formula) = @cell(id).content else panic("a placeholder is evaluated once")
  value = formula.calculate(input => @known_value(input))
  @cell(id).content = :known(value)
  for input in formula.inputs() { _ = @drop_hold(input) }
}

fn Graph.known_value(self, id: Id) -> Amount {
  :known(value) = @cell(id).content else panic("a cell is evaluated before its value is used")
  value
}

fn Graph.cell(self, id: Id) -> edit Cell {
  @cells.get(id) else panic("a cell is kept while anything refers to it")
}
