// Changes a graph's depth limit.
part of graph

// If a chain is longer than the new limit, its oldest placeholders are evaluated until it fits.
// Only lowering the limit visits the cells.
pub fn Graph.set_depth_limit(edit self, limit: DepthLimit) {
  if limit < @depth_limit and @cells.any((_, cell) => cell.depth_bound > limit) {
    @shorten_chains(limit)
  }

  @depth_limit = limit
}

fn Graph.shorten_chains(edit self, limit: DepthLimit) {
  ids = @ids_oldest_first()
  heights = @heights_of(ids)
  for id in ids {
    if @cell(id).content is :known(_) { continue }
    if height_in(heights, id) > limit { @evaluate(id, :limit) } else { @tighten_bounds([id]) }
  }
}

// A placeholder's height is the length of the longest chain that begins with it. `ids` has every
// cell, oldest first. The result leaves out those that no placeholder uses.
fn Graph.heights_of(self, ids: [Id]) -> Map<Id, Size> {
  var heights = Map<Id, Size>()
  for id in reverse ids {
    :placeholder(formula) = @cell(id).content else continue
    for input in formula.inputs() {
      heights[input] = max(height_in(heights, input), height_in(heights, id) + 1)
    }
  }

  heights
}

fn height_in(heights: Map<Id, Size>, id: Id) -> Size { heights.get(id) else 1 }
