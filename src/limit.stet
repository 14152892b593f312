// Changes a graph's depth limit.
part of graph

// If a chain is longer than the new limit, its oldest placeholders are evaluated until it fits.
// Only lowering the limit visits the cells.
pub fn Graph.set_depth_limit(edit self, limit: DepthLimit) {
  claim @keeps_holds_of(old self)
  claim @depth_limit == limit and @values == old @values
  claim @worked_only_to_fit(limit, old self)

  if limit < @depth_limit and @cells.any((_, cell) => cell.depth_bound > limit) {
    @shorten_chains(limit)
  }

  @depth_limit = limit
}

fn Graph.shorten_chains(edit self, limit: DepthLimit) {
  claim @keeps_holds_of(old self)
  claim every id: Id { bound_at(@cells, id) <= limit }
  claim @worked_only_to_fit(limit, old self)

  ids = @ids_oldest_first()
  heights = @heights_of(ids)
  for at, id in ids {
    invariant @keeps_holds_of(old self) and @worked_only_to_fit(limit, old self)
    invariant every i in 0..at { @has_room_above(heights, ids[i], limit) }

    :placeholder(formula) = @cell(id).content else continue
    prove (old self).is_below_its_inputs(heights, id)
    prove @has_room_above(heights, formula.first(), limit)
    prove @has_room_above(heights, formula.last(), limit)
    if height_in(heights, id) > limit {
      @evaluate(id, :limit)
    } else {
      @cell(id).depth_bound = @depth_bound_of(formula)
    }
  }
}

// A placeholder's height is the length of the longest chain that begins with it. `ids` has every
// cell, oldest first. The result leaves out those that no placeholder uses.
fn Graph.heights_of(self, ids: [Id]) -> Map<Id, Size> {
  proved require every j in 0..ids.size {
    every i in 0..j { ids[i] < ids[j] }
  }

  claim every id: Id { height_in(result, id) >= 1 }
  claim every id: Id {
    @formula(id) is none or begins_chain(@cells, id, height_in(result, id))
  }

  claim every id in ids { @is_below_its_inputs(result, id) }

  var heights = Map<Id, Size>()
  for at, id in reverse ids {
    invariant every each: Id { height_in(heights, each) >= 1 }
    invariant every each: Id {
      @formula(each) is none or begins_chain(@cells, each, height_in(heights, each))
    }

    invariant every i in at..ids.size { @is_below_its_inputs(heights, ids[i]) }

    :placeholder(formula) = @cell(id).content else continue
    for input in formula.inputs() {
      heights[input] = max(height_in(heights, input), height_in(heights, id) + 1)
    }
  }

  heights
}

fn height_in(heights: Map<Id, Size>, id: Id) -> Size { heights.get(id) else 1 }

spec fn Graph.is_below_its_inputs(self, heights: Map<Id, Size>, id: Id) -> Bool {
  formula = @formula(id) else return true
  height_in(heights, formula.first()) > height_in(heights, id)
    and height_in(heights, formula.last()) > height_in(heights, id)
}

// Whether no chain through this placeholder can pass the limit, going by its bound and its height.
spec fn Graph.has_room_above(self, heights: Map<Id, Size>, id: Id, limit: Int) -> Bool {
  @formula(id) is none or bound_at(@cells, id) + height_in(heights, id) - 1 <= limit
}
