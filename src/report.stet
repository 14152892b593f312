// Reports the work that has been done, postponed and made unnecessary.
part of engine

pub data Report {
  committed: Size,
  work: Work,
  postponed: Size,
  longest_chain: Size,
  depth_limit: DepthLimit,
}

pub fn Engine.work(self) -> Work { @graph.work }

// This evaluates nothing, but visits every cell.
pub fn Engine.report(edit self) -> Report {
  claim @stands_for_the_same_as(old self) and @is_idle_since(old self)
  claim result.describes(old self) and result.longest_chain <= result.depth_limit

  // The report counts each placeholder once.
  claim result.work.created
    == result.work.done_for_reads
      + result.work.done_for_limit
      + result.postponed
      + result.work.unnecessary

  Report {
    committed: @committed,
    work: @graph.work,
    postponed: @graph.postponed(),
    longest_chain: @graph.longest_chain(),
    depth_limit: @graph.depth_limit,
  }
}
