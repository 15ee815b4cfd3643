// The search finds what comparing every pair would.
part of overlap

// Whether two different boxes share some of `cell`.
spec fn is_pair(boxes: [Extent], i: Int, j: Int, cell: Extent) -> Bool {
  i != j and 0 <= i < boxes.size and 0 <= j < boxes.size and extent.meet(boxes[i], boxes[j], cell)
}

spec fn Search.has_found(self, i: Int) -> Bool { 0 <= i < @is_found.size and @is_found[i] }

// Whether each seeker that shares some of `cell` with a target has been found.
spec fn Search.has_covered(self, seekers: [Int], targets: [Int], cell: Extent) -> Bool {
  opaque

  every i in seekers {
    every j in targets {
      if is_pair(@boxes, i, j, cell) { @has_found(i) }
    }
  }
}

// Whether all that's changed is that seekers have been found, each of which meets a target.
spec fn Search.follows(self, before: Search, seekers: [Int], targets: [Int]) -> Bool {
  opaque

  claim if result { @boxes == before.boxes }
  claim if result {
    every i: Int {
      if before.has_found(i) { @has_found(i) }
    }
  }

  @boxes == before.boxes
    and @is_found.size == before.is_found.size
    and (every i in 0..@is_found.size {
      if before.is_found[i] { @is_found[i] }
    })
    and every i in 0..@is_found.size {
      if @is_found[i] and not before.is_found[i] {
        seekers.has(i) and any j in targets { is_pair(@boxes, i, j, extent.everywhere) }
      }
    }
}

// A search among some of the seekers and targets is a step of the search among all.
proof fn one_more_step(
  first: Search,
  second: Search,
  third: Search,
  seekers: [Int],
  targets: [Int],
  some_seekers: [Int],
  some_targets: [Int],
) {
  require second.follows(first, seekers, targets), third.follows(second, some_seekers, some_targets)
  require every i in some_seekers { seekers.has(i) }
  require every j in some_targets { targets.has(j) }
  claim third.follows(first, seekers, targets)
}

proof fn stays_covered(
  before: Search,
  after: Search,
  seekers: [Int],
  targets: [Int],
  cell: Extent,
) {
  require after.boxes == before.boxes,
    every i: Int {
      if before.has_found(i) { after.has_found(i) }
    }

  require before.has_covered(seekers, targets, cell)
  claim after.has_covered(seekers, targets, cell)
}

proof fn halves_cover(
  search: Search,
  seekers: [Int],
  targets: [Int],
  cell: Extent,
  axis: Axis,
  middle: Offset,
) {
  require search.has_covered(seekers, targets, cell.cut(axis, middle)[0])
  require search.has_covered(seekers, targets, cell.cut(axis, middle)[1])
  claim search.has_covered(seekers, targets, cell)
}
