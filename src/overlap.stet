// Finds the parts that may overlap, which are those whose boxes share some volume.
//
// The search cuts space in two until few boxes are left. Boxes that run right through a cell would
// be in both halves, so they're searched apart, and never cut along that axis again. That keeps it
// quick among crossing rods and stacked plates, where a sweep or a tree of nested boxes is slow.
import sorted
import ./extent { Extent }
import ./geometry { Axis, Offset, Vertex }
import ./parts { Part }

part proofs/overlap

// The rule, for the part at `index`.
pub spec fn may_overlap(parts: [Part], index: Int) -> Bool {
  parts.get(index) is some(one) and not one.is_sheet and any j, other in parts {
    j != index and not other.is_sheet and extent.meet(one.extent, other.extent, extent.everywhere)
  }
}

pub fn find(parts: [Part]) -> List<Part> {
  // Each part that may overlap is listed once, in order, and no other is.
  claim result == range_list(0, parts.size).filter(i => may_overlap(parts, i)).map(i => parts[i])

  everyone = List.filled_by(parts.size, index => index)
  solids = everyone.filter(i => not parts[i].is_sheet)
  var search = Search {
    boxes: parts.map(part => part.extent),
    is_found: List.filled(parts.size, false),
  }

  search.look(solids, solids, extent.everywhere)
  proof {
    prove everyone == range_list(0, parts.size)
    prove every i in 0..parts.size { solids.has(i) == not parts[i].is_sheet }
    prove every i in 0..parts.size {
      if search.is_found[i] { may_overlap(parts, i) }
    }

    prove every i in 0..parts.size {
      if may_overlap(parts, i) { search.is_found[i] }
    }
  }

  everyone.filter(i => search.is_found[i]).map(i => parts[i])
}

// If even one cubic micrometer is in the boxes of two solid parts, it's told of.
pub proof fn shared_space_is_found(parts: [Part], i: Int, j: Int, cube: Vertex) {
  require 0 <= i < parts.size, 0 <= j < parts.size, i != j
  require not parts[i].is_sheet, parts[i].extent.holds_cube(cube)
  require not parts[j].is_sheet, parts[j].extent.holds_cube(cube)
  claim if find(parts) returns found { found.has(parts[i]) }

  prove may_overlap(parts, i)
  prove range_list(0, parts.size)[i] == i
}

type Search { boxes: List<Extent>, is_found: List<Bool> }

// It's quickest to compare this many boxes with each of the others.
const few = 32

// Finds each seeker that shares some of `cell` with a target. Both are indexes of boxes.
fn Search.look(edit self, all_seekers: [Int], all_targets: [Int], cell: Extent) {
  claim @follows(old self, all_seekers, all_targets)
  claim @has_covered(all_seekers, all_targets, cell)

  // One target is enough for a seeker, and there can be far more pairs than boxes.
  seekers = all_seekers.filter(i => not @is_found[i] and @boxes[i].shares_volume(cell))
  targets = all_targets.filter(i => @boxes[i].shares_volume(cell))
  if min(seekers.size, targets.size) > few and @best_axis(seekers, targets, cell) is some(axis) {
    @divide(seekers, targets, cell, axis)
  } else {
    // There are few, or no axis parts them, so that each seeker soon meets a target.
    @compare(seekers, targets)
  }
}

fn Search.divide(edit self, seekers: [Int], targets: [Int], cell: Extent, axis: Axis) {
  claim @follows(old self, seekers, targets) and @has_covered(seekers, targets, cell)

  (long_seekers, short_seekers) = @by_length(seekers, cell, axis)
  (long_targets, short_targets) = @by_length(targets, cell, axis)
  middle = @median_end(short_seekers + short_targets, cell, axis)
  [lower, upper] = cell.cut(axis, middle)
  @look(seekers, long_targets, cell)
  spec first = self
  @look(long_seekers, short_targets, cell)
  spec second = self
  @look(short_seekers, short_targets, lower)
  spec third = self
  @look(short_seekers, short_targets, upper)

  // Each pair is in one of the four searches, and none undoes what an earlier one found.
  proof {
    one_more_step(old self, old self, first, seekers, targets, seekers, long_targets)
    one_more_step(old self, first, second, seekers, targets, long_seekers, short_targets)
    one_more_step(old self, second, third, seekers, targets, short_seekers, short_targets)
    one_more_step(old self, third, self, seekers, targets, short_seekers, short_targets)
    stays_covered(first, self, seekers, long_targets, cell)
    stays_covered(second, self, long_seekers, short_targets, cell)
    stays_covered(third, self, short_seekers, short_targets, lower)
    halves_cover(self, short_seekers, short_targets, cell, axis, middle)
  }
}

fn Search.compare(edit self, seekers: [Int], targets: [Int]) {
  claim @follows(old self, seekers, targets) and @has_covered(seekers, targets, extent.everywhere)

  for i in seekers {
    if targets.any(j => i != j and @boxes[i].shares_volume(@boxes[j])) { @is_found[i] = true }
  }
}

// Returns the boxes that run right through the cell, and then the others.
fn Search.by_length(self, indexes: [Int], cell: Extent, axis: Axis) -> (List<Int>, List<Int>) {
  claim every i: Int { indexes.has(i) == (result.0.has(i) or result.1.has(i)) }

  (
    indexes.filter(i => @boxes[i].spans(cell, axis)),
    indexes.filter(i => not @boxes[i].spans(cell, axis)),
  )
}

// Returns the axis that parts the most pairs, of those along which a seeker and a target both end
// in the cell.
fn Search.best_axis(self, seekers: [Int], targets: [Int], cell: Extent) -> Axis? {
  (ones, others) = (@sample(seekers), @sample(targets))
  Axis.all
    .filter(axis => seekers.any(i => not @boxes[i].spans(cell, axis)))
    .filter(axis => targets.any(i => not @boxes[i].spans(cell, axis)))
    .max_by(axis => ones.sum(one => others.count(other => one.common(other).length(axis) <= 0)))
}

const sample_size = 16

// Samples only choose the axes, so a poor one costs time and changes no answer.
fn Search.sample(self, indexes: [Int]) -> List<Extent> {
  List.filled_by(sample_size, i => @boxes[indexes[i * indexes.size / sample_size]])
}

// Each of the boxes has to have an end inside the cell. The median of a sample won't do, since some
// order of the parts would put it near one side every time.
fn Search.median_end(self, indexes: [Int], cell: Extent, axis: Axis) -> Offset {
  var ends = List<Offset>()
  for i in indexes {
    for end in [@boxes[i].low.along(axis), @boxes[i].high.along(axis)] {
      if cell.low.along(axis) < end < cell.high.along(axis) { ends.push(end) }
    }
  }

  middle = ends.size / 2
  sorted.select_nth(edit ends, middle, (a, b) => a < b)
  ends[middle]
}
