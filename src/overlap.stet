// Finds the parts that may overlap, which are those whose boxes share some volume.
//
// The search cuts space in two until few boxes are left. Boxes that run right through a cell would
// be in both halves, so they're searched apart, and never cut along that axis again. That keeps it
// quick among crossing rods and stacked plates, where a sweep or a tree of nested boxes is slow.
import ./extent { Extent }
import ./mesh { Axis, Offset }
import ./shells { Shell }

// Keeps the parts in their order.
pub fn find(parts: [Shell]) -> List<Shell> {
  solids = parts.filter(shell => not shell.is_sheet)
  var search = Search {
    boxes: solids.map(shell => shell.extent),
    is_found: List.filled(solids.size, false),
  }

  everyone = List.filled_by(solids.size, index => index)
  search.look(everyone, everyone, extent.everywhere)

  var found = List<Shell>()
  for index, shell in solids {
    if search.is_found[index] { found.push(shell) }
  }

  found
}

type Search { boxes: List<Extent>, is_found: List<Bool> }

// It's quickest to compare this many boxes with each of the others.
const few = 32

// Finds each seeker that shares some of `cell` with a target. Both are indexes of boxes.
fn Search.look(edit self, all_seekers: [Int], all_targets: [Int], cell: Extent) {
  // One target is enough for a seeker, and there can be far more pairs than boxes.
  seekers = all_seekers.filter(i => not @is_found[i] and @boxes[i].shares_volume(cell))
  targets = all_targets.filter(i => @boxes[i].shares_volume(cell))
  if min(seekers.size, targets.size) <= few { return @compare(seekers, targets) }

  // If no axis can part them, each seeker meets the first target that isn't itself.
  axis = @best_axis(seekers, targets, cell) else return @compare(seekers, targets)
  (long_seekers, short_seekers) = @by_length(seekers, cell, axis)
  (long_targets, short_targets) = @by_length(targets, cell, axis)
  if not long_targets.is_empty() { @look(seekers, long_targets, cell) }
  if not long_seekers.is_empty() { @look(long_seekers, short_targets, cell) }

  middle = median_end(@sample(short_seekers) + @sample(short_targets), cell, axis)
  for half in cell.cut(axis, middle) { @look(short_seekers, short_targets, half) }
}

fn Search.compare(edit self, seekers: [Int], targets: [Int]) {
  for i in seekers {
    if targets.any(j => i != j and @boxes[i].shares_volume(@boxes[j])) { @is_found[i] = true }
  }
}

// Returns the boxes that run right through the cell, and then the others.
fn Search.by_length(self, indexes: [Int], cell: Extent, axis: Axis) -> (List<Int>, List<Int>) {
  (
    indexes.filter(i => @boxes[i].spans(cell, axis)),
    indexes.filter(i => not @boxes[i].spans(cell, axis)),
  )
}

// Returns the axis that parts the most pairs, of those along which a seeker and a target both end
// in the cell.
fn Search.best_axis(self, seekers: [Int], targets: [Int], cell: Extent) -> Axis? {
  (ones, others) = (@sample(seekers), @sample(targets))
  Axis.all
    .filter(axis => seekers.any(i => not @boxes[i].spans(cell, axis)))
    .filter(axis => targets.any(i => not @boxes[i].spans(cell, axis)))
    .max_by(axis => ones.sum(one => others.count(other => one.common(other).length(axis) <= 0)))
}

const sample_size = 16

// Samples only choose the cuts, so a poor one costs time and changes no answer.
fn Search.sample(self, indexes: [Int]) -> List<Extent> {
  List.filled_by(sample_size, i => @boxes[indexes[i * indexes.size / sample_size]])
}

// Each of the boxes has to have an end inside the cell.
fn median_end(boxes: [Extent], cell: Extent, axis: Axis) -> Offset {
  var ends = boxes.map(box => box.low.along(axis)) + boxes.map(box => box.high.along(axis))
  ends.retain(end => cell.low.along(axis) < end < cell.high.along(axis))
  ends.sort()
  ends[ends.size / 2]
}
