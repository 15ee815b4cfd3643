// Sorts out which triangles belong together at the edges where solids and sheets touch.
//
// The other edges have already joined the triangles into pieces. A piece has loose ends at an edge
// if it needs other pieces to close it there. division.stet explains the other terms.
import ./fan { Blade, Fan }
import ./mesh { Mesh }
import ./parts { Facing }
import ./pieces { Pieces }

pub type Pairing = settled | junction

// Joins the blades of a sorted fan that belong together whatever the other edges show.
pub fn pair_off(edit pieces: Pieces, surface: Mesh, around: Fan) -> Pairing {
  rest = pair_off_sheets(edit pieces, surface, around.blades)
  if rest.size == 2 { pieces.join_all(rest) }
  if rest.size > 2 or (rest.size == 2 and around.is_stacked()) { :junction } else { :settled }
}

// A triangle and its reverse are a closed sheet, which mustn't make one part of those that it
// touches. This joins each such pair, and returns the blades that are left. An edge's blades are in
// the order of their triangles, so all three edges choose the same pairs.
fn pair_off_sheets(edit pieces: Pieces, surface: Mesh, blades: [Blade]) -> List<Blade> {
  var unpaired = List<Blade>()
  for blade in blades.sorted_by(blade => (blade.stack, sorted_corners(surface, blade))) {
    if unpaired.last() is some(twin)
        and twin.is_forward != blade.is_forward
        and sorted_corners(surface, twin) == sorted_corners(surface, blade) {
      pieces.join(twin.triangle, blade.triangle)
      _ = unpaired.pop()
    } else {
      unpaired.push(blade)
    }
  }

  unpaired
}

fn sorted_corners(surface: Mesh, blade: Blade) -> (u32, u32, u32) {
  [a, b, c] = surface.triangles[blade.triangle]
  (low, high) = (min(a, b), max(a, b))
  (min(low, c), c.clamp(low, high), max(high, c))
}

// In each of these fans, a forward blade leads into a solid, whichever way the mesh faces.
pub type Junctions { pub readonly fans: List<Fan>, facing: Facing }

// Takes the sorted fans of all the mesh's junctions.
pub fn Junctions.new(take fans: List<Fan>, facing: Facing) -> Junctions {
  if facing is :inward {
    for edit around in fans { around.blades.reverse() }
  }

  Junctions { fans, facing }
}

// Joins the pieces until each is closed. Returns the triangles that lie three deep, where no two of
// them close each other.
pub fn Junctions.join_loose_ends(self, edit pieces: Pieces) -> List<u32> {
  // All of these are found before any is joined, so that the order of the edges can't matter.
  var loose = @fans.map(around => loose_ends(edit pieces, around))
  loose.retain(ends => not ends.blades.is_empty())
  if loose.any(ends => ends.is_stacked()) { close_back_to_back(edit pieces, edit loose) }
  close_plain_edges(edit pieces, edit loose, @facing)

  var piled = List<u32>()
  for ends in loose {
    if ends.stacks().first_where(stack => stack.size > 2) is some(pile) {
      piled.extend(pile.map(blade => blade.triangle))
      pieces.join_all(ends.blades)
    } else {
      for wedge in ends.wedges() { pieces.join_all(wedge) }
    }
  }

  piled
}

// Joins the pieces that close each other by lying back to back around their whole outline, as a
// sheet's sides do, or the faces where two solids meet. Takes them out of `loose`.
fn close_back_to_back(edit pieces: Pieces, edit loose: [Fan]) {
  var trial = copy pieces, unpaired = List<Blade>()
  for ends in loose {
    for stack in ends.stacks() {
      if fan.balance(stack) == 0 { trial.join_all(stack) } else { unpaired.extend(stack) }
    }
  }

  var open = open_pieces(edit trial, loose)

  // One side of a sheet may have an edge that the other lacks. Anything else that has closed with
  // unpaired blades is a loop of solids that lean on each other.
  doubtful =
    Set.of(unpaired.map(blade => trial.root(blade.triangle)).filter(root => not open.has(root)))
  if not doubtful.is_empty() {
    for piece in trial.measure() {
      root = piece.first_triangle
      if doubtful.has(root) and not piece.is_sheet { open.add(root) }
    }
  }

  for edit ends in loose {
    ends.blades.retain(blade => {
      root = trial.root(blade.triangle)
      is_open = open.has(root)
      if not is_open { pieces.join(root, blade.triangle) }
      is_open
    })
  }
}

// Joins the loose ends that have only each other, and drops the edges that no piece then needs.
// Going by its wedges, an edge would join solids that overlap all the way around it.
fn close_plain_edges(edit pieces: Pieces, edit loose: List<Fan>, facing: Facing) {
  for ends in loose {
    if ends.blades.size == 2 { pieces.join_all(ends.blades) }
  }

  loose.retain(ends => ends.blades.size > 2)
  var open = open_pieces(edit pieces, loose)
  if loose.all(ends => has_piece(edit pieces, ends, open)) { return }

  // A hollow that's open along an edge is closed too, but it belongs to the solid around it.
  for piece in pieces.measure() {
    if piece.is_inside_out(facing) { open.add(piece.first_triangle) }
  }

  loose.retain(ends => has_piece(edit pieces, ends, open))
}

// Returns the roots of the pieces that still have loose ends.
fn open_pieces(edit pieces: Pieces, loose: [Fan]) -> Set<u32> {
  var roots = Set<u32>()
  for ends in loose {
    for blade in loose_ends(edit pieces, ends).blades { roots.add(pieces.root(blade.triangle)) }
  }

  roots
}

fn has_piece(edit pieces: Pieces, around: Fan, roots: Set<u32>) -> Bool {
  around.blades.any(blade => roots.has(pieces.root(blade.triangle)))
}

// Keeps the blades whose surface isn't closed at this edge without the others. One that is closed
// only touches them, and may be a part of its own.
fn loose_ends(edit pieces: Pieces, around: Fan) -> Fan {
  var balances = Map<u32, Int>()
  for blade in around.blades {
    balances.get_or_insert(pieces.root(blade.triangle), 0) += blade.sign()
  }

  Fan {
    ..around,
    blades: around.blades.filter(blade => balances[pieces.root(blade.triangle)] != 0),
  }
}
