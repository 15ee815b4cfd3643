// Sorts out which triangles belong together at the edges where solids and sheets touch.
//
// The other edges have already joined the triangles into pieces. A piece has loose ends at an edge
// if it needs other pieces to close it there.
part of edges

fn Survey.join_loose_ends(edit self) {
  // This has a forward blade lead into a solid, whichever way the mesh faces.
  if not @junctions.is_empty() and faces_inward(@surface) {
    for edit around in @junctions { around.blades.reverse() }
  }

  // All of these are found before any is joined, so that the order of the edges can't matter.
  var loose = @junctions.map(around => loose_ends(edit @pieces, around))
  loose.retain(ends => not ends.blades.is_empty())
  if loose.any(ends => ends.is_stacked()) { @close_back_to_back(edit loose) }
  @close_plain_edges(edit loose)
  for ends in loose {
    if ends.stacks().first_where(stack => stack.size > 2) is some(pile) {
      @piled.extend(pile.map(blade => blade.triangle))
      @pieces.join_all(ends.blades)
    } else {
      for wedge in ends.wedges() { @pieces.join_all(wedge) }
    }
  }
}

// Joins the pieces that close each other by lying back to back around their whole outline, as a
// sheet's sides do, or the faces where two solids meet. Takes them out of `loose`.
fn Survey.close_back_to_back(edit self, edit loose: [Fan]) {
  var trial = copy @pieces, unpaired = List<Blade>()
  for ends in loose {
    for stack in ends.stacks() {
      if fan.balance(stack) == 0 { trial.join_all(stack) } else { unpaired.extend(stack) }
    }
  }

  var open = open_pieces(edit trial, loose)

  // One side of a sheet may have an edge that the other lacks. Anything else that has closed with
  // unpaired blades is a loop of solids that lean on each other.
  doubtful =
    Set.of(unpaired.map(blade => trial.root(blade.triangle)).filter(root => not open.has(root)))
  if not doubtful.is_empty() {
    for part in trial.measure() {
      root = part.first_triangle
      if doubtful.has(root) and not part.is_sheet { open.add(root) }
    }
  }

  for edit ends in loose {
    ends.blades.retain(blade => {
      root = trial.root(blade.triangle)
      is_open = open.has(root)
      if not is_open { @pieces.join(root, blade.triangle) }
      is_open
    })
  }
}

// Joins the loose ends that have only each other, and drops the edges that no piece then needs.
// Going by its wedges, an edge would join solids that overlap all the way around it.
fn Survey.close_plain_edges(edit self, edit loose: List<Fan>) {
  for ends in loose {
    if ends.blades.size == 2 { @pieces.join_all(ends.blades) }
  }

  loose.retain(ends => ends.blades.size > 2)
  var open = open_pieces(edit @pieces, loose)
  if loose.all(ends => has_piece(edit @pieces, ends, open)) { return }

  // A hollow that's open along an edge is closed too, but it belongs to the solid around it.
  for hollow in find_inside_out(@pieces.measure()) { open.add(hollow.first_triangle) }

  loose.retain(ends => has_piece(edit @pieces, ends, open))
}

// Returns the roots of the pieces that still have loose ends.
fn open_pieces(edit pieces: Pieces, loose: [Fan]) -> Set<u32> {
  var roots = Set<u32>()
  for ends in loose {
    for blade in loose_ends(edit pieces, ends).blades { roots.add(pieces.root(blade.triangle)) }
  }

  roots
}

fn has_piece(edit pieces: Pieces, around: Fan, roots: Set<u32>) -> Bool {
  around.blades.any(blade => roots.has(pieces.root(blade.triangle)))
}

// Returns the first triangle at which three faces coincide in a solid part.
fn Survey.find_unsettled(edit self, measured: [Part]) -> u32? {
  if @junctions.is_empty() { return none }

  part_of = @pieces.solid_roots(measured)
  in_solids = @piled.filter(triangle => part_of[triangle] is not none)
  (in_solids + joints.find_covered(@surface, @junctions, part_of)).min()
}

// Keeps the blades whose surface isn't closed at this edge without the others. One that is closed
// only touches them, and may be a part of its own.
fn loose_ends(edit pieces: Pieces, around: Fan) -> Fan {
  var balances = Map<u32, Int>()
  for blade in around.blades {
    balances.get_or_insert(pieces.root(blade.triangle), 0) += blade.sign()
  }

  Fan {
    ..around,
    blades: around.blades.filter(blade => balances[pieces.root(blade.triangle)] != 0),
  }
}
