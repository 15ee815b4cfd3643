// Finds the parts that may overlap, which are those whose boxes share some volume.
import ./shells { Shell }

// Keeps the parts in their order.
pub fn find(parts: [Shell]) -> List<Shell> {
  solids = parts.filter(shell => shell.volume != 0)
  solids.filter(shell => solids.any(other => may_overlap(shell, other)))
}

fn may_overlap(a: Shell, b: Shell) -> Bool {
  a.first_triangle != b.first_triangle and a.extent.shares_volume(b.extent)
}
