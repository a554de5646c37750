// Sets of the changes that a designer listed.
import ./combinations { max_changes }

// It has a bit for each position in the list.
pub type Subset = Int where 0 <= it < 1 << max_changes

fn includes(subset: Subset, position: Size) -> Bool {
  require position < max_changes

  (subset & (1 << position)) != 0
}

// The earliest comes first.
pub fn positions_in(subset: Subset, listed: Size) -> List<Size> {
  require listed <= max_changes

  var positions = List<Size>()
  for position in 0..listed {
    if includes(subset, position) { positions.push(position) }
  }

  positions
}
