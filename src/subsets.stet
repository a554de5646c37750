// Sets of the changes that a designer listed.
import ./combinations { max_changes }

const all_changes = (1 << max_changes) - 1

// It has a bit for each position in the list.
pub type Subset = Int where 0 <= it <= all_changes

fn includes(subset: Subset, position: Size) -> Bool {
  require position < max_changes

  (subset & (1 << position)) != 0
}

// The earliest comes first.
pub fn positions_in(subset: Subset, listed: Size) -> List<Size> {
  require listed <= max_changes

  var positions = List<Size>()
  for position in 0..listed {
    if includes(subset, position) { positions.push(position) }
  }

  positions
}

// Whether each subset admits one player, as far as that's known.
pub type Answers = List<Bool?> where it.size == 1 << max_changes

// More changes never shut a player out. So a yes goes for every set that has this one's changes,
// and a no for every set that has only some of them.
pub fn record(edit answers: Answers, subset: Subset, is_admitted: Bool) {
  free = if is_admitted { ~subset & all_changes } else { subset }

  // This counts down through every choice of the free bits.
  var flipped = free
  loop {
    answers[subset ^ flipped] = is_admitted
    if flipped == 0 { return }
    flipped = (flipped - 1) & free
  }
}
