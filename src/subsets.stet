// Sets of the changes that a designer listed.
import ./changes { Change }
import ./combinations { max_changes }

const all_changes = (1 << max_changes) - 1

// It has a bit for each position in the list.
pub type Subset = Int where 0 <= it <= all_changes

fn includes(subset: Subset, position: Size) -> Bool {
  require position < max_changes

  (subset & (1 << position)) != 0
}

// The changes whose bits are set, in the order in which they were listed.
pub spec fn picked(listed: [Change], subset: Subset) -> [Change] {
  claim result.size <= listed.size
  claim every change: Change {
    result.has(change)
      == any i, each in listed { each == change and i < max_changes and includes(subset, i) }
  }

  last = listed.last() else return []
  earlier = picked(listed[..listed.size - 1], subset)
  if listed.size <= max_changes and includes(subset, listed.size - 1) {
    earlier + [last]
  } else {
    earlier
  }
}

// Returns the subset's changes, and their positions in the list.
pub fn pick(listed: [Change], subset: Subset) -> (List<Change>, List<Size>) {
  require listed.size <= max_changes
  claim result.0 == picked(listed, subset) and result.1.size == result.0.size

  var changes = List<Change>(), positions = List<Size>()
  for position, change in listed {
    if not includes(subset, position) { continue }
    changes.push(change)
    positions.push(position)
  }

  (changes, positions)
}

pub spec fn is_within(smaller: Int, larger: Int) -> Bool { (smaller & ~larger) == 0 }

pub proof fn smaller_sets_pick_fewer(listed: [Change], smaller: Subset, larger: Subset) {
  require is_within(smaller, larger)
  claim every change in picked(listed, smaller) { picked(listed, larger).has(change) }
}

// Whether each subset admits one player, as far as that's known.
pub type Answers = List<Bool?> where it.size == 1 << max_changes

pub fn no_answers() -> Answers { List.filled<Bool?>(1 << max_changes, none) }

pub spec fn settles(subset: Int, is_admitted: Bool, other: Int) -> Bool {
  if is_admitted { is_within(subset, other) } else { is_within(other, subset) }
}

// More changes never shut a player out. So a yes goes for every set that has this one's changes,
// and a no for every set that has only some of them.
pub fn record(edit answers: Answers, subset: Subset, is_admitted: Bool) {
  claim terminates
  claim answers[subset] == is_admitted
  claim every other, answer in answers {
    answer == (old answers)[other]
      or (answer == is_admitted and settles(subset, is_admitted, other))
  }

  free = if is_admitted { ~subset & all_changes } else { subset }

  // This counts down through every choice of the free bits.
  var flipped = free
  loop {
    decreases flipped

    answers[subset ^ flipped] = is_admitted
    if flipped == 0 { return }
    flipped = (flipped - 1) & free
  }
}
