// Searches a collection for its cheapest team.
//
// A character is a position in a catalog that is sorted by cost. A collection is a list with a
// level for each position, which is 0 if the player doesn't have that character.
//
// A character costs the same in any slot. So it's enough to offer them cheapest first, and to keep
// each one for whom the others can make room by changing slots.
import ./catalog { Cost, Level, max_cost }

pub const max_slots = 12
pub const above_any_team = max_slots * max_cost + 1

// What each character costs. The search would miss the cheapest team if they were out of order.
pub type Costs = List<Cost> where it.is_sorted()

// What one slot asks for. `suits` says of each character whether it has the right tags.
pub data Need { suits: List<Bool>, min_level: Level }

pub fn Need.accepts(self, character: Size, level: Int) -> Bool {
  require character < @suits.size

  level >= @min_level and @suits[character]
}

pub type Price = Int where 0 <= it <= above_any_team

pub data Proposal {
  // The character in each slot. As many slots as possible are filled.
  members: List<Size?>,
  // For each slot, the cost of the cheapest spare character who could cover for its member, or
  // `above_any_team` if nobody could. These are the evidence that no team was missed.
  prices: List<Price>,
}

pub fn propose(costs: Costs, needs: [Need], levels: [Int]) -> Proposal {
  require needs.size <= max_slots
  claim result.prices.size == needs.size

  var members = List.filled<Size?>(needs.size, none)
  var prices = List.filled<Price>(needs.size, above_any_team)

  // A bit for each slot that has turned somebody away, and so can never make room again.
  var settled = 0
  for character, level in levels {
    if level == 0 { continue }

    var tried = settled
    if seat(character, needs, levels, edit members, edit tried) { continue }
    for slot in 0..needs.size {
      if has_bit(tried & ~settled, slot) { prices[slot] = costs[character] }
    }

    settled = tried
    if settled == (1 << needs.size) - 1 { break }
  }

  Proposal { members, prices }
}

fn has_bit(slots: Int, slot: Size) -> Bool { (slots & (1 << slot)) != 0 }

// Puts a character in a slot that isn't in `tried`, and moves others along if it has to. If there's
// no way, it returns false and nobody has moved.
fn seat(
  character: Size,
  needs: [Need],
  levels: [Int],
  edit members: [Size?],
  edit tried: Int,
) -> Bool {
  for slot, need in needs {
    if has_bit(tried, slot) or not need.accepts(character, levels[character]) { continue }

    tried |= 1 << slot

    // allow(may-not-terminate): each call adds a slot to `tried`, and there are at most 12.
    if members[slot] is some(member) and not seat(member, needs, levels, edit members, edit tried) {
      continue
    }

    members[slot] = character
    return true
  }

  false
}
