part of teams

// Suppose that each slot cost its price. A character can save on that in at most one slot, so no
// team costs less than the prices, less all of the characters' best savings. That floor is the dual
// of the assignment problem, and a stable proposal reaches it.
proof fn no_team_beats_a_stable_one(
  costs: [Cost],
  fits: [SlotSet],
  members: [Size?],
  prices: [Int],
) {
  require is_stable(costs, fits, members, prices), members.size <= max_slots
  claim every other: List<Size> {
    if is_seating(fits, members.size, other) {
      bill(costs, members) <= cost_of(costs, other) < above_any_team
    }
  }

  savings = range_list(0, costs.size).map(character => saving_of(costs, members, prices, character))
  floor_reaches_the_bill(costs, prices, savings, members)
  prove every other: List<Size> {
    if is_seating(fits, members.size, other) {
      prices.sum() - savings.sum() <= cost_of(costs, other) < above_any_team
    }
  } by {
    no_team_beats_the_floor(costs, prices, savings, other)
  }
}

spec fn saving_of(costs: [Cost], members: [Size?], prices: [Int], character: Int) -> Int {
  slot = members.find_where(member => member is some(seated) and seated == character) else return 0
  (prices.get(slot) else 0) - (costs.get(character) else 0)
}

// By induction on the slots. The last member's saving is spent, since it fills no other slot.
proof fn no_team_beats_the_floor(costs: [Cost], prices: [Int], savings: [Int], members: [Size]) {
  require prices.size == members.size, savings.size == costs.size, nobody_twice(members)
  require every saving in savings { saving >= 0 }
  require every slot, member in members {
    member < costs.size and savings[member] >= prices[slot] - costs[member]
  }

  claim prices.sum() - savings.sum() <= cost_of(costs, members) <= members.size * catalog.max_cost

  if members.size > 0 {
    last = members.size - 1
    unspent = savings.with_item_at(members[last], 0)
    no_team_beats_the_floor(costs, prices[..last], unspent, members[..last])
  }
}

// An empty slot is charged more than any team costs.
spec fn charge(costs: [Cost], member: Size?) -> Int {
  if member is some(character) { costs.get(character) else 0 } else { above_any_team }
}

spec fn bill(costs: [Cost], members: [Size?]) -> Int {
  members.sum(member => charge(costs, member))
}

// Only the members save anything, and each saves the most in its own slot.
proof fn floor_reaches_the_bill(costs: [Cost], prices: [Int], savings: [Int], members: [Size?]) {
  require prices.size == members.size, savings.size == costs.size
  require every slot, member in members { charge(costs, member) <= prices[slot] }
  require every character, saving in savings {
    saving <= 0 or any slot, member in members {
      member == character and saving <= prices[slot] - costs[character]
    }
  }

  claim prices.sum() - savings.sum() >= bill(costs, members)

  if members.size > 0 {
    last = members.size - 1
    unspent = if members[last] is some(member) and member < savings.size {
      savings.with_item_at(member, 0)
    } else {
      savings
    }

    floor_reaches_the_bill(costs, prices[..last], unspent, members[..last])
  }
}

proof fn the_bill_is_the_cost(costs: [Cost], members: [Size?]) {
  claim bill(costs, members) >= if members.has(none) { above_any_team } else { 0 }
  claim if not members.has(none) {
    cost_of(costs, members.map(member => member else 0)) == bill(costs, members)
  }

  if members.size > 0 { the_bill_is_the_cost(costs, members[..members.size - 1]) }
}
