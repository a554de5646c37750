part of teams

// None of the first `savings.size` characters saves more than its entry, in any slot.
spec fn are_best_savings(
  formation: Formation,
  levels: [Int],
  prices: [Price],
  savings: [Int],
) -> Bool {
  savings.size <= formation.costs.size
    and prices.size == formation.needs.size
    and every character in 0..savings.size {
      savings[character] >= 0 and every slot in 0..prices.size {
        if qualifies(formation.needs[slot], levels, character) {
          savings[character] >= prices[slot] - formation.costs[character]
        }
      }
    }
}

// By induction on the slots. The last member's saving is spent, since it fills no other slot.
proof fn no_team_beats_the_floor(costs: [Cost], prices: [Price], savings: [Int], members: [Size]) {
  require prices.size == members.size, savings.size == costs.size, nobody_twice(members)
  require every saving in savings { saving >= 0 }
  require every slot, member in members {
    member < costs.size and savings[member] >= prices[slot] - costs[member]
  }

  claim prices.sum() - savings.sum() <= cost_of(costs, members) <= members.size * catalog.max_cost

  if members.size > 0 {
    last = members.size - 1
    unspent = savings.with_item_at(members[last], 0)
    no_team_beats_the_floor(costs, prices[..last], unspent, members[..last])
  }
}
