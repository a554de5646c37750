part of teams

// For the first `savings.size` characters, this is the most that each saves in any slot, or else 0.
spec fn are_best_savings(
  formation: Formation,
  levels: [Int],
  prices: [Price],
  savings: [Int],
) -> Bool {
  savings.size <= formation.costs.size
    and prices.size == formation.needs.size
    and every character in 0..savings.size {
      is_reached = savings[character] == 0 or any slot in 0..prices.size {
        qualifies(formation.needs[slot], levels, character)
          and savings[character] == prices[slot] - formation.costs[character]
      }

      is_reached and savings[character] >= 0 and every slot in 0..prices.size {
        if qualifies(formation.needs[slot], levels, character) {
          savings[character] >= prices[slot] - formation.costs[character]
        }
      }
    }
}

// By induction on the slots. The last member's saving is spent, since it fills no other slot.
proof fn no_team_beats_the_floor(costs: [Cost], prices: [Price], savings: [Int], members: [Size]) {
  require prices.size == members.size, savings.size == costs.size, nobody_twice(members)
  require every saving in savings { saving >= 0 }
  require every slot, member in members {
    member < costs.size and savings[member] >= prices[slot] - costs[member]
  }

  claim prices.sum() - savings.sum() <= cost_of(costs, members) <= members.size * catalog.max_cost

  if members.size > 0 {
    last = members.size - 1
    unspent = savings.with_item_at(members[last], 0)
    no_team_beats_the_floor(costs, prices[..last], unspent, members[..last])
  }
}

// ## A stable proposal passes the check

// An empty slot is charged more than any team costs.
spec fn charge(costs: [Cost], member: Size?) -> Int {
  if member is some(character) { costs.get(character) else 0 } else { above_any_team }
}

spec fn bill(costs: [Cost], members: [Size?]) -> Int {
  members.sum(member => charge(costs, member))
}

// Only the members save anything, and each saves the most in its own slot.
proof fn floor_reaches_the_bill(costs: [Cost], prices: [Price], savings: [Int], members: [Size?]) {
  require prices.size == members.size, savings.size == costs.size
  require every slot, member in members { charge(costs, member) <= prices[slot] }
  require every character, saving in savings {
    saving <= 0 or any slot, member in members {
      member == character and saving <= prices[slot] - costs[character]
    }
  }

  claim prices.sum() - savings.sum() >= bill(costs, members)

  if members.size > 0 {
    last = members.size - 1
    unspent = if members[last] is some(member) and member < savings.size {
      savings.with_item_at(member, 0)
    } else {
      savings
    }

    floor_reaches_the_bill(costs, prices[..last], unspent, members[..last])
  }
}

proof fn low_bill_has_no_gaps(costs: [Cost], members: [Size?]) {
  require bill(costs, members) < above_any_team

  spec team = members.filter_map(member => member)
  claim team.size == members.size and every slot, member in team { members[slot] == member }
  claim cost_of(costs, team) == bill(costs, members)

  if members.size > 0 { low_bill_has_no_gaps(costs, members[..members.size - 1]) }
}
