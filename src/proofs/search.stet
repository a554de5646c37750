part of search

// Every slot that would take this character is one of `slots`.
spec fn is_confined(fits: [SlotSet], team_size: Int, character: Int, slots: SlotSet) -> Bool {
  every slot in 0..team_size {
    if can_fill(fits, character, slot) { slots.has(slot) }
  }
}

// Each slot that was tried since `before` has a member, who has nowhere untried to go.
spec fn are_stuck(fits: [SlotSet], members: [Size?], before: SlotSet, tried: SlotSet) -> Bool {
  every slot in 0..members.size {
    if tried.has(slot) and not before.has(slot) {
      members[slot] is some(member) and is_confined(fits, members.size, member, tried)
    }
  }
}

spec fn vacancies_of(members: [Size?]) -> Int { members.count(member => member is none) }

spec fn seats_of(members: [Size?], character: Int) -> Int {
  members.count(member => member is some(seated) and seated == character)
}

proof fn seats_are_counted(members: [Size?]) {
  claim every character: Size { (seats_of(members, character) > 0) == members.has(character) }
  claim every member in members {
    if member is some(seated) { seats_of(members, seated) > 0 }
  }

  claim every character: Size {
    if seats_of(members, character) <= 1 { has_one_seat_at_most(members, character) }
  }

  if members.size > 0 { seats_are_counted(members[..members.size - 1]) }
}

spec fn untried(tried: SlotSet, slots: Int) -> Int {
  range_list(0, slots).count(slot => not tried.has(slot))
}

proof fn fewer_are_untried(before: SlotSet, after: SlotSet, added: Size, slots: Size) {
  require every slot in 0..slots {
    if before.has(slot) { after.has(slot) }
  }

  require after.has(added), not before.has(added)
  claim untried(after, slots) + Int(added < slots) <= untried(before, slots)

  if slots > 0 { fewer_are_untried(before, after, added, slots - 1) }
}

// ## What holds once the first `offered` characters have been offered a slot

spec fn only_settled_are_priced(
  costs: [Cost],
  prices: [Int],
  settled: SlotSet,
  offered: Int,
) -> Bool {
  every slot, price in prices {
    if settled.has(slot) {
      0 < offered <= costs.size and price <= costs[offered - 1]
    } else {
      price == above_any_team
    }
  }
}

spec fn are_seated_or_refused(
  costs: [Cost],
  fits: [SlotSet],
  members: [Size?],
  prices: [Int],
  offered: Int,
) -> Bool {
  every character in 0..costs.size {
    seats = seats_of(members, character)
    if character >= offered {
      seats == 0
    } else {
      seats == 1 or (seats == 0 and is_offered_at_most(fits, prices, character, costs[character]))
    }
  }
}

// The slots that have just turned a character away pay what it costs.
spec fn repriced(prices: [Int], settled: SlotSet, tried: SlotSet, cost: Int) -> [Int] {
  range_list(0, prices.size).map(slot => {
    if tried.has(slot) and not settled.has(slot) { cost } else { prices.get(slot) else 0 }
  })
}

// Once the team is full, no slot need pay more than the next character costs.
proof fn a_full_team_is_stable(
  costs: Costs,
  fits: [SlotSet],
  members: [Size?],
  prices: [Int],
  offered: Size,
  lowered: [Int],
) {
  require offered < costs.size, vacancies_of(members) == 0
  require members_are_content(costs, fits, members, prices)
  require are_seated_or_refused(costs, fits, members, prices, offered)
  require lowered == prices.map(price => min(price, costs[offered]))
  claim is_stable(costs, fits, members, lowered)

  prove every later in 0..costs.size {
    every earlier in 0..later { costs[earlier] <= costs[later] }
  }
}
