part of search

spec fn is_in(slots: Int, slot: Int) -> Bool { 0 <= slot < max_slots and has_bit(slots, slot) }

// Every slot that would take this character is one of `slots`.
spec fn is_confined(needs: [Need], levels: [Int], character: Int, slots: Int) -> Bool {
  every slot, need in needs {
    if qualifies(need, levels, character) { is_in(slots, slot) }
  }
}

// Each slot that was tried since `before` has a member, who has nowhere untried to go.
spec fn are_stuck(needs: [Need], levels: [Int], members: [Size?], before: Int, tried: Int) -> Bool {
  every slot in 0..members.size {
    if is_in(tried, slot) and not is_in(before, slot) {
      members[slot] is some(member) and is_confined(needs, levels, member, tried)
    }
  }
}

spec fn seats_of(members: [Size?], character: Int) -> Int {
  members.count(member => member is some(seated) and seated == character)
}

proof fn seats_are_counted(members: [Size?]) {
  claim every character: Size { (seats_of(members, character) > 0) == members.has(character) }
  claim every member in members {
    if member is some(seated) { seats_of(members, seated) > 0 }
  }

  claim every character: Size {
    if seats_of(members, character) <= 1 { has_one_seat_at_most(members, character) }
  }

  if members.size > 0 { seats_are_counted(members[..members.size - 1]) }
}

spec fn untried(tried: Int, slots: Int) -> Int {
  range_list(0, slots).count(slot => not is_in(tried, slot))
}

proof fn fewer_are_untried(before: Int, after: Int, added: Size, slots: Size) {
  require every slot in 0..slots {
    if is_in(before, slot) { is_in(after, slot) }
  }

  require is_in(after, added), not is_in(before, added)
  claim untried(after, slots) + Int(added < slots) <= untried(before, slots)

  if slots > 0 { fewer_are_untried(before, after, added, slots - 1) }
}

// ## What holds once the first `offered` characters have been offered a slot

spec fn only_settled_are_priced(
  costs: [Cost],
  prices: [Price],
  settled: Int,
  offered: Int,
) -> Bool {
  every slot, price in prices {
    if is_in(settled, slot) {
      0 < offered <= costs.size and price <= costs[offered - 1]
    } else {
      price == above_any_team
    }
  }
}

spec fn are_seated_or_refused(
  costs: [Cost],
  needs: [Need],
  levels: [Int],
  members: [Size?],
  prices: [Price],
  offered: Int,
) -> Bool {
  every character in 0..costs.size {
    seats = seats_of(members, character)
    if character >= offered {
      seats == 0
    } else {
      seats == 1
        or (seats == 0 and is_offered_at_most(needs, levels, prices, character, costs[character]))
    }
  }
}
