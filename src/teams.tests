import random
import ./formations { Shape, draw_formation }

// Each slot is a row with an x for each character that suits it.
fn formation(costs: [Cost], slots: [Str]) -> Formation {
  needs = slots.map(row => Need {
    suits: row.bytes.map(mark => mark == 'x'),
    min_level: 1,
    max_level: none,
  })

  Formation { costs: copy costs, needs }
}

test "a character who qualifies for two slots fills only one" {
  two_slots = formation([1, 5], ["xx", "x."])
  expect two_slots.cheapest_team([1, 0]) is none
  expect two_slots.cheapest_team([1, 1]) == Team { members: [1, 0], cost: 6 }
}

test "members move along to make room for a cheaper character than the obvious one" {
  chain = formation([1, 1, 2, 9], ["x.x.", "xx..", ".x.x"])
  expect chain.cheapest_team([1, 1, 1, 1]) == Team { members: [2, 0, 1], cost: 4 }
}

// The game server shows these teams to players, so a change to the search mustn't reshuffle them.
test "of teams that cost the same, the same one is always chosen, in the same order" {
  expect formation([1, 1, 1, 1], ["xxxx"; 3]).cheapest_team([1; 4])?.members == [2, 1, 0]

  var rng = random.new(9), checksum = 0
  for _ in 0..5_000 {
    shape = Shape {
      characters: rng.below(40),
      suits_one_in: 1 + rng.below(4),
      highest_cost: 2,
      slots: (1, max_slots),
      min_level: (2, 2),
      max_level: 7,
    }

    (drawn, levels) = draw_formation(edit rng, shape)
    team = drawn.cheapest_team(levels) else continue
    for member in team.members { checksum = (checksum * 41 + member) % 1_000_000_007 }
  }

  expect checksum == 217_338_320
}

test "the dearest possible team is still a team" {
  largest = formation([1_000_000; 12], ["xxxxxxxxxxxx"; 12])
  expect largest.cheapest_team([1; 12])?.cost == 12_000_000
}

test "a legal team has no repeat, misfit or gap, and no character that isn't owned" {
  two_slots = formation([1, 2, 3], ["xxx", "x.x"])
  claim fills(two_slots.needs, [1, 1, 0], [1, 0])
  illegal: List<List<Size>> = [[0, 0], [0, 1], [0], [0, 2], [0, 3]]
  claim every members in illegal { not fills(two_slots.needs, [1, 1, 0], members) }
}

// Tries every character in every slot.
fn cheapest_by_trial(formation: Formation, levels: [Int], chosen: List<Int>) -> Int? {
  need = formation.needs.get(chosen.size) else return chosen.sum(member => formation.costs[member])
  var costs = List<Int>()
  for character, level in levels {
    if chosen.has(character) or not need.suits[character] or level < need.min_level { continue }
    if cheapest_by_trial(formation, levels, chosen + [character]) is some(cost) { costs.push(cost) }
  }

  costs.min()
}

test "the cheapest team costs what trying every team finds" {
  var rng = random.new(1), found = 0
  for _ in 0..20_000 {
    shape = Shape {
      characters: rng.below(9),
      suits_one_in: 2,
      highest_cost: 5,
      slots: (0, 5),
      min_level: (1, 2),
      highest_level: 4,
    }

    (drawn, levels) = draw_formation(edit rng, shape)
    team = drawn.cheapest_team(levels)
    expect team?.cost == cheapest_by_trial(drawn, levels, [])
    if team is not none { found += 1 }
  }

  expect 5_000 < found < 15_000  // Both answers were tried often.
}

// Keeps the lowest cost of filling each set of slots, and takes the characters one at a time. It's
// quick enough for twelve slots, and doesn't care what order the costs are in.
fn cheapest_by_subsets(formation: Formation, levels: [Int]) -> Int? {
  var lowest = List.filled<Int?>(1 << formation.needs.size, none)
  lowest[0] = 0
  for character, level in levels {
    for filled in reverse 0..lowest.size {
      cost = (lowest[filled] else continue) + formation.costs[character]
      for slot, need in formation.needs {
        with_slot = filled | (1 << slot)
        if with_slot == filled or not need.suits[character] or level < need.min_level { continue }
        lowest[with_slot] = min(cost, lowest[with_slot] else cost)
      }
    }
  }

  lowest[lowest.size - 1]
}

// Few characters suit each slot, so that a newcomer has to move a long chain of members along.
test "the cheapest team for six to twelve slots costs what a table of every subset finds" {
  var rng = random.new(4)
  for slots in 6..=max_slots {
    var found = 0
    for round in 0..200 {
      shape = Shape {
        characters: slots + rng.below(slots),
        suits_one_in: 2 + rng.below(4),
        highest_cost: if round % 2 == 0 { 3 } else { catalog.max_cost },
        slots: (slots, slots),
        min_level: (1, 2),
      }

      (drawn, levels) = draw_formation(edit rng, shape)
      team = drawn.cheapest_team(levels)
      expect team?.cost == cheapest_by_subsets(drawn, levels)
      if team is not none { found += 1 }
    }

    expect 40 < found < 160  // Both answers were tried often.
  }
}
