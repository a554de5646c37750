// Compares a survey with a slow model of SPEC.md, which calls none of the program's code.
import random { Rng }
import ./catalog { Character, Holding, Tags }
import ./changes { Loosening, is_as_loose }
import ./rules { Slot }
import ./suggestions

data World { characters: List<Character>, rules: Rules, collections: List<List<Holding>> }

fn fits(slot: Slot, character: Character, level: Int) -> Bool {
  (tags, choices) = (Set.of(character.tags), Set.of(slot.any_of))
  level >= slot.min_level
    and tags.has_all(Set.of(slot.all_of))
    and (choices.size == 0 or tags.has_any(choices))
}

fn World.can_field(self, slots: [Slot], budget: Int, bench: [Holding]) -> Bool {
  slot = slots.first() else return budget >= 0
  bench.any(pick => {
    character = @characters.first_where(each => each.id == pick.character) else panic("unknown id")
    rest = bench.filter(other => other.character != pick.character)
    fits(slot, character, pick.level) and @can_field(slots[1..], budget - character.cost, rest)
  })
}

fn World.count_eligible(self, change: Change?) -> Int {
  var slots: List<Slot> = copy @rules.slots, loans: List<Holding> = copy @rules.loans
  match change {
    none => {}
    some(:lend(loan)) => loans.push(loan)
    some(:loosen(loosening)) => slots[loosening.slot] = loosening.to
  }

  @collections.count(owned => @can_field(slots, @rules.cost_limit, owned + loans))
}

fn draw_tags(edit rng: Rng, one_in: Int) -> Tags {
  tags: Tags = ["healer", "forest", "flier"]
  tags.filter(_ => rng.below(one_in) == 0)
}

fn draw_slot(edit rng: Rng) -> Slot {
  Slot {
    all_of: draw_tags(edit rng, 4),
    any_of: draw_tags(edit rng, 4),
    min_level: 1 + rng.below(3),
  }
}

fn draw_holdings(edit rng: Rng, characters: [Character], percent: Int) -> List<Holding> {
  chosen = characters.filter(_ => rng.below(100) < percent)
  chosen.map(character => Holding { character: character.id, level: 1 + rng.below(4) })
}

fn draw_world(edit rng: Rng) -> World {
  characters = List.filled_by(rng.below(10), n => {
    Character { id: "c{n}", cost: rng.below(6), tags: draw_tags(edit rng, 2) }
  })

  slots = List.filled_by(1 + rng.below(4), _ => draw_slot(edit rng))
  loans = draw_holdings(edit rng, characters, 10)
  World {
    rules: Rules { cost_limit: rng.below(4 * slots.size), slots, loans },
    collections: List.filled_by(6, _ => draw_holdings(edit rng, characters, 70)),
    characters,
  }
}

fn World.survey(self, rules: Rules, changes: [Change]) -> Survey {
  today = Date { year: 2027, month: 3, day: 1 }
  var survey = Survey(Catalog(@characters), rules, changes, today)
  for n, owned in @collections {
    characters = owned.map(holding => Text(holding.character))
    levels = owned.map(holding => holding.level)
    survey.add(Player { id: "p{n}", joined_on: today, characters, levels })
  }

  survey
}

test "each change admits as many as the model says, both when it's tried and once it's applied" {
  var rng = random.new(2), useful = 0
  for _ in 0..1_500 {
    world = draw_world(edit rng)
    var tried = draw_holdings(edit rng, world.characters, 100).map(loan => Change.lend(loan))
    for slot, before in world.rules.slots {
      for _ in 0..4 {
        to = draw_slot(edit rng)
        if is_as_loose(to, before) { tried.push(:loosen(Loosening { slot, to })) }
      }
    }

    survey = world.survey(world.rules, tried)
    baseline = survey.participation.total.eligible
    expect baseline == world.count_eligible(none)
    for gain in survey.gains {
      applied = world.survey(gain.change.applied_to(world.rules), []).participation.total.eligible
      expect applied == world.count_eligible(gain.change) and applied >= baseline
      expect applied == baseline + gain.total()
      if applied > baseline { useful += 1 }
    }
  }

  expect useful > 1_000
}

test "no loan at any level beats the first suggestion" {
  var rng = random.new(3)
  for _ in 0..500 {
    world = draw_world(edit rng)
    tried = suggestions.candidates(Catalog(world.characters), world.rules)
    ranking = world.survey(world.rules, tried).ranking()
    best = world.count_eligible(ranking.first()?.change)
    for change in tried { expect world.count_eligible(change) <= best }
    for character in world.characters {
      for level in 1..=4 {
        expect world.count_eligible(:lend(Holding { character: character.id, level })) <= best
      }
    }
  }
}
