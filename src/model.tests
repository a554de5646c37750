// A slow model of SPEC.md and NOTES.md, which calls none of the program's code, and small random
// games to try it on.
import random { Rng }
import time { Date }
import ./catalog { Character, Holding, Level, Tag, Tags }
import ./changes { Change, Loosening, Raise }
import ./combinations { Combination }
import ./goals { Goal }
import ./participation { Tenure }
import ./players { Player }
import ./rules { Rules, Slot }

// The day on which a scene starts.
pub const today = Date { year: 2027, month: 3, day: 1 }

pub data Person { days_played: Int, owned: List<Holding> }
pub data World { characters: List<Character>, rules: Rules, people: List<Person> }

pub fn Person.joined_on(self) -> Date { Date.from_day_number(today.day_number() - @days_played) }

fn Person.band(self) -> Int {
  [7, 30, 90, 365].count(first_day => @days_played >= first_day)
}

pub fn World.players(self) -> List<Player> {
  List.filled_by(@people.size, n => Player {
    id: "p{n}",
    joined_on: @people[n].joined_on(),
    characters: @people[n].owned.map(holding => Text(holding.character)),
    levels: @people[n].owned.map(holding => holding.level),
  })
}

pub fn fits(slot: Slot, character: Character, level: Int) -> Bool {
  (tags, choices) = (Set.of(character.tags), Set.of(slot.any_of))
  level >= slot.min_level
    and tags.has_all(Set.of(slot.all_of))
    and (choices.size == 0 or tags.has_any(choices))
}

pub fn World.character(self, id: Str) -> read Character {
  @characters.first_where(each => each.id == id) else panic("unknown id")
}

// Tries everyone on the bench in every slot.
fn World.cheapest(self, slots: [Slot], bench: [Holding]) -> Int? {
  slot = slots.first() else return 0
  var costs = List<Int>()
  for pick in bench {
    character = @character(pick.character)
    if not fits(slot, character, pick.level) { continue }
    rest = bench.filter(other => other.character != pick.character)
    if @cheapest(slots[1..], rest) is some(cost) { costs.push(character.cost + cost) }
  }

  costs.min()
}

pub fn World.lowest_cost(self, person: Person) -> Int? {
  held = person.owned + @rules.loans
  cap = @rules.max_level else return @cheapest(@rules.slots, held)

  // A loan is no second copy of a character that's owned above the cap.
  outgrown = person.owned.filter(own => own.level > cap).map(own => Text(own.character))
  @cheapest(
    @rules.slots,
    held.filter(pick => pick.level <= cap and not outgrown.has(pick.character)),
  )
}

pub fn World.after(self, change: Change) -> World {
  var changed = self
  match change {
    :lend(loan) => changed.rules.loans.push(loan)
    :loosen(loosening) => changed.rules.slots[loosening.slot] = loosening.to
    :raise_cost_limit(raise) => changed.rules.cost_limit = raise.to
  }

  changed
}

pub data Tally { eligible: Int = 0, over_cost_limit: Int = 0, missing_characters: Int = 0 }

// The newest players come first.
pub fn World.by_tenure(self) -> List<Tally> {
  var tallies = List.filled(5, Tally {})
  for person in @people {
    edit tally = tallies[person.band()]
    match @lowest_cost(person) {
      none => tally.missing_characters += 1
      some(cost) if cost > @rules.cost_limit => tally.over_cost_limit += 1
      some(_) => tally.eligible += 1
    }
  }

  tallies
}

pub fn World.count_eligible(self) -> Int { @by_tenure().sum(tally => tally.eligible) }

pub fn World.unknown_tags(self) -> List<Tag> {
  var named = Set<Tag>()
  for slot in @rules.slots {
    named.extend(slot.all_of)
    named.extend(slot.any_of)
  }

  for character in @characters { named.remove_all(Set.of(character.tags)) }
  named.keys().sorted()
}

// ## Plans

pub fn World.after_all(self, changes: [Change]) -> World {
  var changed = copy self
  for change in changes { changed = changed.after(change) }
  changed
}

pub fn World.shortfall(self, goals: [Goal]) -> Int {
  var missing = 0
  for goal in goals {
    counted =
      @people.filter(person => goal.tenure is none or goal.tenure == Tenure.all[person.band()])
    reached =
      counted.count(person => @lowest_cost(person) is some(cost) and cost <= @rules.cost_limit)
    var more = 0
    while (reached + more) * 100 < goal.percent * counted.size { more += 1 }
    missing += more
  }

  missing
}

pub fn World.allows_together(self, changes: [Change]) -> Bool {
  subjects = changes.map(change => match change {
    :lend(loan) => "character {loan.character}"
    :loosen(loosening) => "slot {loosening.slot}"
    :raise_cost_limit(_) => Text("cost limit")
  })

  lent = @after_all(changes).rules.loans.map(loan => Text(loan.character))
  Set.of(subjects).size == changes.size and Set.of(lent).size <= 100
}

// Every way to take `count` of the changes. Those that take an earlier one come first.
pub fn selections(listed: [Change], count: Int) -> List<List<Change>> {
  if count == 0 { return [[]] }
  first = listed.first() else return []
  with_first = selections(listed[1..], count - 1).map(rest => [first].list() + rest)
  with_first + selections(listed[1..], count)
}

pub fn World.best_plan(self, listed: [Change], goals: [Goal]) -> List<Change> {
  var best = List<Change>(), lowest = @shortfall(goals)
  for count in 1..=listed.size {
    for changes in selections(listed, count) {
      if not @allows_together(changes) { continue }
      missing = @after_all(changes).shortfall(goals)
      if missing < lowest { (best, lowest) = (changes, missing) }
    }
  }

  best
}

// ## Random games

const game_tags: List<Tag> = ["healer", "forest", "flier"]

fn draw_tags(edit rng: Rng, one_in: Int) -> Tags { game_tags.filter(_ => rng.below(one_in) == 0) }

fn draw_slot(edit rng: Rng) -> Slot {
  Slot {
    all_of: draw_tags(edit rng, 4),
    any_of: draw_tags(edit rng, 4),
    min_level: 1 + rng.below(3),
  }
}

fn draw_holdings(edit rng: Rng, characters: [Character], percent: Int) -> List<Holding> {
  var chosen = characters.filter(_ => rng.below(100) < percent)
  rng.shuffle(edit chosen)
  chosen.map(character => Holding { character: character.id, level: 1 + rng.below(4) })
}

fn draw_person(edit rng: Rng, characters: [Character]) -> Person {
  band_edges = [-1, 0, 6, 7, 29, 30, 89, 90, 364, 365, 20_000]
  Person {
    days_played: band_edges[rng.below(band_edges.size)],
    owned: draw_holdings(edit rng, characters, 70),
  }
}

// No slot asks for more, but some of what's owned and lent is above it.
fn draw_cap(edit rng: Rng, slots: [Slot]) -> Level {
  if slots.any(slot => slot.min_level == 3) { 3 } else { 2 + rng.below(2) }
}

pub fn draw_world(edit rng: Rng, is_capped: Bool, characters_below: Size = 10) -> World {
  characters = List.filled_by(rng.below(characters_below), n => {
    Character { id: "c{n}", cost: rng.below(6), tags: draw_tags(edit rng, 2) }
  })

  slots = List.filled_by(1 + rng.below(4), _ => draw_slot(edit rng))
  loans = draw_holdings(edit rng, characters, 10)
  max_level: Level? = if is_capped { draw_cap(edit rng, slots) } else { none }
  World {
    rules: Rules { cost_limit: rng.below(4 * slots.size), max_level, slots, loans },
    people: List.filled_by(6, _ => draw_person(edit rng, characters)),
    characters,
  }
}

// A loan of each character, and some loosenings and raises.
pub fn draw_changes(edit rng: Rng, world: World) -> List<Change> {
  var drawn = draw_holdings(edit rng, world.characters, 100).map(loan => Change.lend(loan))
  for slot, before in world.rules.slots {
    for _ in 0..4 {
      to = draw_slot(edit rng)
      if is_loosening(to, before) { drawn.push(:loosen(Loosening { slot, to })) }
    }
  }

  for _ in 0..2 {
    drawn.push(:raise_cost_limit(Raise { to: world.rules.cost_limit + rng.below(5) }))
  }

  drawn
}

// Up to ten changes in any order, often with alternatives among them.
pub fn draw_listed(edit rng: Rng, world: World) -> Combination {
  var drawn = draw_changes(edit rng, world) + draw_changes(edit rng, world)
  rng.shuffle(edit drawn)
  drawn.truncate(1 + rng.below(10))
  drawn
}

pub fn draw_goals(edit rng: Rng) -> List<Goal> {
  var groups = List<Tenure?>()
  for band in Tenure.all { groups.push(band) }
  groups.push(none)
  rng.shuffle(edit groups)
  groups.truncate(1 + rng.below(6))
  groups.map(tenure => Goal { tenure, percent: 1 + rng.below(100) })
}

// Every set of tags that a character or a slot of these games could have.
fn tag_lists() -> List<List<Tag>> {
  var lists: List<List<Tag>> = [[]]
  for tag in game_tags { lists.append(lists.map(tags => (copy tags) + [tag])) }
  lists
}

pub fn all_slots() -> List<Slot> {
  var slots = List<Slot>()
  for min_level in 1..=4 {
    for all_of in tag_lists() {
      for any_of in tag_lists() { slots.push(Slot { all_of, any_of, min_level }) }
    }
  }

  slots
}

// The new slot takes every character that the old one would, even at the old one's lowest level.
pub fn is_loosening(after: Slot, before: Slot) -> Bool {
  tag_lists().all(tags => {
    character = Character { id: "any", cost: 0, tags }
    not fits(before, character, before.min_level) or fits(after, character, before.min_level)
  })
}

// Tries every loan and every loosening that can be written with these games' tags and levels.
pub fn World.most_after_one_change(self) -> Int {
  var all = List<Change>()
  for level in 1..=4 {
    for each in @characters { all.push(:lend(Holding { character: each.id, level })) }
  }

  for to in all_slots() {
    for slot, before in @rules.slots {
      if is_loosening(to, before) { all.push(:loosen(Loosening { slot, to })) }
    }
  }

  all.map(change => @after(change).count_eligible()).max() else panic("any slot can be loosened")
}
