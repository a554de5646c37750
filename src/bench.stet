// Judges one player under many plans, with only the few characters that could matter to any.
//
// A team of four never needs a slot's fifth-cheapest candidate, since the other slots can only take
// three of the first four. So a player's bench is the cheapest few for each slot, however it may be
// loosened, and the characters that may be lent. Its size doesn't depend on the catalog's.
import ./catalog { Catalog, Level }
import ./changes { Change }
import ./eligibility { grant, judge, need_of }
import ./rules { Rules, Slot }
import ./search { Costs, Need }
import ./teams { Formation }

// All that a plan could ask for or lend, worked out against the catalog. `needs[i]` is for
// `slots[i]`.
pub data Scope {
  costs: Costs,
  slots: List<Slot>,
  needs: List<Need>,
  lendable: List<Size>,
  team_size: Size,
}

pub fn Scope.new(catalog: Catalog, rules: Rules, listed: [Change]) -> Scope {
  var slots: List<Slot> = copy rules.slots, lendable = List<Size>()
  for change in listed {
    match change {
      :loosen(loosening) => slots.push(loosening.to)
      :lend(loan) => lendable.push(catalog.position(loan.character))
      :raise_cost_limit(_) => {}
    }
  }

  Scope {
    costs: catalog.characters.map(character => character.cost),
    needs: slots.map(slot => need_of(catalog, slot)),
    slots,
    lendable,
    team_size: rules.slots.size,
  }
}

// The cheapest comes first.
fn Scope.shortlist(self, levels: [Int]) -> List<Size> {
  var held = List<Size>()
  for character, level in levels {
    if level > 0 { held.push(character) }
  }

  var chosen = @lendable
  for need in @needs {
    chosen.append(first_accepted(need, levels, held, @team_size))
  }

  chosen.sort()
  chosen.dedup()
  chosen
}

fn first_accepted(need: Need, levels: [Int], held: [Size], count: Size) -> List<Size> {
  var accepted = List<Size>()
  for character in held {
    if accepted.size == count { break }
    if need.accepts(character, levels[character]) { accepted.push(character) }
  }

  accepted
}

data Loan { character: Size, level: Level }

// One plan's rules. `needs` has each slot's position in the Scope, and `loans` only the plan's own.
pub data Terms { needs: List<Size>, loans: List<Loan>, cost_limit: Int }

// `applied` is the rules that the changes would give.
pub fn Terms.new(scope: Scope, catalog: Catalog, changes: [Change], applied: Rules) -> Terms {
  var loans = List<Loan>()
  for change in changes {
    :lend(loan) = change else continue
    loans.push(Loan { character: catalog.position(loan.character), level: loan.level })
  }

  needs: List<Size> =
    applied.slots.map(slot => scope.slots.find(slot) else panic("a plan's changes are listed"))
  Terms { needs, loans, cost_limit: applied.cost_limit }
}

// A Scope and a collection, with only the characters at these `positions` of the catalog.
pub data Bench { positions: List<Size>, costs: Costs, needs: List<Need>, levels: List<Int> }

pub fn Bench.new(scope: Scope, levels: [Int]) -> Bench {
  positions = scope.shortlist(levels)
  Bench {
    costs: positions.map(position => scope.costs[position]),
    needs: scope.needs.map(need => narrowed(need, positions)),
    levels: positions.map(position => levels[position]),
    positions,
  }
}

fn narrowed(need: Need, positions: [Size]) -> Need {
  Need { suits: positions.map(position => need.suits[position]), min_level: need.min_level }
}

pub fn Bench.can_enter(self, terms: Terms) -> Bool {
  var levels = @levels
  for loan in terms.loans {
    seat = @positions.find(loan.character) else panic("whoever may be lent is on the bench")
    grant(edit levels, seat, loan.level)
  }

  formation = Formation { costs: @costs, needs: terms.needs.map(need => @needs[need]) }
  judge(formation, terms.cost_limit, levels) is :eligible(_)
}
