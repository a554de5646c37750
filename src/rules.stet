// An event's team requirements, as designers write them.
import json { Json }
import ./catalog { Holding, Level, Tag, Tags }
import ./search { above_any_team, max_slots }

pub const max_loans = 100

// A character needs every tag in `all_of`, and one in `any_of` unless that's empty.
pub data Slot { all_of: Tags = [], any_of: Tags = [], min_level: Level = 1 }

pub fn Slot.suits(self, tags: [Tag]) -> Bool {
  claim result
    == ((every tag in @all_of { tags.has(tag) })
      and (@any_of.size == 0 or any tag in tags { @any_of.has(tag) }))

  @all_of.all(tag => tags.has(tag)) and (@any_of.is_empty() or @any_of.any(tag => tags.has(tag)))
}

pub type Slots = List<Slot> where 1 <= it.size <= max_slots
pub type CostLimit = Int where 0 <= it < above_any_team
pub type Loans = List<Holding> where it.size <= max_loans

// `max_level` is the cap. A character above it can't fill any slot.
pub data Rules { slots: Slots, cost_limit: CostLimit, max_level: Level? = none, loans: Loans = [] }
pub Rules is Json { is_saved = true }

pub fn Rules.is_lending(self, id: Str) -> Bool { @loans.any(loan => loan.character == id) }

// Lending a character again only raises its level.
pub fn Rules.has_room_to_lend(self, id: Str) -> Bool { @loans.size < max_loans or @is_lending(id) }
