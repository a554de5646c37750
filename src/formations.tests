// Random formations and collections, for the tests of the search.
import random { Rng }
import ./catalog { Cost, Level }
import ./teams { Formation, Need }

// Each pair is a lowest and a highest value. A character suits a slot one time in `suits_one_in`.
pub data Shape {
  characters: Size,
  highest_cost: Cost,
  slots: (Size, Size),
  suits_one_in: Int,
  min_level: (Level, Level),
  max_level: Level? = none,
  highest_level: Level = 8,
}

fn draw_between(edit rng: Rng, bounds: (Int, Int)) -> Int {
  (lowest, highest) = bounds
  if lowest == highest { lowest } else { lowest + rng.below(highest - lowest + 1) }
}

pub fn draw_need(edit rng: Rng, shape: Shape) -> Need {
  Need {
    suits: List.filled_by(shape.characters, _ => rng.below(shape.suits_one_in) == 0),
    min_level: draw_between(edit rng, shape.min_level),
    max_level: shape.max_level,
  }
}

// Returns a formation, and a player's level for each of its characters.
pub fn draw_formation(edit rng: Rng, shape: Shape) -> (Formation, List<Int>) {
  costs = List.filled_by(shape.characters, _ => Cost(rng.below(shape.highest_cost + 1))).sorted()
  needs = List.filled_by(draw_between(edit rng, shape.slots), _ => draw_need(edit rng, shape))
  levels = List.filled_by<Int>(shape.characters, _ => rng.below(shape.highest_level + 1))
  (Formation { costs, needs }, levels)
}
