// What the tests of spreads and routes share. The others only need helpers.tests.

import gluedgrids { Route, Shape, Surface }
import random

// Most costs are small and alike, so that there are many ties.
pub type Terrain = flat | maze | hills | cliffs

pub fn Terrain.costs(self, shape: Shape, seed: u32) -> Surface<Int?> {
  most = Int.max_value()
  choices: List<Int?> = match self {
    :flat => [1]
    :maze => [1, 1, 1, none]
    :hills => [1, 1, 2, 2, 3, 7, none]
    :cliffs => [1, 1, 2, most / 2, most - 1, most, none]
  }

  var rng = random.new(seed)
  Surface<Int?>.filled_by(shape, _ => choices[rng.below(choices.size)])
}

pub type SmallBudget = Int where 0 <= it <= 12

// A route's moves and total, such as "RFF at 2".
pub fn told(found: Route?) -> Text {
  route = found else return "no route"
  letters = route.moves.map(move => move.name[..1].upper_ascii())
  "{letters.join("")} at {route.total}"
}
