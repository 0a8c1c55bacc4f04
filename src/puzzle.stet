// Lays out a town, and chooses where the visitor starts.
import random { Rng }
import ./geometry { Heading, Pose, Spot }
import ./routes
import ./town { Building, Town, is_block, is_stretch }

pub const town_count = 9999
pub type TownNumber = Int where 1 <= it <= town_count

const closed_stretches = 4
const traffic_lights = 2

// A start is better the more clauses it needs, up to this many.
const wanted_clauses = 3

pub data Puzzle { streets: Town, start: Pose }

// The same number always gives the same puzzle.
pub fn generate(number: TownNumber) -> Puzzle {
  var rng = random.new(number), streets = Town.new()
  lay_streets(edit streets, edit rng)
  add_buildings(edit streets, edit rng)
  crossings =
    town.all_spots().filter(spot => streets.at(spot).is_street() and exits(streets, spot).size >= 3)
  for spot in rng.sample(crossings, traffic_lights) { streets.put(spot, :light) }
  Puzzle { start: choose_start(streets, edit rng), streets }
}

fn exits(streets: Town, spot: Spot) -> List<Heading> {
  Heading.all.filter(heading => streets.at(spot.moved(heading)).is_street())
}

// The outer ring stays whole and no block loses more than one of its streets, so there's always a
// way around a closed stretch, and never a dead end.
fn lay_streets(edit streets: Town, edit rng: Rng) {
  for spot in town.all_spots() {
    if not is_block(spot) { streets.put(spot, :street) }
  }

  for _ in 0..closed_stretches {
    closable =
      town.all_spots().filter(spot => is_stretch(spot) and is_between_open_blocks(streets, spot))
    streets.put(
      rng.choice(closable) else panic("three closures leave two open blocks side by side"),
      :houses,
    )
  }
}

fn is_between_open_blocks(streets: Town, stretch: Spot) -> Bool {
  neighbors = Heading.all.map(heading => stretch.moved(heading))
  neighbors.count(spot => is_block(spot) and exits(streets, spot).size == 4) == 2
}

// There's a second café, so that a landmark can be ambiguous.
fn add_buildings(edit streets: Town, edit rng: Rng) {
  var buildings: List<Building> = [:cafe]
  buildings.extend(Building.all)
  rng.shuffle(edit buildings)
  for index, spot in town.all_spots().filter(is_block) {
    streets.put(spot, :building(buildings[index]))
  }
}

fn choose_start(streets: Town, edit rng: Rng) -> Pose {
  stretches = town.all_spots().filter(spot => is_stretch(spot) and streets.at(spot).is_street())
  var starts =
    stretches.flat_map(spot => exits(streets, spot).map(heading => Pose { spot, heading }))
  rng.shuffle(edit starts)
  for clause_count in reverse 2..=wanted_clauses {
    for start in starts {
      if routes.to_bakery(streets, start) is some(route) and route.size >= clause_count {
        return start
      }
    }
  }

  panic("some street faces away from the bakery")
}
