// A town that's small enough to check a route by eye, and where she can stand in a town.
import ../../geometry { Heading, Pose, Spot }
import ../../town { Tile, Town }

// The letters are the buildings' Spanish initials, and * is a traffic light.
const sample_map = [
  // 012345678
  ".........",  // 0
  ".B.C#H.P.",  // 1
  "..*...*..",  // 2
  ".I#M.C.F.",  // 3
  ".....#...",  // 4
  ".E.#.#.#.",  // 5
  ".........",  // 6
]

table tile_for(letter: u8) -> Tile {
  '.'  => :street
  '*'  => :light
  'B'  => :building(:bank)
  'C'  => :building(:cafe)
  'E'  => :building(:school)
  'F'  => :building(:pharmacy)
  'H'  => :building(:hotel)
  'I'  => :building(:church)
  'M'  => :building(:museum)
  'P'  => :building(:bakery)
  else => :houses
}

pub fn sample_town() -> Town {
  var sample = Town.new()
  for spot in town.all_spots() { sample.put(spot, tile_for(sample_map[spot.y][spot.x])) }
  sample
}

pub fn at(x: Int, y: Int, heading: Heading) -> Pose { Pose { spot: Spot { x, y }, heading } }

// In town 3, a café, the park, the school and the pharmacy are then on her left. The other café,
// the station, the bakery and the museum are on her right.
pub const between_the_cafes = at(1, 2, :east)

// This includes the poses that face across a street.
pub fn all_poses(streets: Town) -> List<Pose> {
  town.all_spots()
    .filter(spot => streets.at(spot).is_street())
    .flat_map(spot => Heading.all.map(heading => Pose { spot, heading }))
}
