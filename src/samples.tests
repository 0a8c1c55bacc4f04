// Towns for tests, which are small enough to check a route by eye.
import ./geometry { Heading, Pose, Spot }
import ./puzzle
import ./town { Tile, Town }
import ./visit { Line, Visit }

// The letters are the places' Spanish initials, and * is a traffic light.
const sample_map = [
  // 012345678
  ".........",  // 0
  ".B.C#H.P.",  // 1
  "..*...*..",  // 2
  ".I#M.C.F.",  // 3
  ".....#...",  // 4
  ".E.#.#.#.",  // 5
  ".........",  // 6
]

table tile_for(letter: u8) -> Tile {
  '.'  => :street
  '*'  => :light
  'B'  => :building(:bank)
  'C'  => :building(:cafe)
  'E'  => :building(:school)
  'F'  => :building(:pharmacy)
  'H'  => :building(:hotel)
  'I'  => :building(:church)
  'M'  => :building(:museum)
  'P'  => :building(:bakery)
  else => :houses
}

pub fn sample_town() -> Town {
  var sample = Town.new()
  for spot in town.all_spots() { sample.put(spot, tile_for(sample_map[spot.y][spot.x])) }
  sample
}

pub fn at(x: Int, y: Int, heading: Heading) -> Pose { Pose { spot: Spot { x, y }, heading } }

// README.md has this town's map. She starts at (1, 0), facing west.
pub fn in_town_3(lines: [Str]) -> Visit { in_town(3, lines) }

pub fn in_town(number: puzzle.TownNumber, lines: [Str]) -> Visit {
  puzzle.Puzzle { streets, start } = puzzle.generate(number)
  var visit = Visit.new(streets, start)
  for line in lines {
    visit.tell(line)
    visit.finish_walking()
  }

  visit
}

pub fn corrections_in(visit: Visit) -> List<Line> {
  visit.conversation.filter(line => line is :correction(_, _))
}

pub fn last_quote(visit: Visit) -> Text {
  some(:question(quote, _)) = visit.conversation.last() else panic("she didn't ask")
  quote
}
