// A town is a grid of tiles. Streets run along its even rows and columns, and each block between
// them is one tile. Some stretches of street are built over, so a side street may open on only one
// side.
import ./geometry { Heading, Spot }

pub const width = 9
pub const height = 7

pub table Gender | article: Str {
  masculine      | "el"
  feminine       | "la"
}

pub table Building | spanish: Str | gender: Gender | english: Str {
  bakery           | "panadería"  | :feminine      | "bakery"
  bank             | "banco"      | :masculine     | "bank"
  cafe             | "café"       | :masculine     | "café"
  church           | "iglesia"    | :feminine      | "church"
  hotel            | "hotel"      | :masculine     | "hotel"
  market           | "mercado"    | :masculine     | "market"
  museum           | "museo"      | :masculine     | "museum"
  park             | "parque"     | :masculine     | "park"
  pharmacy         | "farmacia"   | :feminine      | "pharmacy"
  school           | "escuela"    | :feminine      | "school"
  station          | "estación"   | :feminine      | "station"
}

// A `light` is a street corner with a traffic light.
pub type Tile = street | light | building(Building) | houses | countryside

pub fn Tile.is_street(self) -> Bool { self is :street | :light }

pub type Town { rows: [[Tile; width]; height] }

// Returns a town with no streets yet.
pub fn Town.new() -> Town { Town { rows: [[Tile.houses; width]; height] } }

pub fn is_in_town(spot: Spot) -> Bool { 0 <= spot.x < width and 0 <= spot.y < height }

pub fn is_block(spot: Spot) -> Bool { spot.x % 2 == 1 and spot.y % 2 == 1 }

// A stretch runs from one corner to the next.
pub fn is_stretch(spot: Spot) -> Bool { spot.x % 2 != spot.y % 2 }

pub fn all_spots() -> List<Spot> {
  List.filled_by(width * height, index => Spot { x: index % width, y: index / width })
}

pub fn Town.at(self, spot: Spot) -> Tile {
  // No street leads out of town.
  claim if result.is_street() { 0 <= spot.x < width and 0 <= spot.y < height }

  if is_in_town(spot) { @rows[spot.y][spot.x] } else { :countryside }
}

pub fn Town.put(edit self, spot: Spot, tile: Tile) {
  require is_in_town(spot)

  claim every other: Spot {
    @at(other) == if other == spot { tile } else { (old self).at(other) }
  }

  @rows[spot.y][spot.x] = tile
}

pub fn Town.is_at_corner_of(self, spot: Spot, building: Building) -> Bool {
  Heading.all.any(
    heading => @at(spot.moved(heading).moved(heading.turned(:right))) == :building(building)
  )
}

pub fn Town.is_beside(self, spot: Spot, building: Building) -> Bool {
  // The spot shares an edge with that building, so its corners don't count.
  claim result == any y in 0..height {
    any x in 0..width {
      @rows[y][x] == :building(building) and (x - spot.x).abs() + (y - spot.y).abs() == 1
    }
  }

  Heading.all.any(heading => @at(spot.moved(heading)) == :building(building))
}
