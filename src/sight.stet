// What the visitor sees down her street, and how she counts it. A view has no compass in it, only
// her own left, right and ahead, so nothing that's decided from one can depend on the map's north.
import ./geometry { Pose, Side }
import ./town { Building, Tile, Town }

// One step of the street. A view is a list of these, and its first is where she stands.
pub data Stop { left: Tile, right: Tile, has_light: Bool, is_end: Bool }

// Something to look for. A `corner` has a side street on either side, or on both.
pub type Feature =
  | corner
  | side_street(Side)
  | light
  | building(Building)
  | building_on(Building, Side)
  | end

pub fn Stop.on(self, side: Side) -> Tile {
  match side {
    :left => @left
    :right => @right
  }
}

pub fn Stop.has(self, feature: Feature) -> Bool {
  match feature {
    :corner => @left.is_street() or @right.is_street()
    :side_street(side) => @on(side).is_street()
    :light => @has_light
    :building(building) => @left == :building(building) or @right == :building(building)
    :building_on(building, side) => @on(side) == :building(building)
    :end => @is_end
  }
}

// What it means on the map for someone in this pose to be at a feature.
pub spec fn is_at(streets: Town, pose: Pose, feature: Feature) -> Bool {
  match feature {
    :corner =>
      streets.at(pose.beside(:left)).is_street() or streets.at(pose.beside(:right)).is_street()
    :side_street(side) => streets.at(pose.beside(side)).is_street()
    :light => streets.at(pose.spot) == :light
    :building(building) => streets.at(pose.beside(:left)) == :building(building)
      or streets.at(pose.beside(:right)) == :building(building)
    :building_on(building, side) => streets.at(pose.beside(side)) == :building(building)
    :end => not streets.at(pose.ahead(1).spot).is_street()
  }
}

pub fn stop_at(streets: Town, pose: Pose) -> Stop {
  claim every feature: Feature { result.has(feature) == is_at(streets, pose, feature) }

  Stop {
    left: streets.at(pose.beside(:left)),
    right: streets.at(pose.beside(:right)),
    has_light: streets.at(pose.spot) is :light,
    is_end: not streets.at(pose.ahead(1).spot).is_street(),
  }
}

// Returns the view from where she stands to the end of the street.
pub fn look(streets: Town, pose: Pose) -> List<Stop> {
  claim result.size >= 1
  claim every i in 0..result.size { result[i] == stop_at(streets, pose.ahead(i)) }
  claim every i in 0..result.size { result[i].is_end == (i == result.size - 1) }

  var view = List<Stop>()
  loop {
    invariant view.size == 0
      or streets.at(pose.ahead(1).spot).is_street()
        and streets.at(pose.ahead(view.size).spot).is_street()
    decreases town.width + town.height - view.size

    stop = stop_at(streets, pose.ahead(view.size))
    view.push(stop)
    if stop.is_end { return view }
  }
}

// Returns the rest of her street, nearest first. Its left and right are still her own.
pub fn look_back(streets: Town, pose: Pose) -> List<Stop> {
  claim every i in 0..result.size {
    streets.at(pose.ahead(-i - 1).spot).is_street()
      and result[i] == stop_at(streets, pose.ahead(-i - 1))
  }

  claim not streets.at(pose.ahead(-result.size - 1).spot).is_street()

  var behind = List<Stop>()
  loop {
    invariant behind.size == 0
      or streets.at(pose.ahead(-1).spot).is_street()
        and streets.at(pose.ahead(-behind.size).spot).is_street()
    invariant behind.size <= town.width + town.height
    decreases town.width + town.height - behind.size

    earlier = pose.ahead(-behind.size - 1)
    if not streets.at(earlier.spot).is_street() { return behind }
    behind.push(stop_at(streets, earlier))
  }
}

pub type Count = Int where it >= 1

pub fn count(view: [Stop], feature: Feature) -> Int { view.count(stop => stop.has(feature)) }

// Returns the position of the nth stop that has the feature.
pub fn find_nth(view: [Stop], feature: Feature, n: Count) -> Size? {
  claim (result is none) == (count(view, feature) < n)
  claim if result is some(found) {
    found < view.size and view[found].has(feature) and count(view[..found], feature) == n - 1
  }

  var seen = 0
  for index, stop in view {
    invariant seen == count(view[..index], feature) and seen < n

    if stop.has(feature) { seen += 1 }
    if seen == n { return index }
  }

  none
}
