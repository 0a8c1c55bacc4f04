// Ways to say where a building is, and whether each is true of the street that she's in.
import ./geometry { Offset, Side }
import ./sight { Count, Feature, Stop }
import ./town { Building }
import ./target

// What a building is across from or next to. Nothing fits `unsaid` or `that_cafe`, so each has to
// be settled before she follows its clause.
pub type Landmark =
  // Any building of that name, so either café will do.
  | building(Building)
  // That of a lone "enfrente", until the line has been split and her memory gives it one.
  | unsaid
  // The café that an earlier clause was about, as in "Pasa el café. Está enfrente". A line is read
  // before she walks, so only later can `with_cafe` say which café that was.
  | that_cafe
  // The one café that stands there.
  | cafe_at(Offset)

pub fn Landmark.kind(self) -> Building? {
  match self {
    :building(building) => building
    :that_cafe | :cafe_at(_) => :cafe
    :unsaid => none
  }
}

pub type Description =
  | across_from(Landmark)
  | next_to(Landmark)
  | between(Building, Building)
  | before(Feature)
  | after(Feature)
  | at_corner
  | at_end
  | blocks_away(Count)

// Where a building stands: how many steps ahead of her, and on which side.
pub data Lot { steps: Size, side: Side }

// Says whether the feature is that many steps along her street. Behind her, the steps are negative.
spec fn stands_at(behind: [Stop], view: [Stop], steps: Int, feature: Feature) -> Bool {
  if steps >= 0 {
    steps < view.size and view[steps].has(feature)
  } else {
    -steps <= behind.size and behind[-steps - 1].has(feature)
  }
}

spec fn stands_on(
  behind: [Stop],
  view: [Stop],
  steps: Int,
  side: Side,
  landmark: Landmark,
) -> Bool {
  match landmark {
    :building(building) => stands_at(behind, view, steps, :building_on(building, side))
    :cafe_at(cafe) => stands_at(behind, view, steps, :building_on(:cafe, side))
      and cafe == Offset.beside(steps, side)
    :unsaid | :that_cafe => false
  }
}

spec fn stands_earlier(behind: [Stop], view: [Stop], steps: Int, feature: Feature) -> Bool {
  (any i in 0..behind.size { behind[i].has(feature) })
    or (any i in 0..view.size { i < steps and view[i].has(feature) })
}

spec fn stands_later(view: [Stop], steps: Int, feature: Feature) -> Bool {
  any i in 0..view.size { i > steps and view[i].has(feature) }
}

// Says whether that's the nth corner, if she starts counting `start` steps from where she stands.
spec fn is_nth_corner(view: [Stop], n: Int, start: Int, steps: Int) -> Bool {
  0 <= start <= steps < view.size
    and view[steps].has(:corner)
    and view[start..steps].count(stop => stop.has(:corner)) == n - 1
}

pub spec fn is_true(
  behind: [Stop],
  view: [Stop],
  description: Description,
  steps: Int,
  side: Side,
) -> Bool {
  match description {
    :across_from(landmark) =>
      stands_on(behind, view, steps, if side is :left { :right } else { :left }, landmark)
    :next_to(landmark) => stands_on(behind, view, steps - 2, side, landmark)
      or stands_on(behind, view, steps + 2, side, landmark)
    :between(one, other) => stands_earlier(behind, view, steps, :building_on(one, side))
        and stands_later(view, steps, :building_on(other, side))
      or stands_earlier(behind, view, steps, :building_on(other, side))
        and stands_later(view, steps, :building_on(one, side))
    :before(landmark) => stands_later(view, steps, landmark)
    :after(landmark) => stands_earlier(behind, view, steps, landmark)
    :at_corner => is_nth_corner(view, 1, 0, steps - 1) or is_nth_corner(view, 1, 0, steps + 1)
    :blocks_away(n) => is_nth_corner(view, n, 1, steps - 1) or is_nth_corner(view, n, 1, steps + 1)
    :at_end => stands_at(behind, view, steps + 1, :end)
  }
}

pub fn Description.holds(self, behind: [Stop], view: [Stop], lot: Lot) -> Bool {
  require lot.steps < view.size

  claim result == is_true(behind, view, self, lot.steps, lot.side)

  Lot { steps, side } = lot
  match self {
    :across_from(landmark) => has_landmark(behind, view, steps, side.opposite(), landmark)
    :next_to(landmark) => has_landmark(behind, view, steps - 2, side, landmark)
      or has_landmark(behind, view, steps + 2, side, landmark)
    :between(one, other) => {
      (first, second) = (Feature.building_on(one, side), Feature.building_on(other, side))
      is_earlier(behind, view, steps, first) and is_later(view, steps, second)
        or is_earlier(behind, view, steps, second) and is_later(view, steps, first)
    }
    :before(landmark) => is_later(view, steps, landmark)
    :after(landmark) => is_earlier(behind, view, steps, landmark)
    :at_corner => touches_corner(view, steps, 1, start: 0)
    :blocks_away(n) => touches_corner(view, steps, n, start: 1)
    :at_end => view.get(steps + 1)?.is_end == true
  }
}

pub fn Description.is_lone(self) -> Bool { self is :across_from(:unsaid) | :next_to(:unsaid) }

// Settles "that café" as the one that stands there. If its clause didn't take her to, past or round
// just one, there's no offset, and either will do.
pub fn Description.with_cafe(self, cafe: Offset?) -> Description {
  claim if self is not :across_from(:that_cafe) | :next_to(:that_cafe) { result == self }
  claim result is not :across_from(:that_cafe) | :next_to(:that_cafe)

  settled: Landmark = if cafe is some(offset) { :cafe_at(offset) } else { :building(:cafe) }
  match self {
    :across_from(:that_cafe) => :across_from(settled)
    :next_to(:that_cafe) => :next_to(settled)
    else => self
  }
}

fn has_landmark(behind: [Stop], view: [Stop], steps: Int, side: Side, landmark: Landmark) -> Bool {
  stop = if steps >= 0 { view.get(steps) } else { behind.get(-1 - steps) }
  match landmark {
    :building(building) => stop?.on(side) == :building(building)
    :cafe_at(cafe) => stop?.on(side) == :building(:cafe) and cafe == Offset.beside(steps, side)
    :unsaid | :that_cafe => false
  }
}

fn is_earlier(behind: [Stop], view: [Stop], steps: Size, feature: Feature) -> Bool {
  require steps < view.size

  behind.any(stop => stop.has(feature)) or view[..steps].any(stop => stop.has(feature))
}

fn is_later(view: [Stop], steps: Size, feature: Feature) -> Bool {
  require steps < view.size

  view[steps + 1..].any(stop => stop.has(feature))
}

fn touches_corner(view: [Stop], steps: Size, n: Count, start: Size) -> Bool {
  require start <= view.size

  corner = target.nth_from(view, :corner, n, start) else return false
  corner == steps - 1 or corner == steps + 1
}
