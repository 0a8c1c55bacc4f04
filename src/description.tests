import ./geometry { Pose }
import ./puzzle
import ./tests/support/samples { at, between_the_cafes }

// Returns the buildings beside her or ahead that the description is true of, in town 3.
fn those(from: Pose, description: Description) -> List<Building> {
  streets = puzzle.generate(3).streets
  (behind, view) = (sight.look_back(streets, from), sight.look(streets, from))
  var found = List<Building>()
  for steps, stop in view {
    for side in Side.all {
      if stop.on(side) is :building(building)
          and description.holds(behind, view, Lot { steps, side }) {
        found.push(building)
      }
    }
  }

  found
}

test "across the street and the next block are told apart" {
  expect those(between_the_cafes, :across_from(:building(:school))) == [:bakery]
  expect those(between_the_cafes, :next_to(:building(:school))) == [:park, :pharmacy]
  expect those(between_the_cafes, :next_to(:building(:cafe))) == [:park, :station]
}

test "between is anywhere between, in either order, on the same side as both" {
  expect those(between_the_cafes, each(:between(:cafe, :museum), :between(:museum, :cafe)))
    == [:station, :bakery]
  expect those(between_the_cafes, :between(:park, :museum)) == []
  expect those(between_the_cafes, :between(:station, :station)) == []
}

test "what's directly across is neither before nor after" {
  expect those(between_the_cafes, :before(:building(:park))) == [:cafe, :cafe]
  expect those(between_the_cafes, :after(:building(:school))) == [:pharmacy, :museum]
  expect those(at(7, 2, :west), :before(:building(:school))) == [:museum, :pharmacy]
}

test "a landmark may be behind her, but not in another street" {
  expect those(at(4, 2, :east), :next_to(:building(:station))) == [:bakery]
  expect those(at(5, 2, :east), :next_to(:building(:station))) == [:bakery]
  expect those(at(6, 2, :east), :after(:light)) == [:pharmacy, :museum]
  expect those(at(6, 2, :east), :between(:cafe, :museum)) == []
  expect those(between_the_cafes, :next_to(:building(:church))) == []
}

test "a building touches the corner where she would turn" {
  expect those(between_the_cafes, each(:at_corner, :blocks_away(1)))
    == [:cafe, :cafe, :park, :station]
  expect those(at(4, 2, :east), :at_corner) == [:school, :bakery]
  expect those(at(4, 2, :east), :blocks_away(2)) == [:pharmacy, :museum]
  expect those(between_the_cafes, :at_end) == [:pharmacy, :museum]
  expect those(between_the_cafes, :blocks_away(5)) == []
}
