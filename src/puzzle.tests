import ./tests/support/samples { all_poses }
import ./tests/support/visits { corrections_in, starting_at }

fn arrives(streets: Town, start: Pose) -> Bool {
  route = routes.to_bakery(streets, start) else return false
  visit = starting_at(streets, start, [route.join(" ")])
  visit.status == :arrived and corrections_in(visit) == []
}

test "a number picks a town" {
  expect generate(7) == generate(7) and generate(7) != generate(8)
}

fn check_layout(streets: Town) {
  spots = town.all_spots()
  for building in Building.all {
    expect spots.count(spot => streets.at(spot) == :building(building))
      == if building is :cafe { 2 } else { 1 }
  }

  expect spots.count(spot => streets.at(spot) is :light) == 2
  for spot in spots {
    tile = streets.at(spot)
    expect (tile is :building(_)) == (spot.x % 2 == 1 and spot.y % 2 == 1)
    if tile.is_street() {
      expect exits(streets, spot).size >= if tile is :light { 3 } else { 2 }
    }
  }
}

test "every town has its landmarks, can be solved, and needs more than one clause" {
  set_time_limit(120s)
  for number in 1..=town_count {
    Puzzle { streets, start } = generate(number)
    check_layout(streets)
    expect not streets.is_beside(start.spot, :bakery)
    expect routes.to_bakery(streets, start) is some(route) and route.size >= 2
    expect arrives(streets, start)
  }
}

test "wherever she gets lost, there's a way on to the bakery" (number: TownNumber) {
  streets = generate(number).streets
  for start in all_poses(streets) {
    expect exits(streets, start.spot).size >= 2
    expect arrives(streets, start)
  }
}
