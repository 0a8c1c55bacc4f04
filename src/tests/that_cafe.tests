// Which of the two cafés a lone "enfrente" or "al lado" refers to.
import random
import ../puzzle
import ../town { Building }
import ../visit { Visit }
import ./support/comparing { check_visit, walker_at }
import ./support/plain { Ask, Order }
import ./support/samples { all_poses, at, between_the_cafes }
import ./support/visits { check_misses, corrections_in, going_east, in_town, starting_at }

// In town 91, this leaves both cafés ahead on her right. The hotel faces the first, and the bakery
// the second.
fn toward_two_cafes(line: Str, replies: [Str] = []) -> Visit {
  in_town(91, ["Gira a la derecha. Gira a la derecha. {line}"[..]] + replies)
}

test "if a clause took her to one café, a lone enfrente means only that one" {
  (line, replies) = each<(Str, List<Str>)>(
    ("Sigue hasta el primer café. La panadería está enfrente.", []),
    ("Sigue hasta el café.", ["el primero", "La panadería está enfrente."]),
    ("Sigue hasta el café. La panadería está enfrente.", ["el primero"]),
    ("El café está enfrente del hotel. La panadería está a la derecha.", ["enfrente"]),
  )
  check_misses(
    toward_two_cafes(line, replies),
    at(5, 4, :east),
    "ninguna panadería enfrente de ese café",
  )
}

test "a lone enfrente is true if she was sent to the right café, or if either will do" {
  (line, replies) = each<(Str, List<Str>)>(
    ("Sigue hasta el segundo café. La panadería está enfrente.", []),
    ("Sigue hasta el primer café. La panadería está enfrente del café.", []),
    ("Sigue hasta el primer café. Está al lado del café.", ["enfrente"]),
    ("Sigue hasta el primer café. Pasa el tercer café.", ["La panadería está enfrente."]),
    ("Sigue hasta el primer café. Gira. Pasa el café.", ["La panadería está enfrente."]),
  )
  visit = toward_two_cafes(line, replies)
  expect visit.pose == at(7, 4, :east) and visit.status == :arrived
}

test "from anywhere, after any order about a café, she goes by the one that it picked out" {
  set_time_limit(120s)
  streets = puzzle.generate(each(3, 91)).streets
  orders = plain.all_orders([:cafe, :hotel, :market])
  var rng = random.new(1), checked = 0
  for start in all_poses(streets) {
    walker = walker_at(streets, start)
    for order in orders {
      cafe = walker.cafe_in(order) catch _ { continue } else continue
      turns = rng.below(2) == 0
      var there = walker.obey(order) catch _ { continue }
      if turns { there = there.obey(:turn_around) }

      // Try the buildings that are by either café.
      for building in Building.all.filter(each => each != :cafe) {
        for (lone, neighbor) in [
          ("enfrente", plain.Neighbor.opposite(:cafe)),
          ("al lado", :next_to(:cafe)),
        ] {
          described = Order.describe(building, :by(neighbor), [], none, [])
          _ = there.obey(described) catch _ { continue }
          var end = copy there, ask: Ask? = none
          opening = "{plain.spanish(order).0}{if turns { ". da media vuelta" } else { "" }}"
          line = "{opening}. {building.gender.article} {building.spanish} está {lone}"
          { end = there.obey_by(described, cafe) } catch reason { ask = reason }
          check_visit(starting_at(streets, start, [line]), end, ask)
          checked += 1
        }
      }
    }
  }

  expect checked > 500
}

test "a side singles out one of two cafés that face each other" {
  line = "Sigue hasta el café a la derecha. El parque está al lado."
  check_misses(going_east(line), between_the_cafes, "ningún parque al lado de ese café")

  answered = going_east(line, ["al lado del café"])
  expect answered.pose == at(3, 2, :east) and answered.status == :listening
  expect corrections_in(answered) == []

  visit = going_east("Sigue hasta el café{each(" a la izquierda", "")}. El parque está al lado.")
  expect visit.pose == at(3, 2, :east) and visit.status == :listening
  expect corrections_in(visit) == []
}
