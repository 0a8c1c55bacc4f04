import ./tests/support/samples { at, sample_town }
import ./sight { Feature }
import ./target { Pick }

fn the(feature: Feature, pick: Pick = :only) -> Target { Target { feature, pick } }

fn end_of(from: Pose, instruction: Instruction) -> Pose {
  follow(sample_town(), from, instruction).last() else from
}

test "she walks to the corner, turns, and steps into the side street" {
  steps = follow(sample_town(), at(3, 2, :east), :turn(:right, :at, the(:corner, :from_here(1))))
  expect steps == [at(4, 2, :east), at(4, 2, :south), at(4, 3, :south)]
}

test "right is her own, from each of the four ways into a crossing" {
  (from, to) = each(
    (at(5, 2, :east), at(6, 3, :south)),
    (at(6, 1, :south), at(5, 2, :west)),
    (at(7, 2, :west), at(6, 1, :north)),
    (at(6, 3, :north), at(7, 2, :east)),
  )
  expect end_of(from, :turn(:right, :at, the(:corner, :from_here(1)))) == to
}

test "she doesn't turn into a wall, or go looking for another corner" {
  expect end_of(at(3, 2, :east), :turn(:left, :at, the(:corner, :from_here(1)))) fails :no_street(
    :left
  )
}

test "a turn at a building is ambiguous only if both of its corners have that street" {
  from = at(4, 2, :east)
  cafe = the(:building(:cafe))
  expect end_of(from, :turn(:right, :at, cafe)) fails :before_or_after(:cafe)
  expect end_of(from, :turn(:right, :before, cafe)) == at(4, 3, :south)
  expect end_of(from, :turn(:right, :after, cafe)) == at(6, 3, :south)
  expect end_of(from, :turn(:left, :at, cafe)) == at(6, 1, :north)
}

test "before and after mean the nearest street on that side" {
  museum = the(:building(:museum))
  expect end_of(at(1, 2, :east), :turn(:left, :after, museum)) == at(6, 1, :north)
  expect end_of(at(0, 2, :east), :turn(:left, :before, museum)) == at(2, 1, :north)
  expect end_of(at(1, 2, :east), :turn(:right, :before, museum)) fails :no_street(:right)
}

test "she passes a landmark by one step, unless the street ends there" {
  expect end_of(at(1, 2, :east), :go_past(the(:building(:museum)))) == at(4, 2, :east)
  expect end_of(at(1, 4, :east), :go_past(the(:corner, :nth(1)))) == at(3, 4, :east)
  expect end_of(at(1, 4, :east), :go_past(the(:corner, :nth(2)))) fails :street_ends
}

test "setting off only takes her out of a corner" {
  expect end_of(at(1, 4, :east), :set_off(true)) == at(1, 4, :east)
  expect end_of(at(2, 4, :east), :set_off(true)) == at(3, 4, :east)
  expect end_of(at(4, 4, :east), :set_off(true)) fails :street_ends
}

expect end_of(at(1, 4, :east), :turn_around) == at(1, 4, :west)
