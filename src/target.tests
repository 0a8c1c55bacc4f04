import ./geometry { Pose }
import ./tests/support/samples { at, sample_town }

fn steps_to(pose: Pose, feature: Feature, pick: Pick) -> Size {
  find(pose, Target { feature, pick })
}

fn find(pose: Pose, target: Target) -> Size {
  locate(sight.look_back(sample_town(), pose), sight.look(sample_town(), pose), target)
}

test "the second on the right skips a street that opens only on the left" {
  expect steps_to(at(1, 2, :east), :side_street(:right), :nth(2)) == 5
  expect steps_to(at(1, 2, :east), :side_street(:right), :last) == 7
  expect steps_to(at(1, 2, :east), :side_street(:right), :nth(4)) fails :too_few(_, 3)
}

test "two cafés in view need an ordinal, but one that's behind her doesn't count" {
  expect steps_to(at(1, 2, :east), :building(:cafe), :only) fails :which_one(_)
  expect steps_to(at(1, 2, :east), :building(:cafe), :nth(2)) == 4
  expect steps_to(at(4, 2, :east), :building(:cafe), :only) == 1
  expect steps_to(at(6, 2, :east), :building(:cafe), :only) fails :too_few(_, 0)
}

test "at a side street, a count may or may not include it" {
  expect steps_to(at(4, 2, :east), :side_street(:right), :nth(1)) fails :count_this_one(_)
  expect steps_to(at(4, 2, :east), :side_street(:right), :from_here(1)) == 0
  expect steps_to(at(4, 2, :east), :side_street(:right), :ahead(1)) == 2
}

test "she doesn't ask about a street on her other side, or if only one count works" {
  expect steps_to(at(4, 2, :east), :side_street(:left), :nth(1)) == 2
  expect steps_to(at(4, 2, :east), :side_street(:right), :nth(3)) == 4
}

// One café is on her left, across from the museum, and the next on her right, across from the
// hotel.
fn cafe(take descriptions: List<Description>, pick: Pick = :only) -> Target {
  Target { feature: :building(:cafe), pick, descriptions }
}

test "a description picks out a café, unless both fit" {
  from = at(1, 2, :east)
  expect find(from, cafe([:across_from(:building(:museum))])) == 2
  expect find(from, cafe([:after(:light), :next_to(:building(:museum))])) == 4
  expect find(from, cafe([:after(:light)])) fails :which_one(_)
  expect find(from, cafe([:after(:light)], :nth(2))) == 4
  expect find(from, Target { ..cafe([:after(:light)]), is_here: true }) fails :not_here(_)
}

test "an ordinal counts every café, and the one that it picks has to fit" {
  expect find(at(1, 2, :east), cafe([:across_from(:building(:hotel))], :nth(2))) == 4
  expect find(at(1, 2, :east), cafe([:across_from(:building(:hotel))], :nth(1))) fails :none_fits(_)
  expect find(at(1, 2, :east), cafe([:across_from(:building(:hotel))], :nth(3))) fails :too_few(
    _,
    2,
  )
  expect find(at(3, 2, :east), cafe([:across_from(:building(:hotel))], :nth(1))) == 2
  expect find(at(3, 2, :east), cafe([:after(:light)], :nth(1))) fails :count_this_one(_)
}

fn objection(target: Target) -> Doubt? {
  _ = find(at(1, 2, :east), target) catch doubt { return doubt }
  none
}

test "she objects to the first description or side that leaves no building" {
  both = cafe([
    :across_from(:building(:museum)),
    :across_from(:building(:bank)),
    :across_from(:building(:hotel)),
  ])
  expect objection(both) == :none_fits(cafe([:across_from(:building(:bank))]))

  bakery = Target { ..cafe([:at_end, :at_corner]), feature: :building_on(:bakery, :right) }
  expect objection(bakery)
    == :none_fits(Target { ..cafe([:at_corner]), feature: :building(:bakery) })
  expect objection(Target { ..bakery, after_side: 1 }) == :too_few(bakery.feature, 0)
}

test "if a part is true of the other café, she names what came before it, and nothing after" {
  both = cafe([:across_from(:building(:museum)), :across_from(:building(:hotel))])
  expect objection(both) == :none_fits(both)

  on_right = Target { ..both, feature: :building_on(:cafe, :right) }
  first = Target { ..on_right, descriptions: [:across_from(:building(:museum))] }
  expect objection(on_right) == :none_fits(both)
  expect objection(Target { ..on_right, after_side: 1 }) == :none_fits(first)
  expect objection(Target { ..on_right, after_side: 2 })
    == :none_fits(Target { ..first, after_side: 1 })
}
