import ./geometry { Pose }
import ./samples { at, sample_town }

fn steps_to(pose: Pose, feature: Feature, pick: Pick) -> Size {
  locate(sight.look(sample_town(), pose), Target { feature, pick })
}

test "the second on the right skips a street that opens only on the left" {
  expect steps_to(at(1, 2, :east), :side_street(:right), :nth(2)) == 5
  expect steps_to(at(1, 2, :east), :side_street(:right), :last) == 7
  expect steps_to(at(1, 2, :east), :side_street(:right), :nth(4)) fails :too_few(_, 3)
}

test "two cafés in view need an ordinal, but one that's behind her doesn't count" {
  expect steps_to(at(1, 2, :east), :building(:cafe), :only) fails :which_one(_)
  expect steps_to(at(1, 2, :east), :building(:cafe), :nth(2)) == 4
  expect steps_to(at(4, 2, :east), :building(:cafe), :only) == 1
  expect steps_to(at(6, 2, :east), :building(:cafe), :only) fails :too_few(_, 0)
}

test "at a side street, a count may or may not include it" {
  expect steps_to(at(4, 2, :east), :side_street(:right), :nth(1)) fails :count_this_one(_)
  expect steps_to(at(4, 2, :east), :side_street(:right), :from_here(1)) == 0
  expect steps_to(at(4, 2, :east), :side_street(:right), :ahead(1)) == 2
}

test "that's no question if the street is on her other side, or only one count works" {
  expect steps_to(at(4, 2, :east), :side_street(:left), :nth(1)) == 2
  expect steps_to(at(4, 2, :east), :side_street(:right), :nth(3)) == 4
}
