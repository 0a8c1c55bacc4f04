import ./tests/support/samples { at, sample_town }

fn steps_to_each(pose: Pose, feature: Feature) -> List<Size> {
  view = look(sample_town(), pose)
  [1, 2, 3, 4, 5].filter_map(n => find_nth(view, feature, n))
}

test "each side has its own side streets" {
  expect steps_to_each(at(1, 2, :east), :side_street(:left)) == [1, 5, 7]
  expect steps_to_each(at(1, 2, :east), :side_street(:right)) == [3, 5, 7]
  expect steps_to_each(at(1, 2, :east), :corner) == [1, 3, 5, 7]
}

test "the sides swap when she comes the other way" {
  expect steps_to_each(at(7, 2, :west), :side_street(:right)) == [1, 5, 7]
  expect steps_to_each(at(7, 2, :west), :building_on(:bank, :right)) == [6]
  expect steps_to_each(at(1, 2, :east), :building_on(:bank, :left)) == [0]
}

test "she sees nothing behind her, or beyond the end of the street" {
  expect steps_to_each(at(3, 2, :east), :building(:bank)) == []
  expect steps_to_each(at(3, 2, :east), :light) == [3]
  expect steps_to_each(at(1, 4, :east), :building(:pharmacy)) == []
  expect steps_to_each(at(1, 4, :east), :end) == [3]
}

test "looking back, she keeps her own sides, and sees only as far as her street goes" {
  expect look_back(sample_town(), at(2, 2, :east)).map(stop => stop.left)
    == [:building(:bank), :street]
  expect look_back(sample_town(), at(7, 4, :east)).size == 1
}
