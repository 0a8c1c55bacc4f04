// Finding the one stop in a view that a phrase such as "the second street on the right" means.
import ./geometry { Side }
import ./sight { Count, Feature, Stop, count }
import ./town { Place }

// Which of the stops that have a feature is meant.
pub type Pick =
  | only  // "the café"
  | nth(Count)  // "the second street", which doesn't say whether one that she's already at counts
  | ahead(Count)  // counting from her next step
  | from_here(Count)  // counting from where she stands
  | last

// If it `is_here`, it has to be where she stands or one step on, as in "está aquí".
pub data Target { feature: Feature, pick: Pick, is_here: Bool = false }

// Why she can't follow a clause in this street. The first three are ambiguous, and the others
// impossible.
pub type Doubt =
  | which_one(Feature)
  | count_this_one(Feature)
  | before_or_after(Place)
  | too_few(Feature, seen: Int)
  | not_here(Feature)
  | no_street(Side)
  | street_ends

// Says whether a speaker could mean this stop by the target.
pub spec fn could_mean(view: [Stop], target: Target, index: Int) -> Bool {
  if target.is_here and index > 1 { return false }
  0 <= index < view.size and view[index].has(target.feature) and match target.pick {
    :only => true
    :nth(n) => is_nth_from(view, target.feature, n, 0, index)
      or is_nth_from(view, target.feature, n, 1, index)
    :ahead(n) => is_nth_from(view, target.feature, n, 1, index)
    :from_here(n) => is_nth_from(view, target.feature, n, 0, index)
    :last => every later in index + 1..view.size { not view[later].has(target.feature) }
  }
}

pub spec fn is_nth_from(view: [Stop], feature: Feature, n: Int, start: Int, index: Int) -> Bool {
  0 <= start <= index < view.size
    and view[index].has(feature)
    and view[start..index].count(stop => stop.has(feature)) == n - 1
}

// Says whether the target could mean this stop, and no other.
pub spec fn must_mean(view: [Stop], target: Target, index: Int) -> Bool {
  could_mean(view, target, index) and every other in 0..view.size {
    if could_mean(view, target, other) { other == index }
  }
}

// Returns how many steps away the target is.
pub fn locate(view: [Stop], target: Target) -> Size fails Doubt {
  require view.size >= 1

  // She never guesses: the stop that she settles on is the only one that could be meant.
  claim if succeeds { could_mean(view, target, result) }
  claim if succeeds {
    every other in 0..view.size {
      if could_mean(view, target, other) { other == result }
    }
  }

  // Nor does she ask without need.
  claim if fails {
    every one in 0..view.size {
      if could_mean(view, target, one) {
        any other in 0..view.size { other != one and could_mean(view, target, other) }
      }
    }
  }

  if not target.is_here { return choose(view, target) }

  // What's further on can't be meant, but it does decide which is the last.
  counted = if target.pick is :last { view } else { view.first_items(2) }
  steps = choose(counted, target) catch _ { fail not_here(view, target.feature) }
  if steps > 1 { fail not_here(view, target.feature) }
  steps
}

fn choose(view: [Stop], target: Target) -> Size fails Doubt {
  require view.size >= 1

  feature = target.feature
  match target.pick {
    :only => {
      first = view.find_where(stop => stop.has(feature)) else fail Doubt.too_few(feature, 0)
      if view.find_last_where(stop => stop.has(feature)) != first { fail Doubt.which_one(feature) }
      first
    }
    :nth(n) => {
      with_here = nth_from(view, feature, n, 0) else fail too_few(view, feature)
      if nth_from(view, feature, n, 1) is some(without_here) and without_here != with_here {
        fail Doubt.count_this_one(feature)
      }

      with_here
    }
    :ahead(n) => nth_from(view, feature, n, 1) else fail too_few(view[1..], feature)
    :from_here(n) => nth_from(view, feature, n, 0) else fail too_few(view, feature)
    :last => view.find_last_where(stop => stop.has(feature)) else fail Doubt.too_few(feature, 0)
  }
}

// If only the side is wrong, she asks as she does about "está a la derecha".
fn not_here(view: [Stop], feature: Feature) -> Doubt {
  is_on_other_side = feature is :building_on(place, _)
    and count(view, feature) == 0
    and count(view.first_items(2), :building(place)) > 0
  if is_on_other_side { :too_few(feature, 0) } else { :not_here(feature) }
}

fn too_few(view: [Stop], feature: Feature) -> Doubt { :too_few(feature, count(view, feature)) }

pub fn nth_from(view: [Stop], feature: Feature, n: Count, start: Size) -> Size? {
  require start <= view.size

  claim if result is some(found) { is_nth_from(view, feature, n, start, found) }
  claim every index in 0..view.size {
    if is_nth_from(view, feature, n, start, index) { result == some(index) }
  }

  start + try sight.find_nth(view[start..], feature, n)
}
