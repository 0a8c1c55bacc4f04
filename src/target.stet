// Finding the one stop in a view that a phrase such as "the second street on the right" means.
import ./description { Description, Lot }
import ./geometry { Side }
import ./sight { Count, Feature, Stop, count }
import ./town { Building }

// Which of the stops that have a feature is meant.
pub type Pick =
  | only  // "the café"
  | nth(Count)  // "the second street", which doesn't say whether one that she's already at counts
  | ahead(Count)  // counting from her next step
  | from_here(Count)  // counting from where she stands
  | last

// If it `is_here`, it has to be where she stands or one step on, as in "está aquí".
pub data Target {
  feature: Feature,
  pick: Pick,
  is_here: Bool = false,
  // Only a building has these. How many were said after its side only decides how she objects.
  descriptions: List<Description> = [],
  after_side: Size = 0,
}

// Why she can't follow a clause in this street. The first three are ambiguous, and the others
// impossible.
pub type Doubt =
  | which_one(Feature)
  | count_this_one(Feature)
  | before_or_after(Building)
  | too_few(Feature, seen: Int)
  | not_here(Feature)
  | none_fits(Target)  // as much of what was said as she names
  | no_street(Side)
  | street_ends

// Says whether a speaker could mean this stop by the target.
pub spec fn could_mean(behind: [Stop], view: [Stop], target: Target, index: Int) -> Bool {
  if target.descriptions.size == 0 { return could_name(view, target, index) }
  fits(behind, view, target, index, :left) or fits(behind, view, target, index, :right)
}

spec fn could_name(view: [Stop], target: Target, index: Int) -> Bool {
  if target.is_here and index > 1 { return false }
  0 <= index < view.size and view[index].has(target.feature) and match target.pick {
    :only => true
    :nth(n) => is_nth_from(view, target.feature, n, 0, index)
      or is_nth_from(view, target.feature, n, 1, index)
    :ahead(n) => is_nth_from(view, target.feature, n, 1, index)
    :from_here(n) => is_nth_from(view, target.feature, n, 0, index)
    :last => every later in index + 1..view.size { not view[later].has(target.feature) }
  }
}

pub spec fn is_nth_from(view: [Stop], feature: Feature, n: Int, start: Int, index: Int) -> Bool {
  0 <= start <= index < view.size
    and view[index].has(feature)
    and view[start..index].count(stop => stop.has(feature)) == n - 1
}

// Says whether the building on that side of the stop fits everything that was said.
pub spec fn fits(behind: [Stop], view: [Stop], target: Target, index: Int, side: Side) -> Bool {
  is_named(view, target, index, side)
    and (if target.feature is :building_on(_, told) { side == told } else { true })
    and every said in target.descriptions { description.is_true(behind, view, said, index, side) }
}

spec fn nothing_fits(behind: [Stop], view: [Stop], target: Target) -> Bool {
  every index in 0..view.size {
    not fits(behind, view, target, index, :left) and not fits(behind, view, target, index, :right)
  }
}

// Says whether that building has the target's name and ordinal, and is "aquí" if it has to be.
spec fn is_named(view: [Stop], target: Target, index: Int, side: Side) -> Bool {
  if target.is_here and index > 1 { return false }
  0 <= index < view.size
    and target.feature is :building(building) | :building_on(building, _)
    and view[index].on(side) == :building(building)
    and has_rank(view, target, index)
}

// Says whether a building at this stop could have the target's ordinal.
spec fn has_rank(view: [Stop], target: Target, index: Int) -> Bool {
  0 <= index < view.size and match target.pick {
    :only => true
    :nth(n) => is_nth_building(view, target.feature, n, 0, index)
      or is_nth_building(view, target.feature, n, 1, index)
    :ahead(n) => is_nth_building(view, target.feature, n, 1, index)
    :from_here(n) => is_nth_building(view, target.feature, n, 0, index)
    :last => buildings_in(view[index + 1..], target.feature) == 0
  }
}

spec fn is_nth_building(view: [Stop], feature: Feature, n: Int, start: Int, index: Int) -> Bool {
  0 <= start <= index < view.size
    and buildings_in(view[start..index], feature) < n
    and n <= buildings_in(view[start..index + 1], feature)
}

spec fn buildings_in(stops: [Stop], feature: Feature) -> Int {
  :building(building) = feature else return stops.count(stop => stop.has(feature))
  stops.count(stop => stop.has(:building_on(building, :left)))
    + stops.count(stop => stop.has(:building_on(building, :right)))
}

// Two buildings that face each other share a stop, and she asks which is meant all the same.
spec fn is_either_side(behind: [Stop], view: [Stop], target: Target, index: Int) -> Bool {
  target.descriptions.size > 0
    and target.pick is :only
    and fits(behind, view, target, index, :left)
    and fits(behind, view, target, index, :right)
}

// Says whether the target could mean this stop, and no other.
pub spec fn must_mean(behind: [Stop], view: [Stop], target: Target, index: Int) -> Bool {
  could_mean(behind, view, target, index)
    and not is_either_side(behind, view, target, index)
    and every other in 0..view.size {
      if could_mean(behind, view, target, other) { other == index }
    }
}

// Neither the order of the descriptions nor the side's place among them changes what's meant.
pub proof fn order_is_ignored(behind: [Stop], view: [Stop], one: Target, other: Target) {
  require other.feature == one.feature and other.pick == one.pick and other.is_here == one.is_here
  require is_permutation(one.descriptions, other.descriptions)

  claim every index in 0..view.size {
    must_mean(behind, view, one, index) == must_mean(behind, view, other, index)
  }
}

// Returns how many steps away the target is.
pub fn locate(behind: [Stop], view: [Stop], target: Target) -> Size fails Doubt {
  require view.size >= 1

  // She never guesses: the stop that she settles on is the only one that could be meant.
  claim if succeeds { must_mean(behind, view, target, result) }

  // Nor does she ask without need.
  claim if fails {
    every one in 0..view.size { not must_mean(behind, view, target, one) }
  }

  // If she says that she sees no building of some description, there's none.
  claim if fails :none_fits(named) { nothing_fits(behind, view, named) }

  if not target.descriptions.is_empty() { return choose_described(behind, view, target) }
  if not target.is_here { return choose(view, target) }

  // What's further on can't be meant, but it does decide which is the last.
  counted = if target.pick is :last { view } else { view.first_items(2) }
  steps = choose(counted, target) catch _ { fail not_here(view, target.feature) }
  if steps > 1 { fail not_here(view, target.feature) }
  steps
}

// Returns which side of that stop the target is on, unless it could be either.
pub fn side_of(behind: [Stop], view: [Stop], target: Target, steps: Size) -> Side? {
  require steps < view.size

  :building(building) = on_either_side(target.feature) else return none
  [side] = Side.all.filter(each => {
    view[steps].on(each) == :building(building)
      and is_as_described(behind, view, target, Lot { steps, side: each })
  }) else return none

  side
}

fn choose(view: [Stop], target: Target) -> Size fails Doubt {
  require view.size >= 1

  feature = target.feature
  match target.pick {
    :only => {
      first = view.find_where(stop => stop.has(feature)) else fail Doubt.too_few(feature, 0)
      if view.find_last_where(stop => stop.has(feature)) != first { fail Doubt.which_one(feature) }
      first
    }
    :nth(n) => {
      with_here = nth_from(view, feature, n, 0) else fail too_few(view, feature)
      if nth_from(view, feature, n, 1) is some(without_here) and without_here != with_here {
        fail Doubt.count_this_one(feature)
      }

      with_here
    }
    :ahead(n) => nth_from(view, feature, n, 1) else fail too_few(view[1..], feature)
    :from_here(n) => nth_from(view, feature, n, 0) else fail too_few(view, feature)
    :last => view.find_last_where(stop => stop.has(feature)) else fail Doubt.too_few(feature, 0)
  }
}

fn choose_described(behind: [Stop], view: [Stop], target: Target) -> Size fails Doubt {
  require view.size >= 1, not target.descriptions.is_empty()

  claim never panics
  claim terminates
  claim if succeeds { must_mean(behind, view, target, result) }
  claim if fails {
    every one in 0..view.size { not must_mean(behind, view, target, one) }
  }

  claim if fails :none_fits(named) { nothing_fits(behind, view, named) }

  fitting = named_lots(view, target).filter(lot => is_as_described(behind, view, target, lot))
  first = fitting.first() else fail misfit(behind, view, target)
  if target.pick is :only and fitting.any(lot => lot != first) {
    fail Doubt.which_one(target.feature)
  }

  if fitting.any(lot => lot.steps != first.steps) { fail Doubt.count_this_one(target.feature) }
  first.steps
}

fn is_as_described(behind: [Stop], view: [Stop], target: Target, lot: Lot) -> Bool {
  require lot.steps < view.size

  is_on_its_side(target.feature, lot)
    and target.descriptions.all(said => said.holds(behind, view, lot))
}

// Returns the buildings that the target's name, ordinal and "aquí" leave, on either side.
fn named_lots(view: [Stop], target: Target) -> List<Lot> {
  claim every lot in result { is_named(view, target, lot.steps, lot.side) }
  claim every steps in 0..view.size {
    every side: Side {
      if is_named(view, target, steps, side) { result.has(Lot { steps, side }) }
    }
  }

  var lots = List<Lot>()
  :building(building) = on_either_side(target.feature) else return lots
  for steps, stop in view {
    if target.is_here and steps > 1 or not is_picked(view, target, steps) { continue }
    if stop.left == :building(building) { lots.push(Lot { steps, side: :left }) }
    if stop.right == :building(building) { lots.push(Lot { steps, side: :right }) }
  }

  lots
}

fn on_either_side(feature: Feature) -> Feature {
  if feature is :building_on(building, _) { :building(building) } else { feature }
}

fn is_on_its_side(feature: Feature, lot: Lot) -> Bool {
  if feature is :building_on(_, side) { lot.side == side } else { true }
}

// This counts buildings and not stops. Of two that face each other, either may be the first.
fn is_picked(view: [Stop], target: Target, steps: Size) -> Bool {
  require steps < view.size

  claim result == has_rank(view, target, steps)

  feature = target.feature
  match target.pick {
    :only => true
    :nth(n) =>
      is_nth(view, feature, n, steps) or steps > 0 and is_nth(view[1..], feature, n, steps - 1)
    :ahead(n) => steps > 0 and is_nth(view[1..], feature, n, steps - 1)
    :from_here(n) => is_nth(view, feature, n, steps)
    :last => count_buildings(view[steps + 1..], feature) == 0
  }
}

fn is_nth(view: [Stop], feature: Feature, n: Count, steps: Size) -> Bool {
  require steps < view.size

  count_buildings(view[..steps], feature) < n <= count_buildings(view[..steps + 1], feature)
}

fn count_buildings(view: [Stop], feature: Feature) -> Size {
  :building(building) = feature else return count(view, feature)
  count(view, :building_on(building, :left)) + count(view, :building_on(building, :right))
}

// Names the first thing said that leaves no building. If that's true of another building with
// the same name, she names all that came before it too.
fn misfit(behind: [Stop], view: [Stop], target: Target) -> Doubt {
  require view.size >= 1, not target.descriptions.is_empty()
  proved require nothing_fits(behind, view, target)

  claim never panics
  claim terminates
  claim if result is :none_fits(named) { nothing_fits(behind, view, named) }

  // She says that there's none on a side only if there's none at all.
  claim if result is :too_few(missing, _) and target.pick is :only {
    nothing_fits(behind, view, Target { feature: missing, pick: :only })
  }

  feature = target.feature
  lots = named_lots(view, target)
  if lots.is_empty() and target.is_here { return :not_here(feature) }
  if lots.is_empty() and target.pick is not :only {
    return :too_few(
      feature,
      count_buildings(view[if target.pick is :ahead(_) { 1 } else { 0 }..], feature),
    )
  }

  any_one = Target { feature: on_either_side(feature), pick: :only }
  namesakes = named_lots(view, any_one)
  said = target.descriptions
  side_index = max(said.size - target.after_side, 0)
  on_side = lots.filter(lot => is_on_its_side(feature, lot))
  reach = most_true(behind, view, said, lots)
  sided_reach = most_true(behind, view, said, on_side)
  if reach >= side_index and (on_side.is_empty() or sided_reach < side_index) {
    if not namesakes.any(lot => is_on_its_side(feature, lot)) { return :too_few(feature, 0) }
    return :none_fits(Target { ..target, descriptions: said[..side_index], after_side: 0 })
  }

  index = if reach < side_index { reach } else { sided_reach }
  if not namesakes.any(lot => said[index].holds(behind, view, lot)) {
    return :none_fits(Target { ..any_one, descriptions: [said[index]] })
  }

  // An ordinal counts only the buildings on the side that was given, so she names that with it.
  names_side = index >= side_index or target.pick is not :only
  :none_fits(Target {
    ..target,
    feature: if names_side { feature } else { any_one.feature },
    descriptions: said[..index + 1],
    after_side: max(index + 1 - side_index, 0),
  })
}

// Returns how many of the descriptions, from the first on, are all true of one of the lots.
fn most_true(behind: [Stop], view: [Stop], said: [Description], lots: [Lot]) -> Size {
  require lots.all(lot => lot.steps < view.size)

  claim result <= said.size
  claim result == 0 or any lot in lots { are_true(behind, view, said, result, lot) }
  claim every lot in lots {
    result == said.size or not are_true(behind, view, said, result + 1, lot)
  }

  var most = 0
  for lot in lots {
    most = max(most, said.find_where(each => not each.holds(behind, view, lot)) else said.size)
  }

  most
}

spec fn are_true(behind: [Stop], view: [Stop], said: [Description], n: Int, lot: Lot) -> Bool {
  every i in 0..said.size {
    i >= n or description.is_true(behind, view, said[i], lot.steps, lot.side)
  }
}

// If only the side is wrong, she asks as she does about "está a la derecha".
fn not_here(view: [Stop], feature: Feature) -> Doubt {
  is_on_other_side = feature is :building_on(building, _)
    and count(view, feature) == 0
    and count(view.first_items(2), :building(building)) > 0
  if is_on_other_side { :too_few(feature, 0) } else { :not_here(feature) }
}

fn too_few(view: [Stop], feature: Feature) -> Doubt { :too_few(feature, count(view, feature)) }

pub fn nth_from(view: [Stop], feature: Feature, n: Count, start: Size) -> Size? {
  require start <= view.size

  claim if result is some(found) { is_nth_from(view, feature, n, start, found) }
  claim every index in 0..view.size {
    if is_nth_from(view, feature, n, start, index) { result == some(index) }
  }

  start + try sight.find_nth(view[start..], feature, n)
}
