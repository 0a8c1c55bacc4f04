// How the visitor follows one instruction. She works out all of it before she takes a step.
import ./geometry { Pose, Side, Spot }
import ./sight { Feature, Stop }
import ./target { Doubt, Target, locate, must_mean }
import ./town { Town }

pub type Relation = at | before | after

pub type Instruction =
  | set_off(leaves_corner: Bool)  // "go straight", when the next clause says how far
  | go_to(Target)
  | go_past(Target)
  | turn(Side, Relation, Target)
  | turn_around

// Says whether a speaker could mean a turn at the stop `corner`, by naming the feature that's at
// the stop `landmark`.
spec fn could_turn_at(
  view: [Stop],
  side: Side,
  relation: Relation,
  feature: Feature,
  landmark: Int,
  corner: Int,
) -> Bool {
  0 <= landmark < view.size
    and 0 <= corner < view.size
    and view[corner].has(:side_street(side))
    and match relation {
      :at => if feature is :building(_) {
        corner == landmark - 1 or corner == landmark + 1
      } else {
        corner == landmark
      }
      :before => corner < landmark
        and every i in corner + 1..landmark { not view[i].has(:side_street(side)) }
      :after => corner > landmark
        and every i in landmark + 1..corner { not view[i].has(:side_street(side)) }
    }
}

// Says whether the instruction has just one meaning in this street, which takes her that many steps
// along it before any turn.
pub spec fn sends_her(behind: [Stop], view: [Stop], instruction: Instruction, steps: Int) -> Bool {
  0 <= steps < view.size and match instruction {
    :set_off(leaves_corner) => view.size > 1
      and steps == if leaves_corner and view[0].has(:corner) { 1 } else { 0 }
    :go_to(goal) => must_mean(behind, view, goal, steps)
    :go_past(landmark) => must_mean(behind, view, landmark, steps - 1)
    :turn(side, relation, landmark) => any index in 0..view.size {
      must_mean(behind, view, landmark, index)
        and could_turn_at(view, side, relation, landmark.feature, index, steps)
        and every other in 0..view.size {
          if could_turn_at(view, side, relation, landmark.feature, index, other) { other == steps }
        }
    }
    :turn_around => steps == 0
  }
}

// Returns how many steps away the side street is that she should turn into.
fn find_turning(
  behind: [Stop],
  view: [Stop],
  side: Side,
  relation: Relation,
  landmark: Target,
) -> Size fails Doubt {
  require view.size >= 1

  claim if succeeds { result < view.size and view[result].has(:side_street(side)) }
  claim if succeeds {
    sends_her(behind, view, :turn(side, relation, landmark), result)
  }

  claim every steps in 0..view.size {
    if sends_her(behind, view, :turn(side, relation, landmark), steps) {
      succeeds and result == steps
    }
  }

  index = locate(behind, view, landmark)
  before = view[..index].find_last_where(stop => stop.has(:side_street(side)))
  after = view[index + 1..]
    .find_where(stop => stop.has(:side_street(side)))
    .map(steps => index + 1 + steps)
  turning: Size? = match (relation, landmark.feature) {
    (:before, _) => before
    (:after, _) => after
    // A building fills its block, so "at the bank" may be the corner at either end of it.
    (:at, :building(building)) => match (before == some(index - 1), after == some(index + 1)) {
      (true, true) => fail Doubt.before_or_after(building)
      (true, false) => before
      (false, true) => after
      (false, false) => none
    }
    (:at, _) => if view[index].has(:side_street(side)) { index } else { none }
  }

  turning else fail Doubt.no_street(side)
}

fn straight_on(from: Pose, steps: Size) -> List<Pose> {
  claim result.size == steps
  claim every i in 0..steps { result[i] == from.ahead(i + 1) }

  List.filled_by(steps, i => from.ahead(i + 1))
}

pub spec fn is_within_a_step(a: Spot, b: Spot) -> Bool {
  (a.x - b.x).abs() + (a.y - b.y).abs() <= 1
}

// Facing another way takes a step, and entering a side street takes one more.
spec fn turning_steps(instruction: Instruction) -> Int {
  match instruction {
    :set_off(_) | :go_to(_) | :go_past(_) => 0
    :turn_around => 1
    :turn(_, _, _) => 2
  }
}

// Returns her pose after each step.
pub fn follow(streets: Town, from: Pose, instruction: Instruction) -> List<Pose> fails Doubt {
  require streets.at(from.spot).is_street()

  claim never panics
  claim terminates

  // She keeps to the streets, and never jumps.
  claim if succeeds {
    every pose in result { streets.at(pose.spot).is_street() }
  }

  claim if succeeds {
    every i in 0..result.size {
      is_within_a_step(if i == 0 { from.spot } else { result[i - 1].spot }, result[i].spot)
    }
  }

  // She follows an instruction if and only if it has just one meaning from where she stands.
  spec passed = sight.look_back(streets, from)
  spec seen = sight.look(streets, from)
  claim if succeeds {
    sends_her(passed, seen, instruction, result.size - turning_steps(instruction))
  }

  claim every steps in 0..seen.size {
    if sends_her(passed, seen, instruction, steps) {
      succeeds and result.size == steps + turning_steps(instruction)
    }
  }

  // Until she turns, she keeps straight on.
  claim if succeeds {
    every i in 0..result.size - turning_steps(instruction) { result[i] == from.ahead(i + 1) }
  }

  claim if instruction is :turn_around { succeeds and result == [from.turned_around()] }

  // She walks straight to what was named, as she sees it from where she stands.
  claim if succeeds and instruction is :go_to(goal) {
    result == straight_on(from, result.size)
      and sight.is_at(streets, from.ahead(result.size), goal.feature)
  }

  // She turns to her own left or right, at the corner that was named, and steps into that street.
  claim if succeeds and instruction is :turn(side, _, _) {
    result.size >= 2
      and result[result.size - 2] == from.ahead(result.size - 2).turned(side)
      and result.last() == from.ahead(result.size - 2).turned(side).ahead(1)
  }

  behind = sight.look_back(streets, from)
  view = sight.look(streets, from)
  match instruction {
    :set_off(leaves_corner) => {
      if view[0].is_end { fail Doubt.street_ends }
      straight_on(from, if leaves_corner and view[0].has(:corner) { 1 } else { 0 })
    }
    :go_to(goal) => straight_on(from, locate(behind, view, goal))
    :go_past(landmark) => {
      steps = locate(behind, view, landmark)
      if view[steps].is_end { fail Doubt.street_ends }
      straight_on(from, steps + 1)
    }
    :turn(side, relation, landmark) => {
      steps = find_turning(behind, view, side, relation, landmark)
      turned = from.ahead(steps).turned(side)
      straight_on(from, steps) + [turned, turned.ahead(1)]
    }
    :turn_around => [from.turned_around()]
  }
}

// Returns where the building is that an instruction takes her to, past or round. It's none if she
// can't find it, or if it could be either of two that face each other.
pub fn building_for(streets: Town, from: Pose, instruction: Instruction) -> Spot? {
  // It's a building that the instruction could mean, at the only stop that it could mean.
  spec passed = sight.look_back(streets, from)
  spec seen = sight.look(streets, from)
  claim if result is some(spot) {
    instruction is :go_to(named) | :go_past(named) | :turn(_, _, named)
      and named.feature is :building(building) | :building_on(building, _)
      and streets.at(spot) == :building(building)
      and any index in 0..seen.size {
        must_mean(passed, seen, named, index)
          and (spot == from.ahead(index).beside(:left) or spot == from.ahead(index).beside(:right))
      }
  }

  :go_to(goal) | :go_past(goal) | :turn(_, _, goal) = instruction else return none
  (behind, view) = (sight.look_back(streets, from), sight.look(streets, from))
  steps = locate(behind, view, goal) catch _ { return none }
  from.ahead(steps).beside(try target.side_of(behind, view, goal, steps))
}
