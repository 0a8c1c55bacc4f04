// Compares the visitor with the plain walker.
import ../../geometry { Pose }
import ../../meaning
import ../../town { Building, Town }
import ../../visit { Visit }
import ./plain { Ask, Walker }

pub fn walker_at(streets: Town, pose: Pose) -> Walker {
  Walker { streets, x: pose.spot.x, y: pose.spot.y, dx: pose.heading.dx, dy: pose.heading.dy }
}

// Checks that she stands where the plain walker does, and asks what it would.
pub fn check_visit(visit: Visit, walker: Walker, ask: Ask?) {
  has_right_status = if ask is none {
    visit.status == if walker.is_by(:building(:bakery)) { :arrived } else { :listening }
  } else if ask is some(:none_fits(parts)) {
    (earlier, last) = (parts[..parts.size - 1].join(", "), parts[parts.size - 1])
    named = if parts.size == 1 { last } else { "{earlier} y {last}" }
    visit.status.question() is some(:doubt(:none_fits(_)))
      and visit.conversation.last() is some(:question(_, said))
      and Building.all.any(
        building => said.spanish.ends_with(" {building.spanish} {named}. ¿Qué hago?")
      )
  } else {
    visit.status.question() is some(question) and as_ask(question) == ask
  }

  if not has_right_status or walker_at(walker.streets, visit.pose) != walker {
    told = visit.conversation.filter_map(line => if line is :directions(text) {
      some(text)
    } else {
      none
    })

    panic(
      "after {told.last_items(4)} she's at {visit.pose}, {visit.status}, but the plain walker is at {(walker.x, walker.y)}, asking {[ask]}"
    )
  }
}

table as_ask(question: meaning.Question) -> Ask? {
  :which_side                 => :which_side
  :how_far                    => :how_far
  :straight_or_right          => :straight_or_right
  :doubt(:which_one(_))       => :which_one
  :doubt(:count_this_one(_))  => :count_this_one
  :doubt(:before_or_after(_)) => :before_or_after
  :doubt(:too_few(_, seen))   => :too_few(seen)
  :doubt(:not_here(_))        => :not_here
  :doubt(:no_street(_))       => :no_street
  :doubt(:street_ends)        => :street_ends
  _                           => none
}
