// The buildings that the learner has mentioned, for a lone "enfrente" or "al lado" to refer to.
import ./town { Place }

// Two are enough, since only the one that's being described is ever passed over.
pub type Memory { latest: Place? = none, other: Place? = none }
  claim @other is none or @other != @latest

pub fn Memory.new() -> Memory { Memory {} }

// Returns the building that was mentioned last, apart from the one that's described.
pub fn Memory.landmark_for(self, described: Place) -> Place? {
  claim result != described

  if @latest == described { @other } else { @latest }
}

pub fn Memory.note(edit self, places: [Place]) {
  claim every described: Place {
    @landmark_for(described)
      == (last_but(places, described) else (old self).landmark_for(described))
  }

  for place in places {
    if @latest != place { @other = replace(edit @latest, place) }
  }
}

spec fn last_but(places: [Place], described: Place) -> Place? {
  decreases places.size

  last = try places.last()
  if last != described { last } else { last_but(places[..places.size - 1], described) }
}
