// The buildings that the learner has mentioned, for a lone "enfrente" or "al lado" to refer to.
import ./town { Place }

// Two are enough, since only the one that's being described is ever passed over.
pub type Memory { latest: Place? = none, other: Place? = none }

pub fn Memory.new() -> Memory { Memory {} }

// Returns the building that was mentioned last, apart from the one that's described.
pub fn Memory.landmark_for(self, described: Place) -> Place? {
  if @latest == described { @other } else { @latest }
}

pub fn Memory.note(edit self, places: [Place]) {
  for place in places {
    if @latest != place { @other = replace(edit @latest, place) }
  }
}
