// The buildings that the learner has mentioned, for a lone "enfrente" or "al lado" to refer to.
import ./town { Building }

// The building that a clause is about, and those in its descriptions.
pub data Named { own: Building, landmarks: List<Building> }

// If it `was_goal`, it was a clause's own building, so that clause may tell the cafés apart.
pub data Referent { building: Building, was_goal: Bool }

// `other` stands in when `latest` is the building that's being described.
pub type Memory { latest: Referent? = none, other: Referent? = none }
  claim @other is none or @other?.building != @latest?.building

pub fn Memory.new() -> Memory { Memory {} }

// Returns none if no other building was mentioned, or if several could be meant.
pub fn Memory.landmark_for(self, described: Building) -> Referent? {
  claim result?.building != described

  if @latest?.building == described { @other } else { @latest }
}

// A clause that she'll never get to can't take her anywhere.
pub fn Memory.note(edit self, named: Named, is_reached: Bool = true) {
  // The clause's own building comes first.
  claim every described: Building {
    if described != named.own {
      @landmark_for(described) == Referent { building: named.own, was_goal: is_reached }
    }
  }

  // Another serves only for that one, and only if it's the only other, whatever their order.
  spec names_others = named.landmarks.any(building => building != named.own)
  claim every building: Building {
    if names_others {
      (@landmark_for(named.own)?.building == building)
        == (building != named.own
          and named.landmarks.all(each => each == building or each == named.own))
    }
  }

  claim if names_others { @landmark_for(named.own)?.was_goal != true }
  claim if not names_others {
    @landmark_for(named.own) == (old self).landmark_for(named.own)
  }

  Named { own, landmarks } = named
  @other = match landmarks.first_where(building => building != own) {
    none => @landmark_for(own)
    some(first) if landmarks.all(building => building == first or building == own) => Referent {
      building: first,
      was_goal: false,
    }
    some(_) => none
  }

  @latest = Referent { building: own, was_goal: is_reached }
}
