// The buildings that the learner has mentioned, for a lone "enfrente" or "al lado" to refer to.
import ./description { Landmark }
import ./town { Building }

// The building that a clause is about, and those in its descriptions.
pub data Named { own: Building, landmarks: List<Building> }

// `other` stands in when `latest` is the building that's being described.
pub type Memory { latest: Landmark? = none, other: Landmark? = none }
  claim @other is none or @other?.kind() != @latest?.kind()

pub fn Memory.new() -> Memory { Memory {} }

// Returns none if no other building was mentioned, or if several could be meant.
pub fn Memory.landmark_for(self, described: Building) -> Landmark? {
  claim result?.kind() != described

  if @latest?.kind() == described { @other } else { @latest }
}

// A clause about a café makes that "that café", unless she'll never reach the clause.
pub fn Memory.note(edit self, named: Named, is_reached: Bool = true) {
  // The clause's own building comes first.
  claim every described: Building {
    if described != named.own {
      @landmark_for(described)
        == if named.own is :cafe and is_reached { :that_cafe } else { :building(named.own) }
    }
  }

  // Another serves only for that one, and only if it's the only other, whatever their order.
  spec names_others = named.landmarks.any(building => building != named.own)
  claim every building: Building {
    if names_others {
      (@landmark_for(named.own)?.kind() == building)
        == (building != named.own
          and named.landmarks.all(each => each == building or each == named.own))
    }
  }

  // A café that was only in a description may be either one.
  claim if names_others { @landmark_for(named.own) is none | some(:building(_)) }
  claim if not names_others {
    @landmark_for(named.own) == (old self).landmark_for(named.own)
  }

  Named { own, landmarks } = named
  @other = match landmarks.first_where(building => building != own) {
    none => @landmark_for(own)
    some(first) if landmarks.all(building => building == first or building == own) =>
      :building(first)
    some(_) => none
  }

  @latest = if own is :cafe and is_reached { :that_cafe } else { :building(own) }
}
