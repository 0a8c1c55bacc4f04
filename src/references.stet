// Finds the landmark for a lone "enfrente" or "al lado".
part of clauses

// A clause's own landmarks count only for later ones, or the order of its descriptions would
// matter. A clause that names no subject is about `unnamed`.
fn with_landmarks(
  take groups: List<List<Phrase>>,
  earlier: Memory,
  unnamed: Place,
) -> List<List<Phrase>> {
  var memory = earlier
  for edit group in groups {
    subject = subject_of(group) else unnamed
    for edit phrase in group { phrase.refer_back(memory, subject) }
    memory.note(buildings_in(group))
  }

  groups
}

fn subject_of(group: [Phrase]) -> Place? {
  for phrase in group {
    if phrase.part is :mention(Mention { noun: some(:building(place)), .. }) { return place }
  }

  none
}

fn buildings_in(group: [Phrase]) -> List<Place> { group.flat_map(phrase => phrase.buildings()) }
