// Finds the landmark for a lone "enfrente" or "al lado".
part of clauses

// A clause's own landmarks count only for later ones, or the order of its descriptions would
// matter.
fn with_landmarks(take groups: List<Group>, earlier: Memory, gap: Gap?) -> List<Group> {
  var memory = earlier
  for index in 0..groups.size {
    own = own_building(groups, index, gap)
    for edit phrase in groups[index] { phrase.refer_back(memory, own) }
    if named_in(groups, index, gap) is some(named) { memory.note(named) }
  }

  groups
}

// Returns none if the group names no building, though it may imply one.
fn named_in(groups: [Group], index: Size, gap: Gap?) -> Named? {
  landmarks = groups[index].flat_map(phrase => phrase.landmarks())
  if building_in(groups[index]) is none and landmarks.is_empty() { return none }
  Named { own: own_building(groups, index, gap), landmarks }
}

// With none named, a short answer is about the one that she asked about, and a clause the bakery.
fn own_building(groups: [Group], index: Size, gap: Gap?) -> Building {
  if building_in(groups[index]) is some(building) { return building }
  if is_whereabouts_answer(groups, index, gap) and gap?.asked.topic() is some(:building(building)) {
    return building
  }

  :bakery
}

fn building_in(group: [Phrase]) -> Building? {
  for phrase in group {
    if phrase.part is :mention(Mention { noun: some(:building(building)), .. }) { return building }
  }

  none
}
