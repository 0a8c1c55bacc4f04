// Keeps a stretch that she can't make sense of in one piece, so that none of it is walked.
part of clauses

// Undoes the cuts between verbs in a stretch that she can't make sense of. In "vas a girar a la
// derecha", what follows "vas a" isn't a command with a slip in it.
fn join_nonsense(take groups: List<Group>) -> List<Group> {
  troubled = Set.of(groups.flat_map(group => trouble_in(group).map(phrase => phrase.stretch)))
  var joined = List<Group>()
  for group in take groups {
    stretch = group[0].stretch
    if troubled.has(stretch)
        and edit joined.last() is some(previous)
        and previous.last()?.stretch == stretch {
      previous.append(group)
    } else {
      joined.push(group)
    }
  }

  joined
}

// Returns the words that she can't use, or the whole group if it makes no sense even without them.
fn trouble_in(group: [Phrase]) -> Group {
  rest_makes_sense = meaning.makes_sense(clause_of(group.filter(is_usable)))
  group.filter(phrase => not (rest_makes_sense and is_usable(phrase)))
}
