// Who or what an "está" clause is about.
part of clauses

// Says whether it's a building with no preposition, as the subject of "está" is.
fn is_subject(phrase: Phrase) -> Bool { phrase.part.is_bare_building() }

// "Estás" is a slip for "está" only if a building is its subject. Otherwise it says where she is.
fn is_about_her(group: [Phrase]) -> Bool {
  group.any(phrase => phrase.means_you_are) and not group.any(is_subject)
}
