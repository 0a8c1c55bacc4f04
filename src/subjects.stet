// Who or what an "está" clause is about.
part of clauses

fn has_unclear_subject(group: [Phrase]) -> Bool { is_about_her(group) or may_be_seen_later(group) }

// "Estás" is a slip for "está" only if a building is its subject. Otherwise it says where she is.
fn is_about_her(group: [Phrase]) -> Bool {
  group.any(phrase => phrase.means_you_are) and not group.any(is_subject)
}

// "Verás después el museo" may mean that she'll see the museum later.
fn may_be_seen_later(group: [Phrase]) -> Bool {
  verb = group.find_where(is_veras) else return false
  group[verb..].any(phrase => phrase.lacks_de) and not group.any(is_subject)
}
