// Who or what an "está" clause is about.
part of clauses

fn has_unclear_subject(group: [Phrase]) -> Bool { is_about_her(group) or may_be_seen_later(group) }

// "Estás" is a slip for "está" only if a building is its subject. Otherwise it says where she is.
fn is_about_her(group: [Phrase]) -> Bool {
  group.any(phrase => phrase.means_you_are) and not group.any(is_subject)
}

// In "verás el parque a la izquierda y después el museo", the museum is a second thing to see, and
// not a landmark that lacks its "de". That's beyond her, so the clause ends in front of it.
fn end_lists(groups: [Group], line: [Phrase]) -> List<Group> {
  var found = List<Group>(), is_listing = false
  for group in groups {
    cut = if is_listing and verb_in(group) is none and is_listed(group[0], line) {
      0
    } else {
      is_listing = group.any(is_veras)
      find_listed(group, line) else group.size
    }

    if cut > 0 { found.push(without_last_link(group[..cut])) }
    if cut < group.size {
      found.push([Phrase { ..group[cut], part: :stray }] + group[cut + 1..])
    }
  }

  found
}

// Returns where a second building starts, after "verás" and its own.
fn find_listed(group: [Phrase], line: [Phrase]) -> Size? {
  start = max(try group.find_where(is_veras), try group.find_where(is_subject)) + 1
  start + try group[start..].find_where(phrase => is_listed(phrase, line))
}

// A comma is enough for "antes" and "después", which a "de" would turn into their opposites.
fn is_listed(phrase: Phrase, line: [Phrase]) -> Bool {
  if not phrase.lacks_de { return false }
  last =
    line[..phrase.index].find_last_where(each => each.part is not :link(_) | :comma | :courtesy)
  gap = line[(last else 0)..phrase.index]
  match gap.last_where(each => each.part is :link(_)) {
    some(link) => link.part is :link(:y | :aside)
    none => is_sequence(phrase) and gap.any(each => each.part is :comma)
  }
}

fn is_sequence(phrase: Phrase) -> Bool {
  phrase.part is :mention(Mention { preposition: some(:before | :after), .. })
}

// "Verás después el museo" may mean that she'll see the museum later.
fn may_be_seen_later(group: [Phrase]) -> Bool {
  verb = group.find_where(is_veras) else return false
  group[verb..].any(phrase => phrase.lacks_de) and not group.any(is_subject)
}
