// The terms that the rules for splitting a line are written in.
part of clauses

// The phrases of one clause, or of a piece that may yet become part of one.
type Group = List<Phrase>

fn verb_in(group: [Phrase]) -> Verb? {
  for phrase in group {
    if phrase.part is :verb(verb) { return verb }
  }

  none
}

fn has_side(group: [Phrase]) -> Bool { group.any(phrase => phrase.part is :side(_)) }

fn is_yes_or_no(group: [Phrase]) -> Bool { group is [Phrase { part: :answer(_), .. }] }

// Says whether that group is the line's first, apart from a "sí" or "no".
fn is_opening(groups: [Group], index: Int) -> Bool {
  index == 0 or index == 1 and is_yes_or_no(groups[0])
}

fn is_usable(phrase: Phrase) -> Bool { phrase.part is not :unknown(_) | :stray }

fn is_aside(phrase: Phrase) -> Bool { phrase.part is :link(:aside) }

fn is_veras(phrase: Phrase) -> Bool { phrase.means_you_will_see }

fn is_bare_number(phrase: Phrase) -> Bool { phrase.part is :distance(_, :unstated) }

// Says whether it's a building with no preposition, as the subject of "está" is.
fn is_subject(phrase: Phrase) -> Bool { phrase.part.is_bare_building() }

// A place is somewhere along her street, as in "en el semáforo", "la segunda" or "después de dos
// cuadras". A turn or a walk may take one.
fn names_place(phrase: Phrase) -> Bool { phrase.part is :mention(_) | :after_blocks(_, _) }

// A description can follow "está", as "enfrente del banco" does. Some, such as "en la esquina", are
// places too, and which they are depends on the verb that gets them.
fn is_description(phrase: Phrase) -> Bool { phrase.description() is not none }

fn is_side_or_description(phrase: Phrase) -> Bool {
  phrase.part is :side(_) or is_description(phrase)
}

fn is_here_or_there(phrase: Phrase) -> Bool { phrase.part is :here | :there }

// A building's whereabouts are its side, its descriptions and any "aquí" or "ahí".
fn gives_whereabouts(phrase: Phrase) -> Bool {
  is_side_or_description(phrase) or is_here_or_there(phrase)
}

// Says whether it has a side or description and nothing but whereabouts, as "ahí a la derecha y al
// final" does.
fn is_only_whereabouts(group: [Phrase]) -> Bool {
  group.any(is_side_or_description)
    and group.all(phrase => gives_whereabouts(phrase) or phrase.part is :conjunction)
}

// Says whether that group is a short answer that says where a building is.
fn is_whereabouts_answer(groups: [Group], index: Int, gap: Gap?) -> Bool {
  gap?.wants_whereabouts() == true
    and is_opening(groups, index)
    and is_only_whereabouts(groups[index])
}
