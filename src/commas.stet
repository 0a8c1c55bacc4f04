// Where a clause ends inside a sentence, which is the phrases between two links. The sentence is
// cut into fragments, and then each fragment either starts a clause or joins the one before it.
part of clauses

// Cuts a sentence at each comma, and before a second verb.
fn split_at_verbs(sentence: [Phrase]) -> List<Group> {
  var groups = List<Group>(), group = List<Phrase>()
  for phrase in sentence {
    if phrase.part is :comma {
      groups.push(replace(edit group, []))
      continue
    }

    if phrase.part is :verb(verb) and verb_in(group) is some(earlier) {
      // In "gira a la derecha la panadería está aquí", the building goes with the second verb.
      has_subject = verb is :be and earlier is not :pass and is_subject(group[group.size - 1])
      subject = group.split_off(if has_subject { group.size - 1 } else { group.size })
      groups.push(replace(edit group, subject))
    }

    group.push(phrase)
  }

  groups.push(group)
  groups.filter(each => not each.is_empty())
}

// Joins the fragments into clauses, which come after any that are already `joined`.
fn join_fragments(fragments: [Group], take joined: List<Group> = []) -> List<Group> {
  for index, fragment in fragments {
    if joined.is_empty() or starts_clause(joined[joined.size - 1], fragments[index..]) {
      joined.push([])
    }

    joined[joined.size - 1].extend(fragment)
  }

  joined
}

// Says whether the first upcoming fragment starts a clause, or else joins `previous`. The first
// rule that fits decides. In the examples, that fragment is in brackets.
fn starts_clause(previous: [Phrase], upcoming: [Group]) -> Bool {
  fragment = upcoming[0]

  // "No, [gira a la derecha]" and "dos, [gira a la derecha]" open with a short answer.
  if is_yes_or_no(previous) { return true }
  if is_bare_number(previous[0]) and verb_in(fragment) is not none { return true }

  // In "gira a la izquierda, en el semáforo, [a la izquierda]", either turn could have the place.
  // As one clause with two sides, they make no sense to her, so she doesn't guess.
  if is_bare_side(upcoming) and has_loose_place(previous) { return false }

  // In "está a la derecha, [enfrente del banco], gira a la derecha", the turn can't take it.
  if stays_a_description(previous, upcoming) { return false }

  // In "a la izquierda, [en el semáforo], gira a la derecha", the turn that has a verb takes it.
  if has_side(previous) and introduces_plain_turn(upcoming) { return true }

  // In "da media vuelta, [a la izquierda]", the side can only be a turn of its own.
  if has_side(fragment) and not could_take_side(previous) { return true }

  // In "la segunda a la derecha, [está enfrente del banco]", the first part can only be a turn.
  if is_turn_before_description(previous, fragment) { return true }

  // What has no verb waits for one, as in "en el semáforo, [gira a la derecha]". But in "a la
  // derecha, [sigue una cuadra]", it's a turn that the verb has no use for.
  if verb_in(previous) is none {
    return has_side(previous) and verb_in(fragment) is not none | some(:be | :turn)
  }

  // A clause goes on, as in "sigue recto, [hasta el banco]", until another verb or that verb's
  // place, as in "sigue recto, [después del banco], gira a la derecha".
  verb_in(fragment) is not none or introduces_turn(upcoming)
}

// Says whether the first fragment is a side with no place or verb. In "a la derecha, está el
// hotel", it gets its verb from the next.
fn is_bare_side(upcoming: [Group]) -> Bool {
  next_takes_it = upcoming.get(1) is some(next) and verb_in(next) == :be and not has_side(next)
  has_side(upcoming[0])
    and verb_in(upcoming[0]) is none
    and not upcoming[0].any(names_place)
    and not next_takes_it
}

// Says whether it's a whole turn and then, after a comma, its only place. Or it's "está" and a side
// and then, after a comma, a description that a turn could have.
fn has_loose_place(group: [Phrase]) -> Bool {
  describes = verb_in(group) == :be and is_description(group[group.size - 1])
  place = group.last_items(if describes { 1 } else { group.size }).first_where(names_place)
    else return false

  (describes or verb_in(group) is none | some(:go | :turn))
    and has_side(group)
    and group.all(
      phrase => phrase.stretch < place.stretch or phrase.part is not :side(_) | :verb(_)
    )
}

// Says whether the first fragment goes on describing a building, since no later turn can take it.
fn stays_a_description(previous: [Phrase], upcoming: [Group]) -> Bool {
  verb_in(previous) == :be
    and verb_in(upcoming[0]) is none
    and is_description(upcoming[0][0])
    and not (has_side(previous) and has_side(upcoming[0]))
    and not turn_can_take(upcoming)
}

// Says whether the first fragment is the place for a turn that has a side, and no other place.
fn introduces_plain_turn(upcoming: [Group]) -> Bool {
  introduces_turn(upcoming) and has_side(upcoming[1]) and not upcoming[1].any(names_place)
}

fn could_take_side(group: [Phrase]) -> Bool {
  not group.any(phrase => phrase.part is :side(_) | :distance(_, _) | :verb(:turn_around))
}

// Says whether `previous` is a turn whose place is no description, and the fragment has one.
fn is_turn_before_description(previous: [Phrase], fragment: [Phrase]) -> Bool {
  verb_in(fragment) == :be
    and fragment.any(is_description)
    and previous.any(phrase => names_place(phrase) and not is_description(phrase))
    and meaning.is_turn(clause_of(previous))
}

// Says whether the first fragment is a place, and the next a turn that may have it.
fn introduces_turn(upcoming: [Group]) -> Bool {
  [fragment, next, ..] = upcoming else return false
  says_where = fragment[0].part is :after_blocks(_, _)
    | :mention(Mention { preposition: some(:at | :to | :before | :after), .. })
  says_where and (verb_in(next) == :turn or turn_can_take(upcoming))
}

// Says whether the first fragment and the verb after it make a turn. "Ve" is one only with a side.
fn turn_can_take(upcoming: [Group]) -> Bool {
  [fragment, next, ..] = upcoming else return false
  if verb_in(next) is not some(:turn | :go) { return false }
  turn = if is_rest_of_turn(next, upcoming[2..]) { next + upcoming[2] } else { copy next }
  clause = clause_of((fragment + turn).filter(is_usable))
  if clause.verb == :turn {
    meaning.makes_sense(clause)
  } else {
    has_side(turn) and meaning.is_turn(clause)
  }
}

// Says whether the first fragment is the turn's side, or a place that no later verb could have.
fn is_rest_of_turn(turn: [Phrase], upcoming: [Group]) -> Bool {
  fragment = upcoming.first() else return false
  if has_side(fragment) { return not has_side(turn) and is_bare_side(upcoming) }
  verb_in(fragment) is none
    and fragment.any(names_place)
    and upcoming.get(1).map(next => verb_in(next) is some(:turn | :go)) != true
}
