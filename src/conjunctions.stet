// Where "y" joins an "está" clause's descriptions and side, and so doesn't end the clause.
part of clauses

// Returns a group of phrases for each clause. `line` also has those that aren't significant.
fn group_sentences(significant: [Phrase], line: [Phrase], wants_place: Bool) -> List<List<Phrase>> {
  var groups = List<List<Phrase>>()
  for sentence in significant.split_where(phrase => phrase.part is :link) {
    may_be_answer = wants_place and is_opening(groups, groups.size - 1)
    fragments = split_at_verbs(sentence)
    apart = join_fragments(fragments)
    if apart.first() is some(next)
        and edit groups.last() is some(previous)
        and y_between(previous, next, line) is some(y)
        and (is_describing(previous) or may_be_answer and only_places(previous))
        and describes_further(previous, fragments[0], next) {
      previous.push(y)
      previous.extend(fragments[0])
      groups.append(join_fragments(fragments[1..], groups.split_off(groups.size - 1)))
    } else {
      groups.append(apart)
    }
  }

  groups
}

// Makes one clause of "a la derecha y antes del museo está la panadería".
fn join_before_verbs(
  take groups: List<List<Phrase>>,
  line: [Phrase],
  gap: Gap?,
) -> List<List<Phrase>> {
  var joined = List<List<Phrase>>()
  for group in take groups {
    is_pointing = verb_in(group) == :be and not is_about_her(group)

    // This grows at its front, so it's kept in reverse.
    var run = group.reversed(), is_sided = has_side(group)
    while is_pointing
        and joined.last() is some(first)
        and only_places(first)
        and not (is_sided and has_side(first))
        and not ends_with_answer(joined, gap)
        and is_placing(run[run.size - 1])
        and y_between(first, run.last_items(1), line) is some(y) {
      is_sided = is_sided or has_side(first)
      run.push(y)
      run.append(first.reversed())
      joined.truncate(joined.size - 1)
    }

    run.reverse()
    joined.push(run)
  }

  joined
}

// Says whether the last of the groups answers her question about a turn or a walk.
fn ends_with_answer(groups: [List<Phrase>], gap: Gap?) -> Bool {
  gap is some(open)
    and open.asked.meant_verb() is not :be
    and is_opening(groups, groups.size - 1)
    and open.is_filled_by(clause_of(groups[groups.size - 1]))
}

// Says whether that group is the line's first, apart from a "sí" or "no".
fn is_opening(groups: [List<Phrase>], index: Int) -> Bool {
  index == 0 or index == 1 and groups[0] is [Phrase { part: :answer(_), .. }]
}

// Returns the "y", as part of a clause, if it's the only joining word between the two.
fn y_between(first: [Phrase], second: [Phrase], line: [Phrase]) -> Phrase? {
  gap = line[first[first.size - 1].index + 1..second[0].index]
  [link] = gap.filter(phrase => phrase.part is :link) else return none
  if link.wording == "y" { Phrase { ..link, part: :conjunction } } else { none }
}

// Says whether it's an "está" clause that has begun to say where the building is.
fn is_describing(group: [Phrase]) -> Bool {
  verb_in(group) == :be and group.any(phrase => locates(phrase) or phrase.part is :straight)
}

// Says whether the fragment after a "y" is about the same building as `previous`. `apart` is the
// clause that the fragment would otherwise start.
fn describes_further(previous: [Phrase], fragment: [Phrase], apart: [Phrase]) -> Bool {
  if not is_placing(fragment[0]) or verb_in(fragment) is not none { return false }
  if not fragment.all(is_usable) or has_side(fragment) and has_side(previous) { return false }
  if only_places(apart) and not (has_side(apart) and has_side(previous)) { return true }

  // In "y al final, verás el hotel", the next clause would have nothing else to go by.
  if apart.find_where(phrase => phrase.part == :verb(:be)) is some(verb) {
    return apart[verb..].any(locates)
  }

  // In "y en la esquina, gira", the turn takes it.
  not meaning.makes_sense(clause_of(apart.filter(is_usable)))
}

fn is_placing(phrase: Phrase) -> Bool { phrase.part is :side(_) or is_description(phrase) }

fn locates(phrase: Phrase) -> Bool { is_placing(phrase) or phrase.part is :here | :there }

// Says whether the group says where a building is, and nothing else.
fn only_places(group: [Phrase]) -> Bool {
  group.any(is_placing) and group.all(phrase => locates(phrase) or phrase.part is :conjunction)
}
