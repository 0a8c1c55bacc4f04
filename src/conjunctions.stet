// Where "y" joins an "está" clause's descriptions and side, and so doesn't end the clause.
part of clauses

// Returns a group of phrases for each clause. `line` also has those that aren't significant.
fn group_sentences(significant: [Phrase], line: [Phrase], wants_place: Bool) -> List<List<Phrase>> {
  var groups = List<List<Phrase>>()
  for sentence in significant.split_where(phrase => phrase.part is :link) {
    may_be_answer = wants_place and is_opening(groups, groups.size - 1)
    fragments = split_at_verbs(sentence)
    apart = join_fragments(fragments)
    if apart.first() is some(next)
        and edit groups.last() is some(previous)
        and y_between(previous, next, line) is some(y)
        and (is_describing(previous) or may_be_answer and only_places(previous))
        and describes_further(previous, fragments[0], next) {
      previous.push(y)
      previous.extend(fragments[0])
      groups.append(join_fragments(fragments[1..], groups.split_off(groups.size - 1)))
    } else {
      groups.append(apart)
    }
  }

  groups
}

// Makes one clause of "después del parque y antes del museo está la panadería". What comes first
// stays apart if it's an instruction by itself, or may be the answer to her question.
fn join_before_verbs(
  take groups: List<List<Phrase>>,
  line: [Phrase],
  topic: Noun,
  wants_place: Bool,
) -> List<List<Phrase>> {
  var joined = List<List<Phrase>>(), run = List<Phrase>(), run_start = 0
  for group in take groups {
    y = if run.is_empty() or not is_placing(group[0]) { none } else { y_between(run, group, line) }
    if y is some(conjunction) and (verb_in(group) == :be or only_places(group)) {
      run.push(conjunction)
      run.extend(group)
      if verb_in(group) == :be {
        joined.truncate(run_start)
        joined.push(replace(edit run, []))
        continue
      }
    } else {
      run.clear()
      run_start = joined.size
      if only_places(group) {
        alone = clause_of(group)
        is_about_topic = alone.mention()?.noun == topic
        may_be_answer = is_opening(joined, joined.size) and (wants_place or is_about_topic)
        if not may_be_answer and not meaning.makes_sense(alone) { run.extend(group) }
      }
    }

    joined.push(group)
  }

  joined
}

// Says whether that group is the line's first, apart from a "sí" or "no".
fn is_opening(groups: [List<Phrase>], index: Int) -> Bool {
  index == 0 or index == 1 and groups[0] is [Phrase { part: :answer(_), .. }]
}

// Returns the "y", as part of a clause, if it's the only joining word between the two.
fn y_between(first: [Phrase], second: [Phrase], line: [Phrase]) -> Phrase? {
  gap = line[first[first.size - 1].index + 1..second[0].index]
  [link] = gap.filter(phrase => phrase.part is :link) else return none
  if link.wording == "y" { Phrase { ..link, part: :conjunction } } else { none }
}

// Says whether it's an "está" clause that has begun to say where the building is.
fn is_describing(group: [Phrase]) -> Bool {
  verb_in(group) == :be and group.any(phrase => locates(phrase) or phrase.part is :straight)
}

// Says whether the fragment after a "y" is about the same building as `previous`. `apart` is the
// clause that the fragment would otherwise start.
fn describes_further(previous: [Phrase], fragment: [Phrase], apart: [Phrase]) -> Bool {
  if not is_placing(fragment[0]) or verb_in(fragment) is not none { return false }
  if not fragment.all(is_usable) or has_side(fragment) and has_side(previous) { return false }
  if only_places(apart) and not (has_side(apart) and has_side(previous)) { return true }

  // In "y al final, verás el hotel", the next clause would have nothing else to go by.
  if apart.find_where(phrase => phrase.part == :verb(:be)) is some(verb) {
    return apart[verb..].any(locates)
  }

  // In "y en la esquina, gira", the turn takes it.
  not meaning.makes_sense(clause_of(apart.filter(is_usable)))
}

fn is_placing(phrase: Phrase) -> Bool { phrase.part is :side(_) or is_description(phrase) }

fn locates(phrase: Phrase) -> Bool { is_placing(phrase) or phrase.part is :here | :there }

// Says whether the group says where a building is, and nothing else.
fn only_places(group: [Phrase]) -> Bool {
  group.any(is_placing) and group.all(phrase => locates(phrase) or phrase.part is :conjunction)
}
