// Where "y" joins an "está" clause's descriptions and side, and so doesn't end the clause. So may
// "ahora" and "entonces".
part of clauses

// Returns a group of phrases for each clause. `line` also has those that aren't significant.
fn group_sentences(significant: [Phrase], line: [Phrase], gap: Gap?) -> List<Group> {
  var groups = List<Group>()
  for sentence in significant.split_where(phrase => phrase.part is :link(_)) {
    follows_answer = not groups.is_empty() and is_whereabouts_answer(groups, groups.size - 1, gap)
    fragments = split_at_verbs(sentence)
    apart = join_fragments(fragments)
    if apart.first() is some(next)
        and edit groups.last() is some(previous)
        and link_between(previous, next, line) is some(link)
        and (not is_aside(link) or verb_in(next) is none)
        and (has_begun_whereabouts(previous) or follows_answer)
        and describes_further(previous, fragments[0], next) {
      previous.push(as_conjunction(link))
      previous.extend(fragments[0])
      groups.append(join_fragments(fragments[1..], groups.split_off(groups.size - 1)))
    } else if apart.first() is some(next)
        and groups.last() is some(previous)
        and across_aside(previous, sentence, next, line) is some(regrouped)
        and not ends_with_answer(groups, gap, next) {
      groups.truncate(groups.size - 1)
      groups.append(regrouped)
    } else {
      groups.append(apart)
    }
  }

  groups
}

// Makes one clause of "a la derecha y antes del museo está la panadería".
fn join_before_verbs(take groups: List<Group>, line: [Phrase], gap: Gap?) -> List<Group> {
  var joined = List<Group>()
  for group in take groups {
    has_be = verb_in(group) == :be and not is_about_her(group)

    // This grows at its front, so it's kept in reverse.
    var run = group.reversed(), is_sided = has_side(group)
    while has_be
        and joined.last() is some(first)
        and is_only_whereabouts(first)
        and not (is_sided and has_side(first))
        and not ends_with_answer(joined, gap, group)
        and run.last_where(phrase => not is_here_or_there(phrase)) is some(next)
        and is_side_or_description(next)
        and link_between(first, run.last_items(1), line) is some(link) {
      is_sided = is_sided or has_side(first)
      run.push(as_conjunction(link))
      run.append(first.reversed())
      joined.truncate(joined.size - 1)
    }

    run.reverse()
    joined.push(run)
  }

  joined
}

// Says whether the last of the groups answers her question. If that's about an "está" clause, a
// side or description is no answer in front of another "está".
fn ends_with_answer(groups: [Group], gap: Gap?, next: [Phrase]) -> Bool {
  open = gap else return false
  last = groups.size - 1
  is_opening(groups, last)
    and not (open.asked.meant_verb() is :be
      and is_only_whereabouts(groups[last])
      and verb_in(next) == :be)
    and open.is_filled_by(draft_of(groups[last], is_whereabouts_answer(groups, last, gap)))
}

// Returns the joining word between the two, if there's just a "y" or asides.
fn link_between(first: [Phrase], second: [Phrase], line: [Phrase]) -> Phrase? {
  between = line[first[first.size - 1].index + 1..second[0].index]
  links = between.filter(phrase => phrase.part is :link(_))
  if not links.all(is_aside) and links is not [Phrase { part: :link(:y), .. }] { return none }
  links.first()
}

fn as_conjunction(link: Phrase) -> Phrase { Phrase { ..link, part: :conjunction } }

fn without_last_link(group: [Phrase]) -> Group {
  group[..if group.last()?.part == :conjunction { group.size - 1 } else { group.size }]
}

// Says whether it's an "está" clause that has begun to say where the building is.
fn has_begun_whereabouts(group: [Phrase]) -> Bool {
  verb_in(group) == :be
    and group.any(phrase => gives_whereabouts(phrase) or phrase.part is :straight)
}

// Says whether the fragment after a "y" is about the same building as `previous`. `apart` is the
// clause that the fragment would otherwise start.
fn describes_further(previous: [Phrase], fragment: [Phrase], apart: [Phrase]) -> Bool {
  if not is_side_or_description(fragment[0]) or verb_in(fragment) is not none { return false }
  if not fragment.all(is_usable) or has_side(fragment) and has_side(previous) { return false }
  if is_only_whereabouts(apart) and not (has_side(apart) and has_side(previous)) { return true }

  // In "y al final, verás el hotel", the next clause would have nothing else to go by.
  if apart.find_where(phrase => phrase.part == :verb(:be)) is some(verb) {
    return apart[verb..].any(gives_whereabouts)
  }

  // In "y en la esquina, gira", the turn takes it.
  not meaning.makes_sense(clause_of(apart.filter(is_usable)))
}
