// Where "ahora" or "entonces" is only an aside, and so doesn't end its clause. The reader has
// already skipped one that comes right after a verb.
part of clauses

// Returns the groups that take the place of `previous` and the sentence, if an aside between them
// would part a clause. `next` is the clause that the sentence would otherwise start.
fn across_aside(
  previous: [Phrase],
  sentence: [Phrase],
  next: [Phrase],
  line: [Phrase],
) -> List<Group>? {
  last = previous[previous.size - 1]
  if not is_aside(try link_between(previous, next, line)) { return none }
  if last.is_terse or next[0].is_terse { return none }

  // Saying "aquí" or "recto" again adds nothing to a clause.
  is_mark = is_here_or_there(next[0]) or next[0].part is :straight
  if is_mark and previous.any(phrase => phrase.part == next[0].part) { return none }

  // Read it as if the word weren't there. What follows the last comma may then go with `next`.
  start = previous.partition_point(phrase => phrase.stretch < last.stretch)
  (head, tail) = (without_last_link(previous[..start]), previous[start..])
  commas = line[last.index..sentence[0].index].filter(phrase => phrase.part is :comma)
  fragments = split_at_verbs(tail + commas + sentence)
  groups = if head.is_empty() {
    join_fragments(fragments)
  } else if head.size < start and fullness(next) == partial {
    // What a "y" joined goes to a second "está" that needs it.
    [head] + join_fragments(fragments)
  } else {
    join_fragments(fragments, [head])
  }

  whole =
    try groups.first_where(group => group[0].index < next[0].index <= group[group.size - 1].index)

  // By itself, "ahí" would send her to the bakery.
  if previous.all(is_here_or_there) { return groups }

  // A whole clause doesn't give up its own building, as in "ahí está el banco entonces estás…".
  if fullness(previous) == full and whole[0].index > tail[0].index { return none }

  apart = min(fullness(previous), fullness(next))
  together = min(fullness(groups[0]), fullness(whole))
  is_one_clause = together > apart or together == full and complements(previous, next, whole)
  if is_one_clause { groups } else { none }
}

// How much of an instruction some words are.
const nonsense = 0
const partial = 1
const full = 2

fn fullness(group: [Phrase]) -> Int {
  _ = meaning.instruction(draft_of(group, false)) catch question {
    if question is :unknown_word(_) | :not_understood { return nonsense }

    // "Sigue recto" may lead into the next clause.
    if question is not :how_far { return partial }
  }

  full
}

// Says whether two parts that could each stand alone are a verb and what goes with it, as in "sigue
// recto ahora hasta el banco" and "al final, entonces, gira a la derecha".
fn complements(previous: [Phrase], next: [Phrase], whole: [Phrase]) -> Bool {
  if next.all(is_here_or_there) { return verb_in(previous) is some(:turn | :be) }
  if verb_in(next) is none {
    return clause_of(previous).is_open_ended() or verb_in(previous) == :be and is_subject(next[0])
  }

  verb = whole.first_where(phrase => phrase.part is :verb(_)) else return false
  verb.index >= next[0].index
    and whole[whole.size - 1].index >= next[next.size - 1].index
    and not is_here_or_there(next[0])
    and (verb.part == :verb(:be) or meaning.is_turn(clause_of(whole)))
}
