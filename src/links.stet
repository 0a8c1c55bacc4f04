// A link, such as "y" or a period, ends its clause unless one of these rules holds.
//   1. It interrupts a verb:              "gira luego a la derecha"
//   2. It adds to a description:          "está a la derecha y al final"
//   3. It's only an aside:                "la panadería ahora está aquí"
//   4. It joins parts in front of a verb: "a la derecha y al final está el banco"
// Even then, and at a comma too, the clause ends where
//   5. A list of things to see goes on:   "verás el parque aquí y después el museo"
// The passes that apply them come first, and then each rule. commas.stet splits what lies between
// two links.
part of clauses

// Returns a group for each clause. It has no commas or polite words, and a link only as a
// `conjunction`.
fn split_line(line: [Phrase], gap: Gap?) -> List<Group> {
  // Rule 1 needs only the phrases on either side, so it can go first.
  significant =
    line.filter(phrase => phrase.part is not :courtesy and not interrupts_verb(phrase, line))

  // Rules 2 and 3 go by the clause in front of the link, so they work from left to right.
  extended = join_to_earlier(significant, line, gap)

  // Rule 4 goes by the clause behind the link, and has to know of any side that those added to it.
  joined = join_to_later(extended, line, gap)

  // Rule 5 is only for a building that no later verb has taken, as "gira" does in "verás el parque
  // aquí y después el museo, gira a la derecha". So it goes last.
  end_lists(joined, line)
}

// Applies rules 2 and 3 to each sentence, which is the phrases between two links.
fn join_to_earlier(significant: [Phrase], line: [Phrase], gap: Gap?) -> List<Group> {
  var groups = List<Group>()
  for sentence in significant.split_where(phrase => phrase.part is :link(_)) {
    fragments = split_at_verbs(sentence)
    apart = join_fragments(fragments)
    next = apart.first() else continue
    match link_between(groups, next[0], line) {
      some(link) if adds_to_description(groups, link, fragments[0], next, gap) => {
        var last = groups.split_off(groups.size - 1)
        last[0].push(as_conjunction(link))
        last[0].extend(fragments[0])
        groups.append(join_fragments(fragments[1..], last))
      }
      some(link) if across_aside(groups, link, sentence, next, line, gap) is some(regrouped) => {
        groups.truncate(groups.size - 1)
        groups.append(regrouped)
      }
      else => groups.append(apart)
    }
  }

  groups
}

// Applies rule 4 to each "está" clause, which may take in several of the groups in front of it.
fn join_to_later(take groups: List<Group>, line: [Phrase], gap: Gap?) -> List<Group> {
  var joined = List<Group>()
  for group in take groups {
    if verb_in(group) != :be or is_about_her(group) {
      joined.push(group)
      continue
    }

    // This grows at its front, so it's kept in reverse.
    var reversed = group.reversed(), is_sided = has_side(group)
    while leads_up_to_verb(joined, reversed, is_sided, gap)
        and link_between(joined, reversed[reversed.size - 1], line) is some(link) {
      first = joined.remove(joined.size - 1)
      is_sided = is_sided or has_side(first)
      reversed.push(as_conjunction(link))
      reversed.append(first.reversed())
    }

    reversed.reverse()
    joined.push(reversed)
  }

  joined
}

// Applies rule 5. She can't take a list, so each further thing in it starts with a stray.
fn end_lists(groups: [Group], line: [Phrase]) -> List<Group> {
  var found = List<Group>(), is_listing = false
  for group in groups {
    cut = if is_listing and verb_in(group) is none and continues_list(group[0], line) {
      0
    } else {
      is_listing = group.any(is_veras)
      find_second_thing(group, line) else group.size
    }

    if cut > 0 { found.push(without_last_link(group[..cut])) }
    if cut < group.size {
      found.push([Phrase { ..group[cut], part: :stray }] + group[cut + 1..])
    }
  }

  found
}

// Returns the link between the last of the groups and that phrase, if there's just one "y" or just
// asides. Rules 2, 3 and 4 hold of no others, so "y luego" and "y entonces" end a clause.
fn link_between(groups: [Group], next: Phrase, line: [Phrase]) -> Phrase? {
  last = try groups.last()?.last()
  links = line[last.index + 1..next.index].filter(phrase => phrase.part is :link(_))
  if not links.all(is_aside) and links is not [Phrase { part: :link(:y), .. }] { return none }
  links.first()
}

fn as_conjunction(link: Phrase) -> Phrase { Phrase { ..link, part: :conjunction } }

fn without_last_link(group: [Phrase]) -> Group {
  group[..if group.last()?.part == :conjunction { group.size - 1 } else { group.size }]
}

// Says whether the last of the groups answers her question, so that rules 3 and 4 leave it apart.
// If she asked about an "está" clause, whereabouts are no answer in front of another "está".
fn ends_with_answer(groups: [Group], next_verb: Verb?, gap: Gap?) -> Bool {
  open = gap else return false
  last = groups.size - 1
  is_opening(groups, last)
    and not (open.asked.meant_verb() is :be
      and is_only_whereabouts(groups[last])
      and next_verb == :be)
    and open.is_filled_by(draft_of(groups[last], is_whereabouts_answer(groups, last, gap)))
}

// Rule 1. In "gira luego a la derecha", "luego" ends nothing, since the verb needs what comes next.
fn interrupts_verb(phrase: Phrase, line: [Phrase]) -> Bool {
  phrase.part is :link(:then)
    and line.get(phrase.index - 1)?.part is some(:verb(:turn | :cross | :pass))
    and line.get(phrase.index + 1)?.part
      is some(:side(_) | :mention(_) | :distance(_, _) | :after_blocks(_, _))
}

// Rule 2. In "está a la derecha y al final", the fragment behind the link is about the same
// building as the last of the groups. `next` is the clause that the fragment would otherwise start.
fn adds_to_description(
  groups: [Group],
  link: Phrase,
  fragment: [Phrase],
  next: [Phrase],
  gap: Gap?,
) -> Bool {
  previous = groups[groups.size - 1]
  if not is_side_or_description(fragment[0]) or verb_in(fragment) is not none { return false }
  if not fragment.all(is_usable) { return false }

  // An aside in front of a clause with a verb is left to rule 3.
  if is_aside(link) and verb_in(next) is not none { return false }
  if not has_begun_whereabouts(previous)
      and not is_whereabouts_answer(groups, groups.size - 1, gap) {
    return false
  }

  // In "está a la derecha y a la izquierda", the second side is a turn.
  if has_side(fragment) and has_side(previous) { return false }
  if is_only_whereabouts(next) and not (has_side(next) and has_side(previous)) { return true }

  // In "y al final, verás el hotel", the next clause would have nothing else to go by.
  if next.find_where(phrase => phrase.part == :verb(:be)) is some(verb) {
    return next[verb..].any(gives_whereabouts)
  }

  // In "y en la esquina, gira", the turn takes it.
  not meaning.makes_sense(clause_of(next.filter(is_usable)))
}

// Says whether it's an "está" clause that has begun to say where the building is.
fn has_begun_whereabouts(group: [Phrase]) -> Bool {
  verb_in(group) == :be
    and group.any(phrase => gives_whereabouts(phrase) or phrase.part is :straight)
}

// Rule 3. In "la panadería ahora está aquí", the two halves make a better clause together than
// apart. If so, this returns the groups that replace the last one and the sentence. `next` is the
// clause that the sentence would otherwise start. An aside right after a verb is already gone, by
// `rest_after_verb` in lookaround.stet.
fn across_aside(
  groups: [Group],
  link: Phrase,
  sentence: [Phrase],
  next: [Phrase],
  line: [Phrase],
  gap: Gap?,
) -> List<Group>? {
  if not is_aside(link) { return none }
  previous = groups[groups.size - 1]

  // In "dos ahora gira a la derecha", it was the aside that made "dos" a distance.
  if previous[previous.size - 1].is_terse or next[0].is_terse { return none }

  // Saying "aquí" or "recto" again adds nothing to a clause.
  is_mark = is_here_or_there(next[0]) or next[0].part is :straight
  if is_mark and previous.any(phrase => phrase.part == next[0].part) { return none }

  regrouped = without_aside(previous, sentence, next, line)
  is_better = is_better_joined(previous, next, regrouped)
  if is_better and not ends_with_answer(groups, verb_in(next), gap) { regrouped } else { none }
}

// Splits the two as if no aside stood between them. What follows the last comma in `previous` may
// then go with `next`.
fn without_aside(
  previous: [Phrase],
  sentence: [Phrase],
  next: [Phrase],
  line: [Phrase],
) -> List<Group> {
  start = last_stretch_start(previous)
  (head, tail) = (without_last_link(previous[..start]), previous[start..])
  between = line[previous[previous.size - 1].index..sentence[0].index]
  fragments = split_at_verbs(tail + between.filter(phrase => phrase.part is :comma) + sentence)
  if head.is_empty() {
    join_fragments(fragments)
  } else if head.size < start and completeness(next) is :partial {
    // What a "y" joined goes to a second "está" that needs it.
    [head] + join_fragments(fragments)
  } else {
    join_fragments(fragments, [head])
  }
}

fn last_stretch_start(group: [Phrase]) -> Size {
  group.partition_point(phrase => phrase.stretch < group[group.size - 1].stretch)
}

// Says whether one of the regrouped clauses spans the aside, and does better than its two halves.
fn is_better_joined(previous: [Phrase], next: [Phrase], regrouped: [Group]) -> Bool {
  spanning = regrouped.first_where(
    group => group[0].index < next[0].index <= group[group.size - 1].index
  ) else return false

  // By itself, "ahí" would send her to the bakery.
  if previous.all(is_here_or_there) { return true }

  // A whole clause doesn't give up its own building, as in "ahí está el banco entonces estás…".
  earlier = completeness(previous)
  if earlier is :whole and spanning[0].index > previous[last_stretch_start(previous)].index {
    return false
  }

  apart = earlier.lesser(completeness(next))
  together = completeness(regrouped[0]).lesser(completeness(spanning))
  match (apart, together) {
    (:nonsense, :partial | :whole) | (:partial, :whole) => true
    (:whole, :whole) => is_verb_and_complement(previous, next, spanning)
    else => false
  }
}

// How much of an instruction some phrases are. "Gira" is partial, since it only lacks a side.
type Completeness = nonsense | partial | whole

table Completeness.lesser(self, other: Completeness) -> Completeness {
  :nonsense | _         => :nonsense
  _         | :nonsense => :nonsense
  :whole    | :whole    => :whole
  _         | _         => :partial
}

fn completeness(group: [Phrase]) -> Completeness {
  _ = meaning.instruction(draft_of(group, is_answer: false)) catch question {
    return match question {
      :unknown_word(_) | :not_understood => :nonsense
      :how_far => :whole  // "Sigue recto" may lead into the next clause.
      else => :partial
    }
  }

  :whole
}

// Says whether two parts that could each stand alone are a verb and what goes with it, as in "sigue
// recto ahora hasta el banco" and "al final, entonces, gira a la derecha".
fn is_verb_and_complement(previous: [Phrase], next: [Phrase], spanning: [Phrase]) -> Bool {
  if next.all(is_here_or_there) { return verb_in(previous) is some(:turn | :be) }
  if verb_in(next) is none {
    return clause_of(previous).is_open_ended() or verb_in(previous) == :be and is_subject(next[0])
  }

  verb = spanning.first_where(phrase => phrase.part is :verb(_)) else return false
  verb.index >= next[0].index
    and spanning[spanning.size - 1].index >= next[next.size - 1].index
    and not is_here_or_there(next[0])
    and (verb.part == :verb(:be) or meaning.is_turn(clause_of(spanning)))
}

// Rule 4. In "a la derecha y al final está el banco", the last of the groups is only whereabouts,
// and the "está" clause opens with more of them. A second side or a short answer stays apart.
fn leads_up_to_verb(groups: [Group], reversed_clause: [Phrase], is_sided: Bool, gap: Gap?) -> Bool {
  previous = groups.last() else return false
  is_only_whereabouts(previous)
    and not (is_sided and has_side(previous))
    and not ends_with_answer(groups, :be, gap)
    and reversed_clause.last_where(phrase => not is_here_or_there(phrase)) is some(opening)
    and is_side_or_description(opening)
}

// Rule 5. In "verás el parque aquí y después el museo", the museum is a second thing to see, and
// not a landmark that lacks its "de". This returns where that starts, after "verás" and its own
// building.
fn find_second_thing(group: [Phrase], line: [Phrase]) -> Size? {
  start = max(try group.find_where(is_veras), try group.find_where(is_subject)) + 1
  start + try group[start..].find_where(phrase => continues_list(phrase, line))
}

// Says whether the phrase lacks its "de" and follows a "y" or an aside. A comma is enough for
// "antes" and "después", which a "de" would turn into their opposites.
fn continues_list(phrase: Phrase, line: [Phrase]) -> Bool {
  if not phrase.lacks_de { return false }
  last =
    line[..phrase.index].find_last_where(each => each.part is not :link(_) | :comma | :courtesy)
  between = line[(last else 0)..phrase.index]
  match between.last_where(each => each.part is :link(_)) {
    some(link) => link.part is :link(:y | :aside)
    none => phrase.part is :mention(Mention { preposition: some(:before | :after), .. })
      and between.any(each => each.part is :comma)
  }
}
