// Splits directions into clauses. One that makes sense has at most one verb.
part asides, conjunctions, groups, references, subjects

import ./answers { Gap }
import ./clause { Clause }
import ./meaning
import ./memory { Memory, Named }
import ./neighbors
import ./phrases { Mention, Part, Phrase }
import ./town { Building }
import ./words { Verb }

// An ordinal with no noun may refer to what she asked about. If the line is an answer, it has to
// agree with that. If she wants a yes or a no, "sí, claro" is one clause. If she wants to know
// where a building is, an answer needs no "está" to say so. `memory` has the buildings that were
// mentioned before the line.
pub fn read(
  line: Str,
  gap: Gap? = none,
  is_answer: Bool = false,
  memory: Memory = Memory.new(),
) -> List<Clause> {
  topic = gap?.asked.topic() else :street
  all = phrases.read(line, topic, is_answer, gap?.wants_yes_or_no() == true)
  significant =
    all.filter(phrase => phrase.part is not :courtesy and not is_inside_clause(phrase, all))
  joined = end_lists(join_before_verbs(group_sentences(significant, all, gap), all, gap), all)
  described = List.filled_by(joined.size, index => {
    with_descriptions(joined[index], is_whereabouts_answer(joined, index, gap))
  })

  groups = join_nonsense(with_landmarks(described, memory, gap))
  var found = List.filled_by(groups.size, index => Clause {
    ..clause_of(groups[index]),
    typed: as_typed(groups[index], all),
    named: named_in(groups, index, gap),
  })

  for index in 1..found.size { neighbors.connect(edit found[index - 1], edit found[index]) }
  for index in 0..found.size { correct_por_ultimo(edit found[index], groups, index, all) }
  found
}

// In "gira luego a la derecha", "luego" ends nothing, since the verb needs what comes after it.
fn is_inside_clause(phrase: Phrase, line: [Phrase]) -> Bool {
  phrase.part is :link(:then)
    and line.get(phrase.index - 1)?.part is some(:verb(:turn | :cross | :pass))
    and line.get(phrase.index + 1)?.part
      is some(:side(_) | :mention(_) | :distance(_, _) | :after_blocks(_, _))
}

// "Por último" is in no clause, so a slip in it is shown with the next one, or else the last.
fn correct_por_ultimo(edit clause: Clause, groups: [Group], index: Size, line: [Phrase]) {
  start = if index == 0 { 0 } else { groups[index - 1][0].index }
  end = if index == groups.size - 1 { line.size } else { groups[index][0].index }
  slips = line[start..end]
    .filter(phrase => phrase.part is :link(:then) and phrase.wording == words.por_ultimo)
    .flat_map(phrase => phrase.slips)
  if slips.is_empty() { return }
  clause.wording.insert(0, "{words.por_ultimo} ")
  for slip in slips { clause.slips.push_unique(slip) }
}

// Cuts a sentence at each comma, and before a second verb.
fn split_at_verbs(sentence: [Phrase]) -> List<Group> {
  var groups = List<Group>(), group = List<Phrase>()
  for phrase in sentence {
    if phrase.part is :comma {
      groups.push(replace(edit group, []))
      continue
    }

    if phrase.part is :verb(verb) and verb_in(group) is some(earlier) {
      // In "gira a la derecha la panadería está aquí", the building goes with the second verb.
      has_subject = verb is :be and earlier is not :pass and is_subject(group[group.size - 1])
      subject = group.split_off(if has_subject { group.size - 1 } else { group.size })
      groups.push(replace(edit group, subject))
    }

    group.push(phrase)
  }

  groups.push(group)
  groups.filter(each => not each.is_empty())
}

// Joins each group that has no verb to its neighbor, as in "en el semáforo, gira a la derecha".
// They come after any that are already `joined`.
fn join_fragments(groups: [Group], take joined: List<Group> = []) -> List<Group> {
  for index, group in groups {
    starts_clause = match joined.last() {
      none => true
      some(previous) if is_yes_or_no(previous) => true
      some(previous) if is_bare_number(previous[0]) and verb_in(group) is not none => true
      // Either turn could have the place. As one clause with two sides, they make no sense to her.
      some(previous) if is_bare_side(groups[index..]) and has_loose_place(previous) => false
      some(previous) if stays_a_description(previous, groups[index..]) => false
      some(previous) if has_side(previous) and introduces_plain_turn(groups[index..]) => true
      some(previous) if has_side(group) and not could_take_side(previous) => true
      some(previous) if is_turn_before_description(previous, group) => true
      some(previous) if verb_in(previous) is none =>
        has_side(previous) and verb_in(group) is not none | some(:be | :turn)
      some(_) => verb_in(group) is not none or introduces_turn(groups[index..])
    }

    if starts_clause { joined.push([]) }
    joined[joined.size - 1].extend(group)
  }

  joined
}

// After "está", a place is where the building is.
fn with_descriptions(group: [Phrase], is_answer: Bool) -> Group {
  describes = verb_in(group) == :be or is_answer
  if not describes or not group.any(is_description) { return copy group }
  group.map(phrase => {
    if phrase.description() is some(said) {
      Phrase { ..phrase, part: :description(said) }
    } else if phrase.part is :straight_or_right and has_side(group) {
      // As in "está derecho, a la izquierda", whatever stands between the two.
      Phrase { ..phrase, part: :straight }
    } else {
      copy phrase
    }
  })
}

// Returns what the group says while the line is still being split. Until it has its landmark, the
// "que está al lado" of "el café que está al lado" picks out no café.
fn draft_of(group: [Phrase], is_answer: Bool) -> Clause {
  var draft = clause_of(with_descriptions(group, is_answer))
  if edit draft.complement is some(:mention(mention)) and mention.which?.is_lone() == true {
    mention.which = none
  }

  draft
}

// Says whether the first group goes on describing a building, since no turn after it can take it.
fn stays_a_description(previous: [Phrase], groups: [Group]) -> Bool {
  verb_in(previous) == :be
    and verb_in(groups[0]) is none
    and is_description(groups[0][0])
    and not (has_side(previous) and has_side(groups[0]))
    and not turn_can_take(groups)
}

// In "la segunda a la derecha, está enfrente del banco", the first part can't be about the
// building.
fn is_turn_before_description(previous: [Phrase], group: [Phrase]) -> Bool {
  verb_in(group) == :be
    and group.any(is_description)
    and previous.any(phrase => names_place(phrase) and not is_description(phrase))
    and meaning.is_turn(clause_of(previous))
}

fn could_take_side(group: [Phrase]) -> Bool {
  not group.any(phrase => phrase.part is :side(_) | :distance(_, _) | :verb(:turn_around))
}

fn introduces_turn(groups: [Group]) -> Bool {
  [fragment, next, ..] = groups else return false
  says_where = fragment[0].part is :after_blocks(_, _)
    | :mention(Mention { preposition: some(:at | :to | :before | :after), .. })
  says_where and (verb_in(next) == :turn or turn_can_take(groups))
}

// Says whether the first group and the verb after it make a turn. "Ve" is one only with a side.
fn turn_can_take(groups: [Group]) -> Bool {
  [fragment, next, ..] = groups else return false
  if verb_in(next) is not some(:turn | :go) { return false }
  turn = if is_rest_of_turn(next, groups[2..]) { next + groups[2] } else { copy next }
  clause = clause_of((fragment + turn).filter(is_usable))
  if clause.verb == :turn {
    meaning.makes_sense(clause)
  } else {
    has_side(turn) and meaning.is_turn(clause)
  }
}

// Says whether the first group is the turn's side, or a place that no later verb could have.
fn is_rest_of_turn(turn: [Phrase], groups: [Group]) -> Bool {
  group = groups.first() else return false
  if has_side(group) { return not has_side(turn) and is_bare_side(groups) }
  verb_in(group) is none
    and group.any(names_place)
    and groups.get(1).map(next => verb_in(next) is some(:turn | :go)) != true
}

// That turn has a side of its own, and no other place.
fn introduces_plain_turn(groups: [Group]) -> Bool {
  introduces_turn(groups) and has_side(groups[1]) and not groups[1].any(names_place)
}

// Says whether it's a whole turn and then, after a comma, its only place. Or it's "está" and a side
// and then, after a comma, a description that a turn could have.
fn has_loose_place(group: [Phrase]) -> Bool {
  describes = verb_in(group) == :be and is_description(group[group.size - 1])
  place = group.last_items(if describes { 1 } else { group.size }).first_where(names_place)
    else return false

  (describes or verb_in(group) is none | some(:go | :turn))
    and has_side(group)
    and group.all(
      phrase => phrase.stretch < place.stretch or phrase.part is not :side(_) | :verb(_)
    )
}

// Says whether the first group is a side with no place or verb. In "a la derecha, está el hotel",
// it gets its verb from the next.
fn is_bare_side(groups: [Group]) -> Bool {
  has_be = groups.get(1) is some(next) and verb_in(next) == :be and not has_side(next)
  has_side(groups[0])
    and verb_in(groups[0]) is none
    and not groups[0].any(names_place)
    and not has_be
}

// Undoes the cuts between verbs in a stretch that she can't make sense of. In "vas a girar a la
// derecha", what follows "vas a" isn't a command with a slip in it.
fn join_nonsense(take groups: List<Group>) -> List<Group> {
  troubled = Set.of(groups.flat_map(group => trouble_in(group).map(phrase => phrase.stretch)))
  var joined = List<Group>()
  for group in take groups {
    stretch = group[0].stretch
    if troubled.has(stretch)
        and edit joined.last() is some(previous)
        and previous.last()?.stretch == stretch {
      previous.append(group)
    } else {
      joined.push(group)
    }
  }

  joined
}

// Returns the words that she can't use, or the whole group if it makes no sense even without them.
fn trouble_in(group: [Phrase]) -> Group {
  rest_makes_sense = meaning.makes_sense(clause_of(group.filter(phrase => is_usable(phrase))))
  group.filter(phrase => not (rest_makes_sense and is_usable(phrase)))
}

// This takes in the commas and polite words that were left out of the group.
fn as_typed(group: [Phrase], line: [Phrase]) -> Text {
  var start = group[0].index, end = group[group.size - 1].index + 1
  while line.get(start - 1)?.part == :courtesy { start -= 1 }
  while line.get(end)?.part == :courtesy { end += 1 }
  line[start..end].map(phrase => phrase.typed).join(" ").replace(" ,", ",")
}

// This leaves out the commas, except where only a comma makes a bare number a distance, or keeps a
// lone "enfrente" from the words after it.
fn as_corrected(group: [Phrase]) -> Text {
  pieces = List.filled_by(group.size, index => {
    phrase = group[index]
    is_set_off = phrase.refers_back and group.get(index + 1)?.stretch != phrase.stretch
    "{phrase.wording}{if is_bare_number(phrase) or is_set_off { "," } else { "" }}"
  })

  pieces.join(" ").trim_suffix(",")
}

fn clause_of(group: [Phrase]) -> Clause {
  // No phrase is dropped or overwritten. If two compete, the clause is muddled and she asks.
  claim every phrase in group { result.is_muddled or holds(result, phrase.part) }

  var clause = Clause {
    wording: as_corrected(group),
    is_yes_or_no: is_yes_or_no(group),
    is_muddled: has_unclear_subject(group),
  }

  for phrase in group {
    for slip in phrase.slips { clause.slips.push_unique(slip) }
    clause.add(phrase.part)
  }

  clause
}

spec fn holds(clause: Clause, part: Part) -> Bool {
  match part {
    :verb(verb) => clause.verb == verb
    :side(side) => clause.side == side
    :straight => clause.is_straight
    :here => clause.is_here
    :there => clause.is_there
    :straight_or_right => clause.is_straight_or_right
    :distance(_, _) | :after_blocks(_, _) | :mention(_) | :answer(_) => clause.complement == part
    :description(said) => clause.descriptions.has(said)
    :unknown(_) => clause.unknown_word is not none
    :conjunction => true
    :stray | :link(_) | :comma | :courtesy => false
  }
}
