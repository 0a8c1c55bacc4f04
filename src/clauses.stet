// Splits directions into clauses. One that makes sense has at most one verb.
part commas, groups, links, nonsense, references, subjects

import ./answers { Gap }
import ./clause { Clause }
import ./meaning
import ./memory { Memory, Named }
import ./neighbors
import ./phrases { Mention, Part, Phrase }
import ./town { Building }
import ./words { Verb }

// An ordinal with no noun may refer to what she asked about. If the line is an answer, it has to
// agree with that. If she wants a yes or a no, "sí, claro" is one clause. If she wants to know
// where a building is, an answer needs no "está" to say so. `memory` has the buildings that were
// mentioned before the line.
pub fn read(
  line: Str,
  gap: Gap? = none,
  is_answer: Bool = false,
  memory: Memory = Memory.new(),
) -> List<Clause> {
  topic = gap?.asked.topic() else :street
  all = phrases.read(line, topic, is_answer, gap?.wants_yes_or_no() == true)
  split = split_line(all, gap)

  // Only a whole clause shows whether "antes del banco" says where to turn or where a building is.
  described = List.filled_by(split.size, index => {
    with_descriptions(split[index], is_whereabouts_answer(split, index, gap))
  })

  // A lone "enfrente" looks back at those descriptions, and is nonsense if it finds no landmark.
  referring = with_landmarks(described, memory, gap)
  groups = join_nonsense(referring)
  var found = List.filled_by(groups.size, index => Clause {
    ..clause_of(groups[index]),
    typed: as_typed(groups[index], all),
    named: named_in(groups, index, gap),
  })

  for index in 1..found.size { neighbors.connect(edit found[index - 1], edit found[index]) }
  for index in 0..found.size { correct_por_ultimo(edit found[index], groups, index, all) }
  found
}

// After "está", a place is where the building is.
fn with_descriptions(group: [Phrase], is_answer: Bool) -> Group {
  describes = verb_in(group) == :be or is_answer
  if not describes or not group.any(is_description) { return copy group }
  group.map(phrase => {
    if phrase.description() is some(said) {
      Phrase { ..phrase, part: :description(said) }
    } else if phrase.part is :straight_or_right and has_side(group) {
      // As in "está derecho, a la izquierda", whatever stands between the two.
      Phrase { ..phrase, part: :straight }
    } else {
      copy phrase
    }
  })
}

// Returns what the group says while the line is still being split. Until it has its landmark, the
// "que está al lado" of "el café que está al lado" picks out no café.
fn draft_of(group: [Phrase], is_answer: Bool) -> Clause {
  var draft = clause_of(with_descriptions(group, is_answer))
  if edit draft.complement is some(:mention(mention)) and mention.which?.is_lone() == true {
    mention.which = none
  }

  draft
}

// This takes in the commas and polite words that were left out of the group.
fn as_typed(group: [Phrase], line: [Phrase]) -> Text {
  var start = group[0].index, end = group[group.size - 1].index + 1
  while line.get(start - 1)?.part == :courtesy { start -= 1 }
  while line.get(end)?.part == :courtesy { end += 1 }
  line[start..end].map(phrase => phrase.typed).join(" ").replace(" ,", ",")
}

// This leaves out the commas, except where only a comma makes a bare number a distance, or keeps a
// lone "enfrente" from the words after it.
fn as_corrected(group: [Phrase]) -> Text {
  pieces = List.filled_by(group.size, index => {
    phrase = group[index]
    is_set_off = phrase.refers_back and group.get(index + 1)?.stretch != phrase.stretch
    "{phrase.wording}{if is_bare_number(phrase) or is_set_off { "," } else { "" }}"
  })

  pieces.join(" ").trim_suffix(",")
}

fn clause_of(group: [Phrase]) -> Clause {
  // No phrase is dropped or overwritten. If two compete, the clause is muddled and she asks.
  claim every phrase in group { result.is_muddled or holds(result, phrase.part) }

  var clause = Clause {
    wording: as_corrected(group),
    is_yes_or_no: is_yes_or_no(group),
    is_muddled: has_unclear_subject(group),
  }

  for phrase in group {
    for slip in phrase.slips { clause.slips.push_unique(slip) }
    clause.add(phrase.part)
  }

  clause
}

spec fn holds(clause: Clause, part: Part) -> Bool {
  match part {
    :verb(verb) => clause.verb == verb
    :side(side) => clause.side == side
    :straight => clause.is_straight
    :here => clause.is_here
    :there => clause.is_there
    :straight_or_right => clause.is_straight_or_right
    :distance(_, _) | :after_blocks(_, _) | :mention(_) | :answer(_) => clause.complement == part
    :description(said) => clause.descriptions.has(said)
    :unknown(_) => clause.unknown_word is not none
    :conjunction => true
    :stray | :link(_) | :comma | :courtesy => false
  }
}

// "Por último" is in no clause, so a slip in it is shown with the next one, or else the last.
fn correct_por_ultimo(edit clause: Clause, groups: [Group], index: Size, line: [Phrase]) {
  start = if index == 0 { 0 } else { groups[index - 1][0].index }
  end = if index == groups.size - 1 { line.size } else { groups[index][0].index }
  slips = line[start..end]
    .filter(phrase => phrase.part is :link(:then) and phrase.wording == words.por_ultimo)
    .flat_map(phrase => phrase.slips)
  if slips.is_empty() { return }
  clause.wording.insert(0, "{words.por_ultimo} ")
  for slip in slips { clause.slips.push_unique(slip) }
}
