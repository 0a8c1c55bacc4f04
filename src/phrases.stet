// Groups words into phrases, such as "a la derecha", and corrects the grammar of each.
part bearings, context, lookaround, mentions

import unicode
import ./description { Description }
import ./geometry { Side }
import ./memory { Memory }
import ./sight { Count }
import ./slips { Slip }
import ./town { Building, Gender }
import ./words { Link, Meaning, Noun, Preposition, Rank, Unit, Verb, Word }

pub type Part =
  | verb(Verb)
  | side(Side)
  | straight
  | straight_or_right  // derecho for derecha or the reverse, where either could be meant
  | distance(Count, Unit)
  | after_blocks(Count, Preposition)  // "a", "en" or "después de" and then "dos cuadras"
  | mention(Mention)
  | description(Description)
  | here
  | there
  | answer(Bool)
  | link(Link)
  | conjunction  // a joining word that turns out not to end its clause
  | comma
  | courtesy
  | stray  // a known word that fits no phrase
  | unknown(Text)

pub fn Part.is_bare_building(self) -> Bool {
  self is :mention(Mention { preposition: none, noun: some(:building(_)), .. })
}

pub data Phrase {
  part: Part,
  // The learner's own words, and the same with their slips corrected.
  typed: Text,
  wording: Text,
  slips: List<Slip>,
  // It has a lone "enfrente" or "al lado" that has been given its landmark.
  refers_back: Bool = false,
  // It leaves out its noun and has no "la" to stand for a street, as "dos", "antes" and "el
  // segundo" do. It's read as it is only where a sentence seems to end.
  is_terse: Bool,
  means_you_are: Bool,       // as "estás" does, unless it's a slip
  means_you_will_see: Bool,  // as "verás" does
  lacks_de: Bool,            // as "enfrente la escuela" does, if the school is its landmark
  // How many phrases come before it in the line, and how many of those are links or commas.
  index: Size,
  stretch: Size,
}

// An ordinal with no noun may refer to `topic`, which is what she asked about. If the line is an
// answer, it has to agree with that. If she wants a yes or a no, "sí, claro" is one phrase.
pub fn read(
  line: Str,
  topic: Noun = :street,
  is_answer: Bool = false,
  wants_yes_or_no: Bool = false,
) -> List<Phrase> {
  implied: Noun = if is_answer { topic } else { :street }
  var reader = Reader {
    input: words.split(line),
    context: Context { topic },
    implied,
    wants_yes_or_no,
  }

  var found = List<Phrase>(), stretch = 0
  while reader.position < reader.input.size {
    phrase = reader.read_phrase(found.size, stretch)
    if phrase.part is :link(_) | :comma { stretch += 1 }
    found.push(phrase)
  }

  found
}

// Says whether the line has only polite words, joining words and punctuation.
pub fn is_small_talk(line: Str) -> Bool {
  var bare = ""
  for char in line.chars {
    is_punctuation = unicode.category(char).label.starts_with("P")
    bare.push_char(if is_punctuation { ' ' } else { char })
  }

  read(bare)
    .all(phrase => phrase.part is :courtesy | :link(_) | :comma or phrase.wording == "después")
}

// A `read_` method that returns none has read nothing.
type Reader {
  input: List<Word>,
  position: Size = 0,
  context: Context,
  implied: Noun,  // what an ordinal agrees with, if it has no noun and doesn't refer to the topic
  wants_yes_or_no: Bool,
  // These are gathered for the phrase that's being read.
  wording: List<Text> = [],
  slips: List<Slip> = [],
  is_terse: Bool = false,
}

fn Reader.read_phrase(edit self, index: Size, stretch: Size) -> Phrase {
  start = @position
  lacks_de = @bare_landmark() is not none
  part = @read_part()
  said = @input[start..@position]
  @context = @context.after(part, said)
  Phrase {
    part,
    typed: said.map(word => word.typed).join(" "),
    wording: replace(edit @wording, []).join(" "),
    slips: replace(edit @slips, []),
    is_terse: replace(edit @is_terse, false),
    means_you_are: said[0].means_you_are(),
    means_you_will_see: said[0].means_you_will_see(),
    lacks_de,
    index,
    stretch,
  }
}

// Reads words whose grammar is right, though their spelling may not be.
fn Reader.accept(edit self, size: Size = 1) {
  for word in @input[@position..@position + size] {
    @wording.push(word.spelling)
    if word.slip() is some(slip) { @slips.push(slip) }
  }

  @position += size
}

// Reads words that should be `correct`, and notes the slip if they aren't.
fn Reader.accept_as(edit self, size: Size, correct: Str, take slip: Slip) {
  if @spelling(0, size) == correct { return @accept(size) }
  @wording.push(correct)
  @slips.push_unique(slip)
  @position += size
}

fn Reader.read_part(edit self) -> Part {
  @read_idiom()
    else @read_side()
    else @read_distance()
    else @read_lone_bearing()
    else @read_bearing().map(said => Part.description(said))
    else @read_step_number()
    else @read_mention()
    else @read_word()
}

// Each has the words that are typed, their correction if they need one, and what they mean.
const idioms: List<(Text, Text?, Part)> = [
  ("todo recto", none, :straight),
  ("todo recta", "todo recto", :straight),
  ("todo derecho", none, :straight),
  ("todo derecha", "todo derecho", :straight),
  ("recto", none, :straight),
  ("recta", "recto", :straight),
  ("hacia adelante", none, :straight),
  ("adelante", none, :straight),
  ("hacia delante", none, :straight),
  ("delante", none, :straight),
  ("de frente", none, :straight),
  ("por favor", none, :courtesy),
]

fn Reader.read_idiom(edit self) -> Part? {
  for (typed, correction, part) in idioms {
    size = typed.words().count()
    if @spelling(0, size) != typed { continue }
    correct = correction else typed
    @accept_as(size, correct, :wording(correct))
    return part
  }

  none
}

const side_openings = [
  "a la", "hacia la", "a mano", "a tu", "a su", "hacia tu", "hacia su", "de la",
]

const mistaken_side_openings = ["a el", "en la", "en el", "a", "al", "hacia", "la", "el", ""]

// If a side starts there, returns how many words lead up to "izquierda" or "derecha".
fn Reader.side_opening_size(self, start: Size = 0) -> Int? {
  size = try [0, 1, 2].first_where(
    offset => @meaning(start + offset) is :side(_) or @spelling(start + offset) == "derecho"
  )
  opening = @spelling(start, size)
  if side_openings.has(opening) or mistaken_side_openings.has(opening) { size } else { none }
}

// This looks past a pause, and leaves out the side in "a la derecha está la panadería".
fn Reader.side_follows(self, offset: Size) -> Bool {
  start = @past_pause(offset)
  size = @side_opening_size(start) else return false
  @be_at(start + size + 1) is none
}

fn Reader.read_side(edit self) -> Part? {
  size = try @side_opening_size()

  // With no "a la", only the last letter tells "straight on" from "right".
  if size == 0 and bare_side(@spelling(0), @context.verb) is some(part) {
    @accept()

    // In "está derecho, a la izquierda", the side leaves it only one meaning.
    return if @context.verb == :be and @side_follows(0) { :straight } else { part }
  }

  side: Side = if @meaning(size) is :side(:left) { :left } else { :right }
  opening = @spelling(0, size)

  // "De la" describes a noun, as in "la calle de la derecha".
  is_usual =
    side_openings.has(opening) and not (opening == "de la" and @context.previous is :verb(_))
  correct = "{if is_usual { opening } else { "a la" }} {words.side_name(side)}"
  @accept_as(size + 1, correct, :wording(correct))
  :side(side)
}

table bare_side(word: Str, verb: Verb?) -> Part? {
  "derecho" | some(:turn) or some(:be) => :straight_or_right
  "derecho" | _                        => :straight
  "derecha" | some(:go)                => :straight_or_right
  _         | _                        => none
}

// Reads "dos cuadras", or "después de dos cuadras".
fn Reader.read_distance(edit self) -> Part? {
  size = if @spelling(0, 2) == "después de" {
    2
  } else if @spelling(0) is "en" | "a" | "por" {
    1
  } else {
    0
  }

  :number(count) = @meaning(size) else return none
  if size == 0 and @ends_clause(1) {
    @accept()
    @is_terse = true
    return :distance(count, :unstated)
  }

  :unit(unit) = @meaning(size + 1) else {
    if @meaning(size + 1) is not :noun(:street) { return none }
    return @read_counted(size, count, :streets)
  }

  // "Está dos cuadras" lacks its "a", but "está dos cuadras más adelante" doesn't.
  if size == 0
      and unit is :blocks
      and @context.previous is :verb(:be)
      and (@ends_clause(2) or @side_opening_size(2) is not none) {
    @wording.push("a")
    _ = @read_counted(0, count, unit)
    @slips.push(:wording(@wording.join(" ")))
    return :after_blocks(count, :to)
  }

  @read_counted(size, count, unit)
}

fn Reader.read_counted(edit self, opening_size: Size, count: Count, unit: Unit) -> Part? {
  part: Part = match (@meaning(0), unit) {
    (:preposition(:to | :at | :after), :streets) => return none
    (:preposition(preposition), _) if preposition is not :along => :after_blocks(count, preposition)
    else => :distance(count, unit)
  }

  @accept(opening_size)

  singular: Text = @spelling(1).trim_suffix("s")
  gender: Gender = if singular == "bloque" { :masculine } else { :feminine }
  number: Text = match (@spelling(0), gender) {
    ("una" | "uno", :masculine) => "un"
    ("un" | "uno", :feminine) => "una"
    (typed, _) => typed
  }

  noun = if count == 1 { singular } else { "{singular}s" }
  @accept_as(
    1,
    number,
    if number == "un" { :wording("un {noun}") } else { :gender(singular, gender) },
  )
  @accept_as(1, noun, :plural("{number} {noun}"))
  if @spelling(0) == "más" { @accept() }
  part
}

fn Reader.read_word(edit self) -> Part {
  Word { typed, spelling, meaning } = copy @input[@position]
  if meaning is :misconjugated(verb, command) {
    @accept_as(1, command, if verb is :be { :estar } else { :command(command) })
  } else {
    @accept()
  }

  if meaning is :verb(_) | :misconjugated(_, _) { @position += @rest_after_verb(0) }
  match meaning {
    :verb(:turn_around) | :misconjugated(:turn_around, _) => @read_vuelta()
    :verb(verb) | :misconjugated(verb, _) => :verb(verb)
    :answer(is_yes) => {
      if @wants_yes_or_no { @accept_emphasis(is_yes) }
      :answer(is_yes)
    }
    :here => :here
    :there => :there
    // "Después de" is "after" and not "then", even if she can't tell after what.
    :preposition(:after) if @is_at_stray_de() => :stray
    :preposition(:after) => :link(:then)
    :link(link) => :link(link)
    :comma => :comma
    :courtesy => :courtesy
    _ if spelling == "primero" => :courtesy  // as in "first, turn left"
    :unknown | :emphasis => :unknown(typed)
    else => :stray
  }
}

// Reads the rest of "sí, también" or "no, no".
fn Reader.accept_emphasis(edit self, is_yes: Bool) {
  pause_size = @past_pause(0)
  next = @meaning(pause_size)
  if next == :answer(is_yes) or is_yes and next is :emphasis {
    @position += pause_size
    @accept()
  }
}

// "De" starts a phrase only in "de frente" and "de la derecha".
fn Reader.is_at_stray_de(self) -> Bool {
  @spelling(0) is "de" | "del" and @spelling(0, 2) != "de frente" and @side_opening_size() is none
}

// Reads what follows "da". With a side after it, "da (la) vuelta" is just a turn, as in Mexico.
fn Reader.read_vuelta(edit self) -> Part {
  if @spelling(0, 2) is "media vuelta" | "medio vuelta" {
    @accept_as(2, "media vuelta", :gender("vuelta", :feminine))
    return :verb(:turn_around)
  }

  if @spelling(0, 2) == "la vuelta" { @accept() }
  if @spelling(0) != "vuelta" { return :stray }
  @accept()
  if @side_follows(@rest_after_verb(0)) { @position += @rest_after_verb(0) }
  if @side_opening_size() is not none { return :verb(:turn) }

  // "Da vuelta, a la derecha" could be one turn or two.
  if @side_follows(0) { :stray } else { :verb(:turn_around) }
}
