// What one clause says, once it has been read.
import ./description { Description }
import ./geometry { Offset, Side }
import ./meaning
import ./memory { Named }
import ./phrases { Mention, Part }
import ./slips { Slip }
import ./words { Noun, Verb }

// Spanish lets a clause's phrases come in almost any order, so each just fills a field.
pub data Clause {
  // The learner's own words, and the same with their slips corrected.
  typed: Text = "",
  wording: Text = "",
  slips: List<Slip> = [],
  verb: Verb? = none,
  side: Side? = none,
  is_straight: Bool = false,
  is_straight_or_right: Bool = false,
  is_here: Bool = false,
  is_there: Bool = false,
  // How far or where, or else a yes or a no.
  complement: Part? = none,
  is_yes_or_no: Bool = false,  // and nothing more
  // What it says of where a building is, in order, and how many of those came after its side.
  descriptions: List<Description> = [],
  after_side: Size = 0,
  // Its buildings, if it names any.
  named: Named? = none,
  unknown_word: Text? = none,
  // It has a stray word or two phrases for one field, or she can't tell what it's about.
  is_muddled: Bool = false,
  // Whether an ordinal counts what she's already at, if the learner has settled that.
  counts_here: Bool? = none,
  // In "sigue recto y gira", the first clause leads into a turn, which is somewhere ahead.
  leads_into: Sequel? = none,
  is_somewhere_ahead: Bool = false,
}

// Whether the clause after "sigue recto" may be about the corner where she stands.
pub type Sequel = from_here | further_on

pub fn Clause.add(edit self, part: Part) {
  match part {
    :verb(verb) => if @verb is none { @verb = verb } else { @is_muddled = true }
    :side(side) => if @side is none { @side = side } else { @is_muddled = true }
    :straight => @is_straight = true
    :here => @is_here = true
    :there => @is_there = true
    :straight_or_right => @is_straight_or_right = true
    :distance(_, _) | :after_blocks(_, _) | :mention(_) | :answer(_) => {
      if @complement is none { @complement = part } else { @is_muddled = true }
    }
    :description(said) => {
      @descriptions.push(said)
      if @side is not none { @after_side += 1 }
    }
    :unknown(word) => if @unknown_word is none { @unknown_word = word }
    :stray => @is_muddled = true
    :conjunction => {}
    :link(_) | :comma | :courtesy => panic("these were removed when the clauses were split")
  }
}

pub fn Clause.mention(self) -> Mention? {
  if @complement is some(:mention(mention)) { mention } else { none }
}

pub fn Clause.topic(self) -> Noun { @mention()?.noun else :street }

// This takes in the one after "que está".
pub fn Clause.all_descriptions(self) -> List<Description> {
  if @mention()?.which is some(which) { [which] + @descriptions } else { copy @descriptions }
}

// The verb may be left out, as in "aquí", "dos cuadras" or "a la derecha".
pub fn Clause.meant_verb(self) -> Verb {
  @verb else if (@is_here or @is_there) and @side is none { :be } else { :go }
}

// It says to go on, but not how far.
pub fn Clause.is_open_ended(self) -> Bool {
  (@verb == :go or @verb is none and @is_straight) and @side is none and @complement is none
}

pub fn Clause.passes_building(self) -> Bool {
  claim if meaning.instruction(self) returns told {
    result == (told is :go_past(goal) and goal.feature is :building(_) | :building_on(_, _))
  }

  @verb == :pass and @mention()?.noun is some(:building(_))
}

// Settles "that café" in each of its descriptions.
pub fn Clause.with_cafe(self, cafe: Offset?) -> Clause {
  claim result.all_descriptions() == @all_descriptions().map(said => said.with_cafe(cafe))

  // Nothing else about it changes.
  claim result
    == Clause { ..self, descriptions: result.descriptions, complement: result.complement }
  claim result.descriptions.size == @descriptions.size
  claim result.complement == @complement
    or @mention() is some(was)
      and result.mention() is some(now)
      and now == Mention { ..was, which: now.which }

  var clause = Clause { ..self, descriptions: @descriptions.map(said => said.with_cafe(cafe)) }
  if @mention() is some(mention) and mention.which is some(which) {
    clause.complement = :mention(Mention { ..mention, which: which.with_cafe(cafe) })
  }

  clause
}
