// What a clause tells the visitor to do, whatever street she's in.
import ./clauses { Clause }
import ./geometry { Side }
import ./phrases { Mention }
import ./sight { Feature }
import ./target { Doubt, Pick, Target }
import ./walker { Instruction, Relation }
import ./words { Noun, Rank }
import ./town

pub type Question =
  | unknown_word(Text)
  | not_understood
  | which_side
  | how_far
  | straight_or_right
  | doubt(Doubt)

pub fn instruction(clause: Clause) -> Instruction fails Question {
  // A clause that she didn't fully understand is never followed.
  claim if clause.unknown_word is not none or clause.is_muddled or clause.is_straight_or_right {
    fails
  }

  // She never picks a side for herself.
  claim if succeeds and result is :turn(side, _, _) { clause.side == side }

  if clause.unknown_word is some(word) { fail Question.unknown_word(word) }
  if clause.is_muddled { fail Question.not_understood }

  // "No gires" isn't a turn that only lacks a side.
  if clause.complement is some(:answer(_)) { fail Question.not_understood }
  if clause.is_straight_or_right { fail Question.straight_or_right }

  // The verb may be left out, as in "aquí", "dos cuadras" or "a la derecha".
  implied: words.Verb = if clause.is_here and clause.side is none { :be } else { :go }
  match clause.verb else implied {
    :go => going(clause)
    :turn => turning(clause)
    :cross | :pass => passing(clause)
    :be => pointing(clause)
    :turn_around => {
      if clause.side is not none or clause.complement is not none { fail Question.not_understood }
      :turn_around
    }
  }
}

fn going(clause: Clause) -> Instruction fails Question {
  if clause.mention() is some(mention) {
    if mention.preposition == :until or mention.preposition == :to and clause.side is none {
      return :go_to(landmark(clause, mention, nearest_corner: :next))
    }
  }

  if clause.side is not none { return turning(clause) }
  match clause.complement {
    none => {
      next = clause.leads_into else fail Question.how_far

      // Going straight rules out turning at the corner where she stands, but not crossing it.
      :set_off(next is not :cross | :pass)
    }
    some(:distance(blocks, _)) => :go_to(Target { feature: :corner, pick: :ahead(blocks) })
    else => fail Question.not_understood
  }
}

fn turning(clause: Clause) -> Instruction fails Question {
  if clause.is_straight { fail Question.not_understood }
  side = clause.side else fail Question.which_side
  corner = match clause.complement {
    none if clause.is_somewhere_ahead => Target { feature: :side_street(side), pick: :only }
    none => Target { feature: :corner, pick: :from_here(1) }
    some(:after_blocks(blocks)) => Target { feature: :corner, pick: :ahead(blocks) }
    some(:mention(mention)) => return turning_at(clause, side, mention)
    else => fail Question.not_understood
  }

  :turn(side, :at, corner)
}

fn turning_at(clause: Clause, side: Side, mention: Mention) -> Instruction fails Question {
  noun = mention.noun else :street
  relation: Relation = match (mention.preposition, noun) {
    (some(:before), _) => :before
    (some(:after), _) => :after
    (some(:at), _) | (some(:to), :end) | (none | some(:to | :along), :street | :corner) => :at
    else => fail Question.not_understood
  }

  feature: Feature = if noun is :street and relation is :at {
    :side_street(side)
  } else {
    feature_of(noun)
  }

  rank: Rank? = if noun is :corner { mention.rank else :this } else { mention.rank }
  :turn(side, relation, Target { feature, pick: pick_of(rank, clause.counts_here) })
}

fn passing(clause: Clause) -> Instruction fails Question {
  match clause.complement {
    some(:distance(streets, :streets)) if clause.side is none =>
      :go_past(Target { feature: :corner, pick: pick_of(:nth(streets), clause.counts_here) })
    some(:mention(mention)) if mention.preposition is none | some(:along) => {
      if clause.verb == :cross and mention.noun is some(:building(_)) {
        fail Question.not_understood
      }

      :go_past(landmark(clause, mention, nearest_corner: :this))
    }
    else => fail Question.not_understood
  }
}

// "Está a la derecha" is about the bakery, unless it names another place.
fn pointing(clause: Clause) -> Instruction fails Question {
  place: town.Place = match clause.complement {
    none => :bakery
    some(:mention(Mention { preposition: none, noun: some(:building(named)), .. })) => named
    else => fail Question.not_understood
  }

  feature: Feature = match clause.side {
    some(side) => :building_on(place, side)
    none if clause.is_straight or clause.is_here => :building(place)
    none => fail Question.which_side
  }

  :go_to(Target { feature, pick: pick_of(clause.mention()?.rank, clause.counts_here) })
}

// `nearest_corner` is what "la esquina" or "la calle" means with no ordinal.
fn landmark(clause: Clause, mention: Mention, nearest_corner: Rank) -> Target fails Question {
  feature: Feature = match (mention.noun else :street, clause.side) {
    (noun, none) => feature_of(noun)
    (:street, some(side)) => :side_street(side)
    (:building(place), some(side)) => :building_on(place, side)
    else => fail Question.not_understood
  }

  rank: Rank? = if feature is :corner { mention.rank else nearest_corner } else { mention.rank }
  Target { feature, pick: pick_of(rank, clause.counts_here) }
}

table feature_of(noun: Noun) -> Feature {
  :street or :corner => :corner
  :end               => :end
  :light             => :light
  :building(place)   => :building(place)
}

table pick_of(rank: Rank?, counts_here: Bool?) -> Pick {
  none          | _           => :only
  some(:nth(n)) | none        => :nth(n)
  some(:nth(n)) | some(true)  => :from_here(n)
  some(:nth(n)) | some(false) => :ahead(n)
  some(:this)   | _           => :from_here(1)
  some(:next)   | some(true)  => :from_here(1)
  some(:next)   | _           => :ahead(1)
  some(:last)   | _           => :last
}

// It may make sense and still leave something out.
pub fn makes_sense(clause: Clause) -> Bool { confusion(clause) is none }

// Returns what she asks if the clause makes no sense to her.
pub fn confusion(clause: Clause) -> Question? {
  _ = instruction(clause) catch question {
    if question is :unknown_word(_) | :not_understood { return question }
  }

  none
}
