// What a clause tells the visitor to do, whatever street she's in.
import ./clause { Clause }
import ./geometry { Side }
import ./phrases { Mention }
import ./sight { Feature }
import ./target { Doubt, Pick, Target }
import ./walker { Instruction, Relation }
import ./words { Noun, Rank }
import ./town

pub type Question =
  | unknown_word(Text)
  | not_understood
  | which_side
  | how_far
  | straight_or_right
  | doubt(Doubt)

pub fn instruction(clause: Clause) -> Instruction fails Question {
  // A clause that she didn't fully understand is never followed.
  claim if clause.unknown_word is not none or clause.is_muddled or clause.is_straight_or_right {
    fails
  }

  // She never picks a side for herself.
  claim if succeeds and result is :turn(side, _, _) { clause.side == side }

  // She understands any clause that says all that it needs to.
  claim if is_well_formed(clause) { succeeds }

  // She asks only for what the clause lacks, so an answer doesn't overwrite what she was told.
  claim if fails :which_side { clause.side is none }
  claim if fails :straight_or_right { clause.side != :left }
  claim if fails :how_far { clause.complement is none }

  // She does what the verb says.
  claim if succeeds {
    match result {
      :set_off(_) => clause.verb is none | some(:go)
      :go_to(_) => clause.verb is none | some(:go | :be)
      :go_past(_) => clause.verb is some(:cross | :pass)
      :turn(_, _, _) =>
        clause.verb is none | some(:go | :turn) and clause.mention()?.preposition != :until
      :turn_around => clause.verb == :turn_around
    }
  }

  claim if succeeds and clause.is_straight { result is not :turn(_, _, _) }

  // She sets off with no goal only if the next clause has one, and leaves her corner unless that
  // may be what it's about.
  claim if succeeds and result is :set_off(leaves_corner) {
    clause.leads_into is some(next) and leaves_corner == (next is :further_on)
  }

  // She never ignores a side, a count or a landmark.
  claim if succeeds and target_of(result) is none {
    clause.side is none and clause.complement is none
  }

  claim if succeeds and clause.side is not none and result is :go_to(goal) | :go_past(goal) {
    goal.feature is :side_street(_) | :building_on(_, _)
  }

  // She looks on one side only if she was told that side, as in "está a la derecha".
  claim if succeeds
      and target_of(result)?.feature is some(:side_street(side) | :building_on(_, side)) {
    clause.side == side
  }

  // She walks as many blocks, or crosses as many streets, as she was told.
  claim if succeeds and clause.complement is some(:distance(n, _) | :after_blocks(n, _)) {
    target_of(result) is some(goal)
      and goal.feature is :corner
      and if result is :go_past(_) {
        counts_as(goal.pick, :nth(n), clause.counts_here)
      } else {
        goal.pick == :ahead(n)
      }
  }

  // She looks for what was named, by the ordinal that was given. With no ordinal it has to be the
  // only one, except that a corner is the nearest.
  claim if succeeds and clause.mention() is some(mention) {
    target_of(result) is some(goal)
      and is_called(goal.feature, mention.noun else :street)
      and match mention.rank {
        some(rank) => counts_as(goal.pick, rank, clause.counts_here)
        none if goal.feature is not :corner => goal.pick is :only
        none if result is :turn(_, _, _) and mention.noun != :corner => goal.pick is :only
        none =>
          counts_as(goal.pick, if result is :go_to(_) { :next } else { :this }, clause.counts_here)
      }
  }

  // "Esta calle" is at the nearest corner, so she never walks past one to find it.
  claim if succeeds
      and clause.mention()
        is some(Mention { rank: some(:this), noun: none | some(:street | :corner), .. }) {
    target_of(result) == Target { feature: :corner, pick: :from_here(1) }
  }

  // "Está" with no subject is about the bakery.
  claim if succeeds and clause.complement is none and result is :go_to(goal) {
    is_called(goal.feature, :building(:bakery)) and goal.pick is :only
  }

  // "Aquí" limits how far she looks exactly when the clause says where a building is.
  claim if succeeds and target_of(result) is some(goal) {
    goal.is_here
      == (clause.is_here and (clause.verb == :be or clause.verb is none and clause.side is none))
  }

  // She heeds every description, and adds none.
  claim if succeeds {
    (target_of(result)?.descriptions else []) == clause.all_descriptions()
  }

  // A turn is before or after something exactly when the clause says so.
  claim if succeeds and result is :turn(_, relation, _) {
    (relation is :before) == (clause.mention()?.preposition == :before)
      and (relation is :after) == (clause.mention()?.preposition == :after)
  }

  // "La segunda a la derecha" counts only the streets on that side.
  claim if succeeds
      and result is :turn(side, :at, goal)
      and clause.mention() is some(mention)
      and mention.rank != :this
      and mention.noun is none | some(:street) {
    goal.feature == :side_street(side)
  }

  // A plain turn is at the nearest corner, or after "sigue recto", into the only street on that
  // side, unless it's "aquí".
  claim if succeeds and result is :turn(side, _, goal) and clause.complement is none {
    if clause.is_somewhere_ahead and not clause.is_here {
      goal.feature == :side_street(side) and goal.pick is :only
    } else {
      goal.feature is :corner and goal.pick == :from_here(1)
    }
  }

  if clause.unknown_word is some(word) { fail Question.unknown_word(word) }
  if clause.is_muddled { fail Question.not_understood }
  if not clause.descriptions.is_empty() and clause.verb != :be { fail Question.not_understood }
  if clause.mention() is some(Mention { which: some(_), noun, .. })
      and noun is not some(:building(_)) {
    fail Question.not_understood
  }

  // "No gires" isn't a turn that only lacks a side.
  if clause.complement is some(:answer(_)) { fail Question.not_understood }
  if clause.is_straight_or_right and clause.side == :left { fail Question.not_understood }
  if clause.is_straight_or_right { fail Question.straight_or_right }

  match clause.meant_verb() {
    :go => going(clause)
    :turn => turning(clause)
    :cross | :pass => passing(clause)
    :be => pointing(clause)
    :turn_around => {
      if clause.side is not none or clause.complement is not none { fail Question.not_understood }
      :turn_around
    }
  }
}

fn going(clause: Clause) -> Instruction fails Question {
  if clause.mention() is some(mention) {
    if mention.preposition == :until or mention.preposition == :to and clause.side is none {
      return :go_to(landmark(clause, mention, nearest_corner: :next))
    }
  }

  if clause.side is not none { return turning(clause) }
  match clause.complement {
    none => {
      next = clause.leads_into else fail Question.how_far
      :set_off(next is :further_on)
    }
    // With no other word, a number may only be counting the steps, as in "2. Gira".
    some(:distance(_, :unstated)) if clause.verb is none and not clause.is_straight =>
      fail Question.not_understood
    some(:distance(blocks, _)) => :go_to(Target { feature: :corner, pick: :ahead(blocks) })
    else => fail Question.not_understood
  }
}

fn turning(clause: Clause) -> Instruction fails Question {
  if clause.is_straight { fail Question.not_understood }
  side = clause.side else fail Question.which_side
  corner = match clause.complement {
    none if clause.is_somewhere_ahead and not clause.is_here => Target {
      feature: :side_street(side),
      pick: :only,
    }
    none => Target { feature: :corner, pick: :from_here(1) }
    some(:after_blocks(blocks, _)) => Target { feature: :corner, pick: :ahead(blocks) }
    some(:mention(mention)) => return turning_at(clause, side, mention)
    else => fail Question.not_understood
  }

  :turn(side, :at, corner)
}

fn turning_at(clause: Clause, side: Side, mention: Mention) -> Instruction fails Question {
  noun = mention.noun else :street
  relation: Relation = match (mention.preposition, noun) {
    (some(:before), _) => :before
    (some(:after), _) => :after
    (some(:at), _) | (some(:to), :end) | (none | some(:to | :along), :street | :corner) => :at
    else => fail Question.not_understood
  }

  feature: Feature = if noun is :street and relation is :at and mention.rank != :this {
    :side_street(side)
  } else {
    feature_of(noun)
  }

  rank: Rank? = if noun is :corner { mention.rank else :this } else { mention.rank }
  pick = pick_of(rank, clause.counts_here)
  :turn(side, relation, Target { feature, pick, descriptions: clause.all_descriptions() })
}

fn passing(clause: Clause) -> Instruction fails Question {
  match clause.complement {
    some(:distance(streets, :streets)) if clause.side is none =>
      :go_past(Target { feature: :corner, pick: pick_of(:nth(streets), clause.counts_here) })
    some(:mention(mention)) if mention.preposition is none | some(:along) => {
      if clause.verb == :cross and mention.noun is some(:building(_)) {
        fail Question.not_understood
      }

      :go_past(landmark(clause, mention, nearest_corner: :this))
    }
    else => fail Question.not_understood
  }
}

// "Está a la derecha" is about the bakery, unless it names another building.
fn pointing(clause: Clause) -> Instruction fails Question {
  building: town.Building = match clause.complement {
    none => :bakery
    some(:mention(Mention { preposition: none, noun: some(:building(named)), .. })) => named
    else => fail Question.not_understood
  }

  descriptions = clause.all_descriptions()
  feature: Feature = match clause.side {
    some(side) => :building_on(building, side)
    none if clause.is_straight or clause.is_here or clause.is_there => :building(building)
    none if not descriptions.is_empty() => :building(building)
    none => fail Question.which_side
  }

  :go_to(Target {
    feature,
    pick: pick_of(clause.mention()?.rank, clause.counts_here),
    is_here: clause.is_here,
    descriptions,
    after_side: clause.after_side,
  })
}

// `nearest_corner` is what "la esquina" or "la calle" means with no ordinal.
fn landmark(clause: Clause, mention: Mention, nearest_corner: Rank) -> Target fails Question {
  feature: Feature = match (mention.noun else :street, clause.side) {
    (noun, none) => feature_of(noun)
    (:street, some(side)) if mention.rank != :this => :side_street(side)
    (:building(building), some(side)) => :building_on(building, side)
    else => fail Question.not_understood
  }

  rank: Rank? = if feature is :corner { mention.rank else nearest_corner } else { mention.rank }
  pick = pick_of(rank, clause.counts_here)
  Target { feature, pick, descriptions: clause.all_descriptions() }
}

table feature_of(noun: Noun) -> Feature {
  :street or :corner  => :corner
  :end                => :end
  :light              => :light
  :building(building) => :building(building)
}

table pick_of(rank: Rank?, counts_here: Bool?) -> Pick {
  none          | _           => :only
  some(:nth(n)) | none        => :nth(n)
  some(:nth(n)) | some(true)  => :from_here(n)
  some(:nth(n)) | some(false) => :ahead(n)
  some(:this)   | _           => :from_here(1)
  some(:next)   | some(true)  => :from_here(1)
  some(:next)   | _           => :ahead(1)
  some(:last)   | _           => :last
}

// Says whether it's a "sigue recto" that leaves the distance to the next clause.
pub fn only_leads_on(clause: Clause) -> Bool {
  spec says_no_more = clause.side is none and clause.complement is none
  claim if result { says_no_more and clause.verb is none | some(:go) }
  claim if says_no_more and clause.verb == :go and is_well_formed(clause) { result }

  (instruction(clause) is :set_off(_)) catch _ { false }
}

pub fn is_turn(clause: Clause) -> Bool {
  (instruction(clause) is :turn(_, _, _)) catch _ { false }
}

// It may make sense and still leave something out.
pub fn makes_sense(clause: Clause) -> Bool { confusion(clause) is none }

// Returns what she asks if the clause makes no sense to her.
pub fn confusion(clause: Clause) -> Question? {
  claim if instruction(clause) succeeds { result is none }
  claim if instruction(clause) fails question {
    result == if question is :unknown_word(_) | :not_understood { some(question) } else { none }
  }

  _ = instruction(clause) catch question {
    if question is :unknown_word(_) | :not_understood { return question }
  }

  none
}

spec fn target_of(told: Instruction) -> Target? {
  match told {
    :go_to(goal) | :go_past(goal) | :turn(_, _, goal) => goal
    :set_off(_) | :turn_around => none
  }
}

// Says whether the pick is that ordinal, and counts what she's already at as the learner settled.
spec fn counts_as(pick: Pick, rank: Rank, counts_here: Bool?) -> Bool {
  match pick {
    :only => false
    :nth(n) => rank == :nth(n) and counts_here is none
    :from_here(n) => rank == :nth(n) and counts_here == true
      or n == 1 and (rank is :this or rank is :next and counts_here == true)
    :ahead(n) =>
      rank == :nth(n) and counts_here == false or n == 1 and rank is :next and counts_here != true
    :last => rank is :last
  }
}

spec fn is_called(feature: Feature, noun: Noun) -> Bool {
  match feature {
    :corner => noun is :street | :corner
    :side_street(_) => noun is :street
    :light => noun is :light
    :building(building) | :building_on(building, _) => noun == :building(building)
    :end => noun is :end
  }
}

// Says whether the clause has the form of a sentence in the phrase book, with any count, ordinal,
// landmark or side.
spec fn is_well_formed(clause: Clause) -> Bool {
  clause.unknown_word is none
    and not clause.is_muddled
    and not clause.is_straight_or_right
    and (clause.descriptions.size == 0 or clause.verb == :be)
    and (clause.mention()?.which is none or clause.mention()?.noun is some(:building(_)))
    and match (clause.verb, clause.side, clause.complement) {
      (some(:go), none, none) => clause.leads_into is not none
      (some(:go), none, some(:distance(_, _))) => true
      (some(:go), none, some(:mention(goal))) => goal.preposition is some(:to | :until)
      (some(:turn), some(_), none | some(:after_blocks(_, _))) => not clause.is_straight
      (some(:turn), some(_), some(:mention(where_to))) => not clause.is_straight
        and (where_to.preposition is some(:at | :before | :after)
          or where_to.preposition is none and where_to.noun is none | some(:street))
      (some(:cross), none, some(:distance(_, :streets))) => true
      (some(:cross), none, some(:mention(crossed))) =>
        crossed.preposition is none and crossed.noun == :street
      (some(:pass), none, some(:mention(passed))) => passed.preposition is none
      (some(:be), none, _) if clause.descriptions.size == 0 => false
      (some(:be), _, none) => true
      (some(:be), _, some(:mention(subject))) =>
        subject.preposition is none and subject.noun is some(:building(_))
      (some(:turn_around), none, none) => true
      else => false
    }
}
