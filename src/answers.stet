// Short answers to the visitor's questions, such as "a la derecha" or "el segundo".
import ./clause { Clause }
import ./clauses
import ./meaning { Question }
import ./memory { Memory }
import ./phrases { Mention }

// A question that she has asked about a clause, and is waiting to have answered.
pub data Gap { asked: Clause, question: Question }

pub fn Gap.wants_yes_or_no(self) -> Bool { @question is :doubt(:count_this_one(_)) }

// Says whether she has found nothing that fits an "está" clause, and so wants to be told again
// where the building is.
pub fn Gap.wants_whereabouts(self) -> Bool {
  @asked.meant_verb() is :be and @question is :doubt(:too_few(_, _) | :not_here(_) | :none_fits(_))
}

pub fn Gap.is_filled_by(self, reply: Clause) -> Bool { @fill(reply) is not none }

// Returns the clause that she asked about with its gap filled, or none if the line doesn't start
// with a short answer to that question. `memory` has the buildings that were named up to that
// clause.
pub fn Gap.complete(self, line: Str, memory: Memory) -> Clause? {
  claim if result is some(filled) { @is_all_that_changed(filled) }

  // The answer is the first clause, or the one after a "sí" or "no" that she didn't ask for.
  spec wants_yes_or_no = @question is :doubt(:count_this_one(_))
  spec said = clauses.read(line, self, true, memory)
  spec skips = said.size > 1 and said[0].is_yes_or_no and not wants_yes_or_no
  claim if said.size > 0 {
    result == @fill(said[if skips { 1 } else { 0 }])
  }

  reply = read_reply(line, self, memory, is_answer: true)
  @fill(try reply.first())
}

// This drops the first word of "no, gira a la izquierda" or "sí, el segundo", unless she asked for
// it.
pub fn read_reply(line: Str, gap: Gap?, memory: Memory, is_answer: Bool = false) -> List<Clause> {
  wants_yes_or_no = gap?.wants_yes_or_no() == true
  var said = clauses.read(line, gap, is_answer, memory)
  if said.size > 1 and said[0].is_yes_or_no and not wants_yes_or_no { _ = said.remove(0) }
  said
}

// The clause's text, slips and the buildings that it names may change too, since they take in the
// answer's. So does its "aquí".
spec fn Gap.is_all_that_changed(self, filled: Clause) -> Bool {
  kept = Clause {
    ..@asked,
    typed: filled.typed,
    wording: filled.wording,
    slips: filled.slips,
    named: filled.named,
    is_here: filled.is_here,
  }

  was = @asked.mention() else Mention {}
  match @question {
    :which_side => filled == Clause { ..kept, side: filled.side, is_straight_or_right: false }
    // "Gira derecho" stops being a turn if it meant "straight on".
    :straight_or_right => filled
        == Clause { ..kept, side: filled.side, is_straight_or_right: false }
      or filled == Clause {
        ..kept,
        verb: if @asked.verb == :turn { :go } else { @asked.verb },
        is_straight: true,
        is_straight_or_right: false,
      }
    :how_far => filled == Clause { ..kept, complement: filled.complement }
    :doubt(:count_this_one(_)) => filled == Clause { ..kept, counts_here: filled.counts_here }
    :doubt(:which_one(_)) => filled == Clause { ..kept, complement: filled.complement }
      and filled.mention() is some(now)
      and now.noun == was.noun
      and now.preposition == was.preposition
    :doubt(:before_or_after(_)) => filled == Clause { ..kept, complement: filled.complement }
      and filled.mention() is some(now)
      and now.noun == was.noun
    // The gap is all that the clause said about where the building is.
    :doubt(:too_few(_, _) | :not_here(_) | :none_fits(_)) => @asked.meant_verb() is :be
      and filled == Clause {
        ..kept,
        verb: :be,
        complement: if @asked.mention() is none {
          @asked.complement
        } else {
          :mention(Mention { ..was, which: none })
        },
        side: filled.side,
        descriptions: filled.descriptions,
        after_side: filled.after_side,
        is_straight: false,
        is_there: filled.is_there,
      }
    :unknown_word(_) | :not_understood | :doubt(:no_street(_) | :street_ends) => false
  }
}

// Says whether the reply is just what her question asks for. She takes some longer ones too.
spec fn Gap.is_plainly_answered_by(self, reply: Clause) -> Bool {
  reply.verb is none
    and not reply.is_muddled
    and reply.unknown_word is none
    and match (@question, reply.side, reply.complement) {
      (_, _, none) if @wants_whereabouts() =>
        (reply.side is not none or reply.descriptions.size > 0) and not reply.is_straight
      _ if reply.descriptions.size > 0 => false
      (:which_side | :straight_or_right, some(_), none) => not reply.is_straight
      (:straight_or_right, none, none) => reply.is_straight
      (:how_far, none, some(:distance(_, _))) => true
      (:how_far, none, some(:mention(goal))) => goal.preposition == :until
      (:doubt(:count_this_one(_)), none, some(:answer(_))) => true
      (:doubt(:which_one(_)), none, some(:mention(choice))) => (choice.rank is not none
          or choice.which is not none)
        and (choice.preposition is none or choice.preposition == @asked.mention()?.preposition)
        and (choice.noun is none or choice.noun == @asked.topic())
      (:doubt(:before_or_after(_)), none, some(:mention(choice))) => choice
        is Mention { preposition: some(:before | :after), rank: none, noun: none, .. }
      else => false
    }
}

fn Gap.fill(self, reply: Clause) -> Clause? {
  claim if @is_plainly_answered_by(reply) { result is not none }

  // New directions, and words that she can't use, are never taken for an answer.
  claim if reply.verb is not none or reply.is_muddled or reply.unknown_word is not none {
    result is none
  }

  // Nor is a reply whose side, landmark, "antes" or "después" she would have to ignore.
  claim if result is some(filled) and reply.side is not none { filled.side == reply.side }
  claim if result is some(filled) and reply.mention() is some(said) {
    (said.noun is none or said.noun == (filled.mention()?.noun else :street))
      and (said.preposition is not some(:before | :after)
        or said.preposition == filled.mention()?.preposition)
  }

  claim if result is some(filled) and reply.descriptions.size > 0 {
    filled.descriptions == reply.descriptions
  }

  // An answer may add that a building is "aquí". It takes that back only if nothing fitted.
  claim if result is some(filled) {
    filled.is_here
      == (@asked.is_here and not @wants_whereabouts()
        or reply.is_here and @asked.meant_verb() is :be)
  }

  // What goes in the gap is what the reply says.
  claim if result is some(filled) {
    match @question {
      :which_side => filled.side == reply.side
      :straight_or_right => if reply.is_straight {
        filled.is_straight and filled.side == @asked.side
      } else {
        filled.side == reply.side
          and filled.is_straight == @asked.is_straight
          and filled.verb == @asked.verb
      }
      :how_far => if reply.mention() is some(goal) {
        filled.mention() == Mention { ..goal, preposition: :until }
      } else {
        filled.complement == reply.complement
      }
      :doubt(:count_this_one(_)) =>
        reply.complement is some(:answer(is_yes)) and filled.counts_here == is_yes
      :doubt(:which_one(_)) => filled.mention()?.rank == reply.mention()?.rank
        and filled.mention()?.which == (reply.mention()?.which else @asked.mention()?.which)
      :doubt(:before_or_after(_)) => filled.mention()?.preposition == reply.mention()?.preposition
        and filled.mention()?.rank == (reply.mention()?.rank else @asked.mention()?.rank)
        and filled.mention()?.which == (reply.mention()?.which else @asked.mention()?.which)
      :doubt(:too_few(_, _) | :not_here(_) | :none_fits(_)) =>
        filled.side == reply.side and filled.descriptions == reply.descriptions
      else => false
    }
  }

  if reply.verb is not none or reply.is_muddled or reply.unknown_word is not none { return none }
  var clause = Clause {
    ..@asked,
    typed: "{@asked.typed}… {reply.typed}",
    wording: "{@asked.wording}… {reply.wording}",
    slips: reply.slips,
    named: reply.named,
    is_here: @asked.is_here or reply.is_here and @asked.meant_verb() is :be,
  }

  if @wants_whereabouts() { return with_whereabouts(clause, reply) }
  if not reply.descriptions.is_empty() { return none }
  match (@question, reply.side, reply.complement) {
    (:which_side | :straight_or_right, some(side), none) if not reply.is_straight => {
      clause.side = side
      clause.is_straight_or_right = false
    }
    (:straight_or_right, none, none) if reply.is_straight => {
      if @asked.verb == :turn { clause.verb = :go }
      clause.is_straight = true
      clause.is_straight_or_right = false
    }
    (:how_far, none, some(:distance(_, _))) => clause.complement = reply.complement
    (:how_far, none, some(:mention(goal))) if goal.preposition is none | some(:to | :until) =>
      clause.complement = :mention(Mention { ..goal, preposition: :until })
    (:doubt(:count_this_one(_)), none, some(:answer(is_yes))) => clause.counts_here = is_yes
    (:doubt(:which_one(_)), _, some(:mention(choice)))
        if choice.preposition is not some(:before | :after)
          or choice.preposition == @asked.mention()?.preposition => {
      mention = try same_mention(@asked, reply)
      if choice.rank is none and choice.which is none { return none }
      clause.complement =
        :mention(Mention { ..mention, rank: choice.rank, which: choice.which else mention.which })
    }
    (:doubt(:before_or_after(_)), _, some(:mention(choice)))
        if choice.preposition is some(:before | :after) => {
      mention = try same_mention(@asked, reply)
      clause.complement = :mention(Mention {
        preposition: choice.preposition,
        rank: choice.rank else mention.rank,
        noun: mention.noun,
        which: choice.which else mention.which,
      })
    }
    else => return none
  }

  clause
}

// Replaces all that the clause said about where the building is, if the reply says only that.
fn with_whereabouts(take clause: Clause, reply: Clause) -> Clause? {
  if reply.complement is not none or reply.is_straight { return none }
  if reply.side is none and reply.descriptions.is_empty() { return none }
  if clause.mention() is some(subject) {
    clause.complement = :mention(Mention { ..subject, which: none })
  }

  Clause {
    ..clause,
    verb: :be,  // A bare "aquí" has none, and with a side it would become a turn.
    side: reply.side,
    descriptions: reply.descriptions,
    after_side: reply.after_side,
    is_straight: false,
    is_here: reply.is_here,
    is_there: reply.is_there,
  }
}

// Returns what she asked about, unless the reply names something else or the other side.
fn same_mention(asked: Clause, reply: Clause) -> Mention? {
  mention = asked.mention() else Mention {}
  if reply.mention()?.noun is some(noun) and noun != (mention.noun else :street) { return none }
  if reply.side is not none and reply.side != asked.side { return none }
  mention
}
