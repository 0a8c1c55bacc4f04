// Short answers to the visitor's questions, such as "a la derecha" or "el segundo".
import ./clauses { Clause }
import ./meaning { Question }
import ./phrases { Mention }

// Returns the clause that she asked about with its gap filled, or none if the line doesn't start
// with a short answer to that question.
pub fn complete(asked: Clause, question: Question, line: Str) -> Clause? {
  reply = try clauses.read(line, implied: asked.mention()?.noun else :street).first()
  if reply.verb is not none or reply.is_muddled or reply.unknown_word is not none { return none }
  var clause = Clause {
    ..asked,
    typed: "{asked.typed}… {reply.typed}",
    wording: "{asked.wording}… {reply.wording}",
    slips: reply.slips,
  }

  match (question, reply.side, reply.complement) {
    (:which_side | :straight_or_right, some(side), none) if not reply.is_straight => {
      clause.side = side
      clause.is_straight_or_right = false
    }
    (:straight_or_right, none, none) if reply.is_straight => {
      if asked.verb == :turn { clause.verb = :go }
      clause.is_straight = true
      clause.is_straight_or_right = false
    }
    (:how_far, none, some(:distance(_, _))) => clause.complement = reply.complement
    (:how_far, none, some(:mention(goal))) if goal.preposition is none | some(:to | :until) =>
      clause.complement = :mention(Mention { ..goal, preposition: :until })
    (:doubt(:count_this_one(_)), none, some(:answer(is_yes))) => clause.counts_here = is_yes
    (:doubt(:which_one(_)), _, some(:mention(choice)))
        if choice.preposition is not some(:before | :after) => {
      mention = try same_mention(asked, reply)
      clause.complement = :mention(Mention { ..mention, rank: try choice.rank })
    }
    (:doubt(:before_or_after(_)), _, some(:mention(choice)))
        if choice.preposition is some(:before | :after) => {
      mention = try same_mention(asked, reply)
      clause.complement =
        :mention(Mention { ..choice, noun: mention.noun, rank: choice.rank else mention.rank })
    }
    else => return none
  }

  clause
}

// Returns what she asked about, unless the reply names something else or the other side.
fn same_mention(asked: Clause, reply: Clause) -> Mention? {
  mention = asked.mention() else Mention {}
  if reply.mention()?.noun is some(noun) and noun != (mention.noun else :street) { return none }
  if reply.side is not none and reply.side != asked.side { return none }
  mention
}
