// One visitor's search for the bakery: what she's been told, where she's got to, and what's been
// said.
import ./answers { Gap }
import ./clause { Clause }
import ./geometry { Pose, Side, Spot }
import ./meaning { Question }
import ./memory { Memory }
import ./slips { Slip }
import ./speech { Speech }
import ./town { Building, Town }
import ./clauses
import ./description
import ./neighbors
import ./phrases
import ./routes
import ./sight
import ./walker

pub type Status = listening | walking | asking(Gap) | arrived

fn Status.gap(self) -> Gap? {
  if self is :asking(gap) { gap } else { none }
}

pub fn Status.question(self) -> Question? { @gap()?.question }

pub type Line =
  | directions(Text)
  | correction(Text, List<Slip>)
  | hint(Text)
  | remark(Speech)
  | question(clause: Text, Speech)

pub type Visit {
  pub readonly streets: Town,
  pub readonly pose: Pose,
  pub readonly status: Status = :listening,
  pub readonly footprints: Set<Spot> = Set(),
  pub readonly conversation: List<Line>,
  // The clause that she's following, the steps that are left of it, and the clauses after it.
  pub readonly following: Text = "",
  steps: List<Pose> = [],
  waiting: List<Clause> = [],
  // Whether the last clause that she walked took her past a building.
  is_past_building: Bool = false,
  // The buildings that were named up to the last clause that she got to.
  memory: Memory = Memory.new(),
  // The café that the last clause about one took her to, past or round, if it was just one. This
  // settles a `Landmark.that_cafe` in the clauses after it.
  that_cafe: Spot? = none,
}
  // She's always in a street.
  claim @streets.at(@pose.spot).is_street()
  claim every step in @steps { @streets.at(step.spot).is_street() }

  // The steps that she has yet to take lead on from where she is, and none is left when she stops.
  claim if @steps.size > 0 {
    @status is :walking and walker.is_within_a_step(@pose.spot, @steps[0].spot)
  }
  claim every i in 1..@steps.size { walker.is_within_a_step(@steps[i - 1].spot, @steps[i].spot) }

  // She never gives thanks for the wrong place.
  claim if @status is :arrived { @streets.is_beside(@pose.spot, :bakery) }

pub fn Visit.new(streets: Town, start: Pose) -> Visit {
  require streets.at(start.spot).is_street()

  claim result.has_heard_of_nothing()

  Visit { streets, pose: start, conversation: [:remark(speech.greeting())] }
}

// Says whether a lone "enfrente" would have no building to refer to, in directions or in an answer.
pub spec fn Visit.has_heard_of_nothing(self) -> Bool {
  @waiting.size == 0 and every described: Building { @memory.landmark_for(described) is none }
}

pub fn Visit.is_listening(self) -> Bool { @status is :listening | :asking(_) }

// She starts on the directions at the next call of `advance`. After a short answer to her question,
// she carries on with what she was told before. A reply is dropped if it has nonsense at its start
// or right after its answer, and anything else replaces what she was told.
pub fn Visit.tell(edit self, directions: Str) {
  require @is_listening()

  claim @pose == old @pose and @streets == old @streets and @steps.is_empty()
  claim @is_past_building == old @is_past_building and @that_cafe == old @that_cafe

  // Whatever she's told, she sets off or replies.
  claim @status is :walking or has_spoken(old @conversation, @conversation)

  // She gives up her question, and what was waiting behind it, only for a clause that makes sense.
  claim if (old @status) is :asking(_) {
    if @status is :walking {
      @waiting.size > 0 and meaning.makes_sense(@waiting[0])
    } else {
      @status == old @status
        and @waiting == old @waiting
        and @steps == old @steps
        and @memory == old @memory
    }
  }

  // An opening "sí" or "no" is skipped, unless she asked for one.
  spec wants_yes_or_no = (old @status).question() is some(:doubt(:count_this_one(_)))
  spec said = clauses.read(directions, (old @status).gap(), false, (old self).all_mentioned())
  spec meant = if said.size > 1 and said[0].is_yes_or_no and not wants_yes_or_no {
    said[1..]
  } else {
    said
  }

  spec answered = if (old @status) is :asking(gap) {
    gap.complete(directions, old @memory)
  } else {
    none
  }

  // A good short answer is taken, and loses none of the clauses that were waiting, unless the reply
  // has others in their place. If the first of those is nonsense, the answer is dropped too.
  claim if said.size > 0 and answered is some(filled) {
    if meaning.makes_sense(filled) and (meant.size == 1 or meaning.makes_sense(meant[1])) {
      @status is :walking
        and neighbors.is_resumed(
          @waiting,
          filled,
          if meant.size == 1 { old @waiting } else { meant[1..] },
        )
    } else {
      @status == old @status
    }
  }

  // Any other directions are taken whole and in order, unless they open with nonsense while she's
  // waiting for an answer, or are only small talk.
  claim if said.size > 0 and answered is none {
    if meaning.makes_sense(meant[0])
        or (old @status) is :listening and not phrases.is_small_talk(directions) {
      @status is :walking and @waiting == meant
    } else {
      @status == old @status
    }
  }

  claim if said.size == 0 { @status == old @status }

  @conversation.push(:directions(directions))

  // A reply is read twice, since only its words can show whether it opens with a short answer. New
  // directions come after all that she has been told, so a lone "enfrente" in them may refer to a
  // clause that's still waiting.
  mentioned = @all_mentioned()
  var told = answers.read_reply(directions, @status.gap(), mentioned)
  if told.is_empty() { return @ask_again() }

  // A short answer is part of the clause that she asked about, so it looks back only from there,
  // and an ordinal in it agrees with that clause. Any clauses behind it keep their first reading.
  var is_answer = false
  if @status is :asking(gap) and gap.complete(directions, @memory) is some(completed) {
    told[0] = completed
    is_answer = true
  }

  // A dash is read as a clause, and so is a "después" that answers nothing.
  if not meaning.makes_sense(told[0]) and phrases.is_small_talk(directions) { return @ask_again() }

  @correct(told)
  if @status is :asking(_) and meaning.confusion(told[0]) is some(confusion) {
    return @ask(told[0], confusion)
  }

  if is_answer and told.get(1) is some(added) and meaning.confusion(added) is some(confusion) {
    return @ask(added, confusion)
  }

  // She'll never get to the clauses that are replaced, but their buildings were still mentioned.
  if not is_answer or told.size > 1 { @memory = mentioned }
  @waiting = if is_answer {
    neighbors.resume(told[0], if told.size == 1 { @waiting } else { told[1..] })
  } else {
    told
  }

  @status = :walking
}

// This takes in the clauses that are waiting, as far as she understands them.
fn Visit.all_mentioned(self) -> Memory {
  var mentioned = @memory
  if @status.question() is some(:unknown_word(_) | :not_understood) { return mentioned }
  for clause in @waiting {
    if not meaning.makes_sense(clause) { break }
    if clause.named is some(named) { mentioned.note(named, is_reached: false) }
  }

  mentioned
}

// Says whether the conversation has grown, and she has had the last word.
spec fn has_spoken(earlier: [Line], later: [Line]) -> Bool {
  later.size > earlier.size and later.last() is some(:remark(_) | :question(_, _))
}

fn Visit.ask(edit self, clause: Clause, question: Question) {
  @conversation.push(:question(quote(clause), speech.asking(question)))
}

fn Visit.ask_again(edit self) {
  if @status is :asking(gap) { return @ask(gap.asked, gap.question) }
  @conversation.push(:remark(speech.greeting()))
}

// A clause that makes no sense isn't corrected, since that would pass it off as good Spanish.
fn Visit.correct(edit self, told: [Clause]) {
  slipped = told.filter(clause => not clause.slips.is_empty() and meaning.makes_sense(clause))
  if slipped.is_empty() { return }
  slips = Set.of(slipped.flat_map(clause => clause.slips)).keys()
  @conversation.push(:correction(slipped.map(clause => clause.wording).join(" … "), slips))
}

// Suggests the next sentence, from wherever she has got to.
pub fn Visit.add_hint(edit self) {
  claim identical(self, Visit { ..old self, conversation: @conversation })

  if not @is_listening() { return }
  route = routes.to_bakery(@streets, @pose) else panic("every street leads to the bakery")
  @conversation.push(:hint(route[0]))
}

// Takes a step, or else starts on the next clause, or else looks around.
pub fn Visit.advance(edit self) {
  require @status is :walking

  // When the directions run out, she has arrived if she's beside the bakery, however she got there.
  claim (@status is :arrived)
    == ((old @steps).size == 0
      and (old @waiting).size == 0
      and @streets.is_beside(@pose.spot, :bakery))

  // She never stops without a word.
  claim @status is :walking or has_spoken(old @conversation, @conversation)

  // She does none of a clause that she asks about.
  claim if @status is :asking(_) { @pose == old @pose and @steps.is_empty() }

  // She never jumps, even between clauses, and the town stays as it is.
  claim walker.is_within_a_step((old @pose).spot, @pose.spot) and @streets == old @streets

  // She takes all of a clause's steps, in order, before she looks at the next.
  claim if (old @steps).size > 0 {
    @pose == (old @steps)[0]
      and @steps == (old @steps)[1..]
      and @waiting == old @waiting
      and @that_cafe == old @that_cafe
      and @status is :walking
  } else {
    @pose == old @pose
  }

  // Past a building, "sigue recto" takes no step, and the next clause counts her corner.
  spec stays = keeps_corner(old @is_past_building, old @waiting)
  claim if (old @steps).size == 0 and stays {
    @status is :walking
      and @steps.is_empty()
      and @waiting == counting_here((old @waiting)[1..])
      and @is_past_building
      and @that_cafe == old @that_cafe
  }

  // She works out any other clause from where she now stands and the way that she now faces. She
  // asks only if she can't, and the clauses after it still wait.
  claim if (old @steps).size == 0 and not stays and (old @waiting).first() is some(next) {
    @waiting == (old @waiting)[1..]
      and (if steps_for(
        @streets,
        old @pose,
        as_meant(next, old @pose, old @that_cafe),
      ) returns path {
        @status is :walking
          and @steps == path
          and @is_past_building == next.passes_building()
          and @that_cafe == cafe_after(@streets, old @pose, old @that_cafe, next)
      })
      and (if steps_for(
        @streets,
        old @pose,
        as_meant(next, old @pose, old @that_cafe),
      ) fails question {
        @status == :asking(Gap { asked: next, question })
          and @is_past_building == old @is_past_building
      })
  }

  claim if (old @steps).size == 0 and (old @waiting).size == 0 {
    @status is :listening | :arrived and @waiting.size == 0
  }

  if not @steps.is_empty() {
    @footprints.add(@pose.spot)
    @pose = @steps.remove(0)
  } else if keeps_corner(@is_past_building, @waiting) {
    @following = quote(@waiting.remove(0))
    @waiting[0].counts_here = true
  } else if not @waiting.is_empty() {
    clause = @waiting.remove(0)
    @following = quote(clause)
    if meaning.makes_sense(clause) and clause.named is some(named) { @memory.note(named) }
    @steps = steps_for(@streets, @pose, as_meant(clause, @pose, @that_cafe)) catch question {
      if meaning.makes_sense(clause) and is_about_cafe(clause) { @that_cafe = none }
      @ask(clause, question)
      @status = :asking(Gap { asked: clause, question })
      return
    }

    @is_past_building = clause.passes_building()
    @that_cafe = cafe_after(@streets, @pose, @that_cafe, clause)
  } else if @streets.is_beside(@pose.spot, :bakery) {
    @conversation.push(:remark(speech.thanks()))
    @status = :arrived
  } else {
    is_close = @streets.is_at_corner_of(@pose.spot, :bakery)
    here = sight.stop_at(@streets, @pose)
    @conversation.push(:remark(if is_close { speech.almost_there() } else { speech.lost(here) }))
    @status = :listening
  }
}

// In "pasa el banco, sigue recto y toma la segunda", the corner after the bank is still the first.
fn keeps_corner(is_past_building: Bool, told: [Clause]) -> Bool {
  is_past_building and told is [first, _, ..] and meaning.only_leads_on(first)
}

spec fn counting_here(told: [Clause]) -> [Clause] {
  first = told.first() else return []
  [Clause { ..first, counts_here: true }] + told[1..]
}

pub fn Visit.finish_walking(edit self) {
  claim terminates

  // Any directions that end beside the bakery succeed, however roundabout, and no others do.
  spec end = destination(
    old @streets,
    (old @steps).last() else old @pose,
    old @is_past_building,
    old @that_cafe,
    old @waiting,
  )
  claim if (old @status) is :walking {
    match end {
      some(pose) => @pose == pose
        and @status == if @streets.is_beside(pose.spot, :bakery) { :arrived } else { :listening }
      none => @status is :asking(_)
    }
  }

  while @status is :walking {
    invariant if (old @status) is :walking {
      match @status {
        :walking => end == destination(
          @streets,
          @steps.last() else @pose,
          @is_past_building,
          @that_cafe,
          @waiting,
        )
        :asking(_) => end is none
        :listening => end == @pose and not @streets.is_beside(@pose.spot, :bakery)
        :arrived => end == @pose
      }
    }

    decreases (@waiting.size, @steps.size, if @status is :walking { 1 } else { 0 })

    @advance()
  }
}

// Where the clauses lead if each starts where the last one ended, or none if one can't be followed.
spec fn destination(
  streets: Town,
  from: Pose,
  is_past_building: Bool,
  cafe: Spot?,
  told: [Clause],
) -> Pose? {
  decreases told.size

  first = told.first() else return from
  if is_past_building and told.size > 1 and meaning.only_leads_on(first) {
    return destination(streets, from, true, cafe, counting_here(told[1..]))
  }

  end = try end_of(streets, from, as_meant(first, from, cafe))
  destination(
    streets,
    end,
    first.passes_building(),
    cafe_after(streets, from, cafe, first),
    told[1..],
  )
}

// Only `destination` calls this, but a recursive spec function can't call `steps_for` itself.
fn end_of(streets: Town, from: Pose, clause: Clause) -> Pose? {
  steps = steps_for(streets, from, clause) catch _ { return none }
  steps.last() else from
}

// A clause is read before she walks, so only now can it be told where "that café" is.
fn as_meant(clause: Clause, from: Pose, cafe: Spot?) -> Clause {
  clause.with_cafe(cafe.map(spot => from.offset_of(spot)))
}

// The other café never makes "está enfrente" or "está al lado" true: where she stops, that café is
// beside her, or beside her street one block away.
pub proof fn only_that_cafe_serves(streets: Town, from: Pose, cafe: Spot, clause: Clause) {
  require streets.at(from.spot).is_street(), clause.verb == :be

  claim if steps_for(streets, from, as_meant(clause, from, cafe)) returns path {
    (if clause.all_descriptions().has(:across_from(:that_cafe)) {
      is_alongside(from.ahead(path.size), cafe)
    })
      and (if clause.all_descriptions().has(:next_to(:that_cafe)) {
        is_alongside(from.ahead(path.size - 2), cafe)
          or is_alongside(from.ahead(path.size + 2), cafe)
      })
  }
}

spec fn is_alongside(pose: Pose, spot: Spot) -> Bool {
  spot == pose.beside(:left) or spot == pose.beside(:right)
}

fn is_about_cafe(clause: Clause) -> Bool { clause.topic() == :building(:cafe) }

// Returns which café is "that café" once she has followed the clause.
fn cafe_after(streets: Town, from: Pose, cafe: Spot?, clause: Clause) -> Spot? {
  if not is_about_cafe(clause) { return cafe }
  instruction = meaning.instruction(clause) catch _ { return none }
  walker.building_for(streets, from, instruction)
}

// Correcting words that she doesn't understand could spoil good Spanish.
fn quote(clause: Clause) -> Text {
  if meaning.makes_sense(clause) { clause.wording } else { clause.typed }
}

fn steps_for(streets: Town, from: Pose, clause: Clause) -> List<Pose> fails Question {
  claim if meaning.instruction(clause) fails question { fails question }
  claim if meaning.instruction(clause) returns meant {
    (if walker.follow(streets, from, meant) returns path { succeeds and result == path })
      and (if walker.follow(streets, from, meant) fails doubt { fails Question.doubt(doubt) })
  }

  // "Está aquí" takes her half a block at most, and only to the side of that building.
  spec points = clause.verb == :be or clause.verb is none and clause.side is none
  claim if succeeds and points and clause.is_here {
    result.size <= 1
      and (clause.mention()?.noun else :building(:bakery)) is :building(building)
      and sight.is_at(streets, from.ahead(result.size), :building(building))
  }

  // A false description never moves her: all that was said is true of one building where she stops.
  claim if succeeds and clause.verb == :be and clause.all_descriptions().size > 0 {
    is_as_described(streets, from, clause, result.size, :left)
      or is_as_described(streets, from, clause, result.size, :right)
  }

  instruction = meaning.instruction(clause)
  walker.follow(streets, from, instruction) catch doubt { fail Question.doubt(doubt) }
}

// Says whether the clause's building is that many steps ahead on that side, and is as it says.
spec fn is_as_described(streets: Town, from: Pose, clause: Clause, steps: Int, side: Side) -> Bool {
  (behind, view) = (sight.look_back(streets, from), sight.look(streets, from))
  (clause.mention()?.noun else :building(:bakery)) is :building(building)
    and 0 <= steps < view.size
    and view[steps].on(side) == :building(building)
    and (clause.side is none or clause.side == side)
    and every said in clause.all_descriptions() {
      description.is_true(behind, view, said, steps, side)
    }
}
