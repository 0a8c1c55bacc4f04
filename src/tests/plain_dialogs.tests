// Holds drawn conversations with her and the plain walker. To the plain walker, a short answer
// just replaces the clause that it stopped at with the one that should have been said.
import random { Rng }
import ../geometry { Spot }
import ../puzzle { TownNumber }
import ../town { Building }
import ../visit { Visit }
import ./support/comparing { check_visit, walker_at }
import ./support/draws { pick }
import ./support/plain { Ask, Clue, Landmark, Order, Walker, phrase_for, side, spanish }
import ./support/visits { say }

type Saying = whole(Order) | without_side(Order) | straight_on | sigue_derecha | gira_derecho

// If it `is_lone`, its landmark is left unsaid. An `answer` is what was last said in its place.
// `refers_to` is the id of the clause whose own building is that landmark.
data Told {
  id: Int,
  saying: Saying,
  counts_here: Bool? = none,
  is_lone: Bool = false,
  refers_to: Int? = none,
  answer: Text? = none,
}

fn Told.text(self) -> Text {
  match @saying {
    :whole(order) if @is_lone => without_landmark(spanish(order).0)
    :whole(order) => spanish(order).0
    :without_side(order) => spanish(with_side(order, true)).0.trim_suffix(" a la derecha")
    :straight_on => "sigue recto"
    :sigue_derecha => "sigue derecha"
    :gira_derecho => "gira derecho"
  }
}

// The text has to end with "enfrente de" or "al lado de", and a building.
fn without_landmark(text: Str) -> Text { text.split_text(" de").first() else panic("it's empty") }

// What a clause is about, and the other buildings that it names.
data Heard { id: Int, own: Building, others: List<Building> }

// This is empty if no building was named.
fn Told.heard(self) -> List<Heard> {
  said = @answer else @text()
  named = said.replace(",", "")
    .words()
    .filter_map(word => Building.all.first_where(building => building.spanish == word))
  first = named.first() else return []
  own = if @saying is :whole(:describe(building, _, _, _, _)) { building } else { first }
  [Heard { id: @id, own, others: Set.of(named.filter(building => building != own)).keys() }]
}

// Returns "enfrente" or "al lado" of the building that she should take it to mean, if there's one.
// If that's a clause's own, this also returns the clause's id.
fn draw_lone(edit rng: Rng, heard: [Heard], subject: Building) -> (plain.Neighbor, Int?)? {
  clause = try heard.last_where(each => each.own != subject or not each.others.is_empty())
  if clause.own == subject and clause.others.size > 1 { return none }
  landmark = if clause.own == subject { clause.others[0] } else { clause.own }
  neighbor = pick<plain.Neighbor>(edit rng, [:opposite(landmark), :next_to(landmark)])
  (neighbor, if clause.own == subject { none } else { some(clause.id) })
}

fn with_side(order: Order, is_right: Bool) -> Order {
  match order {
    :turn(_) => :turn(is_right)
    :turn_after_blocks(n, _) => :turn_after_blocks(n, is_right)
    :take_street(ordinal, _) => :take_street(ordinal, is_right)
    :turn_near(when, landmark, _) => :turn_near(when, landmark, is_right)
    :point_out(_) => :point_out(is_right)
    else => order
  }
}

// If it's asking, that's about the first clause that's waiting.
data Listener {
  walker: Walker,
  waiting: List<Told> = [],
  ask: Ask? = none,
  went_straight: Bool = false,
  passed_building: Bool = false,
  heard: List<Heard> = [],
  cafes: Map<Int, Spot> = Map(),  // the one that each clause took her to, past or round
}

fn Listener.walk(edit self) fails Ask {
  while @waiting.first() is some(told) {
    @heard.append(told.heard())
    start = copy @walker
    @walker = match told.saying {
      :whole(:turn(is_right)) if @went_straight => @walker.obey(:take_street(none, is_right))
      :whole(order) if told.refers_to is some(id) and @cafes.get(id) is some(cafe) =>
        @walker.obey_by(order, cafe)
      :whole(order) => @walker.obey(order, told.counts_here)
      :without_side(_) => fail Ask.which_side
      :sigue_derecha | :gira_derecho => fail Ask.straight_or_right
      :straight_on => set_off(@walker, @waiting.get(1)?.saying, @passed_building)
    }

    @went_straight = told.saying is :straight_on
    if told.saying is :whole(order) {
      @passed_building = plain.counts_after(order) == true
      if start.cafe_in(order, told.counts_here) is some(cafe) { @cafes[told.id] = cafe }
    }

    _ = @waiting.remove(0)
    if @went_straight and @passed_building { @waiting[0].counts_here = true }
  }
}

fn set_off(walker: Walker, next: Saying?, passed_building: Bool) -> Walker fails Ask {
  if next is none | some(:straight_on | :sigue_derecha | :whole(:turn_around)) { fail Ask.how_far }
  if passed_building { return walker }
  ahead = walker.step_on()
  if walker.is_by(:corner)
      and next is not some(:whole(:cross(_) | :pass(_) | :point_here(_, _, _))) {
    ahead
  } else {
    walker
  }
}

// These lean toward what she can follow, or would ask a question about.
fn draw_order(edit rng: Rng) -> Order {
  thing = pick<plain.Thing>(edit rng, [
    :building(:cafe),
    :building(:cafe),
    :building(:bank),
    :light,
    :corner,
  ])
  ordinal: plain.Ordinal? = if rng.below(3) == 0 { pick(edit rng, plain.ordinals) } else { none }
  landmark = Landmark { thing, ordinal }
  is_right = rng.below(2) == 0
  pick<Order>(edit rng, [
    :walk(rng.between(1, 2)),
    :go_to(landmark),
    :pass(landmark),
    :cross(none),
    :cross(rng.between(1, 2)),
    :turn(is_right),
    :turn(is_right),
    :turn_after_blocks(1, is_right),
    :take_street(ordinal, is_right),
    :turn_near(:at, landmark, is_right),
    :turn_near(pick(edit rng, plain.When.all), landmark, is_right),
    :point_out(is_right),
    :point_here(:cafe, ordinal, none),
    :describe(pick(edit rng, [Building.cafe, :bakery]), draw_clue(edit rng), [], none, []),
    :turn_around,
  ])
}

fn draw_neighbor(edit rng: Rng) -> plain.Neighbor {
  (one, other) = (pick(edit rng, Building.all), pick(edit rng, Building.all))
  pick<plain.Neighbor>(edit rng, [:opposite(one), :next_to(one), :between(one, other)])
}

fn draw_clue(edit rng: Rng) -> Clue {
  (neighbor, building) = (draw_neighbor(edit rng), pick(edit rng, Building.all))
  pick<Clue>(edit rng, [
    :by(neighbor),
    :before(building),
    :after(none),
    :on_corner,
    :at_end,
    :blocks(1),
  ])
}

fn draw_directions(edit rng: Rng, take heard: List<Heard>) -> List<Told> {
  var directions = List<Told>(), counts_here: Bool? = none
  for _ in 0..rng.between(1, 4) {
    subject = pick(edit rng, [Building.cafe, :bakery, pick(edit rng, Building.all)])
    lone = if rng.below(6) == 0 { draw_lone(edit rng, heard, subject) } else { none }
    order: Order = match lone {
      some((neighbor, _)) if subject is :cafe and rng.below(2) == 0 =>
        :pass(Landmark { thing: :cafe_that(neighbor), ordinal: none })
      some((neighbor, _)) => :describe(subject, :by(neighbor), [], none, [])
      none => draw_order(edit rng)
    }

    saying: Saying = match rng.below(12) {
      _ if lone is not none => :whole(order)
      0 | 1 => :straight_on
      2 => :sigue_derecha
      3 => :gira_derecho
      4 | 5 if with_side(order, true) != with_side(order, false) => :without_side(order)
      else => :whole(order)
    }

    told = Told {
      id: rng.below(Int.max_value()),
      saying,
      counts_here,
      is_lone: lone is not none,
      refers_to: lone?.1,
    }

    heard.append(told.heard())
    directions.push(told)
    counts_here = if saying is :whole(_) { plain.counts_after(order) } else { none }
  }

  directions
}

const yeses: List<Text> = [
  "sí", "sí, también", "sí también", "sí, claro", "sí claro", "sí, sí", "sí sí",
]

const noes: List<Text> = ["no", "no, no", "no no"]

// Returns a short answer and fills it in, unless the clause is beyond mending.
fn draw_answer(edit rng: Rng, ask: Ask, edit asked: Told, heard: [Heard]) -> Text? {
  heads = rng.below(2) == 0
  (text, saying): (Text, Saying) = match (ask, asked.saying) {
    (:which_side, :without_side(order)) => ("a la {side(heads)}", :whole(with_side(order, heads)))
    (:straight_or_right, _) if heads => ("a la derecha", :whole(:turn(true)))
    (:straight_or_right, _) => ("todo derecho", :straight_on)
    (:how_far, _) => {
      order: Order = if heads {
        :walk(rng.between(1, 2))
      } else {
        :go_to(Landmark {
          thing: pick<plain.Thing>(edit rng, [:light, :corner, :end]),
          ordinal: none,
        })
      }

      (spanish(order).0.trim_prefix("camina ").trim_prefix("sigue "), :whole(order))
    }
    (:count_this_one, _) => {
      asked.counts_here = heads
      return pick(edit rng, if heads { yeses } else { noes })
    }
    (:before_or_after, :whole(:turn_near(_, landmark, is_right))) if heads =>
      ("antes", :whole(:turn_near(:before, landmark, is_right)))
    (:before_or_after, :whole(:turn_near(_, landmark, is_right))) =>
      ("después", :whole(:turn_near(:after, landmark, is_right)))
    (:too_few(_) | :none_fits(_), :whole(:point_out(_) | :describe(:bakery, _, _, _, _)))
        if heads => {
      asked.refers_to = none
      is_right = rng.below(2) == 0
      ("a la {side(is_right)}", :whole(:point_out(is_right)))
    }
    (:too_few(_) | :not_here | :none_fits(_), :whole(order)) => {
      building: Building = match order {
        :point_out(_) => :bakery
        :point_here(named, none, _) | :describe(named, _, _, _, _) => named
        else => return none
      }

      asked.refers_to = none
      if rng.below(3) == 0 and draw_lone(edit rng, heard, building) is some((neighbor, id)) {
        asked.refers_to = id
        asked.saying = :whole(:describe(building, :by(neighbor), [], none, []))
        return without_landmark(phrase_for(:by(neighbor)))
      }

      (first, second) = (draw_clue(edit rng), draw_clue(edit rng))
      joint = pick(edit rng, [",", " y"])
      pick<(Text, Saying)>(edit rng, [
        (phrase_for(first), :whole(:describe(building, first, [], none, []))),
        (
          "{phrase_for(first)}{joint} a la {side(heads)}{joint} {phrase_for(second)}",
          :whole(:describe(building, first, [], heads, [second])),
        ),
      ])
    }
    (:which_one, :whole(order)) if not takes_ordinal(order) or heads and names_cafe(order) => {
      neighbor = draw_neighbor(edit rng)
      ("el que está {phrase_for(:by(neighbor))}", :whole(with_neighbor(order, neighbor)))
    }
    (:which_one, :whole(order)) => {
      ordinal = pick(edit rng, plain.ordinals)
      (article, ending) = if heads { ("el", "o") } else { ("la", "a") }
      ("{article} {plain.adjective(ordinal, ending)}", :whole(with_ordinal(order, ordinal)))
    }
    else => return none
  }

  asked.saying = saying
  text
}

fn thing_in(order: Order) -> plain.Thing? {
  match order {
    :go_to(landmark) | :pass(landmark) | :turn_near(_, landmark, _) => landmark.thing
    else => none
  }
}

fn names_cafe(order: Order) -> Bool { thing_in(order) == :building(:cafe) }

fn is_about_cafe(told: Told) -> Bool {
  :whole(order) = told.saying else return false
  order is :describe(_, _, _, _, _) or names_cafe(order) or thing_in(order) is some(:cafe_that(_))
}

// The plain walker has no order with both an ordinal and a description.
fn takes_ordinal(order: Order) -> Bool {
  order is not :describe(_, _, _, _, _) and thing_in(order) is not some(:cafe_that(_))
}

fn with_neighbor(order: Order, neighbor: plain.Neighbor) -> Order {
  cafe = Landmark { thing: :cafe_that(neighbor), ordinal: none }
  match order {
    :go_to(_) => :go_to(cafe)
    :pass(_) => :pass(cafe)
    :turn_near(when, _, is_right) => :turn_near(when, cafe, is_right)
    :describe(building, first, more, is_right, later) =>
      :describe(building, :by(neighbor), [first] + more, is_right, later)
    else => panic("{order} names no café")
  }
}

fn with_ordinal(order: Order, ordinal: plain.Ordinal) -> Order {
  match order {
    :go_to(landmark) => :go_to(Landmark { ..landmark, ordinal })
    :pass(landmark) => :pass(Landmark { ..landmark, ordinal })
    :turn_near(when, landmark, is_right) =>
      :turn_near(when, Landmark { ..landmark, ordinal }, is_right)
    :turn(is_right) | :take_street(_, is_right) => :take_street(ordinal, is_right)
    else => panic("{order} has only one meaning")
  }
}

// Follows a good answer with nonsense, which the plain walker doesn't hear.
fn fumble(edit rng: Rng, edit visit: Visit, answer: Str) {
  nonsense = pick(edit rng, ["cuéntala", "no gires", "el banco", "debes girar y da media vuelta"])
  asked = copy visit.status
  visit.tell("{answer}{pick(edit rng, [". ", " y ", ", luego "])}{nonsense}")
  expect visit.status == asked and visit.conversation.last() is some(:question(_, _))
}

// Returns the questions that were answered while other clauses waited.
fn converse(number: TownNumber, seed: Int) -> List<Ask> {
  puzzle.Puzzle { streets, start } = puzzle.generate(number)
  var visit = Visit.new(streets, start), listener = Listener { walker: walker_at(streets, start) }
  var rng = random.new(seed), answered = List<Ask>()
  for _ in 0..200 {
    var sentences = List<Text>(), has_directions = true
    unreached = listener.waiting[min(1, listener.waiting.size)..].flat_map(told => told.heard())
    if listener.ask is some(ask)
        and rng.below(5) > 0
        and draw_answer(edit rng, ask, edit listener.waiting[0], listener.heard) is some(answer) {
      // "El segundo" and "el que está" name the café that she asked about.
      is_cafe =
        ask is :which_one and answer.starts_with("el ") and is_about_cafe(listener.waiting[0])
      listener.waiting[0].answer = "{if is_cafe { "café " } else { "" }}{answer}"
      opening = if ask is :count_this_one { "" } else { pick(edit rng, ["", "", "sí, ", "no, "]) }
      sentences.push("{opening}{answer}{pick(edit rng, ["", "", ", por favor"])}")
      if listener.waiting.size > 1 { answered.push(ask) }
      if rng.below(4) == 0 { fumble(edit rng, edit visit, sentences[0]) }

      // Directions after the answer replace the clauses that were waiting.
      if rng.below(4) == 0 { listener.waiting.truncate(1) } else { has_directions = false }
    } else {
      listener.waiting.clear()
      listener.went_straight = false
    }

    var directions = List<Told>()
    if has_directions {
      listener.heard.append(unreached)
      heard = listener.heard + listener.waiting.flat_map(told => told.heard())
      directions = draw_directions(edit rng, heard)
    }

    // The plain walker doesn't hear these.
    if listener.ask is not none and rng.below(4) == 0 {
      visit.tell(pick(edit rng, ["left", "no gires", "gracias", "eh y da media vuelta"]))
      visit.add_hint()
    }

    sentences.append(directions.map(told => told.text()))
    say(edit visit, sentences.join(pick(edit rng, [". ", " y ", ", luego "])))

    listener.waiting.append(directions)
    listener.ask = none
    listener.walk() catch ask { listener.ask = ask }
    check_visit(visit, listener.walker, listener.ask)
    if visit.status is :arrived {
      visit = Visit.new(streets, visit.pose)
      listener.heard.clear()
    }
  }

  answered
}

test "through questions and answers, she keeps step with the plain walker" (
  number: TownNumber,
  seed: Int,
) {
  expect converse(number, seed) succeeds
}

test "she keeps step with the plain walker after every kind of short answer" {
  set_time_limit(120s)
  var answered = List<Ask>()
  for number in 1..=400 { answered.append(converse(number, number)) }
  for ask in [
    Ask.which_side,
    :how_far,
    :straight_or_right,
    :which_one,
    :count_this_one,
    :before_or_after,
  ] {
    expect answered.count(each => each == ask) >= 20
  }

  expect answered.count(each => each is :none_fits(_)) >= 20 and answered.has(:not_here)
}
