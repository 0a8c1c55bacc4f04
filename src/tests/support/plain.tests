// A plain walker, written from NOTES.md, and the Spanish for its orders. It reads no Spanish, and
// uses nothing of the program's but the town's tiles and the buildings' names.
import ../../geometry { Spot }
import ../../town { Building, Tile, Town }

pub type Few = Int where 1 <= it <= 4
pub type Ordinal = nth(Few) | next | last
pub type Thing = building(Building) | cafe_that(Neighbor) | light | corner | end
pub data Landmark { thing: Thing, ordinal: Ordinal? }
pub type When = at | before | after

pub type Neighbor = opposite(Building) | next_to(Building) | between(Building, Building)

// Before or after no building is before or after the light.
pub type Clue =
  | by(Neighbor)
  | before(Building?)
  | after(Building?)
  | on_corner
  | at_end
  | blocks(Few)

pub type Order =
  | walk(Few)
  | go_to(Landmark)
  | pass(Landmark)
  | cross(streets: Few?)
  | turn(is_right: Bool)
  | turn_after_blocks(Few, is_right: Bool)
  | take_street(Ordinal?, is_right: Bool)
  | turn_near(When, Landmark, is_right: Bool)
  | point_out(is_right: Bool)
  | point_here(Building, Ordinal?, is_right: Bool?)
  // The side, if there is one, is said between the two lists.
  | describe(Building, first: Clue, more: List<Clue>, is_right: Bool?, later: List<Clue>)
  | turn_around

pub const ordinals: List<Ordinal> = [:nth(1), :nth(2), :nth(3), :nth(4), :next, :last]

pub fn all_neighbors(buildings: [Building]) -> List<Neighbor> {
  var neighbors = List<Neighbor>()
  for building in buildings {
    neighbors.append([:opposite(building), :next_to(building)])
    for other in buildings { neighbors.push(:between(building, other)) }
  }

  neighbors
}

pub fn all_clues(buildings: [Building]) -> List<Clue> {
  var clues: List<Clue> = [:on_corner, :at_end, :before(none), :after(none)]
  for n in 1..=4 { clues.push(:blocks(n)) }
  for building in buildings { clues.append([:before(building), :after(building)]) }
  clues + all_neighbors(buildings).map(neighbor => Clue.by(neighbor))
}

// Returns every order that names no buildings but these, and has at most one description.
pub fn all_orders(buildings: [Building]) -> List<Order> {
  var things: List<Thing> = [:light, :corner], choices: List<Ordinal?> = [none]
  for building in buildings { things.push(:building(building)) }
  for ordinal in ordinals { choices.push(ordinal) }
  landmarks = things.flat_map(thing => choices.map(ordinal => Landmark { thing, ordinal }))
    + [Landmark { thing: :end, ordinal: none }]
    + all_neighbors(buildings)
      .map(neighbor => Landmark { thing: :cafe_that(neighbor), ordinal: none })

  var orders: List<Order> = [:turn_around, :cross(none)]
  for n in 1..=4 { orders.append([:walk(n), :cross(n)]) }
  for landmark in landmarks { orders.append([:go_to(landmark), :pass(landmark)]) }
  sides: List<Bool?> = [none, true, false]
  for building in buildings {
    for ordinal in choices {
      for is_right in sides { orders.push(:point_here(building, ordinal, is_right)) }
    }

    for clue in all_clues(buildings) {
      for is_right in sides { orders.push(:describe(building, clue, [], is_right, [])) }
    }
  }

  for is_right in [true, false] {
    orders.append([:turn(is_right), :point_out(is_right)])
    for n in 1..=4 { orders.push(:turn_after_blocks(n, is_right)) }
    for ordinal in choices { orders.push(:take_street(ordinal, is_right)) }
    for landmark in landmarks {
      for when in When.all { orders.push(:turn_near(when, landmark, is_right)) }
    }
  }

  orders
}

// Returns the order in good Spanish, and in a beginner's.
pub fn spanish(order: Order) -> (Text, Text) {
  match order {
    :walk(n) => ("camina {counted(n, "cuadra")}", "caminar {n} cuadra")
    :go_to(landmark) => ("sigue hasta {the(landmark)}", "ir a {without_article(landmark)}")
    :pass(landmark) => ("pasa {the(landmark)}", "pasas el {without_article(landmark)}")
    :cross(none) => ("cruza la calle", "cruza el calle")
    :cross(some(n)) => ("cruza {counted(n, "calle")}", "cruzar {n} calle")
    :turn(is_right) => ("gira a la {side(is_right)}", "giras {side(is_right)}")
    :turn_after_blocks(n, is_right) => (
      "después de {counted(n, "cuadra")}, gira a la {side(is_right)}",
      "gira al {side(is_right)} en {n} bloque",
    )
    :take_street(ordinal, is_right) => (
      "toma la {adjective(ordinal, "a")}calle a la {side(is_right)}",
      "tomar el {adjective(ordinal, "o")}calle en la {side(is_right)}",
    )
    :turn_near(when, landmark, is_right) => {
      word = ["en", "antes", "después"][Int(when)]
      phrase =
        "{word}{if when is :at { "" } else { " de" }} {the(landmark)}".replace("de el", "del")
      (
        "{phrase}, gira a la {side(is_right)}",
        "girar {side(is_right)} {word} el {without_article(landmark)}",
      )
    }
    :point_out(is_right) => ("está a la {side(is_right)}", "el panaderia es al {side(is_right)}")
    :point_here(building, ordinal, is_right) => {
      subject = the(Landmark { thing: :building(building), ordinal })
      on_side = is_right.map(each => " a la {side(each)}") else ""
      ("está aquí {subject}{on_side}", "{subject} es aca{on_side}")
    }
    :describe(building, first, more, is_right, later) => {
      parts = ([first] + more).map(clue => phrase_for(clue))
        + (is_right.map(each => ["a la {side(each)}"]) else [])
        + later.map(clue => phrase_for(clue))
      said = parts.join(" ")
      (
        "está {the_building(building)} {said}",
        "{building.spanish} es {said.replace("del ", "de el ")}",
      )
    }
    :turn_around => ("da media vuelta", "dar medio vuelta")
  }
}

pub fn phrase_for(clue: Clue) -> Text {
  phrase: Text = match clue {
    :by(:opposite(building)) => "enfrente de {the_building(building)}"
    :by(:next_to(building)) => "al lado de {the_building(building)}"
    :by(:between(one, other)) => "entre {the_building(one)} y {the_building(other)}"
    :before(building) => "antes de {the_building(building)}"
    :after(building) => "después de {the_building(building)}"
    :on_corner => "en la esquina"
    :at_end => "al final de la calle"
    :blocks(n) => "a {counted(n, "cuadra")}"
  }

  phrase.replace("de el", "del")
}

fn the_building(building: Building?) -> Text {
  if building is some(named) { "{named.gender.article} {named.spanish}" } else { "el semáforo" }
}

pub fn side(is_right: Bool) -> Str {
  if is_right { "derecha" } else { "izquierda" }
}

fn counted(n: Few, noun: Str) -> Text {
  "{["una", "dos", "tres", "cuatro"][n - 1]} {noun}{if n > 1 { "s" } else { "" }}"
}

// This ends with a space, unless it's empty.
pub fn adjective(ordinal: Ordinal?, ending: Str) -> Text {
  match ordinal {
    none => ""
    some(:nth(n)) => "{["primer", "segund", "tercer", "cuart"][n - 1]}{ending} "
    some(:next) => "próxim{ending} "
    some(:last) => "últim{ending} "
  }
}

fn the(landmark: Landmark) -> Text {
  (article, noun) = match landmark.thing {
    :building(building) => (building.gender.article, building.spanish)
    :cafe_that(neighbor) => return "el café que está {phrase_for(:by(neighbor))}"
    :light => ("el", "semáforo")
    :corner => ("la", "esquina")
    :end => ("el", "final")
  }

  ending = if article == "la" {
    "a"
  } else if landmark.ordinal is some(:nth(1 | 3)) {
    ""
  } else {
    "o"
  }

  "{article} {adjective(landmark.ordinal, ending)}{noun}"
}

fn without_article(landmark: Landmark) -> Text {
  the(landmark).trim_prefix("el ").trim_prefix("la ")
}

// Why she should stop and ask.
pub type Ask =
  | which_side
  | how_far
  | straight_or_right
  | which_one
  | count_this_one
  | before_or_after
  | too_few(seen: Int)
  | not_here
  | none_fits(parts: List<Text>)
  | no_street
  | street_ends

pub data Walker { streets: Town, x: Int, y: Int, dx: Int, dy: Int }

fn Walker.turned(self, is_right: Bool) -> Walker {
  if is_right { Walker { ..self, dx: -@dy, dy: @dx } } else { Walker { ..self, dx: @dy, dy: -@dx } }
}

fn Walker.stepped(self) -> Walker { Walker { ..self, x: @x + @dx, y: @y + @dy } }
fn Walker.tile(self) -> Tile { @streets.at(Spot { x: @x, y: @y }) }
fn Walker.is_in_street(self) -> Bool { @tile() is :street | :light }
fn Walker.toward(self, is_right: Bool) -> Walker { @turned(is_right).stepped() }
fn Walker.opens(self, is_right: Bool) -> Bool { @toward(is_right).is_in_street() }

pub fn Walker.is_by(self, thing: Thing) -> Bool {
  match thing {
    :building(building) =>
      [true, false].any(is_right => @toward(is_right).tile() == :building(building))
    :cafe_that(neighbor) => [true, false].any(is_right => {
      @toward(is_right).tile() == :building(:cafe) and @has_neighbor(neighbor, is_right)
    })
    :light => @tile() is :light
    :corner => @opens(true) or @opens(false)
    :end => not @stepped().is_in_street()
  }
}

// Returns the rest of the street in that direction, which is 1 or -1, still facing the same way.
fn Walker.along(self, direction: Int) -> List<Walker> {
  var rest = List<Walker>(), next = copy self
  loop {
    next = Walker { ..next, x: next.x + @dx * direction, y: next.y + @dy * direction }
    if not next.is_in_street() { return rest }
    rest.push(next)
  }
}

// This is about the building on that side.
fn Walker.has_neighbor(self, neighbor: Neighbor, is_right: Bool) -> Bool {
  earlier = @along(-1).map(each => each.toward(is_right).tile())
  later = @along(1).map(each => each.toward(is_right).tile())
  match neighbor {
    :opposite(building) => @toward(not is_right).tile() == :building(building)
    :next_to(building) => (earlier.first_items(2) + later.first_items(2)).has(:building(building))
    :between(one, other) => [(one, other), (other, one)].any(((first, last)) => {
      earlier.has(:building(first)) and later.has(:building(last))
    })
  }
}

// Says whether it's true of the building on that side of `there`.
fn Walker.finds_true(self, clue: Clue, there: Walker, is_right: Bool) -> Bool {
  corners = @along(1).filter(each => each.is_by(:corner))
  corner: Walker? = match clue {
    :by(neighbor) => return there.has_neighbor(neighbor, is_right)
    :before(building) => return there.along(1).any(each => each.is_by(building_or_light(building)))
    :after(building) => return there.along(-1).any(each => each.is_by(building_or_light(building)))
    :on_corner => if @is_by(:corner) { self } else { corners.first() }
    :at_end => @along(1).last()
    :blocks(n) => corners.get(n - 1)
  }

  corner is some(found) and (found.x - there.x).abs() + (found.y - there.y).abs() == 1
}

fn building_or_light(building: Building?) -> Thing {
  if building is some(named) { :building(named) } else { :light }
}

// Returns which step has the one building that fits.
fn find_described(
  street: [Walker],
  building: Building,
  clues: [Clue],
  is_right: Bool?,
  later: [Clue],
) -> Int fails Ask {
  var left = List<(Int, Bool)>()
  for step, there in street {
    for on_right in [true, false] {
      if there.toward(on_right).tile() == :building(building) { left.push((step, on_right)) }
    }
  }

  // She names a part alone only if it's true of none that she sees.
  seen = copy left
  var parts = List<Text>()
  for index, clue in clues + later {
    fitting = seen.filter(((step, on_right)) => street[0].finds_true(clue, street[step], on_right))
    if fitting.is_empty() { fail Ask.none_fits([phrase_for(clue)]) }
    parts.push(phrase_for(clue))
    left.retain(each => fitting.has(each))
    if index == clues.size - 1 and is_right is some(told) and not left.is_empty() {
      if seen.all(each => each.1 != told) { fail Ask.too_few(0) }
      parts.push("a mi {side(told)}")
      left.retain(each => each.1 == told)
    }

    if left.is_empty() { fail Ask.none_fits(parts) }
  }

  if left.size > 1 { fail Ask.which_one }
  left[0].0
}

pub fn Walker.step_on(self) -> Walker fails Ask {
  if @is_by(:end) { fail Ask.street_ends }
  @stepped()
}

fn turn_in(corner: Walker?, is_right: Bool) -> Walker fails Ask {
  if corner is some(found) and found.opens(is_right) { return found.toward(is_right) }
  fail Ask.no_street
}

// The corner that she reaches by passing a building counts for the next order.
pub fn counts_after(order: Order) -> Bool? {
  if order is :pass(Landmark { thing: :building(_) | :cafe_that(_), .. }) { true } else { none }
}

// `counts_here` is whether an ordinal counts what she's already at, if that has been settled.
pub fn Walker.obey(self, order: Order, counts_here: Bool? = none) -> Walker fails Ask {
  var street = List<Walker>(), next = copy self
  while next.is_in_street() {
    street.push(next)
    next = next.stepped()
  }

  corners = street.map(each => each.is_by(:corner))
  match order {
    :walk(n) => street[choose(corners, :nth(n), false)]
    :go_to(Landmark { thing: :corner, ordinal: none }) =>
      street[choose(corners, :next, counts_here)]
    :go_to(landmark) => street[find(street, landmark, counts_here)]
    :pass(landmark) => street[find(street, landmark, counts_here)].step_on()
    :cross(none) => street[choose(corners, :nth(1), true)].step_on()
    :cross(some(n)) => street[choose(corners, :nth(n), counts_here)].step_on()
    :turn(is_right) => turn_in(street[choose(corners, :nth(1), true)], is_right)
    :turn_after_blocks(n, is_right) => turn_in(@obey(:walk(n)), is_right)
    :take_street(ordinal, is_right) => street[
      choose(street.map(each => each.opens(is_right)), ordinal, counts_here)
    ].toward(is_right)
    :turn_near(when, landmark, is_right) => {
      at = find(street, landmark, counts_here)
      near = match when {
        :before => street[..at].reversed()
        :after => copy street[at + 1..]
        :at if landmark.thing is :building(_) | :cafe_that(_) =>
          [at - 1, at + 1].filter_map(i => copy street.get(i))
        :at => [street[at]]
      }

      openings = near.filter(each => each.opens(is_right))
      if when is :at and openings.size > 1 { fail Ask.before_or_after }
      turn_in(openings.first(), is_right)
    }
    :point_out(is_right) => street[
      choose(street.map(each => each.toward(is_right).tile() == :building(:bakery)), none, none)
    ]
    :point_here(building, ordinal, is_right) =>
      street[find_here(street, building, ordinal, is_right, counts_here)]
    :describe(building, first, more, is_right, later) =>
      street[find_described(street, building, [first] + more, is_right, later)]
    :turn_around => Walker { ..self, dx: -@dx, dy: -@dy }
  }
}

// Returns the café that an order takes her to, past or round, if it's just one.
pub fn Walker.cafe_in(self, order: Order, counts_here: Bool? = none) -> Spot? fails Ask {
  (there, clues, is_right): (Walker, List<Clue>, Bool?) = match order {
    :go_to(landmark) | :pass(landmark) | :turn_near(_, landmark, _) => match landmark.thing {
      :building(:cafe) => (@obey(:go_to(landmark), counts_here), [], none)
      :cafe_that(neighbor) => (@obey(:go_to(landmark)), [:by(neighbor)], none)
      else => return none
    }
    :point_here(:cafe, _, told) => (@obey(order, counts_here), [], told)
    :describe(:cafe, first, more, told, later) => (@obey(order), [first] + more + later, told)
    else => return none
  }

  [on_right] = [true, false].filter(each => {
    there.toward(each).tile() == :building(:cafe)
      and is_right != not each
      and clues.all(clue => @finds_true(clue, there, each))
  }) else return none

  cafe = there.toward(on_right)
  Spot { x: cafe.x, y: cafe.y }
}

// Obeys an order that says "enfrente" or "al lado" of that café, as if the town had no other.
pub fn Walker.obey_by(self, order: Order, cafe: Spot) -> Walker fails Ask {
  var alone = copy self
  for spot in town.all_spots() {
    if spot != cafe and @streets.at(spot) == :building(:cafe) { alone.streets.put(spot, :houses) }
  }

  end = alone.obey(order) catch ask {
    :none_fits(parts) = ask else fail ask
    fail Ask.none_fits(parts.map(part => part.replace("del café", "de ese café")))
  }

  Walker { ..end, streets: @streets }
}

fn find(street: [Walker], landmark: Landmark, counts_here: Bool?) -> Int fails Ask {
  if landmark.thing is :cafe_that(neighbor) {
    return find_described(street, :cafe, [:by(neighbor)], none, [])
  }

  marks = street.map(each => each.is_by(landmark.thing))
  if landmark is Landmark { thing: :corner, ordinal: none } { return choose(marks, :nth(1), true) }
  choose(marks, landmark.ordinal, counts_here)
}

// Only her own step and the next one are "here".
fn find_here(
  street: [Walker],
  building: Building,
  ordinal: Ordinal?,
  is_right: Bool?,
  counts_here: Bool?,
) -> Int fails Ask {
  marks = street.map(each => match is_right {
    some(side) => each.toward(side).tile() == :building(building)
    none => each.is_by(:building(building))
  })

  // Buildings are a block apart, so only the first one that she sees can be here.
  if marks.find(true) is some(step) and step <= 1 {
    is_meant = match ordinal {
      none => true
      some(:nth(n)) => n == 1 and (step == 1 or counts_here != false)
      some(:next) => step == 1 or counts_here == true
      some(:last) => not marks[step + 1..].has(true)
    }

    if is_meant { return step }
  }

  is_near = street.first_items(2).any(each => each.is_by(:building(building)))
  fail if is_near and not marks.has(true) { Ask.too_few(0) } else { Ask.not_here }
}

// Returns which of the marked steps is meant. She's standing on the first step.
fn choose(marks: [Bool], ordinal: Ordinal?, counts_here: Bool?) -> Int fails Ask {
  seen = List.filled_by(marks.size, i => i).filter(i => marks[i])
  ahead = seen.filter(i => i > 0)
  match (ordinal, counts_here) {
    (none, _) if seen.size > 1 => fail Ask.which_one
    (none | some(:last), _) => nth(seen.reversed(), 1)
    (some(:next), some(true)) => nth(seen, 1)
    (some(:next), _) => nth(ahead, 1)
    (some(:nth(n)), none) if marks[0] and ahead.size >= n => fail Ask.count_this_one
    (some(:nth(n)), some(false)) => nth(ahead, n)
    (some(:nth(n)), _) => nth(seen, n)
  }
}

fn nth(steps: [Int], n: Int) -> Int fails Ask { steps.get(n - 1) else fail Ask.too_few(steps.size) }
