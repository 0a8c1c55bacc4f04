// What the visitor says, in Spanish with a translation.
import ./description { Description }
import ./geometry { Side }
import ./meaning { Question }
import ./sight { Feature, Stop }
import ./target { Doubt, Pick, Target }
import ./town { Building, Gender }
import ./words { number_name, side_name }

pub data Speech { spanish: Text, english: Text }

fn say(take spanish: Text, take english: Text) -> Speech { Speech { spanish, english } }

pub fn greeting() -> Speech {
  say("Perdón, ¿dónde está la panadería?", "Excuse me, where's the bakery?")
}

pub fn thanks() -> Speech {
  say(
    "¡La panadería! Qué bien huele. ¡Muchas gracias!",
    "The bakery! It smells so good. Thank you!",
  )
}

pub fn almost_there() -> Speech {
  say("Huele a pan… ¡Estoy muy cerca! ¿Y ahora?", "I smell bread… I'm very close! What now?")
}

// She says this when the directions have ended somewhere else.
pub fn lost(here: Stop) -> Speech {
  at = whereabouts(here)
  say("Estoy {at.spanish}. ¿Y ahora?", "I'm {at.english}. What now?")
}

fn whereabouts(here: Stop) -> Speech {
  match (here.left, here.right) {
    (:building(left), :building(right)) => between(left, right)
    (:building(building), _) | (_, :building(building)) => say(
      "delante {of_the(building)}, y aquí no venden pan",
      "outside the {building.english}, and they don't sell bread here",
    )
    _ if here.has_light => say("en un semáforo", "at a traffic light")
    _ if here.is_end => say("al final de la calle", "at the end of the street")
    _ if here.has(:corner) => say("en una esquina", "at a corner")
    else => say("delante de unas casas", "outside some houses")
  }
}

pub fn asking(question: Question) -> Speech {
  match question {
    :unknown_word(word) =>
      say("¿Qué significa «{word}»?", "What does that word mean? Try the phrase book.")
    :not_understood => say(
      "No entiendo. ¿Puedes decirlo de otra manera?",
      "I don't understand. Can you say it another way?",
    )
    :which_side => say("¿A la izquierda o a la derecha?", "Left or right?")
    :how_far => say("¿Cuántas cuadras, o hasta dónde?", "How many blocks, or as far as where?")
    :straight_or_right => say("¿Todo derecho, o a la derecha?", "Straight on, or to the right?")
    :doubt(doubt) => doubting(doubt)
  }
}

fn doubting(doubt: Doubt) -> Speech {
  match doubt {
    :which_one(feature) => {
      name = name_of(feature)
      choices = if name.gender is :masculine {
        "El primero, el segundo"
      } else {
        "La primera, la segunda"
      }

      say(
        "Veo más de {name.counted(1).spanish}. ¿{choices}…?",
        "I see more than {name.counted(1).english}. The first, the second…?",
      )
    }
    :count_this_one(feature) => {
      name = name_of(feature)
      this = if name.gender is :masculine { "este" } else { "esta" }
      say(
        "¿Cuento {this} {name.spanish} también, sí o no?",
        "Do I count this {name.english} too, yes or no?",
      )
    }
    :before_or_after(building) =>
      say("¿Antes o después {of_the(building)}?", "Before or after the {building.english}?")
    :too_few(feature, 0) => not_ahead(name_of(feature).counted(0))
    :none_fits(named) => not_ahead(none_like(named))
    :too_few(feature, seen) => {
      name = name_of(feature).counted(seen)
      say("Solo veo {name.spanish}. ¿Qué hago?", "I only see {name.english}. What should I do?")
    }
    :not_here(feature) => {
      name = name_of(feature)
      here =
        name.on_side(say("{name.gender.article} {name.spanish} aquí", "the {name.english} here"))
      say("No veo {here.spanish}. ¿Qué hago?", "I don't see {here.english}. What should I do?")
    }
    :no_street(side) => say(
      "Ahí no hay calle a mi {side_name(side)}. ¿Qué hago?",
      "There's no street on my {side.name} there. What should I do?",
    )
    :street_ends =>
      say("La calle se acaba ahí. ¿Qué hago?", "The street ends there. What should I do?")
  }
}

fn not_ahead(missing: Speech) -> Speech {
  say(
    "Por delante no veo {missing.spanish}. ¿Qué hago?",
    "Ahead I see {missing.english}. What should I do?",
  )
}

// Names the parts in the order that she judged them.
fn none_like(named: Target) -> Speech {
  name = name_of(named.feature)
  nothing = Name { ..name, side: none }.counted(0)
  rank = ranking(named.pick, name.gender).map(ordinal => name.on_side(ordinal))
  var parts = named.descriptions.map(description => describing(description))
  if rank is none and name.side is some(side) {
    parts.insert(parts.size - named.after_side, to_my(side))
  }

  if named.is_here { parts.insert(0, say("aquí", "here")) }
  spanish = listed(parts.map(part => part.spanish), "y")
  english = listed(parts.map(part => part.english), "and")
  if rank is some(ordinal) {
    return say(
      "{nothing.spanish} que sea {ordinal.spanish} y esté {spanish}",
      "{nothing.english} that's {ordinal.english} and is {english}",
    )
  }

  opening = match parts.size {
    1 => ""
    2 => "that's both "
    else => "that's "
  }

  say("{nothing.spanish} {spanish}", "{nothing.english} {opening}{english}")
}

fn listed(parts: [Text], conjunction: Str) -> Text {
  if parts.size < 2 { return parts.join("") }
  "{parts[..parts.size - 1].join(", ")} {conjunction} {parts[parts.size - 1]}"
}

fn ranking(pick: Pick, gender: Gender) -> Speech? {
  (stem, english) = match pick {
    :only => return none
    :last => ("últim", "last")
    :ahead(1) => ("próxim", "next")
    :nth(1) | :from_here(1) => ("primer", "first")
    :nth(2) | :ahead(2) | :from_here(2) => ("segund", "second")
    :nth(n) | :ahead(n) | :from_here(n) => return say("{gender.article} número {n}", "number {n}")
  }

  say("{gender.article} {words.ordinal_alone(gender, stem)}", "the {english}")
}

fn describing(description: Description) -> Speech {
  match description {
    :across_from(:building(building)) => relative_to(:building(building), "enfrente", "opposite")
    :across_from(:that_cafe | :cafe_at(_)) => say("enfrente de ese café", "opposite that café")
    :across_from(:unsaid) => say("enfrente", "opposite")
    :next_to(:building(building)) => relative_to(:building(building), "al lado", "next to")
    :next_to(:that_cafe | :cafe_at(_)) => say("al lado de ese café", "next to that café")
    :next_to(:unsaid) => say("al lado", "next door")
    :between(one, other) => between(one, other)
    :before(landmark) => relative_to(landmark, "antes", "before")
    :after(landmark) => relative_to(landmark, "después", "after")
    :at_corner => say("en la esquina", "on the corner")
    :at_end => say("al final de la calle", "at the end of the street")
    :blocks_away(1) => say("a una cuadra", "one block away")
    :blocks_away(count) => say("a {number_name(count)} cuadras", "{count} blocks away")
  }
}

fn relative_to(landmark: Feature, spanish: Str, english: Str) -> Speech {
  name = name_of(landmark)
  say("{spanish} {name.of_the()}", "{english} the {name.english}")
}

fn between(one: Building, other: Building) -> Speech {
  say("entre {the(one)} y {the(other)}", "between the {one.english} and the {other.english}")
}

fn the(building: Building) -> Text { "{building.gender.article} {building.spanish}" }

fn of_the(building: Building) -> Text { name_of(:building(building)).of_the() }

data Name { spanish: Text, gender: Gender, english: Text, side: Side? = none }

fn name_of(feature: Feature) -> Name {
  decreases if feature is :building_on(_, _) { 1 } else { 0 }

  match feature {
    :corner => Name { spanish: "esquina", gender: :feminine, english: "corner" }
    :side_street(side) => Name { spanish: "calle", gender: :feminine, english: "street", side }
    :light => Name { spanish: "semáforo", gender: :masculine, english: "traffic light" }
    :building(building) => Name {
      spanish: building.spanish,
      gender: building.gender,
      english: building.english,
    }
    :building_on(building, side) => Name { ..name_of(:building(building)), side }
    :end => Name { spanish: "final", gender: :masculine, english: "end" }
  }
}

fn Name.of_the(self) -> Text {
  if @gender is :masculine { "del {@spanish}" } else { "de la {@spanish}" }
}

// Everything that a town has two of forms its plural with an s.
fn Name.counted(self, count: Int) -> Speech {
  a = if @gender is :masculine { "" } else { "a" }
  things = match count {
    0 => say(
      "{if @gender is :masculine { "ningún" } else { "ninguna" }} {@spanish}",
      "no {@english}",
    )
    1 => say("un{a} {@spanish}", "one {@english}")
    else => say("{count} {@spanish}s", "{count} {@english}s")
  }

  @on_side(things)
}

fn Name.on_side(self, take things: Speech) -> Speech {
  side = to_my(@side else return things)
  say("{things.spanish} {side.spanish}", "{things.english} {side.english}")
}

fn to_my(side: Side) -> Speech { say("a mi {side_name(side)}", "on my {side.name}") }
