// What the visitor says, in Spanish with a translation.
import ./geometry { Side }
import ./meaning { Question }
import ./sight { Feature, Stop }
import ./target { Doubt }
import ./town { Gender, Place }
import ./words { side_name }

pub data Speech { spanish: Text, english: Text }

fn say(take spanish: Text, take english: Text) -> Speech { Speech { spanish, english } }

pub fn greeting() -> Speech {
  say("Perdón, ¿dónde está la panadería?", "Excuse me, where's the bakery?")
}

pub fn thanks() -> Speech {
  say(
    "¡La panadería! Qué bien huele. ¡Muchas gracias!",
    "The bakery! It smells so good. Thank you!",
  )
}

pub fn almost_there() -> Speech {
  say("Huele a pan… ¡Estoy muy cerca! ¿Y ahora?", "I smell bread… I'm very close! What now?")
}

// She says this when the directions have ended somewhere else.
pub fn lost(here: Stop) -> Speech {
  at = whereabouts(here)
  say("Estoy {at.spanish}. ¿Y ahora?", "I'm {at.english}. What now?")
}

fn whereabouts(here: Stop) -> Speech {
  match (here.left, here.right) {
    (:building(left), :building(right)) =>
      say("entre {the(left)} y {the(right)}", "between the {left.english} and the {right.english}")
    (:building(place), _) | (_, :building(place)) => say(
      "delante {of_the(place)}, y aquí no venden pan",
      "outside the {place.english}, and they don't sell bread here",
    )
    _ if here.has_light => say("en un semáforo", "at a traffic light")
    _ if here.is_end => say("al final de la calle", "at the end of the street")
    _ if here.has(:corner) => say("en una esquina", "at a corner")
    else => say("delante de unas casas", "outside some houses")
  }
}

pub fn asking(question: Question) -> Speech {
  match question {
    :unknown_word(word) =>
      say("¿Qué significa «{word}»?", "What does that word mean? Try the phrase book.")
    :not_understood => say(
      "No entiendo. ¿Puedes decirlo de otra manera?",
      "I don't understand. Can you say it another way?",
    )
    :which_side => say("¿A la izquierda o a la derecha?", "Left or right?")
    :how_far => say("¿Cuántas cuadras, o hasta dónde?", "How many blocks, or as far as where?")
    :straight_or_right => say("¿Todo derecho, o a la derecha?", "Straight on, or to the right?")
    :doubt(doubt) => doubting(doubt)
  }
}

fn doubting(doubt: Doubt) -> Speech {
  match doubt {
    :which_one(feature) => {
      name = name_of(feature)
      choices = if name.gender is :masculine {
        "El primero, el segundo"
      } else {
        "La primera, la segunda"
      }

      say(
        "Veo más de {name.counted(1).spanish}. ¿{choices}…?",
        "I see more than {name.counted(1).english}. The first, the second…?",
      )
    }
    :count_this_one(feature) => {
      name = name_of(feature)
      this = if name.gender is :masculine { "este" } else { "esta" }
      say(
        "¿Cuento {this} {name.spanish} también, sí o no?",
        "Do I count this {name.english} too, yes or no?",
      )
    }
    :before_or_after(place) =>
      say("¿Antes o después {of_the(place)}?", "Before or after the {place.english}?")
    :too_few(feature, 0) => {
      name = name_of(feature).counted(0)
      say(
        "Por delante no veo {name.spanish}. ¿Qué hago?",
        "Ahead I see {name.english}. What should I do?",
      )
    }
    :too_few(feature, seen) => {
      name = name_of(feature).counted(seen)
      say("Solo veo {name.spanish}. ¿Qué hago?", "I only see {name.english}. What should I do?")
    }
    :not_here(feature) => {
      name = name_of(feature)
      here =
        name.on_side(say("{name.gender.article} {name.spanish} aquí", "the {name.english} here"))
      say("No veo {here.spanish}. ¿Qué hago?", "I don't see {here.english}. What should I do?")
    }
    :no_street(side) => say(
      "Ahí no hay calle a mi {side_name(side)}. ¿Qué hago?",
      "There's no street on my {side.name} there. What should I do?",
    )
    :street_ends =>
      say("La calle se acaba ahí. ¿Qué hago?", "The street ends there. What should I do?")
  }
}

fn the(place: Place) -> Text { "{place.gender.article} {place.spanish}" }

fn of_the(place: Place) -> Text {
  if place.gender is :masculine { "del {place.spanish}" } else { "de la {place.spanish}" }
}

data Name { spanish: Text, gender: Gender, english: Text, side: Side? = none }

fn name_of(feature: Feature) -> Name {
  decreases if feature is :building_on(_, _) { 1 } else { 0 }

  match feature {
    :corner => Name { spanish: "esquina", gender: :feminine, english: "corner" }
    :side_street(side) => Name { spanish: "calle", gender: :feminine, english: "street", side }
    :light => Name { spanish: "semáforo", gender: :masculine, english: "traffic light" }
    :building(place) => Name {
      spanish: place.spanish,
      gender: place.gender,
      english: place.english,
    }
    :building_on(place, side) => Name { ..name_of(:building(place)), side }
    :end => Name { spanish: "final", gender: :masculine, english: "end" }
  }
}

// Everything that a town has two of forms its plural with an s.
fn Name.counted(self, count: Int) -> Speech {
  a = if @gender is :masculine { "" } else { "a" }
  things = match count {
    0 => say(
      "{if @gender is :masculine { "ningún" } else { "ninguna" }} {@spanish}",
      "no {@english}",
    )
    1 => say("un{a} {@spanish}", "one {@english}")
    else => say("{count} {@spanish}s", "{count} {@english}s")
  }

  @on_side(things)
}

fn Name.on_side(self, take things: Speech) -> Speech {
  side = @side else return things
  say("{things.spanish} a mi {side_name(side)}", "{things.english} on my {side.name}")
}
