// Who or what a clause with "estás" or "verás" is about.
import random
import ../town { Building }
import ../visit { Visit }
import ./support/draws { pick }
import ./support/plain
import ./support/samples { at, between_the_cafes }
import ./support/visits {
  check_misses, check_not_understood, corrections_in, going_east, has_arrived, last_quote,
}

test "estás and estarás say where she is, which she doesn't understand" {
  (line, quote, x) = each(
    (
      "Sigue hasta la estación. Ahora estás al lado de la estación.",
      "estás al lado de la estación",
      3,
    ),
    (
      "Sigue hasta la escuela y estarás al lado de la panadería.",
      "estarás al lado de la panadería",
      5,
    ),
    ("Sigue hasta la escuela. Estás enfrente la panadería.", "estás enfrente la panadería", 5),
  )
  visit = going_east(line)
  expect visit.pose == at(x, 2, :east) and visit.status.question() == :not_understood
  expect last_quote(visit) == quote and corrections_in(visit) == []
}

test "with a building for their subject, estás and estarás are slips" {
  (line, correct) = each(
    ("La panadería estás a la derecha.", "la panadería está a la derecha"),
    ("A la derecha estarás la panadería.", "a la derecha estará la panadería"),
    ("Pasa la estación que estás junto al café. Ahí.", "pasa la estación que está junto al café"),
  )
  visit = going_east(line)
  expect has_arrived(visit)
  expect corrections_in(visit) is [:correction(wording, _)] and wording == correct
}

fn all_whereabouts() -> List<Text> {
  clues = plain.all_clues([:school, :station, :bakery]).map(clue => plain.phrase_for(clue))
  clues + ["a la derecha", "a tu izquierda", "aquí", "ahí"]
}

test "whatever estás says of her is quoted as it was typed, and never corrected or walked" (
  seed: Int,
) {
  var rng = random.new(seed)
  whereabouts = all_whereabouts()
  for verb in ["estás", "estas", "estarás", "estaras", "quedas"] {
    (one, other) = (pick(edit rng, whereabouts), pick(edit rng, whereabouts))
    for line in ["{verb} {one}", "{one} {verb}", "{one}, {verb} {other}", "{verb} {one}, {other}"] {
      // A side in front of another is a turn.
      if one is "a la derecha" | "a tu izquierda" and line.contains(",") { continue }
      check_not_understood(line)
    }
  }
}

test "with any building for their subject, estás and estarás mean what está does" {
  pattern = each("* _ #", "_ * #", "_ # *", "#, _ *")
  for building in Building.all {
    for said in all_whereabouts() {
      line = pattern.replace("*", the(building)).replace("#", said)
      good = going_east(line.replace("_", "está"))
      for verb in ["estás", "estarás"] {
        slipped = going_east(line.replace("_", verb))
        expect slipped.pose == good.pose and slipped.status.question() == good.status.question()
        expect corrections_in(slipped).size == 1
      }
    }
  }
}

test "the building after verás and a lone enfrente or al lado is what she'll see" {
  false_one = going_east("Sigue hasta la estación. Verás al lado el museo.")
  check_misses(false_one, at(3, 2, :east), "ningún museo al lado de la estación")
  expect corrections_in(false_one) == []

  (line, x) = each(
    ("Sigue hasta el parque. Verás enfrente la estación.", 3),
    ("Sigue hasta la escuela. Verás ahí enfrente la panadería.", 5),
    ("Sigue hasta la estación y verá usted al lado la panadería.", 5),
    ("Sigue hasta la estación y verás a la derecha al lado la panadería.", 5),
    ("Sigue hasta la escuela. Está ahí enfrente la panadería.", 5),
  )
  visit = going_east(line)
  expect visit.pose == at(x, 2, :east) and visit.status is :listening | :arrived
  expect corrections_in(visit) == []
}

test "a second building that's listed after verás isn't understood" {
  rest = "{each("después", "al lado", "enfrente")} la panadería{each("", " a la derecha")}"
  visit = going_east("Verás la estación a la derecha y {rest}.")
  expect visit.pose == at(3, 2, :east) and visit.status.question() == :not_understood
  expect last_quote(visit) == rest and corrections_in(visit) == []
}

test "a missing de is still a slip where the building can only be a landmark" {
  (line, correct) = each(
    ("Verás la panadería enfrente la escuela.", "verás la panadería enfrente de la escuela"),
    ("Verás enfrente la escuela la panadería.", "verás enfrente de la escuela la panadería"),
    ("Enfrente la escuela verás la panadería.", "enfrente de la escuela verás la panadería"),
    ("Verás enfrente a la escuela.", "verás enfrente de la escuela"),
    ("Está a la derecha y después el parque.", "está a la derecha y después del parque"),
    (
      "Verás la estación a la derecha y enfrente la escuela está la panadería.",
      "enfrente de la escuela está la panadería",
    ),
    (
      "Verás el parque a la izquierda y después la estación, gira a la derecha.",
      "después de la estación gira a la derecha",
    ),
  )
  visit = going_east(line)
  expect visit.status == :arrived
  expect corrections_in(visit) is [:correction(wording, _)] and wording == correct
}

fn the(building: Building) -> Text { "{building.gender.article} {building.spanish}" }

fn check_alike(visit: Visit, plainer: Visit) {
  expect visit.pose == plainer.pose and visit.status.question() == plainer.status.question()
  expect corrections_in(visit) == []
}

test "what she'll see means the same after its descriptions as right after verás" (seed: Int) {
  var rng = random.new(seed)
  objects = Building.all.map(building => the(building))
    + ["el primer café", "el último café", "el café que está al lado del parque"]
  openings = [
    "",
    "Sigue hasta el parque.",
    "Sigue hasta la estación y",
    "Verás a la derecha la estación,",
    "Pasa usted la estación,",
  ]

  between = [
    "", "", "ahí", "usted", "a la derecha", "a tu izquierda y", ", a la derecha,", "al final",
  ]
  for object in objects {
    opening = "{pick(edit rng, openings)} {pick(edit rng, ["verás", "verá"])}"
    bearing = pick(edit rng, ["enfrente", "en frente", "al lado"])
    said = "{pick(edit rng, between)} {bearing}"
    check_alike(going_east("{opening} {said} {object}"), going_east("{opening} {object} {said}"))
  }
}

test "she takes any list of things to see as she does with y luego" {
  first = each(
    "Verás la estación a la derecha",
    "A la izquierda verá el parque",
    "Verás la escuela después del parque y antes de la farmacia",
    "Verás la estación",
  )
  for joint in [
    " y después", " y al lado", " y enfrente", ", y en frente", " y antes", ", después",
  ] {
    for second in Building.all.map(building => the(building)) + ["el semáforo", "el segundo café"] {
      for rest in [
        "",
        " a la derecha",
        ", a la izquierda",
        ", sigue recto",
        " y después el hotel a la derecha",
      ] {
        listed = going_east("{first}{joint} {second}{rest}")
        plainer = going_east("{first} y luego {second}")
        expect (joint, second, rest, listed.pose) == (joint, second, rest, plainer.pose)
        expect listed.status.question() == plainer.status.question()
        expect corrections_in(listed) == []
      }
    }
  }
}

test "antes or después doesn't make a landmark of the only building after verás" {
  line = "verás{each("", " ahí", ",")} {each("antes", "después")} _{each("", " a la derecha")}"
  for building in Building.all { check_not_understood(line.replace("_", the(building))) }
}

test "quedas is a slip with a building for its subject, and veas is no typo for verás" {
  slipped = going_east("La panadería quedas a la derecha.")
  expect has_arrived(slipped)
  expect corrections_in(slipped) is [:correction("la panadería queda a la derecha", _)]

  unsure = going_east("Veas la panadería a la derecha.")
  expect unsure.pose == between_the_cafes and corrections_in(unsure) == []
  expect unsure.conversation.last() is some(:question(_, said))
    and said.spanish == "¿Qué significa «veas»?"
}
