// Where "y" joins descriptions and a side, and where it ends the clause.
import ../speech
import ./support/samples { at, between_the_cafes }
import ./support/visits { check_misses, corrections_in, going_east, has_arrived }

test "y joins descriptions and a side" {
  visit = going_east(
    each(
      "Está después del parque y antes del museo.",
      "Está enfrente de la escuela y a la derecha.",
      "Está todo recto y a la derecha.",
      "Está a la derecha, y, por favor, enfrente de la escuela.",
      "Está después del parque y antes del museo, a la derecha.",
      "Está entre el café y el museo y a dos cuadras y a la derecha.",
      "Verás a la derecha y enfrente de la escuela la panadería.",
    )
  )
  expect has_arrived(visit) and visit.conversation[2..] == [:remark(speech.thanks())]
}

test "she takes no step if what y joins is false" {
  (rest, missing) = each(
    ("al lado de la farmacia", "al lado de la farmacia"),
    ("a la izquierda", "a mi izquierda"),
    ("al final", "al final de la calle"),
  )
  visit = going_east("Está enfrente de la escuela y {rest}.")
  check_misses(visit, between_the_cafes, "ninguna panadería {missing}")
}

test "after y, a turn keeps its place and its side" {
  turn = each(
    "en la esquina gira a la derecha",
    "en la esquina, gira a la derecha",
    "en la esquina, ve, a la derecha",
    "en la esquina, a la derecha",
    "antes de la escuela a la derecha",
    "a la derecha",
    "enfrente del parque, gira a la derecha",
    "enfrente del parque y a la derecha",
    "antes del museo, en la esquina, gira a la derecha",
  )
  visit = going_east("La estación está a la derecha y {turn}.")
  expect visit.pose == at(4, 3, :south) and visit.status == :arrived
}

test "a turn after y keeps its side even if the está before it has none" {
  turn = each(
    "gira a la derecha",
    "a la derecha, gira",
    "luego a la derecha",
    "la primera a la derecha",
    "a la derecha en la primera calle",
    "aquí a la derecha",
  )
  visit = going_east("Está entre la estación y el museo y {turn}.")
  expect visit.pose == at(6, 3, :south) and visit.status == :arrived
}

test "after y, a second está keeps its description and its side" {
  rest = each("enfrente de la escuela, está", "a la derecha está", "a dos cuadras, verás")
  expect has_arrived(going_east("El parque está al lado del café y {rest} la panadería."))
}

test "what y joined stays with the first está if the second says where its own building is" {
  rest = each("está a la derecha", "la panadería está junto al museo")
  expect has_arrived(going_east("El parque está a la izquierda y antes de la escuela, {rest}."))
}

test "a correction keeps the y" {
  visit = going_east("El museo es a la derecha y al final la calle.")
  expect visit.pose == at(7, 2, :east)
  expect corrections_in(visit)
    is [:correction("el museo está a la derecha y al final de la calle", _)]
}

test "y joins the parts of a short answer too" {
  reply = each(
    "enfrente del parque y a la derecha",
    "No, a la derecha y en la esquina",
    "después del café y antes del museo y a dos cuadras",
    "enfrente del parque y a la derecha y a la derecha",
    "enfrente del parque y gira a la derecha",
    "a la derecha y en la esquina, gira a la derecha",
    "a la derecha. En la esquina a la derecha",
  )
  visit = going_east("La estación está a la izquierda. Gira a la derecha.", [reply])
  expect visit.pose == at(4, 3, :south) and visit.status == :arrived and corrections_in(visit) == []
}

test "y joins nothing in an answer that isn't about where a building is" {
  expect going_east("Gira.", ["a la derecha y al final"]).pose == at(2, 6, :south)
}

test "y joins descriptions in front of the verb" {
  visit = going_east(
    each(
      "Después del parque y antes del museo está la panadería.",
      "Enfrente de la escuela y a la derecha, verás la panadería.",
      "A dos cuadras y a la derecha y junto al museo está la panadería.",
    )
  )
  expect has_arrived(visit) and visit.conversation[2..] == [:remark(speech.thanks())]
}

test "y joins descriptions in front of the verb even if the first could be an instruction" {
  expect has_arrived(going_east("A la derecha y enfrente de la escuela está la panadería."))

  museum = going_east("Al final y enfrente de la farmacia está el museo.")
  expect museum.pose == at(7, 2, :east) and museum.status == :listening

  false_one = going_east("Al final y enfrente del parque está la panadería.")
  check_misses(false_one, between_the_cafes, "ninguna panadería al final de la calle")
}

test "y joins descriptions in front of the verb even if the first could be a short answer" {
  reply = "Enfrente de la escuela y al lado de la farmacia está la panadería."
  visit = going_east("Está a la izquierda.", [reply])
  check_misses(visit, between_the_cafes, "ninguna panadería al lado de la farmacia")
}

test "y joins two parts in front of the verb even if one opens with ahí" {
  parts =
    each("A la derecha y ahí enfrente de la escuela", "Ahí enfrente de la escuela y a la derecha")
  expect has_arrived(going_east("{parts} está la panadería."))

  // With nothing else to say where it is, "ahí" is where the turn has taken her.
  expect going_east("A la derecha y ahí está el banco.").pose == at(2, 5, :south)
}

test "before y and an está, an answer stays an answer and a turn with a verb stays a turn" {
  (line, replies) = each<(Str, List<Str>)>(
    ("Gira.", ["A la derecha y al final está el banco."]),
    ("Gira a la derecha y al final está el banco.", []),
  )
  visit = going_east(line, replies)
  expect visit.pose == at(2, 5, :south) and visit.status == :listening
}

test "a side before y and an está is a turn only if the clause has another, or she asked" {
  opening = "Pasa la estación, luego a la derecha y antes de la iglesia está la panadería"
  check_misses(going_east(opening), at(4, 2, :east), "ninguna panadería antes de la iglesia")
  expect going_east("{opening} a la izquierda").pose == at(4, 3, :south)

  mended = going_east("La estación está al final.", ["junto al café y a la derecha está el museo"])
  check_misses(mended, between_the_cafes, "ningún museo al lado del café")

  turned = going_east("Gira a la derecha en la estación.", [
    "después de la estación y a la izquierda está la panadería",
  ])
  expect turned.pose == at(4, 3, :south) and turned.status == :arrived
}

test "asked about a turn or a walk, she keeps apart just the first part that answers" {
  (line, answers) = each<(Str, List<Str>)>(
    ("Gira.", ["a la derecha", "a la izquierda"]),
    ("Sigue derecha.", ["a la derecha", "a la izquierda"]),
    ("Sigue recto.", ["al final"]),
    ("Gira a la derecha en la estación.", ["antes de la estación", "después de la estación"]),
    ("Sigue hasta la iglesia.", []),
  )
  for first in [
    "a la derecha",
    "a la izquierda",
    "al final",
    "en la esquina",
    "a dos cuadras",
    "junto al museo",
    "antes de la estación",
    "después de la estación",
    "después del parque",
    "antes de la iglesia",
    "al final a la derecha",
  ] {
    for rest in ["al final está el banco", "enfrente de la escuela verás la panadería"] {
      for opening in ["", "no, "] {
        joined = going_east(line, ["{opening}{first} y {rest}"])
        plainer = going_east(line, ["{first}{if answers.has(first) { "." } else { "," }} {rest}"])
        expect (first, joined.pose) == (first, plainer.pose)
        expect joined.status.question() == plainer.status.question()
      }
    }
  }
}
