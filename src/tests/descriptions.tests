// Saying where a building is, and what she objects to if that's false.
import ../speech
import ./support/samples { at, between_the_cafes }
import ./support/visits {
  check_misses, check_not_understood, corrections_in, going_east, going_south, has_arrived,
  in_sample_town, in_town_3, last_quote,
}

test "a true description takes her to the bakery" {
  visit = going_east(
    each(
      "La panadería está enfrente de la escuela.",
      "Está en frente de la escuela.",
      "Está junto a la estación.",
      "Queda al lado del museo.",
      "Está entre el museo y la estación.",
      "Está entre el café y el museo, a la derecha.",
      "Está a la derecha, después del parque, antes del museo.",
      "Está después del semáforo, después del café.",
      "Está a dos cuadras.",
      "Está a tres cuadras, a la derecha.",
      "Camina dos cuadras. Está en la esquina.",
      "Pasa la estación. Está en la esquina al lado del museo a una manzana.",
      "A dos cuadras, a la derecha, verás la panadería.",
      "Sigue recto y verás la panadería frente a la escuela.",
      "Verá la panadería a la derecha.",
      "Enfrente de la escuela está la panadería.",
      "Pasa la estación. Está al lado de la estación.",
      "La estación está entre el café y el museo y está al lado del museo.",
    )
  )
  expect has_arrived(visit) and visit.conversation[2..] == [:remark(speech.thanks())]
}

test "a building at the end touches the last corner" {
  end = each("al final de la calle", "al final", "al fondo", "a el final la calle")
  visit = going_east("El museo está {end}.")
  expect visit.pose == at(7, 2, :east) and visit.status == :listening
}

test "antes and después go by the way that she faces" {
  west = "Da media vuelta. Sigue hasta el final. Gira a la derecha. Gira a la derecha."
  visit = in_town_3(["{west} Está a la izquierda, antes de la estación."])
  expect visit.pose == at(5, 2, :west) and visit.status == :arrived

  misled = in_town_3(["{west} Está a la izquierda, después de la estación."])
  check_misses(misled, at(7, 2, :west), "ninguna panadería después de la estación")
}

test "derecho is straight on beside a side, wherever the descriptions stand" {
  rest = each("a la izquierda, junto al parque", "junto al parque, a la izquierda")
  expect going_east("La escuela está derecho, {rest}.").pose == at(5, 2, :east)
}

test "a building that's described can't be behind her" {
  visit = going_east("Camina tres cuadras. Está al lado del museo.")
  check_misses(visit, at(6, 2, :east), "ninguna panadería al lado del museo")
}

test "está aquí doesn't send her to a building that's further on" {
  lines = [
    "Gira a la izquierda. Gira a la izquierda. Está aquí.",
    "El museo está aquí",
    "Camina dos cuadras. Está aquí, a la derecha.",
  ]
  (said, building) = each((1, "la panadería"), (2, "el museo"))
  misled = in_town_3(lines[..said])
  expect misled.pose == at(1, 2, :east)
  expect misled.conversation.last() is some(:question(_, asked))
    and asked.spanish == "No veo {building} aquí. ¿Qué hago?"

  visit = in_town_3(lines)
  expect visit.pose == at(5, 2, :east) and visit.status == :arrived
}

test "she asks about the side if the building is here, but on her other side" {
  visit = in_sample_town(["camina tres cuadras. está aquí, a la derecha"])
  expect visit.pose == at(6, 2, :east)
  expect visit.status.question() == :doubt(:too_few(:building_on(:bakery, :right), 0))
}

test "aquí in an answer doesn't send her to a building that's further on" {
  (directions, answer) =
    each(("la panadería está", "aquí, a la izquierda"), ("ahí está el café", "el segundo, acá"))
  visit = in_sample_town([directions, answer])
  expect visit.pose == at(1, 2, :east) and visit.status.question() is some(:doubt(_))
}

test "aquí limits how far she goes for a description" {
  line = each("Está aquí, enfrente de la escuela.", "Está enfrente de la escuela, aquí.")
  far = going_east(line)
  expect far.pose == between_the_cafes
    and far.status.question() == :doubt(:not_here(:building(:bakery)))
  expect has_arrived(going_east("Camina dos cuadras. {line}"))
}

test "if both cafés fit, she asks which" {
  line = "Gira a la izquierda. El café está al lado del café."
  expect in_town_3([line]).status.question() == :doubt(:which_one(:building(:cafe)))
  visit = in_town_3([line, "el segundo"])
  expect visit.pose == at(0, 3, :south) and visit.status == :listening
}

test "she asks which café even if they face each other, and then takes either ordinal" {
  line = "El café está enfrente del café. Camina una cuadra."
  expect going_east(line).status.question() == :doubt(:which_one(:building(:cafe)))
  visit = going_east(line, [each("el primero", "el segundo", "el último")])
  expect visit.pose == at(2, 2, :east) and visit.status == :listening
}

test "she stays where she is, and names a false description" {
  false_one = each(
    "al lado de la escuela",
    "enfrente de la estación",
    "al lado de la iglesia",
    "entre el parque y la farmacia",
    "al lado de la panadería",
    "antes de la escuela",
    "antes del semáforo",
    "a una cuadra",
    "en la esquina",
    "al final de la calle",
  )
  line = each("Está _.", "Está a la derecha, _.", "Está _, a la izquierda, junto al banco.")
  check_misses(
    going_east(line.replace("_", false_one)),
    between_the_cafes,
    "ninguna panadería {false_one}",
  )
}

test "a false side that comes first is the one that she names" {
  visit = going_east("Está enfrente de la escuela, a la izquierda, al lado del banco.")
  check_misses(visit, between_the_cafes, "ninguna panadería a mi izquierda")
}

test "she names the first description that's false, after any that are true" {
  visit = going_east("Está a la derecha, enfrente de la escuela, después del museo.")
  check_misses(visit, between_the_cafes, "ninguna panadería después del museo")
}

test "a false description gets no thanks, even beside the bakery" {
  visit = going_east("Sigue hasta la escuela. Está al lado de la escuela.")
  check_misses(visit, at(5, 2, :east), "ninguna panadería al lado de la escuela")
}

test "if a part is true of the other café, she names the parts before it too" {
  (line, missing) = each(
    ("al lado del parque, a la derecha", "al lado del parque y a mi derecha"),
    ("a la derecha, al lado del parque", "a mi derecha y al lado del parque"),
    (
      "en la esquina, junto al parque, junto a la estación, a la izquierda",
      "en la esquina, al lado del parque y al lado de la estación",
    ),
    ("a la derecha, al lado del banco", "al lado del banco"),
  )
  visit = going_east("El café está {line}.")
  check_misses(visit, between_the_cafes, "ningún café {missing}")
  expect going_east("El café está {line}. Está a la derecha.", ["a la izquierda"]).status
    == :arrived
}

test "if a part is true of the other café, she names an ordinal and aquí too" {
  (line, missing) = each(
    ("El segundo café está antes del café.", "que sea el segundo y esté antes del café"),
    ("El último café está antes del café.", "que sea el último y esté antes del café"),
    ("El café está junto al mercado, aquí.", "aquí y al lado del mercado"),
  )
  check_misses(going_south(line), at(0, 1, :south), "ningún café {missing}")
}

test "a slip in a description is corrected, and doesn't stop her" {
  (line, correct) = each(
    ("La panadería es enfrente la escuela.", "la panadería está enfrente de la escuela"),
    ("Está al lado de el museo.", "está al lado del museo"),
    ("Está a el lado el museo.", "está al lado del museo"),
    ("Está lado de la museo.", "está al lado del museo"),
    ("Está junto a el museo.", "está junto al museo"),
    ("Está junto estación.", "está junto a la estación"),
    ("Está frente del escuela.", "está frente a la escuela"),
    ("Está después el parque.", "está después del parque"),
    ("Está antes de la museo.", "está antes del museo"),
    ("Está dos cuadra, a la derecha.", "está a dos cuadras a la derecha"),
    ("Esta entre cafe y la museo.", "está entre el café y el museo"),
    ("Veras la panadería enfrete de la escuela.", "verás la panadería enfrente de la escuela"),
  )
  visit = going_east(line)
  expect has_arrived(visit)
  expect corrections_in(visit) is [:correction(wording, _)] and wording == correct
}

test "the tip for a missing a doesn't repeat another slip" {
  expect corrections_in(going_east("Está un cuadra."))
    == [:correction("está a una cuadra", [:gender("cuadra", :feminine), :wording("a una cuadra")])]
}

test "a description that's beyond her is quoted whole, and neither corrected nor walked" {
  check_not_understood(
    each(
      "está a la derecha del museo",
      "está detrás de la iglesia",
      "está a la derecha, cerca del museo",
      "está delante de la escuela",
      "está justo enfrente de la escuela",
      "es al lado del segundo café",
      "está al lado del semáforo",
      "está entre el primer café y el museo",
      "está entre el semáforo y al museo",
      "está entre el café",
      "está enfrente",
      "está después del segundo café",
      "está antes de la esquina",
      "está en el semáforo",
      "está en la segunda esquina",
      "está después de tres cuadras",
      "está dos cuadras más adelante",
      "está a dos cuadras del café",
      "gira a la derecha enfrente del parque",
      "enfrente del parque, gira a la derecha",
      "sigue recto al lado del parque",
      "da media vuelta junto al café",
      "enfrente de la escuela",
    )
  )
}

test "en dos cuadras says where to turn, but not where a building is" {
  unsure = going_east("Está en dos cuadras.")
  expect unsure.pose == between_the_cafes and unsure.status.question() == :not_understood
  expect last_quote(unsure) == "está en dos cuadras" and corrections_in(unsure) == []

  visit = going_east("Gira a la derecha en dos cuadras.")
  expect visit.pose == at(4, 3, :south) and visit.status == :arrived and corrections_in(visit) == []
}
