// Answers that say where a building is, after nothing fitted an "está" clause.
import ./support/samples { at, between_the_cafes }
import ./support/visits { check_misses, corrections_in, going_east, has_arrived }

test "a true description in an answer replaces a false one, without a step if she's there" {
  visit =
    going_east("Sigue hasta la escuela. Está al lado de la escuela.", ["enfrente de la escuela"])
  expect has_arrived(visit)
}

test "an answer of a side or descriptions replaces all that está said, and she carries on" {
  wrong = each("a la izquierda", "aquí", "a la izquierda, al lado del banco", "recto, al final")
  reply = each(
    "a la derecha",
    "No, a la derecha, por favor",
    "enfrente del parque",
    "en la esquina",
    "a dos cuadras a la derecha",
    "después del café, antes del museo",
    "entre el café y el museo",
  )
  visit = going_east("La estación está {wrong}. Gira a la derecha.", [reply])
  expect visit.pose == at(4, 3, :south) and visit.status == :arrived and corrections_in(visit) == []
}

test "an answer's description may be false too, and the clauses behind it still wait" {
  (line, replies) = (
    "La estación está a la izquierda. Gira a la derecha.",
    ["al final", "cerca del café", "aquí, a la derecha", "junto el café"],
  )
  check_misses(
    going_east(line, replies[..1]),
    between_the_cafes,
    "ninguna estación al final de la calle",
  )
  expect going_east(line, replies[..3]).status.question() is some(:doubt(:not_here(_)))

  visit = going_east(line, replies)
  expect visit.pose == at(4, 3, :south) and visit.status == :arrived
  expect corrections_in(visit) is [:correction(wording, _)] and wording.ends_with("… junto al café")
}

test "a side answers her question about a bare aquí, as it does about está aquí" {
  expect has_arrived(going_east("Aquí.", ["a la derecha"]))
}

test "when nothing fits está, a turn with a verb or a street of its own is new directions" {
  turn = each("gira a la derecha", "ve a la derecha", "la primera a la derecha")
  visit = going_east("La estación está a la izquierda. Da media vuelta.", [turn])
  expect visit.pose == at(2, 3, :south) and visit.status == :listening
}

test "a bare side is a turn if it wasn't an está clause that nothing fitted" {
  expect going_east("Sigue hasta el banco.", ["a la derecha"]).pose == at(2, 3, :south)
}

test "a description is never dropped from an answer to another question" {
  (line, reply) = each(
    ("La panadería está.", "a la derecha, al lado de la escuela"),
    ("Sigue recto.", "dos cuadras, enfrente del banco"),
  )
  expect going_east(line, [reply]).status == going_east(line).status
}
