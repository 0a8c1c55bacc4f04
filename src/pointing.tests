// Who or what an "está" clause is about, in town 3.
import ./placing { going_east, has_arrived }
import ./samples { at, corrections_in, last_quote }

test "estás and estarás say where she is, which she doesn't understand" {
  (line, quote, x) = each(
    (
      "Sigue hasta la estación. Ahora estás al lado de la estación.",
      "estás al lado de la estación",
      3,
    ),
    (
      "Sigue hasta la escuela y estarás al lado de la panadería.",
      "estarás al lado de la panadería",
      5,
    ),
    ("Sigue hasta la escuela. Estás enfrente la panadería.", "estás enfrente la panadería", 5),
  )
  visit = going_east(line)
  expect visit.pose == at(x, 2, :east) and visit.status.question() == :not_understood
  expect last_quote(visit) == quote and corrections_in(visit) == []
}

test "with a building for their subject, they're slips" {
  (line, correct) = each(
    ("La panadería estás a la derecha.", "la panadería está a la derecha"),
    ("A la derecha estarás la panadería.", "a la derecha estará la panadería"),
    ("Pasa la estación que estás junto al café. Ahí.", "pasa la estación que está junto al café"),
  )
  visit = going_east(line)
  expect has_arrived(visit)
  expect corrections_in(visit) is [:correction(wording, _)] and wording == correct
}
