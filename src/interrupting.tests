// Puts "ahora" or "entonces" in the middle of a clause, in town 3, and checks what she does.
import ./placing { going_east }
import ./samples { at, corrections_in }

test "ahora and entonces don't part a verb from its building, side or place" {
  (line, end) = each(
    (
      "Toma la segunda calle a la derecha. La panadería está ahora a tu izquierda.",
      at(4, 3, :south),
    ),
    ("Camina una cuadra y ahí, entonces, gira a la derecha.", at(2, 3, :south)),
    ("Verás entonces la estación a la derecha.", at(3, 2, :east)),
  )
  visit = going_east(line)
  expect visit.pose == end and corrections_in(visit) == []
  expect visit.status == if end.spot.x == 4 { :arrived } else { :listening }
}
