// Picking out a building with "que está".
import ./support/samples { at }
import ./support/visits {
  check_misses, check_not_understood, corrections_in, going_south, in_sample_town,
}

test "que está picks out a building to go to, pass or turn by" {
  which = each(
    "que está al lado del mercado",
    "que queda junto al mercado",
    "que está entre el café y el mercado",
  )
  (line, end) = each(
    ("Pasa el café _ y gira a la izquierda.", at(1, 6, :east)),
    ("Sigue hasta el café, _.", at(0, 3, :south)),
    ("Antes del café _, gira a la izquierda.", at(1, 2, :east)),
    ("Gira a la izquierda después del café _.", at(1, 6, :east)),
    ("El café _ está a la izquierda.", at(0, 3, :south)),
    ("Gira a la izquierda en el café _.", at(1, 2, :east)),
    ("Pasa el último café, da media vuelta y pasa el _.", at(0, 2, :north)),
  )
  visit = going_south(line.replace("_", which))
  expect visit.pose == end and visit.status == :listening and corrections_in(visit) == []
}

test "she stays if que está fits no building" {
  visit = going_south("Pasa el café que está enfrente del mercado.")
  check_misses(visit, at(0, 1, :south), "ningún café enfrente del mercado")
}

test "asked which café, she takes el que está as the answer" {
  line = "{each("Sigue hasta el café", "El café está al lado del café")}. Gira a la izquierda."
  reply = "{each("el", "No, el", "el café", "hasta el")} que está al lado del mercado"
  visit = going_south(line, [reply])
  expect visit.pose == at(1, 6, :east) and visit.status == :listening
  expect corrections_in(visit) == []
}

test "a slip around que está is corrected" {
  visit = going_south("Sigue hasta el café.", ["la que es al lado de el mercado"])
  expect visit.pose == at(0, 3, :south)
  expect corrections_in(visit)
    is [:correction("sigue hasta el café… el que está al lado del mercado", _)]

  again = going_south("Sigue hasta el café.", ["pasar el que esta junto el mercado"])
  expect corrections_in(again) is [:correction("pasa el café que está junto al mercado", _)]
}

test "an answer of antes or después keeps the café that was picked out" {
  visit = in_sample_town(["Gira a la derecha en el café que está enfrente del hotel.", "después"])
  expect visit.pose == at(6, 3, :south) and visit.status == :listening
}

test "a description in an answer replaces que está too" {
  visit = going_south("El café que está junto al banco está a la izquierda.", ["junto al mercado"])
  expect visit.pose == at(0, 3, :south) and visit.status == :listening
}

test "que está takes one bearing, and only for a building" {
  check_not_understood(
    each(
      "pasa el café que está antes del parque",
      "pasa el café que está a la derecha",
      "pasa el café al lado del parque",
      "pasa el café que está al lado del parque enfrente del café",
      "sigue hasta el semáforo que está al lado del café",
      "pasa el que está al lado del parque",
      "está después del café que está al lado del parque",
    )
  )
}
