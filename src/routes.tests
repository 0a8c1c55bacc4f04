import ./geometry { Spot }
import ./samples { at, sample_town }

test "it finds a short route from the way that she faces" {
  expect to_bakery(sample_town(), at(1, 2, :east)) == ["Está a la izquierda."]
  expect to_bakery(sample_town(), at(1, 2, :west)) == ["Da media vuelta.", "Está a la izquierda."]
  expect to_bakery(sample_town(), at(1, 6, :east))
    == ["Toma la tercera calle a la izquierda.", "Está a la derecha."]
}

test "there's no route in a town with no bakery" {
  var streets = sample_town()
  streets.put(Spot { x: 7, y: 1 }, :houses)
  expect to_bakery(streets, at(1, 2, :east)) is none
}
