import ./geometry { Spot }
import ./phrase_book
import ./tests/support/samples { at, sample_town }

test "the route to the bakery is short, and starts from the way that she faces" {
  expect to_bakery(sample_town(), at(1, 2, :east)) == ["Está a la izquierda."]
  expect to_bakery(sample_town(), at(1, 2, :west)) == ["Da media vuelta.", "Está a la izquierda."]
  expect to_bakery(sample_town(), at(1, 6, :east))
    == ["Toma la tercera calle a la izquierda.", "Está a la derecha."]
}

test "there's no route in a town with no bakery" {
  var streets = sample_town()
  streets.put(Spot { x: 7, y: 1 }, :houses)
  expect to_bakery(streets, at(1, 2, :east)) is none
}

test "every hint is on the phrase book's first page, give or take the words that it lists" {
  page = phrase_book.pages[0]
  var in_book = Set<Text>()
  for sentence in page.sentences {
    in_book.add("{sentence.spanish}.")
    for swaps in page.words.map(entry => entry.spanish) + ["izquierda, derecha"] {
      choices = swaps.split_text(", ").list()
      for known in in_book.keys() {
        for one in choices {
          for other in choices { in_book.add(known.replace(" {one}", " {other}")) }
        }
      }
    }
  }

  grammatical = in_book.map(sentence => sentence.replace("una cuadras", "una cuadra"))
  for sentence in sentences { expect grammatical.has(sentence) }
}
