import ./samples { at, sample_town }

test "the map shows the streets, the signs, where she has walked and the way that she faces" {
  var visit = Visit.new(sample_town(), at(1, 2, :east))
  visit.tell("toma la primera a la derecha")
  visit.finish_walking()
  var frame = Frame.new((smallest.map_columns(), smallest.map_rows()))
  draw(edit frame, visit, smallest)
  expect frame.text().lines().map(line => line.trim_end()) == [
    " ┌───────────┬───────────────────────┬───────────┐",
    " │   banco   │   café    ♣   hotel   │ PANADERÍA │",
    " │   bank    │   café    ♣   hotel   │  bakery   │",
    " ├─────•─────◉─────•─────┬───────────◉───────────┤",
    " │  iglesia  ♣   museo   ▼   café    │ farmacia  │",
    " │  church   ♣  museum   │   café    │ pharmacy  │",
    " ├───────────┬───────────┤  ♣ ♣ ♣ ♣  ├───────────┤",
    " │  escuela  │  ♣ ♣ ♣ ♣  │  ♣ ♣ ♣ ♣  │  ♣ ♣ ♣ ♣  │",
    " │  school   │  ♣ ♣ ♣ ♣  │  ♣ ♣ ♣ ♣  │  ♣ ♣ ♣ ♣  │",
    " └───────────┴───────────┴───────────┴───────────┘",
  ]
}
