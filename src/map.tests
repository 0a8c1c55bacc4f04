import ./tests/support/samples { at, sample_town }
import ./tests/support/visits { in_sample_town }

test "the map shows the streets, the signs, where she has walked and the way that she faces" {
  visit = in_sample_town(["toma la primera a la derecha"])
  var frame = Frame.new((smallest.map_columns(), smallest.map_rows()))
  draw(edit frame, visit, smallest)
  expect frame.text().lines().map(line => line.trim_end()) == [
    " ┌───────────┬───────────────────────┬───────────┐",
    " │   banco   │   café    ♣   hotel   │ PANADERÍA │",
    " │   bank    │   café    ♣   hotel   │  bakery   │",
    " ├─────•─────◉─────•─────┬───────────◉───────────┤",
    " │  iglesia  ♣   museo   ▼   café    │ farmacia  │",
    " │  church   ♣  museum   │   café    │ pharmacy  │",
    " ├───────────┬───────────┤  ♣ ♣ ♣ ♣  ├───────────┤",
    " │  escuela  │  ♣ ♣ ♣ ♣  │  ♣ ♣ ♣ ♣  │  ♣ ♣ ♣ ♣  │",
    " │  school   │  ♣ ♣ ♣ ♣  │  ♣ ♣ ♣ ♣  │  ♣ ♣ ♣ ♣  │",
    " └───────────┴───────────┴───────────┴───────────┘",
  ]
}

test "her arrow is on her own spot and points her way, at each size" {
  (heading, glyph) = each((Heading.north, '▲'), (:east, '►'), (:south, '▼'), (:west, '◄'))
  (scale, column, row) = each((smallest, 37, 3), (Scale { columns: 13, rows: 4 }, 49, 5))
  var frame = Frame.new((scale.map_columns(), scale.map_rows()))
  draw(edit frame, Visit.new(sample_town(), at(6, 2, heading)), scale)
  expect frame.text().lines()[row].char_list()[column] == glyph
  expect frame.text().char_list().count(char => char is '▲' | '►' | '▼' | '◄') == 1
}
