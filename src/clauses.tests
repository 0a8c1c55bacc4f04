fn split(line: Str) -> Text { read(line).map(clause => clause.wording).join(" / ") }

test "clauses end at punctuation, at linking words and at the next verb" {
  joint = each(". ", ", ", " y ", ", y luego ", "; después ", " ")
  expect split("Sigue dos cuadras{joint}gira a la derecha.")
    == "sigue dos cuadras / gira a la derecha"
}

test "a phrase between commas goes with the verb that it's about" {
  expect split("En el semáforo, gira a la derecha") == "en el semáforo gira a la derecha"
  expect split("Sigue recto, después del banco, gira a la derecha")
    == "sigue recto / después del banco gira a la derecha"
  expect split("Toma la segunda, a la derecha, sigue una cuadra")
    == "toma la segunda a la derecha / sigue una cuadra"
  expect split("Sigue recto, hasta el banco, gira a la derecha")
    == "sigue recto hasta el banco / gira a la derecha"
}

test "a building before está is its subject" {
  expect split("gira a la derecha el hotel está aquí") == "gira a la derecha / el hotel está aquí"
  expect split("pasa el hotel está a la derecha") == "pasa el hotel / está a la derecha"
}

test "politeness isn't a clause, but a yes or a no is" {
  expect split("¡Hola! Gire usted, por favor, a la derecha") == "gire a la derecha"
  expect split("No, gira a la derecha") == "no / gira a la derecha"
  expect read(each("", "gracias", "...,")).is_empty()
}

test "a clause with two sides is muddled" {
  expect read("gira a la derecha a la izquierda")[0].is_muddled
}

test "a turn with no verb is a clause of its own, if its neighbors can't use it" {
  expect split("da media vuelta, a la izquierda, al final a la derecha")
    == "da media vuelta / a la izquierda / al final a la derecha"
  expect split("dos cuadras, a la derecha, sigue una cuadra")
    == "dos cuadras / a la derecha / sigue una cuadra"
}

test "a slip in por último is corrected with the clause beside it" {
  expect split("gira. Por {each("ultimo", "ultim", "ultmo")}, sigue") == "gira / por último sigue"
  expect split("gira, por ultimo") == "por último gira"
  expect split("por ultimo") == ""
}

test "an ordinal that names a street isn't taken for por último or a step's number" {
  expect split("gira por {each("última", "la última", "el último")} a la derecha")
    == "gira por la última a la derecha"
  expect split("{each("segunda", "el segundo")}, gira") == "la segunda gira"
  expect split("segundo a la derecha") == "la segunda a la derecha"
}

test "después with no de means after, unless a turn of its own follows" {
  expect split("gira a la derecha después el semáforo") == "gira a la derecha después del semáforo"
  expect split("girar derecha después el esquina") == "gira a la derecha después de la esquina"
  expect split("girar izquierda después el próximo final")
    == "gira a la izquierda después del próximo final"
  expect split("gira a la derecha después la segunda esquina a la izquierda")
    == "gira a la derecha / la segunda esquina a la izquierda"
}

test "a correction names the noun that an ordinal refers back to" {
  expect split("pasa el semáforo y seguir hasta el primero")
    == "pasa el semáforo / sigue hasta el primer semáforo"

  // A bare "primero" only puts the steps in order.
  opening = "izquierda semáforo a la izquierda después"
  expect split("{opening} pasa tercero").ends_with("/ pasa el tercer semáforo")
  expect split("{opening} pasa primero").ends_with("/ pasa")
}

test "the por of por último isn't taken for the start of por favor" {
  opening = each("después", "después por favor", "antes", "primero")
  rest = "último llegar todo está"
  expect read("{opening} por último {rest}") == read("{opening} finalmente {rest}")
}

test "each rule for a comma splits its example as commas.stet says" {
  (line, expected) = each(
    ("no, gira a la derecha", "no / gira a la derecha"),
    ("dos, gira a la derecha", "dos / gira a la derecha"),
    (
      "gira a la izquierda, en el semáforo, a la izquierda",
      "gira a la izquierda en el semáforo a la izquierda",
    ),
    (
      "está a la derecha, enfrente del banco, gira a la derecha",
      "está a la derecha enfrente del banco / gira a la derecha",
    ),
    (
      "a la izquierda, en el semáforo, gira a la derecha",
      "a la izquierda / en el semáforo gira a la derecha",
    ),
    ("da media vuelta, a la izquierda", "da media vuelta / a la izquierda"),
    (
      "la segunda a la derecha, está enfrente del banco",
      "la segunda a la derecha / está enfrente del banco",
    ),
    ("en el semáforo, gira a la derecha", "en el semáforo gira a la derecha"),
    ("a la derecha, sigue una cuadra", "a la derecha / sigue una cuadra"),
    ("sigue recto, hasta el banco", "sigue recto hasta el banco"),
    (
      "sigue recto, después del banco, gira a la derecha",
      "sigue recto / después del banco gira a la derecha",
    ),
  )
  expect split(line) == expected
}

test "each rule for a link splits its example as links.stet says" {
  (line, expected) = each(
    ("gira luego a la derecha", "gira a la derecha"),
    ("está a la derecha y al final", "está a la derecha y al final"),
    ("está a la derecha y a la izquierda", "está a la derecha / a la izquierda"),
    ("está a la derecha y luego al final", "está a la derecha / al final"),
    ("la panadería ahora está aquí", "la panadería está aquí"),
    ("dos ahora gira a la derecha", "dos / gira a la derecha"),
    ("a la derecha y al final está el banco", "a la derecha y al final está el banco"),
    ("verás el parque aquí y después el museo", "verás el parque aquí / después del museo"),
  )
  expect split(line) == expected
}

test "the rules for links are applied in the order that links.stet gives" {
  expect split("a la derecha y al final está el banco y a la izquierda")
    == "a la derecha / al final está el banco y a la izquierda"

  listed = "verás el parque aquí y después el museo"
  expect read(listed)[1].is_muddled and not read("{listed}, gira a la derecha")[1].is_muddled
}
