fn meanings(line: Str) -> List<Instruction> {
  var found = List<Instruction>()
  for clause in clauses.read(line) { found.push(instruction(clause)) }
  found
}

fn the(feature: Feature, pick: Pick = :only) -> Target { Target { feature, pick } }

test "going" {
  expect meanings(
    each(
      "camina dos cuadras",
      "sigue recto 2 calles",
      "dos manzanas",
      "ve por esta calle dos cuadras",
    )
  ) == [:go_to(the(:corner, :ahead(2)))]
  expect meanings(each("sigue hasta el banco", "ve al banco")) == [:go_to(the(:building(:bank)))]
  expect meanings("sigue hasta la esquina") == [:go_to(the(:corner, :ahead(1)))]
  expect meanings("sigue hasta el final de la calle") == [:go_to(the(:end))]
  expect meanings("sigue hasta el café a la izquierda") == [:go_to(the(:building_on(:cafe, :left)))]
}

test "turning" {
  expect meanings(each("gira a la izquierda", "a la izquierda", "en la esquina ve a la izquierda"))
    == [:turn(:left, :at, the(:corner, :from_here(1)))]
  expect meanings(each("toma la segunda a la derecha", "gira a la derecha en la segunda calle"))
    == [:turn(:right, :at, the(:side_street(:right), :nth(2)))]
  expect meanings("gira a la derecha en la segunda esquina")
    == [:turn(:right, :at, the(:corner, :nth(2)))]
  expect meanings("después de dos cuadras, gira a la derecha")
    == [:turn(:right, :at, the(:corner, :ahead(2)))]
  expect meanings("antes del semáforo, dobla a la derecha") == [:turn(:right, :before, the(:light))]
  expect meanings("al final, a la derecha") == [:turn(:right, :at, the(:end))]
  expect meanings("da media vuelta") == [:turn_around]
}

test "passing and pointing" {
  expect meanings(each("cruza la calle", "cruza por calle", "cruza por la calle"))
    == [:go_past(the(:corner, :from_here(1)))]
  expect meanings("cruza dos calles") == [:go_past(the(:corner, :nth(2)))]
  expect meanings("pasa el último café") == [:go_past(the(:building(:cafe), :last))]
  expect meanings(each("está a la derecha", "a la derecha, está la panadería"))
    == [:go_to(the(:building_on(:bakery, :right)))]
  expect meanings(each("ahí está la panadería", "aquí")) == [:go_to(the(:building(:bakery)))]
}

test "a clause can settle what its neighbor leaves open" {
  expect meanings("sigue recto y gira a la derecha")
    == [:set_off(true), :turn(:right, :at, the(:side_street(:right)))]
  expect meanings("pasa el banco y toma la primera a la derecha")[1]
    == :turn(:right, :at, the(:side_street(:right), :from_here(1)))
}

test "she asks for what's missing" {
  expect meanings(each("gira", "toma la segunda calle", "la panadería está")) fails :which_side
  expect meanings(each("sigue recto", "camina y da media vuelta")) fails :how_far
  expect meanings(
    each("gira derecho", "sigue derecha", "esta , derecho", "siga usted derecha")
  ) fails :straight_or_right
}

test "she doesn't skip the words that she can't use" {
  expect meanings("gira a la derecha tras el banco") fails :unknown_word("tras")
  line = each(
    "no gires a la derecha",
    "gira a la derecha, no, a la izquierda",
    "camina dos cuadras a la derecha",
    "gira a la derecha hasta el banco",
    "da media vuelta en el banco",
    "cruza el parque",
    "el banco",
  )
  expect meanings(line) fails :not_understood
}
