import ./clauses

fn meanings(line: Str) -> List<Instruction> {
  var found = List<Instruction>()
  for clause in clauses.read(line) { found.push(instruction(clause)) }
  found
}

fn the(feature: Feature, pick: Pick = :only) -> Target { Target { feature, pick } }

const bakery_here = Target { feature: :building(:bakery), pick: :only, is_here: true }

test "a walk is a distance or a goal" {
  expect meanings(
    each(
      "camina dos cuadras",
      "sigue recto 2 calles",
      "dos manzanas",
      "ve por esta calle dos cuadras",
    )
  ) == [:go_to(the(:corner, :ahead(2)))]
  expect meanings(each("sigue hasta el banco", "ve al banco")) == [:go_to(the(:building(:bank)))]
  expect meanings("sigue hasta la esquina") == [:go_to(the(:corner, :ahead(1)))]
  expect meanings("sigue hasta el final de la calle") == [:go_to(the(:end))]
  expect meanings("sigue hasta el café a la izquierda") == [:go_to(the(:building_on(:cafe, :left)))]
}

test "a turn has a side and a corner" {
  expect meanings(each("gira a la izquierda", "a la izquierda", "en la esquina ve a la izquierda"))
    == [:turn(:left, :at, the(:corner, :from_here(1)))]
  expect meanings(each("toma la segunda a la derecha", "gira a la derecha en la segunda calle"))
    == [:turn(:right, :at, the(:side_street(:right), :nth(2)))]
  expect meanings("gira a la derecha en la segunda esquina")
    == [:turn(:right, :at, the(:corner, :nth(2)))]
  expect meanings("después de dos cuadras, gira a la derecha")
    == [:turn(:right, :at, the(:corner, :ahead(2)))]
  expect meanings("antes del semáforo, dobla a la derecha") == [:turn(:right, :before, the(:light))]
  expect meanings("al final, a la derecha") == [:turn(:right, :at, the(:end))]
  expect meanings("da media vuelta") == [:turn_around]
}

test "cruza and pasa go past a thing, and está goes to a building" {
  expect meanings(each("cruza la calle", "cruza por calle", "cruza por la calle"))
    == [:go_past(the(:corner, :from_here(1)))]
  expect meanings("cruza dos calles") == [:go_past(the(:corner, :nth(2)))]
  expect meanings("pasa el último café") == [:go_past(the(:building(:cafe), :last))]
  expect meanings(each("está a la derecha", "a la derecha, está la panadería"))
    == [:go_to(the(:building_on(:bakery, :right)))]
  expect meanings(each("ahí está la panadería", "ahí")) == [:go_to(the(:building(:bakery)))]
  expect meanings(each("aquí está la panadería", "aquí")) == [:go_to(bakery_here)]
}

test "a clause can settle what its neighbor leaves open" {
  expect meanings("sigue recto y gira a la derecha")
    == [:set_off(true), :turn(:right, :at, the(:side_street(:right)))]
  expect meanings("pasa el banco y toma la primera a la derecha")[1]
    == :turn(:right, :at, the(:side_street(:right), :from_here(1)))
}

test "she asks for what's missing" {
  expect meanings(each("gira", "toma la segunda calle", "la panadería está")) fails :which_side
  expect meanings(each("sigue recto", "camina y da media vuelta")) fails :how_far
  expect meanings(
    each("gira derecho", "sigue derecha", "esta , derecho", "siga usted derecha")
  ) fails :straight_or_right
}

test "she doesn't skip the words that she can't use" {
  expect meanings("gira a la derecha tras el banco") fails :unknown_word("tras")
  line = each(
    "no gires a la derecha",
    "gira a la derecha, no, a la izquierda",
    "camina dos cuadras a la derecha",
    "gira a la derecha hasta el banco",
    "da media vuelta en el banco",
    "cruza el parque",
    "el banco",
  )
  expect meanings(line) fails :not_understood
}

// These tests spell out the vocabulary again, so that a word in the wrong list is noticed.
fn check_synonyms(pattern: Str, choices: Str, meant: Instruction) {
  for choice in choices.split('|') {
    line = pattern.replace("_", choice)
    expect meanings(line) == [meant] and clauses.read(line)[0].slips == []
  }
}

test "tú and usted, and the words of Spain and Latin America, all mean the same" {
  walking = Instruction.go_to(the(:corner, :ahead(2)))
  check_synonyms(
    "_ dos cuadras",
    "sigue|siga|camina|camine|continúa|continúe|avanza|avance|anda|ande|ve|vaya",
    walking,
  )
  check_synonyms("sigue dos _", "cuadras|manzanas|bloques|calles", walking)
  check_synonyms(
    "sigue _ dos cuadras",
    "recto|todo recto|derecho|todo derecho|adelante|hacia adelante|de frente",
    walking,
  )
  check_synonyms("_ la calle", "cruza|cruce|pasa|pase", :go_past(the(:corner, :from_here(1))))
  check_synonyms("_ vuelta", "da media|dé media|date la|dese la|da la", :turn_around)
  check_synonyms(
    "ve _",
    "al final|al fondo|hacia el final|hasta llegar al final",
    :go_to(the(:end)),
  )
  check_synonyms("está _", "ahí|allí|allá", :go_to(the(:building(:bakery))))
  check_synonyms("está _", "aquí|acá", :go_to(bakery_here))
}

test "each way to name a side means that side" {
  (name, side) = each(("izquierda", Side.left), ("derecha", Side.right))
  turn = Instruction.turn(side, :at, the(:corner, :from_here(1)))
  check_synonyms(
    "_ a la {name}",
    "gira|gire|dobla|doble|tuerce|tuerza|voltea|voltee|toma|tome|coge|coja|da vuelta",
    turn,
  )
  check_synonyms("gira _ {name}", "a la|hacia la|a mano|a tu|a su|hacia tu|hacia su", turn)
  check_synonyms("_ a la {name}", "está|queda", :go_to(the(:building_on(:bakery, side))))
  check_synonyms(
    "_ semáforo, gira a la {name}",
    "en el|al llegar al",
    :turn(side, :at, the(:light)),
  )
  check_synonyms(
    "toma la _ la {name}",
    "próxima a|siguiente a|próxima calle de",
    :turn(side, :at, the(:side_street(side), :ahead(1))),
  )
}

test "each number and ordinal has its own value" {
  for index, number in "una dos tres cuatro cinco seis siete ocho nueve diez".words().list() {
    blocks = if index == 0 { "cuadra" } else { "cuadras" }
    check_synonyms(
      "camina _ {blocks}",
      "{number}|{index + 1}",
      :go_to(the(:corner, :ahead(index + 1))),
    )
  }

  for index, ordinal in "primera segunda tercera cuarta quinta sexta".words().list() {
    check_synonyms("ve a la _ esquina", ordinal, :go_to(the(:corner, :nth(index + 1))))
  }
}

test "each building has its own name and gender" {
  (name, building) = each(
    ("la panadería", town.Building.bakery),
    ("el banco", :bank),
    ("el café", :cafe),
    ("la iglesia", :church),
    ("el hotel", :hotel),
    ("el mercado", :market),
    ("el museo", :museum),
    ("el parque", :park),
    ("la farmacia", :pharmacy),
    ("la escuela", :school),
    ("la estación", :station),
  )
  check_synonyms("sigue hasta _", name, :go_to(the(:building(building))))
}

test "a wrong form of a verb means what its command does" {
  (forms, rest, command) = each(
    ("seguir sigues sigo sigas segue caminar caminas camino camines", "dos cuadras", "sigue"),
    ("continuar continúas continúo avanzar avanzas avanzo andar andas", "al banco", "sigue"),
    ("ir va vas voy vayas", "al banco", "ve"),
    ("girar giras giro gires doblar doblas doblo dobles torcer tuerces torce", "derecha", "gira"),
    ("voltear volteas tomar tomas tomo tomes coger coges", "derecha", "gira"),
    ("dar das", "media vuelta", "da"),
    ("cruzar cruzas cruzo cruces", "la calle", "cruza"),
    ("pasar pasas paso pases", "el banco", "pasa"),
    ("es estar ser", "a la derecha", "está"),
    ("estás", "la panadería a la derecha", "está"),
  )
  for form in forms.words() {
    expect meanings("{form} {rest}") == meanings("{command} {rest}")
    expect clauses.read("{form} {rest}")[0].slips[0] is :command(_) | :estar
  }
}

test "she doesn't choose between two readings of a clause" {
  line = each(
    "camina dos cuadras hasta el banco",
    "gira recto a la derecha",
    "cruza dos cuadras",
    // This might count the streets on her right, or those on both sides.
    "gira a la derecha en dos calles",
  )
  expect meanings(line) fails :not_understood
}

test "going straight needs no verb, and takes none from the sentence before" {
  expect meanings("todo recto y gira a la derecha") == meanings("sigue recto y gira a la derecha")
  expect meanings("gira a la derecha. derecho por dos cuadras")[1]
    == :go_to(the(:corner, :ahead(2)))
}

test "only passing a building settles whether the next count starts where she is" {
  first = each("pasa el semáforo", "cruza la calle", "sigue hasta el banco")
  expect meanings("{first} y sigue hasta el primer café")[1]
    == :go_to(the(:building(:cafe), :nth(1)))
}

test "derecho is straight on if está has a side as well" {
  expect meanings("está derecho, a la izquierda") == meanings("está a la izquierda")
}
