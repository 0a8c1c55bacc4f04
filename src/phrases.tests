fn parts(line: Str) -> List<Part> { read(line).map(phrase => phrase.part) }
fn corrected(line: Str) -> Text { read(line).map(phrase => phrase.wording).join(" ") }

fn tips(line: Str) -> Text {
  read(line).flat_map(phrase => phrase.slips).map(slip => slip.tip()).join(" ")
}

test "words are grouped into phrases" {
  expect parts("Sigue todo recto dos cuadras y gira a mano izquierda")
    == [:verb(:go), :straight, :distance(2, :blocks), :link, :verb(:turn), :side(:left)]
  expect parts("después de 3 cuadras, salta") == [:after_blocks(3), :comma, :unknown("salta")]
  expect parts("da vuelta a la derecha") == [:verb(:turn), :side(:right)]
  expect parts(each("da media vuelta", "date la vuelta")) == [:verb(:turn_around)]
}

test "good Spanish is left alone" {
  line = each(
    "siga derecho una manzana",
    "doble hacia la izquierda por favor",
    "camina un bloque",
    "cruza dos calles",
    "está a tu derecha",
  )
  expect corrected(line) == line and tips(line) == ""
}

fn check_slip(line: Str, correct: Str, tip: Str) {
  expect corrected(line) == correct
  expect tips(line) == tip
  expect parts(line) == parts(correct) and tips(correct) == ""
}

test "a slip is corrected, with a tip, and means what its correction does" {
  check_slip("girar", "gira", "As a command, say «gira».")
  check_slip("continua", "continúa", "Mind the accents: «continúa».")
  check_slip("a la izqierda", "a la izquierda", "It's spelled «izquierda».")
  check_slip("gira izquierda", "gira a la izquierda", "The usual phrase is «a la izquierda».")
  check_slip("gira al derecho", "gira a la derecha", "The usual phrase is «a la derecha».")
  check_slip("todo derecha", "todo derecho", "The usual phrase is «todo derecho».")
  check_slip("uno cuadra", "una cuadra", "«cuadra» is feminine: la cuadra.")
  check_slip("dos calle", "dos calles", "The noun matches its number: «dos calles».")
  check_slip("es aquí", "está aquí", "To say where something is, use «está».")
}

test "derecho and derecha aren't corrected where either could be meant" {
  line = each("sigue derecha", "gira derecho")
  expect parts(line)[1] == :straight_or_right and tips(line) == ""
}
