fn parts(line: Str) -> List<Part> { read(line).map(phrase => phrase.part) }
fn corrected(line: Str) -> Text { read(line).map(phrase => phrase.wording).join(" ") }

fn tips(line: Str) -> Text {
  read(line).flat_map(phrase => phrase.slips).map(slip => slip.tip()).join(" ")
}

test "words are grouped into phrases" {
  expect parts("Sigue todo recto dos cuadras y gira a mano izquierda")
    == [:verb(:go), :straight, :distance(2, :blocks), :link(:y), :verb(:turn), :side(:left)]
  expect parts("después de 3 cuadras, salta")
    == [:after_blocks(3, :after), :comma, :unknown("salta")]
  expect parts("da vuelta a la derecha") == [:verb(:turn), :side(:right)]
  expect parts(each("da media vuelta", "date la vuelta")) == [:verb(:turn_around)]
}

test "good Spanish is left alone" {
  line = each(
    "siga derecho una manzana",
    "doble hacia la izquierda por favor",
    "camina un bloque",
    "cruza dos calles",
    "sigue dos cuadras más",
    "está a tu derecha",
  )
  expect corrected(line) == line and tips(line) == ""
}

fn check_slip(line: Str, correct: Str, tip: Str) {
  expect corrected(line) == correct
  expect tips(line) == tip
  expect parts(line) == parts(correct) and tips(correct) == ""
}

test "a slip is corrected, with a tip, and means what its correction does" {
  check_slip("girar", "gira", "As a command, say «gira».")
  check_slip("continua", "continúa", "Mind the accents: «continúa».")
  check_slip("a la izqierda", "a la izquierda", "It's spelled «izquierda».")
  check_slip("gira izquierda", "gira a la izquierda", "The usual phrase is «a la izquierda».")
  check_slip("gira al derecho", "gira a la derecha", "The usual phrase is «a la derecha».")
  check_slip("todo derecha", "todo derecho", "The usual phrase is «todo derecho».")
  check_slip("uno cuadra", "una cuadra", "«cuadra» is feminine: la cuadra.")
  check_slip("una bloque", "un bloque", "The usual phrase is «un bloque».")
  check_slip("dos calle", "dos calles", "The noun matches its number: «dos calles».")
  check_slip("es aquí", "está aquí", "To say where something is, use «está».")
}

test "derecho and derecha aren't corrected where either could be meant" {
  line = each("sigue derecha", "gira derecho")
  expect parts(line)[1] == :straight_or_right and tips(line) == ""
}

fn mention_of(preposition: Preposition?, rank: Rank?, noun: Noun?) -> Part {
  :mention(Mention { preposition, rank, noun })
}

test "a mention has a preposition, a rank and a noun, and may leave some out" {
  expect parts("hasta el segundo semáforo") == [mention_of(:until, :nth(2), :light)]
  expect parts("al final de la calle") == [mention_of(:to, none, :end)]
  expect parts("al llegar al banco") == [mention_of(:at, none, :building(:bank))]
  expect parts("la última a la derecha") == [mention_of(none, :last, none), :side(:right)]
  expect parts("en esta esquina") == [mention_of(:at, :this, :corner)]
}

test "después and primero can also just join clauses" {
  expect parts("después del banco") == [mention_of(:after, none, :building(:bank))]
  expect parts("después") == [mention_of(:after, none, none)]
  expect parts(
    each("después gira", "después, gira", "después la segunda", "después el banco está aquí")
  )[0] == :link(:then)
  expect parts("primero gira") == [:courtesy, :verb(:turn)]
}

test "a mention that agrees is left alone" {
  line = each(
    "antes de la estación",
    "el tercer café",
    "el primero",
    "la siguiente calle",
    "cruce esta calle y dé media vuelta",
  )
  expect corrected(line) == line and tips(line) == ""
}

test "articles and ordinals are made to agree" {
  check_slip("hasta el iglesia", "hasta la iglesia", "«iglesia» is feminine: la iglesia.")
  check_slip("antes de la hotel", "antes del hotel", "«hotel» is masculine: el hotel.")
  check_slip("el segundo calle", "la segunda calle", "«calle» is feminine: la calle.")
  check_slip("toma el tercero", "toma la tercera", "«calle» is feminine: la calle.")
  check_slip("el primero café", "el primer café", "Before a noun, «primero» shortens to «primer».")
  check_slip("a el final", "al final", "«a el» joins up as «al».")
  check_slip("después de el museo", "después del museo", "«de el» joins up as «del».")
  check_slip("después el museo", "después del museo", "The usual phrase is «después del museo».")
  check_slip("hasta banco", "hasta el banco", "The usual phrase is «hasta el banco».")
  check_slip(
    "el cafe esta aquí",
    "el café está aquí",
    "Mind the accents: «café». Mind the accents: «está».",
  )
}

test "an ordinal before a comma isn't a short answer, so it agrees with calle" {
  expect corrected("el último, a la derecha") == "la última , a la derecha"
}

test "after a verb, a side with the wrong preposition or article is always corrected" {
  (verb, side) = (each("gira", "ve", "está", "da vuelta"), each("izquierda", "derecha"))
  opening = each("de la", "en la", "en el", "a el", "al", "a", "la", "el", "hacia")
  check_slip("{verb} {opening} {side}", "{verb} a la {side}", "The usual phrase is «a la {side}».")
}

test "a lone enfrente or al lado is a description whose landmark is unsaid" {
  expect parts("está enfrente") == [:verb(:be), :description(:across_from(:unsaid))]
  expect parts("el café que está al lado")
    == [:mention(Mention { noun: :building(:cafe), which: :next_to(:unsaid) })]
}

test "a count of blocks is a description only with a" {
  expect read("a dos cuadras")[0].description() == :blocks_away(2)
  expect read("{each("en", "después de", "por")} dos cuadras")[0].description() is none
}

test "a phrase is terse if it has no noun, and no la to stand for a street" {
  expect read(each("dos", "antes", "el segundo", "segunda"))[0].is_terse
  expect not read(each("dos cuadras", "la segunda", "el segundo café", "segunda, gira"))[0].is_terse
}
