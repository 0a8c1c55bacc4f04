fn spellings(line: Str) -> Text { split(line).map(word => word.spelling).join(" ") }
fn meanings(line: Str) -> List<Meaning> { split(line).map(word => word.meaning) }

test "case, accents and spacing don't hide a word" {
  expect spellings("¡GIRA,despues\tde la  Panaderia!") == "¡ gira , después de la panadería !"
  expect split("cafe\u{301}")[0].typed == "café"
  expect spellings("«gira» “aquí” \"sí\"") == "gira aquí sí"
  expect split(" \t ").is_empty()
}

test "a typo is forgiven" {
  expect spellings(each("izqierda", "isquierda", "izquierdda", "izqiuerda", "izquierd"))
    == "izquierda"
}

test "a word that could be either of two isn't guessed" {
  // These are derecha or derecho, and cuatro or cuadra.
  expect meanings(each("derech", "cuadro")) == [:unknown]
}

test "a short word isn't taken for another" {
  expect meanings(each("casa", "doce", "nunca")) == [:unknown]
}

test "a number is a whole count from one up" {
  expect meanings("tres 12") == [:number(3), :number(12)]
  expect meanings(each("0", "-2", "1.5", "2,5", "99999999999999999999")) == [:unknown]
}

test "no word in the lists replaces another" {
  for (meaning, listed) in other_words { expect meanings(listed).all(found => found == meaning) }
  for (verb, commands, _) in verbs { expect meanings(commands).all(found => found == :verb(verb)) }
}

test "por último is one word, whose tip is about último" {
  expect split("Por ultimo")
    == [Word { typed: "por ultimo", spelling: "por último", meaning: :link(:then) }]
  expect split("por ultimo")[0].slip() == :accent("último")
  expect meanings("por último café").size == 3
}
