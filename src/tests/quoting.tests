// What she quotes when she asks, above all when she doesn't understand.
import random
import ../phrases
import ./support/draws { jumble }
import ./support/plain { Order, spanish }
import ./support/samples { at }
import ./support/visits { bare_words, corrections_in, in_town_3, last_quote }

test "she quotes what she doesn't understand as it was typed, and does none of it" {
  (line, quote) = each(
    ("Tienes que girar a la izquierda.", "tienes que girar a la izquierda"),
    ("No gires a la izquierda.", "no gires a la izquierda"),
    ("Pasa por delante del café.", "pasa por delante del café"),
    ("En el segundo cruce, gira a la derecha.", "en el segundo cruce"),
    ("Vas a girar a la izquierda.", "vas a girar a la izquierda"),
    ("Gira a la izquierda en el primer cruce.", "gira a la izquierda en el primer cruce"),
    ("Gira en el primer cruce, amiga.", "gira en el primer cruce, amiga"),
    ("Gira a la izquierda después de la tienda.", "gira a la izquierda después de la tienda"),
    ("Por favor debe girar, señora, a la izqierda", "por favor debe girar, señora, a la izqierda"),
  )
  visit = in_town_3([line])
  expect last_quote(visit) == quote and corrections_in(visit) == []
  expect visit.pose == at(1, 0, :west) and visit.status is :asking(_)
}

test "what comes before the trouble is followed, and the rest of the line is corrected" {
  visit = in_town_3(["Girar a la izquierda y debes seguir hasta el mercado."])
  expect corrections_in(visit) == [:correction("gira a la izquierda", [:command("gira")])]
  expect visit.pose == at(0, 1, :south) and visit.status.question() is some(:unknown_word("debes"))
  expect last_quote(visit) == "debes seguir hasta el mercado"

  // The trouble is past the comma, so it takes in just the clause that it's part of.
  turned = in_town_3(["Dar media vuelta seguir hasta la escuela, please. Girar a la derecha."])
  expect corrections_in(turned) is [:correction("da media vuelta … gira a la derecha", _)]
  expect turned.pose == at(1, 0, :east) and last_quote(turned) == "seguir hasta la escuela, please"
  jumbled = in_town_3(["calles llegar da primero , esta cruce último"])
  expect last_quote(jumbled) == "calles llegar da primero, esta"
}

test "an ambiguous or impossible clause is quoted as it was corrected" {
  expect last_quote(in_town_3(["Girar"])) == "gira"
  expect last_quote(in_town_3(["Girar derecha"])) == "gira a la derecha"
}

test "if an answer makes nonsense of its clause, she quotes both as they were typed" {
  visit = in_town_3(["Seguir derecha una cuadra", "al derecha"])
  expect last_quote(visit) == "seguir derecha una cuadra… al derecha"
}

const joints = [",", ".", "y", "después", "ahora", "entonces"]

fn has_no_odd_word(piece: Str) -> Bool {
  phrases.read(piece).all(phrase => phrase.part is not :unknown(_) | :stray)
}

// Says whether the quote is a run of the line's words that holds a whole stretch. Its clause may
// run on past a comma into part of another, if the trouble isn't there.
fn is_whole_stretches(quote: Str, line: Str) -> Bool {
  padded = ". {line} . ."
  typed = padded.words().list()
  pieces = quote.split(',').list()
  for start in 1..typed.size {
    for end in start + 1..typed.size {
      if bare_words(typed[start..end].join(" ")) != bare_words(quote) { continue }
      var partial = List<Str>()
      if not joints.has(typed[start - 1]) and not typed[..start].ends_with(["por", "último"]) {
        partial.push(pieces[0])
      }

      if not joints.has(typed[end]) and not typed[end..].starts_with(["por", "último"]) {
        partial.push(pieces[pieces.size - 1])
      }

      if partial.size < pieces.size and partial.all(piece => has_no_odd_word(piece)) { return true }
    }
  }

  false
}

test "whatever she doesn't understand is quoted whole, as it was typed" (seed: Int) {
  var rng = random.new(seed)
  for middle in ["", "debes", "izqierda", "cafe", "señora", "cruce", "vas", "2"] {
    line = "{jumble(edit rng)} {middle} {jumble(edit rng)}"
    visit = in_town_3([line])
    if visit.status.question() is some(:not_understood | :unknown_word(_))
        and not is_whole_stretches(last_quote(visit), line) {
      panic("{line} was quoted as {last_quote(visit)}")
    }
  }
}

test "a stretch with trouble in it isn't walked or corrected, and the rest of the line still is" (
  earlier: List<Order>,
  first: Order,
  second: Order,
  later: Order,
) {
  before = earlier.first_items(2).map(order => spanish(order).1).join(". ")
  after = spanish(later).1
  (one, two) = (spanish(first).1, spanish(second).1)
  (followed, corrected) = (in_town_3([before]), in_town_3(["{before}. {after}"]))
  for trouble in ["debes", "los", "después de los", "cruces"] {
    for stretch in ["{trouble} {one} {two}", "{one} {trouble} {two}", "{one} {two} {trouble}"] {
      for joint in [". ", " y ", " luego "] {
        visit = in_town_3(["{before}{joint}{stretch}{joint}{after}"])
        expect visit.pose == followed.pose and corrections_in(visit) == corrections_in(corrected)
        expect last_quote(visit)
          == if followed.status is :asking(_) { last_quote(followed) } else { stretch }
      }
    }
  }
}
