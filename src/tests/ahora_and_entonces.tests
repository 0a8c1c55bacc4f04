// Where "ahora" or "entonces" only interrupts a clause, and where it means "then".
import ../clauses
import ../meaning
import ../phrases
import ../walker { Instruction }
import ./support/plain
import ./support/samples { at }
import ./support/visits { corrections_in, going_east, going_south, has_arrived, last_quote }

test "ahora and entonces don't part a verb from its building, side or place" {
  (line, end) = each(
    (
      "Toma la segunda calle a la derecha. La panadería está ahora a tu izquierda.",
      at(4, 3, :south),
    ),
    ("Camina una cuadra y ahí, entonces, gira a la derecha.", at(2, 3, :south)),
    ("Verás entonces la estación a la derecha.", at(3, 2, :east)),
  )
  visit = going_east(line)
  expect visit.pose == end and corrections_in(visit) == []
  expect visit.status == if end.spot.x == 4 { :arrived } else { :listening }
}

// Returns what each clause tells her, if anything, and whether it's corrected.
fn reading(line: Str) -> List<(Instruction?, Bool)> {
  clauses.read(line).map(clause => {
    told: Instruction? = meaning.instruction(clause) catch _ { none }
    (told, told is not none and not clause.slips.is_empty())
  })
}

// The line is cut into its phrases at each |.
fn check_anywhere(pieces: Str) {
  parts = pieces.split('|').list()
  for cut in 1..parts.size {
    (before, after) = (parts[..cut].join(" "), parts[cut..].join(" "))
    for word in ["ahora", "entonces"] {
      for pause in ["", ","] {
        line = "{before}{pause} {word}{pause} {after}"
        plainer = reading("{before}{pause} {after}")

        // Leave out the commas that change the reading by themselves.
        if plainer.map(each => each.0) == reading("{before} {after}").map(each => each.0) {
          expect (line, reading(line)) == (line, plainer)
        }
      }
    }
  }
}

test "ahora and entonces change nothing between any two phrases of any order, good or bad" {
  set_time_limit(120s)
  for order in plain.all_orders([:cafe, :bakery]) {
    (good, bad) = plain.spanish(order)
    for line in [good, bad] {
      check_anywhere(phrases.read(line).map(phrase => phrase.typed).join("|"))
    }
  }
}

test "ahora and entonces change nothing in other word orders, or next to other clauses" {
  opening = each(
    "",
    "pasa el museo y ",
    "pasa el museo. gira a la izquierda, ",
    "pasa el museo, sigue recto, ",
  )
  for pieces in [
    "la panadería|está|a la derecha|enfrente de la escuela|al final",
    "el banco|está|después del parque|a la derecha",
    "verás|ahí|enfrente|el banco",
    "verás|a la derecha y al lado del parque|el banco|aquí",
    "el banco|está|enfrente la panadería",
    "está|dos cuadras",
    "ahí|está|el banco",
    "el parque está al lado del café y a la derecha|está|el banco",
    "el banco|está ahora|a la derecha",
    "aquí|gira|a la derecha",
    "gira|en el semáforo|a la derecha",
    "gira|a la derecha|aquí",
    "gira|derecho",
    "en el semáforo|ve|a la izquierda",
    "al final|gira|a la izquierda",
    "sigue|recto|hasta el banco",
    "sigue|derecha",
    "sigue|por esta calle|dos cuadras",
    "pasa|el café que|está|al lado del banco",
    "da|media vuelta",
    "da vuelta|a la derecha",
  ] {
    check_anywhere("{opening}{pieces}")
  }
}

test "ahora and entonces change nothing between parts in front of the verb, in any order" {
  (one, other) = each(("a la derecha", "al final"), ("al final", "a la derecha"))
  check_anywhere("{one}|{other}|{each("", "antes del museo y a dos cuadras|")}está|el banco")
}

test "between two whole clauses, ahora and entonces mean then" {
  firsts = [
    "gira a la derecha",
    "a la izquierda",
    "sigue hasta el banco",
    "pasa el café",
    "dos cuadras",
    "da media vuelta",
    "el banco está a la derecha",
    "a la derecha está el banco",
    "sí",
  ]

  seconds = [
    "a la derecha",
    "al final a la izquierda",
    "en el semáforo gira a la izquierda",
    "dos cuadras",
    "todo recto y gira a la derecha",
    "sigue hasta el museo",
    "el hotel está a la derecha",
    "ahí está la panadería",
    "al final, gira a la derecha",
    "debes girar",
    "estás al lado del café",
    "verás el hotel, a la izquierda",
  ]

  joint = each(" entonces ", ", entonces ", ", ahora, ", " y ahora ")
  for first in firsts {
    for second in seconds {
      line = "{first}{joint}{second}"
      expect (line, reading(line)) == (line, reading("{first}, luego {second}"))
    }
  }
}

test "entonces means then between a walk and a last ahí" {
  walk = each("pasa el parque", "camina dos cuadras", "dos cuadras", "sigue recto")
  expect going_east("{walk}, entonces ahí").status == :arrived
}

test "a short answer in front of entonces is still an answer" {
  (line, answer, rest) = each(
    ("Gira.", "a la derecha", "verás el banco al final"),
    ("Sigue recto.", "al final", "gira a la derecha"),
    ("Gira a la derecha en la estación.", "antes de la estación", "gira a la derecha"),
    ("Sigue recto y gira a la derecha.", "la primera", "a la derecha"),
    ("La estación está a la izquierda.", "en la esquina", "gira a la derecha"),
  )
  visit = going_east(line, ["{answer}{each(",", "")} entonces {rest}"])
  expect visit.pose == going_east(line, ["{answer}. {rest}"]).pose
}

test "ahora and entonces may come between the parts of an answer about where a building is" {
  reply = each("a la derecha, entonces, en la esquina", "enfrente del parque ahora a la derecha")
  visit = going_east("La estación está a la izquierda. Gira a la derecha.", [reply])
  expect visit.pose == at(4, 3, :south) and visit.status == :arrived
}

test "ahora and entonces don't part a lone enfrente from its clause" {
  line = each(
    "Enfrente, entonces, está la panadería.",
    "La panadería está entonces enfrente, ahora a la derecha.",
  )
  visit = going_east("Sigue hasta la escuela. {line}")
  expect has_arrived(visit) and corrections_in(visit) == []
}

test "a bare number in front of ahora is still an answer" {
  expect going_east("Sigue recto.").status.question() == :how_far
  visit = going_east("Sigue recto.", ["dos ahora gira a la derecha"])
  expect visit.pose == at(4, 3, :south) and visit.status == :arrived and corrections_in(visit) == []
}

test "in front of entonces está, el que está is an answer only if it names its landmark" {
  (line, asked) = ("Pasa el mercado que está junto al hotel.", "Sigue hasta el café.")
  rest = "entonces está a la izquierda"
  answered = going_south(line, [asked, "el que está al lado del mercado {rest}"])
  expect answered.pose == at(0, 3, :south) and last_quote(answered) == "está a la izquierda"

  one_clause = going_south(line, [asked, "el que está al lado {rest}"])
  expect one_clause.pose == at(0, 3, :south) and one_clause.status == :listening
}
