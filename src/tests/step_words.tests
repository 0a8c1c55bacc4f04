// Words that put the steps in order, such as "primero", "luego", "después" and "por último".
import random
import ../visit { Line, Visit }
import ./support/draws { jumble }
import ./support/outcomes { Outcome, check_same, outcome }
import ./support/plain { Order, spanish }
import ./support/samples { all_poses, at, sample_town }
import ./support/visits { corrections_in, in_sample_town, in_town_3 }

test "words that only put the steps in order change nothing" (orders: List<Order>) {
  in_order = [
    "primero", "segundo", "tercero", "cuarto", "luego", "después", "entonces", "ahora",
    "finalmente", "por último",
  ]

  // Each step starts with its verb.
  steps =
    orders.first_items(4).map(order => spanish(order).0.split(',').list().reversed().join(" "))
  bare = in_town_3([steps.join(". ")])
  for word in in_order {
    for joint in [". {word}, ", ". {word} ", " y {word} ", ", {word}, "] {
      visit = in_town_3([steps.join(joint)])
      expect visit.pose == bare.pose and visit.conversation[2..] == bare.conversation[2..]
    }
  }
}

test "a word that puts the steps in order may come inside a clause, or before a polite word" {
  turn = each(
    "Gira a la derecha primero",
    "Gira luego a la derecha",
    "Segundo, por favor, gira a la derecha",
  )
  visit = in_town_3(["Da media vuelta. {turn}."])
  expect visit.pose == at(2, 1, :south) and corrections_in(visit) == []
}

// Each is a verb and the rest of its clause.
const commands: List<(Text, Text)> = [
  ("gira", "a la derecha"),
  ("toma", "la segunda calle a la izquierda"),
  ("cruza", "dos calles"),
  ("pasa", "el museo"),
  ("camina", "dos cuadras"),
  ("sigue", "hasta el hotel"),
  ("sigue", "recto y gira a la izquierda"),
]

test "a word that puts the steps in order changes nothing, wherever it's put" {
  for (verb, rest) in commands {
    plainer = "{verb} {rest}"
    for word in ["primero", "segundo", "tercero", "luego"] {
      expect check_same("{word}: {plainer}", plainer) succeeds
      expect check_same("{word}, por favor, {plainer}", plainer) succeeds
    }

    for word in ["primero", "luego", "ahora", "entonces", "finalmente", "por último"] {
      expect check_same("{plainer} {word}", plainer) succeeds

      // "Sigue luego…" may be two clauses, as "sigue y…" is.
      if verb is not "sigue" | "camina" {
        expect check_same("{verb} {word} {rest}", plainer) succeeds
      }
    }
  }
}

test "she never walks a number that stands by itself before a command" {
  number = "{each("1", "uno", "2", "dos")}{each(".", ":", ",")}"
  for (verb, rest) in commands {
    for start in all_poses(sample_town()) {
      expect outcome(start, ["{number} {verb} {rest}"]).pose == start
    }
  }
}

test "the number of a step isn't a distance or a street" {
  expect in_town_3(["1. Da media vuelta. 2. Gira a la derecha."]).pose == at(1, 0, :west)
}

test "before a command, después and primero only put the steps in order" {
  opening =
    "{each("después", "primero")}{each(",", ", por favor,", ", entonces,", ", por último,")}"
  visit = in_sample_town(["gira a la derecha en el hotel", "{opening} camina una cuadra"])
  expect visit.pose == at(2, 2, :east) and visit.status == :listening
}

test "a polite opening doesn't turn a word that orders the steps into an answer" {
  opening = each("bueno, primero:", "primero, por favor:", "después por favor ¡")
  expect check_same("{opening} dos cuadras", "dos cuadras") succeeds
}

test "después means then wherever what follows is a whole clause" {
  next = each(
    "al hotel",
    "a la farmacia",
    "al próximo semáforo",
    "al final",
    "hasta el museo",
    "dos cuadras",
    "la segunda a la derecha",
    "la primera calle, a la izquierda",
    "la panadería está aquí",
  )
  opening = "gira a la derecha{each(" y", ",", ".")}"
  expect check_same("{opening} después {next}", "{opening} luego {next}") succeeds
}

test "where después could be then or after, she does none of the clause" {
  line = each(
    "después la esquina, gira a la derecha",
    "después la segunda calle gira a la izquierda",
    "gira a la derecha, después la esquina",
    "gira a la derecha después dos cuadras",
  )
  for start in all_poses(sample_town()) {
    expect outcome(start, [line])
      == Outcome { pose: start, question: :not_understood, is_corrected: false }
  }
}

test "después with no de doesn't send her into the wrong street" {
  slipped = in_town_3(["Da media vuelta. Gira a la derecha después la esquina."])
  expect slipped.pose == at(6, 1, :south)
  expect corrections_in(slipped) is [:correction("gira a la derecha después de la esquina", _)]

  good = in_town_3(["Da media vuelta. Ve al parque y después a la escuela."])
  expect good.pose == at(5, 0, :east) and corrections_in(good) == []
}

test "por último means finally" {
  visit = in_town_3([
    "Da media vuelta. Pasa la escuela. Gira a la derecha. Por último, gira a la derecha.",
  ])
  expect visit.pose == at(5, 2, :west) and visit.status == :arrived
  expect corrections_in(visit) == []
}

test "por ultimo gets only the tip about its accent" {
  visit = in_town_3([
    "Da media vuelta. Pasa la escuela. Gira a la derecha y por ultimo gira a la derecha.",
  ])
  expect visit.pose == at(5, 2, :west) and visit.status == :arrived
  expect corrections_in(visit) == [:correction("por último gira a la derecha", [:accent("último")])]
}

test "before a noun, último means last" {
  visit = in_town_3(["Da media vuelta y gira por {each("el ", "")}último calle a la derecha."])
  expect visit.pose == at(8, 1, :south)
  expect corrections_in(visit) is [:correction("gira por la última calle a la derecha", _)]
}

fn tips_in(visit: Visit) -> Set<Text> {
  Set.of(corrections_in(visit).flat_map(line => {
    if line is :correction(_, slips) { slips.map(slip => slip.tip()) } else { [] }
  }))
}

// Inside a clause that she doesn't understand, either is quoted as it was typed.
fn with_por_ultimo(line: Line) -> Line {
  :question(quote, said) = line else return line
  :question(quote.replace("finalmente", "por último"), said)
}

test "por último works wherever finalmente does, except before a noun" (seed: Int) {
  var rng = random.new(seed)
  accent_tip: Set<Text> = Set.of(["Mind the accents: «último»."])
  for _ in 0..30 {
    (before, after) = (jumble(edit rng), jumble(edit rng))
    if after.cut(' ').0 is "cuadra" | "calle" | "calles" | "esquina" | "final" | "semáforo"
        | "banco" {
      continue
    }

    usual = in_town_3(["{before} finalmente {after}"])
    accented = in_town_3(["{before} por último {after}"])
    expect accented.pose == usual.pose
    expect accented.conversation[2..] == usual.conversation[2..].map(line => with_por_ultimo(line))

    slipped = in_town_3(["{before} por ultimo {after}"])
    expect slipped.pose == usual.pose
    expect tips_in(slipped).union(accent_tip) == tips_in(usual).union(accent_tip)
  }
}

test "por ultimo inside a turn doesn't end it, and is corrected in front of it" {
  visit = in_town_3(["Da media vuelta. Gira por ultimo a la derecha."])
  expect visit.pose == at(2, 1, :south) and visit.status == :listening
  expect corrections_in(visit) == [:correction("por último gira a la derecha", [:accent("último")])]
  expect tips_in(visit) == Set.of(["Mind the accents: «último»."])
}
