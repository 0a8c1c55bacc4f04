// Two ways to say the same thing have to send her the same way, from anywhere in town.
import ./clauses
import ./phrase_book
import ./tests/support/outcomes { Outcome, check_same, outcome }
import ./tests/support/plain
import ./tests/support/samples { all_poses, at, sample_town }
import ./tests/support/visits { corrections_in, last_quote, starting_at }

// Returns clauses that name the noun by an ordinal, each without the noun and with it.
fn shortened_clauses(noun: Str) -> List<(Text, Text)> {
  var found = List<(Text, Text)>()
  for pattern in [
    "sigue hasta el _",
    "ve al _",
    "pasa el _",
    "gira a la derecha en el _",
    "antes del _, gira a la izquierda",
    "gira después del _ a la derecha",
  ] {
    for ordinal in ["primero", "segundo", "siguiente", "último"] {
      in_full = "{ordinal.replace("primero", "primer")} {noun}"
      found.push((pattern.replace("_", ordinal), pattern.replace("_", in_full)))
    }
  }

  found
}

test "an ordinal can leave out the café or the light that was just named" {
  noun = each("café", "semáforo")
  for (short, full) in shortened_clauses(noun) {
    expect check_same(
      "pasa el próximo {noun} y {short}",
      "pasa el próximo {noun} y {full}",
    ) succeeds
  }
}

test "an ordinal can leave out the café or the light that she asked about" {
  noun = each("café", "semáforo")
  asked = "sigue hasta el {each("", "tercer ")}{noun}"
  for start in all_poses(sample_town())
      .filter(pose => outcome(pose, [asked]).question is not none) {
    for (short, full) in shortened_clauses(noun) {
      expect outcome(start, [asked, short]) == outcome(start, [asked, full])
    }
  }
}

test "after a café, an ordinal is still a street if it's feminine, or what she's to take" {
  (short, full) = each(
    ("gira en la segunda", "gira en la segunda calle"),
    ("gira en la siguiente", "gira en la siguiente calle"),
    ("segunda", "segunda calle"),
    ("toma el segundo", "toma el segundo calle"),
    ("cruza la calle y gira en el primero", "cruza la calle y gira en el primero calle"),
  )
  opening = "ve al próximo café y"
  expect check_same("{opening} {short} a la derecha", "{opening} {full} a la derecha") succeeds
}

test "a comma or a polite word inside a turn never sends her another way" {
  turn = each(
    "da vuelta a la derecha",
    "dé la vuelta a mano izquierda",
    "da vuelta a la izquierda en el semáforo",
    "gira a la derecha antes del hotel",
    "toma la segunda calle a la izquierda",
  )
  said = turn.words().list()
  for cut in 1..said.size {
    for pause in [",", ", por favor,", " señora"] {
      line = "{said[..cut].join(" ")}{pause} {said[cut..].join(" ")}"
      for start in all_poses(sample_town()) {
        paused = outcome(start, [line])
        expect paused.pose
          == if paused.question is none { outcome(start, [turn]).pose } else { start }
      }
    }
  }
}

test "da la vuelta turns her around if the side is plainly another clause's" {
  rest = each(". A la derecha", " y a la derecha", ", a la derecha está la panadería")
  expect check_same("da la vuelta{rest}", "da media vuelta{rest}") succeeds
}

test "esta and aquí mean the nearest corner, or else she asks" {
  side = each("a la izquierda", "a la derecha")
  (this, plainer) = each(
    ("gira {side} en esta esquina", "gira {side}"),
    ("toma esta calle {side}", "gira {side}"),
    ("en esta calle, gira {side}", "gira {side}"),
    ("gira aquí {side}", "gira {side}"),
    ("acá {side}", "gira {side}"),
    ("después de esta esquina, gira {side}", "después de la esquina, gira {side}"),
    ("cruza esta calle", "cruza la calle"),
  )
  expect check_same(this, plainer) succeeds
  for start in all_poses(sample_town())
      .filter(pose => sample_town().at(pose.ahead(1).spot).is_street()) {
    expect outcome(start, ["sigue recto y {this}"]) == outcome(start, [plainer])
    for verb in ["cruza", "sigue hasta"] {
      sided = outcome(start, ["{verb} esta calle {side}"])
      expect sided.pose == start or sided.pose == outcome(start, ["{verb} esta calle"]).pose
    }
  }
}

test "después means then wherever what follows is a whole clause" {
  next = each(
    "al hotel",
    "a la farmacia",
    "al próximo semáforo",
    "al final",
    "hasta el museo",
    "dos cuadras",
    "la segunda a la derecha",
    "la primera calle, a la izquierda",
    "la panadería está aquí",
  )
  opening = "gira a la derecha{each(" y", ",", ".")}"
  expect check_same("{opening} después {next}", "{opening} luego {next}") succeeds
}

test "where después could be then or after, she does none of the clause" {
  line = each(
    "después la esquina, gira a la derecha",
    "después la segunda calle gira a la izquierda",
    "gira a la derecha, después la esquina",
    "gira a la derecha después dos cuadras",
  )
  for start in all_poses(sample_town()) {
    expect outcome(start, [line])
      == Outcome { pose: start, question: :not_understood, is_corrected: false }
  }
}

// Each is a verb and the rest of its clause.
const commands: List<(Text, Text)> = [
  ("gira", "a la derecha"),
  ("toma", "la segunda calle a la izquierda"),
  ("cruza", "dos calles"),
  ("pasa", "el museo"),
  ("camina", "dos cuadras"),
  ("sigue", "hasta el hotel"),
  ("sigue", "recto y gira a la izquierda"),
]

test "a word that puts the steps in order changes nothing, wherever it's put" {
  for (verb, rest) in commands {
    plainer = "{verb} {rest}"
    for word in ["primero", "segundo", "tercero", "luego"] {
      expect check_same("{word}: {plainer}", plainer) succeeds
      expect check_same("{word}, por favor, {plainer}", plainer) succeeds
    }

    for word in ["primero", "luego", "ahora", "entonces", "finalmente", "por último"] {
      expect check_same("{plainer} {word}", plainer) succeeds

      // "Sigue luego…" may be two clauses, as "sigue y…" is.
      if verb is not "sigue" | "camina" {
        expect check_same("{verb} {word} {rest}", plainer) succeeds
      }
    }
  }
}

test "she never walks a number that stands by itself before a command" {
  number = "{each("1", "uno", "2", "dos")}{each(".", ":", ",")}"
  for (verb, rest) in commands {
    for start in all_poses(sample_town()) {
      expect outcome(start, ["{number} {verb} {rest}"]).pose == start
    }
  }
}

test "any two sentences of the phrase book are read the same, however they're joined" {
  sentences = phrase_book.pages.flat_map(page => page.sentences).map(entry => entry.spanish)
  joint = each("\n", "\r\n", "\r", ".\n", "\n\n", ", ", " y ", ", luego ", "; ")
  for first in sentences {
    for second in sentences {
      expect clauses.read("{first}{joint}{second}") == clauses.read("{first}. {second}")
    }
  }
}

test "past a building, any order means the same with sigue recto before it as without" {
  set_time_limit(120s)
  passing = "pasa {each("el próximo café", "el banco", "la farmacia")}"
  starts = all_poses(sample_town()).filter(pose => outcome(pose, [passing]).question is none)
  for order in plain.all_orders([:cafe]).filter(each => each is not :turn_around) {
    onward = "sigue recto y {plain.spanish(order).0}"

    // A plain turn is then into any street on that side.
    plainer: plain.Order = if order is :turn(side) { :take_street(none, side) } else { order }
    for start in starts {
      expected = outcome(start, ["{passing} y {plain.spanish(plainer).0}"])
      expect outcome(start, ["{passing}, {onward}"]) == expected
      expect outcome(start, [passing, onward]) == expected
    }
  }
}

test "a polite opening doesn't turn a word that orders the steps into an answer" {
  opening = each("bueno, primero:", "primero, por favor:", "después por favor ¡")
  expect check_same("{opening} dos cuadras", "dos cuadras") succeeds
}

const places_to_turn: List<Text> = [
  "en el semáforo",
  "en el semaforo",
  "en la esquina",
  "al final",
  "antes del hotel",
  "después el museo",
  "ahí en el banco",
  "la segunda calle",
  "después de dos cuadras",
]

test "a place that could belong to either of two turns is quoted with both, and neither is walked" {
  turn = each(
    "gira a la izquierda",
    "girar derecha",
    "dobla, a la derecha",
    "ve a la derecha",
    "a la derecha",
  )
  start = at(1, 2, :east)
  for place in places_to_turn {
    for side in ["a la izquierda", "a mano derecha", "al izquierda", "por favor, a la derecha"] {
      unclear = "{turn}, {place}, {side}"
      visit = starting_at(sample_town(), start, ["camina una cuadra, {unclear}, camina una cuadra"])
      expect visit.pose == start.ahead(1) and visit.status.question() == :not_understood
      expect last_quote(visit) == unclear and corrections_in(visit) == []
    }
  }
}

test "a place between commas that only one turn can have goes with that turn" {
  (line, plainer) = each(
    ("gira a la izquierda, _, gira a la derecha", "gira a la izquierda. gira _ a la derecha"),
    ("a la izquierda, _, dobla a la derecha", "a la izquierda. dobla _ a la derecha"),
    ("a la derecha, _, gira", "gira _ a la derecha"),
    ("gira, _, a la derecha", "gira _ a la derecha"),
    ("gira a la izquierda _, a la derecha", "gira a la izquierda _. a la derecha"),
    ("gira a la izquierda, _ a la derecha", "gira a la izquierda. _ a la derecha"),
    ("gira a la izquierda, _, y a la derecha", "gira a la izquierda _. a la derecha"),
    ("a la izquierda, _, al final a la derecha", "a la izquierda _. al final a la derecha"),
    (
      "a la izquierda, _, a la derecha, está el hotel",
      "a la izquierda _. el hotel está a la derecha",
    ),
  )
  for place in ["en el semáforo", "al final", "antes del hotel", "después de dos cuadras"] {
    expect check_same(line.replace("_", place), plainer.replace("_", place)) succeeds
  }
}

test "any turn with a verb takes a place between commas as gira does" {
  set_time_limit(120s)
  first = each("gira a la izquierda", "a la derecha", "sigue recto", "está a la derecha")
  for place in ["en el semáforo", "al final", "antes del hotel", "después de dos cuadras"] {
    for verb in ["ve", "siga", "camina", "ve,", "da vuelta"] {
      expect check_same(
        "{first}, {place}, {verb} a la izquierda",
        "{first}, {place}, gira{if verb == "ve," { "," } else { "" }} a la izquierda",
      ) succeeds
    }
  }
}

test "a ve that can't take the place leaves it with the turn before" {
  next = each(
    "ve hasta el café a la izquierda",
    "ve a la izquierda al final",
    "ve a la izquierda, al final",
    "sigue una cuadra",
  )
  expect check_same(
    "gira a la izquierda, en el semáforo, {next}",
    "gira a la izquierda en el semáforo. {next}",
  ) succeeds
}
