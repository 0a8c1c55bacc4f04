// Which clause the words between commas go with.
import ../clauses
import ../phrase_book
import ./support/outcomes { check_same, outcome }
import ./support/samples { all_poses, at, sample_town }
import ./support/visits {
  check_not_understood, corrections_in, going_east, has_arrived, in_town_3, last_quote, starting_at,
}

test "any two sentences of the phrase book are read the same, however they're joined" {
  sentences = phrase_book.pages.flat_map(page => page.sentences).map(entry => entry.spanish)
  joint = each("\n", "\r\n", "\r", ".\n", "\n\n", ", ", " y ", ", luego ", "; ")
  for first in sentences {
    for second in sentences {
      expect clauses.read("{first}{joint}{second}") == clauses.read("{first}. {second}")
    }
  }
}

test "a comma or a polite word inside a turn never sends her another way" {
  turn = each(
    "da vuelta a la derecha",
    "dé la vuelta a mano izquierda",
    "da vuelta a la izquierda en el semáforo",
    "gira a la derecha antes del hotel",
    "toma la segunda calle a la izquierda",
  )
  said = turn.words().list()
  for cut in 1..said.size {
    for pause in [",", ", por favor,", " señora"] {
      line = "{said[..cut].join(" ")}{pause} {said[cut..].join(" ")}"
      for start in all_poses(sample_town()) {
        paused = outcome(start, [line])
        expect paused.pose
          == if paused.question is none { outcome(start, [turn]).pose } else { start }
      }
    }
  }
}

test "she doesn't turn around for a da vuelta whose side comes after a comma" {
  visit = in_town_3(["Dé vuelta, por favor, a la derecha."])
  expect visit.pose == at(1, 0, :west) and visit.status.question() == :not_understood
}

test "da la vuelta turns her around if the side is plainly another clause's" {
  rest = each(". A la derecha", " y a la derecha", ", a la derecha está la panadería")
  expect check_same("da la vuelta{rest}", "da media vuelta{rest}") succeeds
}

test "she doesn't guess which of two turns a place between commas belongs to" {
  lines = [
    "Gira a la izquierda, en el semáforo, a la izquierda.",
    "Gira a la izquierda, en el semáforo, gira a la izquierda.",
  ]
  unsure = in_town_3(lines[..1])
  expect unsure.pose == at(1, 0, :west) and unsure.status.question() == :not_understood
  expect last_quote(unsure) == "gira a la izquierda, en el semáforo, a la izquierda"
  expect corrections_in(unsure) == []

  visit = in_town_3(lines)
  expect visit.pose == at(1, 2, :east) and visit.status == :listening
}

test "ve a la izquierda takes the place before it" {
  visit = in_town_3(["Gira a la izquierda, en el semáforo, ve a la izquierda."])
  expect visit.pose == at(1, 2, :east) and visit.status == :listening
}

const places_to_turn: List<Text> = [
  "en el semáforo",
  "en el semaforo",
  "en la esquina",
  "al final",
  "antes del hotel",
  "después el museo",
  "ahí en el banco",
  "la segunda calle",
  "después de dos cuadras",
]

test "a place that could belong to either of two turns is quoted with both, and neither is walked" {
  turn = each(
    "gira a la izquierda",
    "girar derecha",
    "dobla, a la derecha",
    "ve a la derecha",
    "a la derecha",
  )
  start = at(1, 2, :east)
  for place in places_to_turn {
    for side in ["a la izquierda", "a mano derecha", "al izquierda", "por favor, a la derecha"] {
      unclear = "{turn}, {place}, {side}"
      visit = starting_at(sample_town(), start, ["camina una cuadra, {unclear}, camina una cuadra"])
      expect visit.pose == start.ahead(1) and visit.status.question() == :not_understood
      expect last_quote(visit) == unclear and corrections_in(visit) == []
    }
  }
}

test "a place between commas that only one turn can have goes with that turn" {
  (line, plainer) = each(
    ("gira a la izquierda, _, gira a la derecha", "gira a la izquierda. gira _ a la derecha"),
    ("a la izquierda, _, dobla a la derecha", "a la izquierda. dobla _ a la derecha"),
    ("a la derecha, _, gira", "gira _ a la derecha"),
    ("gira, _, a la derecha", "gira _ a la derecha"),
    ("gira a la izquierda _, a la derecha", "gira a la izquierda _. a la derecha"),
    ("gira a la izquierda, _ a la derecha", "gira a la izquierda. _ a la derecha"),
    ("gira a la izquierda, _, y a la derecha", "gira a la izquierda _. a la derecha"),
    ("a la izquierda, _, al final a la derecha", "a la izquierda _. al final a la derecha"),
    (
      "a la izquierda, _, a la derecha, está el hotel",
      "a la izquierda _. el hotel está a la derecha",
    ),
  )
  for place in ["en el semáforo", "al final", "antes del hotel", "después de dos cuadras"] {
    expect check_same(line.replace("_", place), plainer.replace("_", place)) succeeds
  }
}

test "any turn with a verb takes a place between commas as gira does" {
  set_time_limit(120s)
  first = each("gira a la izquierda", "a la derecha", "sigue recto", "está a la derecha")
  for place in ["en el semáforo", "al final", "antes del hotel", "después de dos cuadras"] {
    for verb in ["ve", "siga", "camina", "ve,", "da vuelta"] {
      expect check_same(
        "{first}, {place}, {verb} a la izquierda",
        "{first}, {place}, gira{if verb == "ve," { "," } else { "" }} a la izquierda",
      ) succeeds
    }
  }
}

test "a ve that can't take the place leaves it with the turn before" {
  next = each(
    "ve hasta el café a la izquierda",
    "ve a la izquierda al final",
    "ve a la izquierda, al final",
    "sigue una cuadra",
  )
  expect check_same(
    "gira a la izquierda, en el semáforo, {next}",
    "gira a la izquierda en el semáforo. {next}",
  ) succeeds
}

test "a place between commas goes with a following turn that can take it" {
  turn = each("gira a la derecha", "ve a la derecha", "gira, a la derecha")
  earlier = each("", "antes del museo, ", "enfrente del parque, ")
  visit = going_east("La estación está a la derecha, {earlier}en la esquina, {turn}.")
  expect visit.pose == at(4, 3, :south) and visit.status == :arrived
}

test "a place between commas stays with está if the turn can't take it" {
  (place, turn) = each(
    ("enfrente del parque", "gira a la derecha"),
    ("enfrente del parque", "a la derecha"),
    ("antes del museo", "gira a la derecha en la esquina"),
    ("antes del museo", "gira a la derecha, en la esquina"),
    ("antes del museo", "toma la primera a la derecha"),
    ("antes del museo a dos cuadras", "gira a la derecha"),
  )
  visit = going_east("La estación está a la derecha, {place}, {turn}.")
  expect visit.pose == at(4, 3, :south) and visit.status == :arrived
}

test "she doesn't guess whether a place is the building's or a bare side's" {
  check_not_understood("la estación está a la derecha, en la esquina, a la derecha")
}

test "a turn with no verb can come before a description" {
  visit = in_town_3(["Gira a la izquierda, la primera a la izquierda, está junto al museo."])
  expect has_arrived(visit)
}
