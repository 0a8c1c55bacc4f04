// Two ways to say the same thing have to send her the same way, from anywhere in town.
import ./clauses
import ./phrase_book
import ./tests/support/outcomes { check_same, outcome }
import ./tests/support/samples { all_poses, at, sample_town }
import ./tests/support/visits { corrections_in, last_quote, starting_at }

test "a comma or a polite word inside a turn never sends her another way" {
  turn = each(
    "da vuelta a la derecha",
    "dé la vuelta a mano izquierda",
    "da vuelta a la izquierda en el semáforo",
    "gira a la derecha antes del hotel",
    "toma la segunda calle a la izquierda",
  )
  said = turn.words().list()
  for cut in 1..said.size {
    for pause in [",", ", por favor,", " señora"] {
      line = "{said[..cut].join(" ")}{pause} {said[cut..].join(" ")}"
      for start in all_poses(sample_town()) {
        paused = outcome(start, [line])
        expect paused.pose
          == if paused.question is none { outcome(start, [turn]).pose } else { start }
      }
    }
  }
}

test "da la vuelta turns her around if the side is plainly another clause's" {
  rest = each(". A la derecha", " y a la derecha", ", a la derecha está la panadería")
  expect check_same("da la vuelta{rest}", "da media vuelta{rest}") succeeds
}

test "any two sentences of the phrase book are read the same, however they're joined" {
  sentences = phrase_book.pages.flat_map(page => page.sentences).map(entry => entry.spanish)
  joint = each("\n", "\r\n", "\r", ".\n", "\n\n", ", ", " y ", ", luego ", "; ")
  for first in sentences {
    for second in sentences {
      expect clauses.read("{first}{joint}{second}") == clauses.read("{first}. {second}")
    }
  }
}

const places_to_turn: List<Text> = [
  "en el semáforo",
  "en el semaforo",
  "en la esquina",
  "al final",
  "antes del hotel",
  "después el museo",
  "ahí en el banco",
  "la segunda calle",
  "después de dos cuadras",
]

test "a place that could belong to either of two turns is quoted with both, and neither is walked" {
  turn = each(
    "gira a la izquierda",
    "girar derecha",
    "dobla, a la derecha",
    "ve a la derecha",
    "a la derecha",
  )
  start = at(1, 2, :east)
  for place in places_to_turn {
    for side in ["a la izquierda", "a mano derecha", "al izquierda", "por favor, a la derecha"] {
      unclear = "{turn}, {place}, {side}"
      visit = starting_at(sample_town(), start, ["camina una cuadra, {unclear}, camina una cuadra"])
      expect visit.pose == start.ahead(1) and visit.status.question() == :not_understood
      expect last_quote(visit) == unclear and corrections_in(visit) == []
    }
  }
}

test "a place between commas that only one turn can have goes with that turn" {
  (line, plainer) = each(
    ("gira a la izquierda, _, gira a la derecha", "gira a la izquierda. gira _ a la derecha"),
    ("a la izquierda, _, dobla a la derecha", "a la izquierda. dobla _ a la derecha"),
    ("a la derecha, _, gira", "gira _ a la derecha"),
    ("gira, _, a la derecha", "gira _ a la derecha"),
    ("gira a la izquierda _, a la derecha", "gira a la izquierda _. a la derecha"),
    ("gira a la izquierda, _ a la derecha", "gira a la izquierda. _ a la derecha"),
    ("gira a la izquierda, _, y a la derecha", "gira a la izquierda _. a la derecha"),
    ("a la izquierda, _, al final a la derecha", "a la izquierda _. al final a la derecha"),
    (
      "a la izquierda, _, a la derecha, está el hotel",
      "a la izquierda _. el hotel está a la derecha",
    ),
  )
  for place in ["en el semáforo", "al final", "antes del hotel", "después de dos cuadras"] {
    expect check_same(line.replace("_", place), plainer.replace("_", place)) succeeds
  }
}

test "any turn with a verb takes a place between commas as gira does" {
  set_time_limit(120s)
  first = each("gira a la izquierda", "a la derecha", "sigue recto", "está a la derecha")
  for place in ["en el semáforo", "al final", "antes del hotel", "después de dos cuadras"] {
    for verb in ["ve", "siga", "camina", "ve,", "da vuelta"] {
      expect check_same(
        "{first}, {place}, {verb} a la izquierda",
        "{first}, {place}, gira{if verb == "ve," { "," } else { "" }} a la izquierda",
      ) succeeds
    }
  }
}

test "a ve that can't take the place leaves it with the turn before" {
  next = each(
    "ve hasta el café a la izquierda",
    "ve a la izquierda al final",
    "ve a la izquierda, al final",
    "sigue una cuadra",
  )
  expect check_same(
    "gira a la izquierda, en el semáforo, {next}",
    "gira a la izquierda en el semáforo. {next}",
  ) succeeds
}
